// The indexes of the leases' table, and what they answer: which leases are open, how many units
// are on those, and whether a team may have another.
part of state

// The lengths of a day, an hour, a minute and a second.
const period_lengths = [86_400, 3600, 60, 1]

// This stands for the whole company where a team's name would be. No team's is empty.
const all_teams = ""

// `unsettled` is by team, month and expiry. `expiring` has the total units of the unsettled leases
// whose last second is in a period. It's by team, and the period's length and first second.
pub data LeaseIndexes {
  unsettled: store.Index<(Text, YearMonth, Moment)>,
  expiring: store.Index<(Text, Int, Int)>,
  forgotten: store.Due,
}

pub LeaseIndexes is store.Indexes<LeaseKey, Lease> {
  fn add_keys(edit self, key: LeaseKey, lease: Lease) {
    @forgotten.add(lease.forgotten_at())
    if lease.paid is not none { return }

    @unsettled.add((key.0, lease.month, lease.expires_at))
    last_second = lease.expires_at.seconds() - 1
    for length in period_lengths {
      start = last_second - last_second.floor_mod(length)
      @expiring.add_amount((key.0, length, start), lease.units())
      @expiring.add_amount((all_teams, length, start), lease.units())
    }
  }
}

type LeaseWalk =
  store.Iter<LeaseKey, Lease, store.InMemory, store.ByIndex<(Text, YearMonth, Moment)>>

// Expiry follows from the time alone, as releases do, so no job has to close a lease. Counting what
// this returns reads none of them.
pub fn State.open_leases(self, team: Str, now: Moment) -> LeaseWalk {
  month = month_of(now)
  @leases.all_by(it => it.unsettled).under((team, month)).after((team, month, now))
}

// The total of the leases that `open_leases` returns, without reading them. The rest of the month
// is fewer than 200 whole days, hours, minutes and seconds, and the index has a total for each.
fn State.units_leased(self, team: Str, now: Moment) -> Size {
  var total = 0, end = end_of_month(now).seconds()
  for length in period_lengths {
    while end - length >= now.seconds() {
      end -= length
      total += @leases.sum_by(it => it.expiring, (team, length, end))
    }

    // All that's left is in the period that's under way, which is usually empty.
    if @leases.sum_by(it => it.expiring, (team, length, end - length)) == 0 { break }
  }

  total
}

pub fn State.leased_at(self, ledger: Ledger, seat: Seat, now: Moment) -> Leased {
  require ledger.has(seat)

  by_team = ledger.departments[seat.department].teams.map(team => {
    name = team.plan.name
    if @open_leases(name, now).count() == 0 { 0 } else { @units_leased(name, now) }
  })

  Leased {
    team: by_team[seat.team],
    department: by_team.sum(),
    company: @units_leased(all_teams, now),
  }
}

// Fails unless the team may have another lease. Only tests pass `max_kept`.
pub fn State.check_lease_limits(self, team: Str, now: Moment, max_kept: Size = max_kept_leases) {
  if @open_leases(team, now).count() >= max_open_leases { fail Refusal.too_many_open.as_error() }

  if @leases.count_under(team) >= max_kept { fail Refusal.too_many_kept.as_error() }
}
