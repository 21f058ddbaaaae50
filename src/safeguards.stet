// What one write may do to a row. These judge plain values, and write_rules.stet gives them the
// rows from the tables. They check the ledger, so they share no code with its steps, apart from the
// schedule, which is proved.
import time
import ./department { Department }
import ./lease { Lease }
import ./ledger { Company }
import ./plan { Plan, Release, TeamPlan, Units }
import ./schedule { MonthDay, protection_cap }
import ./team { Sources }

// The days that a write covers: from the one that the row was saved on, to the one it's saved on
// now.
pub data Span { release: Release, from: MonthDay, to: MonthDay }

// What has to be left of some protected units once the releases up to `day` have been made.
fn Span.left_on(self, day: MonthDay, protected: Units, guarantee: Units) -> Units {
  if day.number <= @from.number { return protected }
  min(protected, protection_cap(guarantee, @release, day))
}

// The same for the span's last day, once `back` units have been returned as far as its cap.
fn Span.left_with(self, back: Int, protected: Units, guarantee: Units) -> Int {
  left = @left_on(@to, protected, guarantee)
  left + min(back, max(protection_cap(guarantee, @release, @to) - left, 0))
}

// How much less a team is charged from each source, if a write settles one of its leases. `own` is
// negative if its protected units pay for what it had borrowed, and any of them may be in an
// overrun.
pub data Refund { team: Text, own: Int, released: Int, reserve: Int, company: Int }

pub fn Refund.of(team: Str, drawn: Sources, paid: Sources) -> Refund {
  Refund {
    team,
    own: drawn.own - paid.own,
    released: drawn.released - paid.released,
    reserve: drawn.reserve - paid.reserve,
    company: drawn.company - paid.company,
  }
}

pub fn Refund.total(self) -> Int { @own + @released + @reserve + @company }

fn refund_within(row: Department, refund: Refund?) -> Refund? {
  back = try refund
  if row.teams.any(team => team.plan.name == back.team) { back } else { none }
}

// Whether a lease is only taken or settled by its team, and only removed once it's forgotten.
pub fn may_change_lease(
  is_its_team: Bool,
  old_lease: Lease?,
  new_lease: Lease?,
  now: Moment,
) -> Bool {
  lease = new_lease else return old_lease is some(was) and now >= was.expires_at + 24h
  if not is_its_team or lease.month != time.date(now).year_month() { return false }

  was = old_lease else return lease.paid is none
  was == Lease { ..lease, paid: none }
    and now < was.expires_at
    and lease.charged() * 10 <= was.units() * 11
}

// Whether usage only grows for the `spender`, apart from what a settlement changes. A team that has
// spent anything keeps its place in its department's row.
pub fn charges_only(
  spender: Text?,
  refund: Refund?,
  old_row: Department?,
  new_row: Department?,
) -> Bool {
  old_teams = old_row?.teams else []
  new_teams = new_row?.teams else []
  for at in 0..max(old_teams.size, new_teams.size) {
    charge = (new_teams.get(at)?.used() else 0) - (old_teams.get(at)?.used() else 0)
    is_fair = if new_teams.get(at) is some(team)
        and refund is some(back)
        and team.plan.name == back.team {
      charge == -back.total()
    } else {
      charge == 0 or (charge > 0 and spender == new_teams[at].plan.name)
    }

    if not is_fair { return false }
  }

  true
}

fn unassigned(row: Department) -> Units {
  row.guarantee - row.teams.sum(team => team.plan.guarantee)
}

fn borrowed_within(row: Department) -> Int { row.teams.sum(team => team.from_department) }

// Whether all of a new row's guarantees are still protected, or were spent by their owners.
fn is_whole(row: Department) -> Bool {
  row.teams.all(team => team.released == 0)
    and row.reserve + borrowed_within(row) >= unassigned(row)
}

// Whether each team, and the reserve, has lost no protected unit but those that the schedule
// released and those that its owners spent. What's added to a guarantee has to be protected too,
// and so does what's returned to one, as far as it fits.
pub fn keeps_protection(
  old_row: Department?,
  new_row: Department?,
  span: Span,
  refund: Refund?,
) -> Bool {
  now = new_row else return old_row is none
  was = old_row else return is_whole(now)
  if now.name != was.name or now.guarantee < was.guarantee or now.teams.size < was.teams.size {
    return false
  }

  for at, team in now.teams {
    earlier = was.teams.get(at) else {
      if team.released > 0 { return false }
      continue
    }

    added = team.plan.guarantee - earlier.plan.guarantee
    (own_back, returned) = if refund is some(back) and team.plan.name == back.team {
      (back.own, back.total())
    } else {
      (0, 0)
    }

    spent =
      min(team.used_own - earlier.used_own + own_back, team.used() - earlier.used() + returned)
    left = span.left_with(own_back, earlier.protected, earlier.plan.guarantee)
    if team.plan.name != earlier.plan.name or added < 0 or team.protected < left + added - spent {
      return false
    }
  }

  (released_back, reserve_back) =
    refund_within(now, refund).map(it => (it.released, it.reserve)) else (0, 0)
  added = unassigned(now) - unassigned(was)
  spent = borrowed_within(now) - borrowed_within(was) + released_back + reserve_back
  now.reserve >= span.left_with(reserve_back, was.reserve, unassigned(was)) + added - spent
}

// Whether the department has kept every unit that hasn't yet been on offer there for
// `sibling_days`, along with all that was added to its guarantee.
pub fn keeps_offers(
  old_row: Department?,
  new_row: Department?,
  span: Span,
  refund: Refund?,
) -> Bool {
  now = new_row else return old_row is none
  was = old_row else return now.allotted() >= now.guarantee

  // Released units that come back may only pass on if all the recent ones are on offer already.
  back = refund_within(now, refund)
  is_full = now.surplus >= now.daily_releases.last_items(span.release.sibling_days).sum()
  may_leave = back.map(it => it.company + if is_full { it.released } else { 0 }) else 0

  keeps_record(was, now, span, back)
    and now.allotted() >= still_owed(was, span) + now.guarantee - was.guarantee - may_leave
}

// Later writes rely on the record of releases to tell how old an offer is. So it only gains an
// entry for each new day, and in today's entry, the returned units that are no longer protected.
fn keeps_record(was: Department, now: Department, span: Span, refund: Refund?) -> Bool {
  days = span.to.number - span.from.number
  if now.daily_releases.size != was.daily_releases.size + days { return false }

  unprotected = if refund is some(back) {
    left_within(was, span, span.to) + back.own + back.reserve - now.protected - now.reserve
  } else {
    0
  }

  var record = copy now.daily_releases
  todays = record.pop() else return unprotected == 0
  record.push(Units.of(todays - unprotected) else return false)
  record.starts_with(was.daily_releases)
}

// What has to be left of a row's guarantees and its reserve on `day`.
fn left_within(row: Department, span: Span, day: MonthDay) -> Int {
  row.teams.sum(team => span.left_on(day, team.protected, team.plan.guarantee))
    + span.left_on(day, row.reserve, unassigned(row))
}

// How much of what a row was allotted can't have passed to the company by the end of the span.
fn still_owed(row: Department, span: Span) -> Int {
  days_to_spare = span.release.sibling_days - (span.to.number - span.from.number)
  if days_to_spare >= 0 {
    recent = row.daily_releases.last_items(days_to_spare).sum()
    return row.used + row.protected + row.reserve + min(row.surplus, recent)
  }

  // Only what was released by this day has had its time on offer.
  cutoff = MonthDay { ..span.to, number: span.to.number - span.release.sibling_days }
  row.used + left_within(row, span, cutoff)
}

// What a plan says of one department. `teams` is in the order of their names.
pub data Terms { name: Text, guarantee: Int, ceiling: Int, weight: Int, teams: List<TeamPlan> }

pub fn terms_of(row: Department) -> Terms {
  teams = row.teams.map(team => team.plan).sorted_by(team => team.name[..])
  Terms {
    name: row.name,
    guarantee: row.guarantee,
    ceiling: row.ceiling,
    weight: row.weight,
    teams,
  }
}

// Whether a month's rows have all of the plan's terms and no others. Their order may differ, since
// rows keep their places once something has been spent.
pub fn passes_plan_audit(company: Company, rows: [Department], plan: Plan) -> Bool {
  planned = plan.departments.map(it => {
    teams = it.teams.sorted_by(team => team.name[..])
    Terms { name: it.name, guarantee: it.guarantee, ceiling: it.ceiling, weight: it.weight, teams }
  })

  company.pool == plan.pool
    and company.release == plan.release
    and rows.map(row => terms_of(row)).sorted_by(it => it.name[..])
      == planned.sorted_by(it => it.name[..])
}
