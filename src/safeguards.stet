// What one write may do to a month's stored rows. `State.rules` applies these to every write,
// so they share no code with the ledger's own steps, apart from the schedule, which is proved.
import ./department { Department }
import ./ledger { Company }
import ./plan { Plan, Release, TeamPlan, Units }
import ./schedule { MonthDay, protection_cap }

// The days that a write covers: from the one that the row was saved on, to the one it's saved on
// now.
pub data Span { release: Release, from: MonthDay, to: MonthDay }

// What has to be left of some protected units once the releases up to `day` have been made.
fn Span.left_on(self, day: MonthDay, protected: Units, guarantee: Units) -> Units {
  if day.number <= @from.number { return protected }
  min(protected, protection_cap(guarantee, @release, day))
}

fn unassigned(row: Department) -> Units {
  row.guarantee - row.teams.sum(team => team.plan.guarantee)
}

fn borrowed_within(row: Department) -> Int { row.teams.sum(team => team.from_department) }

// Whether all of a new row's guarantees are still protected, or were spent by their owners.
fn is_whole(row: Department) -> Bool {
  row.teams.all(team => team.released == 0)
    and row.reserve + borrowed_within(row) >= unassigned(row)
}

// Whether each team, and the reserve, has lost no protected unit but those that the schedule
// released and those that its owners spent. What's added to a guarantee has to be protected too.
pub fn keeps_protection(old_row: Department?, new_row: Department?, span: Span) -> Bool {
  now = new_row else return old_row is none
  was = old_row else return is_whole(now)
  if now.name != was.name or now.guarantee < was.guarantee or now.teams.size < was.teams.size {
    return false
  }

  for at, team in now.teams {
    earlier = was.teams.get(at) else {
      if team.released > 0 { return false }
      continue
    }

    added = team.plan.guarantee - earlier.plan.guarantee
    spent = min(team.used_own - earlier.used_own, team.used() - earlier.used())
    left = span.left_on(span.to, earlier.protected, earlier.plan.guarantee)
    if team.plan.name != earlier.plan.name or added < 0 or team.protected < left + added - spent {
      return false
    }
  }

  added = unassigned(now) - unassigned(was)
  spent = borrowed_within(now) - borrowed_within(was)
  now.reserve >= span.left_on(span.to, was.reserve, unassigned(was)) + added - spent
}

// Whether the department has kept every unit that hasn't yet been on offer there for
// `sibling_days`, along with all that was added to its guarantee.
pub fn keeps_offers(old_row: Department?, new_row: Department?, span: Span) -> Bool {
  now = new_row else return old_row is none
  was = old_row else return now.held() >= now.guarantee

  // Later writes rely on this record to tell how old an offer is.
  days = span.to.number - span.from.number
  is_recorded = now.daily_releases.size == was.daily_releases.size + days
    and now.daily_releases.starts_with(was.daily_releases)

  is_recorded and now.held() >= still_owed(was, span) + now.guarantee - was.guarantee
}

// How much of what a row held can't have passed to the company by the end of the span.
fn still_owed(row: Department, span: Span) -> Int {
  days_to_spare = span.release.sibling_days - (span.to.number - span.from.number)
  if days_to_spare >= 0 {
    recent = row.daily_releases.last_items(days_to_spare).sum()
    return row.used + row.protected + row.reserve + min(row.surplus, recent)
  }

  // Only what was released by this day has had its time on offer.
  cutoff = MonthDay { ..span.to, number: span.to.number - span.release.sibling_days }
  row.used
    + row.teams.sum(team => span.left_on(cutoff, team.protected, team.plan.guarantee))
    + span.left_on(cutoff, row.reserve, unassigned(row))
}

// What a plan says of one department. `teams` is in the order of their names.
pub data Terms { name: Text, guarantee: Int, ceiling: Int, weight: Int, teams: List<TeamPlan> }

pub fn terms_of(row: Department) -> Terms {
  teams = row.teams.map(team => team.plan).sorted_by(team => team.name[..])
  Terms {
    name: row.name,
    guarantee: row.guarantee,
    ceiling: row.ceiling,
    weight: row.weight,
    teams,
  }
}

// Whether a month's rows have all of the plan's terms and no others. Their order may differ, since
// rows keep their places once something has been spent.
pub fn follows_plan(company: Company, rows: [Department], plan: Plan) -> Bool {
  planned = plan.departments.map(it => {
    teams = it.teams.sorted_by(team => team.name[..])
    Terms { name: it.name, guarantee: it.guarantee, ceiling: it.ceiling, weight: it.weight, teams }
  })

  company.pool == plan.pool
    and company.release == plan.release
    and rows.map(row => terms_of(row)).sorted_by(it => it.name[..])
      == planned.sorted_by(it => it.name[..])
}
