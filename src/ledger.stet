// The whole company's accounts for one month. Every unit of the pool is in exactly one place:
// spent, protected for a team, spare in a department, or in the company's surplus.
import time
import ./department { Department }
import ./plan { Conflict, Plan, Release, Units }
import ./schedule { MonthDay }
import ./sharing { Borrower }
import ./team { Grant, Sources, Team }

// README.md's numbers, for the claims below. They don't come from team.stet's constants, or a slip
// there would change the claims too.
const promised_days_per_hold = 2
const promised_midnights_until_stuck = 2

pub data Company { pool: Units, release: Release, day: MonthDay, surplus: Units }

pub type Ledger { pub readonly company: Company, pub readonly departments: List<Department> }
  claim @company.surplus + @departments.sum(department => department.allotted()) == @company.pool

// Where a team is in a ledger.
pub data Seat { department: Size, team: Size }

// What keeps a team from borrowing more.
pub table Limit      | level: Str {
  team_ceiling       | "team"
  department_share   | "department"  // The rest is held for other teams in the department.
  department_ceiling | "department"
  company_share      | "company"  // The rest is held for other departments.
  company_pool       | "company"  // The rest is spent, protected, or still on offer elsewhere.
}

// What a team may spend right now.
pub data Allowance { protected: Units, borrowable: Units, limit: Limit }

pub fn Allowance.total(self) -> Int { @protected + @borrowable }

// How much of what's used is on open leases: a team's, its whole department's, and everyone's.
pub data Leased { team: Size, department: Size, company: Size }

pub const nothing_leased = Leased { team: 0, department: 0, company: 0 }

// Whether this is the plan's ledger on `day`, with nothing spent and nothing released.
spec fn Ledger.is_opening_of(self, plan: Plan, day: MonthDay) -> Bool {
  @company.pool == plan.pool
    and @company.release == plan.release
    and @company.day == day
    and @departments.size == plan.departments.size
    and every at, department in plan.departments { @departments[at].is_opening_of(department) }
}

// Every guarantee is whole on the day that a ledger opens, however late in the month that is.
pub fn Ledger.open(plan: Plan, day: MonthDay) -> Ledger {
  claim result.is_opening_of(plan, day), result.has_exact_terms_of(plan)

  surplus = plan.pool - plan.departments.sum(department => department.guarantee)
  Ledger {
    company: Company { pool: plan.pool, release: plan.release, day, surplus },
    departments: plan.departments.map(department => Department.open(department)),
  }
}

// Puts a ledger back together from its stored rows. Returns none if they don't add up to the pool.
pub fn Ledger.of(company: Company, take departments: List<Department>) -> Ledger? {
  allotted = departments.sum(department => department.allotted())
  if company.surplus + allotted == company.pool { Ledger { company, departments } } else { none }
}

pub fn Ledger.used(self) -> Int {
  claim result <= @company.pool

  @departments.sum(department => department.used)
}

pub fn Ledger.has(self, seat: Seat) -> Bool {
  seat.department < @departments.size and seat.team < @departments[seat.department].teams.size
}

pub fn Ledger.find(self, name: Str) -> Seat? {
  claim if result is some(seat) { @has(seat) and @team(seat).plan.name == name }
  claim if result is none {
    every department in @departments {
      every team in department.teams { team.plan.name != name }
    }
  }

  for at, department in @departments {
    if department.teams.find_where(team => team.plan.name == name) is some(team) {
      return Seat { department: at, team }
    }
  }

  none
}

pub fn Ledger.team(self, seat: Seat) -> read Team {
  require @has(seat)

  @departments[seat.department].teams[seat.team]
}

// Returns how much of the company's surplus is available to a department, when that team asks.
fn Ledger.share_for(self, at: Size, asker: Team) -> Units {
  require at < @departments.size
  claim result <= @company.surplus

  // The company's surplus is only held back for another department that could use some, and in
  // which a team holds a share.
  claim result == @company.surplus or any other, department in @departments {
    other != at
      and department.as_borrower(asker).room > 0
      and any team in department.teams { team.holds_share_against(asker) }
  }

  var rivals = List<Borrower>()
  for other, department in @departments {
    borrower = department.as_borrower(asker)
    if other != at and borrower.room > 0 { rivals.push(borrower) }
  }

  sharing.available(@company.surplus, @departments[at].as_borrower(asker), rivals)
}

pub fn Ledger.allowance(self, seat: Seat) -> Allowance {
  require @has(seat)

  claim result.protected == @team(seat).protected

  // The limit that's named is really reached, and the team's ceiling is named whenever it is.
  spec home = @departments[seat.department]
  spec from_company = result.borrowable - home.surplus - home.reserve
  claim (result.limit is :team_ceiling)
    == (@team(seat).used() + result.total() == @team(seat).plan.ceiling)
  claim match result.limit {
    :team_ceiling => true
    :department_share => any at, sibling in home.teams {
      at != seat.team and sibling.holds_share_against(@team(seat))
    }
    :department_ceiling => home.allotted() + from_company == home.ceiling
    :company_share => 0 <= from_company < @company.surplus
    :company_pool => from_company == @company.surplus
  }

  // If shares are only held for stuck teams, none of them keeps anything from one that's stuck.
  spec are_all_stuck = every other in @departments {
    every rival in other.teams {
      rival.days_held() == 0 or rival.midnights_waited() == promised_midnights_until_stuck
    }
  }

  claim if @team(seat).midnights_waited() == promised_midnights_until_stuck and are_all_stuck {
    result.limit is :team_ceiling | :department_ceiling | :company_pool
  }

  // However long it has waited, a team can only borrow what's spare here or in the company.
  claim from_company <= @company.surplus

  department = @departments[seat.department]
  team = @team(seat)
  company_share = @share_for(seat.department, team)
  offered = department.spare() + min(company_share, department.room())
  team_share = department.share_for(seat.team, offered)

  // If several limits are reached at once, this names the one that's nearest to the team.
  limit: Limit = if team.room() <= team_share {
    :team_ceiling
  } else if team_share < offered {
    :department_share
  } else if department.room() <= company_share {
    :department_ceiling
  } else if company_share < @company.surplus {
    :company_share
  } else {
    :company_pool
  }

  Allowance { protected: team.protected, borrowable: min(team_share, team.room()), limit }
}

// Whether the team at `seat` has drawn just these units since `earlier`: its own first, then its
// department's released units, then the reserve, and only then the company's.
spec fn Ledger.drew_on(self, earlier: Ledger, seat: Seat, drawn: Sources) -> Bool {
  if not @has(seat) or not earlier.has(seat) { return false }

  before = earlier.departments[seat.department]
  after = @departments[seat.department]
  @team(seat).protected == earlier.team(seat).protected - drawn.own
    and (drawn.borrowed() == 0 or @team(seat).protected == 0)
    and after.surplus == before.surplus - drawn.released
    and after.reserve == before.reserve - drawn.reserve
    and (after.reserve == before.reserve or after.surplus == 0)
    and after.daily_releases == before.daily_releases
    and (drawn.company == 0 or after.surplus + after.reserve == 0)
    and @company.surplus == earlier.company.surplus - drawn.company
    and @company.day == earlier.company.day
    and @company.pool == earlier.company.pool
    and @company.release == earlier.company.release
    and after.kept_its_terms(before)
    and @team(seat).plan == earlier.team(seat).plan
    and @team(seat).most_protected() == earlier.team(seat).most_protected()
}

// Whether the units fit under both ceilings and in the pool, with what's already used at each
// level. What's `leased` may yet come back, so it doesn't count.
pub fn Ledger.could_ever_grant(self, seat: Seat, units: Units, leased: Leased) -> Bool {
  require @has(seat)

  department = @departments[seat.department]
  units <= @team(seat).plan.ceiling - @team(seat).used() + leased.team
    and units <= department.ceiling - department.used + leased.department
    and units <= @company.pool - @used() + leased.company
}

// Grants all of the units and returns where they came from, or grants none of them. `leased`
// only affects whether a refusal holds a share.
pub fn Ledger.spend(edit self, seat: Seat, units: Units, leased: Leased) -> Sources? {
  require @has(seat)

  // A team gets what its allowance shows, and can always spend what's protected for it.
  claim (result is not none) == (units <= (old self).allowance(seat).total())
  claim if units <= (old self).team(seat).protected { result is not none }

  // It's charged for exactly what it was granted.
  claim @has(seat)
    and @team(seat).used() == (old self).team(seat).used() + if result is none { 0 } else { units }

  // No other team's account is touched, and nor is anything that's allotted to another department.
  claim @departments.size == (old @departments).size
  claim every at in 0..@departments.size {
    if at != seat.department { @departments[at] == (old @departments)[at] }
  }

  claim @departments[seat.department].teams.size == (old @departments)[seat.department].teams.size
  claim every at in 0..@departments[seat.department].teams.size {
    if at != seat.team {
      @departments[seat.department].teams[at] == (old @departments)[seat.department].teams[at]
    }
  }

  // Each source loses just what was drawn from it, so a spend hands the company nothing.
  claim @drew_on(old self, seat, result else Sources {})
  claim if result is some(drawn) { drawn.total() == units }

  // A request that could never be granted costs the other teams nothing.
  spec fits = (old self).team(seat).used() - leased.team + units
      <= (old self).team(seat).plan.ceiling
    and (old @departments)[seat.department].used - leased.department + units
      <= (old @departments)[seat.department].ceiling
    and (old @departments).sum(it => it.used) - leased.company + units <= old @company.pool
  claim if not fits { result is none and identical(self, old self) }

  // Any other request to borrow holds a share for today and tomorrow, and nothing else moves a
  // hold.
  claim @team(seat).days_held()
    == if fits and units > (old self).team(seat).protected {
      promised_days_per_hold
    } else {
      (old self).team(seat).days_held()
    }

  // A refusal that holds a share starts a wait or keeps one going, and only borrowing ends it.
  spec waited = (old self).team(seat).midnights_waited()
  claim match result {
    some(drawn) => if drawn.borrowed() > 0 {
      @team(seat).midnights_waited() is none
    } else {
      @team(seat).midnights_waited() == waited
    }
    none => if fits and waited is none {
      @team(seat).midnights_waited() == 0
    } else {
      @team(seat).midnights_waited() == waited
    }
  }

  allowance = @allowance(seat)
  is_granted = units <= allowance.total()

  // Even a refused request shows that the team wants its share of the next release.
  if units > allowance.protected and @could_ever_grant(seat, units, leased) {
    @departments[seat.department].ask_to_borrow(seat.team, is_granted)
  }

  if not is_granted { return none }

  sources = @departments[seat.department].sources_for(seat.team, units)
  @departments[seat.department].charge(seat.team, sources)
  @company.surplus -= sources.company
  sources
}

// Whether the terms, the date, every other team and every other department are as in `earlier`.
spec fn Ledger.differs_only_at(self, earlier: Ledger, seat: Seat) -> Bool {
  if not @has(seat) or not earlier.has(seat) { return false }

  before = earlier.departments[seat.department]
  after = @departments[seat.department]
  @company == Company { ..earlier.company, surplus: @company.surplus }
    and after.kept_its_terms(before)
    and @team(seat).plan == earlier.team(seat).plan
    and @team(seat).most_protected() == earlier.team(seat).most_protected()
    and @departments.size == earlier.departments.size
    and (every at, department in earlier.departments {
      at == seat.department or @departments[at] == department
    })
    and after.teams.size == before.teams.size
    and every at, team in before.teams { at == seat.team or after.teams[at] == team }
}

// The highest cost that a grant could be settled for. Held shares don't limit it, but ceilings do,
// and so does what's protected for other teams or on offer in other departments.
pub fn Ledger.most_payable(self, seat: Seat, grant: Grant) -> Int {
  require @has(seat)

  // There's always room for the grant, and for whatever is protected for the team.
  spec overrun = result - grant.from.total()
  claim overrun >= @team(seat).protected

  // One more unit would pass a ceiling, or be one that's set aside for somebody else.
  spec home = @departments[seat.department]
  spec for_siblings = home.protected - @team(seat).protected
  claim @team(seat).used() + overrun == @team(seat).plan.ceiling
    or home.used + overrun + for_siblings == home.ceiling
    or overrun == @team(seat).protected + home.surplus + home.reserve + @company.surplus

  department = @departments[seat.department]
  team = @team(seat)
  offered = department.spare() + min(@company.surplus, department.room())
  grant.from.total() + team.protected + min(offered, team.room())
}

// Charges a team the real cost of a grant that it was charged in full. It sends the rest back to
// where it came from, or borrows what's still unpaid. Returns what paid the cost.
pub fn Ledger.settle(edit self, seat: Seat, grant: Grant, cost: Units) -> Sources {
  require @has(seat), cost <= @most_payable(seat, grant)

  // No other team's account is touched, and nor is anything that's allotted to another department.
  claim @differs_only_at(old self, seat)

  // Usage changes by exactly the cost less the grant, and no held share or wait starts or ends.
  spec team = (old self).team(seat)
  claim result.total() == cost and @team(seat).used() == team.used() - (grant.from.total() - cost)
  claim @team(seat).days_held() == team.days_held()
    and @team(seat).midnights_waited() == team.midnights_waited()

  // What the grant and the team's protected units don't cover is newly borrowed: from the
  // department's released units, then its reserve, and only then the company's.
  spec home = (old @departments)[seat.department]
  spec unpaid = max(cost - grant.from.total() - team.protected, 0)
  spec new_released = min(unpaid, home.surplus)
  spec new_reserve = min(unpaid - new_released, home.reserve)
  spec new_company = unpaid - new_released - new_reserve

  // Each source only pays once those before it have paid all that they can.
  claim result.own == min(cost, grant.from.own + team.protected)
  claim result.released <= grant.from.released + new_released
  claim result.reserve <= grant.from.reserve + new_reserve
  claim result.company <= grant.from.company + new_company
  claim result.reserve + result.company == 0
    or result.released == grant.from.released + new_released
  claim result.company == 0 or result.reserve == grant.from.reserve + new_reserve

  // Own units are protected again as far as the schedule allows, and no further.
  spec company = old @company
  spec is_todays = grant.day == company.day.number
  spec cap = if is_todays {
    team.most_protected()
  } else {
    schedule.scheduled_cap(team.plan.guarantee, company.release, company.day)
  }

  spec own_left = team.protected + grant.from.own - result.own
  spec protected = min(own_left, max(team.protected, cap))
  claim @team(seat).protected == protected

  // So is the reserve, which only has a cap after a midnight.
  spec reserve_cap = schedule.scheduled_cap(home.unassigned(), company.release, company.day)
  spec reserve_left = home.reserve + grant.from.reserve - result.reserve
  spec reserve = if is_todays {
    reserve_left
  } else {
    min(reserve_left, max(home.reserve, reserve_cap))
  }

  claim @departments[seat.department].reserve == reserve

  // What doesn't fit is on offer in the department, and on record as released today.
  spec unprotected = own_left - protected + reserve_left - reserve
  claim @departments[seat.department].surplus >= home.surplus + unprotected - new_released
  claim @departments[seat.department].has_released_today(home, unprotected)

  // The company gets its own units, and otherwise only offers beyond the last `sibling_days` of
  // releases.
  spec offered = home.surplus + grant.from.released - result.released
  spec recent = home.daily_releases.last_items(company.release.sibling_days).sum()
  spec excess = max(offered - max(recent, home.surplus), 0)
  claim @company.surplus == company.surplus + grant.from.company - result.company + excess

  // What's newly borrowed counts against the team's share of today, and only what was borrowed
  // today is taken off it.
  spec borrowed_back = if is_todays {
    grant.from.borrowed() + unpaid - result.borrowed()
  } else {
    0
  }

  claim @team(seat).as_borrower().taken == team.as_borrower().taken + unpaid - borrowed_back

  drawn = grant.from
  covered = min(cost, drawn.total() + @team(seat).protected)
  paid = Sources.in_order(covered, drawn.own + @team(seat).protected, drawn.released, drawn.reserve)
  to_company =
    @departments[seat.department].settle(seat.team, grant, paid, @company.release, @company.day)
  borrowed = @departments[seat.department].sources_for(seat.team, cost - covered)
  @departments[seat.department].charge(seat.team, borrowed)
  @company.surplus += to_company - borrowed.company
  paid.plus(borrowed)
}

// Whether every team of `earlier` has the same usage here, and no team or reserve has lost more
// protection than the schedule allows by now.
spec fn Ledger.follows_schedule_from(self, earlier: Ledger) -> Bool {
  @departments.size == earlier.departments.size and every at, department in earlier.departments {
    @departments[at].follows_schedule_from(department, earlier.company.release, @company.day)
  }
}

spec fn Ledger.is_up_to_date(self) -> Bool {
  every department in @departments { department.is_up_to_date(@company.release, @company.day) }
}

// Makes the releases that are due up to this day of the month. An earlier day changes nothing,
// since what has been released may have been spent.
pub fn Ledger.advance_to(edit self, day: time.Day) {
  require day <= @company.day.last
  spec days = max(day - old @company.day.number, 0)
  claim @company.day.number == max(day, old @company.day.number)
  claim @company.day.last == old @company.day.last
  claim @company.pool == old @company.pool and @company.release == old @company.release
  claim @follows_schedule_from(old self)
  claim every at, before in old @departments {
    @departments[at].kept_its_offers_since(before, @company.release, days)
  }

  claim if day > old @company.day.number { @is_up_to_date() } else { identical(self, old self) }

  while @company.day.number < day {
    // A team that's within one day's cap is within every later one.
    proof schedule.cap_never_rises(@company.release, @company.day)
    spec yesterday = self
    spec days_so_far = @company.day.number - old @company.day.number
    @begin_next_day()
    prove every at, before in old @departments {
      @departments[at].kept_its_offers_since(before, @company.release, days_so_far + 1)
    } by {
      department.one_more_day_of_offers(
        before,
        yesterday.departments[at],
        @departments[at],
        @company.release,
        days_so_far,
      )
    }
  }
}

fn Ledger.begin_next_day(edit self) {
  require @company.day.number < @company.day.last
  claim @company.day == MonthDay { ..old @company.day, number: old @company.day.number + 1 }
  claim @company.release == old @company.release and @follows_schedule_from(old self)
  claim @is_up_to_date()
  claim every department in @departments { department.has_borrowed_nothing_today() }

  // The company gains only what was on offer in a department before today, and a department gives
  // up none of what was released there in the last `sibling_days`.
  claim every at, before in old @departments {
    @departments[at].kept_its_offers(before, @company.release)
  }

  @company.day.number += 1
  var expired = 0
  for edit department in @departments {
    expired += department.begin_day(@company.release, @company.day)
  }

  @company.surplus += expired
}

// Whether the accounts have just the plan's terms, in any order. The rule on every write checks
// that for itself, by `safeguards.passes_plan_audit`.
pub fn Ledger.has_exact_terms_of(self, plan: Plan) -> Bool {
  @company.pool == plan.pool
    and @company.release == plan.release
    and @departments.size == plan.departments.size
    and @departments.all(row => plan.departments.any(it => row.has_exact_terms_of(it)))
}

// Returns the ledger under a new plan for the same month. Once anything has been spent, teams are
// relying on their guarantees, so a plan can add to those but never take them back.
pub fn Ledger.revised(self, plan: Plan) -> Ledger {
  spec used = @departments.sum(it => it.used)
  claim if @has_exact_terms_of(plan) { succeeds and result == self }
  claim if used == 0 and not @has_exact_terms_of(plan) {
    succeeds and result.is_opening_of(plan, @company.day)
  }

  claim if succeeds {
    result.company.pool == plan.pool and result.departments.sum(it => it.used) == used
  }

  claim if succeeds and used > 0 {
    result.departments.size >= @departments.size
      and every at, department in @departments { result.departments[at].honors(department) }
  }

  // A new plan hands the company nothing that a department had, and brings no release forward.
  claim if succeeds and used > 0 {
    result.company.day == @company.day
      and result.company.release == @company.release
      and every at, department in @departments {
        result.departments[at].gave_nothing_away(department)
      }
  }

  // The accounts are kept by the new plan's terms from now on.
  claim if succeeds { result.company.release == plan.release }
  claim if succeeds {
    every department in result.departments { department.took_terms_from_one_of(plan.departments) }
  }

  if @has_exact_terms_of(plan) { return self }
  if @used() == 0 { return Ledger.open(plan, @company.day) }
  if plan.release != @company.release { fail Conflict { kind: :schedule_changed } }

  var kept = List<Department>()
  for at, department in @departments {
    invariant kept.size == at and every done in 0..at { kept[done].honors(@departments[done]) }
    invariant every done in 0..at { kept[done].gave_nothing_away(@departments[done]) }
    invariant every done in kept { done.took_terms_from_one_of(plan.departments) }
    invariant kept.sum(it => it.used) == @departments[..at].sum(it => it.used)

    department_plan = plan.departments.first_where(it => it.name == department.name)
      else fail Conflict { kind: :guarantee_cut, name: department.name }
    kept.push(department.revised(department_plan))
  }

  added =
    plan.departments.filter(it => not @departments.any(department => department.name == it.name))
  opened = added.map(it => Department.open(it))
  prove every it in added { plan.departments.has(it) }
  prove every at in 0..added.size { opened[at].is_opening_of(added[at]) }
  prove every it in opened { it.took_terms_from_one_of(plan.departments) }
  prove opened.sum(it => it.used) == 0
  departments = kept + opened
  surplus = plan.pool - departments.sum(department => department.allotted())
  if surplus < 0 { fail Conflict { kind: :pool_too_small } }
  Ledger { company: Company { ..@company, pool: plan.pool, surplus }, departments }
}
