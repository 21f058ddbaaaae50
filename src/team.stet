// One team's account for one month.
import time { Day }
import server/store
import ./plan { Conflict, Release, TeamPlan, Units }
import ./schedule { MonthDay, protection_cap, refilled }
import ./sharing { Borrower }

// A team that asks to borrow has a share of the surplus held for it, today and tomorrow.
const days_per_hold = 2

type DaysHeld = Int where 0 <= it <= 2

// A team that has waited through this many midnights is stuck, and no more are counted.
const midnights_until_stuck = 2

pub type Midnights = Int where 0 <= it <= midnights_until_stuck

pub type Team {
  pub readonly plan: TeamPlan,
  pub readonly protected: Units,  // The part of the guarantee that only this team can spend.
  pub readonly released: Units = 0,
  pub readonly used_own: Units = 0,
  pub readonly from_department: Units = 0,
  pub readonly from_company: Units = 0,
  borrowed_today: Units = 0,

  // For how many more days its share is held, counting today. It's held on the team's first day,
  // when it has had no chance to ask.
  days_held: DaysHeld = 1,

  // The part of the guarantee that was above the schedule's cap at last midnight, spent or not.
  above_cap: Units = 0,

  // This is none unless the team is waiting: it was refused, and its share has been held ever since
  // without a request to borrow being granted.
  midnights_waited: Midnights? = none,
}
  claim @protected + @released + @used_own == @plan.guarantee
  claim @protected + @used_own + @from_department + @from_company <= @plan.ceiling

pub Team is store.Row
pub Team is Equal

// Where the units of one grant come from. `released` and `reserve` are both the department's.
pub data Sources { own: Units = 0, released: Units = 0, reserve: Units = 0, company: Units = 0 }

// Takes the units from each of these in turn, and the rest from the company. Released units go
// before the reserve, since they will leave the department sooner.
pub fn Sources.in_order(units: Units, own: Int, released: Units, reserve: Units) -> Sources {
  require own >= 0
  claim result.total() == units

  var taken = Sources { own: min(units, own) }
  taken.released = min(units - taken.total(), released)
  taken.reserve = min(units - taken.total(), reserve)
  taken.company = units - taken.total()
  taken
}

pub fn Sources.department(self) -> Int { @released + @reserve }

pub fn Sources.borrowed(self) -> Int { @department() + @company }

pub fn Sources.total(self) -> Int { @own + @borrowed() }

pub fn Sources.plus(self, other: Sources) -> Sources {
  Sources {
    own: @own + other.own,
    released: @released + other.released,
    reserve: @reserve + other.reserve,
    company: @company + other.company,
  }
}

// Units that were granted on some day of the ledger's month.
pub data Grant { day: Day, from: Sources }

pub fn Team.open(plan: TeamPlan) -> Team {
  claim result.protected == plan.guarantee and result.used() == 0

  Team { plan, protected: plan.guarantee }
}

pub fn Team.used(self) -> Units { @used_own + @from_department + @from_company }

// How much more the team could borrow under its ceiling.
pub fn Team.room(self) -> Units { @plan.ceiling - @used() - @protected }

pub fn Team.as_borrower(self) -> Borrower {
  Borrower { weight: @plan.weight, taken: @borrowed_today, room: @room() }
}

pub fn Team.is_stuck(self) -> Bool { @midnights_waited == midnights_until_stuck }

// Whether the asker has to leave this team a share of the surplus. Stuck teams hold no shares
// against each other, or none of them might ever be served.
pub fn Team.holds_share_against(self, asker: Team) -> Bool {
  @days_held > 0 and @room() > 0 and not (@is_stuck() and asker.is_stuck())
}

// These let other modules' claims read the two fields.
pub spec fn Team.days_held(self) -> Int { @days_held }

pub spec fn Team.midnights_waited(self) -> Midnights? { @midnights_waited }

// Records that the team wants to borrow, which holds its share for today and tomorrow. A refusal
// starts a wait, unless one is under way, and a grant ends it.
pub fn Team.ask_to_borrow(edit self, is_granted: Bool) {
  @days_held = days_per_hold
  @midnights_waited = if is_granted { none } else { some(@midnights_waited else 0) }
}

pub fn Team.charge(edit self, sources: Sources) {
  proved require sources.own <= @protected, sources.borrowed() <= @room()

  @protected -= sources.own
  @used_own += sources.own
  @from_department += sources.department()
  @from_company += sources.company
  @borrowed_today += sources.borrowed()
}

// The most that the schedule lets this team have protected today. That's the cap as of last
// midnight, and all that a plan has given it since.
pub fn Team.most_protected(self) -> Int { @plan.guarantee - @above_cap }

// Whether a grant is still charged to this team, and `paid` could be charged in its place.
pub fn Team.can_settle(self, grant: Grant, paid: Sources) -> Bool {
  drawn = grant.from
  drawn.own <= @used_own
    and drawn.department() <= @from_department
    and drawn.company <= @from_company
    and paid.own <= drawn.own + @protected
    and paid.released <= drawn.released
    and paid.reserve <= drawn.reserve
    and paid.company <= drawn.company
}

// Charges `paid` in place of a grant, and returns the own units that this releases.
pub fn Team.settle(
  edit self,
  grant: Grant,
  paid: Sources,
  release: Release,
  today: MonthDay,
) -> Units {
  proved require @can_settle(grant, paid)

  // Today's own units only fail to fit if an older lease has since been returned in their place.
  is_todays = grant.day == today.number
  cap = if is_todays { @most_protected() } else { protection_cap(@plan.guarantee, release, today) }

  drawn = grant.from
  own_back = drawn.own - paid.own  // This is negative if protected units pay for borrowed ones.
  protected = refilled(@protected, own_back, cap)
  released = @protected + own_back - protected
  @protected = protected
  @released += released
  @used_own -= own_back
  @from_department -= drawn.department() - paid.department()
  @from_company -= drawn.company - paid.company
  if is_todays { @borrowed_today -= drawn.borrowed() - paid.borrowed() }
  released
}

// Returns the units that the team releases as this day begins.
pub fn Team.begin_day(edit self, release: Release, day: MonthDay) -> Units {
  claim @protected == min(old @protected, protection_cap(@plan.guarantee, release, day))
  claim result == old @protected - @protected
  claim @used() == (old self).used() and @plan == old @plan
  claim @as_borrower().taken == 0
  claim @most_protected() == protection_cap(@plan.guarantee, release, day)

  // A wait ends with its hold, and a team is stuck from the second midnight of one.
  claim (@midnights_waited is not none) == (old @midnights_waited is not none and @days_held > 0)
  claim @is_stuck() == (@midnights_waited is not none and old @midnights_waited != 0)

  cap = protection_cap(@plan.guarantee, release, day)
  released = max(@protected - cap, 0)
  @protected -= released
  @above_cap = @plan.guarantee - cap
  @released += released
  @borrowed_today = 0
  if @days_held > 0 { @days_held -= 1 }
  if @midnights_waited is some(waited) {
    @midnights_waited = if @days_held == 0 { none } else { min(waited + 1, midnights_until_stuck) }
  }

  released
}

// Whatever is added to the guarantee is protected in full until the next day's release.
pub fn Team.revised(self, plan: TeamPlan) -> Team {
  claim if succeeds { result.plan == plan and result.used() == @used() }
  claim if succeeds {
    result.protected - @protected == plan.guarantee - @plan.guarantee >= 0
  }

  claim if succeeds {
    result.most_protected() - @most_protected() == plan.guarantee - @plan.guarantee
  }

  if plan.guarantee < @plan.guarantee { fail Conflict { kind: :guarantee_cut, name: plan.name } }

  protected = @protected + plan.guarantee - @plan.guarantee
  if @used() + protected > plan.ceiling {
    fail Conflict { kind: :ceiling_too_low, name: plan.name }
  }

  Team { ..self, plan, protected }
}
