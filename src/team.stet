// One team's account for one month.
import server/store
import ./plan { Conflict, Release, TeamPlan, Units }
import ./schedule { MonthDay, protection_cap }
import ./sharing { Borrower }

// For how many more days, counting today, a share of the surplus is held for a team.
type DaysHeld = Int where 0 <= it <= 2

pub type Team {
  pub readonly plan: TeamPlan,
  pub readonly protected: Units,  // The part of the guarantee that only this team can spend.
  pub readonly released: Units = 0,
  pub readonly used_own: Units = 0,
  pub readonly from_department: Units = 0,
  pub readonly from_company: Units = 0,
  borrowed_today: Units = 0,
  days_held: DaysHeld = 1,  // On its first day a team has had no chance to ask.
}
  claim @protected + @released + @used_own == @plan.guarantee
  claim @protected + @used_own + @from_department + @from_company <= @plan.ceiling

pub Team is store.Row
pub Team is Equal

// Where the units of one grant come from. `released` and `reserve` are both the department's.
pub data Sources { own: Units = 0, released: Units = 0, reserve: Units = 0, company: Units = 0 }

pub fn Sources.department(self) -> Int { @released + @reserve }

pub fn Sources.borrowed(self) -> Int { @department() + @company }

pub fn Sources.total(self) -> Int { @own + @borrowed() }

pub fn Team.open(plan: TeamPlan) -> Team {
  claim result.protected == plan.guarantee and result.used() == 0

  Team { plan, protected: plan.guarantee }
}

pub fn Team.used(self) -> Units { @used_own + @from_department + @from_company }

// How much more the team could borrow under its ceiling.
pub fn Team.room(self) -> Units { @plan.ceiling - @used() - @protected }

pub fn Team.as_borrower(self) -> Borrower {
  Borrower { weight: @plan.weight, taken: @borrowed_today, room: @room() }
}

// Whether a share of the surplus is held for this team.
pub fn Team.is_contending(self) -> Bool { @days_held > 0 and @room() > 0 }

pub spec fn Team.days_of_hold(self) -> Int { @days_held }

// Records that the team wants to borrow, which holds its share for today and tomorrow.
pub fn Team.ask_to_borrow(edit self) { @days_held = 2 }

pub fn Team.charge(edit self, sources: Sources) {
  proved require sources.own <= @protected, sources.borrowed() <= @room()

  @protected -= sources.own
  @used_own += sources.own
  @from_department += sources.department()
  @from_company += sources.company
  @borrowed_today += sources.borrowed()
}

// Returns the units that the team releases as this day begins.
pub fn Team.begin_day(edit self, release: Release, day: MonthDay) -> Units {
  claim @protected == min(old @protected, protection_cap(@plan.guarantee, release, day))
  claim result == old @protected - @protected
  claim @used() == (old self).used() and @plan == old @plan
  claim @as_borrower().taken == 0

  released = max(@protected - protection_cap(@plan.guarantee, release, day), 0)
  @protected -= released
  @released += released
  @borrowed_today = 0
  if @days_held > 0 { @days_held -= 1 }
  released
}

// Whatever is added to the guarantee is protected in full until the next day's release.
pub fn Team.revised(self, plan: TeamPlan) -> Team {
  claim if succeeds { result.plan == plan and result.used() == @used() }
  claim if succeeds {
    result.protected - @protected == plan.guarantee - @plan.guarantee >= 0
  }

  if plan.guarantee < @plan.guarantee { fail Conflict { kind: :guarantee_cut, name: plan.name } }

  protected = @protected + plan.guarantee - @plan.guarantee
  if @used() + protected > plan.ceiling {
    fail Conflict { kind: :ceiling_too_low, name: plan.name }
  }

  Team { ..self, plan, protected }
}
