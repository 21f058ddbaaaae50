// One team's account for one month.
import server/store
import ./plan { TeamPlan, Units }

pub type Team {
  pub readonly plan: TeamPlan,
  pub readonly protected: Units,  // The part of the guarantee that only this team can spend.
  pub readonly used_own: Units = 0,
}
  claim @protected + @used_own == @plan.guarantee

pub Team is store.Row
pub Team is Equal

pub fn Team.open(plan: TeamPlan) -> Team {
  claim result.protected == plan.guarantee and result.used() == 0

  Team { plan, protected: plan.guarantee }
}

pub fn Team.used(self) -> Int { @used_own }

pub fn Team.charge(edit self, units: Units) {
  require units <= @protected

  @protected -= units
  @used_own += units
}
