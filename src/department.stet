// One department's account for one month, along with those of its teams.
import server/store
import ./plan { DepartmentPlan, Name, Units, Weight }
import ./team { Team }

pub type Department {
  pub readonly name: Name,
  pub readonly guarantee: Units,
  pub readonly ceiling: Units,
  pub readonly weight: Weight,
  pub readonly teams: List<Team>,
  pub readonly used: Units = 0,
  pub readonly protected: Units,
  pub readonly reserve: Units,  // The part of the guarantee that the plan gives to no one team.
}
  claim @used == @teams.sum(team => team.used())
  claim @protected == @teams.sum(team => team.protected)

  // What's protected counts too, so that the ceiling never keeps a team from spending its own.
  claim @used + @protected + @reserve <= @ceiling

pub Department is store.Row
pub Department is Equal

pub fn Department.open(plan: DepartmentPlan) -> Department {
  claim result.held() == plan.guarantee and result.used == 0

  protected = plan.teams.sum(team => team.guarantee)
  Department {
    name: plan.name,
    guarantee: plan.guarantee,
    ceiling: plan.ceiling,
    weight: plan.weight,
    teams: plan.teams.map(team => Team.open(team)),
    protected,
    reserve: plan.guarantee - protected,
  }
}

// The units of the pool that no other department can have, whether they're spent or not.
pub fn Department.held(self) -> Int { @used + @protected + @reserve }

pub fn Department.charge(edit self, at: Size, units: Units) {
  require at < @teams.size, units <= @teams[at].protected

  @teams[at].charge(units)
  @used += units
  @protected -= units
}
