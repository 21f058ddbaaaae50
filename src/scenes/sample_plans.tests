// The plans that the scenes start from, and ways to vary them by name. These types are a request's
// body and not a `Plan`, so that a test can leave out a default, or send a plan that isn't valid.
import json { Json }
import /src/plan { Plan, Release }

pub data TeamBody { name: Text, guarantee: Int, ceiling: Int, weight: Int? = none }

pub data DepartmentBody {
  name: Text,
  guarantee: Int,
  ceiling: Int,
  weight: Int? = none,
  teams: List<TeamBody>,
}

pub data PlanBody is Json { pool: Int, release: Release? = none, departments: List<DepartmentBody> }

// README.md's example.
pub const example_plan = PlanBody {
  pool: 10_000,
  release: Release { from_day: 8, sibling_days: 3 },
  departments: [
    DepartmentBody {
      name: "product",
      guarantee: 6000,
      ceiling: 9000,
      weight: 3,
      teams: [
        TeamBody { name: "search", guarantee: 3000, ceiling: 8000, weight: 2 },
        TeamBody { name: "mobile", guarantee: 2700, ceiling: 8000 },
      ],
    },
    DepartmentBody {
      name: "finance",
      guarantee: 3000,
      ceiling: 5000,
      teams: [TeamBody { name: "billing", guarantee: 3000, ceiling: 5000 }],
    },
  ],
}

// Every unit is guaranteed to a team, so there's no surplus until some are released.
pub const tight_plan = PlanBody {
  pool: 9300,
  departments: [
    DepartmentBody {
      name: "product",
      guarantee: 6200,
      ceiling: 9000,
      teams: [
        TeamBody { name: "search", guarantee: 3100, ceiling: 8000 },
        TeamBody { name: "mobile", guarantee: 3100, ceiling: 8000 },
      ],
    },
    DepartmentBody {
      name: "finance",
      guarantee: 3100,
      ceiling: 9000,
      teams: [TeamBody { name: "billing", guarantee: 3100, ceiling: 8000 }],
    },
  ],
}

// A third of the pool is the company's surplus, and each team has a department to itself.
pub const roomy_plan = PlanBody {
  pool: 9000,
  departments: [
    DepartmentBody {
      name: "product",
      guarantee: 3000,
      ceiling: 9000,
      teams: [TeamBody { name: "search", guarantee: 3000, ceiling: 9000 }],
    },
    DepartmentBody {
      name: "finance",
      guarantee: 3000,
      ceiling: 8000,
      teams: [TeamBody { name: "billing", guarantee: 3000, ceiling: 7000 }],
    },
  ],
}

pub fn PlanBody.of(plan: Plan) -> PlanBody { json.decode<PlanBody>(json.encode(plan)) }

// The same terms with every default filled in, as `GET /plans/:month` shows them.
pub fn PlanBody.written_out(self) -> PlanBody { PlanBody.of(json.decode<Plan>(json.encode(self))) }

pub fn PlanBody.with_pool(self, pool: Int) -> PlanBody { PlanBody { ..self, pool } }

pub fn PlanBody.with_department(
  self,
  name: Str,
  guarantee: Int? = none,
  ceiling: Int? = none,
  new_name: Text? = none,
) -> PlanBody {
  var plan = copy self
  edit department =
    plan.departments.first_where(it => it.name == name) else panic("there's no such department")
  department.guarantee = guarantee else department.guarantee
  department.ceiling = ceiling else department.ceiling
  department.name = new_name else department.name
  plan
}

pub fn PlanBody.with_team(
  self,
  name: Str,
  guarantee: Int? = none,
  ceiling: Int? = none,
  weight: Int? = none,
  new_name: Text? = none,
) -> PlanBody {
  var plan = copy self
  for edit department in plan.departments {
    edit team = department.teams.first_where(it => it.name == name) else continue
    team.guarantee = guarantee else team.guarantee
    team.ceiling = ceiling else team.ceiling
    team.weight = weight else team.weight
    team.name = new_name else team.name
    return plan
  }

  panic("there's no such team")
}

pub fn PlanBody.with_every_team(self, guarantee: Int? = none, ceiling: Int? = none) -> PlanBody {
  var plan = copy self
  for team in @departments.flat_map(it => it.teams) {
    plan = plan.with_team(team.name, guarantee, ceiling)
  }

  plan
}

pub fn PlanBody.with_team_moved(self, name: Str, to: Str) -> PlanBody {
  var plan = copy self
  moved = @departments.flat_map(it => it.teams).filter(team => team.name == name)
  for edit department in plan.departments {
    department.teams.retain(team => team.name != name)
    if department.name == to { department.teams += moved }
  }

  plan
}

pub fn PlanBody.reversed(self, departments: Bool = true, teams: Bool = true) -> PlanBody {
  var plan = copy self
  if departments { plan.departments.reverse() }
  if teams {
    for edit department in plan.departments { department.teams.reverse() }
  }

  plan
}
