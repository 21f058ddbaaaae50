// Short ways to write plans in tests.
import ./plan { DepartmentPlan, Name, TeamPlan, Units, Weight }
import ./schedule { MonthDay }

pub const march_first = MonthDay { number: 1, last: 31 }

pub fn team_plan(
  name: Name,
  guarantee: Units,
  ceiling: Units = 100_000,
  weight: Weight = 1,
) -> TeamPlan {
  TeamPlan { name, guarantee, ceiling, weight }
}

pub fn department_plan(
  name: Name,
  guarantee: Units,
  teams: [TeamPlan],
  ceiling: Units = 100_000,
  weight: Weight = 1,
) -> DepartmentPlan {
  DepartmentPlan { name, guarantee, ceiling, weight, teams: copy teams }
}
