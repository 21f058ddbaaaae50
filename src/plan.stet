// A plan divides a month's pool among departments and their teams. Its types only admit plans whose
// guarantees can all be met at once.
import json { Json }

// The limit keeps every amount exact in a JavaScript client.
pub type Units = Int where 0 <= it <= 1_000_000_000_000_000
pub type Weight = Int where 1 <= it <= 1_000

// Names appear in paths, so each has just one spelling.
pub type Name = Text where is_name(it), "must be 1 to 64 of a-z, 0-9, - and _"

fn is_name(text: Str) -> Bool {
  1 <= text.size <= 64 and text.bytes.all(byte => byte is 'a'..='z' | '0'..='9' | '-' | '_')
}

type Teams = List<TeamPlan> where it.size <= 100, "must have at most 100 teams"
type Departments = List<DepartmentPlan> where it.size <= 100, "must have at most 100 departments"

type FirstDay = Int where 2 <= it <= 28
type DayCount = Int where 1 <= it <= 31

// Unused guarantees are released from `from_day` on. What's released is offered only within its
// department for `sibling_days`, and then to the whole company.
pub data Release { from_day: FirstDay = 8, sibling_days: DayCount = 3 }

pub data TeamPlan { name: Name, guarantee: Units, ceiling: Units, weight: Weight = 1 }
  where guarantee <= ceiling, "a guarantee can't be above its ceiling"

pub data DepartmentPlan {
  name: Name,
  guarantee: Units,
  ceiling: Units,
  weight: Weight = 1,
  teams: Teams,
}
  where guarantee <= ceiling, "a guarantee can't be above its ceiling",
    teams.sum(team => team.guarantee) <= guarantee,
    "the teams' guarantees add up to more than their department's"

pub data Plan { pool: Units, release: Release = Release {}, departments: Departments }
  where departments.sum(department => department.guarantee) <= pool,
    "the departments' guarantees add up to more than the pool",
    has_unique_names(departments), "two departments, or two teams, have the same name"

pub Plan is Json

// Why a plan can't replace the one that a month's spending began under.
pub table ConflictKind | message: Str {
  guarantee_cut        | "A guarantee can't be lowered, removed or moved once the month's spending has begun."
  schedule_changed     | "The release schedule can't change once the month's spending has begun."
  ceiling_too_low      | "A ceiling can't be below what's already spent or set aside."
  pool_too_small       | "The pool can't cover these guarantees as well as what's already spent."
}

// `name` is the team or department that the conflict is about, if there is one.
pub data Conflict { kind: ConflictKind, name: Text? = none }

pub fn Plan.has_team(self, name: Str) -> Bool {
  @departments.any(department => department.teams.any(team => team.name == name))
}

fn has_unique_names(departments: [DepartmentPlan]) -> Bool {
  teams = departments.flat_map(department => department.teams.map(team => team.name))
  are_distinct(teams) and are_distinct(departments.map(department => department.name))
}

fn are_distinct(names: [Name]) -> Bool { Set.of(names).size == names.size }
