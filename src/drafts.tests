// Generates plans, and an administrator's edits to them.
import ./plan { DepartmentPlan, Plan, Release }
import ./samples { department_plan, team_plan }

pub type Small = Int where 0 <= it <= 60
pub type Overrun = Int where 1 <= it <= 8
pub type FewDays = Int where 1 <= it <= 6
pub type SomeUnits = Int where 1 <= it <= 700
pub type DaysLate = Int where 0 <= it <= 30
pub type Hours = Int where 0 <= it <= 5

// Chooses one of the teams or departments that there are, by counting round them.
pub type Pick = Int where 0 <= it <= 15

pub type SmallWeight = Int where 1 <= it <= 3
type Delta = Int where -20 <= it <= 40

// `headroom` is how far the ceiling is above the guarantee. For a department, `units` is the part
// of its guarantee that no team has.
pub data Sketch { units: Small, headroom: Small, weight: SmallWeight }
pub data DepartmentSketch { sketch: Sketch, teams: [Sketch; 2] }

pub data World {
  unassigned: Small,
  days_before_release: FewDays,
  sibling_days: FewDays,
  departments: [DepartmentSketch; 2],
}

pub type Change = guarantee(Delta) | ceiling(Delta) | weight(SmallWeight) | close

pub type Edit =
  | pool(Delta)
  | department(Pick, Change)
  | team(Pick, Change)
  | add_department(Sketch, Sketch)
  | add_team(Pick, Sketch)
  | sibling_days(FewDays)
  | reorder

pub fn Edit.keeps_teams(self) -> Bool {
  self is not :add_department(_, _) | :add_team(_, _) | :department(_, :close) | :team(_, :close)
}

pub type Edits = List<Edit> where it.size <= 3

pub data Terms { guarantee: Int = 0, ceiling: Int = 0, weight: Int = 1, is_open: Bool = false }
pub data DepartmentDraft { terms: Terms, teams: List<Terms> }

// A plan in which each team and department keeps its position, even once it's closed.
pub data Draft {
  pool: Int,
  release: Release,
  departments: List<DepartmentDraft>,
  is_reversed: Bool = false,
}

pub fn department_name(d: Int) -> Text { "d{d}" }

pub fn team_name(d: Int, t: Int) -> Text { "t{d}-{t}" }

fn Sketch.terms(self, assigned: Int = 0) -> Terms {
  guarantee = @units + assigned
  Terms { guarantee, ceiling: guarantee + @headroom, weight: @weight, is_open: true }
}

fn department_draft(sketch: Sketch, teams: [Sketch]) -> DepartmentDraft {
  DepartmentDraft {
    terms: sketch.terms(assigned: teams.sum(team => team.units)),
    teams: teams.map(team => team.terms()),
  }
}

pub fn World.draft(self) -> Draft {
  departments = @departments.map(it => department_draft(it.sketch, it.teams))
  Draft {
    pool: @unassigned + departments.sum(it => it.terms.guarantee),
    release: Release { from_day: @days_before_release + 1, sibling_days: @sibling_days },
    departments,
  }
}

pub fn Draft.open_teams(self) -> List<(Int, Int)> {
  var places = List<(Int, Int)>()
  for d, department in @departments {
    for t, team in department.teams {
      if team.is_open { places.push((d, t)) }
    }
  }

  places
}

pub fn Draft.pick_team(self, pick: Pick) -> (Int, Int)? {
  places = @open_teams()
  if places.is_empty() { none } else { places[pick % places.size] }
}

fn Terms.change(edit self, change: Change) {
  match change {
    :guarantee(by) => @guarantee += by
    :ceiling(by) => @ceiling += by
    :weight(weight) => @weight = weight
    :close => @is_open = false
  }
}

// Raises the guarantee and the ceiling as far as a valid plan needs.
fn Terms.cover(edit self, assigned: Int) {
  @guarantee = if @is_open { max(@guarantee, assigned) } else { 0 }
  @ceiling = if @is_open { max(@ceiling, @guarantee) } else { 0 }
}

pub fn Draft.edited(self, edits: Edits) -> Draft {
  var draft = copy self
  for each_edit in edits { draft.apply(each_edit) }
  for edit department in draft.departments {
    for edit team in department.teams {
      if not department.terms.is_open { team.is_open = false }
      team.cover(0)
    }

    department.terms.cover(department.teams.sum(team => team.guarantee))
  }

  draft.pool = max(draft.pool, draft.departments.sum(it => it.terms.guarantee))
  draft
}

// No department gets more than four teams, and no plan more than four departments, so that the
// model stays quick.
fn Draft.apply(edit self, each_edit: Edit) {
  match each_edit {
    :pool(by) => @pool += by
    :department(pick, change) => @departments[pick % @departments.size].terms.change(change)
    :team(pick, change) => if @pick_team(pick) is some((d, t)) {
      @departments[d].teams[t].change(change)
    }
    :add_department(sketch, team) => if @departments.size < 4 {
      @departments.push(department_draft(sketch, [team]))
    }
    :add_team(pick, sketch) => {
      edit teams = @departments[pick % @departments.size].teams
      if teams.size < 4 { teams.push(sketch.terms()) }
    }
    :sibling_days(days) => @release.sibling_days = days
    :reorder => @is_reversed = not @is_reversed
  }
}

pub fn Draft.plan(self) -> Plan {
  var departments = List<DepartmentPlan>()
  for d, department in @departments {
    var teams = List<plan.TeamPlan>()
    for t, it in department.teams {
      if it.is_open {
        teams.push(team_plan(team_name(d, t), it.guarantee, it.ceiling, it.weight))
      }
    }

    if @is_reversed { teams.reverse() }
    Terms { guarantee, ceiling, weight, is_open } = department.terms
    if is_open {
      departments.push(department_plan(department_name(d), guarantee, teams, ceiling, weight))
    }
  }

  if @is_reversed { departments.reverse() }
  Plan { pool: @pool, release: @release, departments }
}

// Whether the two are the same plan, in any order.
pub fn Draft.is_same_plan_as(self, other: Draft) -> Bool {
  Draft { ..other, is_reversed: @is_reversed }.plan() == @plan()
}

// The largest amount in the plan.
pub fn Draft.largest(self) -> Int {
  ceilings = @departments.flat_map(it => it.teams.map(team => team.ceiling) + [it.terms.ceiling])
  max(@pool, ceilings.max() else 0)
}

fn Terms.magnified(self, factor: Int) -> Terms {
  weight = [1, 999, 1000][@weight - 1]
  Terms { ..self, guarantee: @guarantee * factor, ceiling: @ceiling * factor, weight }
}

// Multiplies every amount, and spreads the weights over their whole range.
pub fn Draft.magnified(self, factor: Int) -> Draft {
  departments = @departments.map(it => DepartmentDraft {
    terms: it.terms.magnified(factor),
    teams: it.teams.map(team => team.magnified(factor)),
  })

  Draft { ..self, pool: @pool * factor, departments }
}
