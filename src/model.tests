// Runs generated months on a Ledger and on a plain model that follows README.md. The model tracks
// each released unit by its date, and calls none of the ledger's arithmetic.
import ./ledger { Ledger, Seat }
import ./plan { Plan, Release }
import ./samples { department_plan, team_plan }
import ./schedule { MonthDay }

type Small = Int where 0 <= it <= 60
type SmallWeight = Int where 1 <= it <= 3
type Place = Int where 0 <= it <= 1
type MonthLength = Int where 28 <= it <= 31
type FewDays = Int where 1 <= it <= 6

// `headroom` is how far the ceiling is above the guarantee. For a department, `units` is the part
// of its guarantee that no team has.
data Terms { units: Small, headroom: Small, weight: SmallWeight }
data DepartmentTerms { terms: Terms, teams: [Terms; 2] }

data World {
  unassigned: Small,
  days: MonthLength,
  days_before_release: FewDays,
  sibling_days: FewDays,
  departments: [DepartmentTerms; 2],
}

type Step = ask(Place, Place, Small) | ask_for_all(Place, Place) | wait(FewDays)

fn World.plan(self) -> Plan {
  var departments = List<plan.DepartmentPlan>()
  for d, each_one in @departments {
    var teams = List<plan.TeamPlan>()
    for t, terms in each_one.teams {
      teams.push(team_plan("t{d}{t}", terms.units, terms.units + terms.headroom, terms.weight))
    }

    Terms { units, headroom, weight } = each_one.terms
    guarantee = units + teams.sum(team => team.guarantee)
    departments.push(department_plan("d{d}", guarantee, teams, guarantee + headroom, weight))
  }

  Plan {
    pool: @unassigned + departments.sum(department => department.guarantee),
    release: Release { from_day: @days_before_release + 1, sibling_days: @sibling_days },
    departments,
  }
}

data ModelTeam { protected: Int, used: Int = 0, held_through: Int = 1 }

// `on_offer` has the day on which each unit was released, oldest first.
data ModelDepartment { teams: List<ModelTeam>, reserve: Int, on_offer: List<Int> = [] }
data Model { world: World, day: Int = 1, company: Int, departments: List<ModelDepartment> }

fn Model.new(world: World) -> Model {
  departments = world.departments.map(it => ModelDepartment {
    teams: it.teams.map(terms => ModelTeam { protected: terms.units }),
    reserve: it.terms.units,
  })

  Model { world, company: world.unassigned, departments }
}

// Releases one unit at a time, for as long as the rest would still cover the steps that are left.
fn release(edit protected: Int, guarantee: Int, world: World, day: Int, edit on_offer: List<Int>) {
  steps = world.days - world.days_before_release + 1
  steps_left = min(world.days - day + 1, steps)
  while protected > 0 and (protected - 1) * steps >= guarantee * steps_left {
    protected -= 1
    on_offer.push(day)
  }
}

fn Model.next_day(edit self) {
  @day += 1
  for d in 0..2 {
    terms = @world.departments[d]
    edit department = @departments[d]
    for t in 0..2 {
      release(
        edit department.teams[t].protected,
        terms.teams[t].units,
        @world,
        @day,
        edit department.on_offer,
      )
    }

    release(edit department.reserve, terms.terms.units, @world, @day, edit department.on_offer)
    while department.on_offer.first() is some(released) and @day - released >= @world.sibling_days {
      department.on_offer.remove(0)
      @company += 1
    }
  }
}

// Spends one unit without regard to weights. Returns false if there's none that the team may have.
fn Model.take_one(edit self, plan: Plan, d: Place, t: Place) -> Bool {
  edit department = @departments[d]
  committed = department.teams.sum(team => team.used + team.protected)
  if department.teams[t].protected > 0 {
    department.teams[t].protected -= 1
  } else if department.teams[t].used == plan.departments[d].teams[t].ceiling {
    return false
  } else if not department.on_offer.is_empty() {
    department.on_offer.remove(0)
  } else if department.reserve > 0 {
    department.reserve -= 1
  } else if @company > 0 and committed < plan.departments[d].ceiling {
    @company -= 1
  } else {
    return false
  }

  department.teams[t].used += 1
  true
}

fn Model.most_possible(self, plan: Plan, d: Place, t: Place) -> Int {
  var trial = copy self, units = 0
  while trial.take_one(plan, d, t) { units += 1 }
  units
}

fn Model.has_rival(self, d: Place, t: Place) -> Bool {
  [(0, 0), (0, 1), (1, 0), (1, 1)].any(((other_d, other_t)) => {
    (other_d, other_t) != (d, t) and @departments[other_d].teams[other_t].held_through >= @day
  })
}

fn ask(edit ledger: Ledger, edit model: Model, plan: Plan, d: Place, t: Place, units: Int) {
  protected = model.departments[d].teams[t].protected
  granted = ledger.spend(Seat { department: d, team: t }, units) is not none
  if units <= protected { expect granted }
  if not model.has_rival(d, t) { expect granted == (units <= model.most_possible(plan, d, t)) }

  if granted {
    for _ in 0..units { expect model.take_one(plan, d, t) }
  }

  if units > protected { model.departments[d].teams[t].held_through = model.day + 1 }
}

fn available(ledger: Ledger, d: Place, t: Place) -> Int {
  ledger.allowance(Seat { department: d, team: t }).total()
}

fn expect_agreement(ledger: Ledger, model: Model) {
  expect ledger.company.surplus == model.company
  for d, expected in model.departments {
    actual = ledger.departments[d]
    expect (actual.reserve, actual.surplus) == (expected.reserve, expected.on_offer.size)
    expect actual.used == expected.teams.sum(team => team.used)
    for t, team in expected.teams {
      expect actual.teams[t].protected == team.protected and actual.teams[t].used() == team.used
    }
  }
}

test "the ledger agrees with a model that tracks every unit" (world: World, steps: List<Step>) {
  plan = world.plan()
  var ledger = Ledger.open(plan, MonthDay { number: 1, last: world.days }), model = Model(world)
  for step in steps {
    match step {
      :ask(d, t, units) => ask(edit ledger, edit model, plan, d, t, units)
      :ask_for_all(d, t) => ask(edit ledger, edit model, plan, d, t, available(ledger, d, t))
      :wait(days) => {
        day = min(model.day + days, world.days)
        ledger.advance_to(day)
        while model.day < day { model.next_day() }
      }
    }

    expect_agreement(ledger, model)
  }

  // Shares never deadlock: if every team keeps asking, all that anyone may have gets spent.
  loop {
    used = ledger.used()
    for d in 0..2 {
      for t in 0..2 {
        ask(edit ledger, edit model, plan, d, t, available(ledger, d, t))
      }
    }

    if ledger.used() == used { break }
  }

  for d in 0..2 {
    for t in 0..2 { expect model.most_possible(plan, d, t) == 0 }
  }
}
