// Runs generated months on a Ledger and on a plain model that follows README.md. The model tracks
// each released unit by its date, and calls none of the ledger's arithmetic.
import ./ledger { Ledger, Limit, Seat }
import ./plan { Plan, Release }
import ./samples { department_plan, team_plan }
import ./schedule { MonthDay }

type Small = Int where 0 <= it <= 60
type SmallWeight = Int where 1 <= it <= 3
type Place = Int where 0 <= it <= 1
type MonthLength = Int where 28 <= it <= 31
type FewDays = Int where 1 <= it <= 6

// `headroom` is how far the ceiling is above the guarantee. For a department, `units` is the part
// of its guarantee that no team has.
data Terms { units: Small, headroom: Small, weight: SmallWeight }
data DepartmentTerms { terms: Terms, teams: [Terms; 2] }

data World {
  unassigned: Small,
  days: MonthLength,
  days_before_release: FewDays,
  sibling_days: FewDays,
  departments: [DepartmentTerms; 2],
}

type Step = ask(Place, Place, Small) | ask_for_all(Place, Place) | wait(FewDays)

fn World.plan(self) -> Plan {
  var departments = List<plan.DepartmentPlan>()
  for d, each_one in @departments {
    var teams = List<plan.TeamPlan>()
    for t, terms in each_one.teams {
      teams.push(team_plan("t{d}{t}", terms.units, terms.units + terms.headroom, terms.weight))
    }

    Terms { units, headroom, weight } = each_one.terms
    guarantee = units + teams.sum(team => team.guarantee)
    departments.push(department_plan("d{d}", guarantee, teams, guarantee + headroom, weight))
  }

  Plan {
    pool: @unassigned + departments.sum(department => department.guarantee),
    release: Release { from_day: @days_before_release + 1, sibling_days: @sibling_days },
    departments,
  }
}

// `from_department` and `from_company` have the day on which each unit was borrowed.
data ModelTeam {
  protected: Int,
  own: Int = 0,
  from_department: List<Int> = [],
  from_company: List<Int> = [],
  held_through: Int = 1,
}

fn ModelTeam.used(self) -> Int { @own + @from_department.size + @from_company.size }

// `on_offer` has the day on which each unit was released, oldest first.
data ModelDepartment { teams: List<ModelTeam>, reserve: Int, on_offer: List<Int> = [] }

fn ModelDepartment.spare(self) -> Int { @reserve + @on_offer.size }

fn ModelDepartment.committed(self) -> Int { @teams.sum(team => team.used() + team.protected) }

data Model { world: World, day: Int = 1, company: Int, departments: List<ModelDepartment> }

fn Model.new(world: World) -> Model {
  departments = world.departments.map(it => ModelDepartment {
    teams: it.teams.map(terms => ModelTeam { protected: terms.units }),
    reserve: it.terms.units,
  })

  Model { world, company: world.unassigned, departments }
}

// Releases one unit at a time, for as long as the rest would still cover the steps that are left.
fn release(edit protected: Int, guarantee: Int, world: World, day: Int, edit on_offer: List<Int>) {
  steps = world.days - world.days_before_release + 1
  steps_left = min(world.days - day + 1, steps)
  while protected > 0 and (protected - 1) * steps >= guarantee * steps_left {
    protected -= 1
    on_offer.push(day)
  }
}

fn Model.next_day(edit self) {
  @day += 1
  for d in 0..2 {
    terms = @world.departments[d]
    edit department = @departments[d]
    for t in 0..2 {
      release(
        edit department.teams[t].protected,
        terms.teams[t].units,
        @world,
        @day,
        edit department.on_offer,
      )
    }

    release(edit department.reserve, terms.terms.units, @world, @day, edit department.on_offer)
    while department.on_offer.first() is some(released) and @day - released >= @world.sibling_days {
      department.on_offer.remove(0)
      @company += 1
    }
  }
}

// Spends one unit without regard to weights. Returns false if there's none that the team may have.
fn Model.take_one(edit self, plan: Plan, d: Place, t: Place) -> Bool {
  edit department = @departments[d]
  is_full = department.committed() == plan.departments[d].ceiling
  edit team = department.teams[t]
  if team.protected > 0 {
    team.protected -= 1
    team.own += 1
  } else if team.used() == plan.departments[d].teams[t].ceiling {
    return false
  } else if not department.on_offer.is_empty() {
    department.on_offer.remove(0)
    team.from_department.push(@day)
  } else if department.reserve > 0 {
    department.reserve -= 1
    team.from_department.push(@day)
  } else if @company > 0 and not is_full {
    @company -= 1
    team.from_company.push(@day)
  } else {
    return false
  }

  true
}

// A team or a department, as one of those who share a day's surplus. `wants` is the most that may
// be held for it.
data Sharer { weight: Int, had_today: Int, wants: Int }

// Counts the units that one sharer may take. Each has to be within its share of all that there was
// today, or else not be held for anyone.
fn may_take(surplus: Int, sharers: [Sharer], asker: Int) -> Int {
  others = (sharers[..asker] + sharers[asker + 1..]).filter(it => it.wants > 0)
  everyone = others + [sharers[asker]]
  whole = surplus + everyone.sum(it => it.had_today)
  weights = everyone.sum(it => it.weight)

  var held = 0, units = 0
  for other in others {
    for nth in 1..=other.wants {
      if (other.had_today + nth) * weights <= whole * other.weight { held += 1 }
    }
  }

  Sharer { weight, had_today, .. } = sharers[asker]
  for nth in 1..=surplus {
    if (had_today + nth) * weights <= whole * weight or surplus - nth >= held { units += 1 }
  }

  units
}

fn Model.team_room(self, plan: Plan, d: Place, t: Place) -> Int {
  team = @departments[d].teams[t]
  plan.departments[d].teams[t].ceiling - team.used() - team.protected
}

fn Model.department_room(self, plan: Plan, d: Place) -> Int {
  plan.departments[d].ceiling - @departments[d].committed() - @departments[d].spare()
}

fn Model.team_sharers(self, plan: Plan, d: Place) -> List<Sharer> {
  List.filled_by(@departments[d].teams.size, t => {
    team = @departments[d].teams[t]
    Sharer {
      weight: plan.departments[d].teams[t].weight,
      had_today: (team.from_department + team.from_company).count(day => day == @day),
      wants: if team.held_through >= @day { @team_room(plan, d, t) } else { 0 },
    }
  })
}

fn Model.department_sharers(self, plan: Plan) -> List<Sharer> {
  List.filled_by(@departments.size, d => {
    unmet = @team_sharers(plan, d).sum(team => team.wants) - @departments[d].spare()
    Sharer {
      weight: plan.departments[d].weight,
      had_today: @departments[d].teams.sum(team => team.from_company.count(day => day == @day)),
      wants: min(unmet, @department_room(plan, d)),
    }
  })
}

// Returns what a team may spend, and the nearest limit that stops it there.
fn Model.outlook(self, plan: Plan, d: Place, t: Place) -> (Int, Limit) {
  spare = @departments[d].spare()
  company_share = may_take(@company, @department_sharers(plan), d)
  offered = spare + min(company_share, @department_room(plan, d))
  team_share = may_take(offered, @team_sharers(plan, d), t)

  // How much each limit would allow, nearest first. A share is no limit if it's all that there is.
  var limits: List<(Int, Limit)> = [(@team_room(plan, d, t), :team_ceiling)]
  if team_share < offered { limits.push((team_share, :department_share)) }
  limits.push((spare + @department_room(plan, d), :department_ceiling))
  if company_share < @company { limits.push((spare + company_share, :company_share)) }
  limits.push((spare + @company, :company_pool))

  (borrowable, limit) = limits.min_by(it => it.0) else panic("there's always a limit")
  (@departments[d].teams[t].protected + borrowable, limit)
}

fn Model.most_possible(self, plan: Plan, d: Place, t: Place) -> Int {
  var trial = copy self, units = 0
  while trial.take_one(plan, d, t) { units += 1 }
  units
}

fn Model.has_rival(self, d: Place, t: Place) -> Bool {
  [(0, 0), (0, 1), (1, 0), (1, 1)].any(((other_d, other_t)) => {
    (other_d, other_t) != (d, t) and @departments[other_d].teams[other_t].held_through >= @day
  })
}

fn ask(edit ledger: Ledger, edit model: Model, plan: Plan, d: Place, t: Place, units: Int) {
  protected = model.departments[d].teams[t].protected
  granted = ledger.spend(Seat { department: d, team: t }, units) is not none
  expect granted == (units <= model.outlook(plan, d, t).0)
  if units <= protected { expect granted }
  if not model.has_rival(d, t) { expect granted == (units <= model.most_possible(plan, d, t)) }

  if granted {
    for _ in 0..units { expect model.take_one(plan, d, t) }
  }

  if units > protected { model.departments[d].teams[t].held_through = model.day + 1 }
}

fn available(ledger: Ledger, d: Place, t: Place) -> Int {
  ledger.allowance(Seat { department: d, team: t }).total()
}

fn expect_agreement(ledger: Ledger, model: Model, plan: Plan) {
  expect ledger.company.surplus == model.company
  for d, expected in model.departments {
    actual = ledger.departments[d]
    expect (actual.reserve, actual.surplus) == (expected.reserve, expected.on_offer.size)
    expect actual.used == expected.teams.sum(team => team.used())
    for t, team in expected.teams {
      expect actual.teams[t].protected == team.protected and actual.teams[t].used() == team.used()
      expect actual.teams[t].from_department == team.from_department.size
      expect actual.teams[t].from_company == team.from_company.size

      allowance = ledger.allowance(Seat { department: d, team: t })
      expect (allowance.total(), allowance.limit) == model.outlook(plan, d, t)
    }
  }
}

test "the ledger agrees with a model that tracks every unit" (world: World, steps: List<Step>) {
  plan = world.plan()
  var ledger = Ledger.open(plan, MonthDay { number: 1, last: world.days }), model = Model(world)
  for step in steps {
    match step {
      :ask(d, t, units) => ask(edit ledger, edit model, plan, d, t, units)
      :ask_for_all(d, t) => ask(edit ledger, edit model, plan, d, t, available(ledger, d, t))
      :wait(days) => {
        day = min(model.day + days, world.days)
        ledger.advance_to(day)
        while model.day < day { model.next_day() }
      }
    }

    expect_agreement(ledger, model, plan)
  }

  // Shares never deadlock: if every team keeps asking, all that anyone may have gets spent.
  loop {
    used = ledger.used()
    for d in 0..2 {
      for t in 0..2 {
        ask(edit ledger, edit model, plan, d, t, available(ledger, d, t))
      }
    }

    if ledger.used() == used { break }
  }

  for d in 0..2 {
    for t in 0..2 { expect model.most_possible(plan, d, t) == 0 }
  }
}
