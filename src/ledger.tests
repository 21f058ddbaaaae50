import ./drafts { department_name, Pick, Small, SmallWeight, team_name }
import ./samples { department_plan, march_first, team_plan }

fn in_march(plan: Plan) -> Ledger { Ledger.open(plan, march_first) }

fn Ledger.seat(self, name: Str) -> Seat { @find(name) else panic("there's no such team") }

fn Ledger.draws(edit self, name: Str, units: Units) -> Sources? {
  @spend(@seat(name), units, nothing_leased)
}

fn Ledger.grants(edit self, name: Str, units: Units) -> Bool { @draws(name, units) is not none }

// What a team could borrow, and what keeps it from borrowing more.
fn Ledger.outlook(self, name: Str) -> (Int, Limit) {
  allowance = @allowance(@seat(name))
  (allowance.borrowable, allowance.limit)
}

// Every unit is guaranteed to a team, and an idle team releases 100 a day from March 2.
fn early_release_plan() -> Plan {
  Plan {
    pool: 9300,
    release: Release { from_day: 2, sibling_days: 3 },
    departments: [
      department_plan("product", 6200, [team_plan("search", 3100), team_plan("mobile", 3100)]),
      department_plan("finance", 3100, [team_plan("billing", 3100)]),
    ],
  }
}

test "a team can spend its whole guarantee, and none of anyone else's" {
  var ledger = in_march(early_release_plan())
  expect not ledger.grants("search", 3101)
  expect ledger.grants("search", 3000) and ledger.grants("search", 100)
  expect not ledger.grants("search", 1)
  expect ledger.grants("mobile", 3100) and ledger.grants("billing", 3100)
  expect ledger.departments[0].used == 6200 and ledger.used() == 9300
}

test "a team spends its own units, then its department's, then the company's" {
  product = department_plan("product", 150, [team_plan("search", 100)])
  var ledger = in_march(Plan { pool: 200, departments: [product] })
  expect ledger.outlook("search") == (100, :company_pool)
  expect ledger.draws("search", 120) == Sources { own: 100, reserve: 20 }
  expect ledger.draws("search", 81) is none
  expect ledger.draws("search", 80) == Sources { reserve: 30, company: 50 }
}

test "surplus is shared by the departments' weights, and then by their teams'" {
  teams = [team_plan("search", 0, weight: 2), team_plan("mobile", 0)]
  var ledger = in_march(Plan {
    pool: 1200,
    departments: [
      department_plan("product", 0, teams, weight: 3),
      department_plan("finance", 0, [team_plan("billing", 0)]),
      department_plan("empty", 0, []),
    ],
  })

  expect ledger.outlook("search") == (600, :department_share)
  expect ledger.grants("search", 600) and not ledger.grants("search", 1)
  expect ledger.outlook("billing") == (300, :company_share)
  expect ledger.grants("billing", 300) and not ledger.grants("billing", 1)
  expect ledger.outlook("mobile") == (300, :company_pool)
}

test "a team stops at its ceiling" {
  product = department_plan("product", 100, [team_plan("search", 100, ceiling: 130)])
  var ledger = in_march(Plan { pool: 1000, departments: [product] })
  expect ledger.outlook("search") == (30, :team_ceiling)
  expect ledger.grants("search", 130) and not ledger.grants("search", 1)
}

test "a borrower leaves room under the department's ceiling for its sibling's guarantee" {
  teams = [team_plan("search", 100), team_plan("mobile", 100, ceiling: 100)]
  product = department_plan("product", 200, teams, ceiling: 250)
  var ledger = in_march(Plan { pool: 1000, departments: [product] })
  expect ledger.outlook("search") == (50, :department_ceiling)
  expect ledger.grants("search", 150) and not ledger.grants("search", 1)
  expect ledger.grants("mobile", 100) and ledger.departments[0].used == 250
}

// A ledger in which search and billing have spent their guarantees.
fn only_mobile_is_idle() -> Ledger {
  var ledger = in_march(early_release_plan())
  expect ledger.grants("search", 3100) and ledger.grants("billing", 3100)
  ledger
}

test "released units are offered in their department for three days, and then to the company" {
  var ledger = only_mobile_is_idle()
  ledger.advance_to(4)
  expect ledger.departments[0].surplus == 300 and not ledger.grants("billing", 1)

  ledger.advance_to(5)
  expect ledger.departments[0].surplus == 300 and ledger.company.surplus == 100
  expect ledger.grants("billing", 1)
}

test "a sibling borrows the oldest units first, so they never reach the company" {
  var ledger = only_mobile_is_idle()
  ledger.advance_to(4)
  expect ledger.draws("search", 150) == Sources { released: 150 }

  ledger.advance_to(5)
  expect ledger.company.surplus == 0
  ledger.advance_to(6)
  expect ledger.company.surplus == 50
}

test "a team that keeps an even pace releases nothing" {
  var ledger = in_march(early_release_plan())
  for day in 1..=31 {
    ledger.advance_to(day)
    expect ledger.draws("search", 100) == Sources { own: 100 }
  }
}

test "a department's unassigned guarantee is released on the same schedule" {
  product = department_plan("product", 3100, [team_plan("search", 0)])
  var ledger = in_march(Plan { ..early_release_plan(), pool: 3100, departments: [product] })
  ledger.advance_to(6)
  expect ledger.departments[0].reserve == 2600 and ledger.departments[0].surplus == 300
  expect ledger.company.surplus == 200
}

test "a ledger that opens late still offers its first release to siblings first" {
  var ledger = Ledger.open(early_release_plan(), MonthDay { number: 20, last: 31 })
  expect ledger.team(ledger.seat("search")).protected == 3100

  ledger.advance_to(23)
  expect ledger.team(ledger.seat("search")).protected == 900 and ledger.company.surplus == 0
}

test "going back to an earlier day changes nothing" {
  var ledger = in_march(early_release_plan())
  ledger.advance_to(10)
  before = copy ledger
  ledger.advance_to(3)
  expect ledger == before
}

// Adds a unit that nobody can borrow yet, so that a request for one more than the surplus fits in
// the pool, and holds a share.
fn with_unit_set_aside(plan: Plan) -> Plan {
  Plan {
    ..plan,
    pool: plan.pool + 1,
    departments: plan.departments + [department_plan("idle", 1, [])],
  }
}

test "a share is held only for a team that has asked to borrow today or yesterday" {
  teams = [team_plan("search", 0, weight: 3), team_plan("mobile", 0)]
  plan = Plan { pool: 400, departments: [department_plan("product", 0, teams)] }
  var ledger = in_march(with_unit_set_aside(plan))

  // Every team counts on the first day.
  expect ledger.outlook("mobile") == (100, :department_share)

  ledger.advance_to(2)
  expect ledger.outlook("mobile") == (400, :company_pool)
  expect not ledger.grants("search", 401)
  expect ledger.outlook("mobile") == (100, :department_share)

  ledger.advance_to(3)
  expect ledger.outlook("mobile") == (100, :department_share)
  ledger.advance_to(4)
  expect ledger.outlook("mobile") == (400, :company_pool)
}

test "spending within a guarantee holds no share" {
  var ledger = in_march(Plan { ..early_release_plan(), pool: 9700 })
  ledger.advance_to(2)
  expect ledger.grants("billing", 1) and ledger.grants("mobile", 1)
  expect ledger.outlook("search") == (600, :company_pool)
}

// The teams are siblings, or else each has a department with its own weight.
fn sharing_among(pool: Units, teams: [plan.TeamPlan], are_siblings: Bool) -> Ledger {
  departments: List<plan.DepartmentPlan> = if are_siblings {
    [department_plan("product", 0, teams)]
  } else {
    teams.map(team => department_plan(team.name, 0, [team], weight: team.weight))
  }

  in_march(with_unit_set_aside(Plan { pool, departments }))
}

test "a latecomer shares what's left with a team that was already waiting" {
  teams = [team_plan("search", 0), team_plan("mobile", 0), team_plan("video", 0, weight: 2)]
  var ledger = sharing_among(300, teams, are_siblings: each(true, false))
  ledger.advance_to(2)
  expect not ledger.grants("mobile", 301) and ledger.grants("search", 150)

  expect not ledger.grants("video", 101)
  expect ledger.grants("video", 100) and ledger.grants("mobile", 50)
}

test "a team that reaches its ceiling costs nobody else their share" {
  teams = ["search", "mobile", "video"].map(name => team_plan(name, 0))
    + [team_plan("docs", 0, ceiling: 1, weight: 97)]
  var ledger = sharing_among(1000, teams, are_siblings: each(true, false))
  for name in ["search", "docs", "video"] { expect ledger.grants(name, ledger.outlook(name).0) }
  expect ledger.grants("mobile", 333)
}

// `head_start` is how much a team borrows before the others have all asked, if it can.
data Contender { weight: SmallWeight, ceiling: Small?, head_start: Small? }
data Crowd { weight: SmallWeight, reserve: Small, ceiling: Small?, teams: [Contender; 3] }

// No team has a guarantee, so all that it spends is borrowed.
fn crowded_plan(surplus: Units, crowds: [Crowd]) -> Plan {
  departments = List.filled_by(crowds.size, d => {
    Crowd { weight, reserve, ceiling, teams } = crowds[d]
    team_plans = List.filled_by(teams.size, t => {
      team_plan(team_name(d, t), 0, teams[t].ceiling else 1000, teams[t].weight)
    })

    department_plan(department_name(d), reserve, team_plans, reserve + (ceiling else 1000), weight)
  })

  Plan { pool: surplus + crowds.sum(it => it.reserve), departments }
}

test "once every team has asked, what each is shown stays there for it, whoever spends first" (
  surplus: Small,
  crowds: [Crowd; 3],
  first: Pick,
) {
  var ledger = in_march(crowded_plan(100 + surplus, crowds))
  names = ledger.departments.flat_map(it => it.teams.map(team => team.plan.name))
  ledger.advance_to(2)
  for at, team in crowds.flat_map(it => copy it.teams[..]) {
    if team.head_start is some(units) { _ = ledger.grants(names[at], units) }
  }

  // Each team asks for more than it can have, unless that would hold no share.
  for name in names {
    too_many = ledger.outlook(name).0 + 1
    if ledger.could_ever_grant(ledger.seat(name), too_many, nothing_leased) {
      expect not ledger.grants(name, too_many)
    } else {
      expect ledger.grants(name, 1) == (too_many > 1)
    }
  }

  shown = names.map(name => ledger.outlook(name).0)
  for turn in 0..names.size {
    at = (first + turn) % names.size
    left = ledger.outlook(names[at]).0

    // A tie goes to whoever asks first, which can cost a unit at each of the two levels.
    expect left >= shown[at] - 2 and ledger.grants(names[at], left)
  }
}

// Search and mobile are siblings, or else each has a department to itself. There are 400 to share.
fn two_borrowers(are_siblings: Bool) -> Plan {
  (search, mobile) = (team_plan("search", 0), team_plan("mobile", 0))
  departments: List<plan.DepartmentPlan> = if are_siblings {
    [department_plan("product", 0, [search, mobile])]
  } else {
    [department_plan("product", 0, [search]), department_plan("phones", 0, [mobile])]
  }

  Plan { pool: 400, departments }
}

test "what was borrowed yesterday doesn't count toward today's share" {
  var ledger = in_march(with_unit_set_aside(two_borrowers(each(true, false))))
  expect ledger.grants("search", 200) and not ledger.grants("mobile", 201)
  expect ledger.outlook("search").0 == 0

  ledger.advance_to(2)
  expect ledger.outlook("search").0 == 100 and ledger.outlook("mobile").0 == 100
}

test "a new plan's weights apply at once, and what was borrowed today still counts" {
  are_siblings = each(true, false)
  var plan = two_borrowers(are_siblings), ledger = in_march(plan)
  expect ledger.grants("search", 200)

  if are_siblings {
    plan.departments[0].teams[0].weight = 3
  } else {
    plan.departments[0].weight = 3
  }

  ledger = ledger.revised(plan)
  expect ledger.outlook("search").0 == 100 and ledger.outlook("mobile").0 == 100
}

test "the company holds nothing for a department that its own spare units would cover" {
  var plan = two_borrowers(are_siblings: false)
  plan.pool += 100
  plan.departments[1].guarantee = 100
  plan.departments[1].teams[0].ceiling = 130
  expect in_march(plan).outlook("search") == (370, :company_share)

  plan.departments[1].teams[0].ceiling = 100
  expect in_march(plan).outlook("search") == (400, :company_pool)
}

// On March 6, search has spent its guarantee and the 300 that mobile had on offer. Billing has 300
// on offer in finance, and the company has 400.
fn under_way() -> Ledger {
  var ledger = in_march(early_release_plan())
  expect ledger.grants("search", 3100)
  ledger.advance_to(6)
  expect ledger.grants("search", 300)
  ledger
}

fn revised_by(change: fn(edit Plan)) -> Ledger {
  var plan = early_release_plan()
  change(edit plan)
  under_way().revised(plan)
}

test "setting the same plan again changes nothing" {
  expect revised_by(_ => {}) == under_way()
}

test "the pool can grow, or shrink by as much as the company's surplus" {
  var plan = Plan { ..early_release_plan(), pool: 9800 }
  grown = under_way().revised(plan)
  expect grown.company.surplus == 900
  expect grown.revised(early_release_plan()) == under_way()

  var spent = grown
  expect spent.grants("search", 401)
  expect spent.revised(early_release_plan()) fails Conflict { kind: :pool_too_small, .. }
}

test "a new team, a new department and a raised guarantee are protected at once" {
  ledger = revised_by(plan => {
    plan.pool += 600
    plan.departments[0].guarantee += 300
    plan.departments[0].teams[1].guarantee += 100
    plan.departments[0].teams.insert(0, team_plan("video", 150))
    plan.departments.insert(0, department_plan("legal", 300, [team_plan("patents", 300)]))
  })

  protected = ["mobile", "video", "patents"].map(name => ledger.team(ledger.seat(name)).protected)
  expect protected == [2700, 150, 300]
  expect ledger.departments[0].reserve == 50 and ledger.company.surplus == 400
}

test "a new guarantee comes from the reserve, then the department's surplus, then the company's" {
  var plan = Plan {
    ..early_release_plan(),
    pool: 3100,
    departments: [department_plan("product", 3100, [team_plan("search", 0)])],
  }

  var ledger = in_march(plan)
  ledger.advance_to(6)
  expect ledger.grants("search", 1)

  for (guarantee, left) in [(2000, (600, 299, 200)), (2800, (0, 99, 200)), (3099, (0, 0, 0))] {
    plan.departments[0].teams[0].guarantee = guarantee
    revised = ledger.revised(plan)
    expect (revised.departments[0].reserve, revised.departments[0].surplus, revised.company.surplus)
      == left
  }

  plan.departments[0].teams[0].guarantee = 3100
  expect ledger.revised(plan) fails Conflict { kind: :pool_too_small, .. }
}

test "a plan that adds to a reserve leaves released units on offer in their department" {
  var plan = early_release_plan(), ledger = in_march(plan)
  expect ledger.grants("search", 1)
  ledger.advance_to(4)
  expect ledger.departments[0].surplus == 599

  plan.pool += 100
  plan.departments[0].guarantee += 100
  ledger = ledger.revised(plan)
  expect (ledger.departments[0].reserve, ledger.departments[0].surplus) == (100, 599)
  expect ledger.company.surplus == 0

  // The units leave when they would have anyway: search released 99 on the 2nd, and mobile 100.
  ledger.advance_to(5)
  expect ledger.company.surplus == 199 + 100
}

test "a guarantee can't be taken back once spending has begun" {
  expect revised_by(plan => plan.departments[0].teams[1].guarantee -= 1) fails Conflict {
    kind: :guarantee_cut,
    name: some("mobile"),
  }

  expect revised_by(plan => plan.departments[0].teams.truncate(1)) fails Conflict {
    kind: :guarantee_cut,
    name: some("mobile"),
  }

  expect revised_by(plan => plan.departments.truncate(1)) fails Conflict {
    kind: :guarantee_cut,
    name: some("finance"),
  }

  expect revised_by(plan => plan.release.sibling_days = 1) fails Conflict {
    kind: :schedule_changed,
    ..,
  }

  roomy = revised_by(plan => {
    plan.pool += 10
    plan.departments[1].guarantee += 10
  })

  expect roomy.revised(early_release_plan()) fails Conflict {
    kind: :guarantee_cut,
    name: some("finance"),
  }
}

test "a ceiling can be lowered as far as what's spent or set aside" {
  expect revised_by(plan => plan.departments[0].teams[0].ceiling = 3400).outlook("search")
    == (0, :team_ceiling)
  expect revised_by(plan => plan.departments[0].teams[0].ceiling = 3399) fails Conflict {
    kind: :ceiling_too_low,
    name: some("search"),
  }

  var ledger = under_way(), plan = early_release_plan()
  expect ledger.grants("search", 400)
  plan.departments[0].ceiling = 6400
  expect ledger.revised(plan).outlook("search") == (0, :department_ceiling)
  plan.departments[0].ceiling = 6399
  expect ledger.revised(plan) fails Conflict { kind: :ceiling_too_low, name: some("product") }
}

fn Ledger.lease(edit self, name: Str, units: Units) -> Grant {
  from = @draws(name, units) else panic("the lease was refused")
  Grant { day: @company.day.number, from }
}

fn Ledger.pays(edit self, name: Str, grant: Grant, cost: Units) -> Sources {
  @settle(@seat(name), grant, cost)
}

// What a team has protected, and what it has released.
fn Ledger.unspent(self, name: Str) -> (Int, Int) {
  team = @team(@seat(name))
  (team.protected, team.released)
}

test "own units that no longer fit are on offer for `sibling_days` from their return" {
  var ledger = in_march(early_release_plan())
  expect ledger.grants("mobile", 3100) and ledger.grants("billing", 3100)
  lease = ledger.lease("search", 3100)
  ledger.advance_to(3)
  expect ledger.pays("search", lease, 50) == Sources { own: 50 }
  expect ledger.unspent("search") == (2900, 150)

  ledger.advance_to(5)
  expect ledger.company.surplus == 0
  ledger.advance_to(6)
  expect ledger.company.surplus == 150
}

test "leases on both sides of a midnight can't add up to more protection than the cap" {
  var ledger = in_march(early_release_plan())
  yesterdays = ledger.lease("search", 1500)
  ledger.advance_to(2)
  todays = ledger.lease("search", 1600)
  for lease in each([yesterdays, todays], [todays, yesterdays]) {
    _ = ledger.pays("search", lease, 0)
  }

  expect ledger.unspent("search") == (3000, 100)
  expect ledger.departments[0].daily_releases == [200]
}

test "a guarantee that's whole until midnight comes back whole" {
  var ledger = Ledger.open(early_release_plan(), MonthDay { number: 20, last: 31 })
  first = ledger.lease("search", 3100)
  _ = ledger.pays("search", first, 1)
  expect ledger.unspent("search") == (3099, 0)

  var raised = Plan { ..early_release_plan(), pool: 9610 }
  raised.departments[0].guarantee += 310
  raised.departments[0].teams[0].guarantee += 310
  ledger.advance_to(21)
  second = ledger.lease("search", 1100)
  ledger = ledger.revised(raised)
  _ = ledger.pays("search", second, 0)
  expect ledger.unspent("search") == (1100 + 310, 1999)
}

test "only units that come back on the day of their grant are taken off that day's share" {
  var ledger = in_march(Plan {
    pool: 1000,
    departments: [
      department_plan("product", 0, [team_plan("search", 0)]),
      department_plan("finance", 0, [team_plan("billing", 0)]),
    ],
  })

  yesterdays = ledger.lease("search", 200)
  ledger.advance_to(2)
  expect not ledger.grants("billing", 800)
  todays = ledger.lease("search", 400)
  _ = ledger.pays("search", yesterdays, 0)
  expect ledger.outlook("search") == (100, :company_share)
  _ = ledger.pays("search", todays, 0)
  expect ledger.outlook("search") == (500, :company_share)
  expect ledger.outlook("billing") == (500, :company_share)
}

test "an overrun borrows the department's released units, then its reserve, then the company's" {
  product = department_plan("product", 3100, [team_plan("search", 0)])
  var ledger = in_march(Plan { ..early_release_plan(), pool: 9000, departments: [product] })
  lease = ledger.lease("search", 50)
  ledger.advance_to(2)
  expect (ledger.departments[0].surplus, ledger.departments[0].reserve) == (50, 3000)

  (cost, paid) = each(
    (90, Sources { released: 40, reserve: 50 }),
    (110, Sources { released: 50, reserve: 60 }),
    (3110, Sources { released: 50, reserve: 3050, company: 10 }),
  )
  expect ledger.pays("search", lease, cost) == paid and ledger.used() == cost
}

test "an overrun takes a held share, and counts against the shares of its own day" {
  var ledger = in_march(with_unit_set_aside(two_borrowers(each(true, false))))
  lease = ledger.lease("search", 200)
  expect not ledger.grants("mobile", 201)

  ledger.advance_to(2)
  expect ledger.grants("search", 90) and ledger.outlook("search").0 == 10
  expect ledger.pays("search", lease, 220) == Sources { company: 220 }
  expect ledger.outlook("search").0 == 0 and ledger.outlook("mobile").0 == 90
}
