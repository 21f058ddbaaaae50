import ./samples { department_plan, march_first, team_plan }

fn in_march(plan: Plan) -> Ledger { Ledger.open(plan, march_first) }

fn Ledger.seat(self, name: Str) -> Seat { @find(name) else panic("there's no such team") }

fn Ledger.grants(edit self, name: Str, units: Units) -> Bool {
  @spend(@seat(name), units) is not none
}

// What a team could borrow, and what keeps it from borrowing more.
fn Ledger.outlook(self, name: Str) -> (Int, Limit) {
  allowance = @allowance(@seat(name))
  (allowance.borrowable, allowance.limit)
}

// Every unit is guaranteed to a team, and an idle team releases 100 a day from March 2.
fn tight_plan() -> Plan {
  Plan {
    pool: 9300,
    release: Release { from_day: 2, sibling_days: 3 },
    departments: [
      department_plan("product", 6200, [team_plan("search", 3100), team_plan("mobile", 3100)]),
      department_plan("finance", 3100, [team_plan("billing", 3100)]),
    ],
  }
}

test "a team can spend its whole guarantee, and none of anyone else's" {
  var ledger = in_march(tight_plan())
  expect not ledger.grants("search", 3101)
  expect ledger.grants("search", 3000) and ledger.grants("search", 100)
  expect not ledger.grants("search", 1)
  expect ledger.grants("mobile", 3100) and ledger.grants("billing", 3100)
  expect ledger.departments[0].used == 6200 and ledger.used() == 9300
}

test "a team spends its own units, then its department's, then the company's" {
  product = department_plan("product", 150, [team_plan("search", 100)])
  var ledger = in_march(Plan { pool: 200, departments: [product] })
  expect ledger.outlook("search") == (100, :company_pool)
  expect ledger.spend(ledger.seat("search"), 120)
    == Sources { own: 100, department: 20, company: 0 }
  expect ledger.spend(ledger.seat("search"), 81) is none
  expect ledger.spend(ledger.seat("search"), 80) == Sources { own: 0, department: 30, company: 50 }
}

test "surplus is shared by the departments' weights, and then by their teams'" {
  teams = [team_plan("search", 0, weight: 2), team_plan("mobile", 0)]
  var ledger = in_march(Plan {
    pool: 1200,
    departments: [
      department_plan("product", 0, teams, weight: 3),
      department_plan("finance", 0, [team_plan("billing", 0)]),
      department_plan("empty", 0, []),
    ],
  })

  expect ledger.outlook("search") == (600, :department_share)
  expect ledger.grants("search", 600) and not ledger.grants("search", 1)
  expect ledger.outlook("billing") == (300, :company_share)
  expect ledger.grants("billing", 300) and not ledger.grants("billing", 1)
  expect ledger.outlook("mobile") == (300, :company_pool)
}

test "a team stops at its ceiling" {
  product = department_plan("product", 100, [team_plan("search", 100, ceiling: 130)])
  var ledger = in_march(Plan { pool: 1000, departments: [product] })
  expect ledger.outlook("search") == (30, :team_ceiling)
  expect ledger.grants("search", 130) and not ledger.grants("search", 1)
}

test "a borrower leaves room under the department's ceiling for its sibling's guarantee" {
  teams = [team_plan("search", 100), team_plan("mobile", 100, ceiling: 100)]
  product = department_plan("product", 200, teams, ceiling: 250)
  var ledger = in_march(Plan { pool: 1000, departments: [product] })
  expect ledger.outlook("search") == (50, :department_ceiling)
  expect ledger.grants("search", 150) and not ledger.grants("search", 1)
  expect ledger.grants("mobile", 100) and ledger.departments[0].used == 250
}

// A ledger in which search and billing have spent their guarantees.
fn only_mobile_is_idle() -> Ledger {
  var ledger = in_march(tight_plan())
  expect ledger.grants("search", 3100) and ledger.grants("billing", 3100)
  ledger
}

test "released units are offered in their department for three days, and then to the company" {
  var ledger = only_mobile_is_idle()
  ledger.advance_to(4)
  expect ledger.departments[0].surplus == 300 and not ledger.grants("billing", 1)

  ledger.advance_to(5)
  expect ledger.departments[0].surplus == 300 and ledger.company.surplus == 100
  expect ledger.grants("billing", 1)
}

test "a sibling borrows the oldest units first, so they never reach the company" {
  var ledger = only_mobile_is_idle()
  ledger.advance_to(4)
  expect ledger.spend(ledger.seat("search"), 150) == Sources { own: 0, department: 150, company: 0 }

  ledger.advance_to(5)
  expect ledger.company.surplus == 0
  ledger.advance_to(6)
  expect ledger.company.surplus == 50
}

test "a team that keeps an even pace releases nothing" {
  var ledger = in_march(tight_plan())
  for day in 1..=31 {
    ledger.advance_to(day)
    expect ledger.spend(ledger.seat("search"), 100)
      == Sources { own: 100, department: 0, company: 0 }
  }
}

test "a department's unassigned guarantee is released on the same schedule" {
  product = department_plan("product", 3100, [team_plan("search", 0)])
  var ledger = in_march(Plan { ..tight_plan(), pool: 3100, departments: [product] })
  ledger.advance_to(6)
  expect ledger.departments[0].reserve == 2600 and ledger.departments[0].surplus == 300
  expect ledger.company.surplus == 200
}

test "a ledger that opens late still offers its first release to siblings first" {
  var ledger = Ledger.open(tight_plan(), MonthDay { number: 20, last: 31 })
  expect ledger.team(ledger.seat("search")).protected == 3100

  ledger.advance_to(23)
  expect ledger.team(ledger.seat("search")).protected == 900 and ledger.company.surplus == 0
}

test "going back to an earlier day changes nothing" {
  var ledger = in_march(tight_plan())
  ledger.advance_to(10)
  before = copy ledger
  ledger.advance_to(3)
  expect ledger == before
}

test "a share is held only for a team that has asked to borrow today or yesterday" {
  teams = [team_plan("search", 0, weight: 3), team_plan("mobile", 0)]
  var ledger = in_march(Plan { pool: 400, departments: [department_plan("product", 0, teams)] })

  // Every team counts on the first day.
  expect ledger.outlook("mobile") == (100, :department_share)

  ledger.advance_to(2)
  expect ledger.outlook("mobile") == (400, :company_pool)
  expect not ledger.grants("search", 401)
  expect ledger.outlook("mobile") == (100, :department_share)

  ledger.advance_to(3)
  expect ledger.outlook("mobile") == (100, :department_share)
  ledger.advance_to(4)
  expect ledger.outlook("mobile") == (400, :company_pool)
}

test "spending within a guarantee holds no share" {
  var ledger = in_march(Plan { ..tight_plan(), pool: 9700 })
  ledger.advance_to(2)
  expect ledger.grants("billing", 1) and ledger.grants("mobile", 1)
  expect ledger.outlook("search") == (600, :company_pool)
}
