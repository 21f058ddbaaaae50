import ./samples { department_plan, team_plan }

fn Ledger.seat(self, name: Str) -> Seat { @find(name) else panic("there's no such team") }

fn Ledger.grants(edit self, name: Str, units: Units) -> Bool {
  @spend(@seat(name), units) is not none
}

// What a team could borrow, and what keeps it from borrowing more.
fn Ledger.outlook(self, name: Str) -> (Int, Limit) {
  allowance = @allowance(@seat(name))
  (allowance.borrowable, allowance.limit)
}

// Every unit is guaranteed to a team.
fn tight_plan() -> Plan {
  Plan {
    pool: 9300,
    departments: [
      department_plan("product", 6200, [team_plan("search", 3100), team_plan("mobile", 3100)]),
      department_plan("finance", 3100, [team_plan("billing", 3100)]),
    ],
  }
}

test "a team can spend its whole guarantee, and none of anyone else's" {
  var ledger = Ledger.open(tight_plan())
  expect not ledger.grants("search", 3101)
  expect ledger.grants("search", 3000) and ledger.grants("search", 100)
  expect not ledger.grants("search", 1)
  expect ledger.grants("mobile", 3100) and ledger.grants("billing", 3100)
  expect ledger.departments[0].used == 6200 and ledger.used() == 9300
}

test "a team spends its own units, then its department's, then the company's" {
  product = department_plan("product", 150, [team_plan("search", 100)])
  var ledger = Ledger.open(Plan { pool: 200, departments: [product] })
  expect ledger.outlook("search") == (100, :company_pool)
  expect ledger.spend(ledger.seat("search"), 120)
    == Sources { own: 100, department: 20, company: 0 }
  expect ledger.spend(ledger.seat("search"), 81) is none
  expect ledger.spend(ledger.seat("search"), 80) == Sources { own: 0, department: 30, company: 50 }
}

test "surplus is shared by the departments' weights, and then by their teams'" {
  teams = [team_plan("search", 0, weight: 2), team_plan("mobile", 0)]
  var ledger = Ledger.open(Plan {
    pool: 1200,
    departments: [
      department_plan("product", 0, teams, weight: 3),
      department_plan("finance", 0, [team_plan("billing", 0)]),
      department_plan("empty", 0, []),
    ],
  })

  expect ledger.outlook("search") == (600, :department_share)
  expect ledger.grants("search", 600) and not ledger.grants("search", 1)
  expect ledger.outlook("billing") == (300, :company_share)
  expect ledger.grants("billing", 300) and not ledger.grants("billing", 1)
  expect ledger.outlook("mobile") == (300, :company_pool)
}

test "a team stops at its ceiling" {
  product = department_plan("product", 100, [team_plan("search", 100, ceiling: 130)])
  var ledger = Ledger.open(Plan { pool: 1000, departments: [product] })
  expect ledger.outlook("search") == (30, :team_ceiling)
  expect ledger.grants("search", 130) and not ledger.grants("search", 1)
}

test "a borrower leaves room under the department's ceiling for its sibling's guarantee" {
  teams = [team_plan("search", 100), team_plan("mobile", 100, ceiling: 100)]
  product = department_plan("product", 200, teams, ceiling: 250)
  var ledger = Ledger.open(Plan { pool: 1000, departments: [product] })
  expect ledger.outlook("search") == (50, :department_ceiling)
  expect ledger.grants("search", 150) and not ledger.grants("search", 1)
  expect ledger.grants("mobile", 100) and ledger.departments[0].used == 250
}
