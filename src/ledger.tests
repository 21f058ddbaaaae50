import ./samples { department_plan, team_plan }

fn Ledger.seat(self, name: Str) -> Seat { @find(name) else panic("there's no such team") }

fn Ledger.grants(edit self, name: Str, units: Units) -> Bool { @spend(@seat(name), units) }

// Every unit is guaranteed to a team.
fn tight_plan() -> Plan {
  Plan {
    pool: 9300,
    departments: [
      department_plan("product", 6200, [team_plan("search", 3100), team_plan("mobile", 3100)]),
      department_plan("finance", 3100, [team_plan("billing", 3100)]),
    ],
  }
}

test "a team can spend its whole guarantee, and none of anyone else's" {
  var ledger = Ledger.open(tight_plan())
  expect not ledger.grants("search", 3101)
  expect ledger.grants("search", 3000) and ledger.grants("search", 100)
  expect not ledger.grants("search", 1)
  expect ledger.grants("mobile", 3100) and ledger.grants("billing", 3100)
  expect ledger.departments[0].used == 6200 and ledger.used() == 9300
}
