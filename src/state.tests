// These tests break each rule in `State.rules` on purpose. The routes never do, so nothing else
// would notice if a rule were weakened.
import ./samples { department_plan, march_first, team_plan }

const march = YearMonth { year: 2027, month: 3 }
const february = YearMonth { year: 2027, month: 2 }

// Returns whether the rules let `user_id` make this edit in March.
fn is_allowed(before: State, user_id: Str, make_edit: fn(edit State)) -> Bool {
  role = if user_id == "admin" { access.admin_role } else { 0 }
  var after = copy before, tx = saved_state.fake_tx(user_id, march.first_day().start_of_day(), role)
  make_edit(edit after)
  saved_state.run_rules(before, after, edit tx)
  tx.broken_rule is none
}

test "only the administrator changes plans, and never a past month's" {
  plan = Plan { pool: 1, departments: [] }
  expect is_allowed(State {}, "admin", state => state.plans.put(march, plan))
  expect not is_allowed(State {}, "admin", state => state.plans.put(february, plan))
  expect not is_allowed(State {}, "app", state => state.plans.put(march, plan))
}

test "only the administrator changes keys" {
  key = TeamKey { team: "search", role: :app, hash: "00" }
  expect is_allowed(State {}, "admin", state => state.keys.put("new", key))
  expect not is_allowed(State {}, "app", state => state.keys.put("new", key))
}

fn small_ledger() -> Ledger {
  teams = [team_plan("search", 10), team_plan("mobile", 10)]
  Ledger.open(Plan { pool: 30, departments: [department_plan("product", 20, teams)] }, march_first)
}

test "a past month's accounts never change" {
  expect is_allowed(State {}, "admin", state => state.save_ledger(march, small_ledger()))
  expect not is_allowed(State {}, "admin", state => state.save_ledger(february, small_ledger()))
}

test "no unit of the pool is made or lost" {
  var before = State {}
  before.save_ledger(march, small_ledger())
  expect not is_allowed(before, "admin", state => state.departments.remove((march, 0)))
  expect not is_allowed(before, "admin", state => {
    _ = state.companies.update(march, company => company.surplus += 1)
  })
}

fn spend_one(edit state: State, team: Str) {
  var ledger = state.ledger_on(march.first_day()) else panic("there's no ledger")
  expect ledger.spend(ledger.find(team) else panic("there's no such team"), 1) is not none
  state.save_ledger(march, ledger)
}

test "a team's usage only grows, and only by its own applications" {
  var before = State {}
  before.keys.put("app", TeamKey { team: "search", role: :app, hash: "00" })
  before.keys.put("lead", TeamKey { team: "search", role: :lead, hash: "01" })
  before.save_ledger(march, small_ledger())
  expect is_allowed(before, "app", state => spend_one(edit state, "search"))
  expect not is_allowed(before, "app", state => spend_one(edit state, "mobile"))
  expect not is_allowed(before, "lead", state => spend_one(edit state, "search"))
  expect not is_allowed(before, "admin", state => spend_one(edit state, "search"))

  spend_one(edit before, "search")
  expect not is_allowed(before, "app", state => state.save_ledger(march, small_ledger()))
}
