// These tests break each rule in `State.rules` on purpose. The routes never do, so nothing else
// would notice if a rule were weakened.
import ./drafts
import ./lease { expiry_for }
import ./ledger { nothing_leased }
import ./samples { department_plan, march_first, team_plan }
import ./team { Grant, Sources }

const march = YearMonth { year: 2027, month: 3 }
const april = YearMonth { year: 2027, month: 4 }
const february = YearMonth { year: 2027, month: 2 }

// Where the two teams are in every plan here.
const search_seat = Seat { department: 0, team: 0 }
const mobile_seat = Seat { department: 0, team: 1 }

// Returns the first rule that `user_id` would break by making this edit on that day in March.
fn broken_rule(before: State, user_id: Str, day: time.Day = 1, make_edit: fn(edit State)) -> Text? {
  role = if user_id == "admin" { access.admin_role } else { 0 }
  var after = copy before, tx = saved_state.fake_tx(user_id, on(day).start_of_day(), role)
  make_edit(edit after)
  saved_state.run_rules(before, after, edit tx)
  tx.broken_rule.map(name => "{name}")
}

fn on(day: time.Day) -> Date { Date { year: 2027, month: 3, day } }

fn is_allowed(before: State, user_id: Str, day: time.Day = 1, make_edit: fn(edit State)) -> Bool {
  broken_rule(before, user_id, day, make_edit) is none
}

// Several rules may refuse one edit, so this looks for some words from the right one's name.
fn breaks(
  rule: Str,
  before: State,
  user_id: Str,
  day: time.Day = 1,
  make_edit: fn(edit State),
) -> Bool {
  broken_rule(before, user_id, day, make_edit)?.contains(rule) == true
}

test "only the administrator changes plans, and never a past month's" {
  plan = Plan { pool: 1, departments: [] }
  expect is_allowed(State {}, "admin", state => state.plans.put(march, plan))
  expect breaks("plans", State {}, "admin", state => state.plans.put(february, plan))
  expect breaks("plans", State {}, "app", state => state.plans.put(march, plan))
}

test "only the administrator changes keys" {
  key = TeamKey { team: "search", role: :app, hash: "00" }
  expect is_allowed(State {}, "admin", state => state.keys.put("new", key))
  expect breaks("keys", State {}, "app", state => state.keys.put("new", key))
}

fn small_plan() -> Plan {
  teams = [team_plan("search", 10), team_plan("mobile", 10)]
  Plan { pool: 30, departments: [department_plan("product", 20, teams)] }
}

fn small_ledger() -> Ledger { Ledger.open(small_plan(), march_first) }

fn save_with_plan(edit state: State, ledger: Ledger, plan: Plan, month: YearMonth = march) {
  state.plans.put(month, plan)
  state.save_ledger(month, ledger)
}

test "a past month's accounts never change" {
  expect is_allowed(
    State {},
    "admin",
    state => save_with_plan(edit state, small_ledger(), small_plan()),
  )
  expect breaks(
    "past month",
    State {},
    "admin",
    state => state.save_ledger(february, small_ledger()),
  )
}

test "no unit of the pool is made or lost" {
  var before = State {}
  before.save_ledger(march, small_ledger())
  expect breaks("made or lost", before, "admin", state => state.departments.remove((march, 0)))
  expect breaks("made or lost", before, "admin", state => {
    _ = state.companies.update(march, company => company.surplus += 1)
  })
}

fn spend_one(edit state: State, team: Str) {
  var ledger = ledger_of(state, 1)
  expect ledger.spend(ledger.find(team) else panic("there's no such team"), 1, nothing_leased)
    is not none
  state.save_ledger(march, ledger)
}

test "apart from leases, a team's usage only grows, and only by its own applications" {
  var before = State {}
  before.keys.put("app", TeamKey { team: "search", role: :app, hash: "00" })
  before.keys.put("lead", TeamKey { team: "search", role: :lead, hash: "01" })
  before.save_ledger(march, small_ledger())
  expect is_allowed(before, "app", state => spend_one(edit state, "search"))
  expect breaks("usage", before, "app", state => spend_one(edit state, "mobile"))
  expect breaks("usage", before, "lead", state => spend_one(edit state, "search"))
  expect breaks("usage", before, "admin", state => spend_one(edit state, "search"))

  spend_one(edit before, "search")
  expect breaks("usage", before, "app", state => state.save_ledger(march, small_ledger()))
}

// An idle team releases 100 units a day from March 2, and so does the reserve.
fn steady_plan() -> Plan {
  teams = [team_plan("search", 3100), team_plan("mobile", 3100)]
  Plan {
    pool: 9400,
    release: Release { from_day: 2, sibling_days: 3 },
    departments: [department_plan("product", 9300, teams)],
  }
}

// Search may have spent on March 1, which saves the month's first rows.
fn steady_state(has_spent: Bool) -> State {
  var state = State {}
  state.keys.put("app", TeamKey { team: "search", role: :app, hash: "00" })
  state.plans.put(march, steady_plan())
  if has_spent { spend_one(edit state, "search") }
  state
}

fn ledger_of(state: State, day: time.Day, month: YearMonth = march) -> Ledger {
  state.ledger_on(Date { ..month.first_day(), day }) else panic("there's no ledger")
}

// Saves a ledger as if it were that of another day.
fn save_as_of(edit state: State, ledger: Ledger, day: time.Day) {
  state.save_ledger(march, ledger)
  state.companies.put(march, Company { ..ledger.company, day: MonthDay.of(on(day)) })
}

test "accounts are saved as of today, on the month's schedule" {
  before = steady_state(has_spent: each(false, true))
  expect is_allowed(before, "app", 9, state => state.save_ledger(march, ledger_of(before, 9)))
  for day in [8, 10] {
    expect breaks(
      "today",
      before,
      "app",
      9,
      state => state.save_ledger(march, ledger_of(before, day)),
    )
  }

  expect breaks("today", before, "app", 9, state => {
    state.save_ledger(march, ledger_of(before, 9))
    _ = state.companies.update(march, company => company.release.sibling_days = 1)
  })

  expect breaks("today", before, "admin", 9, state => {
    state.save_ledger(march, ledger_of(before, 9))
    state.save_ledger(april, small_ledger())
  })

  // A late first plan that's dated March 1 would have 19 days of releases made at once.
  expect breaks("today", State {}, "admin", 20, state => state.save_ledger(march, small_ledger()))
}

test "a write after the clock is set back keeps the ledger's date" {
  var before = steady_state(has_spent: true)
  before.save_ledger(march, ledger_of(before, 9))
  expect is_allowed(before, "app", 4, state => spend_one(edit state, "search"))
  expect breaks("today", before, "app", 4, state => save_as_of(edit state, ledger_of(before, 9), 4))
}

test "neither a team's units nor a reserve are released ahead of the schedule" {
  var plan = steady_plan(), before = steady_state(has_spent: false)
  if each(false, true) {
    plan.departments[0].guarantee = 6200
  } else {
    plan.departments[0].teams = []
  }

  before.plans.put(march, plan)
  if each(false, true) { before.save_ledger(march, ledger_of(before, 5)) }
  for user_id in ["app", "admin"] {
    expect is_allowed(before, user_id, 9, state => save_as_of(edit state, ledger_of(before, 9), 9))
    expect breaks("protected", before, user_id, 9, state => {
      save_as_of(edit state, ledger_of(before, 10), 9)
    })
  }
}

test "a guarantee is only taken back by the administrator, before anything is spent" {
  var plan = steady_plan()
  match each(0..5) {
    0 => plan.departments[0].teams[1].guarantee -= 1
    1 => plan.departments[0].teams[1].name = "phones"
    2 => plan.departments[0].teams.truncate(1)
    3 => plan.departments[0].name = "products"
    else => plan.departments[0].guarantee -= 1
  }

  for has_spent in [false, true] {
    var ledger = Ledger.open(plan, march_first)
    if has_spent { _ = ledger.spend(search_seat, 1, nothing_leased) }

    before = steady_state(has_spent)
    expect breaks("protected", before, "app", state => state.save_ledger(march, ledger))
    expect is_allowed(before, "admin", state => save_with_plan(edit state, ledger, plan))
      == not has_spent
  }
}

test "what a team has borrowed can't be charged to its protected units afterward" {
  var raised = steady_plan(), before = steady_state(has_spent: false)
  raised.departments[0].teams[0].guarantee += 100

  // Search borrowed its last unit before its guarantee was raised.
  var honest = ledger_of(before, 1), rewritten = Ledger.open(raised, march_first)
  expect honest.spend(search_seat, 3101, nothing_leased) is not none
    and rewritten.spend(search_seat, 3101, nothing_leased) is not none
  before.save_ledger(march, honest.revised(raised))
  expect breaks("protected", before, "admin", state => state.save_ledger(march, rewritten))
}

test "a month's first write can't leave out a department" {
  plan = Plan { ..steady_plan(), departments: [] }
  empty = Ledger.open(plan, march_first)
  before = steady_state(has_spent: false)
  expect breaks("protected", before, "app", state => state.save_ledger(march, empty))
  expect is_allowed(before, "admin", state => save_with_plan(edit state, empty, plan))
}

test "a plan that's set late, or what one adds, starts out protected in full" {
  late = Ledger.open(steady_plan(), MonthDay.of(on(20)))
  caught_up = ledger_of(steady_state(has_spent: false), 20)
  expect is_allowed(State {}, "admin", 20, state => save_with_plan(edit state, late, steady_plan()))
  expect breaks("protected", State {}, "admin", 20, state => state.save_ledger(march, caught_up))

  var plan = steady_plan()
  plan.pool += 310
  plan.departments[0].guarantee += 310
  match each(0..3) {
    0 => plan.departments[0].teams[1].guarantee += 310
    1 => plan.departments[0].teams.push(team_plan("video", 310))
    else => {}
  }

  before = steady_state(has_spent: true)
  expect is_allowed(before, "admin", 9, state => {
    save_with_plan(edit state, ledger_of(before, 9).revised(plan), plan)
  })

  expect breaks("protected", before, "admin", 9, state => {
    var backdated = ledger_of(before, 1).revised(plan)
    backdated.advance_to(9)
    state.save_ledger(march, backdated)
  })
}

// The rows that a write on `day` would save, if it ended each offer a day early.
fn with_short_offers(state: State, day: time.Day) -> Ledger {
  saved = ledger_of(state, 1)
  short = Release { ..saved.company.release, sibling_days: 2 }
  var ledger = Ledger.of(Company { ..saved.company, release: short }, saved.departments)
    else panic("the accounts don't add up")
  ledger.advance_to(day)
  Ledger.of(Company { ..ledger.company, release: saved.company.release }, ledger.departments)
    else panic("the accounts don't add up")
}

test "released units are offered in their department first" {
  var before = steady_state(has_spent: false)
  if each(none, some(1), some(5)) is some(saved_on) {
    before.save_ledger(march, ledger_of(before, saved_on))
  }

  for day in 6..=31 {
    expect is_allowed(before, "app", day, state => state.save_ledger(march, ledger_of(before, day)))
    expect breaks("offered", before, "app", day, state => {
      state.save_ledger(march, with_short_offers(before, day))
    })
  }
}

test "a write can't change how old an offer is" {
  var before = steady_state(has_spent: false)
  before.plans.put(march, Plan { ..steady_plan(), release: Release { from_day: 28 } })
  before.save_ledger(march, ledger_of(before, 5))
  expect breaks(
    "offered",
    before,
    "app",
    9,
    state => save_as_of(edit state, ledger_of(before, 10), 9),
  )
}

test "what a plan adds to a department doesn't make up for offers that were cut short" {
  var plan = steady_plan()
  plan.pool += 1000
  plan.departments[0].guarantee += 1000
  before = steady_state(has_spent: true)
  expect breaks("offered", before, "admin", 9, state => {
    state.save_ledger(march, with_short_offers(before, 9).revised(plan))
  })
}

test "a department that's new to the store has passed nothing on" {
  before = steady_state(has_spent: false)
  span = Span { release: steady_plan().release, from: march_first, to: march_first }
  expect safeguards.keeps_offers(none, ledger_of(before, 4).departments[0], span, refund: none)
  expect not safeguards.keeps_offers(none, ledger_of(before, 5).departments[0], span, refund: none)
}

test "a month's accounts follow the plan that's shown for it" {
  var plan = small_plan(), before = State {}
  match each(0..9) {
    0 => plan.pool += 1
    1 => plan.release.from_day += 1
    2 => plan.departments[0].name = "products"
    3 => plan.departments[0].guarantee += 1
    4 => plan.departments[0].ceiling += 1
    5 => plan.departments[0].weight += 1
    6 => plan.departments[0].teams[1].weight += 1
    7 => plan.departments[0].teams.push(team_plan("video", 0))
    else => plan.departments.push(department_plan("legal", 0, []))
  }

  ledger = Ledger.open(plan, march_first)
  expect not small_ledger().has_exact_terms_of(plan) and not ledger.has_exact_terms_of(small_plan())

  save_with_plan(edit before, small_ledger(), small_plan())
  expect is_allowed(before, "admin", state => save_with_plan(edit state, ledger, plan))
  expect breaks("shown", before, "admin", state => state.plans.put(march, plan))
  expect breaks("shown", before, "admin", state => state.save_ledger(march, ledger))
  expect breaks("shown", before, "admin", state => state.plans.remove(march))

  before.save_ledger(april, small_ledger())
  expect breaks("shown", before, "admin", state => state.plans.put(april, plan))
  expect breaks("shown", before, "admin", state => save_with_plan(edit state, ledger, plan))
}

test "accounts that had already parted from their plan stop no other write" {
  var before = steady_state(has_spent: true)
  before.plans.put(march, small_plan())
  expect is_allowed(before, "app", state => spend_one(edit state, "search"))
  expect is_allowed(before, "admin", state => state.plans.put(april, small_plan()))
}

// April's accounts were saved on its 9th, while the clock was ahead.
fn with_april_open(has_spent: Bool) -> State {
  var state = steady_state(has_spent: false), ledger = ledger_of(state, 9, april)
  if has_spent {
    expect ledger.spend(search_seat, 1, nothing_leased) is not none
  }

  state.save_ledger(april, ledger)
  state
}

test "only a later month's accounts are removed, by the administrator, if nothing was spent" {
  var unspent = with_april_open(has_spent: false)
  expect is_allowed(unspent, "admin", state => state.remove_ledger(april))
  expect breaks("a later one", unspent, "app", state => state.remove_ledger(april))
  expect not is_allowed(
    with_april_open(has_spent: true),
    "admin",
    state => state.remove_ledger(april),
  )

  unspent.save_ledger(march, ledger_of(unspent, 1))
  expect breaks("as of today", unspent, "admin", state => state.remove_ledger(march))
}

test "a later month with spending keeps its date and its guarantees" {
  before = with_april_open(has_spent: true)
  var plan = Plan { ..steady_plan(), pool: 9500 }
  expect is_allowed(before, "admin", state => {
    save_with_plan(edit state, ledger_of(before, 9, april).revised(plan), plan, april)
  })

  expect breaks("as of today", before, "admin", 20, state => {
    state.save_ledger(april, ledger_of(before, 20, april))
  })

  plan.departments[0].teams[1].guarantee -= 1
  var cut = Ledger.open(plan, MonthDay { number: 9, last: 30 })
  expect cut.spend(search_seat, 1, nothing_leased) is not none
  expect breaks("protected", before, "admin", state => save_with_plan(edit state, cut, plan, april))
}

const lease_key: LeaseKey = ("search", "job")

fn add_lease(edit state: State, day: time.Day, units: plan.Units) {
  var ledger = ledger_of(state, day)
  grant = Grant {
    day,
    from: ledger.spend(search_seat, units, nothing_leased) else panic("the lease was refused"),
  }

  state.save_ledger(march, ledger)
  state.leases.put(lease_key, Lease {
    month: march,
    grant,
    expires_at: on(day + 2).start_of_day(),
    order: "",
  })
}

// On March 5, search leased 2,700 of its own, 900 released units, 2,700 of the reserve and 100 of
// the company's.
fn with_lease() -> State {
  var state = steady_state(has_spent: false)
  state.keys.put("lead", TeamKey { team: "search", role: :lead, hash: "01" })
  state.keys.put("sibling", TeamKey { team: "mobile", role: :app, hash: "02" })
  add_lease(edit state, 5, 6400)
  state
}

fn lease_of(state: State) -> Lease { state.leases.get(lease_key) else panic("there's no lease") }

// Settles the lease, but gives the ledger `grant` in place of the lease's own, if there is one.
fn settle(edit state: State, day: time.Day, cost: plan.Units, grant: Grant? = none) {
  var ledger = ledger_of(state, day)
  paid = ledger.settle(search_seat, grant else lease_of(state).grant, cost)
  state.save_ledger(march, ledger)
  _ = state.leases.update(lease_key, lease => lease.paid = paid)
}

test "only its team takes or settles a lease, once and in time, and it's remembered" {
  var before = with_lease()
  for user_id in ["lead", "sibling", "admin", ""] {
    expect breaks("settles", before, user_id, 5, state => settle(edit state, 5, 0))
    expect breaks(
      "settles",
      before,
      user_id,
      5,
      state => state.leases.put(("search", "other"), lease_of(before)),
    )
  }

  expect is_allowed(before, "app", 6, state => settle(edit state, 6, 0))
  expect breaks("in time", before, "app", 7, state => settle(edit state, 7, 0))
  for changed in [
    Lease { ..lease_of(before), expires_at: on(9).start_of_day() },
    Lease { ..lease_of(before), paid: Sources { own: 7041 } },
  ] {
    expect breaks("settles", before, "app", 5, state => state.leases.put(lease_key, changed))
  }

  expect breaks("remembered", before, "", 7, state => state.leases.remove(lease_key))
  expect is_allowed(before, "", 8, state => state.leases.remove(lease_key))

  settle(edit before, 5, 6400)
  expect breaks("once", before, "app", 5, state => settle(edit state, 5, 0))
}

test "a lease is charged in full, and usage falls by exactly what it returns" {
  (unleased, before) = (steady_state(has_spent: false), with_lease())
  expect is_allowed(unleased, "app", 5, state => add_lease(edit state, 5, 6400))
  expect breaks(
    "in full",
    unleased,
    "app",
    5,
    state => state.leases.put(lease_key, lease_of(before)),
  )

  for recorded in [none, some(99), some(101)] {
    expect breaks("only falls", before, "app", 5, state => {
      settle(edit state, 5, 100)
      _ = state.leases.update(lease_key, lease => lease.paid = recorded.map(own => Sources { own }))
    })
  }

  expect breaks("at its cost", before, "app", 5, state => {
    _ = state.leases.update(lease_key, lease => lease.paid = Sources {})
  })
}

test "returned units only go back to where they came from" {
  before = with_lease()
  (honest, day) = (lease_of(before).grant, each(5, 6))
  expect honest.from == Sources { own: 2700, released: 900, reserve: 2700, company: 100 }
  expect is_allowed(before, "app", day, state => settle(edit state, day, 0))

  reserve_as_released = Grant {
    ..honest,
    from: Sources { ..honest.from, released: 1100, reserve: 2500 },
  }

  expect breaks(
    "protected",
    before,
    "app",
    day,
    state => settle(edit state, day, 0, reserve_as_released),
  )

  // This refills search only as far as a later day's cap.
  expect breaks("protected", before, "app", day, state => {
    save_as_of(edit state, ledger_of(before, day), 7)
    settle(edit state, 7, 0)
    save_as_of(edit state, ledger_of(state, 7), day)
  })

  // This passes on released units that still have a day on offer.
  expect breaks("offered", before, "app", day, state => {
    state.save_ledger(march, ledger_of(before, day))
    _ = state.companies.update(march, company => company.release.sibling_days = 2)
    settle(edit state, day, 0)
    _ = state.companies.update(march, company => company.release.sibling_days = 3)
  })
}

test "returned units that no longer fit can't be dated before their return" {
  var before = steady_state(has_spent: false)
  add_lease(edit before, 2, 3000)
  _ = before.leases.update(lease_key, lease => lease.expires_at += 1h)
  expect is_allowed(before, "app", 4, state => settle(edit state, 4, 0))

  // With no lease, search would have released 100 of its 200 a day sooner.
  before.save_ledger(march, ledger_of(before, each(3, 4)))
  expect breaks("offered", before, "app", 4, state => {
    settle(edit state, 4, 0)
    state.save_ledger(march, ledger_of(steady_state(has_spent: false), 4))
  })
}

test "an overrun is at most a tenth, and is charged as it's recorded" {
  var before = steady_state(has_spent: false)
  add_lease(edit before, 5, 3609)
  day = each(5, 6)
  expect is_allowed(before, "app", day, state => settle(edit state, day, 3969))
  expect breaks("settles", before, "app", day, state => settle(edit state, day, 3970))

  // This charges the overrun again, to search or to its sibling.
  for seat in [search_seat, mobile_seat] {
    expect breaks("usage", before, "app", day, state => {
      settle(edit state, day, 3610)
      var ledger = ledger_of(state, day)
      expect ledger.spend(seat, 1, nothing_leased) is not none
      state.save_ledger(march, ledger)
    })
  }

  expect breaks("at its cost", before, "app", day, state => {
    _ = state.leases.update(lease_key, lease => lease.paid = Sources { own: 3610 })
  })
}

// slow/kept_leases.stet tries the real limit.
test "a team's kept leases are limited, whether they're open, settled or expired" {
  var state = with_lease()
  (open, now) = (lease_of(state), on(5).start_of_day())
  state.leases.put(("search", "settled"), Lease { ..open, paid: Sources {} })
  state.leases.put(("search", "expired"), Lease { ..open, month: february, expires_at: now })
  for team in ["sea", "search-2"] { state.leases.put((team, "job"), open) }

  state.check_lease_limits("search", now, max_kept: 4)
  state.check_lease_limits("sea", now, max_kept: 2)
  expect state.check_lease_limits("search", now, max_kept: 3) fails error.Error {
    status: 409,
    code: "too_many_leases",
    ..,
  }

  state.leases.remove(("search", "expired"))
  state.check_lease_limits("search", now, max_kept: 3)
}

// From the start of March 1 to the end of April.
type Second = Int where 0 <= it < 61 * 86_400
type Offset = Int where -2 <= it <= 2

data Holding { is_searchs: Bool, granted: Second, units: drafts.Small, is_settled: Bool }

test "the totals of open leases are right at any moment" (
  holdings: [Holding; 8],
  second: Second,
  offset: Offset,
) {
  var state = State {}, moments: List<Moment> = [on(1).start_of_day() + 1s * second]
  for at, it in holdings {
    granted = on(1).start_of_day() + 1s * it.granted
    lease = Lease {
      month: month_of(granted),
      grant: Grant { day: time.date(granted).day, from: Sources { own: it.units } },
      expires_at: expiry_for(granted),
      order: "",
      paid: if it.is_settled { Sources {} } else { none },
    }

    state.leases.put((if it.is_searchs { "search" } else { "mobile" }, "{at}"), lease)
    moments.extend([granted, lease.expires_at + 999ms * offset])
  }

  for now in moments {
    totals = ["search", "mobile"].map(team => {
      state.open_leases(team, now).to_list().sum(((_, lease)) => lease.units())
    })

    expect state.leased_at(small_ledger(), search_seat, now)
      == Leased { team: totals[0], department: totals.sum(), company: totals.sum() }
  }
}
