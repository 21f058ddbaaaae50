// The stored data, and the rules that every change to it has to pass.
part ledger_change, open_leases, replanning

import error
import time { Date, YearMonth }
import server/saved_state { Tx }
import server/store
import ./access
import ./department { Department }
import ./lease { end_of_month, Lease, max_kept_leases, max_open_leases, Refusal }
import ./ledger { Company, Leased, Ledger, Seat }
import ./plan { Conflict, Name, Plan, Release }
import ./safeguards { no_refund, Refund, Span }
import ./schedule { MonthDay }

// An application spends its team's units. A lead only looks at them.
pub type Role = app | lead

// `hash` is the SHA-256 of the key's token, which isn't stored.
pub data TeamKey { team: Name, role: Role, hash: Text }

pub data KeyIndexes { hash: store.Index<Text>, team: store.Index<Text> }

pub KeyIndexes is store.Indexes<Text, TeamKey> {
  fn add_keys(edit self, _id: Text, key: TeamKey) {
    @hash.add_unique(key.hash)
    @team.add(key.team)
  }
}

// A team's name, and the lease's id.
pub type LeaseKey = (Text, Text)

pub type State {
  // Each plan is kept under the first month that it applies to.
  pub plans: store.Table<YearMonth, Plan> = store.Table(max_history: 1),
  pub keys: store.Table<Text, TeamKey, store.InMemory, KeyIndexes> = store.Table(max_history: 1),
  pub leases: store.Table<LeaseKey, Lease, store.InMemory, LeaseIndexes> =
    store.Table(max_history: 1),

  // A month's Ledger is split into rows, so that a spend only writes its own department.
  companies: store.Table<YearMonth, Company> = store.Table(max_history: 1),
  departments: store.Table<(YearMonth, Int), Department> = store.Table(max_history: 1),
}

pub State is store.Tables

pub const database = saved_state.Database<State>.new()

// A number that grows whenever a change to any table is saved. Tables only count their edits if
// they have a `max_history`.
pub fn State.saves(self) -> Int {
  // A new table won't compile until it's listed here.
  State { plans, keys, leases, companies, departments } = self
  plans.watch_position()
    + keys.watch_position()
    + leases.watch_position()
    + companies.watch_position()
    + departments.watch_position()
}

pub fn month_of(moment: Moment) -> YearMonth { time.date(moment).year_month() }

// A plan stays in force until a later month has one of its own.
pub fn State.plan_for(self, month: YearMonth) -> Plan? {
  @plans.all().through(month).reversed().limit(1).values().first()
}

// Whether the team is in the plan for this month, or for any later one.
pub fn State.is_planned(self, team: Str, month: YearMonth) -> Bool {
  @plan_for(month)?.has_team(team) == true
    or @plans.all().after(month).values().any(plan => plan.has_team(team))
}

// Returns the ledger as it stands on this date, or none if no plan applies then. Releases follow
// from the date alone, so no job has to make them, and none is missed while the server is down.
pub fn State.ledger_on(self, date: Date) -> Ledger? {
  var ledger = try @last_saved_ledger(date.year_month())
  ledger.advance_to(date.day)
  ledger
}

// Until a month's first write, its ledger is the one that its plan opens with.
fn State.last_saved_ledger(self, month: YearMonth) -> Ledger? {
  company = @companies.get(month)
    else return Ledger.open(try @plan_for(month), MonthDay.of(month.first_day()))

  Ledger.of(company, @departments.all().under(month).values())
    else panic("the stored accounts don't add up to the pool")
}

// Whether the plans, the keys and every other month's accounts are as they were in `earlier`.
pub spec fn State.differs_only_in(self, earlier: State, month: YearMonth) -> Bool {
  identical(@plans, earlier.plans)
    and identical(@keys, earlier.keys)
    and @companies.differs_only_at(earlier.companies, month)
    and every key: (YearMonth, Int) {
      key.0 == month or identical(@departments.row(key), earlier.departments.row(key))
    }
}

pub fn State.save_ledger(edit self, month: YearMonth, ledger: Ledger) {
  claim @differs_only_in(old self, month)

  @companies.put(month, ledger.company)
  for at, department in ledger.departments {
    is_unchanged = @departments.read((month, at), saved => saved == department) == true
    if not is_unchanged { @departments.put((month, at), department) }
  }

  for key in @departments.all().under(month).from((month, ledger.departments.size)).keys() {
    @departments.remove(key)
  }
}

pub State is saved_state.Stored {
  // A key may be revoked while a request that used it is waiting for its turn.
  fn check_caller(self, user: saved_state.AppUser, _now: Moment) {
    if user.key_hash is not none and not @keys.has(user.id) {
      fail error.new(401, code: "key_revoked")
    }
  }

  fn rules(before: State, after: State, edit tx: Tx) {
    // A new table won't compile until it's listed here.
    State { plans, keys, leases, companies, departments } = after

    is_admin = tx.role == access.admin_role
    this_month = month_of(tx.now)
    may_plan = plans.all_changes(before.plans, (month, _, _) => is_admin and month >= this_month)
    kept_may_plan =
      tx.keeps_rule("only the administrator changes plans, and never a past month's", may_plan)
    proved require kept_may_plan

    may_change_keys = keys.all_changes(before.keys, (_, _, _) => is_admin)
    kept_may_change_keys = tx.keeps_rule("only the administrator changes keys", may_change_keys)
    proved require kept_may_change_keys

    is_current = companies.all_changes(before.companies, (month, _, _) => month >= this_month)
      and departments.all_changes(before.departments, ((month, _), _, _) => month >= this_month)

    kept_is_current = tx.keeps_rule("a past month's accounts never change", is_current)
    proved require kept_is_current

    adds_up = departments.total_change(before.departments, department => department.allotted())
      == companies.total_change(before.companies, company => company.pool - company.surplus)

    tx.guard_rule("no unit of the pool is made or lost", adds_up)

    spender = access.spending_team(before, tx)
    may_lease = leases.all_changes(before.leases, ((team, _), old_lease, new_lease) => {
      may_change_lease(spender == team, old_lease, new_lease, tx.now)
    })

    kept_may_lease = tx.keeps_rule(
      "only its team takes or settles a lease, once and in time, and it's remembered",
      may_lease,
    )
    proved require kept_may_lease

    refund = refund_made(before, after)
    is_charged_fairly = departments.all_changes(before.departments, (_, old_row, new_row) => {
      charges_only(spender, refund, old_row, new_row)
    })

    tx.guard_rule(
      "a team's usage only grows by its own applications, and only falls by what a lease returns",
      is_charged_fairly,
    )

    leased = charge_for_leases(before, after)
    used = departments.total_change(before.departments, department => department.used)
    tx.guard_rule("a lease is charged in full, and then at its cost", leased == 0 or used == leased)

    guard_ledgers(before, after, refund, edit tx)

    is_as_shown = keeps_plans_applied(before, after, this_month)
    tx.guard_rule("a month's accounts follow the plan that's shown for it", is_as_shown)
  }
}

// The rules for each month whose rows have changed.
fn guard_ledgers(before: State, after: State, refund: Refund, edit tx: Tx) {
  (is_admin, this_month) = (tx.role == access.admin_role, month_of(tx.now))
  for month in changed_months(before, after) {
    may_change = month == this_month or (is_admin and before.companies.has(month))
    tx.guard_rule(
      "only today's month is opened, and only the administrator changes a later one",
      may_change,
    )

    // No time passes in a month that hasn't begun.
    today = MonthDay.of(if month == this_month { time.date(tx.now) } else { month.first_day() })
    change = LedgerChange.of(before, month, today, is_admin)
    if month > this_month and change.is_fresh_start(after) { continue }

    tx.guard_rule("accounts are saved as of today, on the month's schedule", change.is_dated(after))

    is_protected = change.all_rows(before, after, (old_row, new_row) => {
      safeguards.keeps_protection(old_row, new_row, change.span, refund)
    })

    tx.guard_rule(
      "protected units are only spent by their owners, or released on schedule",
      is_protected,
    )

    is_offered = change.all_rows(before, after, (old_row, new_row) => {
      safeguards.keeps_offers(old_row, new_row, change.span, refund)
    })

    tx.guard_rule("released units are offered in their department first", is_offered)
  }
}

fn may_change_lease(is_its_team: Bool, old_lease: Lease?, new_lease: Lease?, now: Moment) -> Bool {
  lease = new_lease else return old_lease is some(was) and now >= was.expires_at + 24h
  if not is_its_team or lease.month != month_of(now) { return false }

  was = old_lease else return lease.paid is none
  was == Lease { ..lease, paid: none }
    and now < was.expires_at
    and lease.charged() * 10 <= was.units() * 11
}

// A team that has spent anything keeps its place in its department's row.
fn charges_only(
  spender: Text?,
  refund: Refund,
  old_row: Department?,
  new_row: Department?,
) -> Bool {
  old_teams = old_row?.teams else []
  new_teams = new_row?.teams else []
  for at in 0..max(old_teams.size, new_teams.size) {
    charge = (new_teams.get(at)?.used() else 0) - (old_teams.get(at)?.used() else 0)
    is_fair = if new_teams.get(at) is some(team) and team.plan.name == refund.team {
      charge == -refund.total()
    } else {
      charge == 0 or (charge > 0 and spender == new_teams[at].plan.name)
    }

    if not is_fair { return false }
  }

  true
}
