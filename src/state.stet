// The stored data, and the rules that every change to it has to pass.
part ledger_change

import error
import time { Date, YearMonth }
import server/saved_state { Tx }
import server/store
import ./access
import ./department { Department }
import ./ledger { Company, Ledger }
import ./plan { Name, Plan, Release }
import ./safeguards { Span }
import ./schedule { MonthDay }

// An application spends its team's units. A lead only looks at them.
pub type Role = app | lead

// `hash` is the SHA-256 of the key's token, which isn't stored.
pub data TeamKey { team: Name, role: Role, hash: Text }

pub data KeyIndexes { hash: store.Index<Text>, team: store.Index<Text> }

pub KeyIndexes is store.Indexes<Text, TeamKey> {
  fn add_keys(edit self, _id: Text, key: TeamKey) {
    @hash.add_unique(key.hash)
    @team.add(key.team)
  }
}

pub type State {
  // Each plan is kept under the first month that it applies to.
  pub plans: store.Table<YearMonth, Plan> = store.Table(),
  pub keys: store.Table<Text, TeamKey, store.InMemory, KeyIndexes> = store.Table(),

  // A month's Ledger is split into rows, so that a spend only writes its own department.
  companies: store.Table<YearMonth, Company> = store.Table(),
  departments: store.Table<(YearMonth, Int), Department> = store.Table(),
}

pub State is store.Tables

pub const database = saved_state.Database<State>.new()

pub fn month_of(moment: Moment) -> YearMonth { time.date(moment).year_month() }

// A plan stays in force until a later month has one of its own.
pub fn State.plan_for(self, month: YearMonth) -> Plan? {
  @plans.all().through(month).reversed().limit(1).values().first()
}

// Whether the team is in the plan for this month, or for any later one.
pub fn State.is_planned(self, team: Str, month: YearMonth) -> Bool {
  @plan_for(month)?.has_team(team) == true
    or @plans.all().after(month).values().any(plan => plan.has_team(team))
}

// Returns the ledger as it stands on this date, or none if no plan applies then. Releases follow
// from the date alone, so no job has to make them, and none is missed while the server is down.
pub fn State.ledger_on(self, date: Date) -> Ledger? {
  var ledger = try @last_saved_ledger(date.year_month())
  ledger.advance_to(date.day)
  ledger
}

// Until a month's first write, its ledger is the one that its plan opens with.
fn State.last_saved_ledger(self, month: YearMonth) -> Ledger? {
  company = @companies.get(month)
    else return Ledger.open(try @plan_for(month), MonthDay.of(month.first_day()))

  Ledger.of(company, @departments.all().under(month).values())
    else panic("the stored accounts don't add up to the pool")
}

// Whether nothing but this month's accounts has changed since `earlier`.
pub spec fn State.differs_only_in(self, earlier: State, month: YearMonth) -> Bool {
  identical(@plans, earlier.plans)
    and identical(@keys, earlier.keys)
    and @companies.differs_only_at(earlier.companies, month)
    and every key: (YearMonth, Int) {
      key.0 == month or identical(@departments.row(key), earlier.departments.row(key))
    }
}

pub fn State.save_ledger(edit self, month: YearMonth, ledger: Ledger) {
  claim @differs_only_in(old self, month)

  @companies.put(month, ledger.company)
  for at, department in ledger.departments {
    is_unchanged = @departments.read((month, at), saved => saved == department) == true
    if not is_unchanged { @departments.put((month, at), department) }
  }

  for key in @departments.all().under(month).from((month, ledger.departments.size)).keys() {
    @departments.remove(key)
  }
}

pub State is saved_state.Stored {
  // A key may be revoked while a request that used it is waiting for its turn.
  fn check_caller(self, user: saved_state.AppUser, _now: Moment) {
    if user.key_hash is not none and not @keys.has(user.id) {
      fail error.new(401, code: "key_revoked")
    }
  }

  fn rules(before: State, after: State, edit tx: Tx) {
    // A new table won't compile until it's listed here.
    State { plans, keys, companies, departments } = after

    is_admin = tx.role == access.admin_role
    this_month = month_of(tx.now)
    may_plan = plans.all_changes(before.plans, (month, _, _) => is_admin and month >= this_month)
    kept_may_plan =
      tx.keeps_rule("only the administrator changes plans, and never a past month's", may_plan)
    proved require kept_may_plan

    may_change_keys = keys.all_changes(before.keys, (_, _, _) => is_admin)
    kept_may_change_keys = tx.keeps_rule("only the administrator changes keys", may_change_keys)
    proved require kept_may_change_keys

    is_current = companies.all_changes(before.companies, (month, _, _) => month >= this_month)
      and departments.all_changes(before.departments, ((month, _), _, _) => month >= this_month)

    kept_is_current = tx.keeps_rule("a past month's accounts never change", is_current)
    proved require kept_is_current

    adds_up = departments.total_change(before.departments, department => department.held())
      == companies.total_change(before.companies, company => company.pool - company.surplus)

    tx.guard_rule("no unit of the pool is made or lost", adds_up)

    spender = access.spending_team(before, tx)
    is_charged_fairly = departments.all_changes(before.departments, (_, old_row, new_row) => {
      charges_only(spender, old_row, new_row)
    })

    tx.guard_rule("a team's usage only grows, and only by its own applications", is_charged_fairly)

    if not has_same_ledgers(before, after) {
      today = MonthDay.of(time.date(tx.now))
      change = LedgerChange.of(before, this_month, today, is_admin)
      tx.guard_rule(
        "accounts are saved as of today, on the month's schedule",
        change.is_dated(before, after),
      )

      is_protected = change.all_rows(before, after, (old_row, new_row) => {
        safeguards.keeps_protection(old_row, new_row, change.span)
      })

      tx.guard_rule(
        "protected units are only spent by their owners, or released on schedule",
        is_protected,
      )

      is_offered = change.all_rows(before, after, (old_row, new_row) => {
        safeguards.keeps_offers(old_row, new_row, change.span)
      })

      tx.guard_rule("released units are offered in their department first", is_offered)
    }

    is_as_shown = keeps_plans_applied(before, after, this_month)
    tx.guard_rule("a month's accounts follow the plan that's shown for it", is_as_shown)
  }
}

// A team that has spent anything keeps its place in its department's row.
fn charges_only(spender: Text?, old_row: Department?, new_row: Department?) -> Bool {
  old_teams = old_row?.teams else []
  new_teams = new_row?.teams else []
  for at in 0..max(old_teams.size, new_teams.size) {
    charge = (new_teams.get(at)?.used() else 0) - (old_teams.get(at)?.used() else 0)
    if charge < 0 or (charge > 0 and spender != new_teams[at].plan.name) { return false }
  }

  true
}
