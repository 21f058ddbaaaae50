// The tables, and how plans and ledgers are loaded from them and saved.
part open_leases, replanning, write_changes, write_rules

import error
import time { Date, YearMonth }
import server/saved_state { Tx }
import server/store { Indexes, Place, SavedKey }
import ./access
import ./department { Department }
import ./lease { end_of_month, Lease, max_kept_leases, max_open_leases, Refusal }
import ./ledger { Company, Leased, Ledger, Seat }
import ./plan { Conflict, Name, Plan, Release }
import ./safeguards { Refund, Span }
import ./schedule { MonthDay }

// An application spends its team's units. A lead only looks at them.
pub type Role = app | lead

// `hash` is the SHA-256 of the key's token, which isn't stored.
pub data TeamKey { team: Name, role: Role, hash: Text }

pub data KeyIndexes { hash: store.Index<Text>, team: store.Index<Text> }

pub KeyIndexes is store.Indexes<Text, TeamKey> {
  fn add_keys(edit self, _id: Text, key: TeamKey) {
    @hash.add_unique(key.hash)
    @team.add(key.team)
  }
}

// A team's name, and the lease's id.
pub type LeaseKey = (Text, Text)

pub type State {
  // Each plan is kept under the first month that it applies to.
  pub plans: store.Table<YearMonth, Plan> = store.Table(max_history: 1),
  pub keys: store.Table<Text, TeamKey, store.InMemory, KeyIndexes> = store.Table(max_history: 1),
  pub leases: store.Table<LeaseKey, Lease, store.InMemory, LeaseIndexes> =
    store.Table(max_history: 1),

  // A month's Ledger is split into rows, so that a spend only writes its own department.
  companies: store.Table<YearMonth, Company> = store.Table(max_history: 1),
  departments: store.Table<(YearMonth, Int), Department> = store.Table(max_history: 1),
}

pub State is store.Tables

pub const database = saved_state.Database<State>.new()

// A number that grows whenever a change to any table is saved. Tables only count their edits if
// they have a `max_history`.
pub fn State.saves(self) -> Int {
  // A new table won't compile until it's listed here.
  State { plans, keys, leases, companies, departments } = self
  plans.watch_position()
    + keys.watch_position()
    + leases.watch_position()
    + companies.watch_position()
    + departments.watch_position()
}

pub fn month_of(moment: Moment) -> YearMonth { time.date(moment).year_month() }

// A plan stays in force until a later month has one of its own.
pub fn State.plan_for(self, month: YearMonth) -> Plan? {
  @plans.all().through(month).reversed().limit(1).values().first()
}

// Whether the team is in the plan for this month, or for any later one.
pub fn State.is_planned(self, team: Str, month: YearMonth) -> Bool {
  @plan_for(month)?.has_team(team) == true
    or @plans.all().after(month).values().any(plan => plan.has_team(team))
}

// Returns the ledger as it stands on this date, or none if no plan applies then. Releases follow
// from the date alone, so no job has to make them, and none is missed while the server is down.
pub fn State.ledger_on(self, date: Date) -> Ledger? {
  var ledger = try @last_saved_ledger(date.year_month())
  ledger.advance_to(date.day)
  ledger
}

// Until a month's first write, its ledger is the one that its plan opens with.
fn State.last_saved_ledger(self, month: YearMonth) -> Ledger? {
  company = @companies.get(month)
    else return Ledger.open(try @plan_for(month), MonthDay.of(month.first_day()))

  Ledger.of(company, @departments.all().under(month).values())
    else panic("the stored accounts don't add up to the pool")
}

// Whether the plans, the keys and every other month's accounts are as they were in `earlier`.
pub spec fn State.differs_only_in(self, earlier: State, month: YearMonth) -> Bool {
  identical(@plans, earlier.plans)
    and identical(@keys, earlier.keys)
    and @companies.differs_only_at(earlier.companies, month)
    and every key: (YearMonth, Int) {
      key.0 == month or identical(@departments.row(key), earlier.departments.row(key))
    }
}

pub fn State.save_ledger(edit self, month: YearMonth, ledger: Ledger) {
  claim @differs_only_in(old self, month)

  @companies.put(month, ledger.company)
  for at, department in ledger.departments {
    is_saved = @departments.read((month, at), saved => saved == department) == true
    if not is_saved { @departments.put((month, at), department) }
  }

  for key in @departments.all().under(month).from((month, ledger.departments.size)).keys() {
    @departments.remove(key)
  }
}
