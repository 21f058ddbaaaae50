// The stored data, and the rules that every change to it has to pass.
import error
import time { YearMonth }
import server/saved_state { Tx }
import server/store
import ./access
import ./plan { Name, Plan }

// An application spends its team's units. A lead only looks at them.
pub type Role = app | lead

// `hash` is the SHA-256 of the key's token, which isn't stored.
pub data TeamKey { team: Name, role: Role, hash: Text }

pub data KeyIndexes { hash: store.Index<Text>, team: store.Index<Text> }

pub KeyIndexes is store.Indexes<Text, TeamKey> {
  fn add_keys(edit self, _id: Text, key: TeamKey) {
    @hash.add_unique(key.hash)
    @team.add(key.team)
  }
}

pub type State {
  // Each plan is kept under the first month that it applies to.
  pub plans: store.Table<YearMonth, Plan> = store.Table(),
  pub keys: store.Table<Text, TeamKey, store.InMemory, KeyIndexes> = store.Table(),
}

pub State is store.Tables

pub const database = saved_state.Database<State>.new()

pub fn month_of(moment: Moment) -> YearMonth { time.date(moment).year_month() }

// A plan stays in force until a later month has one of its own.
pub fn State.plan_for(self, month: YearMonth) -> Plan? {
  @plans.all().through(month).reversed().limit(1).values().first()
}

// Whether the team is in the plan for this month, or for any later one.
pub fn State.is_planned(self, team: Str, month: YearMonth) -> Bool {
  @plan_for(month)?.has_team(team) == true
    or @plans.all().after(month).values().any(plan => plan.has_team(team))
}

pub State is saved_state.Stored {
  // A key may be revoked while a request that used it is waiting for its turn.
  fn check_caller(self, user: saved_state.AppUser, _now: Moment) {
    if user.key_hash is not none and not @keys.has(user.id) {
      fail error.new(401, code: "key_revoked")
    }
  }

  fn rules(before: State, after: State, edit tx: Tx) {
    State { plans, keys } = after  // A new table won't compile until it's listed here.

    is_admin = tx.role == access.admin_role
    this_month = month_of(tx.now)
    may_plan = plans.all_changes(before.plans, (month, _, _) => is_admin and month >= this_month)
    tx.guard_rule("only the administrator changes plans, and never a past month's", may_plan)

    may_change_keys = keys.all_changes(before.keys, (_, _, _) => is_admin)
    tx.guard_rule("only the administrator changes keys", may_change_keys)
  }
}
