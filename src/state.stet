// The stored data, and the rules that every change to it has to pass.
import time { YearMonth }
import server/saved_state { Tx }
import server/store
import ./access
import ./plan { Plan }

pub type State {
  // Each plan is kept under the first month that it applies to.
  pub plans: store.Table<YearMonth, Plan> = store.Table(),
}

pub State is store.Tables

pub const database = saved_state.Database<State>.new()

pub fn month_of(moment: Moment) -> YearMonth { time.date(moment).year_month() }

// A plan stays in force until a later month has one of its own.
pub fn State.plan_for(self, month: YearMonth) -> Plan? {
  @plans.all().through(month).reversed().limit(1).values().first()
}

pub State is saved_state.Stored {
  fn rules(before: State, after: State, edit tx: Tx) {
    State { plans } = after  // A new table won't compile until it's listed here.

    is_admin = tx.role == access.admin_role
    this_month = month_of(tx.now)
    may_plan = plans.all_changes(before.plans, (month, _, _) => is_admin and month >= this_month)
    tx.guard_rule("only the administrator changes plans, and never a past month's", may_plan)
  }
}
