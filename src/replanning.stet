// Brings the stored accounts under a plan that has been set or canceled. These fail with a
// `Conflict` if the accounts can't take it.
part of state

// Call this before the plan is stored, since a month with no rows opens with the stored one.
pub fn State.replan_this_month(edit self, plan: Plan, today: Date) {
  claim @differs_only_in(old self, today.year_month())

  month = today.year_month()
  match @ledger_on(today) {
    // `revised` would leave these accounts as they are, but they mustn't be saved either. That
    // would save today's releases, which then couldn't be undone if the clock is wrong.
    some(ledger) if ledger.has_exact_terms_of(plan) => {}
    some(ledger) => @save_ledger(month, ledger.revised(plan))
    none => @save_ledger(month, Ledger.open(plan, MonthDay.of(today)))
  }
}

// Whether the plans, the keys and the accounts up to this month's are as they were in `earlier`.
pub spec fn State.differs_only_after(self, earlier: State, month: YearMonth) -> Bool {
  identical(@plans, earlier.plans)
    and identical(@keys, earlier.keys)
    and (every key: YearMonth {
      key > month or identical(@companies.row(key), earlier.companies.row(key))
    })
    and every key: (YearMonth, Int) {
      key.0 > month or identical(@departments.row(key), earlier.departments.row(key))
    }
}

// A later month has accounts if the clock was once ahead. This puts those that the plan for `first`
// covers under that plan. It may fail partway, so the change then has to be discarded.
pub fn State.replan_later_months(edit self, first: YearMonth, this_month: YearMonth) {
  claim @differs_only_after(old self, this_month)

  next_planned = @plans.all().after(first).limit(1).keys().first()
  for month in @companies.all().from(first).keys() {
    if next_planned is some(end) and month >= end { break }
    if month > this_month { @replan_later_month(month) }
  }
}

fn State.replan_later_month(edit self, month: YearMonth) {
  claim @differs_only_in(old self, month)

  ledger = @last_saved_ledger(month) else panic("the month has no accounts")
  match @plan_for(month) {
    some(plan) if ledger.has_exact_terms_of(plan) => {}
    _ if ledger.used() == 0 => @remove_ledger(month)
    some(plan) => @save_ledger(month, ledger.revised(plan))
    none => fail Conflict { kind: :guarantee_cut, name: ledger.departments.first()?.name }
  }
}

// The month then starts afresh from its first day, if it has a plan.
fn State.remove_ledger(edit self, month: YearMonth) {
  claim @differs_only_in(old self, month)

  @companies.remove(month)
  _ = @departments.remove_range(:under(month))
}
