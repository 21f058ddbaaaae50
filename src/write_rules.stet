// The rules that every write has to pass. Each is named here, and applied to what
// write_changes.stet finds. What may happen to the contents of a row is in safeguards.stet.
part of state

pub State is saved_state.Stored {
  // A key may be revoked while a request that used it is waiting for its turn.
  fn check_caller(self, user: saved_state.AppUser, _now: Moment) {
    if user.key_hash is not none and not @keys.has(user.id) {
      fail error.new(401, code: "key_revoked")
    }
  }

  fn rules(before: State, after: State, edit tx: Tx) {
    // A new table won't compile until it's listed here.
    State { plans, keys, leases, companies, departments } = after

    is_admin = tx.role == access.admin_role
    this_month = month_of(tx.now)
    may_plan = plans.all_changes(before.plans, (month, _, _) => is_admin and month >= this_month)
    kept_may_plan =
      tx.keeps_rule("only the administrator changes plans, and never a past month's", may_plan)
    proved require kept_may_plan

    may_change_keys = keys.all_changes(before.keys, (_, _, _) => is_admin)
    kept_may_change_keys = tx.keeps_rule("only the administrator changes keys", may_change_keys)
    proved require kept_may_change_keys

    is_current = companies.all_changes(before.companies, (month, _, _) => month >= this_month)
      and departments.all_changes(before.departments, ((month, _), _, _) => month >= this_month)

    kept_is_current = tx.keeps_rule("a past month's accounts never change", is_current)
    proved require kept_is_current

    adds_up = departments.total_change(before.departments, department => department.allotted())
      == companies.total_change(before.companies, company => company.pool - company.surplus)

    tx.guard_rule("no unit of the pool is made or lost", adds_up)

    spender = access.spending_team(before, tx)
    may_lease = leases.all_changes(before.leases, ((team, _), old_lease, new_lease) => {
      safeguards.may_change_lease(spender == team, old_lease, new_lease, tx.now)
    })

    kept_may_lease = tx.keeps_rule(
      "only its team takes or settles a lease, once and in time, and it's remembered",
      may_lease,
    )
    proved require kept_may_lease

    refund = refund_made(before, after)
    is_charged_fairly = departments.all_changes(before.departments, (_, old_row, new_row) => {
      safeguards.charges_only(spender, refund, old_row, new_row)
    })

    tx.guard_rule(
      "a team's usage only grows by its own applications, and only falls by what a lease returns",
      is_charged_fairly,
    )

    leased = charge_for_leases(before, after)
    used = departments.total_change(before.departments, department => department.used)
    tx.guard_rule("a lease is charged in full, and then at its cost", leased == 0 or used == leased)

    guard_ledgers(before, after, refund, edit tx)

    is_as_shown = keeps_plans_applied(before, after, this_month)
    tx.guard_rule("a month's accounts follow the plan that's shown for it", is_as_shown)
  }
}

// The rules for each month whose rows have changed.
fn guard_ledgers(before: State, after: State, refund: Refund?, edit tx: Tx) {
  (is_admin, this_month) = (tx.role == access.admin_role, month_of(tx.now))
  for month in changed_months(before, after) {
    may_change = month == this_month or (is_admin and before.companies.has(month))
    tx.guard_rule(
      "only today's month is opened, and only the administrator changes a later one",
      may_change,
    )

    // No time passes in a month that hasn't begun.
    today = MonthDay.of(if month == this_month { time.date(tx.now) } else { month.first_day() })
    change = LedgerChange.of(before, month, today, is_admin)
    if month > this_month and change.is_fresh_start(after) { continue }

    tx.guard_rule("accounts are saved as of today, on the month's schedule", change.is_dated(after))

    is_protected = change.all_rows(before, after, (old_row, new_row) => {
      safeguards.keeps_protection(old_row, new_row, change.span, refund)
    })

    tx.guard_rule(
      "protected units are only spent by their owners, or released on schedule",
      is_protected,
    )

    is_offered = change.all_rows(before, after, (old_row, new_row) => {
      safeguards.keeps_offers(old_row, new_row, change.span, refund)
    })

    tx.guard_rule("released units are offered in their department first", is_offered)
  }
}

// Whether the administrator has removed all the rows of a month in which nothing was spent.
fn LedgerChange.is_fresh_start(self, after: State) -> Bool {
  @may_restart and not after.companies.has(@month) and after.departments.count_under(@month) == 0
}

// An earlier date would bring releases forward for the next write, and a later one for this.
fn LedgerChange.is_dated(self, after: State) -> Bool {
  company = after.companies.get(@month) else return false
  company.day == @span.to and (company.release == @span.release or @may_restart)
}

// Whether `rule` holds from old to new, for each department's row that changed in this month.
fn LedgerChange.all_rows(
  self,
  before: State,
  after: State,
  rule: fn(Department?, Department?) -> Bool,
) -> Bool {
  has_every_row = @opening.is_empty() or after.departments.count_under(@month) >= @opening.size
  (has_every_row or @may_restart)
    and after.departments.all_changes(before.departments, ((month, at), old_row, new_row) => {
      month != @month
        or rule(old_row else @opening.get(at), new_row)
        or (@may_restart and rule(none, new_row))
    })
}

// Whether each month from `first` on that followed its plan still does. Accounts that are older
// than this rule may not, and their teams can still spend.
fn keeps_plans_applied(before: State, after: State, first: YearMonth) -> Bool {
  has_unchanged_terms(before, after) or after.companies.all().from(first).keys().all(month => {
    after.month_passes_plan_audit(month) or not before.month_passes_plan_audit(month)
  })
}

// A month with no rows opens with whichever plan is in force.
fn State.month_passes_plan_audit(self, month: YearMonth) -> Bool {
  company = @companies.get(month) else return true
  plan = @plan_for(month) else return false
  safeguards.passes_plan_audit(company, @departments.all().under(month).values(), plan)
}
