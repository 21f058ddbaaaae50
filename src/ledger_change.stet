// Finds what one write did to each month's ledger, for `State.rules`. Apart from a month's first
// write and the administrator's, it reads only the rows that changed.
part of state

// `before` has to be a copy from earlier in the same change.
pub fn has_same_ledgers(before: State, after: State) -> Bool {
  after.companies.all_changes(before.companies, (_, _, _) => false)
    and after.departments.all_changes(before.departments, (_, _, _) => false)
}

fn changed_months(before: State, after: State) -> Set<YearMonth> {
  var months = Set<YearMonth>()
  _ = after.companies.all_changes(before.companies, (month, _, _) => {
    months.add(month)
    true
  })

  _ = after.departments.all_changes(before.departments, ((month, _), _, _) => {
    months.add(month)
    true
  })

  months
}

// What's returned by the lease that a write settles. The rules on usage only allow for one.
fn refund_made(before: State, after: State) -> Refund {
  var refund = no_refund
  _ = after.leases.all_changes(before.leases, ((team, _), _, new_lease) => {
    if new_lease is some(lease) and lease.paid is some(paid) {
      refund = Refund.of(team, lease.grant.from, paid)
    }

    true
  })

  refund
}

// How much the leases that a write grants or settles should add to usage.
fn charge_for_leases(before: State, after: State) -> Int {
  var charge = 0
  _ = after.leases.all_changes(before.leases, (_, old_lease, new_lease) => {
    if new_lease is some(lease) { charge += lease.charged() - (old_lease?.charged() else 0) }
    true
  })

  charge
}

// What a write to one month's ledger is judged against.
data LedgerChange {
  month: YearMonth,
  span: Span,

  // If the month has no rows yet, the departments that its plan opens with.
  opening: List<Department>,

  // The administrator may start a month afresh while nothing is spent or leased in it.
  may_restart: Bool,
}

fn LedgerChange.of(
  before: State,
  month: YearMonth,
  today: MonthDay,
  is_admin: Bool,
) -> LedgerChange {
  opening = if before.companies.has(month) { none } else { before.last_saved_ledger(month) }
  company = before.companies.get(month) else opening?.company
  from = company?.day else today
  to = if from.number > today.number { from } else { today }
  LedgerChange {
    month,
    span: Span { release: company?.release else Release {}, from, to },
    opening: opening?.departments else [],
    may_restart: is_admin
      and before.departments.all().under(month).values().all(it => it.used == 0),
  }
}

// Whether the administrator has removed all the rows of a month in which nothing was spent.
fn LedgerChange.is_fresh_start(self, after: State) -> Bool {
  @may_restart and not after.companies.has(@month) and after.departments.count_under(@month) == 0
}

// An earlier date would bring releases forward for the next write, and a later one for this.
fn LedgerChange.is_dated(self, after: State) -> Bool {
  company = after.companies.get(@month) else return false
  company.day == @span.to and (company.release == @span.release or @may_restart)
}

// Whether `rule` holds from old to new, for each department's row that changed in this month.
fn LedgerChange.all_rows(
  self,
  before: State,
  after: State,
  rule: fn(Department?, Department?) -> Bool,
) -> Bool {
  has_every_row = @opening.is_empty() or after.departments.count_under(@month) >= @opening.size
  (has_every_row or @may_restart)
    and after.departments.all_changes(before.departments, ((month, at), old_row, new_row) => {
      month != @month
        or rule(old_row else @opening.get(at), new_row)
        or (@may_restart and rule(none, new_row))
    })
}

// Whether each month from `first` on that followed its plan still does. Accounts that are older
// than this rule may not, and their teams can still spend.
fn keeps_plans_applied(before: State, after: State, first: YearMonth) -> Bool {
  no_terms_changed = after.plans.all_changes(before.plans, (_, _, _) => false)
    and after.companies.all_changes(before.companies, (_, was, now) => {
      was?.pool == now?.pool and was?.release == now?.release
    })
    and after.departments.all_changes(before.departments, (_, was, now) => {
      was.map(row => safeguards.terms_of(row)) == now.map(row => safeguards.terms_of(row))
    })

  no_terms_changed or after.companies.all().from(first).keys().all(month => {
    after.month_passes_plan_audit(month) or not before.month_passes_plan_audit(month)
  })
}

// A month with no rows opens with whichever plan is in force.
fn State.month_passes_plan_audit(self, month: YearMonth) -> Bool {
  company = @companies.get(month) else return true
  plan = @plan_for(month) else return false
  safeguards.passes_plan_audit(company, @departments.all().under(month).values(), plan)
}
