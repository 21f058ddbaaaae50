// Finds what one write changed, and leaves it to write_rules.stet to say whether that's allowed.
// Apart from a month's first write and the administrator's, it reads only the rows that changed.
part of state

// A table only shows its changes through `all_changes`, which asks whether all of them pass a test.
// To visit every one, this passes them all. Here and below, `before` has to be a copy from earlier
// in the same write.
inline fn for_each_change<K: SavedKey, V: Copy + Owned + Equal, In: Place<V>, By: Indexes<K, V>>(
  before: store.Table<K, V, In, By>,
  after: store.Table<K, V, In, By>,
  visit: fn(K, V?, V?),
) {
  _ = after.all_changes(before, (key, old_row, new_row) => {
    visit(key, old_row, new_row)
    true
  })
}

// All the changes can only pass a test that always fails if there are none.
inline fn is_unchanged<K: SavedKey, V: Copy + Owned + Equal, In: Place<V>, By: Indexes<K, V>>(
  before: store.Table<K, V, In, By>,
  after: store.Table<K, V, In, By>,
) -> Bool {
  after.all_changes(before, (_, _, _) => false)
}

pub fn has_same_ledgers(before: State, after: State) -> Bool {
  is_unchanged(before.companies, after.companies)
    and is_unchanged(before.departments, after.departments)
}

// Whether the plans, and the terms in every month's rows, are as they were.
fn has_unchanged_terms(before: State, after: State) -> Bool {
  is_unchanged(before.plans, after.plans)
    and after.companies.all_changes(before.companies, (_, was, now) => {
      was?.pool == now?.pool and was?.release == now?.release
    })
    and after.departments.all_changes(before.departments, (_, was, now) => {
      was.map(row => safeguards.terms_of(row)) == now.map(row => safeguards.terms_of(row))
    })
}

fn changed_months(before: State, after: State) -> Set<YearMonth> {
  var months = Set<YearMonth>()
  for_each_change(before.companies, after.companies, (month, _, _) => { months.add(month) })
  for_each_change(before.departments, after.departments, ((month, _), _, _) => {
    months.add(month)
  })

  months
}

// What's returned by the lease that a write settles. The rules on usage only allow for one.
fn refund_made(before: State, after: State) -> Refund? {
  var refund: Refund? = none
  for_each_change(before.leases, after.leases, ((team, _), _, new_lease) => {
    if new_lease is some(lease) and lease.paid is some(paid) {
      refund = Refund.of(team, lease.grant.from, paid)
    }
  })

  refund
}

// How much the leases that a write grants or settles should add to usage.
fn charge_for_leases(before: State, after: State) -> Int {
  var charge = 0
  for_each_change(before.leases, after.leases, (_, old_lease, new_lease) => {
    if new_lease is some(lease) { charge += lease.charged() - (old_lease?.charged() else 0) }
  })

  charge
}

// What a write to one month's ledger is judged against.
data LedgerChange {
  month: YearMonth,
  span: Span,

  // If the month has no rows yet, the departments that its plan opens with.
  opening: List<Department>,

  // The administrator may start a month afresh while nothing is spent or leased in it.
  may_restart: Bool,
}

fn LedgerChange.of(
  before: State,
  month: YearMonth,
  today: MonthDay,
  is_admin: Bool,
) -> LedgerChange {
  opening = if before.companies.has(month) { none } else { before.last_saved_ledger(month) }
  company = before.companies.get(month) else opening?.company
  from = company?.day else today
  to = if from.number > today.number { from } else { today }
  LedgerChange {
    month,
    span: Span { release: company?.release else Release {}, from, to },
    opening: opening?.departments else [],
    may_restart: is_admin
      and before.departments.all().under(month).values().all(it => it.used == 0),
  }
}
