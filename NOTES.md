# Notes

## Open questions
None.

## Rules that must always hold
1. Nobody else can take the part of my guarantee that's still protected, and I can always spend it,
   however often other teams are refused, however long they wait and whatever they settle.
2. My guarantee, and my department's reserve, are released no faster than the schedule says.
   Settling never gives me more protection than the schedule allows.
3. A department's usage is exactly the sum of its teams' usage.
4. Surplus is offered within my department before anyone outside it can have it, however long they
   have waited. Returned units that were protected, or in the reserve, when I leased them leave my
   department only after being on offer there for `sibling_days`.
5. The company never spends more than its pool, and no team or department passes its ceiling.
6. Each spend, lease and settlement counts once, and only for my team, even when its retries arrive
   together, follow refusals or span a crash. A refusal costs nothing. Usage falls only when a lease
   is settled, and by exactly the lease less its cost.
7. Only my team's keys, and the administrator, can see my team's account and its leases. Only its
   applications can spend, lease or settle.
8. The plan that's shown for a month is the one that its accounts follow.
9. No lease is ever charged more than a tenth above its units.
10. I'm never told that a lease is granted once it's closed.
11. Shares that are held for stuck teams never keep units from another stuck team.

## Other rules
These are the ones that neither SPEC.md nor README.md gives.

### Plans
- A first plan that's set partway through a month has its guarantees whole until midnight, when the
  schedule catches up. The same goes for what a new plan adds to a guarantee, and for a different
  plan that's set while nothing has been spent. That also forgets who asked to borrow.
- A team's raised guarantee comes from its department's reserve, then from what's on offer there,
  and then from the company's surplus.
- Reordering a plan doesn't reorder `GET /company`, once the month's accounts have been saved.
- Canceling the only plan for a later month removes its accounts, or gets 409 `guarantee_cut` if
  something was spent in them.

### Shares and waits
- A team that takes back units it has released is borrowing, and has no more right to them than its
  siblings do.
- The part of a share that its owner's ceiling has no room for is split by weight among the others.
  A unit that two have an equal right to goes to whoever asks first.
- What was borrowed before a team asked stays spent. If that leaves too little for everyone to catch
  up, what's left is split by weight, starting with those who have had least that day.
- A wait belongs to a team, and not to one request, so any of its refusals keeps it going. It ends
  with the month, or when a plan starts the month afresh.
- The `outlook` in a grant of borrowed units is that of a team that's no longer waiting.
- If several limits are reached at once, `limited_by` names the one nearest to the team.

### Leases
- A lease's `expires_at` is rounded down to the second, and it's expired from that moment.
- A first request gets `lease_closed` too, if its lease closes before the answer is ready, as it may
  in a month's last moments. An expired one stays charged.
- Settling ignores an `Idempotency-Key`, so a job can send the one that it leased with.
- `already_settled` comes before `lease_expired`, and both come before `over_lease`.
  `too_many_leases` comes before the decision, so it holds no share.
- When a lease from an earlier day is settled, today's cap is that of the guarantee as it now
  stands, even if it was raised today. What's already protected above that cap stays protected.
- On the day of its grant, a guarantee that's whole until midnight comes back whole, and own units
  that don't fit are released. A reserve comes back whole, and may be above its cap until midnight.
- A lease counts toward its team's 1,000,000, whatever its month, until its row is removed. That's
  usually moments after it's forgotten.

### Keys and access
- A key can be issued for a team that's in this month's plan or a later one. It follows its team to
  another department.
- Another team's routes, a team that isn't in that month's plan, and a report on a future month all
  get 404.
- A team may infer its neighbors' usage from what it can borrow, to the unit if it has one sibling.
  Rule 7 above covers the account itself.

### A wrong clock
- If the clock was set back within this month, a fresh start, a lease and a settlement are each
  dated the day that the accounts had reached.
- Setting the clock back reopens an expired lease, unless it has been removed.
- A lease that was granted while the clock was in a later month belongs to that month. Until then it
  isn't listed or counted as open.

### Health
- For `/healthz`, a full disk counts as data that can't be written, but full memory doesn't. Only a
  request's change sets off the 503. That includes one that would have been refused, but gets a 5xx
  since its held share or the day's releases can't be saved. Any change that's saved ends the 503,
  even the removal of a forgotten lease.

### Data from earlier versions
- Accounts that were left on another plan than the one shown keep working, and take the plan when
  it's sent again.
- A refusal that was stored under an `Idempotency-Key` is repeated for up to a day.
- In data from before waits were kept, a wait begins with the next refusal.
