# Notes

## Open questions
None.

## Rules that must always hold
1. Nobody else can take the part of my guarantee that's still protected, and I can always spend it.
2. My guarantee, and my department's reserve, are released no faster than the schedule says.
3. A department's usage is exactly the sum of its teams' usage.
4. Surplus is offered within my department before anyone outside it can have it.
5. The company never spends more than its pool, and no team or department passes its ceiling.
6. A spend or a lease that was granted is counted once, even when its retries arrive together, follow
   refusals or span a crash. A refusal costs nothing.
7. Only my team's keys, and the administrator, can see my team's account and its leases. Only its
   applications can spend, lease or settle.
8. However often one team is refused, every other team can still spend its protected units.
9. The plan that's shown for a month is the one that its accounts follow.
10. Usage falls only when one of my team's applications settles its lease: once, and by exactly the
    lease less its cost, whatever is retried, arrives together or spans a crash.
11. Settling never lowers another team's protection, and never gives me more protection than the
    schedule allows.
12. Returned units that were protected, or in the reserve, when I leased them leave my department
    only after being on offer there for `sibling_days`.
13. No lease is ever charged more than a tenth above its units.
14. An overrun is charged once, and only to my team, whatever is retried, arrives together or spans
    a crash.
15. I'm never told that a lease is granted once it's closed.
16. Shares that are held for stuck teams never keep units from another stuck team.
17. Waiting never gives me another team's protected units, or those on offer in another department.

## Other rules
- Guarantees are released evenly, so a team that does all its work in a month's last days finds most
  of its guarantee released, and has to borrow like anyone else.
- Shares of the surplus are held only for teams that ask. An idle team has none after its first day.
- No guarantee is cut while anything is spent or leased in its month. A cut can be planned for the
  next.
- Days and months are in UTC.
- Reordering a plan doesn't reorder `GET /company`, once the month's accounts have been saved.
- A plain spend has no refund, and nor does a lease once it's closed.
- A team may infer its neighbors' usage from what it can borrow, to the unit if it has one sibling.
  Rule 7 covers the account itself.
- A retry is the same token with the same `Idempotency-Key`.
- A team that takes back units it has released is borrowing, and has no more right to them than its
  siblings do.
- A first plan that's set partway through a month has its guarantees whole until midnight, when the
  schedule catches up. The same goes for what a new plan adds to a guarantee, and for a different
  plan that's set while nothing has been spent. That also forgets who asked to borrow.
- If the clock was set back within this month, a fresh start is dated the day its accounts reached.
- A team's raised guarantee comes from its department's reserve, then from what's on offer there,
  and then from the company's surplus.
- A share isn't held beyond what its owner's ceiling leaves room for. The rest is split by weight
  among the others. A unit that two have an equal right to goes to whoever asks first.
- What was borrowed before a team asked stays spent. If that leaves too little for everyone to catch
  up, what's left is split by weight, starting with those who have had least that day.
- A wait belongs to a team, and not to one request, so any of its refusals keeps it going. It ends
  with the month, or when a plan starts the month afresh. In data from before waits were kept, it
  begins with the next refusal.
- The `outlook` in a grant of borrowed units is that of a team that's no longer waiting.
- If several limits are reached at once, `limited_by` names the one nearest to the team.
- A team is its name. Its keys follow it to another department, and a team that reuses a closed
  team's name has that team's keys and months.
- A key can be issued for a team that's in this month's plan or a later one.
- Another team's routes, a team that isn't in that month's plan, and a report on a future month all
  get 404.
- Canceling the only plan for a later month removes its accounts, or gets 409 `guarantee_cut` if
  something was spent in them.
- Accounts that an earlier version left on another plan than the one shown keep working, and take
  the plan when it's sent again. A refusal that such a version stored is repeated for up to a day.
- For `/healthz`, a full disk counts as data that can't be written, but full memory doesn't. Only a
  request's change sets off the 503. That includes one that would have been refused, but gets a 5xx
  since its held share or the day's releases can't be saved. Any change that's saved ends the 503,
  even the removal of a forgotten lease.
- The server trusts its clock, even if it jumps forward. Setting it back undoes no release that was
  saved.
- A lease's `expires_at` is rounded down to the second, and it's expired from that moment. Setting
  the clock back reopens it, unless it has been removed.
- A first request gets `lease_closed` too, if its lease closes before the answer is ready, as it may
  in a month's last moments. An expired one stays charged.
- Settling ignores an `Idempotency-Key`, so a job can send the one that it leased with.
- An overrun that there's no room for isn't recorded, so the accounts can miss units that were really
  used.
- `already_settled` comes before `lease_expired`, and both come before `over_lease`.
  `too_many_leases` comes before the decision, so it holds no share.
- When a lease from an earlier day is settled, today's cap is that of the guarantee as it now
  stands, even if it was raised today. What's already protected above that cap stays protected.
- Own units that come back on the day of their grant are capped too, and the rest are released. A
  guarantee that's whole until midnight still comes back whole. So does a reserve, which isn't one
  team's protection, and may then be above its cap until midnight.
- A lease's day, and a settlement's, is the one that its month's accounts had reached, if the clock
  was set back.
- A lease counts toward its team's 1,000,000, whatever its month, until its row is removed. That's
  usually moments after it's forgotten.
- A lease that was granted while the clock was wrongly in a later month belongs to that month. Until
  then it isn't listed or counted as open, and settling it gets 409 `month_not_begun`.
