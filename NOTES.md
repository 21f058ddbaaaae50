# Notes

## Open questions
None.

## Rules that must always hold
1. Nobody else can take the part of my guarantee that's still protected, and I can always spend it.
2. My guarantee, and my department's reserve, are released no faster than the schedule says.
3. A department's usage is exactly the sum of its teams' usage.
4. Surplus is offered within my department before anyone outside it can have it.
5. The company never spends more than its pool, and no team or department passes its ceiling.
6. A spend that was granted is counted once, even when its retries arrive together, follow refusals
   or span a crash. A refusal costs nothing.
7. Only my team's keys, and the administrator, can see my team's account. Only its applications can
   spend from it.
8. However often one team is refused, every other team can still spend its protected units.
9. The plan that's shown for a month is the one that its accounts follow.

## Other rules
- Guarantees are released evenly, so a team that does all its work in a month's last days finds most
  of its guarantee released, and has to borrow like anyone else.
- Shares of the surplus are held only for teams that ask. An idle team has none after its first day.
- No guarantee is cut once anything has been spent in its month. A cut can be planned for the next.
- Days and months are in UTC.
- There are no refunds. What's granted counts as spent.
- A team may infer its neighbors' usage from what it can borrow, to the unit if it has one sibling.
  Rule 7 covers the account itself.
- A retry is the same token with the same `Idempotency-Key`.
- A team that takes back units it has released is borrowing, and has no more right to them than its
  siblings do.
- A first plan that's set partway through a month has its guarantees whole until midnight, when the
  schedule catches up. The same goes for what a new plan adds to a guarantee, and for a different
  plan that's set while nothing has been spent. That also forgets who asked to borrow.
- If the clock was set back within this month, a fresh start is dated the day its accounts reached.
- A team's raised guarantee comes from its department's reserve, then from what's on offer there,
  and then from the company's surplus.
- A share isn't held beyond what its owner's ceiling leaves room for. The rest is split by weight
  among the others. A unit that two have an equal right to goes to whoever asks first.
- What was borrowed before a team asked stays spent. If that leaves too little for everyone to catch
  up, what's left is split by weight, starting with those who have had least that day.
- If several limits are reached at once, `limited_by` names the one nearest to the team.
- A team is its name. Its keys follow it to another department, and a team that reuses a closed
  team's name has that team's keys and months.
- A key can be issued for a team that's in this month's plan or a later one.
- Another team's routes, a team that isn't in that month's plan, and a report on a future month all
  get 404.
- Canceling the only plan for a later month removes its accounts, or gets 409 `guarantee_cut` if
  something was spent in them.
- Accounts that an earlier version left on another plan than the one shown keep working, and take
  the plan when it's sent again. A refusal that such a version stored is repeated for up to a day.
- The server trusts its clock, even if it jumps forward. Setting it back undoes no release that was
  saved.
