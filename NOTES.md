# Notes

## Open questions
SPEC.md is a brief, so these were decided without the owner.

- **What is the release schedule?** The owner gave none. Each plan names the day on which release
  begins. From then on, what's protected is capped by a line that falls evenly to the month's end.
  A team that spends at an even pace loses nothing, but one that does all its work in the last days
  finds most of its guarantee released, and has to borrow like anyone else.
- **Do idle teams keep their weighted share of the surplus?** No, or most of it would go unspent.
  Shares are held only for teams that have recently asked to borrow.
- **May a guarantee be cut during a month?** Not once anything has been spent in that month, since
  it wouldn't be a guarantee. The cut can be planned for the next month.
- **May a team work out its neighbors' usage from what it can borrow?** It has to be told what's
  available, and that moves as others release and borrow. So a team with just one sibling can tell
  how much that sibling has spent, to the unit if it knows the guarantee and there's no other
  surplus. Rule 7 is taken to cover the account itself.
- **Is a team that reuses a closed team's name the same team?** Yes. Keys that were never revoked
  can spend the new team's whole guarantee, and the new team's keys can read the old one's months.
  So revoke a closed team's keys, and don't reuse its name. The alternative is to end a team's keys
  and history with its last plan, so that a team left out of one month would need new keys.
- **Is a retry under another of the team's keys the same request?** No, so a retry that spans a
  change of keys is charged twice. If a team's keys shared their idempotency keys, two applications
  that both sent `job-1` would be charged once between them.
- **Should the server doubt a clock that jumps forward?** It doesn't, since that looks like time
  spent down. One request on a wrong date, even a refused one, saves the releases up to that date
  for good. If that's in a later month, the month begins with those releases made and with what was
  spent then. The alternative is to refuse
  spends after a long gap until the administrator confirms the date.
- **Whose month is it?** Days and months are in UTC.
- **Can units be given back?** No. The brief has no refunds, so what's granted counts as spent.

## Rules that must always hold
1. Nobody else can take the part of my guarantee that's still protected, and I can always spend it.
2. My guarantee, and my department's reserve, are released no faster than the schedule says.
3. A department's usage is exactly the sum of its teams' usage.
4. Surplus is offered within my department before anyone outside it can have it.
5. The company never spends more than its pool, and no team or department passes its ceiling.
6. A spend that was granted is counted once, even when its retries arrive together, follow refusals
   or span a crash. A refusal costs nothing.
7. Only my team's keys, and the administrator, can see my team's account. Only its applications can
   spend from it.
8. However often one team is refused, every other team can still spend its protected units.
9. The plan that's shown for a month is the one that its accounts follow.

## Other rules
- A team that takes back units it has released is borrowing, and has no more right to them than its
  siblings do.
- A first plan that's set partway through a month has its guarantees whole until midnight, when the
  schedule catches up. The same goes for what a new plan adds to a guarantee, and for a different
  plan that's set while nothing has been spent. That also forgets who asked to borrow.
- A team's raised guarantee comes from its department's reserve, then from what's on offer there,
  and then from the company's surplus.
- A share isn't held beyond what its owner's ceiling leaves room for. The rest is split by weight
  among the others. A unit that two have an equal right to goes to whoever asks first.
- What was borrowed before a team asked stays spent. If that leaves too little for everyone to catch
  up, what's left is split by weight, starting with those who have had least that day.
- If several limits are reached at once, `limited_by` names the one nearest to the team.
- A team is known by its name, so its keys follow it to another department.
- A key can be issued for a team that's in this month's plan or a later one.
- Another team's routes, a team that isn't in that month's plan, and a report on a future month all
  get 404.
- The server's clock decides the day and the month. Setting it back doesn't undo a release that was
  saved.
