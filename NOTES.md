# Notes

## Open questions
SPEC.md is a brief, so these were decided without the owner.

- **What is the release schedule?** The owner gave none. Each plan names the day on which release
  begins. From then on, what's protected is capped by a line that falls evenly to the month's end.
  A team that spends at an even pace loses nothing, but one that does all its work in the last days
  finds most of its guarantee released, and has to borrow like anyone else.
- **Do idle teams keep their weighted share of the surplus?** No, or most of it would go unspent.
  Shares are held only for teams that have recently asked to borrow.
- **May a guarantee be cut during a month?** Not once anything has been spent in that month, since
  it wouldn't be a guarantee. The cut can be planned for the next month.
- **Whose month is it?** Days and months are in UTC.
- **Can units be given back?** No. The brief has no refunds, so what's granted counts as spent.

## Rules that must always hold
1. Nobody else can take the part of my guarantee that's still protected, and I can always spend it.
2. My guarantee is released no faster than the schedule says.
3. A department's usage is exactly the sum of its teams' usage.
4. Surplus is offered within my department before anyone outside it can have it.
5. The company never spends more than its pool, and no team or department passes its ceiling.
6. A spend that was granted is counted once, even after a crash or a retry. A refusal costs nothing.
7. Only my team's keys, and the administrator, can see my team's account. Only its applications can
   spend from it.
