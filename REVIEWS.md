# Reviews

## 2027-01-07, of af9d20f

**No bug was found in the program.** README.md promised too much in one place, which is given below.

### What was tried
All of it was on the built server, with its clock shifted.
- About 3,000 generated months of spends, leases, overruns and new plans, with amounts from 0 to over
  10^14 and 233 kills. Usage, sources, caps, ceilings and the room for an overrun were checked against
  README.md. No honest write was refused by the rules on every write.
- Strangers, leads and other teams on the routes; odd bodies, months and idempotency keys; 64
  retries of one lease, and 64 settlements for different costs, from 32 callers at once.
- A lease as it expires and as it's forgotten, 1,000 open ones, and one from a wrong later month.
- The largest plan, with 64-letter names, idle until its 31st day. No call took 0.1 s.
- 1,000,000 idempotency keys on one token. The next got 429, even after a kill, while spends with no
  key and another team's spends worked. New keys worked again the next day.
- 1,000,000 leases that were all forgotten at one midnight. Their memory was free in about 70 s, and
  spends and leases took at most 5 ms meanwhile.
- A second server on the same data, which is refused, and a log that's cut short. That loses the
  writes that were cut, and the server logs that it removed a partial line.

### A promise in README.md that was too strong
It said that what a team is shown stays there for it that day, until someone new asks or an overrun
is charged. Both of these follow its rule 5, so the sentence is at fault and not the program.
- **A team that holds no share can lose what it's shown.** Under the example plan on March 3, search
  is refused 4,301, and mobile is shown 3,133. Search spends 4,300, and mobile has 2,700.
- **So can one that holds a share, when a sibling settles yesterday's lease.** The pool is 900, with
  no guarantees and equal weights. Search and mobile are siblings, and billing is in another
  department. Mobile's ceiling is 200, and the rest are 900. On March 1, mobile leases 200, and search
  and billing are each refused 700. On March 2, search is shown 350. Mobile settles for 0, and search
  has 250.

### For the owner to decide
Each follows README.md or NOTES.md, and could hurt a user. The worst is first. Unless it says
otherwise, each starts with README.md's example plan, set on March 1, 2027.

1. **A team can keep the whole surplus for nothing, and its lease can stop a neighbor's share from
   being held.** On March 20, search leases 6,904. Mobile asks for 2,500 and is refused. An open lease
   counts as used, so that request "could never be granted" and holds no share. Yet when search
   settles for 0, mobile has 3,117 available. Search leases 6,904 again at once, and mobile is back to
   its protected 1,296. Had mobile asked for 2,000, its share would have been held, and search could
   only have had 5,083. Renewing daily, search kept mobile's large request waiting until the month
   ended. Should units on open lease count when deciding that a request could never be granted?
2. **One team can fill memory and stop another's protected spends** (rule 1 of NOTES.md). With
   `STET_MEMORY=128M`, search took about 724,000 leases and settled each for 0. After a restart,
   mobile got 507 for one protected unit, as a lease or as a spend with an `Idempotency-Key`. A spend
   with no key worked, and `/healthz` said `ok`. It cleared once the leases were forgotten. Should
   the limits on leases and keys follow from the server's memory?
3. **An overrun that there's no room for is never recorded** (the open question in NOTES.md). On
   March 3, search leases 4,300. Settling for 4,301 gets 409 `over_lease`, though the ticket allows a
   tenth, and the accounts end at 4,300.
4. **One request under a wrong clock ends the month's protection.** On March 3, the clock jumps to
   March 30, billing is refused 99,999, and the clock is put right. Search has 240 protected in place
   of 3,000. Once anything is spent, no route undoes that.
5. **A job that runs past the month's end pays its whole estimate.** Search leases 1,000 at 23:59 on
   March 31. Two minutes later, settling for 10 gets 409 `lease_expired`, and March shows 1,000 used.
   The same rule leaves an overrun unrecorded. Should there be a grace period?
6. **A closed team's key spends a new team's guarantee.** Search is dropped in April, and finance gets
   a team called search in May. The old key spends all of its 3,000.
7. **A retry under another of the team's keys is charged again,** as when keys are rotated during a
   job. Two keys each spend 100 as `Idempotency-Key: j`, and search has used 200. A retry also has to
   have the same bytes: `{"units": 1}` after `{"units":1}` gets 409 `key_reused`, and isn't charged.
   README.md doesn't mention that answer.
8. **Leasing a little low takes a neighbor's held share.** On March 1, search leases all of its 3,700
   and settles for 4,070. Mobile's `available` falls from 3,050 to its protected 2,700.
