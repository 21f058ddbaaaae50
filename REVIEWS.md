# Reviews

## 2027-01-07, of af9d20f

**No bug was found in the program.** README.md promised too much in one place, which is given below.

### What was tried
All of it was on the built server, with its clock shifted.
- About 3,000 generated months of spends, leases, overruns and new plans, with amounts from 0 to over
  10^14 and 233 kills. Usage, sources, caps, ceilings and the room for an overrun were checked against
  README.md. No honest write was refused by the rules on every write.
- Strangers, leads and other teams on the routes; odd bodies, months and idempotency keys; 64
  retries of one lease, and 64 settlements for different costs, from 32 callers at once.
- A lease as it expires and as it's forgotten, 1,000 open ones, and one from a wrong later month.
- The largest plan, with 64-letter names, idle until its 31st day. No call took 0.1 s.
- 1,000,000 idempotency keys on one token. The next got 429, even after a kill, while spends with no
  key and another team's spends worked. New keys worked again the next day.
- 1,000,000 leases that were all forgotten at one midnight. Their memory was free in about 70 s, and
  spends and leases took at most 5 ms meanwhile.
- A second server on the same data, which is refused, and a log that's cut short. That loses the
  writes that were cut, and the server logs that it removed a partial line.

### A promise in README.md that was too strong
It said that what a team is shown stays there for it that day, until someone new asks or an overrun
is charged. Both of these follow its rule 5, so the sentence is at fault and not the program.
- **A team that holds no share can lose what it's shown.** Under the example plan on March 3, search
  is refused 4,301, and mobile is shown 3,133. Search spends 4,300, and mobile has 2,700.
- **So can one that holds a share, when a sibling settles yesterday's lease.** The pool is 900, with
  no guarantees and equal weights. Search and mobile are siblings, and billing is in another
  department. Mobile's ceiling is 200, and the rest are 900. On March 1, mobile leases 200, and search
  and billing are each refused 700. On March 2, search is shown 350. Mobile settles for 0, and search
  has 250.

### For the owner to decide
Each follows README.md or NOTES.md, and could hurt a user. The worst is first. Unless it says
otherwise, each starts with README.md's example plan, set on March 1, 2027.

1. **A team can keep the whole surplus for nothing, and its lease can stop a neighbor's share from
   being held.** On March 20, search leases 6,904. Mobile asks for 2,500 and is refused. An open lease
   counts as used, so that request "could never be granted" and holds no share. Yet when search
   settles for 0, mobile has 3,117 available. Search leases 6,904 again at once, and mobile is back to
   its protected 1,296. Had mobile asked for 2,000, its share would have been held, and search could
   only have had 5,083. Renewing daily, search kept mobile's large request waiting until the month
   ended. Should units on open lease count when deciding that a request could never be granted?
2. **One team can fill memory and stop another's protected spends** (rule 1 of NOTES.md). With
   `STET_MEMORY=128M`, search took about 724,000 leases and settled each for 0. After a restart,
   mobile got 507 for one protected unit, as a lease or as a spend with an `Idempotency-Key`. A spend
   with no key worked, and `/healthz` said `ok`. It cleared once the leases were forgotten. Should
   the limits on leases and keys follow from the server's memory?
3. **An overrun that there's no room for is never recorded** (the open question in NOTES.md). On
   March 3, search leases 4,300. Settling for 4,301 gets 409 `over_lease`, though the ticket allows a
   tenth, and the accounts end at 4,300.
4. **One request under a wrong clock ends the month's protection.** On March 3, the clock jumps to
   March 30, billing is refused 99,999, and the clock is put right. Search has 240 protected in place
   of 3,000. Once anything is spent, no route undoes that.
5. **A job that runs past the month's end pays its whole estimate.** Search leases 1,000 at 23:59 on
   March 31. Two minutes later, settling for 10 gets 409 `lease_expired`, and March shows 1,000 used.
   The same rule leaves an overrun unrecorded. Should there be a grace period?
6. **A closed team's key spends a new team's guarantee.** Search is dropped in April, and finance gets
   a team called search in May. The old key spends all of its 3,000.
7. **A retry under another of the team's keys is charged again,** as when keys are rotated during a
   job. Two keys each spend 100 as `Idempotency-Key: j`, and search has used 200. A retry also has to
   have the same bytes: `{"units": 1}` after `{"units":1}` gets 409 `key_reused`, and isn't charged.
   README.md doesn't mention that answer.
8. **Leasing a little low takes a neighbor's held share.** On March 1, search leases all of its 3,700
   and settles for 4,070. Mobile's `available` falls from 3,050 to its protected 2,700.

## 2027-01-07, of 00ad6e3

**No bug was found.** This looked where the review above didn't.

### What was tried
All of it was on the built server, with its clock shifted.
- About 3,400 generated histories, compared with a separate model that also covers weighted shares
  and `limited_by`. The clock went back and forth over four months, with plans set and canceled for
  any of them, leases, overruns and 4,280 kills. No answer or report differed.
- 360 upgrades partway through a month, from the data of 99f2ac6, 20c868a and 707cb98. Accounts, keys,
  retries and open leases carried over. Going back to 20c868a, which has no leases, is refused.
- The largest plan, with 32 callers leasing and settling across a midnight and a month's end, during
  new plans and restarts. Usage matched the answers exactly. Revising it with 12 later months took
  0.3 s, and 700 callers' refusals delayed another team's spend by at most 32 ms.
- Data files missing, emptied or with a bit flipped, a linked data folder, and a limit on file size.
  Each time, the server kept every grant or refused to start. For a replaced folder, see 13.
- Retries five seconds either side of a key's day, and across a month's end; a repeated request for
  a team's key; and misspelled, repeated and null fields.

### For the owner to decide
These add to the eight above. None breaks a rule in README.md or NOTES.md, but each could hurt a
user. The worst is first. Each starts with README.md's example plan, set on March 1, 2027.

9. **Two waiting jobs can block each other all month, while the surplus goes unused.** On March 1,
   each team spends its whole guarantee, which leaves 1,300. Every day, search asks for 1,100 and
   billing for 400. Each refusal holds a share against the other, so both are still refused on March
   31, and the 1,300 are never spent. Alone, either is granted on March 2. Billing also waits all
   month if search just borrows one unit a day. Should a share build up while its team waits, or
   should waiting requests take turns?
10. **A retry is told that a closed lease is granted, so its job can run uncharged.** On March 3,
    search leases 3,000 as `Idempotency-Key: j`. The job fails, and settles for 0. Mobile spends
    4,000. The job is run again under `j`, and gets the first answer, with `granted` true, though it
    holds nothing. Settling for its real cost of 2,500 gets 409 `already_settled`, and search has
    used 0. Likewise, a lease from 23:59:50 on March 31 that's retried 20 seconds later is granted,
    but has expired. Should such a retry be refused, or README.md say to use a new key for each run?
11. **A team can spend the surplus first, and keep its whole guarantee.** On March 3, search leases
    3,000, spends 1,300, and settles the lease for 0. It has borrowed all 1,300 for good, and still
    has 3,000 protected. Mobile has 2,700 available and billing 3,000, where each would have 4,000
    after the spend alone. An overestimate can do this by accident, and `leased` is 0 afterward.
12. **A clock that's set back reopens a month that's over.** Search spends 100 in March. On April 2,
    it has 4,300 available. The clock goes back to March 31, and search is granted 7,000. Once the
    clock is right, March's report shows 7,100 used in place of 100, and April's shows 0. README.md
    only warns of a clock that jumps forward.
13. **`/healthz` says `ok` while nothing can be saved.** Remove or replace the data folder while the
    server runs. Every spend gets 503, and the log says why, but `/healthz` still said `ok` 75 seconds
    later. If the folder is renamed and a copy is put in its place, a spend in the first second can
    still be granted. It's missing after a restart on the copy.
14. **Only reordering a plan undoes its releases,** while nothing is spent. On March 20, sending it
    with finance before product cuts search's `available` from 6,904 to 3,700.

## The owner's answer to both

Gaps 1, 9, 10, 13 and 14 are covered by rules in README.md now. The rest stay as the program answers
them.
