# Pooled team quotas

This HTTP service divides a company's monthly *pool* of processing units among its departments and
their teams. It lets a busy team use what its neighbors leave idle, without taking the units that
they were promised.

An administrator sets a *plan*, which gives each department and team a *guarantee*, a *ceiling* and
a *weight*. A team's guarantee starts the month *protected*, which means that only that team can
spend it. As the month runs out, its unused part is *released*, first to the team's siblings in the
same department and then to the whole company. A team that needs more than its protected units
*borrows* from this surplus, up to its ceiling. Teams that want it at once share it by weight.

An application asks before it uses any units. If it knows what a job will cost, it *spends* that
much. Otherwise it takes a *lease* on an estimate, and later *settles* the lease for the real cost.

[Try it](#try-it) first. Before you run it for real, read [Operating it](#operating-it).

## Try it

Run these commands in order, in one shell, from the project's folder. First build the server, start
it with an empty data folder, and wait until it's ready.

```sh
stet build
export ADMIN_TOKEN=$(head -c 24 /dev/urandom | base64)
DATA=$(mktemp -d) tmp/main &
SERVER=$!
curl -s --retry 10 --retry-connrefused 127.0.0.1:8080/healthz
```

As the administrator, set this month's plan, and issue a key for the search team's application.

```sh
curl -s -X PUT 127.0.0.1:8080/plans/$(date -u +%Y-%m) -H "Authorization: Bearer $ADMIN_TOKEN" --json '{
  "pool": 10000,
  "release": {"from_day": 8, "sibling_days": 3},
  "departments": [
    {"name": "product", "guarantee": 6000, "ceiling": 9000, "weight": 3, "teams": [
      {"name": "search", "guarantee": 3000, "ceiling": 8000, "weight": 2},
      {"name": "mobile", "guarantee": 2700, "ceiling": 8000}]},
    {"name": "finance", "guarantee": 3000, "ceiling": 5000, "teams": [
      {"name": "billing", "guarantee": 3000, "ceiling": 5000}]}]}'

KEY=$(curl -s 127.0.0.1:8080/teams/search/keys -H "Authorization: Bearer $ADMIN_TOKEN" \
  --json '{"role": "app"}' | sed 's/.*"token":"\([^"]*\)".*/\1/')
```

Spend 2,000 units. The answer says where they came from, and its `outlook` says how many more search
could have now. Your answers will have other dates and ids.

```sh
curl -s 127.0.0.1:8080/teams/search/spend -H "Authorization: Bearer $KEY" \
  -H 'Idempotency-Key: job-1' --json '{"units": 2000}'
```
```json
{"granted":true,"month":"2027-01","units":2000,"from":{"own":2000,"department":0,"company":0},
 "outlook":{"available":1700,"limited_by":{"level":"department","reason":"department_share"}}}
```

Lease 1,400 for a job whose cost isn't known yet. Search has only 1,000 of its own left, so it
borrows the rest.

```sh
LEASE=$(curl -s 127.0.0.1:8080/teams/search/leases -H "Authorization: Bearer $KEY" \
  -H 'Idempotency-Key: job-2' --json '{"units": 1400}')
ID=$(echo "$LEASE" | sed 's/.*"id":"\([^"]*\)".*/\1/')
echo "$LEASE"
```
```json
{"granted":true,"month":"2027-01","units":1400,"from":{"own":1000,"department":300,"company":100},
 "outlook":{"available":300,"limited_by":{"level":"department","reason":"department_share"}},
 "id":"27bfd481dac7c3e197a3e7cb17e6dd9f","expires_at":"2027-01-09T09:00:00Z"}
```

Suppose that the job cost 1,100. Settle the lease for that, and the other 300 go back.

```sh
curl -s 127.0.0.1:8080/teams/search/leases/$ID/settle -H "Authorization: Bearer $KEY" \
  --json '{"units": 1100}'
```
```json
{"units":1100,"returned":300,"from":{"own":1000,"department":100,"company":0}}
```

Last, look at the team's account, and stop the server.

```sh
curl -s 127.0.0.1:8080/teams/search -H "Authorization: Bearer $KEY"
kill $SERVER
```
```json
{"month":"2027-01","department":"product",
 "team":{"name":"search","guarantee":3000,"ceiling":8000,"weight":2,"used":3100,
  "own":{"used":3000,"protected":0,"released":0},"borrowed":{"department":100,"company":0}},
 "outlook":{"available":600,"limited_by":{"level":"department","reason":"department_share"}},
 "leased":0}
```

## Spending

A request is granted whole or not at all, and a spend is final. **A refusal is also a 200, so check
`granted`.**

Send an `Idempotency-Key`, and a retry within a day of a grant gets that same grant and isn't
charged again. **Retry with the same token,** since a request under another of the team's keys
counts as a new one.

Only a grant uses up an `Idempotency-Key`. A refused request that's sent again is decided afresh, so
a waiting job can keep one key until it's granted. Once it's used up, a request under it with
another path or body gets 409 `key_reused`, and isn't charged. Even the spaces in the body have to
match.

## Leases

A lease is decided, answered and retried as a spend is, for as long as it's open. Until they're
returned, its units count as spent in every report, and in every rule but rule 6 of
[How units move](#how-units-move). A team's report for this month has the total of its open leases
as `leased`.

**Settle before `expires_at`,** which is 48 hours after the grant, or the end of its month if that's
sooner. From then on the lease stays charged in full. The cost may be 0. Settling again for the same
cost gets the first answer, under any of the team's `app` keys, and needs no `Idempotency-Key`. A
day after `expires_at`, the lease is forgotten, and gets 404.

**Each run of a job needs a new `Idempotency-Key`.** A retry gets a lease's grant only until that
lease is settled or expires. From then on, while its key lasts, it gets `lease_closed`, and changes
nothing.

**A cost may be up to a tenth more than the lease,** rounded down. The answer then has an `overrun`,
and its `from` covers the whole cost. Had the job above cost 1,500, the answer would have been:

```json
{"units":1500,"returned":0,"overrun":100,"from":{"own":1000,"department":300,"company":200}}
```

The work is already done, so shares that are held for other teams (rule 5) don't stop an overrun,
and it can take units that they were shown as `available`. But it never passes a ceiling, or takes
what's protected for another team or still on offer in another department. If it would have to, it
gets `over_lease`, and the lease stays open. Settle for less, since there's always room for the
lease's own units. The accounts then miss the rest of what the job used.

**A team can keep units from its neighbors** with leases that it later settles for nothing. It pays
nothing for that, and can lease them again. To find out who is, look at each team's `leased`.

**What a team borrows while its guarantee is leased stays borrowed.** If it leases its guarantee,
spends the surplus and then settles the lease for 0, it has its guarantee back, and the surplus
stays spent. An estimate that's too high can do that by accident.

| 409 | Meaning |
|-|-|
| `lease_closed` | The lease that this request was granted has since been settled, or has expired |
| `too_many_leases` | The team already has 1,000 open leases, or 1,000,000 that are still kept, open or closed |
| `over_lease` | The cost is more than a tenth above the lease, or there's no room for its overrun. The lease stays open |
| `already_settled` | The lease was settled for another cost |
| `lease_expired` | The lease wasn't settled in time |
| `month_not_begun` | The lease was granted while the clock was wrongly in a later month |

## How units move

Each month starts afresh, and days begin at midnight UTC.

1. **A guarantee starts out protected,** so that only its team can spend it. What a department
   hasn't given to a team is its *reserve*, which any of its teams can borrow. What the pool hasn't
   given to a department is the company's surplus.
2. **From `from_day`, unused guarantees are released.** Each day, what's protected is capped at
   `guarantee × days left ÷ steps`, rounded up. The days left include today, and `steps` is the days
   in the month, less `from_day`, plus 2. Reserves are released in the same way.
3. **Released units are offered within the department** for `sibling_days`. Whatever is left of them
   then joins the company's surplus.
4. **A spend draws on** the team's protected units, then the department's released units (oldest
   first) and reserve, and then the company's surplus.
5. **Each day's surplus is shared by weight,** among departments and then among their teams. A share
   is held for a team that asked for more than its protected units today or yesterday, even if it
   was refused, and for every team on its first day of the month. A borrower has to leave each of
   those enough to catch up with it that day, weight for weight, as far as their ceilings allow. It
   can have all the rest.
6. **A request that could never be granted holds no share.** That's one whose units, added to what's
   already used at that level, would pass the team's ceiling, its department's ceiling or the pool.
   Units on open leases don't count as used here, whoever has them, but expired leases and settled
   costs do. Such a request neither ends nor lengthens an earlier hold.
7. **A lease's cost is paid from** its own units, then whatever is now protected for the team, and
   then what it took from the department's released units, from the reserve and from the company.
   Whatever is still unpaid is borrowed from those three in the same order, without regard to held
   shares, and counts against the shares of the day of the settlement.
8. **The rest goes back where it came from.** Own units are protected again, and the reserve's
   rejoin it. After a midnight, each is refilled no higher than today's cap, and what doesn't fit is
   released today. Even on the same day, a team never gets more protected than if it had been idle.
   Released units go back on offer, but whatever the department would then have on offer beyond its
   last `sibling_days` of releases passes to the company. Borrowed units that come back on the day
   of their grant no longer count against that day's shares. Settling starts and ends no hold.
9. **Teams that are stuck don't block each other.** A team *waits* from a refusal that holds a
   share, until a spend or a lease grants it borrowed units, or its hold ends. Settling starts and
   ends no wait. After waiting through two midnights, it's *stuck*. A stuck team's requests and
   `outlook` are worked out as if no other stuck team held a share, in its department or elsewhere.
   So whichever asks first is served, and the other's `available` may fall. Every other share holds
   as usual, and a stuck team's still holds against teams that aren't stuck.

**A team that works late in the month has to borrow.** By then most of its guarantee has been
released, and it competes for those units like anyone else.

**Waiting doesn't make a share grow.** Beside a team that keeps borrowing, a request that's larger
than its share can still wait all month. Ask for less at a time if you can.

`limited_by` names what stops a team from having more than `available`:

| `level` | `reason` | Meaning |
|-|-|-|
| `team` | `team_ceiling` | The team would pass its ceiling |
| `department` | `department_share` | The rest is held for its siblings |
| `department` | `department_ceiling` | The department would pass its ceiling, counting what's protected in it |
| `company` | `company_share` | The rest is held for other departments |
| `company` | `company_pool` | The rest of the pool is spent, protected, or on offer in another department |

## Plans

A plan has up to 100 departments of up to 100 teams, and up to 10^15 units. A team's name is unique
in the company. Weights run from 1, the default, to 1,000. `release` defaults to the values in the
example above.

A plan that the month's accounts already follow (the same terms, with defaults filled in, and its
departments and teams in any order) changes no account and no held share. It's shown as it was sent.

While nothing is spent or leased in a month, its plan can be replaced freely. Otherwise, a new plan
can add teams and departments, raise guarantees, and change weights, ceilings and the pool. It gets
409 if it takes back a guarantee (`guarantee_cut`), changes `release` (`schedule_changed`), or
doesn't fit what's already spent or set aside (`ceiling_too_low`, `pool_too_small`).

A later month already has accounts if the clock was once wrongly in it. When setting or canceling a
plan changes which one is in force then, those accounts take it too. If nothing was spent in them,
they start afresh from that month's first day. Otherwise the rules above apply, and if they refuse
it, the call gets their 409 and changes nothing.

## API

| Route | Who | What it does |
|-|-|-|
| `PUT /plans/:month` | administrator | Sets the plan from this month or a later one, such as `2027-03` |
| `GET /plans/:month` | administrator | Shows the plan in force then. A plan lasts until the next one |
| `DELETE /plans/:month` | administrator | Cancels a plan whose month hasn't begun |
| `POST /teams/:team/keys` | administrator | Issues a key with the `role` `app` or `lead`, and shows its token once |
| `GET /teams/:team/keys` | administrator | Lists a team's keys |
| `DELETE /teams/:team/keys/:id` | administrator | Revokes a key |
| `POST /teams/:team/spend` | the team's `app` keys | Asks for `units`, and charges them if they're granted |
| `POST /teams/:team/leases` | the team's `app` keys | Asks for `units` as a lease |
| `POST /teams/:team/leases/:id/settle` | the team's `app` keys | Closes a lease at a cost of `units`, and returns the rest or charges the overrun |
| `GET /teams/:team/leases` | the team's keys, administrator | Lists the open leases, oldest first |
| `GET /teams/:team` | the team's keys, administrator | Shows what it owns, what it has borrowed and what holds it back |
| `GET /company` | administrator | Shows the accounts of every department and team |
| `GET /healthz` | anyone | Says whether the server is ready, and was able to save the last change that it tried to |

Both reports take `?month=2027-02` for an earlier month. Errors look like
`{"error":"month_over","message":"That month is over."}`.

## Operating it

The server listens on `HOST` and `PORT` (127.0.0.1:8080), and keeps its data in the folder `DATA`
(./data). The administrator signs in with `ADMIN_TOKEN`.

**A team is its name.** When you close a team, revoke its keys, and don't reuse its name. Otherwise
the old keys could spend the new team's guarantee, and the new team could read the old one's months.

**Keep the server's clock right,** since it trusts one that jumps forward. One spend on a wrong
date, even a refused one, saves the releases up to that date, and setting the clock back doesn't
undo them, so teams lose their protection early. What's granted in a later month stays charged to
that month, and limits the plans that it can take. A jump can also expire idempotency keys early, so
that a retry is charged again, and leases, so that they stay charged in full. A clock that's set
back reopens a month that's over, so teams can spend in it again, and its report changes.

**Stop the server before you move its data.** If the folder is moved, replaced or removed while it
runs, changes get 503, and one from the first second may be granted and then lost. Once a change has
failed because the data can't be written, `/healthz` gets 503, until one is saved again or the
server restarts. Refusals and bad requests never cause that.

**Allow memory for idempotency keys.** Grants that have one are kept in memory for a day, which
takes about 400 MB for each million. One token can have 1,000,000 of them, and gets 429 after that.
If they fill memory, busy applications get 507, even for protected units. Refusals aren't kept, and
don't count.

**Every lease is kept in memory until it's forgotten,** so for up to three days, even if it's
settled at once. That takes about 170 MB for each million, besides their idempotency keys, and 500
bytes more for each that isn't settled. A team that has a million gets no more until some are
forgotten, but can still spend and settle. Any team can get there without using any units, so allow
that much memory for each one that might. If memory fills, other teams may get 507, even for
protected units, though settling has a small reserve to draw on.

## How it's checked

A proof covers every input, apart from calls that panic, while a test covers the cases that it
tries. The rule numbers below are those of [How units move](#how-units-move). These two commands run
the proofs and the tests:

    stet prove --thorough
    stet test --thorough --scripts

### Proved

These hold for every plan in the *ledger*, which is the code that keeps a month's accounts.
- Every unit of the pool is in exactly one place, and no team or department passes its ceiling. A
  department's usage is the sum of its teams'.
- A team can always spend what's protected for it. It's charged exactly what it's granted, from the
  sources in the order of rule 4.
- Spending or settling leaves every other team's account, and every other department's, as it was.
- Guarantees and reserves are released on schedule, and no faster. Released units never go
  straight to the company, and a department passes on only what it has beyond its last
  `sibling_days` of releases.
- In a split of the surplus, a borrower can have the most that leaves the others enough to catch up.
- A request that could never be granted changes nothing. Any other request to borrow is recorded
  as asking for a share.
- Requests and midnights start and end waits as rule 9 says, and settling does neither. If shares
  are only held for stuck teams, nothing but a ceiling or the pool limits a stuck team.
- Settling changes usage by exactly the cost less the lease. It pays in the order of rule 7, and
  returns the rest to the places in rule 8. There's always room for the lease's own units, and for
  an overrun until it reaches a ceiling or units that are set aside for others.
- The accounts take an accepted plan's terms, and nothing changes if they already have them. A new
  plan starts an unspent month with every guarantee whole. Once spending has begun, it changes
  nobody's usage, lowers no team's protection, and hands the company nothing that a department had.
- If `limited_by` names a ceiling or the pool, that limit is really reached.

These hold for the functions behind the routes, given who has signed in.
- Only the administrator changes plans or keys, and nobody changes the plan or accounts of a month
  that's over by the server's clock.
- Only a team's applications spend, lease or settle in its name, and the ledger is only asked to
  charge that team.
- A lease is settled at most once, before it expires, and for no more than a tenth above its units.
  A settlement that's refused or repeated changes nothing.
- Anyone but the team and the administrator who asks for its report or its leases gets a refusal
  that doesn't depend on what's stored. Apart from its `outlook`, a report uses no other team's
  account.

### Checked on every write

A write that breaks one of these saves nothing, whichever route made it. The administrator may still
start a month afresh while nothing is spent.
- Protected units and reserves fall only by what their owners spend and what the schedule releases,
  though a reserve may become its teams' guarantees. What a lease returns is protected again, as far
  as that day's cap.
- A department keeps its released units for `sibling_days`, apart from what rule 8 passes on.
- The accounts add up to the pool, are saved as of the right day, and keep to the plan that's shown.
  Only the administrator changes a later month's.
- Only a team's own applications add to its usage. A lease is charged in full, and settling it
  changes only its team's usage, by exactly the cost less the lease.

### Only tested

Generated months are compared with a model that tracks every unit, both on the ledger and through
the server. Other tests run the server through crashes, bad disks and simultaneous requests.
- The routes pass on the real caller, save what the ledger decided and show it correctly. Signing
  in, the calendar, and loading and storing a ledger all work.
- Grants, settlements, holds and waits survive crashes and retries, and only a grant uses up an
  idempotency key. Refusals don't fill memory, and `/healthz` follows whether changes can be
  written.
- Shares go to the right teams, for the right days, and count the right borrowing against each team
  and department. Released units can be borrowed, open leases are added up correctly for rule 6, and
  a stuck team gets the right amount when other shares are held too.
- `limited_by` chooses correctly among the limits.
- Once every team has asked to borrow, what each is shown as `available` stays there that day, give
  or take a tie, if no two are stuck. Otherwise only its protected units are sure to stay. The rest
  can fall if it holds no share, someone new asks, a stuck team is served, a lease is settled or the
  plan changes.
- The right plans are accepted, and reach the right later months. A new plan gives each added team
  an account and leaves waits alone, and the accounts keep its terms from then on.
- Leases expire, are listed, are limited and are removed as described. One is only answered as
  granted while it's open, and can then be settled for any allowed cost that there's room for.
- No reply tells an outsider the other teams' names, what a team has spent or leased of its
  guarantee that day, or what it borrowed in an earlier month. A team's `leased` and its list have
  only its own leases. An `outlook` does reflect what others have released and borrowed this month,
  and whether their requests hold shares, which depends on what their department and the company
  have used.
- Nothing overflows at the largest amounts, and the checks on every write allow honest writes.

The limit on idempotency keys, what leases cost in memory, and settling once it's full were only
tried by hand.

`stet test` tries the limit on kept leases with a small number. Reaching 1,000,000 through the built
server takes a few minutes, so that has a script of its own:

    stet build
    DATA=$(mktemp -d) PROGRAM=tmp/main PORT=8391 URL=http://127.0.0.1:8391 stet run slow/kept_leases.stet
