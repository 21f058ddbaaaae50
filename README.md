# Pooled team quotas

An HTTP service that divides a company's monthly pool of processing units among departments and
their teams. Teams borrow their neighbors' idle allowance, while each team's guarantee is protected
and released gradually as the month runs out. Applications ask before they spend, or lease an
estimate and then pay what the job cost.

## Run it

    stet build
    export ADMIN_TOKEN=$(head -c 24 /dev/urandom | base64)
    tmp/main &

It listens on `HOST` and `PORT` (127.0.0.1:8080), and keeps its data in the folder `DATA` (./data).
Set this month's plan, issue a key for a team's application, spend, and look at the account:

    curl -X PUT 127.0.0.1:8080/plans/$(date -u +%Y-%m) -H "Authorization: Bearer $ADMIN_TOKEN" --json '{
      "pool": 10000,
      "release": {"from_day": 8, "sibling_days": 3},
      "departments": [
        {"name": "product", "guarantee": 6000, "ceiling": 9000, "weight": 3, "teams": [
          {"name": "search", "guarantee": 3000, "ceiling": 8000, "weight": 2},
          {"name": "mobile", "guarantee": 2700, "ceiling": 8000}]},
        {"name": "finance", "guarantee": 3000, "ceiling": 5000, "teams": [
          {"name": "billing", "guarantee": 3000, "ceiling": 5000}]}]}'

    KEY=$(curl -s 127.0.0.1:8080/teams/search/keys -H "Authorization: Bearer $ADMIN_TOKEN" \
      --json '{"role": "app"}' | sed 's/.*"token":"\([^"]*\)".*/\1/')

    curl 127.0.0.1:8080/teams/search/spend -H "Authorization: Bearer $KEY" \
      -H 'Idempotency-Key: job-1' --json '{"units": 3400}'

    curl 127.0.0.1:8080/teams/search -H "Authorization: Bearer $KEY"

The spend is answered with:

    {"granted":true,"month":"2027-01","units":3400,"from":{"own":3000,"department":300,"company":100},
     "outlook":{"available":300,"limited_by":{"level":"department","reason":"department_share"}}}

**A refusal is also a 200, so check `granted`.** A request is granted whole or not at all. Send an
`Idempotency-Key`, and a retry within a day of a grant gets that same grant and isn't charged again.
**Retry with the same token,** since a request under another of the team's keys counts as a new one.
Only a grant uses up an `Idempotency-Key`. A refused request that's sent again is decided afresh, so
a waiting job can keep one key until it's granted. Once it's used up, a request under it with another
path or body gets 409 `key_reused`, and isn't charged. Even the spaces in the body have to match.

Grants that have an `Idempotency-Key` are kept in memory for that day, which takes about 400 MB for
each million. One token can have 1,000,000 of them, and gets 429 after that. If they fill memory,
busy applications get 507, even for protected units. Refusals aren't kept, and don't count.

**A team is its name.** When you close a team, revoke its keys, and don't reuse its name. Otherwise
the old keys could spend the new team's guarantee, and the new team could read the old one's months.

**Keep the server's clock right,** since it trusts one that jumps forward. One spend on a wrong
date, even a refused one, saves the releases up to that date, and setting the clock back doesn't
undo them, so teams lose their protection early. What's granted in a later month stays charged to
that month, and limits the plans that it can take. A jump can also expire idempotency keys early, so
that a retry is charged again, and leases, so that they stay charged in full. A clock that's set
back reopens a month that's over, so teams can spend in it again, and its report changes.

**Stop the server before you move its data.** If the folder is moved, replaced or removed while it
runs, changes get 503, and one from the first second may be granted and then lost. Once a change has
failed because the data can't be written, `/healthz` gets 503, until one is saved again or the server
restarts. Refusals and bad requests never cause that.

## Leases

A spend is final. If a job's cost isn't known yet, lease an estimate in its place. That's decided,
answered and retried as a spend is, for as long as it's open:

    curl 127.0.0.1:8080/teams/search/leases -H "Authorization: Bearer $KEY" \
      -H 'Idempotency-Key: job-2' --json '{"units": 3400}'

    {"granted":true,"month":"2027-01","units":3400,"from":{"own":3000,"department":300,"company":100},
     "outlook":{"available":300,"limited_by":{"level":"department","reason":"department_share"}},
     "id":"27bfd481dac7c3e197a3e7cb17e6dd9f","expires_at":"2027-01-08T09:00:00Z"}

Run the job, and then settle that `id` for the real cost, which may be 0:

    curl 127.0.0.1:8080/teams/search/leases/$ID/settle -H "Authorization: Bearer $KEY" \
      --json '{"units": 3100}'

    {"units":3100,"returned":300,"from":{"own":3000,"department":100,"company":0}}

Until they're returned, a lease's units count as spent in every report, and in every rule but rule 6
below. A team's report for this month has the total of its open leases as `leased`.

**A cost may be up to a tenth more than the lease,** rounded down. The answer then has an `overrun`,
and its `from` covers the whole cost. Had that job cost 3,700, it would be:

    {"units":3700,"returned":0,"overrun":300,"from":{"own":3000,"department":300,"company":400}}

The work is already done, so shares that are held for other teams don't stop an overrun, and it can
take units that they were shown as `available`. But it never passes a ceiling, or takes what's
protected for another team or still on offer in another department. If it would have to, it gets
`over_lease`, and the lease stays open. Settle for less, since there's always room for the lease's
own units.

**Settle before `expires_at`,** which is 48 hours after the grant, or the end of its month if that's
sooner. From then on the lease stays charged in full. Settling again for the same cost gets the
first answer, under any of the team's `app` keys, and needs no `Idempotency-Key`. A day after
`expires_at`, the lease is forgotten, and gets 404.

**Each run of a job needs a new `Idempotency-Key`.** A retry gets a lease's grant only until that
lease is settled or expires. From then on, while its key lasts, it gets `lease_closed`, and changes
nothing.

| 409 | Meaning |
|-|-|
| `lease_closed` | The lease that this request was granted has since been settled, or has expired |
| `too_many_leases` | The team already has 1,000 open leases, or 1,000,000 that are still kept, open or closed |
| `over_lease` | The cost is more than a tenth above the lease, or there's no room for its overrun. The lease stays open |
| `already_settled` | The lease was settled for another cost |
| `lease_expired` | The lease wasn't settled in time |
| `month_not_begun` | The lease was granted while the clock was wrongly in a later month |

**Every lease is kept in memory until it's forgotten,** so for up to three days, even if it's settled
at once. That takes about 170 MB for each million, besides their idempotency keys, and 500 bytes
more for each that isn't settled. A team that has a million gets no more until some are forgotten,
but can still spend and settle. Any team can get there without using any units, so allow that much
memory for each one that might. If memory fills, other teams may get 507, even for protected units,
though settling has a small reserve to draw on.

**A team can keep units from its neighbors** with leases that it later settles for nothing. It pays
nothing for that, and can lease them again. To find out who is, look at each team's `leased`.

**What a team borrows while its guarantee is leased stays borrowed.** If it leases its guarantee,
spends the surplus and then settles the lease for 0, it has its guarantee back, and the surplus stays
spent. An estimate that's too high can do that by accident.

## API

| Route | Who | What it does |
|-|-|-|
| `PUT /plans/:month` | administrator | Sets the plan from this month or a later one, such as `2027-03` |
| `GET /plans/:month` | administrator | Shows the plan in force then. A plan lasts until the next one |
| `DELETE /plans/:month` | administrator | Cancels a plan whose month hasn't begun |
| `POST /teams/:team/keys` | administrator | Issues a key with the `role` `app` or `lead`, and shows its token once |
| `GET /teams/:team/keys` | administrator | Lists a team's keys |
| `DELETE /teams/:team/keys/:id` | administrator | Revokes a key |
| `POST /teams/:team/spend` | the team's `app` keys | Asks for `units`, and charges them if they're granted |
| `POST /teams/:team/leases` | the team's `app` keys | Asks for `units` as a lease |
| `POST /teams/:team/leases/:id/settle` | the team's `app` keys | Closes a lease at a cost of `units`, and returns the rest or charges the overrun |
| `GET /teams/:team/leases` | the team's keys, administrator | Lists the open leases, oldest first |
| `GET /teams/:team` | the team's keys, administrator | Shows what it owns, what it has borrowed and what holds it back |
| `GET /company` | administrator | Shows the accounts of every department and team |
| `GET /healthz` | anyone | Says whether the server is ready, and was able to save the last change that it tried to |

Both reports take `?month=2027-02` for an earlier month. Errors look like
`{"error":"month_over","message":"That month is over."}`.

A plan has up to 100 departments of up to 100 teams, and up to 10^15 units. A team's name is unique
in the company. Weights run from 1, the default, to 1,000. `release` defaults to the values above.

## How units move

Each month starts afresh, and days begin at midnight UTC.

1. **A guarantee starts out protected,** so that only its team can spend it. What a department
   hasn't given to a team is its *reserve*, which any of its teams can borrow. What the pool hasn't
   given to a department is the company's surplus.
2. **From `from_day`, unused guarantees are released.** Each day, what's protected is capped at
   `guarantee × days left ÷ steps`, rounded up. The days left include today, and `steps` is the days
   in the month, less `from_day`, plus 2. Reserves are released in the same way.
3. **Released units are offered within the department** for `sibling_days`. Whatever is left of them
   then joins the company's surplus.
4. **A spend draws on** the team's protected units, then the department's released units (oldest
   first) and reserve, and then the company's surplus.
5. **Each day's surplus is shared by weight,** among departments and then among their teams. A share
   is held for a team that asked for more than its protected units today or yesterday, even if it
   was refused, and for every team on its first day of the month. A borrower has to leave each of
   those enough to catch up with it that day, weight for weight, as far as their ceilings allow. It
   can have all the rest.
6. **A request that could never be granted holds no share.** That's one whose units, added to what's
   already used at that level, would pass the team's ceiling, its department's ceiling or the pool.
   Units on open leases don't count as used here, whoever has them, but expired leases and settled
   costs do. Such a request neither ends nor lengthens an earlier hold.
7. **A lease's cost is paid from** its own units, then whatever is now protected for the team, and
   then what it took from the department's released units, from the reserve and from the company.
   Whatever is still unpaid is borrowed from those three in the same order, without regard to held
   shares, and counts against the shares of the day of the settlement.
8. **The rest goes back where it came from.** Own units are protected again, and the reserve's rejoin
   it. After a midnight, each is refilled no higher than today's cap, and what doesn't fit is
   released today. Even on the same day, a team never gets more protected than if it had been idle.
   Released units go back on offer, but whatever the department would then have on offer beyond its
   last `sibling_days` of releases passes to the company. Borrowed units that come back on the day
   of their grant no longer count against that day's shares. Settling starts and ends no hold.
9. **Teams that are stuck don't block each other.** A team *waits* from a refusal that holds a share,
   until a spend or a lease grants it borrowed units, or its hold ends. Settling starts and ends no
   wait. After waiting through two midnights, it's *stuck*. A stuck team's requests and `outlook` are
   worked out as if no other stuck team held a share, in its department or elsewhere. So whichever
   asks first is served, and the other's `available` may fall. Every other share holds as usual, and
   a stuck team's still holds against teams that aren't stuck.

**Waiting doesn't make a share grow.** Beside a team that keeps borrowing, a request that's larger
than its share can still wait all month. Ask for less at a time if you can.

`limited_by` names what stops a team from having more than `available`:

| `level` | `reason` | Meaning |
|-|-|-|
| `team` | `team_ceiling` | The team would pass its ceiling |
| `department` | `department_share` | The rest is held for its siblings |
| `department` | `department_ceiling` | The department would pass its ceiling, counting what's protected in it |
| `company` | `company_share` | The rest is held for other departments |
| `company` | `company_pool` | The rest of the pool is spent, protected, or on offer in another department |

A plan that the month's accounts already follow (the same terms, with defaults filled in, and its
departments and teams in any order) changes no account and no held share. It's shown as it was sent.

While nothing is spent or leased in a month, its plan can be replaced freely. Otherwise, a new plan
can add teams and departments, raise guarantees, and change weights, ceilings and the pool. It gets
409 if it takes back a guarantee (`guarantee_cut`), changes `release` (`schedule_changed`), or
doesn't fit what's already spent or set aside (`ceiling_too_low`, `pool_too_small`).

A later month already has accounts if the clock was once wrongly in it. When setting or canceling a
plan changes which one is in force then, those accounts take it too. If nothing was spent in them,
they start afresh from that month's first day. Otherwise the rules above apply, and if they refuse
it, the call gets their 409 and changes nothing.

## How it's checked

**Proved** of the *ledger*, which is the code that keeps a month's accounts. These hold for every
plan, in calls that don't panic. That the routes save what the ledger decided, and show it correctly
in their replies, is only tested.
- A team can always spend what's protected for it, and is charged exactly what it's granted. It
  draws on its own units, then its department's released units and reserve, and only then the
  company's.
- Spending or settling leaves every other team's account, and every other department's, as it was.
- Settling changes a team's usage by exactly the cost less the lease, pays the cost in the order of
  rule 7, and starts or ends no hold. What's newly borrowed counts against the team's share of that
  day. That it also counts against the department's is only tested.
- There's always room for a cost that's no more than its lease. There's room for an overrun until it
  has used up the team's protected units, its department's spare ones and the company's surplus, or
  reaches a ceiling. A department's ceiling counts what's protected for its other teams.
- A team's own units that come back are protected again, up to today's cap. For a lease from the
  same day, that's the cap as of midnight, plus any guarantee that a plan has given the team since.
- Returned own and reserve units that don't fit go on offer in the department, as released today.
  The company gets back what it lent, and otherwise only what the department has on offer beyond its
  last `sibling_days` of releases.
- As days pass, no team's protection and no department's reserve falls faster than the schedule
  says, and all that's due is released. The schedule leaves enough for a team that spends at an even
  pace.
- Released units never go straight to the company. However many days pass, a department passes on
  only what it has beyond its last `sibling_days` of releases, and a spend passes on nothing.
- A plan changes nothing if the accounts already have its terms, in any order. That they keep their
  plan's terms through spends, settlements and passing days is only tested.
- A first plan, or a different one while nothing has been spent, starts with every guarantee whole.
- Once spending has begun, a new plan changes nobody's usage, lowers no team's protection, and hands
  the company nothing that a department held.
- The accounts take an accepted plan's guarantees, ceilings and weights. That a team gets an account
  if it's added after spending has begun is only tested.
- A department's usage is the sum of its teams', in the ledger and in the company's report.
- Every unit of the pool is in exactly one place, and no team or department passes its ceiling.
- When a surplus is split, a borrower can have the most that leaves the others enough to catch up
  with it. That's at least its weighted share, unless another has already had more than its own.
  Shares start afresh each day. Who takes part in a split, and what each is counted as having had,
  is only tested.
- A request that's past a ceiling or the pool (rule 6) changes nothing. Any other request for more
  than a team's protected units is recorded as asking for a share. That the share is then kept for
  it, until the end of tomorrow, is only tested. So is adding up the open leases for that rule.
- A refusal that holds a share starts a wait, and a grant of borrowed units ends it. No other request
  or settlement does either. At a midnight, a team's wait ends if its hold does, and otherwise it's
  stuck from the second. That a new plan leaves a wait alone, once spending has begun, is only tested.
- If shares are only held for stuck teams, nothing but a ceiling or the pool limits a stuck team. How
  much it gets when other shares are held too is only tested. However long a team has waited, it can
  only borrow its own department's spare units and the company's surplus.
- If `limited_by` names a ceiling or the pool, that limit is really reached, and a team's own
  ceiling is named whenever it is. The choice among the others is only tested.

**Proved** of the routes, given who has signed in:
- Only the administrator changes plans or keys. Nobody changes the plan or accounts of a month
  that's over by the server's clock.
- Only a team's applications add or settle its leases. A lease is settled at most once, before its
  `expires_at` and for no more than a tenth above its units. It's kept until a day after
  `expires_at`.
- Only a team's applications can spend, lease or settle in its name, and the ledger is only asked to
  charge that team. A settlement that's refused or repeated changes nothing.
- `GET /teams/:team` and its list of leases give anyone but the team and the administrator a refusal
  that doesn't depend on what's stored. Apart from its `outlook`, a team's report depends on no other
  team's account. That `leased` and the list have only its own leases is only tested.

The last two are about the functions that those handlers call. That a handler passes on the real
caller is only tested.

**Checked on every write,** from any route. A write that breaks one of these saves nothing:
- A team's protected units, and a department's reserve, fall only by what their owners spend and
  what the schedule releases by that day. A reserve may also become its teams' guarantees. What a
  lease returns to either is protected again, as far as that day's cap.
- A department keeps every unit that hasn't been on offer there for `sibling_days`, apart from those
  that a lease returns to the company under rule 8 above.
- The accounts are saved as of today, or as of the day they had reached if the clock was set back.
  Only the administrator changes a later month's.
- A month's accounts, if they had the terms of the plan that's shown for it, still do.
- The stored accounts add up to the pool, and only a team's own applications add to its usage.
- A lease is charged in full. Usage falls only in the write that settles one, by what that returns.
  If that write has an overrun, it adds just that much to the team's usage, and none to another's.

The administrator may start a month afresh while nothing is spent, which the first two allow.

**Only tested:**
- The whole split by weight, that released units can be borrowed, and which plans are accepted.
  Generated months, with late starts, new plans and leases, are compared with a model that tracks
  every unit, both on the ledger and through the server.
- That once every team has asked to borrow, what each is shown as `available` stays there while the
  others spend that day, give or take a tie, if no two teams are stuck. Otherwise only its protected
  units are sure to stay. The rest can fall if it holds no share, someone new asks, a stuck team is
  served, a lease is settled or the plan changes.
- That nothing overflows at the largest amounts, and that the checks above allow honest writes.
- That `/healthz` follows whether changes can be written.
- The calendar, signing in, and loading and storing a ledger.
- That grants, settlements, overruns, held shares and waits survive crashes, retries and
  simultaneous requests.
- That the route settles an open lease for any cost that's allowed and that there's room for.
- That a lease is only answered as granted while it's open.
- When leases expire, which are listed, how many a team may have, and that old ones are removed.
- That only a grant uses up an idempotency key, and that refusals don't fill memory.
- Which later months a new or canceled plan reaches, and which of them start afresh.
- That no reply tells an outsider the other teams' names, what a team has spent or leased of its
  guarantee that day, or what it borrowed in an earlier month. An `outlook` does reflect what other
  teams have released and borrowed this month, and whether their requests hold shares, which depends
  on what their department and the company have used, apart from open leases.

The limit on idempotency keys, what leases cost in memory, and settling once it's full were only
tried by hand.

`stet test` tries the limit on kept leases with a small number. Reaching 1,000,000 through the built
server takes a few minutes, so that has a script of its own:

    stet build
    DATA=$(mktemp -d) PROGRAM=tmp/main PORT=8391 URL=http://127.0.0.1:8391 stet run slow/kept_leases.stet
