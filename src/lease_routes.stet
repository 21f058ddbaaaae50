// The routes that grant, list and settle leases, and the job that forgets them.
import codec
import error
import json { Json }
import time { Timestamp }
import server/http { Request, Response, SignedIn }
import server/jobs
import server/saved_state { Tx }
import server/verbs { Verbs }
import ./access
import ./granting { Amount, Decision, Wanted }
import ./lease { expiry_for, Lease, Refusal }
import ./ledger { Ledger }
import ./plan { Name, Units }
import ./reports { LeaseView, SourcesView }
import ./saving
import ./state { database, LeaseKey, month_of, State }
import ./team { Sources }

pub fn add_routes(edit router: http.Router<Text>) {
  router.write("POST /teams/:team/leases", lease_units)
  router.read("GET /teams/:team/leases", list_leases)
  router.write("POST /teams/:team/leases/:id/settle", settle)
  router.background(
    () => jobs.when_due(database, state => state.leases.times(it => it.forgotten), forget)
  )
}

fn lease_units(caller: SignedIn<Text>, request: Request, team: Name, wanted: Wanted) -> Response {
  response = granting.answer(request, caller, (state, tx) => {
    decide_lease(edit state, edit tx, team, wanted.units)
  })

  // The store repeats a grant for as long as its key lasts, whatever has become of the lease.
  if granting.lease_id_in(response) is some(id) {
    is_closed = database.state().leases.get((team, id))?.is_closed(Clock.now()) else true
    if is_closed { fail Refusal.lease_closed.as_error() }
  }

  response
}

fn decide_lease(edit state: State, edit tx: Tx, team: Str, units: Amount) -> Decision {
  claim if succeeds {
    (old state).keys.row(tx.user_id) is some(key) and key.team == team and key.role is :app
  }

  claim state.differs_only_in(old state, month_of(tx.now))
  claim before Ledger.spend(ledger, seat, charged, _) {
    ledger.has(seat) and ledger.team(seat).plan.name == team and charged == units
  }

  var (ledger, seat) = granting.find_account(state, tx, team)
  state.check_lease_limits(team, tx.now)

  (decision, granted) = granting.decide(edit state, edit ledger, seat, units, tx.now)
  grant = granted else return decision

  (id, expires_at) = (codec.hex(Random.bytes(16)), expiry_for(tx.now))
  lease = Lease { month: decision.month, grant, expires_at, order: tx.new_id() }
  state.leases.insert((team, id), lease)
  Decision { ..decision, id, expires_at: Timestamp.of(expires_at) }
}

pub data LeaseList is Json { leases: List<LeaseView> }

fn list_leases(caller: SignedIn<Text>, request: Request, team: Name) -> LeaseList {
  now = Clock.now()
  database.read(request, state => lease_list(state, caller, team, now))
}

// privacy.stet proves what this gives away, so put any new logic here and not in the handler.
pub fn lease_list(state: State, caller: SignedIn<Text>, team: Str, now: Moment) -> LeaseList {
  permit = access.view_permit(state, caller, team)
  if state.ledger_on(time.date(now))?.find(permit.team) is none { fail error.not_found() }

  oldest_first =
    state.open_leases(permit.team, now).to_list().sorted_by(((_, lease)) => lease.order[..])
  LeaseList { leases: oldest_first.map((((_, id), lease)) => reports.lease_view(id, lease)) }
}

data Cost is Json { units: Units }
data Settlement is Json { units: Int, returned: Int, overrun: Int?, from: SourcesView }

// The lease itself remembers its answer, for all of the team's applications. So this is a `change`,
// which ignores an idempotency key.
fn settle(caller: SignedIn<Text>, team: Name, id: Str, cost: Cost) -> Response {
  settlement = saving.change(caller, (state, tx) => {
    tx.allow_when_full()  // Otherwise the lease could expire, and be charged in full.
    settle_lease(edit state, tx, team, id, cost.units)
  })

  http.json_of(200, settlement)
}

fn settle_lease(edit state: State, tx: Tx, team: Str, id: Str, cost: Units) -> Settlement {
  claim if succeeds {
    (old state).keys.row(tx.user_id) is some(app) and app.team == team and app.role is :app
  }

  claim state.differs_only_in(old state, month_of(tx.now))

  // The accounts only change for the team's own lease, while it's unsettled and in time, and for a
  // cost that's at most a tenth above it.
  spec stored = (old state).leases.row((team, id))
  claim Ledger.settle.calls.size <= 1
  claim before Ledger.settle(ledger, seat, grant, charged) {
    ledger.has(seat)
      and ledger.team(seat).plan.name == team
      and charged == cost
      and stored is some(open)
      and open.grant == grant
      and open.paid is none
      and tx.now < open.expires_at
      and charged * 10 <= grant.from.total() * 11
  }

  // It's settled from then on, and settling it again changes nothing.
  claim if succeeds {
    state.leases.row((team, id)) is some(closed)
      and closed.paid is some(from)
      and from.total() == cost
  }

  claim if fails or (stored is some(earlier) and earlier.paid is not none) {
    identical(state, old state)
  }

  permit = access.spend_permit(state, tx, team)
  key: LeaseKey = (permit.team, id)
  lease = error.found(state.leases.get(key))
  if lease.is_forgotten(tx.now) { fail error.not_found() }
  if lease.refusal_to_settle(cost, tx.now) is some(refusal) { fail refusal.as_error() }
  if lease.paid is some(paid) { return settlement_of(lease, paid) }

  today = time.date(tx.now)
  var ledger = state.ledger_on(today) else panic("an open lease's month has no accounts")
  seat = ledger.find(permit.team) else panic("an open lease's team has no account")
  if cost > ledger.most_payable(seat, lease.grant) { fail Refusal.no_room.as_error() }

  paid = ledger.settle(seat, lease.grant, cost)
  state.save_ledger(today.year_month(), ledger)
  state.leases.put(key, Lease { ..lease, paid })
  settlement_of(lease, paid)
}

fn settlement_of(lease: Lease, paid: Sources) -> Settlement {
  claim result.units + result.returned == lease.units() + (result.overrun else 0)
  claim if paid.total() > lease.units() { result.returned == 0 } else { result.overrun is none }

  overrun = paid.total() - lease.units()
  Settlement {
    units: paid.total(),
    returned: max(-overrun, 0),
    overrun: if overrun > 0 { overrun } else { none },
    from: reports.sources_view(paid),
  }
}

fn forget(edit state: State, edit tx: Tx, key: LeaseKey) {
  tx.allow_when_full()
  if state.leases.get(key) is some(lease) and lease.is_forgotten(tx.now) {
    state.leases.remove(key)
  }
}
