// The routes for spending and leasing units.
import codec
import error
import json { Json }
import time { Timestamp, YearMonth }
import server/http { Request, Response, SignedIn }
import server/saved_state { Tx }
import server/verbs { Verbs }
import ./access
import ./lease { expiry_for, Lease, Refusal }
import ./ledger { Ledger, nothing_leased }
import ./plan { Name, Units }
import ./reports { Outlook, SourcesView }
import ./saving
import ./state { database, has_same_ledgers, month_of, State }
import ./team { Grant }

pub fn add_routes(edit router: http.Router<Text>) {
  router.write("POST /teams/:team/spend", spend)
  router.write("POST /teams/:team/leases", lease_units)
}

type Amount = Units where it >= 1, "must be at least 1"

data Wanted is Json { units: Amount }

type Kind = spend | lease

// `outlook` is as it stands after this request. Only a lease that's granted has the last two.
data Decision is Json {
  granted: Bool,
  month: YearMonth,
  units: Units,
  from: SourcesView?,
  outlook: Outlook,
  id: Text? = none,
  expires_at: Timestamp? = none,
}

fn spend(caller: SignedIn<Text>, request: Request, team: Name, wanted: Wanted) -> Response {
  ask(caller, request, team, wanted.units, :spend)
}

fn lease_units(caller: SignedIn<Text>, request: Request, team: Name, wanted: Wanted) -> Response {
  response = ask(caller, request, team, wanted.units, :lease)

  // The store repeats a grant for as long as its key lasts, whatever has become of the lease.
  answer = json.parse(response.bytes() else panic("a decision has no body"))
  if answer.at("id").opt_text() is some(id) {
    is_closed = database.state().leases.get((team, id))?.is_closed(Clock.now()) else true
    if is_closed { fail Refusal.lease_closed.as_error() }
  }

  response
}

// Only a grant uses up an idempotency key. The store keeps the key of every `write` that it saves,
// so a refusal's held share is saved by a `change`, which has none. Each decides afresh, and this
// only goes round again if the units became available between the two.
fn ask(caller: SignedIn<Text>, request: Request, team: Str, units: Amount, kind: Kind) -> Response {
  loop {
    if try_to_grant(caller, request, team, units, kind) is some(response) { return response }
    if try_to_refuse(caller, team, units, kind) is some(refusal) {
      return http.json_of(200, refusal)
    }
  }
}

// Answers a grant, its repeats, and a refusal that changes no account. For any other refusal, it
// saves nothing and returns none.
fn try_to_grant(
  caller: SignedIn<Text>,
  request: Request,
  team: Str,
  units: Amount,
  kind: Kind,
) -> Response? {
  saving.try_write(request, caller, (state, tx) => {
    before = copy state
    decision = decide(edit state, edit tx, team, units, kind)
    if not decision.granted {
      if not has_same_ledgers(before, state) { return none }
      tx.rollback()  // This leaves the idempotency key unused.
    }

    http.json_of(200, decision)
  })
}

// Saves a refusal's changes. If the units can be granted, it saves nothing and returns none.
fn try_to_refuse(caller: SignedIn<Text>, team: Str, units: Amount, kind: Kind) -> Decision? {
  decision = saving.change(caller, (state, tx) => {
    decided = decide(edit state, edit tx, team, units, kind)
    if decided.granted { tx.rollback() }
    decided
  })

  if decision.granted { none } else { decision }
}

fn decide(edit state: State, edit tx: Tx, team: Str, units: Amount, kind: Kind) -> Decision {
  claim if succeeds {
    (old state).keys.row(tx.user_id) is some(key) and key.team == team and key.role is :app
  }

  claim state.differs_only_in(old state, month_of(tx.now))
  claim if kind is :spend { identical(state.leases, (old state).leases) }
  claim before Ledger.spend(ledger, seat, charged, _) {
    ledger.has(seat) and ledger.team(seat).plan.name == team and charged == units
  }

  permit = access.spend_permit(state, tx, team)
  today = time.date(tx.now)
  var ledger = error.found(state.ledger_on(today))
  seat = error.found(ledger.find(permit.team))
  if kind is :lease { state.check_lease_limits(permit.team, tx.now) }

  // Most requests fit even if no lease comes back, so there's no need to add those up.
  fits_anyway = ledger.could_ever_grant(seat, units, nothing_leased)
  leased = if fits_anyway { nothing_leased } else { state.leased_at(ledger, seat, tx.now) }
  sources = ledger.spend(seat, units, leased)
  state.save_ledger(today.year_month(), ledger)

  var decision = Decision {
    granted: sources is not none,
    month: today.year_month(),
    units,
    from: sources.map(it => reports.sources_view(it)),
    outlook: reports.outlook(ledger.allowance(seat)),
  }

  if kind is :lease and sources is some(from) {
    (id, expires_at) = (codec.hex(Random.bytes(16)), expiry_for(tx.now))
    grant = Grant { day: ledger.company.day.number, from }
    lease = Lease { month: decision.month, grant, expires_at, order: tx.new_id() }
    state.leases.insert((permit.team, id), lease)
    decision.id = id
    decision.expires_at = Timestamp.of(expires_at)
  }

  decision
}
