// What a spend and a lease have in common: deciding a request for units, and saving that so that
// only a grant uses up an idempotency key.
import error
import json { Json }
import time { Timestamp, YearMonth }
import server/http { Request, Response, SignedIn }
import server/saved_state { Edit, Tx }
import ./access
import ./ledger { Ledger, nothing_leased, Seat }
import ./plan { Units }
import ./reports { Outlook, SourcesView }
import ./saving
import ./state { has_same_ledgers, month_of, State }
import ./team { Grant }

pub type Amount = Units where it >= 1, "must be at least 1"

pub data Wanted is Json { units: Amount }

// `outlook` is as it stands after this request. Only a lease that's granted has the last two.
pub data Decision is Json {
  granted: Bool,
  month: YearMonth,
  units: Units,
  from: SourcesView?,
  outlook: Outlook,
  id: Text? = none,
  expires_at: Timestamp? = none,
}

// Returns today's ledger and the team's seat in it. Fails unless the caller may spend for the team.
pub fn find_account(state: State, tx: Tx, team: Str) -> (Ledger, Seat) {
  permit = access.spend_permit(state, tx, team)
  ledger = error.found(state.ledger_on(time.date(tx.now)))
  seat = error.found(ledger.find(permit.team))
  (ledger, seat)
}

// Asks today's ledger for the units, and puts it back in the state, since even a refusal may hold a
// share. Returns the answer, along with the grant if there is one.
pub fn decide(
  edit state: State,
  edit ledger: Ledger,
  seat: Seat,
  units: Amount,
  now: Moment,
) -> (Decision, Grant?) {
  require ledger.has(seat)

  // Most requests fit even if no lease comes back, so there's no need to add those up.
  fits_anyway = ledger.could_ever_grant(seat, units, nothing_leased)
  leased = if fits_anyway { nothing_leased } else { state.leased_at(ledger, seat, now) }
  sources = ledger.spend(seat, units, leased)
  month = month_of(now)
  state.save_ledger(month, ledger)

  decision = Decision {
    granted: sources is not none,
    month,
    units,
    from: sources.map(it => reports.sources_view(it)),
    outlook: reports.outlook(ledger.allowance(seat)),
  }

  (decision, sources.map(from => Grant { day: ledger.company.day.number, from }))
}

// Makes a decision, saves it and answers with it. The store keeps the idempotency key of every
// `write` that it saves, so a refusal's held share is saved by a `change`, which has none. Each
// decides afresh, and this only goes round again if the units became available between the two.
pub inline fn answer(
  request: Request,
  caller: SignedIn<Text>,
  make_decision: Edit<State, Decision>,
) -> Response {
  loop {
    if try_to_grant(request, caller, make_decision) is some(response) { return response }
    if try_to_refuse(caller, make_decision) is some(refusal) { return http.json_of(200, refusal) }
  }
}

// Answers a grant, its repeats, and a refusal that changes no account. For any other refusal, it
// saves nothing and returns none.
inline fn try_to_grant(
  request: Request,
  caller: SignedIn<Text>,
  make_decision: Edit<State, Decision>,
) -> Response? {
  saving.try_write(request, caller, (state, tx) => {
    before = copy state
    decision = make_decision(edit state, edit tx)
    if not decision.granted {
      if not has_same_ledgers(before, state) { return none }
      tx.rollback()  // This leaves the idempotency key unused.
    }

    http.json_of(200, decision)
  })
}

// Saves a refusal's changes. If the units can be granted, it saves nothing and returns none.
inline fn try_to_refuse(caller: SignedIn<Text>, make_decision: Edit<State, Decision>) -> Decision? {
  decision = saving.change(caller, (state, tx) => {
    decided = make_decision(edit state, edit tx)
    if decided.granted { tx.rollback() }
    decided
  })

  if decision.granted { none } else { decision }
}

// Returns the id of the lease that an answer grants, if it grants one. For a retry, the store
// repeats the first response and makes no decision, so only its body says which lease that was.
pub fn lease_id_in(response: Response) -> Text? {
  json.parse(response.bytes() else panic("a decision has no body")).at("id").opt_text()
}
