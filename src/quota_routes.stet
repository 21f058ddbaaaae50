// The routes for spending units, and for seeing how they were spent.
import error
import json { Json }
import time { Date, YearMonth }
import server/http { Request, Response, SignedIn }
import server/saved_state { Tx }
import server/verbs { Verbs }
import ./access { Admin }
import ./ledger { Ledger }
import ./plan { Name, Units }
import ./reports { CompanyReport, Outlook, SourcesView, TeamReport }
import ./state { database, has_same_ledgers, month_of, State }

pub fn add_routes(edit router: http.Router<Text>) {
  router.write("POST /teams/:team/spend", spend)
  router.read("GET /teams/:team", show_team)
  router.read("GET /company", show_company)
}

type Amount = Units where it >= 1, "must be at least 1"

data Wanted is Json { units: Amount }

// `outlook` is as it stands after this request.
data Decision is Json {
  granted: Bool,
  month: YearMonth,
  units: Units,
  from: SourcesView?,
  outlook: Outlook,
}

// Only a grant uses up an idempotency key. The store keeps the key of every `write` that it saves,
// so a refusal's held share is saved by a `change`, which has none. Each decides afresh, and this
// only goes round again if the units became available between the two.
fn spend(caller: SignedIn<Text>, request: Request, team: Name, wanted: Wanted) -> Response {
  loop {
    if try_to_grant(caller, request, team, wanted.units) is some(response) { return response }
    if try_to_refuse(caller, team, wanted.units) is some(refusal) {
      return http.json_of(200, refusal)
    }
  }
}

// Answers a grant, its repeats, and a refusal that changes no account. For any other refusal, it
// saves nothing and returns none.
fn try_to_grant(caller: SignedIn<Text>, request: Request, team: Str, units: Amount) -> Response? {
  database.write(request, caller, (state, tx) => {
    before = copy state
    decision = decide(edit state, tx, team, units)
    if not decision.granted {
      tx.rollback()

      // A request may only write again after a rejection. The client never sees this one.
      if not has_same_ledgers(before, state) { fail error.new(402) }
    }

    http.json_of(200, decision)
  }) catch error.Error { status: 402, .. } {
    return none
  }
}

// Saves a refusal's changes. If the units can be granted, it saves nothing and returns none.
fn try_to_refuse(caller: SignedIn<Text>, team: Str, units: Amount) -> Decision? {
  decision = database.change(caller, (state, tx) => {
    decided = decide(edit state, tx, team, units)
    if decided.granted { tx.rollback() }
    decided
  })

  if decision.granted { none } else { decision }
}

fn decide(edit state: State, tx: Tx, team: Str, units: Amount) -> Decision {
  claim if succeeds {
    (old state).keys.row(tx.user_id) is some(key) and key.team == team and key.role is :app
  }

  claim state.differs_only_in(old state, month_of(tx.now))
  claim before Ledger.spend(ledger, seat, charged) {
    ledger.has(seat) and ledger.team(seat).plan.name == team and charged == units
  }

  permit = access.spend_permit(state, tx, team)
  today = time.date(tx.now)
  var ledger = error.found(state.ledger_on(today))
  seat = error.found(ledger.find(permit.team))
  sources = ledger.spend(seat, units)
  state.save_ledger(today.year_month(), ledger)

  Decision {
    granted: sources is not none,
    month: today.year_month(),
    units,
    from: sources.map(it => reports.sources_view(it)),
    outlook: reports.outlook(ledger.allowance(seat)),
  }
}

pub data Period is http.Query { month: YearMonth? }

// The date that a report describes: today, or the last day of an earlier month.
fn Period.date(self, today: Date) -> Date {
  month = @month else return today
  if month > today.year_month() { fail error.not_found() }
  if month == today.year_month() { today } else { month.last_day() }
}

fn show_team(caller: SignedIn<Text>, request: Request, team: Name, period: Period) -> TeamReport {
  today = time.date(Clock.now())
  database.read(request, state => team_page(state, caller, team, period, today))
}

// privacy.stet proves what this gives away, so put any new logic here and not in the handler.
pub fn team_page(
  state: State,
  caller: SignedIn<Text>,
  team: Str,
  period: Period,
  today: Date,
) -> TeamReport {
  claim if succeeds { result.team.name == team }

  permit = access.view_permit(state, caller, team)
  date = period.date(today)
  ledger = error.found(state.ledger_on(date))
  seat = error.found(ledger.find(permit.team))
  reports.team_report(ledger, seat, date.year_month(), is_over: date < today)
}

fn show_company(_: Admin, request: Request, period: Period) -> CompanyReport {
  date = period.date(time.date(Clock.now()))
  database.read(request, state => {
    reports.company_report(error.found(state.ledger_on(date)), date.year_month())
  })
}
