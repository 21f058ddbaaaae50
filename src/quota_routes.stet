// The routes that teams use.
import error
import json { Json }
import time
import server/http { Request, Response, SignedIn }
import server/verbs { Verbs }
import ./access
import ./ledger { Limit }
import ./plan { Name, Units }
import ./state { database }
import ./team { Sources }

pub fn add_routes(edit router: http.Router<Text>) { router.write("POST /teams/:team/spend", spend) }

type Amount = Units where it >= 1, "must be at least 1"

data Wanted is Json { units: Amount }

data LimitView is Json { level: Text, reason: Text }

fn limit_view(limit: Limit) -> LimitView { LimitView { level: limit.level, reason: limit.name } }

// `available` is what the team could spend after this request.
data Decision is Json {
  granted: Bool,
  month: time.YearMonth,
  units: Units,
  from: Sources?,
  available: Int,
  limited_by: LimitView,
}

fn spend(caller: SignedIn<Text>, request: Request, team: Name, wanted: Wanted) -> Response {
  database.write(request, caller, (state, tx) => {
    permit = access.spend_permit(state, tx, team)
    today = time.date(tx.now)
    var ledger = error.found(state.ledger_on(today))
    seat = error.found(ledger.find(permit.team))
    sources = ledger.spend(seat, wanted.units)
    state.save_ledger(today.year_month(), ledger)

    allowance = ledger.allowance(seat)
    decision = Decision {
      granted: sources is not none,
      month: today.year_month(),
      units: wanted.units,
      from: sources,
      available: allowance.total(),
      limited_by: limit_view(allowance.limit),
    }

    // A refusal is a 200 too. The store discards a change that ends in a 4xx, and this one has
    // noted that the team wants to borrow.
    http.json_of(200, decision)
  })
}
