// The routes that teams use.
import error
import json { Json }
import time
import server/http { Request, Response, SignedIn }
import server/verbs { Verbs }
import ./access
import ./plan { Name, Units }
import ./state { database }

pub fn add_routes(edit router: http.Router<Text>) { router.write("POST /teams/:team/spend", spend) }

type Amount = Units where it >= 1, "must be at least 1"

data Wanted is Json { units: Amount }
data Decision is Json { granted: Bool, month: time.YearMonth, units: Units }

fn spend(caller: SignedIn<Text>, request: Request, team: Name, wanted: Wanted) -> Response {
  database.write(request, caller, (state, tx) => {
    permit = access.spend_permit(state, tx, team)
    today = time.date(tx.now)
    var ledger = error.found(state.ledger_on(today))
    granted = ledger.spend(error.found(ledger.find(permit.team)), wanted.units)
    state.save_ledger(today.year_month(), ledger)

    decision = Decision { granted, month: today.year_month(), units: wanted.units }
    http.json(if granted { 200 } else { 409 }, json.encode(decision))
  })
}
