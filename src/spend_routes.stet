// The route for spending units outright.
import server/http { Request, Response, SignedIn }
import server/saved_state { Tx }
import server/verbs { Verbs }
import ./granting { Amount, Decision, Wanted }
import ./ledger { Ledger }
import ./plan { Name }
import ./state { month_of, State }

pub fn add_routes(edit router: http.Router<Text>) { router.write("POST /teams/:team/spend", spend) }

fn spend(caller: SignedIn<Text>, request: Request, team: Name, wanted: Wanted) -> Response {
  granting.answer(request, caller, (state, tx) => decide_spend(edit state, tx, team, wanted.units))
}

fn decide_spend(edit state: State, tx: Tx, team: Str, units: Amount) -> Decision {
  claim if succeeds {
    (old state).keys.row(tx.user_id) is some(key) and key.team == team and key.role is :app
  }

  claim state.differs_only_in(old state, month_of(tx.now))
  claim identical(state.leases, (old state).leases)
  claim before Ledger.spend(ledger, seat, charged, _) {
    ledger.has(seat) and ledger.team(seat).plan.name == team and charged == units
  }

  var (ledger, seat) = granting.find_account(state, tx, team)
  (decision, _) = granting.decide(edit state, edit ledger, seat, units, tx.now)
  decision
}
