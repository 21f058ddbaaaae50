// The routes for leases that have been granted. quota_routes.stet grants them, as it does spends.
import error
import json { Json }
import time
import server/http { Request, SignedIn }
import server/jobs
import server/saved_state { Tx }
import server/verbs { Verbs }
import ./access
import ./plan { Name }
import ./reports { LeaseView }
import ./state { database, LeaseKey, State }

pub fn add_routes(edit router: http.Router<Text>) {
  router.read("GET /teams/:team/leases", list_leases)
  router.background(
    () => jobs.when_due(database, state => state.leases.times(it => it.forgotten), forget)
  )
}

pub data LeaseList is Json { leases: List<LeaseView> }

fn list_leases(caller: SignedIn<Text>, request: Request, team: Name) -> LeaseList {
  now = Clock.now()
  database.read(request, state => lease_list(state, caller, team, now))
}

// privacy.stet proves what this gives away, so put any new logic here and not in the handler.
pub fn lease_list(state: State, caller: SignedIn<Text>, team: Str, now: Moment) -> LeaseList {
  permit = access.view_permit(state, caller, team)
  if state.ledger_on(time.date(now))?.find(permit.team) is none { fail error.not_found() }

  oldest_first = state.open_leases(permit.team, now).sorted_by(((_, lease)) => lease.order[..])
  LeaseList { leases: oldest_first.map((((_, id), lease)) => reports.lease_view(id, lease)) }
}

fn forget(edit state: State, edit tx: Tx, key: LeaseKey) {
  tx.allow_when_full()
  state.leases.remove(key)
}
