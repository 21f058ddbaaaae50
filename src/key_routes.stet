// The administrator's routes for the keys that a team's lead and applications sign in with.
import codec
import error
import json { Json }
import server/auth
import server/http { Request, Response }
import server/verbs { Verbs }
import ./access { Admin }
import ./plan { Name }
import ./saving
import ./state { database, month_of, Role, TeamKey }

pub fn add_routes(edit router: http.Router<Text>) {
  router.write("POST /teams/:team/keys", issue_key)
  router.read("GET /teams/:team/keys", list_keys)
  router.write("DELETE /teams/:team/keys/:id", revoke_key)
}

data NewKey is Json { role: Role }
data KeyView is Json { id: Text, role: Role }
data KeyList is Json { keys: List<KeyView> }

fn issue_key(admin: Admin, request: Request, team: Name, new: NewKey) -> Response {
  token = auth.new_token()
  saving.write(request, admin, (state, tx) => {
    access.require_admin(tx)
    if not state.is_planned(team, month_of(tx.now)) { fail error.not_found() }

    id = tx.new_id()
    state.keys.insert(id, TeamKey { team, role: new.role, hash: codec.hex(token.hash) })
    http.json_of(201, KeyView { id, role: new.role }).with_token("token", token)
  })
}

// This also works for a team that's no longer planned, so that its keys can be revoked.
fn list_keys(_: Admin, request: Request, team: Name) -> KeyList {
  database.read(request, state => {
    rows = state.keys.all_with_key(it => it.team, team).to_list()
    KeyList { keys: rows.map(((id, key)) => KeyView { id, role: key.role }) }
  })
}

fn revoke_key(admin: Admin, request: Request, team: Name, id: Str) -> Response {
  saving.write(request, admin, (state, tx) => {
    access.require_admin(tx)
    if error.found(state.keys.get(id)).team != team { fail error.not_found() }

    tx.allow_when_full()
    state.keys.remove(id)
    http.empty(204)
  })
}
