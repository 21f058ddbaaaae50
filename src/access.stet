// Who is calling, and what they may do.
import codec
import error
import server/auth
import server/config
import server/http
import server/saved_state { Tx }
import ./state { database, State }

pub const admin_role = 1

pub type Admin = http.Staff<Text>

// A team's caller is known by the id of its key.
pub fn sign_in(admin_token: config.Tokens, request: http.SignInRequest) -> auth.SignIn<Text> {
  if auth.verify_token(request.bearer(), admin_token) is some(proof) {
    return auth.by_proof(proof, admin_role)
  }

  auth.by_hash(request.bearer(), hash => {
    (id, _) = database.state().keys.find(it => it.hash, codec.hex(hash)) else return :unknown
    :found(id, 0)
  })
}

// An `Admin` parameter admits any role from `admin_role` up. The proof of `State.rules` needs the
// role that the change itself is made with.
pub fn require_admin(tx: Tx) {
  if tx.role != admin_role { fail error.forbidden() }
}

pub check ViewPermit { pub readonly team: Text }

// Another team gets 404, whether or not it exists.
pub fn view_permit(state: State, caller: http.SignedIn<Text>, team: Str) -> ViewPermit {
  claim succeeds
    == (caller.role == admin_role or (state.keys.row(caller.id) is some(key) and key.team == team))
  claim if succeeds { result.team == team }

  is_own_team = state.keys.get(caller.id) is some(key) and key.team == team
  if caller.role != admin_role and not is_own_team { fail error.not_found() }
  ViewPermit { team }
}

// The team whose units this change may spend, if there is one.
pub fn spending_team(state: State, tx: Tx) -> Text? {
  key = try state.keys.get(tx.user_id)
  if key.role is :app { key.team } else { none }
}

pub check SpendPermit { pub readonly team: Text }

pub fn spend_permit(state: State, tx: Tx, team: Str) -> SpendPermit {
  claim succeeds
    == (state.keys.row(tx.user_id) is some(key) and key.team == team and key.role is :app)
  claim if succeeds { result.team == team }

  key = state.keys.get(tx.user_id) else fail only_applications()
  if key.team != team { fail error.not_found() }
  if key.role is not :app { fail only_applications() }
  SpendPermit { team }
}

fn only_applications() -> error.Error {
  error.forbidden("Only an application's key can spend.", code: "not_an_app")
}
