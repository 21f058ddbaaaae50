// Who is calling, and what they may do.
import codec
import server/auth
import server/config
import server/http
import ./state { database }

pub const admin_role = 1

pub type Admin = http.Staff<Text>

// A team's caller is known by the id of its key.
pub fn sign_in(admin_token: config.Tokens, request: http.SignInRequest) -> auth.SignIn<Text> {
  if auth.verify_token(request.bearer(), admin_token) is some(proof) {
    return auth.by_proof(proof, admin_role)
  }

  auth.by_hash(request.bearer(), hash => {
    (id, _) = database.state().keys.find(it => it.hash, codec.hex(hash)) else return :unknown
    :found(id, 0)
  })
}
