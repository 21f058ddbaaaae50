// Who is calling, and what they may do.
import server/auth
import server/config
import server/http

pub const admin_role = 1

pub type Admin = http.Staff<Text>

pub fn sign_in(admin_token: config.Tokens, request: http.SignInRequest) -> auth.SignIn<Text> {
  auth.by_proof(auth.verify_token(request.bearer(), admin_token), admin_role)
}
