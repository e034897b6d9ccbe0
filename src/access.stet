// Who a caller is, and what they may do.
import codec
import server/auth
import server/config
import server/http
import ./state { database }

// Everyone else has role 0, and their job is looked up each time that it matters.
pub const admin_role = 1

pub fn sign_in(admin: config.Tokens, request: http.SignInRequest) -> auth.SignIn<Text> {
  if auth.verify_token(request.bearer(), admin) is some(proof) {
    return auth.by_proof(proof, admin_role)
  }

  auth.by_hash(request.bearer(), hash => {
    (id, _) =
      database.state().people.find(it => it.token_hash, codec.hex(hash)) else return :unknown
    :found(id, 0)
  })
}
