// Who may do what. The server belongs to one press, so anyone who is signed in may read everything.
import error
import server/auth
import server/config
import server/http { Request, SignedIn }
import server/verbs
import ./request_checks { NoParameters, check_no_if_match, check_parameters }

// Neither role includes the other.
pub const editor_role = 1
pub const printer_role = 2

pub type Tokens { editors: config.Tokens, printers: config.Tokens }

pub fn tokens_from_env() -> Tokens {
  Tokens {
    editors: config.tokens_from_env("EDITOR_TOKENS"),
    printers: config.tokens_from_env("PRINTER_TOKENS"),
  }
}

pub fn sign_in(tokens: Tokens, request: http.SignInRequest) -> auth.SignIn<Text> {
  if auth.verify_token(request.bearer(), tokens.editors) is some(proof) {
    return auth.by_proof(proof, editor_role)
  }

  auth.by_proof(auth.verify_token(request.bearer(), tokens.printers), printer_role)
}

// A route's caller has to pass one of these before its inputs are read. Its change asks again with
// `tx.role`, since the proofs of `State.rules` don't know that that's the caller's role.
pub fn check_editor(role: Int) {
  if role != editor_role { fail error.forbidden("Only an editor may do this.") }
}

pub fn check_printer(role: Int) {
  if role != printer_role { fail error.forbidden("Only the printer may do this.") }
}

pub data Asked { request: Request }

// Every route that changes something takes an `Editor` or a `Printer`. Once the role is right, they
// refuse an If-Match header, and any query parameter that isn't a field of `Q`.
pub check Editor<Q = NoParameters> { pub readonly caller: SignedIn<Text> }

pub Editor<Q: http.Query> is verbs.Caller<Text> {
  checks = ["editor"]

  fn admit(take by: SignedIn<Text>, given: Asked, edit _tx: verbs.NoDatabase) -> Editor<Q> {
    check_editor(by.role)
    check_no_if_match(given.request)
    check_parameters<Q>(given.request)
    Editor { caller: by }
  }
}

pub check Printer { pub readonly caller: SignedIn<Text> }

pub Printer is verbs.Caller<Text> {
  checks = ["printer"]

  fn admit(take by: SignedIn<Text>, given: Asked, edit _tx: verbs.NoDatabase) -> Printer {
    check_printer(by.role)
    check_no_if_match(given.request)
    check_parameters<NoParameters>(given.request)
    Printer { caller: by }
  }
}
