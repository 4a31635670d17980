// Who may call what. A handler names the kind of caller that it serves as its first parameter.
import error
import server/auth
import server/config
import server/http { SignedIn }
import server/verbs { NoDatabase }

// These are kinds of caller, and not ranks: none may do another's work.
pub const manager_role = 3

// The tokens that the operator sets.
pub data Tokens { managers: config.Tokens }

pub fn read_tokens() -> Tokens {
  Tokens { managers: config.tokens_from_env("MANAGER_TOKENS") }
}

pub fn sign_in(tokens: Tokens, request: http.SignInRequest) -> auth.SignIn<Text> {
  auth.by_proof(auth.verify_token(request.bearer(), tokens.managers), manager_role)
}

pub check Manager { pub by: SignedIn<Text> }

pub Manager is verbs.Caller<Text> {
  checks = ["manager"]

  fn admit(take by: SignedIn<Text>, _given: (), edit _tx: NoDatabase) -> Manager {
    if by.role != manager_role { fail error.forbidden() }
    Manager { by }
  }
}
