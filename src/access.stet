// Who may call what. A handler names the kind of caller that it serves as its first parameter.
import codec
import error
import server/auth
import server/config
import server/http { SignedIn }
import server/verbs { NoDatabase }
import ./state { database }

// These are kinds of caller, and not ranks: none may do another's work.
pub const agent_role = 1
pub const gateway_role = 2
pub const manager_role = 3

// The tokens that the operator sets.
pub data Tokens { managers: config.Tokens, gateways: config.Tokens }

pub fn read_tokens() -> Tokens {
  Tokens {
    managers: config.tokens_from_env("MANAGER_TOKENS"),
    gateways: config.tokens_from_env("GATEWAY_TOKENS"),
  }
}

pub fn sign_in(tokens: Tokens, request: http.SignInRequest) -> auth.SignIn<Text> {
  if auth.verify_token(request.bearer(), tokens.managers) is some(proof) {
    return auth.by_proof(proof, manager_role)
  }

  if auth.verify_token(request.bearer(), tokens.gateways) is some(proof) {
    return auth.by_proof(proof, gateway_role)
  }

  auth.by_hash(request.bearer(), hash => {
    name = database.state().host_with_key(codec.hex(hash)) else return :unknown
    :found(agent_id(name), agent_role)
  })
}

// The prefix keeps a host apart from a person who has the same name.
const agent_prefix = "host:"

pub fn agent_id(host_name: Str) -> Text { "{agent_prefix}{host_name}" }

pub check Manager { pub by: SignedIn<Text> }

pub Manager is verbs.Caller<Text> {
  checks = ["manager"]

  fn admit(take by: SignedIn<Text>, _given: (), edit _tx: NoDatabase) -> Manager {
    if by.role != manager_role { fail error.forbidden() }
    Manager { by }
  }
}

pub check Gateway { pub by: SignedIn<Text> }

pub Gateway is verbs.Caller<Text> {
  checks = ["gateway"]

  fn admit(take by: SignedIn<Text>, _given: (), edit _tx: NoDatabase) -> Gateway {
    if by.role != gateway_role { fail error.forbidden() }
    Gateway { by }
  }
}

pub check Agent { pub by: SignedIn<Text> }

pub Agent is verbs.Caller<Text> {
  checks = ["agent"]

  fn admit(take by: SignedIn<Text>, _given: (), edit _tx: NoDatabase) -> Agent {
    if by.role != agent_role { fail error.forbidden() }
    Agent { by }
  }
}

pub fn Agent.host_name(self) -> Str { @by.id.trim_prefix(agent_prefix) }
