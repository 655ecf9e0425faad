// Who may do what. A handler takes one of the callers below, and doesn't test a role itself.
import error
import server/auth
import server/config
import server/http { SignedIn }
import server/verbs

pub const monitor_role = 1
pub const nurse_role = 2
pub const technician_role = 3

pub type Tokens { monitors: config.Tokens, nurses: config.Tokens, technicians: config.Tokens }

pub fn tokens_from_env() -> Tokens {
  monitors = config.tokens_from_env("MONITOR_TOKENS")
  nurses = config.tokens_from_env("NURSE_TOKENS")
  technicians = config.tokens_from_env("TECHNICIAN_TOKENS")
  if monitors.overlaps(nurses) or monitors.overlaps(technicians) or nurses.overlaps(technicians) {
    fail config.exit_error(2, "a token can't be listed for two roles")
  }

  Tokens { monitors, nurses, technicians }
}

pub fn sign_in(tokens: Tokens, request: http.SignInRequest) -> auth.SignIn<Text> {
  if auth.verify_token(request.bearer(), tokens.technicians) is some(proof) {
    return auth.by_proof(proof, technician_role)
  }

  if auth.verify_token(request.bearer(), tokens.nurses) is some(proof) {
    return auth.by_proof(proof, nurse_role)
  }

  auth.by_proof(auth.verify_token(request.bearer(), tokens.monitors), monitor_role)
}

pub type Technician = verbs.HasRole<Text, technician_role>

// A nurse, or a technician standing in for one.
pub type Nurse = verbs.HasRole<Text, nurse_role>

pub fn require_reporter(role: Int) {
  if role != monitor_role and role != technician_role { fail error.forbidden() }
}

// The monitor, or a technician who reads the battery by hand.
pub check Reporter { pub readonly caller: SignedIn<Text> }

pub Reporter is verbs.Caller<Text> {
  checks = ["not a nurse"]
  fn admit(take by: SignedIn<Text>, _given: (), edit _tx: verbs.NoDatabase) -> Reporter {
    require_reporter(by.role)
    Reporter { caller: by }
  }
}
