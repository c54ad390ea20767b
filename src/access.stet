// Who may call. Each token has one role, and no role includes another.
import error
import settings
import server/auth
import server/config
import server/http { SignedIn }
import server/verbs

pub const application_role = 1
pub const worker_role = 2
pub const admin_role = 3

pub type Credentials { applications: config.Tokens, workers: config.Tokens, admins: config.Tokens }

pub fn Credentials.from_settings() -> Credentials {
  applications = config.tokens_from_env("APP_TOKENS")
  workers = config.tokens_from_env("WORKER_TOKENS")
  admins = config.tokens_from_env("ADMIN_TOKENS")
  if clash(workers, applications) {
    fail settings.invalid("WORKER_TOKENS", "repeats a name or a token of another role")
  }

  if clash(admins, applications) or clash(admins, workers) {
    fail settings.invalid("ADMIN_TOKENS", "repeats a name or a token of another role")
  }

  Credentials { applications, workers, admins }
}

// The library takes callers with one name for one user, whatever their roles.
fn clash(some_tokens: config.Tokens, others: config.Tokens) -> Bool {
  some_tokens.overlaps(others) or some_tokens.names().any(name => others.has(name))
}

pub fn Credentials.sign_in(self, request: http.SignInRequest) -> auth.SignIn<Text> {
  if auth.verify_token(request.bearer(), @applications) is some(proof) {
    return auth.by_proof(proof, application_role)
  }

  if auth.verify_token(request.bearer(), @workers) is some(proof) {
    return auth.by_proof(proof, worker_role)
  }

  auth.by_proof(auth.verify_token(request.bearer(), @admins), admin_role)
}

// Submits paths, and checks its own requests.
pub check Application { pub readonly caller: SignedIn<Text> }

pub Application is verbs.Caller<Text> {
  checks = ["application"]
  fn admit(take by: SignedIn<Text>, _given: (), edit _tx: verbs.NoDatabase) -> Application {
    if by.role != application_role { fail error.forbidden() }
    Application { caller: by }
  }
}

// Claims jobs, and reports on those that it holds.
pub check Worker { pub readonly caller: SignedIn<Text> }

pub Worker is verbs.Caller<Text> {
  checks = ["worker"]
  fn admit(take by: SignedIn<Text>, _given: (), edit _tx: verbs.NoDatabase) -> Worker {
    if by.role != worker_role { fail error.forbidden() }
    Worker { caller: by }
  }
}
