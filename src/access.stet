// Who a client is, and what they may ask for.
import net
import server/auth_throttle
import server/config
import ./protocol { Request }
import ./rejection { Rejection }
import ./values { Role }

pub type Tokens { services: config.Tokens, engineers: config.Tokens }

// Only this module can make one, and it does so only for a valid token.
pub type Caller { pub readonly name: Text, pub readonly role: Role }

pub fn read_tokens() -> Tokens {
  services = config.tokens_from_env("SERVICE_TOKENS")
  engineers = config.tokens_from_env("ENGINEER_TOKENS")
  if services.overlaps(engineers) {
    fail config.exit_error(2, "a token is in both SERVICE_TOKENS and ENGINEER_TOKENS")
  }

  Tokens { services, engineers }
}

pub fn Tokens.sign_in(self, socket: net.Conn, role: Role, token: Str) -> Caller {
  known = match role {
    :service => @services
    :engineer => @engineers
  }

  match auth_throttle.verify_token_text(socket, token, known) {
    :valid(name) => Caller { name, role }
    :invalid => fail Rejection.token
    :try_later => fail Rejection.throttled
  }
}

pub fn may_send(role: Role, request: Request) -> Bool {
  // A service can't discard, inspect or steer anything.
  claim if result and role is not :engineer {
    request
      is :command(:deposit(_) | :collect(_, _) | :extend(_) | :confirm(_) | :report_failure(_, _))
  }

  match role {
    :engineer => true
    :service => request
      is :command(:deposit(_) | :collect(_, _) | :extend(_) | :confirm(_) | :report_failure(_, _))
  }
}
