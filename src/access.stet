// Who a client is, and what it may ask for.
import net
import server/auth_throttle
import server/config
import ./protocol { Request }
import ./rejection { Rejection }

pub type Role = tester | programmer

// `name` is the one that the client's token was given in the settings.
pub data Caller { name: Text, role: Role }

pub type Tokens { testers: config.Tokens, programmers: config.Tokens }

pub fn tokens_from_env() -> Tokens {
  testers = config.tokens_from_env("TESTERS")
  programmers = config.tokens_from_env("PROGRAMMERS")
  if testers.overlaps(programmers) {
    fail config.exit_error(2, "TESTERS and PROGRAMMERS have a token in common")
  }

  Tokens { testers, programmers }
}

pub fn Tokens.sign_in(self, socket: net.Conn, token: Str) -> Caller {
  // **Access.** A caller's name and role come from the list that has its token.
  claim if succeeds {
    any auth_throttle.verify_token_text(_, given, list) returned :valid(name) {
      given == token
        and name == result.name
        and identical(list, if result.role is :programmer { @programmers } else { @testers })
    }
  }

  if auth_throttle.verify_token_text(socket, token, @testers) is :valid(name) {
    return Caller { name, role: :tester }
  }

  match auth_throttle.verify_token_text(socket, token, @programmers) {
    :valid(name) => Caller { name, role: :programmer }
    :invalid | :try_later => fail Rejection.token
  }
}

pub fn Role.may_send(self, request: Request) -> Bool {
  match request {
    :report(_) => true
    :declare(_) | :forget(_) | :query(_) => self is :programmer
  }
}
