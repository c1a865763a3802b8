// Who a client is, and what it may ask for.
import net
import server/auth
import server/auth_throttle
import server/config
import ./protocol { Request }
import ./rejection { Rejection }

pub type Role = tester | programmer

// `name` is the one that the client's token was given in the settings.
pub data Caller { name: Text, role: Role }

pub type Tokens { testers: config.Tokens, programmers: config.Tokens }

pub fn tokens_from_env() -> Tokens {
  testers = config.tokens_from_env("TESTERS")
  programmers = config.tokens_from_env("PROGRAMMERS")
  if testers.overlaps(programmers) {
    fail config.exit_error(2, "TESTERS and PROGRAMMERS have a token in common")
  }

  Tokens { testers, programmers }
}

pub fn Tokens.sign_in(self, socket: net.Conn, token: Str) -> Caller {
  // **Access.** A caller's name and role come from the list that has its token.
  claim if succeeds {
    any auth.verify_token_text(given, list) returned some(owner) {
      given == token
        and owner.id == result.name
        and identical(list, if result.role is :programmer { @programmers } else { @testers })
    }
  }

  // Both lists are searched in one attempt, so that a token is only a guess if neither has it.
  source = auth_throttle.from_conn(socket).unless_long_token_text(token)
  match auth_throttle.attempt(source, () => @owner_of(token)) {
    :valid(caller) => caller
    :invalid | :try_later => fail Rejection.token
  }
}

fn Tokens.owner_of(self, token: Str) -> Caller? {
  if auth.verify_token_text(token, @testers) is some(owner) {
    return Caller { name: owner.id, role: :tester }
  }

  owner = try auth.verify_token_text(token, @programmers)
  Caller { name: owner.id, role: :programmer }
}

pub fn Role.may_send(self, request: Request) -> Bool {
  match request {
    :report(_) => true
    :declare(_) | :forget(_) | :query(_) => self is :programmer
  }
}
