// Who is a statistician. Everybody else is the public.
import net
import server/auth_throttle
import server/config
import ./rejection { Rejection }

// Only `verify` makes one of these, so a function that takes one can't run for the public.
pub type Statistician { pub readonly name: Text }

pub fn verify(socket: net.Conn, token: Str, tokens: config.Tokens) -> Statistician {
  // Only a valid token signs in, and as its owner.
  claim if succeeds {
    last auth_throttle.verify_token_text(_, checked, _) returned :valid(name)
      and checked == token
      and result.name == name
  }

  match auth_throttle.verify_token_text(socket, token, tokens) {
    :valid(name) => Statistician { name }
    :invalid => fail Rejection.token
    :try_later => fail Rejection.busy
  }
}
