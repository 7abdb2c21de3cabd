// Who may call, and how a connection signs in as one of them.
import net
import server/auth_throttle
import server/config
import server/listener
import ./depot { Depot }
import ./protocol { Rejection }

const max_hello_size = 1_024

// No name and no token is in both.
pub data Tokens { neighbors: config.Tokens, desk: config.Tokens }

pub fn Tokens.log_locked_out(self, depot: Depot) {
  for neighbor, _ in depot.handovers {
    if not @neighbors.has(neighbor) {
      Log.line("neighbor {neighbor} has no token, so it can't call")
    }
  }
}

pub fn Tokens.caller_count(self) -> Int { @neighbors.names().size + @desk.names().size }

pub type Side = neighbor | desk
pub data Caller { side: Side, name: Text }

// Reads the connection's first line, which has to be HELLO and a token.
pub fn sign_in(edit connection: listener.Connection, tokens: Tokens) -> Caller {
  claim if succeeds {
    last auth_throttle.verify_token_text(_, _, listed) returned answer
      and answer is :valid(name)
      and name == result.name
      and identical(listed, if result.side is :desk { tokens.desk } else { tokens.neighbors })
  }

  connection.mark_idle()
  line = connection.read_line(max_hello_size)
  token = protocol.parse_hello(line) else fail Rejection.denied
  if owner_of(token, tokens.neighbors, connection.socket) is some(name) {
    return Caller { side: :neighbor, name }
  }

  // Each check that fails counts as a wrong guess, so there's no second one without a desk.
  if tokens.desk.names().is_empty() { fail Rejection.denied }
  name = owner_of(token, tokens.desk, connection.socket) else fail Rejection.denied
  Caller { side: :desk, name }
}

fn owner_of(token: Str, listed: config.Tokens, socket: net.Conn) -> Text? {
  match auth_throttle.verify_token_text(socket, token, listed) {
    :valid(name) => name
    :invalid => none
    :try_later => fail Rejection.busy
  }
}
