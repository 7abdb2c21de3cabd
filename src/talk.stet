// Handles one connection: it signs a neighbor in, and then answers each line.
import net
import server/auth_throttle
import server/config
import server/listener
import ./protocol { Rejection }
import ./state { database }

const max_hello_size = 1_024
const max_line_size = 1 << 20

pub const options: listener.Options = listener.Options {
  idle_timeout: 5m,
  request_read_timeout: 30s,
  shutdown_timeout: 4s,
  files_per_connection: 0,
}

pub fn handle_connection(edit connection: listener.Connection, tokens: config.Tokens) {
  neighbor = sign_in(edit connection, tokens) catch Rejection(reason) {
    return connection.send(protocol.rejected(reason))
  }

  connection.send(protocol.ok([]))
  loop {
    connection.mark_idle()  // A shutdown doesn't wait for a connection that is between requests.
    line = connection.read_line(max_line_size)
    reply = respond(neighbor, line) catch e {
      match e {
        // The caller may be speaking another protocol, so its later lines mustn't run as commands.
        :unknown => return connection.send(protocol.rejected(:unknown))
        else => protocol.rejected(e)
      }
    }

    connection.send(reply)
  }
}

// Returns the neighbor's name.
fn sign_in(edit connection: listener.Connection, tokens: config.Tokens) -> Text {
  connection.mark_idle()
  line = connection.read_line(max_hello_size)
  token = protocol.parse_hello(line) else fail Rejection.denied
  match auth_throttle.verify_token_text(connection.socket, token, tokens) {
    :valid(neighbor) => neighbor
    :invalid => fail Rejection.denied
    :try_later => fail Rejection.busy
  }
}

fn respond(neighbor: Str, line: [u8]) -> Text {
  match protocol.parse(line) {
    :list => protocol.listing(database.state().proposals_of(neighbor))
  }
}

pub fn send_goodbye(socket: net.Conn, reason: listener.EndReason) {
  match reason {
    :full => _ = Net.write(socket, protocol.rejected(:busy))
    :too_long => _ = Net.write(socket, protocol.rejected(:long))
    :draining | :idle | :stopped(_) | :closed | :aborted => {}
  }
}
