// Handles one connection: it signs a neighbor or the desk in, and then answers each line. A change
// gets its reply only once it's safely on disk, and a read sees only what's on disk.
part desk
part neighbor

import cli
import cores
import io
import net
import server/listener
import server/rules
import server/saved_state
import ./callers { Caller, Tokens, sign_in }
import ./depot { Depot }
import ./depot_file
import ./negotiation { Proposal, ProposalKey }
import ./protocol { Rejection }
import ./reasons { Reason }
import ./state { database, State }
import ./turns { in_turn, try_in_turn, try_within_share }

const max_short_line_size = 4_096
const max_line_size = 1 << 20

pub const options: listener.Options = listener.Options {
  idle_timeout: 5m,
  request_read_timeout: 30s,
  shutdown_timeout: 4s,
  files_per_connection: 0,
  // This covers its buffers, a short line and its wait for a turn. Anything larger takes a turn.
  memory_per_connection: 128 << 10,
}

// Each caller has an equal share of the listener's connections, so that none can take another's.
fn connection_share(tokens: Tokens) -> Int {
  max(options.effective_max_connections() / tokens.caller_count(), 1)
}

pub fn handle_connection(edit connection: listener.Connection, tokens: Tokens, file: cli.File) {
  claim before respond_to_neighbor(neighbor, _) {
    last sign_in returned caller and caller.side is :neighbor and caller.name == neighbor
  }

  claim before State.notices_of(_, neighbor) {
    last sign_in returned caller and caller.side is :neighbor and caller.name == neighbor
  }

  claim before respond_to_desk(_, _, _) { last sign_in returned caller and caller.side is :desk }

  {
    caller = sign_in(edit connection, tokens)
    session = Session { caller, tokens, file }
    try_within_share(caller.name, connection_share(tokens), () => session.converse(edit connection))
      else fail Rejection.busy
  } catch Rejection(reason) {
    connection.send(protocol.rejected(reason))
  }
}

// What a connection's requests are answered with, once it has signed in.
data Session { caller: read Caller, tokens: read Tokens, file: read cli.File }

// A rejection that comes out of this closes the connection.
fn Session.converse(self, edit connection: listener.Connection) {
  in_turn(:greeting(@caller.name), () => connection.send(@greeting()))

  loop {
    connection.mark_idle()  // A shutdown doesn't wait for a connection that is between requests.
    @answer_next_line(edit connection) catch Rejection(reason) {
      // The caller may be speaking another protocol, so its later lines mustn't run as commands.
      if reason is :unknown { fail reason }
      connection.send(protocol.rejected(reason))
    }
  }
}

fn Session.greeting(self) -> Text {
  match @caller.side {
    :neighbor => reply_with_notices(@caller.name)
    :desk => protocol.ok([])
  }
}

fn Session.answer_next_line(self, edit connection: listener.Connection) {
  line = connection.read_line(max_short_line_size) catch :too_long {
    return @answer_long_line(edit connection)
  }

  @answer(edit connection, line)
}

// A line that doesn't get its turn is still unread, and mustn't be taken for the next request.
fn Session.answer_long_line(self, edit connection: listener.Connection) {
  try_in_turn(:long_line(@caller.name), () => {
    line = connection.read_line(max_line_size)
    @answer(edit connection, line)
  }) else {
    connection.skip_line()
    fail Rejection.busy
  }
}

fn Session.answer(self, edit connection: listener.Connection, line: [u8]) {
  in_turn(:request(@caller.name), () => connection.send(match @caller.side {
    :neighbor => respond_to_neighbor(@caller.name, line)
    :desk => respond_to_desk(@file, @tokens, line)
  }))
}

pub fn send_goodbye(socket: net.Conn, reason: listener.EndReason) {
  match reason {
    :full => _ = Net.write(socket, protocol.rejected(:busy))
    :too_long => _ = Net.write(socket, protocol.rejected(:long))
    :draining | :idle | :stopped(_) | :closed | :aborted => {}
  }
}

// ## What both sides' commands use

// Changes take effect one after another, so two proposals can't both take the same freedom.
fn change<T: Copy + Owned>(apply: pure fn(edit State) -> T uses nothing) -> T {
  database.change(rules.no_caller(), (state, _) => apply(edit state)) catch e {
    Log.line("can't save a change: {e}")
    fail Rejection.down
  }
}

// A large depot takes a while to read or to reply for, and other callers are served meanwhile.
fn in_background<T: Copy + Owned, E: Copy>(work: pure fn() -> T fails E uses nothing) -> T
    fails E | listener.EndReason {
  cores.compute(work) else fail listener.EndReason.aborted
}
