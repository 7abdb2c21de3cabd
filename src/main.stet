// negotiator --depot FILE --listen HOST:PORT [--data DIR] [--drop-misfits] [--cert FILE --key FILE]
//
// A crew depot's peer, which narrows shared handover times with its neighbors. TOKENS holds their
// names and tokens, and DESK_TOKENS may hold the operators'. README.md has the protocol.
import cli
import io
import net
import settings
import system
import tasks
import tls
import server/config
import server/listener
import server/rules
import server/saved_state
import ./callers { Tokens }
import ./depot { Depot }
import ./depot_file
import ./negotiation { Proposal }
import ./state { database, State }
import ./talk

// No neighbor is served until the saved proposals have been checked. Only that check or the desk's
// reload drops one, and only a signed-in neighbor's request proposes or withdraws one.
claim before serve(_, _, _, _) { check_saved_proposals returned _ }
claim never uses State.drop except [check_saved_proposals, State.reload]
claim never uses State.reload except [talk.respond_to_desk]
claim never uses State.propose except [talk.respond_to_neighbor]
claim never uses State.withdraw except [talk.respond_to_neighbor]
claim never uses talk.respond_to_neighbor except [talk.handle_connection]
claim never uses talk.respond_to_desk except [talk.handle_connection]

// The limits in force are those that were checked, until a reload replaces them.
claim before serve(_, _, _, _) { put_in_force returned _ }

claim before put_in_force(depot) {
  last check_saved_proposals(checked, _) returned _ and identical(checked, depot.value)
}

claim never uses State.put_in_force except [put_in_force, State.reload]

// That check is against a file that was accepted, so one that's refused costs no saved proposal.
claim before check_saved_proposals(depot, _) {
  last depot_file.parse returned accepted and accepted == depot
}

data Options is cli.Cli {
  depot: cli.File,      // the depot's own limits
  listen: net.Address,  // where neighbors connect
  data: cli.File?,      // the folder that holds the proposals (data by default)
  drop_misfits: Bool,   // drop the saved proposals that no longer fit the depot's limits
  cert: cli.File?,      // a certificate and its chain, to serve over TLS
  key: cli.File?,       // that certificate's private key
}

fn load_depot(file: cli.File) -> Depot {
  depot_file.parse(io.read_text(file.path())) catch e { fail config.invalid("--depot", "{e}") }
}

fn load_tokens() -> Tokens {
  neighbors = config.tokens_from_env("TOKENS")
  desk = if settings.has("DESK_TOKENS") {
    config.tokens_from_env("DESK_TOKENS")
  } else {
    config.empty_tokens()
  }

  if desk.overlaps(neighbors) or desk.names().any(name => neighbors.has(name)) {
    fail config.invalid("DESK_TOKENS", "it can't have a name or a token that's in TOKENS too")
  }

  Tokens { neighbors, desk }
}

fn load_identity(options: Options) -> tls.Identity? {
  match (options.cert, options.key) {
    (some(cert), some(key)) => config.load_identity(cert.path(), key.path())
    (none, none) => none
    else => fail config.invalid("--cert", "give both it and --key, or neither")
  }
}

// The depot's file may have changed since the saved proposals were accepted. They're promises, so
// only the operator can decide to break one.
fn check_saved_proposals(depot: Depot, may_drop: Bool) {
  claim before drop_misfits(dropped) {
    may_drop and last negotiation.misfits returned found and found == dropped
  }

  claim if succeeds {
    last negotiation.misfits returned found and (found.is_empty() or drop_misfits returned _)
  }

  misfits = negotiation.misfits(depot, database.state().standing())
  if misfits.is_empty() { return }
  for misfit in misfits {
    Log.line("proposal {misfit.id} from {misfit.neighbor} no longer fits")
  }

  if not may_drop {
    fail config.invalid(
      "--depot",
      "change its limits to fit those proposals, or pass --drop-misfits",
    )
  }

  drop_misfits(misfits)
}

fn drop_misfits(misfits: [Proposal]) {
  claim before State.drop(_, dropped, reason) { dropped == misfits and reason is none }

  database.change(rules.no_caller(), (state, _) => state.drop(misfits, none))
  Log.line("dropped {misfits.size} of the saved proposals")
}

// This adds nothing to what's saved, so a lack of room mustn't stop the start.
fn put_in_force(depot: Frozen<Depot>) {
  database.change(rules.no_caller(), (state, tx) => {
    tx.allow_when_full()
    state.put_in_force(depot)
  })
}

fn serve(address: net.Address, identity: tls.Identity?, tokens: Tokens, file: cli.File) {
  has_listened = listener.serve(
    address.host,
    address.port,
    talk.options,
    port => Console.line("listening on {address.line_with_port(port)}"),
    connection => {
      if identity is some(ours) {
        connection.start_tls(socket => Tls.accept(socket, ours, [], none) is :secured)
      }

      talk.handle_connection(edit connection, tokens, file)
    },
    talk.send_goodbye,
  )
  if not has_listened { tasks.quit(1) }
}

// The exit code is 2 for a bad setting, 3 if the data is in use, 4 if it's damaged, and 1 for any
// other failure.
fn main() {
  system.private_file_modes()
  options = cli.read<Options>("negotiator")
  identity = load_identity(options)
  tokens = load_tokens()
  depot = Frozen.of(load_depot(options.depot))
  tokens.log_locked_out(depot)

  data: Path = options.data?.path() else "data"
  with saved_state.Store = database.open_in(data, saved_state.Options {}) {
    check_saved_proposals(depot, options.drop_misfits)
    put_in_force(depot)
    database.upkeep().run(() => serve(options.listen, identity, tokens, options.depot))
  }
}
