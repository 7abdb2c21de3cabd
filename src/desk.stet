// Answers the operator's desk.
part of talk

// A start would refuse the depot's file, or couldn't read it.
data BadFile { message: Text }

fn respond_to_desk(file: cli.File, tokens: Tokens, line: [u8]) -> Text {
  match protocol.parse_for_desk(line) {
    :standing => protocol.standing(database.state().standing())
    :offer(neighbor) => show(neighbor)
    :check(named, reason) => check(file, tokens, named, reason) catch BadFile(bad) {
      protocol.bad_file(bad.message)
    }
    :reload(named, reason) => in_turn(:reload, () => {
      reload(file, tokens, named, reason) catch BadFile(bad) { protocol.bad_file(bad.message) }
    })
  }
}

fn check(file: cli.File, tokens: Tokens, named: Set<ProposalKey>, reason: Reason?) -> Text {
  claim never uses saved_state.Database.change

  current = database.state()
  left = current.left_without(named) else fail Rejection.missing
  depot = read_afresh(file)
  if current.is_indiscreet(depot, named, reason, tokens.neighbors.names()) { fail Rejection.bad }
  reply_to_trial(depot, left)
}

fn reload(file: cli.File, tokens: Tokens, named: Set<ProposalKey>, reason: Reason?) -> Text {
  claim before State.reload(_, loaded, dropped, given, _) {
    identical(dropped, named) and given == reason and loaded.is_sound()
  }

  // This comes before any fault in the file. The change looks again, since reading takes a while.
  if not database.state().has_all(named) { fail Rejection.missing }

  depot = read_afresh(file)
  neighbors = tokens.neighbors.names()
  match change(state => state.reload(depot, named, reason, neighbors)) {
    :missing => fail Rejection.missing
    :indiscreet => fail Rejection.bad
    :unworkable(left) => reply_to_trial(depot, left)
    :done => {
      Log.line("reloaded the depot's file, and dropped {named.size} of the proposals")
      tokens.log_locked_out(depot)
      protocol.ok([])
    }
  }
}

fn read_afresh(file: cli.File) -> Frozen<Depot> {
  claim if succeeds { result.is_sound() }

  // The message leaves the file's path out, since that might name a crew member.
  text = io.read_text(file.path()) catch e { fail BadFile { message: "{e.reason}" } }
  in_background(() => {
    Frozen.of(depot_file.parse(text) catch mistake { fail BadFile { message: "{mistake}" } })
  })
}

fn reply_to_trial(depot: Depot, left: [Proposal]) -> Text {
  in_background(() => {
    found = negotiation.objection(depot, left) else return protocol.ok([])
    protocol.objection(found)
  })
}
