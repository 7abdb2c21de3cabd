// Reads a request's line, and writes a reply's.
import ./names { Name }
import ./negotiation { Conflict, Objection, Proposal, ProposalKey, Source, Step }
import ./reasons { Reason }
import ./terms { Term }

pub type Request = propose(id: Name, terms: List<Term>) | withdraw(id: Name) | show | list | dropped

pub type DeskRequest =
  | standing
  | offer(neighbor: Name)
  | check(Set<ProposalKey>, Reason?)
  | reload(Set<ProposalKey>, Reason?)

// Why a request was rejected. The caller gets "ERR" and the case's name, and never its own words.
pub type Rejection =
  | denied    // The first line isn't HELLO and a valid token.
  | busy      // The server has no room for the caller right now.
  | unknown   // There's no such command, or it's for the other kind of caller.
  | bad       // An argument is missing or malformed, or a reason can't be used.
  | unshared  // A term names something other than a handover that's shared with the caller.
  | missing   // There's no such proposal, and no such notice to withdraw.
  | quota     // The caller's proposals would have too many terms.
  | down      // The change may or may not have been saved.
  | long      // The line is too long.

// Returns the token of a connection's first line.
pub fn parse_hello(line: [u8]) -> Str? {
  ["HELLO", token] = (try line.utf8()).words().list() else return none
  token
}

pub fn parse(line: [u8]) -> Request {
  words = words_of(line)
  match words {
    ["PROPOSE", id, ..] => :propose(parse_name(id), parse_terms(words[2..].join(" ")))
    ["WITHDRAW", id] => :withdraw(parse_name(id))
    ["SHOW"] => :show
    ["LIST"] => :list
    ["DROPPED"] => :dropped
    ["PROPOSE" | "WITHDRAW" | "SHOW" | "LIST" | "DROPPED", ..] => fail Rejection.bad
    else => fail Rejection.unknown
  }
}

pub fn parse_for_desk(line: [u8]) -> DeskRequest {
  // These are bytes, since a reason that isn't text is only a bad argument.
  words = line.words().list()
  if words is ["CHECK" | "RELOAD", ..] {
    (named, reason) = parse_drops(words[1..])
    return if words[0] == "CHECK" { :check(named, reason) } else { :reload(named, reason) }
  }

  match words_of(line) {
    ["STANDING"] => :standing
    ["OFFER", neighbor] => :offer(parse_name(neighbor))
    ["STANDING" | "OFFER", ..] => fail Rejection.bad
    else => fail Rejection.unknown
  }
}

fn parse_drops(words: [[u8]]) -> (Set<ProposalKey>, Reason?) {
  because = words.find_where(word => word == "BECAUSE")
  keys = words[..because else words.size].map(word => as_text(word))
  named = Set.of(keys.map(word => parse_key(word)))
  at = because else return (named, none)
  if named.is_empty() { fail Rejection.bad }
  (named, parse_reason(words[at + 1..]))
}

fn parse_reason(words: [[u8]]) -> Reason {
  Reason.of(words.map(word => word.utf8() else fail Rejection.bad).join(" "))
    else fail Rejection.bad
}

fn as_text(bytes: [u8]) -> Str { bytes.utf8() else fail Rejection.unknown }

fn words_of(line: [u8]) -> List<Str> { as_text(line).words().list() }

fn parse_name(word: Str) -> Name { Name.of(word) else fail Rejection.bad }

fn parse_key(word: Str) -> ProposalKey {
  (neighbor, some(id)) = word.cut('/') else fail Rejection.bad
  (parse_name(neighbor), parse_name(id))
}

fn parse_terms(text: Str) -> List<Term> {
  text.split(';').map(term => terms.parse(term.words().list()) else fail Rejection.bad)
}

pub fn ok(lines: [Text]) -> Text { with_lines("OK {lines.size}", lines) }

fn with_lines(header: Str, lines: [Text]) -> Text {
  claim result == header.bytes + "\n" + lines.flat_map(line => line.bytes + "\n")

  var reply = "{header}\n"
  for line in lines { reply.add("{line}\n") }
  reply
}

pub fn rejected(reason: Rejection) -> Text { "ERR {reason.name}\n" }

pub fn offer(terms: [Term]) -> Text {
  claim result
    == "OK " + signed_decimal(terms.size) + "\n" + terms.flat_map(term => term.text() + "\n")

  lines = terms.map(term => term.format())
  proof flat_map_same(lines, line => line.bytes + "\n", terms, term => term.text() + "\n")
  ok(lines)
}

spec fn line_for(step: Step) -> [u8] {
  source = if step.proposal is some(id) { "yours " + id.bytes } else { "ours" }
  source + " " + step.term.text() + "\n"
}

pub fn refusal(conflict: Conflict) -> Text {
  claim result
    == "IMPOSSIBLE "
      + signed_decimal(conflict.steps.size)
      + " "
      + signed_decimal(conflict.shortfall)
      + "\n"
      + conflict.steps.flat_map(step => line_for(step))

  lines = conflict.steps.map(step => {
    source = if step.proposal is some(id) { "yours {id}" } else { "ours" }
    "{source} {step.term.format()}"
  })

  proof flat_map_same(lines, line => line.bytes + "\n", conflict.steps, step => line_for(step))
  with_lines("IMPOSSIBLE {lines.size} {conflict.shortfall}", lines)
}

pub fn bad_file(message: Text) -> Text { with_lines("REFUSED 1", [message]) }

pub fn objection(found: Objection) -> Text {
  match found {
    :unshared(proposals) => with_lines(
      "UNSHARED {proposals.size}",
      proposals.map(proposal => "{proposal.neighbor} {proposal.id}"),
    )
    :impossible(links, shortfall) =>
      with_lines("IMPOSSIBLE {links.size} {shortfall}", links.map(link => cite(link.source)))
  }
}

fn cite(source: Source) -> Text {
  match source {
    :line(line) => "line {line.number} {line.end.name}"
    :period(end) => "period {end.name}"
    :proposal(neighbor, id, term) => "from {neighbor} {id} {term.format()}"
  }
}

pub fn listing(proposals: [Proposal]) -> Text { ok(proposals.map(id_and_terms)) }

pub fn standing(proposals: [Proposal]) -> Text {
  ok(proposals.map(proposal => "{proposal.neighbor} {id_and_terms(proposal)}"))
}

fn id_and_terms(proposal: Proposal) -> Text {
  "{proposal.id} {proposal.terms.map(term => term.format()).join("; ")}"
}

pub fn notices(dropped: [(Name, Reason?)]) -> Text {
  ok(dropped.map(((id, reason)) => {
    if reason is some(given) { "dropped {id} {given}" } else { "dropped {id}" }
  }))
}
