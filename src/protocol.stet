// Reads a request's line, and writes a reply's.
import ./negotiation { Proposal }
import ./terms { Term }

pub type Request = show | list

// Why a request was rejected. The caller gets "ERR" and the case's name, and never its own words.
pub type Rejection =
  | denied   // The first line isn't HELLO and a valid token.
  | busy     // The server has no room for the caller right now.
  | unknown  // There's no such command.
  | bad      // An argument is missing or malformed.
  | long     // The line is too long.

// Returns the token of a connection's first line.
pub fn parse_hello(line: [u8]) -> Str? {
  ["HELLO", token] = (try line.utf8()).words().list() else return none
  token
}

pub fn parse(line: [u8]) -> Request {
  text = line.utf8() else fail Rejection.unknown
  match text.words().list() {
    ["SHOW"] => :show
    ["LIST"] => :list
    ["SHOW" | "LIST", ..] => fail Rejection.bad
    else => fail Rejection.unknown
  }
}

pub fn ok(lines: [Text]) -> Text {
  var reply = "OK {lines.size}\n"
  for line in lines { reply.add("{line}\n") }
  reply
}

pub fn rejected(reason: Rejection) -> Text { "ERR {reason.name}\n" }

pub fn offer(terms: [Term]) -> Text { ok(terms.map(term => term.format())) }

pub fn listing(proposals: [Proposal]) -> Text {
  ok(proposals.map(proposal => {
    "{proposal.id} {proposal.terms.map(term => term.format()).join("; ")}"
  }))
}
