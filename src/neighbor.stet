// Answers a neighbor.
part of talk

fn respond_to_neighbor(neighbor: Str, line: [u8]) -> Text {
  // Every change and every reply is for this neighbor.
  claim before State.propose(_, proposal) { proposal.neighbor == neighbor }
  claim before State.withdraw(_, key) { key.0 == neighbor }
  claim before State.proposals_of(_, caller) { caller == neighbor }
  claim before negotiation.offer(_, _, caller) { caller == neighbor }
  claim before negotiation.conflict(_, _, caller) { caller == neighbor }

  match protocol.parse(line) {
    :propose(id, terms) => propose(Proposal { neighbor, id, terms })
    :withdraw(id) => {
      (depot, left) = change(state => (state.depot(), state.withdraw((neighbor, id))))
      standing = left else fail Rejection.missing
      reply_with_offer(depot, standing, neighbor)
    }
    :show => show(neighbor)
    :list => protocol.listing(database.state().proposals_of(neighbor))
    :dropped => reply_with_notices(neighbor)
  }
}

fn show(neighbor: Str) -> Text {
  (depot, standing) = database.state().read(state => (state.depot(), state.standing()))
  reply_with_offer(depot, standing, neighbor)
}

// The reply is worked out from the limits that it was judged by, even if a reload comes in between.
fn propose(proposal: Proposal) -> Text {
  (depot, verdict) = change(state => (state.depot(), state.propose(proposal)))
  match verdict {
    :accepted(standing) => reply_with_offer(depot, standing, proposal.neighbor)
    :impossible(proposals) => in_background(() => {
      conflict = negotiation.conflict(depot, proposals, proposal.neighbor)
      protocol.refusal(conflict else panic("proposals that can't be honored always have a loop"))
    })
    :not_shared => fail Rejection.unshared
    :over_quota => fail Rejection.quota
  }
}

fn reply_with_offer(depot: Depot, standing: [Proposal], neighbor: Str) -> Text {
  in_background(() => protocol.offer(negotiation.offer(depot, standing, neighbor)))
}

fn reply_with_notices(neighbor: Str) -> Text {
  protocol.notices(database.state().notices_of(neighbor))
}
