// Proofs that a neighbor learns nothing of a depot but the freedom that it's left.
part of negotiation

// Whether two depots share handovers of the same names with a neighbor, and leave it the same
// choices of times for them. They may differ in anything else: their crews, their limits, their
// periods, their other neighbors and the proposals.
pub spec fn leave_same_freedom(
  a: Depot,
  at_a: [Proposal],
  b: Depot,
  at_b: [Proposal],
  neighbor: Str,
) -> Bool {
  a.shared_with(neighbor).keys() == b.shared_with(neighbor).keys() and every chosen: Schedule {
    leaves_open(a, at_a, neighbor, chosen.times) == leaves_open(b, at_b, neighbor, chosen.times)
  }
}

// Whether a neighbor has made the same proposals at two depots, which apart from those leave it the
// same freedom.
pub spec fn look_alike(
  a: Depot,
  at_a: [Proposal],
  b: Depot,
  at_b: [Proposal],
  neighbor: Str,
) -> Bool {
  at_a.filter(proposal => proposal.neighbor == neighbor)
      == at_b.filter(proposal => proposal.neighbor == neighbor)
    and leave_same_freedom(
      a,
      at_a.filter(proposal => proposal.neighbor != neighbor),
      b,
      at_b.filter(proposal => proposal.neighbor != neighbor),
      neighbor,
    )
}

pub proof fn an_offer_shows_only_the_freedom(
  a: Depot,
  at_a: [Proposal],
  b: Depot,
  at_b: [Proposal],
  neighbor: Str,
) {
  require leave_same_freedom(a, at_a, b, at_b, neighbor)
  claim if offer(a, at_a, neighbor) returns first {
    if offer(b, at_b, neighbor) returns second { first == second }
  }

  outlines_match(a, at_a, b, at_b, neighbor)
}

pub proof fn a_refusal_shows_only_the_freedom(
  a: Depot,
  at_a: [Proposal],
  b: Depot,
  at_b: [Proposal],
  neighbor: Str,
) {
  require look_alike(a, at_a, b, at_b, neighbor)
  claim if conflict(a, at_a, neighbor) returns first {
    if conflict(b, at_b, neighbor) returns second { first == second }
  }

  outlines_match(
    a,
    at_a.filter(proposal => proposal.neighbor != neighbor),
    b,
    at_b.filter(proposal => proposal.neighbor != neighbor),
    neighbor,
  )
}
