// Proofs that a neighbor learns nothing of a depot but the freedom that it's left.
part of negotiation

// Whether two depots share handovers of the same names with a neighbor, and leave it the same
// choices of times for them. They may differ in anything else: their crews, their limits, their
// periods, their other neighbors and the proposals.
pub spec fn leave_same_freedom(
  a: Depot,
  at_a: [Proposal],
  b: Depot,
  at_b: [Proposal],
  neighbor: Str,
) -> Bool {
  a.shared_with(neighbor).keys() == b.shared_with(neighbor).keys() and every chosen: Schedule {
    leaves_open(a, at_a, neighbor, chosen.times) == leaves_open(b, at_b, neighbor, chosen.times)
  }
}

// Whether a neighbor has made the same proposals at two depots, which apart from those leave it the
// same freedom.
pub spec fn look_alike(
  a: Depot,
  at_a: [Proposal],
  b: Depot,
  at_b: [Proposal],
  neighbor: Str,
) -> Bool {
  at_a.filter(proposal => proposal.neighbor == neighbor)
      == at_b.filter(proposal => proposal.neighbor == neighbor)
    and leave_same_freedom(
      a,
      at_a.filter(proposal => proposal.neighbor != neighbor),
      b,
      at_b.filter(proposal => proposal.neighbor != neighbor),
      neighbor,
    )
}

pub proof fn an_offer_shows_only_the_freedom(
  a: Depot,
  at_a: [Proposal],
  b: Depot,
  at_b: [Proposal],
  neighbor: Str,
) {
  require leave_same_freedom(a, at_a, b, at_b, neighbor)
  claim if offer(a, at_a, neighbor) returns first {
    if offer(b, at_b, neighbor) returns second { first == second }
  }

  outlines_match(a, at_a, b, at_b, neighbor)
}

pub proof fn a_refusal_shows_only_the_freedom(
  a: Depot,
  at_a: [Proposal],
  b: Depot,
  at_b: [Proposal],
  neighbor: Str,
) {
  require look_alike(a, at_a, b, at_b, neighbor)
  claim if conflict(a, at_a, neighbor) returns first {
    if conflict(b, at_b, neighbor) returns second { first == second }
  }

  outlines_match(
    a,
    at_a.filter(proposal => proposal.neighbor != neighbor),
    b,
    at_b.filter(proposal => proposal.neighbor != neighbor),
    neighbor,
  )
}

// The neighbor's own proposals narrow two such depots in the same way.
pub proof fn alike_depots_leave_same_freedom(
  a: Depot,
  at_a: [Proposal],
  b: Depot,
  at_b: [Proposal],
  neighbor: Str,
) {
  require a.is_sound() and b.is_sound() and look_alike(a, at_a, b, at_b, neighbor)
  claim leave_same_freedom(a, at_a, b, at_b, neighbor)
  claim can_honor(a, at_a) == can_honor(b, at_b)

  prove every chosen: Schedule {
    leaves_open(a, at_a, neighbor, chosen.times) == leaves_open(b, at_b, neighbor, chosen.times)
  } by {
    choice_carries_over(a, at_a, b, at_b, neighbor, chosen.times)
    choice_carries_over(b, at_b, a, at_a, neighbor, chosen.times)
  }

  a_schedule_leaves_a_choice(a, at_a, neighbor)
  a_schedule_leaves_a_choice(b, at_b, neighbor)
}

// Two such depots still look alike when the neighbor's proposals change in the same way at both.
pub proof fn alike_depots_stay_alike(
  a: Depot,
  at_a: [Proposal],
  b: Depot,
  at_b: [Proposal],
  proposal: Proposal,
) {
  spec neighbor = proposal.neighbor

  require look_alike(a, at_a, b, at_b, neighbor)

  claim look_alike(a, put_in(at_a, proposal), b, put_in(at_b, proposal), neighbor)
  claim proposal.is_shared(a) == proposal.is_shared(b)

  putting_in_touches_only_own(at_a, proposal)
  putting_in_touches_only_own(at_b, proposal)
}

pub proof fn alike_depots_stay_alike_without(
  a: Depot,
  at_a: [Proposal],
  b: Depot,
  at_b: [Proposal],
  neighbor: Str,
  id: Name,
) {
  require look_alike(a, at_a, b, at_b, neighbor)
  claim look_alike(a, take_out(at_a, neighbor, id), b, take_out(at_b, neighbor, id), neighbor)

  taking_out_touches_only_own(at_a, neighbor, id)
  taking_out_touches_only_own(at_b, neighbor, id)
}

// The order of the proposals makes no difference to the freedom that they leave.
pub proof fn same_proposals_leave_same_freedom(
  depot: Depot,
  first: [Proposal],
  second: [Proposal],
  neighbor: Str,
) {
  require (every proposal in first { second.has(proposal) })
    and every proposal in second { first.has(proposal) }
  claim leave_same_freedom(depot, first, depot, second, neighbor)
}
