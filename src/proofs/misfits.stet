part of negotiation

// If the proposals fit as a whole, then each fits in its turn.
proof fn all_are_kept(depot: Depot, proposals: [Proposal]) {
  require can_honor(depot, proposals)
  claim kept_in_turn(depot, proposals) == proposals
  claim left_out_in_turn(depot, proposals).is_empty()

  if proposals.size > 0 { all_are_kept(depot, proposals[..proposals.size - 1]) }
}

proof fn turns_split_the_proposals(depot: Depot, proposals: [Proposal]) {
  claim every proposal in proposals {
    kept_in_turn(depot, proposals).has(proposal) or left_out_in_turn(depot, proposals).has(proposal)
  }

  claim every kept in kept_in_turn(depot, proposals) { proposals.has(kept) }
  claim every misfit in left_out_in_turn(depot, proposals) { proposals.has(misfit) }

  if proposals.size > 0 {
    turns_split_the_proposals(depot, proposals[..proposals.size - 1])
  }
}

proof fn those_kept_are_a_best_fit(depot: Depot, proposals: [Proposal]) {
  require depot.limits.is_possible()
  claim can_honor(depot, kept_in_turn(depot, proposals))
  claim every misfit in left_out_in_turn(depot, proposals) {
    not can_honor(depot, kept_in_turn(depot, proposals) + [misfit])
  }

  if proposals.size > 0 {
    earlier = proposals[..proposals.size - 1]
    those_kept_are_a_best_fit(depot, earlier)
  }
}

proof fn the_rest_are_a_best_fit(depot: Depot, proposals: [Proposal], left_out: [Proposal]) {
  require depot.limits.is_possible() and left_out == left_out_in_turn(depot, proposals)
  claim can_honor(depot, without(proposals, left_out))
  claim every misfit in left_out {
    not can_honor(depot, without(proposals, left_out) + [misfit])
  }

  claim left_out.is_empty() == can_honor(depot, proposals)

  turns_split_the_proposals(depot, proposals)
  those_kept_are_a_best_fit(depot, proposals)
  (kept, rest) = (kept_in_turn(depot, proposals), without(proposals, left_out))
  fewer_can_be_honored(depot, kept, rest)
  prove every proposal in kept { not left_out.has(proposal) }

  prove every misfit in left_out { not can_honor(depot, rest + [misfit]) } by {
    if can_honor(depot, rest + [misfit]) {
      fewer_can_be_honored(depot, rest + [misfit], kept + [misfit])
    }
  }

  if not left_out.is_empty() and can_honor(depot, proposals) {
    fewer_can_be_honored(depot, proposals, kept + [left_out[0]])
  }
}
