// Which saved proposals no longer fit, once the depot's limits have changed.
part of negotiation

// The proposals that are kept if each is tried in turn, with those that were kept before it.
pub spec fn kept_in_turn(depot: Depot, proposals: [Proposal]) -> [Proposal] {
  last = proposals.last() else return []
  before = kept_in_turn(depot, proposals[..proposals.size - 1])
  if can_honor(depot, before + [last]) { before + [last] } else { before }
}

pub spec fn left_out_in_turn(depot: Depot, proposals: [Proposal]) -> [Proposal] {
  last = proposals.last() else return []
  earlier = proposals[..proposals.size - 1]
  before = left_out_in_turn(depot, earlier)
  if can_honor(depot, kept_in_turn(depot, earlier) + [last]) { before } else { before + [last] }
}

pub spec fn without(proposals: [Proposal], dropped: [Proposal]) -> [Proposal] {
  proposals.filter(proposal => not dropped.has(proposal))
}

// After the depot's limits have changed, returns each proposal that doesn't fit with them and the
// earlier proposals that do.
pub fn misfits(depot: Depot, proposals: [Proposal]) -> List<Proposal> {
  claim result == left_out_in_turn(depot, proposals)

  // What's left is workable, and no promise is broken that could have been kept beside it.
  claim if depot.limits.is_possible() {
    result.is_empty() == can_honor(depot, proposals)
      and can_honor(depot, without(proposals, result))
      and every misfit in result { not can_honor(depot, without(proposals, result) + [misfit]) }
  } by {
    the_rest_are_a_best_fit(depot, proposals, result)
  }

  claim every misfit in result { proposals.has(misfit) } by {
    turns_split_the_proposals(depot, proposals)
  }

  // Usually they all fit, and one search shows that.
  if is_workable(depot, proposals) {
    proof all_are_kept(depot, proposals)
    return []
  }

  var plan = Plan.of(depot.limits) else panic("a depot's own limits are checked as they're read")
  var left_out = List<Proposal>()
  for at, proposal in proposals {
    invariant left_out == left_out_in_turn(depot, proposals[..at])
    invariant every schedule: Schedule {
      plan.allows(schedule.times)
        == honors(depot, kept_in_turn(depot, proposals[..at]), schedule.times)
    }

    fits = proposal.demands(depot) is some(demands) and plan.try_add(demands)
    prove fits == can_honor(depot, kept_in_turn(depot, proposals[..at]) + [proposal])
    if not fits { left_out.push(proposal) }
  }

  left_out
}
