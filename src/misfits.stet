// Which saved proposals no longer fit, once the depot's limits have changed.
part of negotiation

// The proposals that are kept if each is tried in turn, with those that were kept before it.
pub spec fn kept_in_turn(depot: Depot, proposals: [Proposal]) -> [Proposal] {
  last = proposals.last() else return []
  before = kept_in_turn(depot, proposals[..proposals.size - 1])
  if can_honor(depot, before + [last]) { before + [last] } else { before }
}

pub spec fn left_out_in_turn(depot: Depot, proposals: [Proposal]) -> [Proposal] {
  last = proposals.last() else return []
  earlier = proposals[..proposals.size - 1]
  before = left_out_in_turn(depot, earlier)
  if can_honor(depot, kept_in_turn(depot, earlier) + [last]) { before } else { before + [last] }
}

pub spec fn without(proposals: [Proposal], dropped: [Proposal]) -> [Proposal] {
  proposals.filter(proposal => not dropped.has(proposal))
}

// After the depot's limits have changed, returns each proposal that doesn't fit with them and the
// earlier proposals that do.
pub fn misfits(depot: Depot, proposals: [Proposal]) -> List<Proposal> {
  claim result == left_out_in_turn(depot, proposals)

  // What's left is workable, and no promise is broken that could have been kept beside it.
  claim if depot.limits.is_possible() {
    result.is_empty() == can_honor(depot, proposals)
      and can_honor(depot, without(proposals, result))
      and every misfit in result { not can_honor(depot, without(proposals, result) + [misfit]) }
  } by {
    the_rest_are_a_best_fit(depot, proposals, result)
  }

  claim every misfit in result { proposals.has(misfit) } by {
    turns_split_the_proposals(depot, proposals)
  }

  var kept = List<Proposal>()
  keep_those_that_fit(depot, proposals, 0, proposals.size, edit kept)
}

// Returns the rest of those from `start` up to `end`. Trying them in halves takes few searches when
// most of them fit.
fn keep_those_that_fit(
  depot: Depot,
  proposals: [Proposal],
  start: Size,
  end: Size,
  edit kept: List<Proposal>,
) -> List<Proposal> {
  require start <= end <= proposals.size
  proved require kept == kept_in_turn(depot, proposals[..start])
  claim kept == kept_in_turn(depot, proposals[..end])
  claim left_out_in_turn(depot, proposals[..start]) + result
    == left_out_in_turn(depot, proposals[..end])
  decreases end - start

  candidates = proposals[start..end]
  if is_workable(depot, kept + candidates) {
    proof all_are_kept(depot, proposals, start, end)
    kept.extend(candidates)
    return []
  }

  if candidates.size <= 1 { return copy candidates }
  middle = start + candidates.size / 2
  first = keep_those_that_fit(depot, proposals, start, middle, edit kept)
  first + keep_those_that_fit(depot, proposals, middle, end, edit kept)
}
