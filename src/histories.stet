// Rules that compare several calls. Each function makes those calls, and is proved to return true
// whatever was saved. Nothing calls them.
part of state

// Whatever was saved, dropping the misfits leaves just the other proposals, which are workable. So
// the next start finds no misfits.
pub fn dropping_misfits_mends_the_schedule(edit state: State, depot: Depot) -> ProofOnly<Bool> {
  claim result

  before = state.standing()
  misfits = negotiation.misfits(depot, before)
  state.drop(misfits)
  after = state.standing()
  spec rest = negotiation.without(before, misfits)
  prove every proposal in after { rest.has(proposal) }
  proof if depot.limits.is_possible() { negotiation.fewer_can_be_honored(depot, rest, after) }
  next_misfits = negotiation.misfits(depot, after)
  proof_only(
    (every proposal: Proposal { after.has(proposal) == rest.has(proposal) })
      and if depot.limits.is_possible() {
        negotiation.can_honor(depot, after) and next_misfits.is_empty()
      } else {
        true
      }
  )
}

// Two depots that look alike to a neighbor answer its proposal alike, whatever their crews and
// their other neighbors are doing.
pub fn proposing_shows_only_the_freedom(
  edit at_a: State,
  a: Depot,
  edit at_b: State,
  b: Depot,
  proposal: Proposal,
) -> ProofOnly<Bool> {
  claim result

  neighbor = proposal.neighbor
  (before_a, before_b) = (at_a.standing(), at_b.standing())
  spec are_alike =
    a.is_sound() and b.is_sound() and negotiation.look_alike(a, before_a, b, before_b, neighbor)
  proof if are_alike {
    negotiation.alike_depots_stay_alike(a, before_a, b, before_b, proposal)
    negotiation.alike_depots_leave_same_freedom(
      a,
      negotiation.put_in(before_a, proposal),
      b,
      negotiation.put_in(before_b, proposal),
      neighbor,
    )
    quota_counts_only_own(before_a, proposal)
    quota_counts_only_own(before_b, proposal)
  }

  is_same = match (at_a.propose(a, proposal), at_b.propose(b, proposal)) {
    (:accepted(first), :accepted(second)) => {
      proof if are_alike {
        negotiation.an_offer_shows_only_the_freedom(a, first, b, second, neighbor)
      }

      negotiation.offer(a, first, neighbor) == negotiation.offer(b, second, neighbor)
    }
    (:impossible(first), :impossible(second)) => {
      proof if are_alike {
        negotiation.a_refusal_shows_only_the_freedom(a, first, b, second, neighbor)
      }

      negotiation.conflict(a, first, neighbor) == negotiation.conflict(b, second, neighbor)
    }
    (:not_shared, :not_shared) | (:over_quota, :over_quota) => true
    else => false
  }

  proof_only(is_same or not are_alike)
}

proof fn quota_counts_only_own(standing: [Proposal], proposal: Proposal) {
  claim terms_with(standing, proposal)
    == terms_with(standing.filter(other => other.neighbor == proposal.neighbor), proposal)
}
