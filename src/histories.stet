// Rules that compare several calls. Each function makes those calls, and is proved to return true
// whatever was saved. Nothing calls them.
part of state

// Whatever was saved, dropping the misfits leaves just the other proposals, which are workable. So
// the next start finds no misfits.
pub fn dropping_misfits_mends_the_schedule(edit state: State, depot: Depot) -> ProofOnly<Bool> {
  claim result

  before = state.standing()
  misfits = negotiation.misfits(depot, before)
  state.drop(misfits, none)
  after = state.standing()
  spec rest = negotiation.without(before, misfits)
  prove every proposal in after { rest.has(proposal) }
  proof if depot.limits.is_possible() { negotiation.fewer_can_be_honored(depot, rest, after) }
  next_misfits = negotiation.misfits(depot, after)
  proof_only(
    (every proposal: Proposal { after.has(proposal) == rest.has(proposal) })
      and if depot.limits.is_possible() {
        negotiation.can_honor(depot, after) and next_misfits.is_empty()
      } else {
        true
      }
  )
}

pub fn withdrawing_keeps_the_schedule_possible(edit state: State, key: ProposalKey) -> Bool {
  claim result

  before = state.standing()
  if not negotiation.is_workable(state.depot(), before) { return true }
  _ = state.withdraw(key)
  after = state.standing()
  proof negotiation.fewer_can_be_honored(state.depot(), before, after)
  negotiation.is_workable(state.depot(), after)
}

// Two depots that look alike to a neighbor answer its proposal alike, whatever their crews and
// their other neighbors are doing.
pub fn proposing_shows_only_the_freedom(
  edit at_a: State,
  edit at_b: State,
  proposal: Proposal,
) -> ProofOnly<Bool> {
  claim result

  neighbor = proposal.neighbor
  (a, b) = (at_a.depot(), at_b.depot())
  (before_a, before_b) = (at_a.standing(), at_b.standing())
  spec are_alike =
    a.is_sound() and b.is_sound() and negotiation.look_alike(a, before_a, b, before_b, neighbor)
  proof if are_alike {
    negotiation.alike_depots_stay_alike(a, before_a, b, before_b, proposal)
    negotiation.alike_depots_leave_same_freedom(
      a,
      negotiation.put_in(before_a, proposal),
      b,
      negotiation.put_in(before_b, proposal),
      neighbor,
    )
    quota_counts_only_own(before_a, proposal)
    quota_counts_only_own(before_b, proposal)
  }

  is_same = match (at_a.propose(proposal), at_b.propose(proposal)) {
    (:accepted(first), :accepted(second)) => {
      proof if are_alike {
        negotiation.an_offer_shows_only_the_freedom(a, first, b, second, neighbor)
      }

      negotiation.offer(a, first, neighbor) == negotiation.offer(b, second, neighbor)
    }
    (:impossible(first), :impossible(second)) => {
      proof if are_alike {
        negotiation.a_refusal_shows_only_the_freedom(a, first, b, second, neighbor)
      }

      negotiation.conflict(a, first, neighbor) == negotiation.conflict(b, second, neighbor)
    }
    (:not_shared, :not_shared) | (:over_quota, :over_quota) => true
    else => false
  }

  proof_only(is_same or not are_alike)
}

// They answer its withdrawal alike too, if it has a notice with that id at both or at neither.
pub fn withdrawing_shows_only_the_freedom(
  edit at_a: State,
  edit at_b: State,
  key: ProposalKey,
) -> ProofOnly<Bool> {
  claim result

  (neighbor, id) = key
  (a, b) = (at_a.depot(), at_b.depot())
  (before_a, before_b) = (at_a.standing(), at_b.standing())
  spec are_alike = a.is_sound()
    and b.is_sound()
    and negotiation.look_alike(a, before_a, b, before_b, neighbor)
    and at_a.notices.has(key) == at_b.notices.has(key)

  // The neighbor has the same proposals at both, so the id is missing at both or at neither.
  proof has_key_if_listed(at_a, neighbor, id, before_a)
  proof has_key_if_listed(at_b, neighbor, id, before_b)
  is_same = match (at_a.withdraw(key), at_b.withdraw(key)) {
    (some(first), some(second)) => {
      proof if are_alike {
        (left_a, left_b) = (
          negotiation.take_out(before_a, neighbor, id),
          negotiation.take_out(before_b, neighbor, id),
        )
        negotiation.alike_depots_stay_alike_without(a, before_a, b, before_b, neighbor, id)
        negotiation.alike_depots_leave_same_freedom(a, left_a, b, left_b, neighbor)
        negotiation.same_proposals_leave_same_freedom(a, first, left_a, neighbor)
        negotiation.same_proposals_leave_same_freedom(b, second, left_b, neighbor)
        negotiation.an_offer_shows_only_the_freedom(a, first, b, second, neighbor)
      }

      negotiation.offer(a, first, neighbor) == negotiation.offer(b, second, neighbor)
    }
    (none, none) => true
    else => false
  }

  proof_only(is_same or not are_alike)
}

// Once a new proposal has been made and withdrawn, every neighbor gets the offer that it got
// before.
pub fn withdrawing_restores_every_offer(edit state: State, proposal: Proposal, asker: Str) -> Bool {
  claim result

  if state.proposals.has(proposal.key()) { return true }
  (depot, before) = (state.depot(), state.standing())
  _ = state.propose(proposal)
  _ = state.withdraw(proposal.key())
  after = state.standing()
  proof negotiation.same_proposals_leave_same_freedom(depot, before, after, asker)
  proof negotiation.an_offer_shows_only_the_freedom(depot, before, depot, after, asker)
  negotiation.offer(depot, before, asker) == negotiation.offer(state.depot(), after, asker)
}

// CHECK's answer is RELOAD's, if nothing happens in between.
pub fn a_check_foretells_the_reload(
  edit state: State,
  depot: Frozen<Depot>,
  named: Set<ProposalKey>,
  reason: Reason?,
  callers: [Text],
) -> Bool {
  claim result

  checked = state.left_without(named)
  is_indiscreet = state.is_indiscreet(depot, named, reason, callers)
  match (checked, is_indiscreet, state.reload(depot, named, reason, callers)) {
    (none, _, :missing) | (some(_), true, :indiscreet) => true
    (some(left), false, :done) => negotiation.objection(depot, left) is none
    (some(left), false, :unworkable(judged)) =>
      judged == left and negotiation.objection(depot, left) is not none
    else => false
  }
}

proof fn has_key_if_listed(state: State, neighbor: Str, id: Name, standing: [Proposal]) {
  require every proposal: Proposal { standing.has(proposal) == state.stands(proposal) }
  claim state.proposals.has((neighbor, id))
    == any own in standing.filter(other => other.neighbor == neighbor) { own.id == id }

  if state.proposals.get((neighbor, id)) is some(terms) {
    prove standing.has(Proposal { neighbor, id, terms })
  }
}

proof fn quota_counts_only_own(standing: [Proposal], proposal: Proposal) {
  claim terms_with(standing, proposal)
    == terms_with(standing.filter(other => other.neighbor == proposal.neighbor), proposal)
}
