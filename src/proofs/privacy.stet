part of negotiation

proof fn outlines_match(a: Depot, at_a: [Proposal], b: Depot, at_b: [Proposal], neighbor: Str) {
  require leave_same_freedom(a, at_a, b, at_b, neighbor)
  claim if outline_of(a, at_a, a.shared_with(neighbor)) returns first {
    if outline_of(b, at_b, b.shared_with(neighbor)) returns second { first == second }
  } by {
    outline.shows_only_the_freedom(
      combine(a, at_a),
      known_events(a.shared_with(neighbor)),
      combine(b, at_b),
      known_events(b.shared_with(neighbor)),
    )
  }
}

proof fn choice_carries_over(
  a: Depot,
  at_a: [Proposal],
  b: Depot,
  at_b: [Proposal],
  neighbor: Str,
  chosen: [Int],
) {
  require look_alike(a, at_a, b, at_b, neighbor)
  claim if leaves_open(a, at_a, neighbor, chosen) { leaves_open(b, at_b, neighbor, chosen) }

  (with_a, with_b) = (a.shared_with(neighbor), b.shared_with(neighbor))
  own = at_a.filter(proposal => proposal.neighbor == neighbor)
  others_at_a = at_a.filter(proposal => proposal.neighbor != neighbor)
  others_at_b = at_b.filter(proposal => proposal.neighbor != neighbor)
  if leaves_open(a, at_a, neighbor, chosen) {
    prove leaves_open(a, others_at_a, neighbor, Schedule { times: chosen }.times)
    prove every first: Schedule, second: Schedule {
      if honors(a, at_a, first.times)
          and outline.is_part_of(first.times, [epoch] + with_a.values(), chosen)
          and honors(b, others_at_b, second.times)
          and outline.is_part_of(second.times, [epoch] + with_b.values(), chosen) {
        honors(b, at_b, second.times)
      }
    } by {
      prove every proposal in own {
        every term in proposal.terms { term.holds(with_b, second.times) }
      } by {
        term_carries_over(term, with_a, first.times, with_b, second.times, chosen)
      }
    }
  }
}

proof fn term_carries_over(
  term: Term,
  with_a: Handovers,
  first: [Int],
  with_b: Handovers,
  second: [Int],
  chosen: [Int],
) {
  require with_a.keys() == with_b.keys() and term.holds(with_a, first)
  require outline.is_part_of(first, [epoch] + with_a.values(), chosen)
  require outline.is_part_of(second, [epoch] + with_b.values(), chosen)
  claim term.holds(with_b, second)
}

proof fn a_schedule_leaves_a_choice(depot: Depot, proposals: [Proposal], neighbor: Str) {
  require depot.is_sound()
  claim can_honor(depot, proposals)
    == any chosen: Schedule { leaves_open(depot, proposals, neighbor, chosen.times) }

  events = [epoch] + depot.shared_with(neighbor).values()
  prove every schedule: Schedule {
    if honors(depot, proposals, schedule.times) {
      any chosen: Schedule { leaves_open(depot, proposals, neighbor, chosen.times) }
    }
  } by {
    part = outline.times_of(events, schedule.times)
    prove outline.is_part_of(schedule.times, events, part.times)
  }
}

proof fn putting_in_touches_only_own(proposals: [Proposal], proposal: Proposal) {
  spec neighbor = proposal.neighbor
  claim put_in(proposals, proposal).filter(other => other.neighbor != neighbor)
    == proposals.filter(other => other.neighbor != neighbor)
  claim put_in(proposals, proposal).filter(other => other.neighbor == neighbor)
    == put_in(proposals.filter(other => other.neighbor == neighbor), proposal)

  taking_out_touches_only_own(proposals, neighbor, proposal.id)
}

proof fn taking_out_touches_only_own(proposals: [Proposal], neighbor: Str, id: Name) {
  claim take_out(proposals, neighbor, id).filter(other => other.neighbor != neighbor)
    == proposals.filter(other => other.neighbor != neighbor)
  claim take_out(proposals, neighbor, id).filter(other => other.neighbor == neighbor)
    == take_out(proposals.filter(other => other.neighbor == neighbor), neighbor, id)

  if proposals.size > 0 {
    taking_out_touches_only_own(proposals[..proposals.size - 1], neighbor, id)
  }
}
