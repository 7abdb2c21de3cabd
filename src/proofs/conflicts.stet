part of negotiation

spec fn is_source(
  source: Name?,
  demand: Demand,
  ours: [Demand],
  own: [Proposal],
  events: Map<Text, Event>,
) -> Bool {
  if source is none { return ours.has(demand) }
  any proposal in own {
    source == proposal.id and any term in proposal.terms { term.makes(demand, events) }
  }
}

proof fn a_step_is_true_of_its_source(
  step: Step,
  demand: Demand,
  names: [Text],
  open: Outline,
  ours: [Demand],
  own: [Proposal],
  events: Map<Text, Event>,
) {
  require is_numbering(events, names) and is_source(step.proposal, demand, ours, own, events)
  require step.term.legs() == [leg_for(names, demand.from, demand.to, demand.min)]
  require every known in ours {
    any gap in open.windows + open.gaps {
      known == Demand { from: gap.from, to: gap.to, min: gap.min }
        or known == Demand { from: gap.to, to: gap.from, min: -gap.max }
    }
  }

  claim if step.proposal is none {
    is_in_outline(step.term, names, open)
  } else {
    step.is_from(own)
  }
}

proof fn outline_implies(
  term: Term,
  depot: Depot,
  others: [Proposal],
  handovers: Handovers,
  open: Outline,
) {
  spec events = [epoch] + handovers.values()

  require is_in_outline(term, handovers.keys(), open)
  require every gap in open.windows + open.gaps {
    gap.from < gap.to < events.size and every schedule: Schedule {
      if honors(depot, others, schedule.times) {
        Range { min: gap.min, max: gap.max }.holds(events[gap.from], events[gap.to], schedule.times)
      }
    }
  }

  claim is_implied(term, handovers, depot, others)
}

spec fn time_of(name: Text?, events: Map<Text, Event>, times: [Int]) -> Int {
  event = terms.event_named(name, events) else return 0
  times.get(event) else 0
}

proof fn a_closed_loop_cannot_hold(found: Conflict, events: Map<Text, Event>, times: [Int]) {
  require found.is_closed_loop()
  claim any step in found.steps { not step.term.holds(events, times) }

  if every step in found.steps { step.term.holds(events, times) } {
    legs_add_up(found.steps, events, times, found.steps.size)
  }
}

// The ends of the first `count` steps are at least as far apart as their minutes add up to.
proof fn legs_add_up(steps: [Step], events: Map<Text, Event>, times: [Int], count: Int) {
  require 1 <= count <= steps.size
  require every step in steps {
    step.term.legs().size == 1 and step.term.holds(events, times)
  }

  require every i in 1..steps.size { steps[i].leg().from == steps[i - 1].leg().to }
  claim time_of(steps[count - 1].leg().to, events, times)
      - time_of(steps[0].leg().from, events, times)
    >= steps[..count].sum(step => step.leg().min)

  if count > 1 { legs_add_up(steps, events, times, count - 1) }
}

proof fn names_are_handovers(term: Term, handovers: Handovers, events: Map<Text, Event>) {
  require is_numbering(events, handovers.keys()) and term.only_names(events)
  claim term.only_names(handovers)
}

// A term means the same whether its handovers have the depot's numbers or an outline's.
proof fn either_numbering_will_do(
  term: Term,
  handovers: Handovers,
  events: Map<Text, Event>,
  times: [Int],
  chosen: [Int],
) {
  require is_numbering(events, handovers.keys())
  require outline.is_part_of(times, [epoch] + handovers.values(), chosen)
  claim term.holds(handovers, times) == term.holds(events, chosen)
}

// The freedom that all of the proposals leave is what the others' leave, narrowed by the
// neighbor's.
proof fn own_narrow_the_rest(
  depot: Depot,
  proposals: [Proposal],
  neighbor: Str,
  events: Map<Text, Event>,
  chosen: [Int],
) {
  spec handovers = depot.shared_with(neighbor)
  spec own = proposals.filter(proposal => proposal.neighbor == neighbor)
  spec others = proposals.filter(proposal => proposal.neighbor != neighbor)

  require is_numbering(events, handovers.keys())

  claim leaves_open(depot, proposals, neighbor, chosen)
    == (leaves_open(depot, others, neighbor, chosen) and suits(own, events, chosen))

  prove every schedule: Schedule {
    if outline.is_part_of(schedule.times, [epoch] + handovers.values(), chosen) {
      honors(depot, proposals, schedule.times)
        == (honors(depot, others, schedule.times) and suits(own, events, chosen))
    }
  } by {
    prove every proposal in own {
      every term in proposal.terms {
        term.holds(handovers, schedule.times) == term.holds(events, chosen)
      }
    } by {
      either_numbering_will_do(term, handovers, events, schedule.times, chosen)
    }
  }
}

proof fn workable_if_own_suit_the_rest(
  depot: Depot,
  proposals: [Proposal],
  neighbor: Str,
  events: Map<Text, Event>,
) {
  spec own = proposals.filter(proposal => proposal.neighbor == neighbor)
  spec others = proposals.filter(proposal => proposal.neighbor != neighbor)

  require is_numbering(events, depot.shared_with(neighbor).keys())

  claim every chosen: Schedule {
    if leaves_open(depot, others, neighbor, chosen.times) and suits(own, events, chosen.times) {
      can_honor(depot, proposals)
    }
  } by {
    own_narrow_the_rest(depot, proposals, neighbor, events, chosen.times)
  }
}

proof fn a_true_loop_leaves_no_schedule(
  found: Conflict,
  depot: Depot,
  proposals: [Proposal],
  neighbor: Str,
) {
  spec handovers = depot.shared_with(neighbor)
  spec own = proposals.filter(proposal => proposal.neighbor == neighbor)
  spec others = proposals.filter(proposal => proposal.neighbor != neighbor)

  require found.is_closed_loop() and every step in found.steps {
    if step.proposal is none {
      is_implied(step.term, handovers, depot, others)
    } else {
      step.is_from(own)
    }
  }

  claim not can_honor(depot, proposals)

  prove every schedule: Schedule { not honors(depot, proposals, schedule.times) } by {
    a_closed_loop_cannot_hold(found, handovers, schedule.times)
    if honors(depot, proposals, schedule.times) {
      prove honors(depot, others, schedule.times)
      prove every step in found.steps { step.term.holds(handovers, schedule.times) }
    }
  }
}
