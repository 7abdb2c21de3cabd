// The loop that explains a refusal to a neighbor.
part of negotiation

// One demand of a loop. It's from one of the neighbor's proposals, or else it's the depot's.
pub data Step { proposal: Name?, term: Term }

// The steps ask for `shortfall` more minutes than they leave.
pub data Conflict { steps: List<Step>, shortfall: Int }

spec fn Step.leg(self) -> Leg {
  @term.legs().first() else Leg { from: none, to: none, min: 0 }
}

// Whether each step has one end of a range, and begins where the last one ended, all the way round,
// and the minutes that they ask for add up to the shortfall.
spec fn Conflict.is_closed_loop(self) -> Bool {
  @steps.size > 0
    and (every step in @steps { step.term.legs().size == 1 })
    and (every i in 1..@steps.size { @steps[i].leg().from == @steps[i - 1].leg().to })
    and @steps[0].leg().from == @steps[@steps.size - 1].leg().to
    and @shortfall == @steps.sum(step => step.leg().min)
    and @shortfall > 0
}

// Whether the proposal that a step names is one of these, and has a term with that very end.
spec fn Step.is_from(self, proposals: [Proposal]) -> Bool {
  any proposal in proposals {
    @proposal == proposal.id and any term in proposal.terms { term.legs().has(@leg()) }
  }
}

// Whether every schedule that meets the depot's limits and these proposals meets this term too.
spec fn is_implied(term: Term, handovers: Handovers, depot: Depot, proposals: [Proposal]) -> Bool {
  every schedule: Schedule {
    if honors(depot, proposals, schedule.times) { term.holds(handovers, schedule.times) }
  }
}

// Explains to a neighbor why its latest proposal made these unworkable. The loop that was found in
// the whole network may pass through crews' events and other neighbors' proposals. So this finds
// another, between the neighbor's own demands and what it would be offered if it had made none.
// Returns none if they're workable after all.
pub fn conflict(depot: Depot, proposals: [Proposal], neighbor: Str) -> Conflict? {
  spec shared = depot.shared_with(neighbor)

  // Nothing that's hidden is ever needed to explain a refusal.
  claim (result is none) == can_honor(depot, proposals)

  claim if result is some(found) { found.is_closed_loop() }
  claim if result is some(found) {
    every step in found.steps { step.term.only_names(shared) }
  }

  // Each step is true of the source that it names.
  claim if result is some(found) {
    every step in found.steps {
      if step.proposal is none {
        is_implied(step.term, shared, depot, proposals.filter(other => other.neighbor != neighbor))
      } else {
        step.is_from(proposals.filter(proposal => proposal.neighbor == neighbor))
      }
    }
  }

  // There are no times at which all of the steps hold.
  claim if result is some(found) {
    every schedule: Schedule {
      any step in found.steps { not step.term.holds(shared, schedule.times) }
    }
  }

  handovers = depot.shared_with(neighbor)
  own = proposals.filter(proposal => proposal.neighbor == neighbor)
  others = proposals.filter(proposal => proposal.neighbor != neighbor)
  open = outline_of(depot, others, handovers)
  prove every chosen: Schedule {
    open.allows(chosen.times) == leaves_open(depot, others, neighbor, chosen.times)
  }

  proof workable_if_own_suit_the_rest(depot, proposals, neighbor, numbered(handovers.keys()))
  found = try explain(handovers.keys(), open, own)
  prove every step in found.steps {
    if step.proposal is none { is_implied(step.term, handovers, depot, others) }
  } by {
    outline_implies(step.term, depot, others, handovers, open)
  }

  prove every schedule: Schedule {
    any step in found.steps { not step.term.holds(handovers, schedule.times) }
  } by {
    a_closed_loop_cannot_hold(found, handovers, schedule.times)
  }

  // This step only makes the proof quicker.
  prove every step in found.steps { step.term.only_names(handovers) } by {
    names_are_handovers(step.term, handovers, numbered(handovers.keys()))
  }

  proof a_true_loop_leaves_no_schedule(found, depot, proposals, neighbor)
  found
}

// Every window is inside this, so its limits are never part of a loop.
const all_time = Period { first: -max_minutes, last: max_minutes }

// Whether a term is one end of a window or a gap of the outline.
spec fn is_in_outline(term: Term, names: [Text], open: Outline) -> Bool {
  any gap in open.windows + open.gaps {
    term.legs() == [leg_for(names, gap.from, gap.to, gap.min)]
      or term.legs() == [leg_for(names, gap.to, gap.from, -gap.max)]
  }
}

spec fn suits(proposals: [Proposal], events: Map<Text, Event>, times: [Int]) -> Bool {
  every proposal in proposals {
    every term in proposal.terms { term.holds(events, times) }
  }
}

// There may be several loops, and which one is found depends on every event and limit that's
// searched. So this is given only what the neighbor may know, and not even the depot's period.
fn explain(names: [Text], open: Outline, own: [Proposal]) -> Conflict? {
  proved require open.windows.size == names.size
  claim if result is none {
    any chosen: Schedule {
      open.allows(chosen.times) and suits(own, numbered(names), chosen.times)
    }
  }

  claim if result is some(found) {
    found.is_closed_loop() and every step in found.steps {
      step.term.only_names(numbered(names))
        and if step.proposal is none {
          is_in_outline(step.term, names, open)
        } else {
          step.is_from(own)
        }
    }
  }

  var visible = Network(names.size, all_time)
  ours = (open.windows + open.gaps).flat_map(gap => gap.demands())
  visible.add(ours)

  // If both sides make the same demand it's the depot's, since withdrawing it wouldn't help.
  var sources = Map<Demand, Name?>()
  for demand in ours { sources[demand] = none }
  events = numbered(names)
  for at, proposal in own {
    invariant visible.size == names.size + 1
    invariant every chosen: Schedule {
      if visible.allows(chosen.times) {
        open.allows(chosen.times) and suits(own[..at], events, chosen.times)
      }
    }

    invariant every demand, source in sources { is_source(source, demand, ours, own, events) }

    demands =
      terms.all_demands(proposal.terms, events) else panic("a proposal's names are checked first")
    visible.add(demands)
    for demand in demands {
      invariant every known, source in sources { is_source(source, known, ours, own, events) }

      if not sources.has(demand) { sources[demand] = proposal.id }
    }
  }

  :impossible(chain) = visible.solve() else return none
  steps = chain.map(demand => Step {
    proposal: sources.get(demand) else panic("every demand has a source"),
    term: term_for_demand(names, demand),
  })

  prove every i, step in steps {
    if step.proposal is none { is_in_outline(step.term, names, open) } else { step.is_from(own) }
  } by {
    a_step_is_true_of_its_source(step, chain[i], names, open, ours, own, events)
  }

  Conflict { steps, shortfall: chain.sum(demand => demand.min) }
}
