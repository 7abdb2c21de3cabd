// The loop that explains a refusal to a neighbor.
part of negotiation

// One demand of a loop. It's from one of the neighbor's proposals, or else it's the depot's.
pub data Step { proposal: Name?, term: Term }

// The steps ask for `shortfall` more minutes than they leave.
pub data Conflict { steps: List<Step>, shortfall: Int }

spec fn Step.leg(self) -> Leg {
  @term.legs().first() else Leg { from: none, to: none, min: 0 }
}

// Whether each step has one end of a range, and begins where the last one ended, all the way round,
// and the minutes that they ask for add up to the shortfall.
spec fn Conflict.is_closed_loop(self) -> Bool {
  @steps.size > 0
    and (every step in @steps { step.term.legs().size == 1 })
    and (every i in 1..@steps.size { @steps[i].leg().from == @steps[i - 1].leg().to })
    and @steps[0].leg().from == @steps[@steps.size - 1].leg().to
    and @shortfall == @steps.sum(step => step.leg().min)
    and @shortfall > 0
}

// Whether the proposal that a step names is one of these, and has a term with that very end.
spec fn Step.is_from(self, proposals: [Proposal]) -> Bool {
  any proposal in proposals {
    @proposal == proposal.id and any term in proposal.terms { term.legs().has(@leg()) }
  }
}

// Whether every schedule that meets the depot's limits and these proposals meets this term too.
spec fn is_implied(term: Term, handovers: Handovers, depot: Depot, proposals: [Proposal]) -> Bool {
  every schedule: Schedule {
    if honors(depot, proposals, schedule.times) { term.holds(handovers, schedule.times) }
  }
}

// Explains to a neighbor why its latest proposal made these unworkable. The loop that was found in
// the whole network may pass through crews' events and other neighbors' proposals. So this finds
// another, between the neighbor's own demands and what it would be offered if it had made none.
pub fn conflict(depot: Depot, proposals: [Proposal], neighbor: Str) -> Conflict {
  spec shared = depot.shared_with(neighbor)
  claim result.is_closed_loop()
  claim every step in result.steps { step.term.only_names(shared) }

  // Each step is true of the source that it names.
  claim every step in result.steps {
    if step.proposal is none {
      is_implied(step.term, shared, depot, proposals.filter(other => other.neighbor != neighbor))
    } else {
      step.is_from(proposals.filter(proposal => proposal.neighbor == neighbor))
    }
  }

  // There are no times at which all of the steps hold.
  claim every schedule: Schedule {
    any step in result.steps { not step.term.holds(shared, schedule.times) }
  } by {
    a_closed_loop_cannot_hold(result, shared, schedule.times)
  }

  handovers = depot.shared_with(neighbor)
  own = proposals.filter(proposal => proposal.neighbor == neighbor)
  others = proposals.filter(proposal => proposal.neighbor != neighbor)
  open = outline_of(depot, others, handovers)
  found = explain(handovers.keys(), open, own)
  prove every step in found.steps {
    if step.proposal is none { is_implied(step.term, handovers, depot, others) }
  } by {
    outline_implies(step.term, depot, others, handovers, open)
  }

  found
}

// Every window is inside this, so its limits are never part of a loop.
const all_time = Period { first: -max_minutes, last: max_minutes }

// Whether a term is one end of a window or a gap of the outline.
spec fn is_in_outline(term: Term, names: [Text], open: Outline) -> Bool {
  any gap in open.windows + open.gaps {
    term.legs() == [leg_for(names, gap.from, gap.to, gap.min)]
      or term.legs() == [leg_for(names, gap.to, gap.from, -gap.max)]
  }
}

spec fn leg_for(names: [Text], from: Int, to: Int, min: Int) -> Leg {
  Leg { from: names.get(from - 1), to: names.get(to - 1), min }
}

// There may be several loops, and which one is found depends on every event and limit that's
// searched. So this is given only what the neighbor may know, and not even the depot's period.
fn explain(names: [Text], open: Outline, own: [Proposal]) -> Conflict {
  claim result.is_closed_loop()
  claim every step in result.steps { step.term.only_names(numbered(names)) }
  claim every step in result.steps {
    if step.proposal is none { is_in_outline(step.term, names, open) } else { step.is_from(own) }
  }

  var visible = Network(names.size, all_time)
  ours = (open.windows + open.gaps).flat_map(gap => gap.demands())
  visible.add(ours)

  // If both sides make the same demand it's the depot's, since withdrawing it wouldn't help.
  var sources = Map<Demand, Name?>()
  for demand in ours { sources[demand] = none }
  events = numbered(names)
  for proposal in own {
    invariant every demand, source in sources { is_source(source, demand, ours, own, events) }

    demands =
      terms.all_demands(proposal.terms, events) else panic("a proposal's names are checked first")
    visible.add(demands)
    for demand in demands {
      invariant every known, source in sources { is_source(source, known, ours, own, events) }

      if not sources.has(demand) { sources[demand] = proposal.id }
    }
  }

  :impossible(chain) = visible.solve() else panic("an outline is exact, so it conflicts too")
  steps = chain.map(demand => Step {
    proposal: sources.get(demand) else panic("every demand has a source"),
    term: term_for_demand(names, demand),
  })

  Conflict { steps, shortfall: chain.sum(demand => demand.min) }
}

fn numbered(names: [Text]) -> Map<Text, Event> {
  claim every name, event in result { 1 <= event <= names.size and names[event - 1] == name }
  claim every name in names { result.has(name) }

  var events = Map<Text, Event>()
  for at, name in names { events[name] = at + 1 }
  events
}

// A negative minimum reads better as a maximum.
fn term_for_demand(names: [Text], demand: Demand) -> Term {
  claim result.legs() == [leg_for(names, demand.from, demand.to, demand.min)]

  if demand.to == epoch or (demand.from != epoch and demand.min < 0) {
    term_for(names, demand.to, demand.from, Range { min: none, max: -demand.min })
  } else {
    term_for(names, demand.from, demand.to, Range { min: demand.min, max: none })
  }
}
