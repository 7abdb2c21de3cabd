// The loop that explains a refusal to a neighbor.
part of negotiation

// One demand of a loop. It's from one of the neighbor's proposals, or else it's the depot's.
pub data Step { proposal: Name?, term: Term }

// The steps ask for `shortfall` more minutes than they leave.
pub data Conflict { steps: List<Step>, shortfall: Int }

// Whether a step names none of the proposals, or else one of this neighbor's.
spec fn is_own(source: Name?, proposals: [Proposal], neighbor: Str) -> Bool {
  source is none
    or any proposal in proposals { proposal.neighbor == neighbor and source == proposal.id }
}

// Explains to a neighbor why its latest proposal made these unworkable. The loop that was found in
// the whole network may pass through crews' events and other neighbors' proposals. So this finds
// another, between the neighbor's own demands and what it would be offered if it had made none.
pub fn conflict(depot: Depot, proposals: [Proposal], neighbor: Str) -> Conflict {
  claim every step in result.steps { step.term.only_names(depot.shared_with(neighbor)) }
  claim every step in result.steps { is_own(step.proposal, proposals, neighbor) }

  handovers = depot.shared_with(neighbor)
  own = proposals.filter(proposal => proposal.neighbor == neighbor)
  open = outline_of(depot, proposals.filter(proposal => proposal.neighbor != neighbor), handovers)

  var visible = Network(depot.limits.size - 1, depot.limits.period)
  visible.add((open.windows + open.gaps).flat_map(gap => gap.demands()))

  // If both sides make the same demand it's the depot's, since withdrawing it wouldn't help.
  var sources = Map<Demand, Name?>()
  for demand in visible.demands { sources[demand] = none }
  for proposal in own {
    invariant every _, source in sources { is_own(source, proposals, neighbor) }

    demands = proposal.checked_demands(depot)
    visible.add(demands)
    for demand in demands {
      if not sources.has(demand) { sources[demand] = proposal.id }
    }
  }

  :impossible(chain) = visible.solve() else panic("an outline is exact, so it conflicts too")
  names = names_by_event(handovers)
  steps = chain.map(demand => Step {
    proposal: sources.get(demand) else panic("every demand has a source"),
    term: term_for_demand(names, demand),
  })

  Conflict { steps, shortfall: chain.sum(demand => demand.min) }
}

// A negative minimum reads better as a maximum.
fn term_for_demand(names: Map<Event, Text>, demand: Demand) -> Term {
  if demand.to == epoch or (demand.from != epoch and demand.min < 0) {
    term_for(names, demand.to, demand.from, Range { min: none, max: -demand.min })
  } else {
    term_for(names, demand.from, demand.to, Range { min: demand.min, max: none })
  }
}
