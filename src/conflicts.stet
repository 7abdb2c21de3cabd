// The loop that explains a refusal to a neighbor.
part of negotiation

// One demand of a loop. It's from one of the neighbor's proposals, or else it's the depot's.
pub data Step { proposal: Name?, term: Term }

// The steps ask for `shortfall` more minutes than they leave.
pub data Conflict { steps: List<Step>, shortfall: Int }

// Whether a step names none of the proposals, or else one of this neighbor's.
spec fn is_own(source: Name?, proposals: [Proposal], neighbor: Str) -> Bool {
  source is none
    or any proposal in proposals { proposal.neighbor == neighbor and source == proposal.id }
}

// Explains to a neighbor why its latest proposal made these unworkable. The loop that was found in
// the whole network may pass through crews' events and other neighbors' proposals. So this finds
// another, between the neighbor's own demands and what it would be offered if it had made none.
pub fn conflict(depot: Depot, proposals: [Proposal], neighbor: Str) -> Conflict {
  claim every step in result.steps { step.term.only_names(depot.shared_with(neighbor)) }
  claim every step in result.steps { is_own(step.proposal, proposals, neighbor) }

  handovers = depot.shared_with(neighbor)
  own = proposals.filter(proposal => proposal.neighbor == neighbor)
  open = outline_of(depot, proposals.filter(proposal => proposal.neighbor != neighbor), handovers)
  explain(handovers.keys(), open, own)
}

// Every window is inside this, so its limits are never part of a loop.
const all_time = Period { first: -max_minutes, last: max_minutes }

// There may be several loops, and which one is found depends on every event and limit that's
// searched. So this is given only what the neighbor may know, and not even the depot's period.
fn explain(names: [Text], open: Outline, own: [Proposal]) -> Conflict {
  claim every step in result.steps { step.term.only_names(numbered(names)) }
  claim every step in result.steps {
    step.proposal is none or any proposal in own { step.proposal == proposal.id }
  }

  var visible = Network(names.size, all_time)
  ours = (open.windows + open.gaps).flat_map(gap => gap.demands())
  visible.add(ours)

  // If both sides make the same demand it's the depot's, since withdrawing it wouldn't help.
  var sources = Map<Demand, Name?>()
  for demand in ours { sources[demand] = none }
  events = numbered(names)
  for proposal in own {
    invariant every _, source in sources {
      source is none or any maker in own { source == maker.id }
    }

    demands =
      terms.all_demands(proposal.terms, events) else panic("a proposal's names are checked first")
    visible.add(demands)
    for demand in demands {
      if not sources.has(demand) { sources[demand] = proposal.id }
    }
  }

  :impossible(chain) = visible.solve() else panic("an outline is exact, so it conflicts too")
  steps = chain.map(demand => Step {
    proposal: sources.get(demand) else panic("every demand has a source"),
    term: term_for_demand(names, demand),
  })

  Conflict { steps, shortfall: chain.sum(demand => demand.min) }
}

fn numbered(names: [Text]) -> Map<Text, Event> {
  claim every name, event in result { 1 <= event <= names.size and names[event - 1] == name }
  claim every name in names { result.has(name) }

  var events = Map<Text, Event>()
  for at, name in names { events[name] = at + 1 }
  events
}

// A negative minimum reads better as a maximum.
fn term_for_demand(names: [Text], demand: Demand) -> Term {
  if demand.to == epoch or (demand.from != epoch and demand.min < 0) {
    term_for(names, demand.to, demand.from, Range { min: none, max: -demand.min })
  } else {
    term_for(names, demand.from, demand.to, Range { min: demand.min, max: none })
  }
}
