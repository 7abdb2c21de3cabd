// The windows and gaps that a neighbor is offered.
part of negotiation

fn outline_of(depot: Depot, standing: [Proposal], handovers: Handovers) -> Outline {
  outline.of(combine(depot, standing), handovers.values())
    else panic("the standing proposals are always workable")
}

// Whether a term has both of its ends, and allows just the minutes that are workable.
spec fn is_exact(term: Term, handovers: Handovers, network: Network) -> Bool {
  match term {
    :window(name, Range { min: some(min), max: some(max) }) => {
      event = handovers.get(name) else return false
      outline.is_exact(network, epoch, event, min, max)
    }
    :gap(first, second, Range { min: some(min), max: some(max) }) => {
      from = handovers.get(first) else return false
      to = handovers.get(second) else return false
      outline.is_exact(network, from, to, min, max)
    }
    else => false
  }
}

// Returns the tightest windows and gaps of the neighbor's handovers.
pub fn offer(depot: Depot, standing: [Proposal], neighbor: Str) -> List<Term> {
  claim result.size >= depot.shared_with(neighbor).size
  claim every term in result {
    is_exact(term, depot.shared_with(neighbor), combine(depot, standing))
  }

  // It names no crew member, and no other neighbor's handover.
  claim every term in result { term.only_names(depot.shared_with(neighbor)) }

  handovers = depot.shared_with(neighbor)
  open = outline_of(depot, standing, handovers)
  names = names_by_event(handovers)
  (open.windows + open.gaps).map(gap => {
    term_for(names, gap.from, gap.to, Range { min: gap.min, max: gap.max })
  })
}

fn names_by_event(handovers: Handovers) -> Map<Event, Text> {
  claim every event, name in result { handovers.get(name) == event }

  var names = Map<Event, Text>()
  for name, event in handovers { names[event] = name }
  names
}

fn term_for(names: Map<Event, Text>, from: Event, to: Event, range: Range) -> Term {
  if from == epoch { return :window(name_of(names, to), range) }
  :gap(name_of(names, from), name_of(names, to), range)
}

fn name_of(names: Map<Event, Text>, event: Event) -> Text {
  names.get(event) else panic("a reply is only about the caller's handovers")
}
