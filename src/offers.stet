// The windows and gaps that a neighbor is offered.
part of negotiation

// The events that a neighbor knows of. Its outline numbers them by their places here.
fn known_events(handovers: Handovers) -> List<Event> { [epoch] + handovers.values() }

fn outline_of(depot: Depot, standing: [Proposal], handovers: Handovers) -> Outline {
  outline.of(combine(depot, standing), known_events(handovers))
    else panic("the standing proposals are always workable")
}

// Whether a term has both of its ends, and allows just the minutes that are workable.
spec fn is_exact(term: Term, handovers: Handovers, network: Network) -> Bool {
  match term {
    :window(name, Range { min: some(min), max: some(max) }) => {
      event = handovers.get(name) else return false
      outline.is_exact(network, epoch, event, min, max)
    }
    :gap(first, second, Range { min: some(min), max: some(max) }) => {
      from = handovers.get(first) else return false
      to = handovers.get(second) else return false
      outline.is_exact(network, from, to, min, max)
    }
    else => false
  }
}

// Returns the tightest windows and gaps of the neighbor's handovers.
pub fn offer(depot: Depot, standing: [Proposal], neighbor: Str) -> List<Term> {
  claim result.size >= depot.shared_with(neighbor).size
  claim every term in result {
    is_exact(term, depot.shared_with(neighbor), combine(depot, standing))
  }

  // It names no crew member, and no other neighbor's handover.
  claim every term in result { term.only_names(depot.shared_with(neighbor)) }

  handovers = depot.shared_with(neighbor)
  terms_for(handovers.keys(), outline_of(depot, standing, handovers))
}

fn terms_for(names: [Text], open: Outline) -> List<Term> {
  (open.windows + open.gaps).map(gap => {
    term_for(names, gap.from, gap.to, Range { min: gap.min, max: gap.max })
  })
}

// The events are numbered as in an outline, so the first name is that of event 1.
fn term_for(names: [Text], from: Event, to: Event, range: Range) -> Term {
  if from == epoch { return :window(names[to - 1], range) }
  :gap(names[from - 1], names[to - 1], range)
}
