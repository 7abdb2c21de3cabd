// What the depot's limits and some proposals add up to, and what a neighbor is told about that.
import ./depot { Depot, Handovers }
import ./names { Name }
import ./network { Demand, Event, Network, epoch }
import ./outline { Gap, Outline }
import ./terms { Range, Term }

pub data Proposal { neighbor: Text, id: Name, terms: List<Term> }

// Returns none if it names anything but the handovers that are shared with its neighbor.
pub fn Proposal.demands(self, depot: Depot) -> List<Demand>? {
  handovers = depot.shared_with(@neighbor)
  var demands = List<Demand>()
  for term in @terms { demands.append(try term.demands(handovers)) }
  demands
}

fn combine(depot: Depot, proposals: [Proposal]) -> Network {
  var combined = copy depot.limits
  for proposal in proposals {
    combined.add(proposal.demands(depot) else panic("a proposal's names are checked first"))
  }

  combined
}

fn outline_of(depot: Depot, standing: [Proposal], handovers: Handovers) -> Outline {
  outline.of(combine(depot, standing), handovers.values())
    else panic("the standing proposals are always workable")
}

// Returns the tightest windows and gaps of the neighbor's handovers.
pub fn offer(depot: Depot, standing: [Proposal], neighbor: Str) -> List<Term> {
  handovers = depot.shared_with(neighbor)
  open = outline_of(depot, standing, handovers)
  names = names_by_event(handovers)
  (open.windows + open.gaps).map(gap => {
    term_for(names, gap.from, gap.to, Range { min: gap.min, max: gap.max })
  })
}

fn names_by_event(handovers: Handovers) -> Map<Event, Text> {
  var names = Map<Event, Text>()
  for name, event in handovers { names[event] = name }
  names
}

fn term_for(names: Map<Event, Text>, from: Event, to: Event, range: Range) -> Term {
  if from == epoch { return :window(name_of(names, to), range) }
  :gap(name_of(names, from), name_of(names, to), range)
}

fn name_of(names: Map<Event, Text>, event: Event) -> Text {
  names.get(event) else panic("a reply is only about the caller's handovers")
}
