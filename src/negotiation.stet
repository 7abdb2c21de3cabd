// What the depot's limits and some proposals add up to, and what a neighbor is told about that.
import ./depot { Depot, Handovers }
import ./names { Name }
import ./network { Demand, Event, Network, epoch }
import ./outline { Gap, Outline }
import ./terms { Range, Term }

pub data Proposal { neighbor: Text, id: Name, terms: List<Term> }

// Returns none if it names anything but the handovers that are shared with its neighbor.
pub fn Proposal.demands(self, depot: Depot) -> List<Demand>? {
  handovers = depot.shared_with(@neighbor)
  var demands = List<Demand>()
  for term in @terms { demands.append(try term.demands(handovers)) }
  demands
}

fn Proposal.checked_demands(self, depot: Depot) -> List<Demand> {
  @demands(depot) else panic("a proposal's names are checked first")
}

fn combine(depot: Depot, proposals: [Proposal]) -> Network {
  var combined = copy depot.limits
  for proposal in proposals { combined.add(proposal.checked_demands(depot)) }
  combined
}

pub fn is_workable(depot: Depot, proposals: [Proposal]) -> Bool {
  proposals.all(proposal => proposal.demands(depot) is not none)
    and combine(depot, proposals).solve() is :workable(_)
}

// After the depot's limits have changed, returns each proposal that doesn't fit with them and the
// earlier proposals that do.
pub fn misfits(depot: Depot, proposals: [Proposal]) -> List<Proposal> {
  var kept = List<Proposal>()
  keep_those_that_fit(depot, proposals, edit kept)
}

// Returns the rest. Trying them in halves takes few searches when most of them fit.
fn keep_those_that_fit(
  depot: Depot,
  candidates: [Proposal],
  edit kept: List<Proposal>,
) -> List<Proposal> {
  decreases candidates.size

  if is_workable(depot, kept + candidates) {
    kept.extend(candidates)
    return []
  }

  if candidates.size <= 1 { return candidates }
  half = candidates.size / 2
  first = keep_those_that_fit(depot, candidates[..half], edit kept)
  first + keep_those_that_fit(depot, candidates[half..], edit kept)
}

fn outline_of(depot: Depot, standing: [Proposal], handovers: Handovers) -> Outline {
  outline.of(combine(depot, standing), handovers.values())
    else panic("the standing proposals are always workable")
}

// Returns the tightest windows and gaps of the neighbor's handovers.
pub fn offer(depot: Depot, standing: [Proposal], neighbor: Str) -> List<Term> {
  handovers = depot.shared_with(neighbor)
  open = outline_of(depot, standing, handovers)
  names = names_by_event(handovers)
  (open.windows + open.gaps).map(gap => {
    term_for(names, gap.from, gap.to, Range { min: gap.min, max: gap.max })
  })
}

// One demand of a loop. It's from one of the neighbor's proposals, or else it's the depot's.
pub data Step { proposal: Name?, term: Term }

// The steps ask for `shortfall` more minutes than they leave.
pub data Conflict { steps: List<Step>, shortfall: Int }

// Explains to a neighbor why its latest proposal made these unworkable. The loop that was found in
// the whole network may pass through crews' events and other neighbors' proposals. So this finds
// another, between the neighbor's own demands and what it would be offered if it had made none.
pub fn conflict(depot: Depot, proposals: [Proposal], neighbor: Str) -> Conflict {
  handovers = depot.shared_with(neighbor)
  own = proposals.filter(proposal => proposal.neighbor == neighbor)
  open = outline_of(depot, proposals.filter(proposal => proposal.neighbor != neighbor), handovers)

  var visible = Network(depot.limits.size - 1, depot.limits.period)
  visible.add((open.windows + open.gaps).flat_map(gap => gap.demands()))

  // If both sides make the same demand it's the depot's, since withdrawing it wouldn't help.
  var sources = Map<Demand, Name?>()
  for demand in visible.demands { sources[demand] = none }
  for proposal in own {
    demands = proposal.checked_demands(depot)
    visible.add(demands)
    for demand in demands {
      if not sources.has(demand) { sources[demand] = proposal.id }
    }
  }

  :impossible(chain) = visible.solve() else panic("an outline is exact, so it conflicts too")
  names = names_by_event(handovers)
  steps = chain.map(demand => Step {
    proposal: sources.get(demand) else panic("every demand has a source"),
    term: term_for_demand(names, demand),
  })

  Conflict { steps, shortfall: chain.sum(demand => demand.min) }
}

// A negative minimum reads better as a maximum.
fn term_for_demand(names: Map<Event, Text>, demand: Demand) -> Term {
  if demand.to == epoch or (demand.from != epoch and demand.min < 0) {
    term_for(names, demand.to, demand.from, Range { min: none, max: -demand.min })
  } else {
    term_for(names, demand.from, demand.to, Range { min: demand.min, max: none })
  }
}

fn names_by_event(handovers: Handovers) -> Map<Event, Text> {
  var names = Map<Event, Text>()
  for name, event in handovers { names[event] = name }
  names
}

fn term_for(names: Map<Event, Text>, from: Event, to: Event, range: Range) -> Term {
  if from == epoch { return :window(name_of(names, to), range) }
  :gap(name_of(names, from), name_of(names, to), range)
}

fn name_of(names: Map<Event, Text>, event: Event) -> Text {
  names.get(event) else panic("a reply is only about the caller's handovers")
}
