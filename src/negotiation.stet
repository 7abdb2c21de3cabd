// What the depot's limits and some proposals add up to, and what a neighbor is told about that.
part proofs/negotiation

import ./depot { Depot, Handovers }
import ./names { Name }
import ./network { Demand, Event, Network, Schedule, epoch, meets }
import ./outline { Gap, Outline }
import ./terms { Range, Term }

pub data Proposal { neighbor: Text, id: Name, terms: List<Term> }

pub spec fn Proposal.is_shared(self, depot: Depot) -> Bool {
  every term in @terms { term.only_names(depot.shared_with(@neighbor)) }
}

pub spec fn Proposal.holds(self, depot: Depot, times: [Int]) -> Bool {
  every term in @terms { term.holds(depot.shared_with(@neighbor), times) }
}

// Whether these times meet the depot's limits, and every term of every proposal.
pub spec fn honors(depot: Depot, proposals: [Proposal], times: [Int]) -> Bool {
  depot.limits.allows(times) and every proposal in proposals { proposal.holds(depot, times) }
}

pub spec fn can_honor(depot: Depot, proposals: [Proposal]) -> Bool {
  any schedule: Schedule { honors(depot, proposals, schedule.times) }
}

pub proof fn fewer_can_be_honored(depot: Depot, proposals: [Proposal], fewer: [Proposal]) {
  require can_honor(depot, proposals) and every proposal in fewer { proposals.has(proposal) }
  claim can_honor(depot, fewer)
}

// Returns none if it names anything but the handovers that are shared with its neighbor.
pub fn Proposal.demands(self, depot: Depot) -> List<Demand>? {
  claim (result is not none) == @is_shared(depot)
  claim if result is some(found) {
    every schedule: Schedule {
      @holds(depot, schedule.times) == every demand in found { meets(schedule.times, demand) }
    }
  }

  handovers = depot.shared_with(@neighbor)
  var demands = List<Demand>()
  for at, term in @terms {
    invariant every schedule: Schedule {
      (every done in @terms[..at] { done.holds(handovers, schedule.times) })
        == every demand in demands { meets(schedule.times, demand) }
    }

    demands.append(try term.demands(handovers))
  }

  demands
}

fn Proposal.checked_demands(self, depot: Depot) -> List<Demand> {
  @demands(depot) else panic("a proposal's names are checked first")
}

fn combine(depot: Depot, proposals: [Proposal]) -> Network {
  claim every schedule: Schedule {
    result.allows(schedule.times) == honors(depot, proposals, schedule.times)
  }

  var combined = copy depot.limits
  for proposal in proposals { combined.add(proposal.checked_demands(depot)) }

  combined
}

pub fn is_workable(depot: Depot, proposals: [Proposal]) -> Bool {
  claim result == can_honor(depot, proposals)

  proposals.all(proposal => proposal.demands(depot) is not none)
    and combine(depot, proposals).solve() is :workable(_)
}

// The proposals that are kept if each is tried in turn, with those that were kept before it.
pub spec fn kept_in_turn(depot: Depot, proposals: [Proposal]) -> [Proposal] {
  last = proposals.last() else return []
  before = kept_in_turn(depot, proposals[..proposals.size - 1])
  if can_honor(depot, before + [last]) { before + [last] } else { before }
}

pub spec fn left_out_in_turn(depot: Depot, proposals: [Proposal]) -> [Proposal] {
  last = proposals.last() else return []
  earlier = proposals[..proposals.size - 1]
  before = left_out_in_turn(depot, earlier)
  if can_honor(depot, kept_in_turn(depot, earlier) + [last]) { before } else { before + [last] }
}

pub spec fn without(proposals: [Proposal], dropped: [Proposal]) -> [Proposal] {
  proposals.filter(proposal => not dropped.has(proposal))
}

// After the depot's limits have changed, returns each proposal that doesn't fit with them and the
// earlier proposals that do.
pub fn misfits(depot: Depot, proposals: [Proposal]) -> List<Proposal> {
  claim result == left_out_in_turn(depot, proposals)

  // What's left is workable, and no promise is broken that could have been kept beside it.
  claim if depot.limits.is_possible() {
    result.is_empty() == can_honor(depot, proposals)
      and can_honor(depot, without(proposals, result))
      and every misfit in result { not can_honor(depot, without(proposals, result) + [misfit]) }
  } by {
    the_rest_are_a_best_fit(depot, proposals, result)
  }

  claim every misfit in result { proposals.has(misfit) } by {
    turns_split_the_proposals(depot, proposals)
  }

  var kept = List<Proposal>()
  keep_those_that_fit(depot, proposals, 0, proposals.size, edit kept)
}

// Returns the rest of those from `start` up to `end`. Trying them in halves takes few searches when
// most of them fit.
fn keep_those_that_fit(
  depot: Depot,
  proposals: [Proposal],
  start: Size,
  end: Size,
  edit kept: List<Proposal>,
) -> List<Proposal> {
  require start <= end <= proposals.size
  proved require kept == kept_in_turn(depot, proposals[..start])
  claim kept == kept_in_turn(depot, proposals[..end])
  claim left_out_in_turn(depot, proposals[..start]) + result
    == left_out_in_turn(depot, proposals[..end])
  decreases end - start

  candidates = proposals[start..end]
  if is_workable(depot, kept + candidates) {
    proof all_are_kept(depot, proposals, start, end)
    kept.extend(candidates)
    return []
  }

  if candidates.size <= 1 { return copy candidates }
  middle = start + candidates.size / 2
  first = keep_those_that_fit(depot, proposals, start, middle, edit kept)
  first + keep_those_that_fit(depot, proposals, middle, end, edit kept)
}

fn outline_of(depot: Depot, standing: [Proposal], handovers: Handovers) -> Outline {
  outline.of(combine(depot, standing), handovers.values())
    else panic("the standing proposals are always workable")
}

// Whether a term has both of its ends, and allows just the minutes that are workable.
spec fn is_exact(term: Term, handovers: Handovers, network: Network) -> Bool {
  match term {
    :window(name, Range { min: some(min), max: some(max) }) => {
      event = handovers.get(name) else return false
      outline.is_exact(network, epoch, event, min, max)
    }
    :gap(first, second, Range { min: some(min), max: some(max) }) => {
      from = handovers.get(first) else return false
      to = handovers.get(second) else return false
      outline.is_exact(network, from, to, min, max)
    }
    else => false
  }
}

// Returns the tightest windows and gaps of the neighbor's handovers.
pub fn offer(depot: Depot, standing: [Proposal], neighbor: Str) -> List<Term> {
  claim result.size >= depot.shared_with(neighbor).size
  claim every term in result {
    is_exact(term, depot.shared_with(neighbor), combine(depot, standing))
  }

  // It names no crew member, and no other neighbor's handover.
  claim every term in result { term.only_names(depot.shared_with(neighbor)) }

  handovers = depot.shared_with(neighbor)
  open = outline_of(depot, standing, handovers)
  names = names_by_event(handovers)
  (open.windows + open.gaps).map(gap => {
    term_for(names, gap.from, gap.to, Range { min: gap.min, max: gap.max })
  })
}

// One demand of a loop. It's from one of the neighbor's proposals, or else it's the depot's.
pub data Step { proposal: Name?, term: Term }

// The steps ask for `shortfall` more minutes than they leave.
pub data Conflict { steps: List<Step>, shortfall: Int }

// Whether a step names none of the proposals, or else one of this neighbor's.
spec fn is_own(source: Name?, proposals: [Proposal], neighbor: Str) -> Bool {
  source is none
    or any proposal in proposals { proposal.neighbor == neighbor and source == proposal.id }
}

// Explains to a neighbor why its latest proposal made these unworkable. The loop that was found in
// the whole network may pass through crews' events and other neighbors' proposals. So this finds
// another, between the neighbor's own demands and what it would be offered if it had made none.
pub fn conflict(depot: Depot, proposals: [Proposal], neighbor: Str) -> Conflict {
  claim every step in result.steps { step.term.only_names(depot.shared_with(neighbor)) }
  claim every step in result.steps { is_own(step.proposal, proposals, neighbor) }

  handovers = depot.shared_with(neighbor)
  own = proposals.filter(proposal => proposal.neighbor == neighbor)
  open = outline_of(depot, proposals.filter(proposal => proposal.neighbor != neighbor), handovers)

  var visible = Network(depot.limits.size - 1, depot.limits.period)
  visible.add((open.windows + open.gaps).flat_map(gap => gap.demands()))

  // If both sides make the same demand it's the depot's, since withdrawing it wouldn't help.
  var sources = Map<Demand, Name?>()
  for demand in visible.demands { sources[demand] = none }
  for proposal in own {
    invariant every _, source in sources { is_own(source, proposals, neighbor) }

    demands = proposal.checked_demands(depot)
    visible.add(demands)
    for demand in demands {
      if not sources.has(demand) { sources[demand] = proposal.id }
    }
  }

  :impossible(chain) = visible.solve() else panic("an outline is exact, so it conflicts too")
  names = names_by_event(handovers)
  steps = chain.map(demand => Step {
    proposal: sources.get(demand) else panic("every demand has a source"),
    term: term_for_demand(names, demand),
  })

  Conflict { steps, shortfall: chain.sum(demand => demand.min) }
}

// A negative minimum reads better as a maximum.
fn term_for_demand(names: Map<Event, Text>, demand: Demand) -> Term {
  if demand.to == epoch or (demand.from != epoch and demand.min < 0) {
    term_for(names, demand.to, demand.from, Range { min: none, max: -demand.min })
  } else {
    term_for(names, demand.from, demand.to, Range { min: demand.min, max: none })
  }
}

fn names_by_event(handovers: Handovers) -> Map<Event, Text> {
  claim every event, name in result { handovers.get(name) == event }

  var names = Map<Event, Text>()
  for name, event in handovers { names[event] = name }
  names
}

fn term_for(names: Map<Event, Text>, from: Event, to: Event, range: Range) -> Term {
  if from == epoch { return :window(name_of(names, to), range) }
  :gap(name_of(names, from), name_of(names, to), range)
}

fn name_of(names: Map<Event, Text>, event: Event) -> Text {
  names.get(event) else panic("a reply is only about the caller's handovers")
}
