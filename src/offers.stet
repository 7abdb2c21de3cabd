// The windows and gaps that a neighbor is offered.
part of negotiation

// The events that a neighbor knows of. Its outline numbers them by their places here.
fn known_events(handovers: Handovers) -> List<Event> { [epoch] + handovers.values() }

fn outline_of(depot: Depot, standing: [Proposal], handovers: Handovers) -> Outline {
  outline.of(combine(depot, standing), known_events(handovers))
    else panic("the standing proposals are always workable")
}

// Whether a term has both of its ends, and allows just the minutes that are workable.
spec fn is_exact(term: Term, handovers: Handovers, network: Network) -> Bool {
  match term {
    :window(name, Range { min: some(min), max: some(max) }) => {
      event = handovers.get(name) else return false
      outline.is_exact(network, epoch, event, min, max)
    }
    :gap(first, second, Range { min: some(min), max: some(max) }) => {
      from = handovers.get(first) else return false
      to = handovers.get(second) else return false
      outline.is_exact(network, from, to, min, max)
    }
    else => false
  }
}

// Whether two windows by themselves allow just the workable gaps between their handovers.
spec fn imply_exact_gap(first: Term, second: Term, handovers: Handovers, network: Network) -> Bool {
  :window(from, Range { min: some(from_min), max: some(from_max) }) = first else return false
  :window(to, Range { min: some(to_min), max: some(to_max) }) = second else return false
  handovers.get(from) is some(from_event)
    and handovers.get(to) is some(to_event)
    and outline.is_exact(network, from_event, to_event, to_min - from_max, to_max - from_min)
}

spec fn has_gap(offered: [Term], first: Text, second: Text) -> Bool {
  any term in offered { term is :gap(from, to, _) and from == first and to == second }
}

// Whether two schedules have the same times for the epoch and for each of these handovers.
spec fn agree_on(handovers: Handovers, first: [Int], second: [Int]) -> Bool {
  first.size == second.size
    and epoch < first.size
    and first[epoch] == second[epoch]
    and every _, event in handovers { event < first.size and first[event] == second[event] }
}

// Returns the tightest windows and gaps of the neighbor's handovers.
pub fn offer(depot: Depot, standing: [Proposal], neighbor: Str) -> List<Term> {
  spec shared = depot.shared_with(neighbor)
  spec whole = combine(depot, standing)
  spec names = shared.keys()

  // There's one window for each handover, in order, and the rest are gaps.
  claim result.size >= names.size and every i, term in result {
    match term {
      :window(name, _) => i < names.size and name == names[i]
      :gap(..) => i >= names.size
    }
  }

  // A pair has a gap just when its windows don't already say the same.
  claim every i in 0..names.size {
    every j in i + 1..names.size {
      has_gap(result, names[i], names[j]) != imply_exact_gap(result[i], result[j], shared, whole)
    }
  }

  // A neighbor that keeps to the whole offer is never let down, whatever times it picks.
  claim every picked: Schedule {
    if picked.times.size == depot.limits.size
        and every term in result { term.holds(shared, picked.times) } {
      any schedule: Schedule {
        honors(depot, standing, schedule.times) and agree_on(shared, schedule.times, picked.times)
      }
    }
  }

  // No workable schedule is excluded.
  claim every schedule: Schedule {
    if honors(depot, standing, schedule.times) {
      every term in result { term.holds(shared, schedule.times) }
    }
  }

  claim every term in result { is_exact(term, shared, whole) }

  // It names no crew member, and no other neighbor's handover.
  claim every term in result { term.only_names(shared) }

  handovers = depot.shared_with(neighbor)
  open = outline_of(depot, standing, handovers)
  offered = terms_for(handovers.keys(), open)
  proof keeping_to_the_terms_is_enough(whole, handovers, open, offered)
  offered
}

fn terms_for(names: [Text], open: Outline) -> List<Term> {
  (open.windows + open.gaps).map(gap => {
    term_for(names, gap.from, gap.to, Range { min: gap.min, max: gap.max })
  })
}
