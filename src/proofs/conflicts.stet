part of negotiation

spec fn is_source(
  source: Name?,
  demand: Demand,
  ours: [Demand],
  own: [Proposal],
  events: Map<Text, Event>,
) -> Bool {
  if source is none { return ours.has(demand) }
  any proposal in own {
    source == proposal.id and any term in proposal.terms { term.makes(demand, events) }
  }
}

proof fn outline_implies(
  term: Term,
  depot: Depot,
  others: [Proposal],
  handovers: Handovers,
  open: Outline,
) {
  spec events = [epoch] + handovers.values()

  require is_in_outline(term, handovers.keys(), open)
  require every gap in open.windows + open.gaps {
    gap.from < gap.to < events.size and every schedule: Schedule {
      if honors(depot, others, schedule.times) {
        Range { min: gap.min, max: gap.max }.holds(events[gap.from], events[gap.to], schedule.times)
      }
    }
  }

  claim is_implied(term, handovers, depot, others)
}

spec fn time_of(name: Text?, events: Map<Text, Event>, times: [Int]) -> Int {
  event = terms.event_named(name, events) else return 0
  times.get(event) else 0
}

proof fn a_closed_loop_cannot_hold(found: Conflict, events: Map<Text, Event>, times: [Int]) {
  require found.is_closed_loop()
  claim any step in found.steps { not step.term.holds(events, times) }

  if every step in found.steps { step.term.holds(events, times) } {
    legs_add_up(found.steps, events, times, found.steps.size)
  }
}

// The ends of the first `count` steps are at least as far apart as their minutes add up to.
proof fn legs_add_up(steps: [Step], events: Map<Text, Event>, times: [Int], count: Int) {
  require 1 <= count <= steps.size
  require every step in steps {
    step.term.legs().size == 1 and step.term.holds(events, times)
  }

  require every i in 1..steps.size { steps[i].leg().from == steps[i - 1].leg().to }
  claim time_of(steps[count - 1].leg().to, events, times)
      - time_of(steps[0].leg().from, events, times)
    >= steps[..count].sum(step => step.leg().min)

  if count > 1 { legs_add_up(steps, events, times, count - 1) }
}
