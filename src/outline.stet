// What a network leaves open for a few of its events, with all of the others left out.
part proofs/outline

import ./minutes { Minutes }
import ./network { Demand, Event, Network, Schedule, epoch, meets }

// `to` can come from `min` to `max` minutes after `from`.
pub data Gap { from: Event, to: Event, min: Minutes, max: Minutes }

pub fn Gap.demands(self) -> List<Demand> {
  [Demand { from: @from, to: @to, min: @min }, Demand { from: @to, to: @from, min: -@max }]
}

// There's a window for each event, which is its gap from the epoch. A pair of events only has a
// gap if that's tighter than their two windows already make it.
pub data Outline { windows: List<Gap>, gaps: List<Gap> }

// Whether some workable schedule has `to` just this long after `from`.
pub spec fn can_be_apart(network: Network, from: Event, to: Event, minutes: Int) -> Bool {
  from < network.size and to < network.size and any schedule: Schedule {
    network.allows(schedule.times) and schedule.times[to] - schedule.times[from] == minutes
  }
}

// Whether no workable schedule has `to` less than this long after `from`.
pub spec fn is_always_apart(network: Network, from: Event, to: Event, minutes: Int) -> Bool {
  from < network.size and to < network.size and every schedule: Schedule {
    if network.allows(schedule.times) { schedule.times[to] - schedule.times[from] >= minutes }
  }
}

// Every minute from `min` to `max` is workable, and no other is.
pub spec fn is_exact(network: Network, from: Event, to: Event, min: Int, max: Int) -> Bool {
  is_always_apart(network, from, to, min)
    and is_always_apart(network, to, from, -max)
    and every minutes in min..max + 1 { can_be_apart(network, from, to, minutes) }
}

spec fn is_least(network: Network, from: Event, to: Event, minutes: Int) -> Bool {
  can_be_apart(network, from, to, minutes) and is_always_apart(network, from, to, minutes)
}

spec fn is_by_source(network: Network, outgoing: [List<Demand>]) -> Bool {
  outgoing.size == network.size
    and every demand in network.demands { outgoing[demand.from].has(demand) }
    and every event, demands in outgoing {
      every demand in demands { demand.from == event and network.demands.has(demand) }
    }
}

// Returns none if the network has no workable schedule.
// allow(slow-guard): It does far more than that test for each event.
pub fn of(network: Network, events: [Event]) -> Outline? {
  require every event in events { event < network.size }
  claim (result is not none) == network.is_possible()
  claim if result is some(found) {
    found.windows.size == events.size and every i, window in found.windows {
      window.from == epoch
        and window.to == events[i]
        and is_exact(network, epoch, window.to, window.min, window.max)
    }
  }

  claim if result is some(found) {
    every gap in found.gaps { is_exact(network, gap.from, gap.to, gap.min, gap.max) }
  }

  // Nothing is lost by leaving a gap out.
  claim if result is some(found) {
    every i in 0..events.size {
      every j in i + 1..events.size {
        covers(network, found.gaps, found.windows[i], found.windows[j])
      }
    }
  }

  :workable(schedule) = network.solve() else return none
  outgoing = demands_by_source(network)
  from_epoch = least_gaps(network, outgoing, schedule, epoch)
  var windows = List<Gap>(), least = List<List<Int>>()
  for at, event in events {
    invariant windows.size == at and least.size == at
    invariant every i, window in windows {
      window.from == epoch
        and window.to == events[i]
        and is_exact(network, epoch, window.to, window.min, window.max)
    }

    invariant every i, row in least {
      row.size == events.size
        and every j in 0..events.size { is_least(network, events[i], events[j], row[j]) }
    }

    from_event = least_gaps(network, outgoing, schedule, event)
    proof least_gaps_are_exact(network, epoch, event, from_epoch[event], -from_event[epoch])
    windows.push(Gap { from: epoch, to: event, min: from_epoch[event], max: -from_event[epoch] })
    least.push(events.map(other => from_event[other]))
  }

  var gaps = List<Gap>()
  for i in 0..events.size {
    invariant every gap in gaps { is_exact(network, gap.from, gap.to, gap.min, gap.max) }

    for j in i + 1..events.size {
      invariant every a in 0..i {
        every b in a + 1..events.size { covers(network, gaps, windows[a], windows[b]) }
      }

      invariant every b in i + 1..j { covers(network, gaps, windows[i], windows[b]) }

      gap = Gap { from: events[i], to: events[j], min: least[i][j], max: -least[j][i] }
      proof least_gaps_are_exact(network, gap.from, gap.to, gap.min, gap.max)
      if gap.is_tighter_than(windows[i], windows[j]) { gaps.push(gap) }
    }
  }

  Outline { windows, gaps }
}

// Whether two events' gap is listed, or else is exactly what their windows allow.
pub spec fn covers(network: Network, gaps: [Gap], first: Gap, second: Gap) -> Bool {
  any gap in gaps { gap.from == first.to and gap.to == second.to }
    or is_exact(network, first.to, second.to, second.min - first.max, second.max - first.min)
}

fn Gap.is_tighter_than(self, from_window: Gap, to_window: Gap) -> Bool {
  @min > to_window.min - from_window.max or @max < to_window.max - from_window.min
}

fn demands_by_source(network: Network) -> List<List<Demand>> {
  claim is_by_source(network, result)

  var outgoing = List.filled(network.size, List<Demand>())
  for demand in network.demands { outgoing[demand.from].push(demand) }
  outgoing
}

data Visit { event: Event, lead: Int }

fn goes_first(a: Visit, b: Visit) -> Bool { a.lead > b.lead }

// Returns how soon after `source` each event can come. This is Dijkstra's method, with Johnson's
// way around negative gaps. No demand adds to an event's lead over a workable schedule, so if the
// largest lead goes first, each event's demands are only followed once.
fn least_gaps(
  network: Network,
  outgoing: [List<Demand>],
  schedule: [Int],
  source: Event,
) -> List<Int> {
  proved require source < network.size
    and is_by_source(network, outgoing)
    and network.allows(schedule)
  claim result.size == network.size
  claim every event in 0..network.size { is_least(network, source, event, result[event]) }

  period = network.period
  var least = List.filled_by(network.size, event => {
    if event == source { 0 } else { period.earliest(event) - period.latest(source) }
  })

  var is_pending = List.filled(network.size, true)
  var visits = Heap.of(
    List.filled_by(network.size, event => Visit { event, lead: least[event] - schedule[event] }),
    goes_first,
  )

  while visits.pop(goes_first) is some(visit) {
    // Each gap is a true lower bound, and only a pending event can have a demand that's unmet.
    invariant every event in 0..network.size {
      is_always_apart(network, source, event, least[event])
    }

    invariant every event in 0..network.size {
      if is_pending[event] {
        any queued in visits.items() { queued.event == event }
      }
    }

    invariant every demand in network.demands { is_pending[demand.from] or meets(least, demand) }

    if not is_pending[visit.event] { continue }
    is_pending[visit.event] = false
    for at, demand in outgoing[visit.event] {
      invariant every event in 0..network.size {
        is_always_apart(network, source, event, least[event])
      }

      invariant every event in 0..network.size {
        if is_pending[event] {
          any queued in visits.items() { queued.event == event }
        }
      }

      invariant every other in network.demands {
        other.from == visit.event or is_pending[other.from] or meets(least, other)
      }

      invariant is_pending[visit.event]
        or every done in outgoing[visit.event][..at] { meets(least, done) }

      gap = least[visit.event] + demand.min
      if gap > least[demand.to] {
        least[demand.to] = gap
        is_pending[demand.to] = true
        visits.push(Visit { event: demand.to, lead: gap - schedule[demand.to] }, goes_first)
      }
    }
  }

  proof settled_gaps_are_least(network, source, least)
  least
}
