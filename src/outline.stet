// What a network leaves open for a few of its events, with all of the others left out.
part proofs/outline, proofs/outline_complete

import ./minutes { Minutes }
import ./network { Demand, Event, Network, Schedule, epoch, is_by_source, meets }

// `to` can come from `min` to `max` minutes after `from`. An outline numbers its events afresh, by
// their places in the list that it was given, so their numbers say nothing of those left out.
pub data Gap { from: Event, to: Event, min: Minutes, max: Minutes }

pub fn Gap.demands(self) -> List<Demand> {
  [Demand { from: @from, to: @to, min: @min }, Demand { from: @to, to: @from, min: -@max }]
}

// The first event is the outline's epoch. Each other event has a window, which is its gap from
// that. A pair of them only has a gap if that's tighter than their two windows already make it.
pub data Outline { windows: List<Gap>, gaps: List<Gap> }

pub spec fn Gap.allows(self, times: [Int]) -> Bool {
  @from < times.size and @to < times.size and @min <= times[@to] - times[@from] <= @max
}

pub spec fn Outline.allows(self, times: [Int]) -> Bool {
  times.size == @windows.size + 1
    and (every window in @windows { window.allows(times) })
    and every gap in @gaps { gap.allows(times) }
}

// Whether a whole schedule gives these events the chosen times, which are in the same order.
pub spec fn is_part_of(times: [Int], events: [Event], chosen: [Int]) -> Bool {
  chosen.size == events.size
    and every i, event in events { event < times.size and times[event] == chosen[i] }
}

// The times that a whole schedule gives to these events.
pub spec fn times_of(events: [Event], times: [Int]) -> Schedule {
  Schedule { times: events.map(event => times.get(event) else 0) }
}

pub spec fn can_be_at(network: Network, events: [Event], chosen: [Int]) -> Bool {
  any schedule: Schedule {
    network.allows(schedule.times) and is_part_of(schedule.times, events, chosen)
  }
}

// Whether some workable schedule has `to` just this long after `from`.
pub spec fn can_be_apart(network: Network, from: Event, to: Event, minutes: Int) -> Bool {
  from < network.size and to < network.size and any schedule: Schedule {
    network.allows(schedule.times) and schedule.times[to] - schedule.times[from] == minutes
  }
}

// Whether no workable schedule has `to` less than this long after `from`.
pub spec fn is_always_apart(network: Network, from: Event, to: Event, minutes: Int) -> Bool {
  from < network.size and to < network.size and every schedule: Schedule {
    if network.allows(schedule.times) { schedule.times[to] - schedule.times[from] >= minutes }
  }
}

// Every minute from `min` to `max` is workable, and no other is.
pub spec fn is_exact(network: Network, from: Event, to: Event, min: Int, max: Int) -> Bool {
  is_always_apart(network, from, to, min)
    and is_always_apart(network, to, from, -max)
    and every minutes in min..max + 1 { can_be_apart(network, from, to, minutes) }
}

spec fn is_least(network: Network, from: Event, to: Event, minutes: Int) -> Bool {
  can_be_apart(network, from, to, minutes) and is_always_apart(network, from, to, minutes)
}

pub spec fn Gap.is_exact(self, network: Network, events: [Event]) -> Bool {
  @from < @to < events.size and is_exact(network, events[@from], events[@to], @min, @max)
}

// Whether two events' gap is either listed, or exactly what their windows allow, but not both.
pub spec fn covers(
  network: Network,
  events: [Event],
  gaps: [Gap],
  first: Gap,
  second: Gap,
) -> Bool {
  first.to < second.to < events.size
    and (any gap in gaps { gap.from == first.to and gap.to == second.to }) != is_exact(
      network,
      events[first.to],
      events[second.to],
      second.min - first.max,
      second.max - first.min,
    )
}

// Returns none if the network has no workable schedule.
// allow(slow-guard): It does far more than that test for each event.
pub fn of(network: Network, events: [Event]) -> Outline? {
  require events.size > 0 and every event in events { event < network.size }
  claim (result is not none) == network.is_possible()
  claim if result is some(found) {
    found.windows.size == events.size - 1 and every i, window in found.windows {
      window.from == epoch and window.to == i + 1 and window.is_exact(network, events)
    }
  }

  claim if result is some(found) {
    every gap in found.gaps { gap.from != epoch and gap.is_exact(network, events) }
  }

  // A gap is left out just when nothing is lost by that.
  claim if result is some(found) {
    every i in 0..found.windows.size {
      every j in i + 1..found.windows.size {
        covers(network, events, found.gaps, found.windows[i], found.windows[j])
      }
    }
  }

  // Any times that keep to all of it can be had together, and no others can.
  claim if result is some(found) {
    every chosen: Schedule {
      found.allows(chosen.times) == can_be_at(network, events, chosen.times)
    }
  }

  least = try least_gaps_among(network, events)
  proof least_gaps_are_all_exact(network, events, least)
  found = from_least_gaps(least)
  prove every chosen: Schedule {
    found.allows(chosen.times) == can_be_at(network, events, chosen.times)
  } by {
    least_gaps_say_it_all(network, events, least, chosen.times)
    prove found.allows(chosen.times) == keeps_to(least, chosen.times) by {
      outline_keeps_least_gaps(least, found, chosen.times)
    }
  }

  found
}

// Two networks that leave their events the same choices of times have the same outline.
pub proof fn shows_only_the_freedom(a: Network, in_a: [Event], b: Network, in_b: [Event]) {
  require in_a.size == in_b.size > 0
  require (every event in in_a { event < a.size }) and every event in in_b { event < b.size }
  require every chosen: Schedule {
    can_be_at(a, in_a, chosen.times) == can_be_at(b, in_b, chosen.times)
  }

  claim if of(a, in_a) returns some(first) {
    if of(b, in_b) returns some(second) { first == second }
  }

  if least_gaps_among(a, in_a) returns some(least_a) {
    if least_gaps_among(b, in_b) returns some(least_b) {
      least_gaps_match(a, in_a, least_a, b, in_b, least_b)
    }
  }
}

spec fn is_square(least: [List<Int>]) -> Bool {
  every row in least { row.size == least.size }
}

spec fn are_least(network: Network, events: [Event], least: [List<Int>]) -> Bool {
  least.size == events.size and is_square(least) and every i in 0..events.size {
    every j in 0..events.size { is_least(network, events[i], events[j], least[i][j]) }
  }
}

// Returns how soon after each of these events each other can come, with a row for each.
fn least_gaps_among(network: Network, events: [Event]) -> List<List<Int>>? {
  proved require every event in events { event < network.size }
  claim (result is not none) == network.is_possible()
  claim if result is some(least) { are_least(network, events, least) }

  :workable(schedule) = network.solve() else return none
  outgoing = network.demands_by_source()
  var least = List<List<Int>>()
  for at, event in events {
    invariant least.size == at
    invariant every i, row in least {
      row.size == events.size
        and every j in 0..events.size { is_least(network, events[i], events[j], row[j]) }
    }

    from_event = least_gaps(network, outgoing, schedule, event)
    least.push(events.map(other => from_event[other]))
  }

  least
}

spec fn Gap.is_from(self, least: [List<Int>]) -> Bool {
  is_square(least)
    and @from < @to < least.size
    and @min == least[@from][@to]
    and @max == -least[@to][@from]
}

// Whether the least gaps between two events are more than their windows give.
spec fn needs_gap(least: [List<Int>], i: Int, j: Int) -> Bool {
  is_square(least)
    and epoch < i < j < least.size
    and (least[i][j] > least[i][epoch] + least[epoch][j]
      or least[j][i] > least[j][epoch] + least[epoch][i])
}

spec fn Outline.is_from(self, least: [List<Int>]) -> Bool {
  @windows.size == least.size - 1
    and (every i, window in @windows {
      window.from == epoch and window.to == i + 1 and window.is_from(least)
    })
    and (every gap in @gaps { gap.is_from(least) and needs_gap(least, gap.from, gap.to) })
    and every i in 1..least.size {
      every j in i + 1..least.size {
        if needs_gap(least, i, j) {
          any gap in @gaps { gap.from == i and gap.to == j }
        }
      }
    }
}

// This sees nothing of the network but these gaps, so an outline can't tell any more about it.
fn from_least_gaps(least: [List<Int>]) -> Outline {
  proved require least.size > 0 and is_square(least)
  claim result.is_from(least)

  windows = List.filled_by(least.size - 1, i => gap_between(least, epoch, i + 1))
  var gaps = List<Gap>()
  for i in 1..least.size {
    for j in i + 1..least.size {
      invariant every gap in gaps { gap.is_from(least) and needs_gap(least, gap.from, gap.to) }
      invariant every a in 1..i {
        every b in a + 1..least.size {
          if needs_gap(least, a, b) {
            any gap in gaps { gap.from == a and gap.to == b }
          }
        }
      }

      gap = gap_between(least, i, j)
      if gap.is_tighter_than(windows[i - 1], windows[j - 1]) { gaps.push(gap) }
    }
  }

  Outline { windows, gaps }
}

fn gap_between(least: [List<Int>], from: Event, to: Event) -> Gap {
  Gap { from, to, min: least[from][to], max: -least[to][from] }
}

fn Gap.is_tighter_than(self, from_window: Gap, to_window: Gap) -> Bool {
  @min > to_window.min - from_window.max or @max < to_window.max - from_window.min
}

data Visit { event: Event, lead: Int }

fn goes_first(a: Visit, b: Visit) -> Bool { a.lead > b.lead }

// Returns how soon after `source` each event can come. This is Dijkstra's method, with Johnson's
// way around negative gaps. No demand adds to an event's lead over a workable schedule, so if the
// largest lead goes first, each event's demands are only followed once.
fn least_gaps(
  network: Network,
  outgoing: [List<Demand>],
  schedule: [Int],
  source: Event,
) -> List<Int> {
  proved require source < network.size
    and is_by_source(network, outgoing)
    and network.allows(schedule)
  claim result.size == network.size
  claim every event in 0..network.size { is_least(network, source, event, result[event]) }

  period = network.period
  var least = List.filled_by(network.size, event => {
    if event == source { 0 } else { period.earliest(event) - period.latest(source) }
  })

  var is_pending = List.filled(network.size, true)
  var visits = Heap.of(
    List.filled_by(network.size, event => Visit { event, lead: least[event] - schedule[event] }),
    goes_first,
  )

  while visits.pop(goes_first) is some(visit) {
    // Each gap is a true lower bound, and only a pending event can have a demand that's unmet.
    invariant every event in 0..network.size {
      is_always_apart(network, source, event, least[event])
    }

    invariant every event in 0..network.size {
      if is_pending[event] {
        any queued in visits.items() { queued.event == event }
      }
    }

    invariant every demand in network.demands { is_pending[demand.from] or meets(least, demand) }

    if not is_pending[visit.event] { continue }
    is_pending[visit.event] = false
    for at, demand in outgoing[visit.event] {
      invariant every event in 0..network.size {
        is_always_apart(network, source, event, least[event])
      }

      invariant every event in 0..network.size {
        if is_pending[event] {
          any queued in visits.items() { queued.event == event }
        }
      }

      invariant every other in network.demands {
        other.from == visit.event or is_pending[other.from] or meets(least, other)
      }

      invariant is_pending[visit.event]
        or every done in outgoing[visit.event][..at] { meets(least, done) }

      gap = least[visit.event] + demand.min
      if gap > least[demand.to] {
        least[demand.to] = gap
        is_pending[demand.to] = true
        visits.push(Visit { event: demand.to, lead: gap - schedule[demand.to] }, goes_first)
      }
    }
  }

  proof settled_gaps_are_least(network, source, least)
  least
}
