// What a network leaves open for a few of its events, with all of the others left out.
import ./minutes { Minutes }
import ./network { Demand, Event, Network, epoch }

// `to` can come from `min` to `max` minutes after `from`.
pub data Gap { from: Event, to: Event, min: Minutes, max: Minutes }

pub fn Gap.demands(self) -> List<Demand> {
  [Demand { from: @from, to: @to, min: @min }, Demand { from: @to, to: @from, min: -@max }]
}

// There's a window for each event, which is its gap from the epoch. A pair of events only has a
// gap if that's tighter than their two windows already make it.
pub data Outline { windows: List<Gap>, gaps: List<Gap> }

// Returns none if the network has no workable schedule.
pub fn of(network: Network, events: [Event]) -> Outline? {
  require every event in events { event < network.size }

  :workable(schedule) = network.solve() else return none
  outgoing = demands_by_source(network)
  from_epoch = least_gaps(network, outgoing, schedule, epoch)
  var windows = List<Gap>(), least = List<List<Int>>()
  for event in events {
    from_event = least_gaps(network, outgoing, schedule, event)
    windows.push(Gap { from: epoch, to: event, min: from_epoch[event], max: -from_event[epoch] })
    least.push(events.map(other => from_event[other]))
  }

  var gaps = List<Gap>()
  for i in 0..events.size {
    for j in i + 1..events.size {
      gap = Gap { from: events[i], to: events[j], min: least[i][j], max: -least[j][i] }
      if gap.is_tighter_than(windows[i], windows[j]) { gaps.push(gap) }
    }
  }

  Outline { windows, gaps }
}

fn Gap.is_tighter_than(self, from_window: Gap, to_window: Gap) -> Bool {
  @min > to_window.min - from_window.max or @max < to_window.max - from_window.min
}

fn demands_by_source(network: Network) -> List<List<Demand>> {
  var outgoing = List.filled(network.size, List<Demand>())
  for demand in network.demands { outgoing[demand.from].push(demand) }
  outgoing
}

data Visit { event: Event, lead: Int }

fn goes_first(a: Visit, b: Visit) -> Bool { a.lead > b.lead }

// Returns how soon after `source` each event can come. This is Dijkstra's method, with Johnson's
// way around negative gaps. No demand adds to an event's lead over a workable schedule, so if the
// largest lead goes first, each event's demands are only followed once.
fn least_gaps(
  network: Network,
  outgoing: [List<Demand>],
  schedule: [Int],
  source: Event,
) -> List<Int> {
  period = network.period
  var least = List.filled_by(network.size, event => {
    if event == source { 0 } else { period.earliest(event) - period.latest(source) }
  })

  var is_pending = List.filled(network.size, true)
  var visits = Heap.of(
    List.filled_by(network.size, event => Visit { event, lead: least[event] - schedule[event] }),
    goes_first,
  )

  while visits.pop(goes_first) is some(visit) {
    if not is_pending[visit.event] { continue }
    is_pending[visit.event] = false
    for demand in outgoing[visit.event] {
      gap = least[visit.event] + demand.min
      if gap > least[demand.to] {
        least[demand.to] = gap
        is_pending[demand.to] = true
        visits.push(Visit { event: demand.to, lead: gap - schedule[demand.to] }, goes_first)
      }
    }
  }

  least
}
