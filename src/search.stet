// The search for a schedule, which delays events until every demand is met.
part of network

// The demands that begin at each event.
pub type Outgoing = List<List<Demand>>

pub spec fn is_by_source(network: Network, outgoing: [List<Demand>]) -> Bool {
  outgoing.size == network.size
    and every demand in network.demands { outgoing[demand.from].has(demand) }
    and every event, demands in outgoing {
      every demand in demands { demand.from == event and network.demands.has(demand) }
    }
}

pub fn Network.demands_by_source(self) -> Outgoing {
  claim is_by_source(self, result)

  var outgoing = List.filled(@size, List<Demand>())
  for demand in @demands { outgoing[demand.from].push(demand) }
  outgoing
}

spec fn is_well_filed(outgoing: [List<Demand>]) -> Bool {
  every event, demands in outgoing {
    every demand in demands { demand.from == event and demand.to < outgoing.size }
  }
}

spec fn meets_all(times: [Int], outgoing: [List<Demand>]) -> Bool {
  times.size == outgoing.size and every demands in outgoing {
    every demand in demands { meets(times, demand) }
  }
}

type Progress =
  | met    // The demands that begin at this event are met.
  | due    // They have to be looked at.
  | stale  // That can wait, since whatever delayed this event is going to delay it again.

// Returns a loop if the demands can't all be met. This is the Bellman-Ford method with a queue, and
// with Tarjan's way of setting stale events aside, without which delays would follow one another
// all the way down a long chain.
fn delay_until_met(outgoing: [List<Demand>], edit times: List<Int>) -> List<Demand>? {
  proved require is_well_filed(outgoing) and times.size == outgoing.size
  claim if result is some(chain) {
    is_impossible_loop(outgoing, chain)
  } else {
    meets_all(times, outgoing)
  }

  var progress = List.filled(times.size, Progress.due), is_queued = List.filled(times.size, true)
  var causes = List<Demand?>.filled(times.size, none)  // the demand that last delayed each event
  var queue = Deque<Event>()
  for event in 0..times.size { queue.push_back(event) }

  while queue.pop_front() is some(event) {
    invariant is_up_to_date(progress, outgoing, times, except: none)

    is_queued[event] = false
    if progress[event] is :stale { continue }
    progress[event] = :met
    for at, demand in outgoing[event] {
      invariant is_up_to_date(progress, outgoing, times, except: event)
      invariant every done in outgoing[event][..at] { meets(times, done) }

      if times[demand.to] >= times[event] + demand.min { continue }
      mark_stale(outgoing, causes, edit progress, demand.to)
      if progress[event] is :stale { return loop_through(outgoing, causes, times, event) }

      times[demand.to] = times[event] + demand.min
      causes[demand.to] = demand
      progress[demand.to] = :due
      if not replace(edit is_queued[demand.to], true) { queue.push_back(demand.to) }
    }
  }

  if not progress.all(each => each is :met) { panic("a stale event is always delayed again") }
  none
}

spec fn is_up_to_date(
  progress: [Progress],
  outgoing: [List<Demand>],
  times: [Int],
  except: Event?,
) -> Bool {
  progress.size == times.size == outgoing.size and every event, demands in outgoing {
    if progress[event] is :met and except != event {
      every demand in demands { meets(times, demand) }
    }
  }
}

// Marks an event that's about to be delayed, and every event whose time follows from its time.
fn mark_stale(
  outgoing: [List<Demand>],
  causes: [Demand?],
  edit progress: [Progress],
  first: Event,
) {
  proved require first < progress.size
  claim progress[first] is :stale
  claim every event, now in progress { now is :stale or now == (old progress)[event] }

  var stack: List<Event> = [first]
  while stack.pop() is some(event) {
    invariant progress[first] is :stale or stack == [first]

    // Only an event whose demands have been looked at can have delayed another.
    if replace(edit progress[event], :stale) is not :met { continue }
    for demand in outgoing[event] {
      if causes[demand.to] == demand { stack.push(demand.to) }
    }
  }
}

// The event would delay one of its own causes. If it would delay several, this takes the loop with
// the largest shortfall, so it never has a demand where a tighter one joins the same two events.
fn loop_through(
  outgoing: [List<Demand>],
  causes: [Demand?],
  times: [Int],
  last: Event,
) -> List<Demand> {
  claim is_impossible_loop(outgoing, result)

  var trail = List<Demand>(), steps_back = Map.of_pairs([(last, 0)]), event = last
  while causes[event] is some(cause) {
    trail.push(cause)
    event = cause.from
    steps_back[event] = trail.size
  }

  ways_back = outgoing[last].filter(demand => steps_back.has(demand.to))
  closing = ways_back.max_by(demand => demand.min - times[demand.to]) else panic("there's a loop")
  chain = trail[..steps_back[closing.to]].reversed() + [closing]

  // It begins at its lowest event, so that it doesn't depend on where the search entered it.
  lowest = chain.find_min_by(demand => demand.from) else panic("a loop isn't empty")
  found = chain[lowest..] + chain[..lowest]
  if not is_impossible_loop(outgoing, found) { panic("a loop of causes is always impossible") }
  found
}

fn is_impossible_loop(outgoing: [List<Demand>], chain: [Demand]) -> Bool {
  chain.all(demand => demand.from < outgoing.size and outgoing[demand.from].has(demand))
    and chain.size > 0
    and every i in 1..chain.size { chain[i].from == chain[i - 1].to }
    and chain[0].from == chain[chain.size - 1].to
    and chain.sum(demand => demand.min) > 0
}
