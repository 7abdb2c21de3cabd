// A network that's kept workable as demands are added. It holds on to a schedule, so trying a few
// more demands only costs the delays that they cause.
part of network

pub type Plan { outgoing: Outgoing, times: List<Int> }
  claim is_well_filed(@outgoing) and meets_all(@times, @outgoing)

pub spec fn Plan.allows(self, times: [Int]) -> Bool { meets_all(times, @outgoing) }

// Returns none if the network has no workable schedule.
pub fn Plan.of(network: Network) -> Plan? {
  claim (result is not none) == network.is_possible()
  claim if result is some(plan) {
    every schedule: Schedule {
      plan.allows(schedule.times) == network.allows(schedule.times)
    }
  }

  :workable(times) = network.solve() else return none
  Plan { outgoing: network.demands_by_source(), times }
}

// Adds all of the demands if they can be met too, and otherwise none of them.
// allow(slow-guard): It goes through the list anyway, to add it.
pub fn Plan.try_add(edit self, demands: [Demand]) -> Bool {
  require every demand in demands { demand.from < @times.size and demand.to < @times.size }
  claim result == any schedule: Schedule {
    (old self).allows(schedule.times) and every demand in demands { meets(schedule.times, demand) }
  }

  claim result or identical(self, old self)
  claim if result {
    every schedule: Schedule {
      @allows(schedule.times)
        == ((old self).allows(schedule.times)
          and every demand in demands { meets(schedule.times, demand) })
    }
  }

  var times = copy @times
  for at, demand in demands {
    invariant @outgoing.size == (old self).outgoing.size and every event, now in @outgoing {
      now == (old self).outgoing[event] + begin_at(event, demands[..at])
    }

    invariant every schedule: Schedule {
      meets_all(schedule.times, @outgoing)
        == ((old self).allows(schedule.times)
          and every done in demands[..at] { meets(schedule.times, done) })
    }

    if not make_room(@outgoing, edit times, demand) {
      pop_each(edit @outgoing, demands[..at])
      return false
    }

    @outgoing[demand.from].push(demand)
  }

  @times = times
  true
}

spec fn begin_at(event: Int, demands: [Demand]) -> [Demand] {
  demands.filter(demand => demand.from == event)
}

// Takes out demands that were the last to be added.
fn pop_each(edit outgoing: [List<Demand>], demands: [Demand]) {
  claim every event, now in outgoing {
    (old outgoing)[event].starts_with(now)
      and now.size + begin_at(event, demands).size == (old outgoing)[event].size
  }

  for demand in demands {
    _ = outgoing[demand.from].pop() else panic("the demand was pushed")
  }
}

// Delays events until `added` is met too, or returns false if no schedule can meet it. This is
// Dijkstra's method. The other demands were met, so none passes on a longer delay than it's given,
// and if the longest goes first, each event's demands are only followed once.
fn make_room(outgoing: [List<Demand>], edit times: List<Int>, added: Demand) -> Bool {
  proved require is_well_filed(outgoing) and meets_all(times, outgoing)
  proved require added.from < times.size and added.to < times.size
  claim if result {
    meets_all(times, outgoing) and meets(times, added)
  } else {
    every schedule: Schedule {
      not (meets_all(schedule.times, outgoing) and meets(schedule.times, added))
    }
  }

  start = times[added.from]
  if times[added.to] >= start + added.min { return true }
  if added.to == added.from { return false }

  before = copy times
  var backlog = Backlog {}, is_pending = List.filled(times.size, false)
  times[added.to] = start + added.min
  is_pending[added.to] = true
  backlog.push(added.to, times[added.to] - before[added.to])
  while backlog.pop() is some(event) {
    invariant times[added.from] == start and meets(times, added)
    invariant every other in 0..times.size {
      if is_pending[other] { backlog.has(other) }
    }

    invariant every other, demands in outgoing {
      is_pending[other] or every demand in demands { meets(times, demand) }
    }

    if not replace(edit is_pending[event], false) { continue }
    time = times[event]
    for at, demand in outgoing[event] {
      invariant times[added.from] == start and meets(times, added)
      invariant is_forced(outgoing, added, times, is_pending)

      invariant every other, demands in outgoing {
        other == event or is_pending[other] or every demand in demands { meets(times, demand) }
      }

      invariant is_pending[event]
        or (times[event] == time and every done in outgoing[event][..at] { meets(times, done) })

      if times[demand.to] >= time + demand.min { continue }

      // Each of these delays follows from `added`, so this one would have it delay itself.
      if demand.to == added.from { return false }
      times[demand.to] = time + demand.min
      is_pending[demand.to] = true
      backlog.push(demand.to, times[demand.to] - before[demand.to])
    }
  }

  true
}

// Whether every schedule that meets the demands has each pending event at least as long after the
// start of `added` as these times do.
spec fn is_forced(
  outgoing: [List<Demand>],
  added: Demand,
  times: [Int],
  is_pending: [Bool],
) -> Bool {
  added.from < times.size
    and times.size == is_pending.size == outgoing.size
    and every schedule: Schedule {
      if meets_all(schedule.times, outgoing) and meets(schedule.times, added) {
        every event in 0..times.size {
          if is_pending[event] {
            schedule.times[event] - schedule.times[added.from] >= times[event] - times[added.from]
          }
        }
      }
    }
}

data Delay { event: Event, minutes: Int }

fn is_longer(a: Delay, b: Delay) -> Bool { a.minutes > b.minutes }

// Delayed events, with the longest delay first. A delay often passes unchanged down a long chain,
// so those that tie with the last one out skip the heap.
type Backlog { longest: Int = 0, tied: List<Event> = [], shorter: Heap<Delay> = Heap() }

spec fn Backlog.has(self, event: Int) -> Bool {
  (any tied in @tied { tied == event }) or any delay in @shorter.items() { delay.event == event }
}

fn Backlog.push(edit self, event: Event, minutes: Int) {
  claim @has(event) and every other: Int {
    if (old self).has(other) { @has(other) }
  }

  if minutes == @longest {
    @tied.push(event)
  } else {
    @shorter.push(Delay { event, minutes }, is_longer)
  }
}

fn Backlog.pop(edit self) -> Event? {
  claim every other: Int {
    if (old self).has(other) { @has(other) or result is some(event) and event == other }
  }

  claim if result is none {
    every other: Int { not @has(other) }
  }

  if @tied.pop() is some(event) { return event }
  next = try @shorter.pop(is_longer)
  @longest = next.minutes
  next.event
}
