// Demands on the times of numbered events, and the search for a schedule that meets them all. This
// is a simple temporal network. It knows no names, so nothing that it works out can hold one.
part plan
part search
part proofs/network

import ./minutes { Minutes }

pub type Event = Size

// Times are counted from this event, so a window is a gap from it.
pub const epoch: Event = 0

// `to` comes at least `min` minutes after `from`. A maximum is a negative minimum the other way.
pub data Demand { from: Event, to: Event, min: Minutes }

// The times between which every event happens.
pub data Period { first: Minutes, last: Minutes }

// The events are numbered from 0 up to `size`.
pub type Network {
  pub readonly size: Size,
  pub readonly period: Period,
  pub readonly demands: List<Demand>,
}
  claim @size > epoch and every demand in @demands { demand.from < @size and demand.to < @size }
  claim every event in 1..@size {
    @demands.has(Demand { from: epoch, to: event, min: @period.first })
      and @demands.has(Demand { from: event, to: epoch, min: -@period.last })
  }

pub spec fn meets(times: [Int], demand: Demand) -> Bool {
  demand.from < times.size
    and demand.to < times.size
    and times[demand.to] - times[demand.from] >= demand.min
}

// Whether these times, one for each event, are a workable schedule.
pub spec fn Network.allows(self, times: [Int]) -> Bool {
  times.size == @size and every demand in @demands { meets(times, demand) }
}

// Any times at all, for claims about every schedule.
pub spec data Schedule { times: List<Int> }

pub spec fn Network.is_possible(self) -> Bool {
  any schedule: Schedule { @allows(schedule.times) }
}

// Returns a network that has `epoch` and `event_count` other events, anywhere in the period.
pub fn Network.new(event_count: Size, period: Period) -> Network {
  claim result.size == event_count + 1 and result.period == period

  var demands = List<Demand>()
  for event in 1..event_count + 1 {
    demands.push(Demand { from: epoch, to: event, min: period.first })
    demands.push(Demand { from: event, to: epoch, min: -period.last })
  }

  Network { size: event_count + 1, period, demands }
}

// The period's limits on an event's time. The epoch's own time is 0.
pub fn Period.earliest(self, event: Event) -> Minutes {
  if event == epoch { 0 } else { @first }
}

pub fn Period.latest(self, event: Event) -> Minutes {
  if event == epoch { 0 } else { @last }
}

// allow(slow-guard): It goes through the list anyway, to copy it.
pub fn Network.add(edit self, demands: [Demand]) {
  require every demand in demands { demand.from < @size and demand.to < @size }
  claim @demands == old @demands + demands and @size == old @size

  @demands.extend(demands)
}

// In a loop, each demand begins where the last one ended, and the last ends where the first began.
// Their minimums add up to more than 0, so the first event would have to come after itself.
pub type Outcome = workable(times: List<Int>) | impossible(chain: List<Demand>)

pub spec fn Network.has_impossible_loop(self, chain: [Demand]) -> Bool {
  chain.size > 0
    and (every demand in chain { @demands.has(demand) })
    and (every i in 1..chain.size { chain[i].from == chain[i - 1].to })
    and chain[0].from == chain[chain.size - 1].to
    and chain.sum(demand => demand.min) > 0
}

pub fn Network.solve(self) -> Outcome {
  // A schedule is found exactly when there is one.
  claim (result is :workable(_)) == @is_possible()
  claim if result is :workable(times) { @allows(times) }
  claim if result is :impossible(chain) { @has_impossible_loop(chain) }

  outgoing = @demands_by_source()
  var times = List.filled(@size, 0)
  if delay_until_met(outgoing, edit times) is some(chain) {
    proof loop_rules_out_every_schedule(outgoing, chain)
    return :impossible(chain)
  }

  prove @allows(Schedule { times }.times)
  :workable(times)
}
