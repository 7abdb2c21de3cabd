// A network that's kept workable as demands are added. It holds on to a schedule, so trying a few
// more demands only costs the delays that they cause.
part of network

pub type Plan { outgoing: Outgoing, times: List<Int> }
  claim is_well_filed(@outgoing) and meets_all(@times, @outgoing)

pub spec fn Plan.allows(self, times: [Int]) -> Bool { meets_all(times, @outgoing) }

// Returns none if the network has no workable schedule.
pub fn Plan.of(network: Network) -> Plan? {
  claim (result is not none) == network.is_possible()
  claim if result is some(plan) {
    every schedule: Schedule {
      plan.allows(schedule.times) == network.allows(schedule.times)
    }
  }

  :workable(times) = network.solve() else return none
  Plan { outgoing: network.demands_by_source(), times }
}

// Adds all of the demands if they can be met too, and otherwise none of them.
// allow(slow-guard): It goes through the list anyway, to add it.
pub fn Plan.try_add(edit self, demands: [Demand]) -> Bool {
  require every demand in demands { demand.from < @times.size and demand.to < @times.size }
  claim result == any schedule: Schedule {
    (old self).allows(schedule.times) and every demand in demands { meets(schedule.times, demand) }
  }

  claim result or identical(self, old self)
  claim if result {
    every schedule: Schedule {
      @allows(schedule.times)
        == ((old self).allows(schedule.times)
          and every demand in demands { meets(schedule.times, demand) })
    }
  }

  push_each(edit @outgoing, demands)
  prove every demand in demands { @outgoing[demand.from].has(demand) }
  prove every schedule: Schedule {
    meets_all(schedule.times, @outgoing)
      == ((old self).allows(schedule.times)
        and every demand in demands { meets(schedule.times, demand) })
  }

  unmet = demands.filter(demand => @times[demand.to] < @times[demand.from] + demand.min)
  var times = copy @times
  if delay_until_met(@outgoing, edit times, unmet.map(demand => demand.from)) is some(chain) {
    proof loop_rules_out_every_schedule(@outgoing, chain)
    pop_each(edit @outgoing, demands)
    return false
  }

  @times = times
  true
}

spec fn begin_at(event: Int, demands: [Demand]) -> [Demand] {
  demands.filter(demand => demand.from == event)
}

fn push_each(edit outgoing: [List<Demand>], demands: [Demand]) {
  claim every event, now in outgoing { now == (old outgoing)[event] + begin_at(event, demands) }

  for at, demand in demands {
    invariant every event, now in outgoing {
      now == (old outgoing)[event] + begin_at(event, demands[..at])
    }

    outgoing[demand.from].push(demand)
  }
}

// Undoes `push_each`.
fn pop_each(edit outgoing: [List<Demand>], demands: [Demand]) {
  claim every event, now in outgoing {
    (old outgoing)[event].starts_with(now)
      and now.size + begin_at(event, demands).size == (old outgoing)[event].size
  }

  for demand in demands {
    _ = outgoing[demand.from].pop() else panic("the demand was pushed")
  }
}
