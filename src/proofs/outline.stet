part of outline

// Lower bounds that meet every demand are a schedule themselves, so each of them is reached.
proof fn settled_gaps_are_least(network: Network, source: Event, least: [Int]) {
  require source < network.size and network.allows(least) and least[source] >= 0
  require every event in 0..network.size { is_always_apart(network, source, event, least[event]) }
  claim every event in 0..network.size { is_least(network, source, event, least[event]) }
}

proof fn least_gaps_are_all_exact(network: Network, events: [Event], least: [List<Int>]) {
  require are_least(network, events, least)
  claim every i in 0..events.size {
    every j in 0..events.size {
      is_exact(network, events[i], events[j], least[i][j], -least[j][i])
    }
  }

  claim every i in 0..events.size {
    every j in 0..events.size { least[i][j] >= least[i][epoch] + least[epoch][j] }
  }

  prove every i in 0..events.size {
    every j in 0..events.size {
      is_exact(network, events[i], events[j], least[i][j], -least[j][i])
    }
  } by {
    least_gaps_are_exact(network, events[i], events[j], least[i][j], -least[j][i])
  }
}

proof fn least_gaps_are_exact(network: Network, from: Event, to: Event, min: Int, max: Int) {
  require is_least(network, from, to, min) and is_least(network, to, from, -max)
  claim is_exact(network, from, to, min, max)
  claim is_always_apart(network, from, to, min) and min <= max

  prove every minutes in min..max + 1 { can_be_apart(network, from, to, minutes) } by {
    prove every near: Schedule, far: Schedule {
      if network.allows(near.times)
          and network.allows(far.times)
          and near.times[to] - near.times[from] <= minutes <= far.times[to] - far.times[from] {
        can_be_apart(network, from, to, minutes)
      }
    } by {
      between_is_workable(network, from, to, minutes, near.times, far.times)
    }
  }
}

// Shift the second schedule until `to` is at the wanted time, and then take the later of the two
// times for each event. That's workable too.
proof fn between_is_workable(
  network: Network,
  from: Event,
  to: Event,
  minutes: Int,
  near: [Int],
  far: [Int],
) {
  require from < network.size and to < network.size and network.allows(near) and network.allows(far)
  require near[to] - near[from] <= minutes <= far[to] - far[from]
  claim can_be_apart(network, from, to, minutes)

  shift = near[from] + minutes - far[to]
  blend = Schedule {
    times: range_list(0, network.size).map(event => max(near[event], far[event] + shift)),
  }

  prove network.allows(blend.times)
  prove blend.times[to] - blend.times[from] == minutes
}
