// Why an outline leaves nothing out: times that suit every pair of its events can be had together.
part of outline

spec fn keeps_to(least: [List<Int>], chosen: [Int]) -> Bool {
  chosen.size == least.size and is_square(least) and every i in 0..least.size {
    every j in 0..least.size { chosen[j] - chosen[i] >= least[i][j] }
  }
}

proof fn outline_keeps_least_gaps(least: [List<Int>], found: Outline, chosen: [Int]) {
  require least.size > 0 and is_square(least) and found.is_from(least)
  require every i in 0..least.size { least[i][i] == 0 }
  claim found.allows(chosen) == keeps_to(least, chosen)

  if found.allows(chosen) {
    prove every i in 1..least.size {
      chosen[i] - chosen[epoch] >= least[epoch][i] and chosen[epoch] - chosen[i] >= least[i][epoch]
    } by {
      prove found.windows[i - 1].allows(chosen)
    }
  }
}

proof fn least_gaps_say_it_all(
  network: Network,
  events: [Event],
  least: [List<Int>],
  chosen: [Int],
) {
  require events.size > 0 and are_least(network, events, least)
  claim keeps_to(least, chosen) == can_be_at(network, events, chosen)
  claim every i in 0..least.size { least[i][i] == 0 }

  if keeps_to(least, chosen) {
    can_reach_the_first(network, events, least, chosen, events.size)
  }
}

// Whether a workable schedule has the events from `first` up to `end` at their chosen times, and
// none of the first `count` events any later than its own.
spec fn reaches(
  network: Network,
  events: [Event],
  chosen: [Int],
  times: [Int],
  first: Int,
  end: Int,
  count: Int,
) -> Bool {
  network.allows(times) and chosen.size == events.size and every i, event in events {
    event < times.size
      and (if first <= i < end { times[event] == chosen[i] } else { true })
      and (if i < count { times[event] <= chosen[i] } else { true })
  }
}

spec fn can_reach(
  network: Network,
  events: [Event],
  chosen: [Int],
  first: Int,
  end: Int,
  count: Int,
) -> Bool {
  any schedule: Schedule {
    reaches(network, events, chosen, schedule.times, first, end, count)
  }
}

// Each event has a schedule that's as early as it can be after this one. The earliest of those
// times for each event are workable too.
proof fn can_reach_one(
  network: Network,
  events: [Event],
  least: [List<Int>],
  chosen: [Int],
  one: Int,
  count: Int,
) {
  require are_least(network, events, least) and keeps_to(least, chosen)
  require 0 <= one < events.size and 1 <= count <= events.size
  claim can_reach(network, events, chosen, one, one + 1, count)
  decreases count

  (from, to) = (events[one], events[count - 1])
  prove is_least(network, from, to, least[one][count - 1])
  prove every event in events { event < network.size }
  if count > 1 {
    can_reach_one(network, events, least, chosen, one, count - 1)
  }

  prove every near: Schedule {
    if network.allows(near.times) and near.times[to] - near.times[from] == least[one][count - 1] {
      can_reach(network, events, chosen, one, one + 1, count)
    }
  } by {
    moved = shifted(near.times, chosen[one] - near.times[from])
    prove network.allows(moved.times)
    if count == 1 {
      prove reaches(network, events, chosen, moved.times, one, one + 1, count)
    } else {
      prove every so_far: Schedule {
        if reaches(network, events, chosen, so_far.times, one, one + 1, count - 1) {
          can_reach(network, events, chosen, one, one + 1, count)
        }
      } by {
        blend = Schedule {
          times: range_list(0, network.size)
            .map(event => min(so_far.times[event], moved.times[event])),
        }

        prove network.allows(blend.times)
        prove reaches(network, events, chosen, blend.times, one, one + 1, count)
      }
    }
  }
}

spec fn shifted(times: [Int], minutes: Int) -> Schedule {
  Schedule { times: times.map(time => time + minutes) }
}

// The latest of those schedules' times for each event are workable, and reach every chosen time.
proof fn can_reach_the_first(
  network: Network,
  events: [Event],
  least: [List<Int>],
  chosen: [Int],
  end: Int,
) {
  require are_least(network, events, least) and keeps_to(least, chosen) and 1 <= end <= events.size
  claim can_reach(network, events, chosen, 0, end, events.size)
  decreases end

  can_reach_one(network, events, least, chosen, end - 1, events.size)
  if end > 1 {
    can_reach_the_first(network, events, least, chosen, end - 1)
    prove every so_far: Schedule, next: Schedule {
      if reaches(network, events, chosen, so_far.times, 0, end - 1, events.size)
          and reaches(network, events, chosen, next.times, end - 1, end, events.size) {
        can_reach(network, events, chosen, 0, end, events.size)
      }
    } by {
      blend = Schedule {
        times: range_list(0, network.size)
          .map(event => max(so_far.times[event], next.times[event])),
      }

      prove network.allows(blend.times)
    }
  }
}

proof fn least_gaps_match(
  a: Network,
  in_a: [Event],
  least_a: [List<Int>],
  b: Network,
  in_b: [Event],
  least_b: [List<Int>],
) {
  require in_a.size == in_b.size and are_least(a, in_a, least_a) and are_least(b, in_b, least_b)
  require every chosen: Schedule {
    can_be_at(a, in_a, chosen.times) == can_be_at(b, in_b, chosen.times)
  }

  claim least_a == least_b

  prove every i in 0..in_a.size {
    every j in 0..in_a.size { least_a[i][j] == least_b[i][j] }
  } by {
    gap_carries_over(a, in_a, b, in_b, i, j, least_a[i][j])
    gap_carries_over(b, in_b, a, in_a, i, j, least_b[i][j])
  }
}

proof fn gap_carries_over(
  a: Network,
  in_a: [Event],
  b: Network,
  in_b: [Event],
  i: Int,
  j: Int,
  minutes: Int,
) {
  require in_a.size == in_b.size and 0 <= i < in_a.size and 0 <= j < in_a.size
  require every event in in_a { event < a.size }
  require every chosen: Schedule {
    can_be_at(a, in_a, chosen.times) == can_be_at(b, in_b, chosen.times)
  }

  require can_be_apart(a, in_a[i], in_a[j], minutes)
  claim can_be_apart(b, in_b[i], in_b[j], minutes)

  prove every schedule: Schedule {
    if a.allows(schedule.times) and schedule.times[in_a[j]] - schedule.times[in_a[i]] == minutes {
      can_be_apart(b, in_b[i], in_b[j], minutes)
    }
  } by {
    chosen = times_of(in_a, schedule.times)
    prove is_part_of(schedule.times, in_a, chosen.times)
  }
}
