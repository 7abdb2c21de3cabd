import ./network { Period }
import ./small_worlds { SmallWorld, network_of, workable_schedules }

fn is_within(times: [Int], gap: Gap) -> Bool {
  gap.min <= times[gap.to] - times[gap.from] <= gap.max
}

test "an outline allows just the times that are part of a workable schedule" (world: SmallWorld) {
  schedules = workable_schedules(world)
  events: List<Event> = [epoch, 3, 1, 4]
  outline = of(network_of(world), events) else {
    expect schedules.is_empty()
    return
  }

  limits = (outline.windows + outline.gaps).map(gap => Gap {
    ..gap,
    from: events[gap.from],
    to: events[gap.to],
  })

  for n in 0..343 {
    // Event 2 isn't in the outline, and the others also go a minute past each end of the period.
    times: List<Int> = [0, n % 7 - 2, 0, n / 7 % 7 - 2, n / 49 - 2]
    is_workable = schedules.any(found => found[1] == times[1] and found[3..] == times[3..])
    expect limits.all(gap => is_within(times, gap)) == is_workable
  }

  for gap in limits {
    workable = Set.of(schedules.map(times => times[gap.to] - times[gap.from])).keys().sorted()
    expect workable == List.filled_by(gap.max - gap.min + 1, i => gap.min + i)
  }
}

test "a gap is left out unless it says more than the windows do" {
  var day = Network(4, Period { first: 0, last: 100 })
  day.add([Demand { from: 1, to: 4, min: 10 }, Demand { from: 4, to: 2, min: 20 }])
  expect of(day, [epoch, 1, 2, 3]) == Outline {
    windows: [
      Gap { from: epoch, to: 1, min: 0, max: 70 },
      Gap { from: epoch, to: 2, min: 30, max: 100 },
      Gap { from: epoch, to: 3, min: 0, max: 100 },
    ],
    gaps: [Gap { from: 1, to: 2, min: 30, max: 100 }],
  }
}
