import random
import ./small_worlds { SmallWorld, network_of, workable_schedules }

fn demand_of(from: Event, to: Event, min: Minutes) -> Demand { Demand { from, to, min } }

fn day_with(event_count: Size, demands: [Demand]) -> Network {
  var day = Network(event_count, Period { first: 0, last: 1440 })
  day.add(demands)
  day
}

test "a schedule is found exactly when there is one" (world: SmallWorld) {
  schedules = workable_schedules(world)
  match network_of(world).solve() {
    :workable(times) => expect schedules.has(times.map(time => time - times[epoch]))
    :impossible(_) => expect schedules.is_empty()
  }
}

test "a loop leaves out the demands that aren't part of it" {
  chain = [demand_of(1, 2, 30), demand_of(2, 3, 30), demand_of(3, 1, -59)]
  day = day_with(4, [chain[2], demand_of(3, 4, 5), chain[1], chain[0]])
  expect day.solve() is :impossible(found) and found == chain
}

test "a loop that adds up to exactly 0 is workable" {
  expect day_with(2, [demand_of(1, 2, 30), demand_of(2, 1, -30)]).solve() is :workable(_)
}

test "the period can be part of a loop" {
  expect day_with(2, [demand_of(1, 2, 1441)]).solve() is :impossible(found)
    and found == [demand_of(epoch, 1, 0), demand_of(1, 2, 1441), demand_of(2, epoch, -1440)]
}

test "a long chain in the worst order is solved" {
  chain = List.filled_by(299, i => demand_of(299 - i, 300 - i, 1))
  expect day_with(300, chain).solve() is :workable(times) and times[300] - times[1] == 299
}

test "the check of a loop rejects one that's empty, open, broken, possible or made up" {
  there = demand_of(1, 2, 30)
  back = demand_of(2, 1, -29)
  loose = demand_of(2, 1, -30)
  day = day_with(2, [there, back, loose]).demands_by_source()
  expect is_impossible_loop(day, [there, back])
  expect not is_impossible_loop(day, [])
  expect not is_impossible_loop(day, [there])
  expect not is_impossible_loop(day, [there, there, back])
  expect not is_impossible_loop(day, [there, loose])
  expect not is_impossible_loop(day, [there, demand_of(2, 1, 0)])
}

// The proofs are about searches that return. This looks for one that panics or doesn't end, among
// demands that nearly fit one schedule, so that there are many ties, repeats and narrow misses.
test "a plan takes just the demands that a fresh search can meet" (seed: u32) {
  var rng = random.new(seed)
  (event_count, spread) = (1 + rng.below(30), 1 + rng.below(40))
  hidden = [0] + List.filled_by(event_count, _ => rng.below(spread) - spread / 2)
  var kept = Network(event_count, Period { first: -50, last: 50 })
  var plan = Plan.of(kept) else panic("it has only its period")
  for _ in 0..60 {
    demands = List.filled_by(rng.below(5), _ => {
      (from, to) = (rng.below(event_count + 1), rng.below(event_count + 1))
      demand_of(from, to, hidden[to] - hidden[from] + rng.below(6) - 3)
    })

    var tried = copy kept
    tried.add(demands)
    is_workable = tried.solve() is :workable(_)
    expect plan.try_add(demands) == is_workable
    if is_workable { kept = tried }
  }
}
