// Networks that are small enough to try every schedule, which says what's right with no algorithm.
import ./network { Demand, Network, Period }

type SmallEvent = Int where 0 <= it <= 4
type SmallGap = Int where -4 <= it <= 4
pub data SmallDemand { from: SmallEvent, to: SmallEvent, min: SmallGap }
pub type SmallWorld = List<SmallDemand> where it.size <= 7

pub fn network_of(world: SmallWorld) -> Network {
  var built = Network(4, Period { first: -1, last: 3 })
  built.add(world.map(demand => Demand { from: demand.from, to: demand.to, min: demand.min }))
  built
}

// In each schedule, the epoch is at 0.
pub fn workable_schedules(world: SmallWorld) -> List<List<Int>> {
  var found = List<List<Int>>()
  for n in 0..625 {
    times: List<Int> = [0, n % 5 - 1, n / 5 % 5 - 1, n / 25 % 5 - 1, n / 125 - 1]
    if world.all(demand => times[demand.to] - times[demand.from] >= demand.min) {
      found.push(times)
    }
  }

  found
}
