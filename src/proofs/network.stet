part of network

proof fn loop_rules_out_every_schedule(outgoing: [List<Demand>], chain: [Demand]) {
  require is_impossible_loop(outgoing, chain)
  claim every schedule: Schedule { not meets_all(schedule.times, outgoing) }

  prove every schedule: Schedule { not meets_all(schedule.times, outgoing) } by {
    if meets_all(schedule.times, outgoing) { gaps_add_up(schedule.times, chain, chain.size) }
  }
}

// The ends of a chain's first `count` demands are at least as far apart as their minimums add up
// to.
proof fn gaps_add_up(times: [Int], chain: [Demand], count: Int) {
  require 1 <= count <= chain.size
  require every demand in chain { meets(times, demand) }
  require every i in 1..chain.size { chain[i].from == chain[i - 1].to }
  claim times[chain[count - 1].to] - times[chain[0].from]
    >= chain[..count].sum(demand => demand.min)

  if count > 1 { gaps_add_up(times, chain, count - 1) }
}
