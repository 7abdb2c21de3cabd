// Why some proposals can't stand under a depot's new limits, as the desk is told.
part of negotiation

// Where a demand comes from. Only a proposal's term has names in it, and those are handovers.
pub type Source = line(LineEnd) | period(End) | proposal(neighbor: Text, id: Name, term: Term)

pub data Link { demand: Demand, source: Source }

pub type Objection = unshared(List<Proposal>) | impossible(links: List<Link>, shortfall: Int)

// Whether a source makes the demand. A proposal's has to be one end of one of its terms.
spec fn makes(source: Source, demand: Demand, depot: Depot, proposals: [Proposal]) -> Bool {
  match source {
    :line(line) => depot.lines.get(demand) == line
    :period(:min) =>
      demand.from == epoch and demand.to != epoch and demand.min == depot.limits.period.first
    :period(:max) =>
      demand.from != epoch and demand.to == epoch and demand.min == -depot.limits.period.last
    :proposal(neighbor, id, end) => end.only_names(depot.shared_with(neighbor))
      and end.makes(demand, depot.shared_with(neighbor))
      and any proposal in proposals {
        proposal.neighbor == neighbor
          and proposal.id == id
          and any term in proposal.terms { is_end_of(end, term) }
      }
  }
}

// Returns none if the proposals can all be honored. Unlike a neighbor's loop, this one is through
// the whole network, so each of its demands is something that the operator can edit or drop.
pub fn objection(depot: Depot, proposals: [Proposal]) -> Objection? {
  claim (result is none) == can_honor(depot, proposals)
  claim (result is some(:unshared(_)))
    == any proposal in proposals { not proposal.is_shared(depot) }
  claim if result is some(:unshared(listed)) {
    listed == proposals.filter(proposal => not proposal.is_shared(depot))
  }

  // Each demand begins where the last one ended, all the way round, and they ask for too much.
  claim if result is some(:impossible(links, shortfall)) {
    links.size > 0
      and (every i in 1..links.size { links[i].demand.from == links[i - 1].demand.to })
      and links[0].demand.from == links[links.size - 1].demand.to
      and shortfall == links.sum(link => link.demand.min)
      and shortfall > 0
  }

  claim if result is some(:impossible(links, _)) {
    every link in links { makes(link.source, link.demand, depot, proposals) }
  }

  unshared = proposals.filter(proposal => proposal.demands(depot) is none)
  if not unshared.is_empty() { return :unshared(unshared) }

  :impossible(chain) = combine(depot, proposals).solve() else return none
  proposed = sources_of(depot, proposals)

  // If the depot makes a demand too, then dropping the proposal wouldn't help.
  links = chain.map(demand => Link {
    demand,
    source: own_source(depot, demand)
      else proposed.get(demand)
      else panic("every demand has a source"),
  })

  :impossible(links, chain.sum(demand => demand.min))
}

fn own_source(depot: Depot, demand: Demand) -> Source? {
  if depot.lines.get(demand) is some(line) { return :line(line) }
  period = depot.limits.period
  if demand.from == epoch and demand.to != epoch and demand.min == period.first {
    return :period(:min)
  }

  if demand.to == epoch and demand.from != epoch and demand.min == -period.last {
    return :period(:max)
  }

  none
}

// Returns the first proposal that makes each demand.
fn sources_of(depot: Depot, proposals: [Proposal]) -> Map<Demand, Source> {
  claim every demand, source in result { makes(source, demand, depot, proposals) }

  var sources = Map<Demand, Source>()
  for proposal in proposals {
    handovers = depot.shared_with(proposal.neighbor)
    for end in proposal.terms.flat_map(ends_of) {
      for demand in end.demands(handovers) else panic("a proposal's names are checked first") {
        if not sources.has(demand) {
          sources[demand] = :proposal(proposal.neighbor, proposal.id, end)
        }
      }
    }
  }

  sources
}
