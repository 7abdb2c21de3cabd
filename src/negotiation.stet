// What the depot's limits and some proposals add up to, and what a caller is told about that.
part conflicts
part misfits
part objections
part offers
part privacy
part proofs/conflicts
part proofs/misfits
part proofs/offers
part proofs/privacy

import ./depot { Depot, Handovers, LineEnd }
import ./minutes { max_minutes }
import ./names { Name }
import ./network { Demand, Event, Network, Period, Plan, Schedule, epoch, meets }
import ./numbering {
  ends_of, is_end_of, is_numbering, leg_for, numbered, term_for, term_for_demand,
}
import ./outline { Gap, Outline }
import ./terms { End, Leg, Range, Term }

pub data Proposal { neighbor: Text, id: Name, terms: List<Term> }

// A neighbor, and its id for a proposal.
pub type ProposalKey = (Text, Name)

pub fn Proposal.key(self) -> ProposalKey {
  // State's claims call this too, so it has a claim of its own.
  claim result.0 == @neighbor and result.1 == @id

  (@neighbor, @id)
}

pub spec fn Proposal.is_shared(self, depot: Depot) -> Bool {
  every term in @terms { term.only_names(depot.shared_with(@neighbor)) }
}

pub spec fn Proposal.holds(self, depot: Depot, times: [Int]) -> Bool {
  every term in @terms { term.holds(depot.shared_with(@neighbor), times) }
}

// Whether these times meet the depot's limits, and every term of every proposal.
pub spec fn honors(depot: Depot, proposals: [Proposal], times: [Int]) -> Bool {
  depot.limits.allows(times) and every proposal in proposals { proposal.holds(depot, times) }
}

pub spec fn can_honor(depot: Depot, proposals: [Proposal]) -> Bool {
  any schedule: Schedule { honors(depot, proposals, schedule.times) }
}

// Whether some such schedule has the chosen times, which are for the epoch and then each of the
// neighbor's handovers. All of these choices together are the freedom that the neighbor is left.
pub spec fn leaves_open(depot: Depot, proposals: [Proposal], neighbor: Str, chosen: [Int]) -> Bool {
  any schedule: Schedule {
    honors(depot, proposals, schedule.times)
      and outline.is_part_of(schedule.times, [epoch] + depot.shared_with(neighbor).values(), chosen)
  }
}

pub spec fn take_out(proposals: [Proposal], neighbor: Str, id: Name) -> [Proposal] {
  proposals.filter(other => other.neighbor != neighbor or other.id != id)
}

// These proposals with one more, which replaces any that its neighbor had with that id.
pub spec fn put_in(proposals: [Proposal], proposal: Proposal) -> [Proposal] {
  take_out(proposals, proposal.neighbor, proposal.id) + [proposal]
}

pub proof fn fewer_can_be_honored(depot: Depot, proposals: [Proposal], fewer: [Proposal]) {
  require can_honor(depot, proposals) and every proposal in fewer { proposals.has(proposal) }
  claim can_honor(depot, fewer)
}

// Returns none if it names anything but the handovers that are shared with its neighbor.
pub fn Proposal.demands(self, depot: Depot) -> List<Demand>? {
  claim (result is not none) == @is_shared(depot)
  claim if result is some(found) {
    every schedule: Schedule {
      @holds(depot, schedule.times) == every demand in found { meets(schedule.times, demand) }
    }
  }

  terms.all_demands(@terms, depot.shared_with(@neighbor))
}

fn Proposal.checked_demands(self, depot: Depot) -> List<Demand> {
  @demands(depot) else panic("a proposal's names are checked first")
}

fn combine(depot: Depot, proposals: [Proposal]) -> Network {
  claim every schedule: Schedule {
    result.allows(schedule.times) == honors(depot, proposals, schedule.times)
  }

  var combined = copy depot.limits
  for proposal in proposals { combined.add(proposal.checked_demands(depot)) }

  combined
}

pub fn is_workable(depot: Depot, proposals: [Proposal]) -> Bool {
  claim result == can_honor(depot, proposals)

  proposals.all(proposal => proposal.demands(depot) is not none)
    and combine(depot, proposals).solve() is :workable(_)
}
