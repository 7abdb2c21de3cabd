// A depot's own limits, and the handovers that it shares with each neighbor. Its other events are
// only numbers here, and their names are kept just to check the desk's reasons against.
import ./names { Unlisted }
import ./network { Demand, Event, Network, epoch }
import ./terms { End }

// The handovers that one neighbor may name and hear about, in the order of the depot's file.
pub type Handovers = Map<Text, Event>

// One end of the limit on a line of the depot's file.
pub data LineEnd { number: Int, end: End }

// `lines` has the last line that makes each demand. The period's demands needn't have one.
pub data Depot {
  limits: Network,
  handovers: Map<Text, Handovers>,
  lines: Map<Demand, LineEnd>,
  crew_words: Unlisted,   // each member's name, and each word of one
  event_names: Unlisted,  // those on `handover` and `event` lines
}

// Whether its limits can all hold, and each handover is one of its events and has a name
// that a line can hold.
pub spec fn Depot.is_sound(self) -> Bool {
  @limits.is_possible() and every _, shared in @handovers {
    every name, event in shared { epoch < event < @limits.size and terms.is_word(name) }
  }
}

pub fn Depot.shared_with(self, neighbor: Str) -> Handovers { @handovers.get(neighbor) else Map() }

pub fn Depot.shares(self, neighbor: Str, handover: Str) -> Bool {
  @handovers.get(neighbor) is some(shared) and shared.has(handover)
}
