// A depot's own limits, and the handovers that it shares with each neighbor. Its other events are
// only numbers here, since their names are dropped once the depot's file has been read.
import ./network { Event, Network }

// The handovers that one neighbor may name and hear about, in the order of the depot's file.
pub type Handovers = Map<Text, Event>

pub data Depot { limits: Network, handovers: Map<Text, Handovers> }

pub fn Depot.shared_with(self, neighbor: Str) -> Handovers { @handovers.get(neighbor) else Map() }
