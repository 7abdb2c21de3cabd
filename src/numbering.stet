// Turns demands, which are about numbered events, back into terms, which have names. The events are
// numbered as in an outline: the epoch is 0, and the first of the names is that of event 1.
import ./network { Demand, Event, epoch }
import ./terms { Leg, Range, Term }

pub spec fn is_numbering(events: Map<Text, Event>, names: [Text]) -> Bool {
  (every name, event in events { 1 <= event <= names.size and names[event - 1] == name })
    and every name in names { events.has(name) }
}

pub fn numbered(names: [Text]) -> Map<Text, Event> {
  claim is_numbering(result, names)

  var events = Map<Text, Event>()
  for at, name in names { events[name] = at + 1 }
  events
}

pub fn term_for(names: [Text], from: Event, to: Event, range: Range) -> Term {
  if from == epoch { return :window(names[to - 1], range) }
  :gap(names[from - 1], names[to - 1], range)
}

pub spec fn leg_for(names: [Text], from: Int, to: Int, min: Int) -> Leg {
  Leg { from: names.get(from - 1), to: names.get(to - 1), min }
}

// This is how a loop writes each of its demands. A negative minimum reads better as a maximum.
pub fn term_for_demand(names: [Text], demand: Demand) -> Term {
  claim result.legs() == [leg_for(names, demand.from, demand.to, demand.min)]

  if demand.to == epoch or (demand.from != epoch and demand.min < 0) {
    term_for(names, demand.to, demand.from, Range { min: none, max: -demand.min })
  } else {
    term_for(names, demand.from, demand.to, Range { min: demand.min, max: none })
  }
}

pub spec fn is_end_of(end: Term, term: Term) -> Bool {
  end.legs().size == 1 and term.legs().has(end.legs()[0])
}

// Returns a term for each end that isn't open. It isn't enough to open the other end, since a loop
// writes `gap a b -15 *` the other way round, as `gap b a * 15`. So each end is made into a demand
// and turned back, and the desk's loop then writes it just as a neighbor's loop would.
pub fn ends_of(term: Term) -> List<Term> {
  claim every end in result { is_end_of(end, term) }

  names: List<Text> = match term {
    :window(event, _) => [event]
    :gap(from, to, _) => [from, to]
  }

  demands = term.demands(numbered(names)) else panic("those are its names")
  demands.map(demand => term_for_demand(names, demand))
}
