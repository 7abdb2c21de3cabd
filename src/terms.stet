// A term is one limit in words. Proposals, replies and the depot's file all write them this way:
//
//     window EVENT EARLIEST LATEST
//     gap FROM TO MIN MAX
//
// A gap is the time of TO minus the time of FROM. Both ends are included, and `*` leaves one open.
part proofs/terms

import ./minutes { Minutes }
import ./network { Demand, Event, Schedule, epoch, meets }

pub data Range { min: Minutes?, max: Minutes? }

pub type Term = window(event: Text, range: Range) | gap(from: Text, to: Text, range: Range)

pub type End = min | max

pub fn parse(words: [Str]) -> Term? {
  match words {
    ["window", event, min, max] => :window(event, try parse_range(min, max, minutes.parse_time))
    ["gap", from, to, min, max] => :gap(from, to, try parse_range(min, max, minutes.parse_gap))
    else => none
  }
}

fn parse_range(min: Str, max: Str, parse_end: fn(Str) -> Minutes?) -> Range? {
  Range {
    min: if min == "*" { none } else { try parse_end(min) },
    max: if max == "*" { none } else { try parse_end(max) },
  }
}

pub spec fn is_word(text: [u8]) -> Bool {
  text.size > 0 and every c in text { c > ' ' }
}

// Whether each event that it names is one word, as every `Name` is.
pub spec fn Term.has_plain_names(self) -> Bool {
  match self {
    :window(event, _) => is_word(event)
    :gap(from, to, _) => is_word(from) and is_word(to)
  }
}

// A term's line says just what the term does: its words are read as the same term.
// Nothing calls this. It's here for its proof.
pub fn reads_back(term: Term) -> Bool {
  claim if term.has_plain_names() { result }

  line = term.format()
  words = line.words().list()
  proof if term.has_plain_names() { its_words_are_read(term, line, words) }
  parse(words) == term
}

spec fn Range.is_writable(self) -> Bool {
  (if @min is some(least) { minutes.is_writable(least) } else { true })
    and if @max is some(most) { minutes.is_writable(most) } else { true }
}

spec fn time_end(end: Minutes?) -> [u8] {
  if end is some(time) { minutes.time_text(time) } else { "*" }
}

spec fn gap_end(end: Minutes?) -> [u8] {
  if end is some(gap) { signed_decimal(gap) } else { "*" }
}

// The line that `format` writes.
pub spec fn Term.text(self) -> [u8] {
  match self {
    :window(event, range) =>
      "window " + event.bytes + " " + time_end(range.min) + " " + time_end(range.max)
    :gap(from, to, range) =>
      "gap " + from.bytes + " " + to.bytes + " " + gap_end(range.min) + " " + gap_end(range.max)
  }
}

pub fn Term.format(self) -> Text {
  claim result == @text()
  claim if self is :window(_, range) { range.is_writable() }

  match self {
    :window(event, range) => "window {event} {range.format(minutes.format_time)}"
    :gap(from, to, range) => "gap {from} {to} {range.format(gap => "{gap}")}"
  }
}

fn Range.format(self, format_end: fn(Minutes) -> Text) -> Text {
  "{@min.map(format_end) else "*"} {@max.map(format_end) else "*"}"
}

pub spec fn Term.only_names(self, events: Map<Text, Event>) -> Bool {
  match self {
    :window(event, _) => events.has(event)
    :gap(from, to, _) => events.has(from) and events.has(to)
  }
}

// What a term means.
pub spec fn Term.holds(self, events: Map<Text, Event>, times: [Int]) -> Bool {
  match self {
    :window(name, range) => events.get(name) is some(event) and range.holds(epoch, event, times)
    :gap(first, second, range) => events.get(first) is some(from)
      and events.get(second) is some(to)
      and range.holds(from, to, times)
  }
}

pub spec fn Range.holds(self, from: Event, to: Event, times: [Int]) -> Bool {
  is_timed = from < times.size and to < times.size
  (if @min is some(least) { is_timed and times[to] - times[from] >= least } else { true })
    and (if @max is some(most) { is_timed and times[to] - times[from] <= most } else { true })
}

// One end of a term, in words: `to` comes at least `min` minutes after `from`. None is the epoch.
pub spec data Leg { from: Text?, to: Text?, min: Int }

// There's one for each end that isn't open.
pub spec fn Term.legs(self) -> [Leg] {
  match self {
    :window(event, range) => range.legs(none, event)
    :gap(from, to, range) => range.legs(from, to)
  }
}

spec fn Range.legs(self, from: Text?, to: Text?) -> [Leg] {
  (if @min is some(least) { [Leg { from, to, min: least }] } else { [] })
    + if @max is some(most) { [Leg { from: to, to: from, min: -most }] } else { [] }
}

pub spec fn event_named(name: Text?, events: Map<Text, Event>) -> Event? {
  if name is some(text) { events.get(text) } else { epoch }
}

pub spec fn Term.makes(self, demand: Demand, events: Map<Text, Event>) -> Bool {
  any leg in @legs() {
    event_named(leg.from, events) == demand.from
      and event_named(leg.to, events) == demand.to
      and leg.min == demand.min
  }
}

// Returns none if the term names an event that isn't one of these.
pub fn Term.demands(self, events: Map<Text, Event>) -> List<Demand>? {
  claim (result is not none) == @only_names(events)
  claim if result is some(demands) {
    every schedule: Schedule {
      @holds(events, schedule.times) == every demand in demands { meets(schedule.times, demand) }
    }
  }

  claim if result is some(demands) {
    every demand in demands { @makes(demand, events) }
  }

  (try @demands_by_end(events)).filter_map(((_, demand)) => demand)
}

// It's the same, but says which end makes each demand. An open end makes none.
pub fn Term.demands_by_end(self, events: Map<Text, Event>) -> [(End, Demand?); 2]? {
  match self {
    :window(event, range) => range.demands_by_end(epoch, try events.get(event))
    :gap(from, to, range) => range.demands_by_end(try events.get(from), try events.get(to))
  }
}

fn Range.demands_by_end(self, from: Event, to: Event) -> [(End, Demand?); 2] {
  [
    (:min, @min.map(least => Demand { from, to, min: least })),
    (:max, @max.map(most => Demand { from: to, to: from, min: -most })),
  ]
}

// Returns the demands of all of these terms, or none if one names any other event.
pub fn all_demands(terms: [Term], events: Map<Text, Event>) -> List<Demand>? {
  claim (result is not none) == every term in terms { term.only_names(events) }
  claim if result is some(found) {
    every schedule: Schedule {
      (every term in terms { term.holds(events, schedule.times) })
        == every demand in found { meets(schedule.times, demand) }
    }
  }

  claim if result is some(found) {
    every demand in found {
      any term in terms { term.makes(demand, events) }
    }
  }

  var found = List<Demand>()
  for term in terms { found.append(try term.demands(events)) }
  found
}
