// A term is one limit in words. Proposals, replies and the depot's file all write them this way:
//
//     window EVENT EARLIEST LATEST
//     gap FROM TO MIN MAX
//
// A gap is the time of TO minus the time of FROM. Both ends are included, and `*` leaves one open.
import ./minutes { Minutes }
import ./network { Demand, Event, epoch }

pub data Range { min: Minutes?, max: Minutes? }

pub type Term = window(event: Text, range: Range) | gap(from: Text, to: Text, range: Range)

pub fn parse(words: [Str]) -> Term? {
  match words {
    ["window", event, min, max] => :window(event, try parse_range(min, max, minutes.parse_time))
    ["gap", from, to, min, max] => :gap(from, to, try parse_range(min, max, minutes.parse_gap))
    else => none
  }
}

fn parse_range(min: Str, max: Str, parse_end: fn(Str) -> Minutes?) -> Range? {
  Range {
    min: if min == "*" { none } else { try parse_end(min) },
    max: if max == "*" { none } else { try parse_end(max) },
  }
}

pub fn Term.format(self) -> Text {
  match self {
    :window(event, range) => "window {event} {range.format(minutes.format_time)}"
    :gap(from, to, range) => "gap {from} {to} {range.format(gap => "{gap}")}"
  }
}

fn Range.format(self, format_end: fn(Minutes) -> Text) -> Text {
  "{@min.map(format_end) else "*"} {@max.map(format_end) else "*"}"
}

// Returns none if the term names an event that isn't one of these.
pub fn Term.demands(self, events: Map<Text, Event>) -> List<Demand>? {
  match self {
    :window(event, range) => range.demands(epoch, try events.get(event))
    :gap(from, to, range) => range.demands(try events.get(from), try events.get(to))
  }
}

fn Range.demands(self, from: Event, to: Event) -> List<Demand> {
  var demands = List<Demand>()
  if @min is some(least) { demands.push(Demand { from, to, min: least }) }
  if @max is some(most) { demands.push(Demand { from: to, to: from, min: -most }) }
  demands
}
