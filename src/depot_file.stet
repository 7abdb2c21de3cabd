// Reads the file in which the operator writes the depot's limits. README.md has its format.
import ./depot { Depot, Handovers, LineEnd }
import ./minutes
import ./names { Name, Unlisted }
import ./network { Demand, Event, Network, Period }
import ./terms

pub table Problem | message: Literal {
  no_period       | "the file has to begin with `period FIRST LAST`, in order, as in 2027-03-01T08:30Z"
  unreadable      | "this isn't a handover, crew, event, window or gap line, as README.md gives them"
  bad_name        | "a name is 1 to 64 lower-case letters, digits and dashes"
  repeated        | "an event already has that name"
  undeclared      | "this names an event that no earlier line declares"
  names_crew      | "neighbors see a handover's name, so it can't have a crew member's name in it, or a word of one"
  impossible      | "these limits can't all hold within the period"
  no_end          | "`end` is missing, so the file may have been cut short"
  after_end       | "only comments and blank lines can follow `end`"
  hidden_text     | "only white space can follow a carriage return on its line"
}

pub data Mistake { lines: List<Int>, problem: Problem }

pub Mistake is Shown {
  fn text(self) -> Text {
    if @lines.is_empty() { return "{@problem.message}" }
    place = if @lines.size == 1 { "line" } else { "lines" }
    "{place} {@lines.map(line => "{line}").join(", ")}: {@problem.message}"
  }
}

// What the lines so far have said.
type Draft {
  events: Map<Text, Event> = Map(),
  // The first line for each member's name, and for each word of one.
  crew_lines: Map<Text, Int> = Map(),
  handovers: Map<Text, Handovers> = Map(),
  handover_lines: Map<Text, Int> = Map(),
  demands: List<Demand> = [],
  demand_lines: Map<Demand, LineEnd> = Map(),
}
  claim every _, shared in @handovers {
    every name, event in shared { 1 <= event <= @events.size and terms.is_word(name) }
  }

  claim every neighbor, _ in @handovers { Name.of(neighbor) is not none }
  claim every _, shared in @handovers {
    every name, _ in shared { @handover_lines.has(name) }
  }

spec fn Draft.has_words_of(self, member: [u8]) -> Bool {
  every word: Text {
    if names.has_word(member, word) { @crew_lines.has(word) }
  }
}

// Some editors break a line at a carriage return, and would show what follows as a line of its own.
spec fn looks_like_one_line(line: [u8]) -> Bool {
  every at, byte in line {
    if byte == '\r' {
      every later in line[at..] { later.is_space() }
    }
  }
}

pub fn parse(text: Str) -> Depot {
  claim if succeeds { result.is_sound() }
  claim if succeeds {
    every neighbor, _ in result.handovers { Name.of(neighbor) is not none }
  }

  // Nothing is hidden behind a carriage return, even in a comment or after `end`.
  claim if succeeds {
    every line in text.lines() { looks_like_one_line(line) }
  }

  // No handover has a word in common with the member on any of the file's crew lines.
  claim if succeeds {
    every line in text.lines() {
      if words_on(line) is ["crew", member, ..] {
        every _, shared in result.handovers {
          every name, _ in shared { not names.share_a_word(name, member) }
        }
      }
    }
  }

  // The depot knows each word of each of those members' names.
  claim if succeeds {
    every line in text.lines() {
      if words_on(line) is ["crew", member, ..] {
        every word: Text {
          if names.has_word(member, word) { result.crew_words.has(word) }
        }
      }
    }
  }

  var period: Period? = none, draft = Draft {}, has_ended = false
  for index, line in text.lines() {
    invariant every earlier in text.lines()[..index] {
      if words_on(earlier) is ["crew", member, ..] { draft.has_words_of(member) }
    }

    if hides_text(line) { fail Mistake { lines: [index + 1], problem: :hidden_text } }
    words = words_on(line)
    if words.is_empty() { continue }
    {
      if has_ended { fail Problem.after_end }
      if period is none {
        period = parse_period(words) else fail Problem.no_period
      } else if words[0] == "end" {
        if words.size > 1 { fail Problem.after_end }
        has_ended = true
      } else {
        draft.add_line(words, index + 1)
      }
    } catch problem {
      fail Mistake { lines: [index + 1], problem }
    }
  }

  if not has_ended { fail Mistake { lines: [], problem: :no_end } }
  draft.finish(period else panic("the period comes before `end`"))
}

fn hides_text(line: [u8]) -> Bool {
  claim result != looks_like_one_line(line)

  line[line.find_or_end('\r')..].any(byte => not byte.is_space())
}

fn words_on(line: Str) -> List<Str> { line.cut('#').0.words().list() }

fn parse_period(words: [Str]) -> Period? {
  ["period", first, last] = words else return none
  period = Period { first: try minutes.parse_time(first), last: try minutes.parse_time(last) }
  if period.first <= period.last { period } else { none }
}

fn Draft.add_line(edit self, words: [Str], line: Int) {
  claim every word, _ in old @crew_lines { @crew_lines.has(word) }
  claim if succeeds and words is ["crew", member, ..] { @has_words_of(member) }

  match words {
    ["handover", name, _, ..] => {
      event = @declare(checked(name))
      @handover_lines[name] = line
      for neighbor in words[2..] {
        @handovers.get_or_insert(checked(neighbor), Map()).put(name, event)
      }
    }
    ["crew", member, _, ..] => {
      _ = @crew_lines.get_or_insert(checked(member), line)
      for word in names.words(member) { _ = @crew_lines.get_or_insert(word, line) }
      for name in words[2..] { _ = @declare("{member}.{checked(name)}") }
    }
    ["event", _, ..] => for name in words[1..] { _ = @declare(checked(name)) }
    else => {
      term = terms.parse(words) else fail Problem.unreadable
      for (end, made) in term.demands_by_end(@events) else fail Problem.undeclared {
        demand = made else continue
        @demands.push(demand)
        @demand_lines[demand] = LineEnd { number: line, end }
      }
    }
  }
}

fn checked(name: Str) -> Name { Name.of(name) else fail Problem.bad_name }

fn Draft.declare(edit self, name: Str) -> Event {
  if @events.has(name) { fail Problem.repeated }
  event = @events.size + 1
  @events[name] = event
  event
}

fn Draft.finish(self, period: Period) -> Depot {
  claim if succeeds { result.is_sound() }
  claim if succeeds {
    every name, _ in @handover_lines {
      every word, _ in @crew_lines { not names.has_word(name, word) }
    }
  }

  claim if succeeds {
    every word, _ in @crew_lines { result.crew_words.has(word) }
  }

  for name, line in @handover_lines {
    if @crew_line_named_by(name) is some(crew_line) {
      fail Mistake { lines: [line, crew_line].sorted(), problem: :names_crew }
    }
  }

  var limits = Network(@events.size, period)
  limits.add(@demands)
  if limits.solve() is :impossible(chain) {
    // The period's own demands have no line here.
    lines = Set.of(chain.filter_map(demand => @demand_lines.get(demand)?.number)).keys().sorted()
    fail Mistake { lines, problem: :impossible }
  }

  Depot {
    limits,
    handovers: @handovers,
    lines: @demand_lines,
    crew_words: Unlisted(Set.of(@crew_lines.keys())),
    event_names: Unlisted(Set.of(@events.filter_map((name, _) => Name.of(name)))),
  }
}

// Returns the earliest crew line whose member is named in the handover's name.
fn Draft.crew_line_named_by(self, handover: Str) -> Int? {
  claim if result is none {
    every word, _ in @crew_lines { not names.has_word(handover, word) }
  }

  names.words_and_spans(handover).filter_map(piece => @crew_lines.get(piece)).min()
}
