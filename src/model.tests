// Compares the real server with a model that tries every schedule of a tiny depot, whose period is
// five minutes long. The model reads and writes the protocol's text, and calls none of the code.
import server/scenarios { kill, start, write_bytes }
import ./main

table Event | label: Str {
  a         | "a"
  b         | "b"
  c         | "c"
  ana       | "ana.on"
}

table Neighbor | handovers: List<Event> {
  north        | [:a, :b]
  east         | [:b, :c]
}

type Id = p | q
type Time = Int where 0 <= it <= 4
type Span = Int where -4 <= it <= 4
type Limit = window(Event, Time?, Time?) | gap(Event, Event, Span?, Span?)
type Limits = List<Limit> where 1 <= it.size <= 2
type Action = propose(Neighbor, Id, Limits) | withdraw(Neighbor, Id) | crash
type Actions = List<Action> where it.size <= 16
type Standing = Map<(Neighbor, Id), List<Limit>>

// ## The model

fn Limit.holds(self, times: [Int]) -> Bool {
  (value, min, max): (Int, Int?, Int?) = match self {
    :window(event, min, max) => (times[Int(event)], min, max)
    :gap(from, to, min, max) => (times[Int(to)] - times[Int(from)], min, max)
  }

  (min else value) <= value <= (max else value)
}

fn schedules(limits: [Limit]) -> List<List<Int>> {
  all = List<List<Int>>.filled_by(625, n => [n % 5, n / 5 % 5, n / 25 % 5, n / 125])
  all.filter(times => limits.all(limit => limit.holds(times)))
}

fn all_limits(own: [Limit], standing: Standing) -> List<Limit> {
  own + standing.values().flat_map(limits => limits)
}

fn extremes(values: [Int]) -> (Int, Int) {
  (values.min() else panic("no schedule"), values.max() else panic("no schedule"))
}

fn expected_offer(neighbor: Neighbor, limits: [Limit]) -> Text {
  workable = schedules(limits)
  (from, to) = (neighbor.handovers[0], neighbor.handovers[1])
  (from_min, from_max) = extremes(workable.map(times => times[Int(from)]))
  (to_min, to_max) = extremes(workable.map(times => times[Int(to)]))
  (min, max) = extremes(workable.map(times => times[Int(to)] - times[Int(from)]))
  var lines: List<Limit> = [:window(from, from_min, from_max), :window(to, to_min, to_max)]
  if (min, max) != (to_min - from_max, to_max - from_min) { lines.push(:gap(from, to, min, max)) }
  "OK {lines.size}\n{written(lines, "\n")}"
}

// Expects each step to be true of its source, and the steps together to leave no schedule.
fn expect_loop(reply: Str, neighbor: Neighbor, own: [Limit], tried: Standing) {
  lines = reply.lines()
  expect lines[0].starts_with("IMPOSSIBLE {lines.size - 1} ")
  var steps = List<Limit>(), others = copy tried
  others.retain((key, _) => key.0 != neighbor)
  for line in lines[1..] {
    words = line.words().list()
    is_ours = words[0] == "ours"
    step = read_limit(words[if is_ours { 1 } else { 2 }..])
    source = if is_ours {
      all_limits(own, others)
    } else {
      tried.get((neighbor, Id.from_name(words[1]) else panic("no id"))) else panic("no proposal")
    }

    expect step.shared_with(neighbor) == step
    expect schedules(source).all(times => step.holds(times))
    steps.push(step)
  }

  expect schedules(steps).is_empty()
}

// Moves a limit on to the neighbor's own handovers, so that no generated proposal is wasted.
fn Limit.shared_with(self, neighbor: Neighbor) -> Limit {
  match self {
    :window(event, min, max) => :window(event.shared_with(neighbor), min, max)
    :gap(from, to, min, max) => :gap(from.shared_with(neighbor), to.shared_with(neighbor), min, max)
  }
}

fn Event.shared_with(self, neighbor: Neighbor) -> Event {
  if neighbor.handovers.has(self) { self } else { neighbor.handovers[Int(self) % 2] }
}

// ## Text

const ten_minutes = "2027-03-01T00:0"

fn time_text(time: Time?) -> Text { time.map(minute => "{ten_minutes}{minute}Z") else "*" }
fn span_text(span: Span?) -> Text { span.map(minutes => "{minutes}") else "*" }

fn written(limits: [Limit], separator: Str) -> Text {
  lines = limits.map(limit => match limit {
    :window(event, min, max) => "window {event.label} {time_text(min)} {time_text(max)}"
    :gap(from, to, min, max) => "gap {from.label} {to.label} {span_text(min)} {span_text(max)}"
  })

  lines.join(separator)
}

fn read_event(word: Str) -> Event { Event.from_name(word) else panic("not a handover") }

fn read_end(word: Str) -> Int? {
  if word == "*" { return none }
  word.trim_prefix(ten_minutes).trim_suffix("Z").to_int() else panic("not a time or a gap")
}

fn read_limit(words: [Str]) -> Limit {
  match words {
    ["window", event, min, max] => :window(read_event(event), read_end(min), read_end(max))
    ["gap", from, to, min, max] =>
      :gap(read_event(from), read_event(to), read_end(min), read_end(max))
    else => panic("not a term")
  }
}

// ## The comparison

// Signs in on a new connection, and returns the reply to one request.
fn ask(neighbor: Neighbor, request: Str) -> Text {
  reply = write_bytes("caller", "HELLO {neighbor.name}-0123456789abcdef\n", 10s)
  expect reply.bytes() == "OK 0\n"
  answer = write_bytes("caller", "{request}\n", 10s).bytes().utf8_lossy()
  scenarios.close("caller")
  answer.trim_end()
}

fn play(action: Action, own: [Limit], edit standing: Standing) {
  match action {
    :propose(neighbor, id, drawn) => {
      limits = drawn.map(limit => limit.shared_with(neighbor))
      reply = ask(neighbor, "PROPOSE {id.name} {written(limits, "; ")}")
      var tried = copy standing
      tried[(neighbor, id)] = limits
      if schedules(all_limits(own, tried)).is_empty() {
        return expect_loop(reply, neighbor, own, tried)
      }

      standing = tried
      expect reply == expected_offer(neighbor, all_limits(own, standing))
    }
    :withdraw(neighbor, id) => {
      reply = ask(neighbor, "WITHDRAW {id.name}")
      if standing.swap_remove((neighbor, id)) is none {
        expect reply == "ERR missing"
      } else {
        expect reply == expected_offer(neighbor, all_limits(own, standing))
      }
    }
    :crash => {
      kill()
      start([])
    }
  }
}

test "the server agrees with a model that tries every schedule" (
  drawn: [Limit; 5],
  actions: Actions,
) with scenarios {
  set_time_limit(120s)
  var own = List<Limit>()
  for limit in drawn {
    if not schedules(own + [limit]).is_empty() { own.push(limit) }
  }

  depot = """
    period {time_text(0)} {time_text(4)}
    crew ana on
    handover a north
    handover b north east
    handover c east
    {written(own, "\n")}
    """
  tokens = "TOKENS=north:north-0123456789abcdef,east:east-0123456789abcdef"
  settings: List<Str> = ["--depot", "depot", "--listen", "127.0.0.1:8090", tokens]
  scenarios.run(main.main, settings: settings, files: [("depot", depot)], () => {
    var standing: Standing = Map()
    for action in actions {
      play(action, own, edit standing)
      for neighbor in Neighbor.all {
        expect ask(neighbor, "SHOW") == expected_offer(neighbor, all_limits(own, standing))
      }
    }
  })
}
