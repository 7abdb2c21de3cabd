// Compares the real server with a model that tries every schedule of a tiny depot, whose period is
// five minutes long. The model reads and writes the protocol's text, and calls none of the code.
import server/scenarios { kill, run_command, start, write_bytes, write_file }
import ./main

table Event | label: Str {
  a         | "a"
  b         | "b"
  c         | "c"
  d         | "d"
  ana       | "ana.on"
}

table Neighbor | handovers: List<Event> {
  north        | [:a, :b, :c]
  east         | [:b, :c, :d]
}

type Id = p | q
type Time = Int where 0 <= it <= 4
type Span = Int where -4 <= it <= 4
type Limit = window(Event, Time?, Time?) | gap(Event, Event, Span?, Span?)
type Limits = List<Limit> where 1 <= it.size <= 2

type Keys = List<(Neighbor, Id)> where it.size <= 2

table Reason | words: Str        | fit_for: List<Neighbor> {
  snow       | "Snow"            | [:north, :east]
  about_b    | "b is held"       | [:north, :east]
  about_a    | "a is held"       | [:north]
  about_east | "Sorry, East"     | [:east]
  about_ana  | "Ana is off sick" | []
}

type Action =
  | propose(Neighbor, Id, Limits)
  | withdraw(Neighbor, Id)
  | crash
  | new_limits([Limit; 5])
  | reload([Limit; 5], Keys, Reason?)

type Actions = List<Action> where it.size <= 16
type Standing = Map<(Neighbor, Id), List<Limit>>
type Notices = Map<(Neighbor, Id), Reason?>

// ## The model

fn Limit.holds(self, times: [Int]) -> Bool {
  (value, min, max): (Int, Int?, Int?) = match self {
    :window(event, min, max) => (times[Int(event)], min, max)
    :gap(from, to, min, max) => (times[Int(to)] - times[Int(from)], min, max)
  }

  (min else value) <= value <= (max else value)
}

const every_schedule: List<[Int; 5]> =
  List.filled_by(3125, n => [n % 5, n / 5 % 5, n / 25 % 5, n / 125 % 5, n / 625])

fn schedules(limits: [Limit]) -> List<[Int; 5]> {
  every_schedule.filter(times => limits.all(limit => limit.holds(times)))
}

fn all_limits(own: [Limit], standing: Standing) -> List<Limit> {
  own + standing.values().flat_map(limits => limits)
}

// Leaves out each limit that can't hold with the earlier ones, so that the depot's file is valid.
fn workable_part(drawn: [Limit]) -> List<Limit> {
  var own = List<Limit>()
  for limit in drawn {
    if not schedules(own + [limit]).is_empty() { own.push(limit) }
  }

  own
}

// Tries the proposals in order of neighbor and then id.
fn those_that_fit(own: [Limit], saved: Standing) -> Standing {
  var kept: Standing = Map()
  for key in saved.keys().sorted_by(((neighbor, id)) => (neighbor.name, id.name)) {
    if not schedules(all_limits(own, kept) + saved[key]).is_empty() { kept[key] = saved[key] }
  }

  kept
}

fn extremes(values: [Int]) -> (Int, Int) {
  (values.min() else panic("no schedule"), values.max() else panic("no schedule"))
}

fn expected_offer(neighbor: Neighbor, limits: [Limit]) -> Text {
  workable = schedules(limits)
  var windows = List<Limit>(), gaps = List<Limit>()
  for i, from in neighbor.handovers {
    (from_min, from_max) = extremes(workable.map(times => times[Int(from)]))
    windows.push(:window(from, from_min, from_max))
    for to in neighbor.handovers[i + 1..] {
      (to_min, to_max) = extremes(workable.map(times => times[Int(to)]))
      (min, max) = extremes(workable.map(times => times[Int(to)] - times[Int(from)]))
      if (min, max) != (to_min - from_max, to_max - from_min) {
        gaps.push(:gap(from, to, min, max))
      }
    }
  }

  "OK {windows.size + gaps.size}\n{written(windows + gaps, "\n")}"
}

fn expected_list(neighbor: Neighbor, standing: Standing) -> Text {
  lines = Id.all.filter_map(id => {
    "\n{id.name} {written(try standing.get((neighbor, id)), "; ")}"
  })

  "OK {lines.size}{lines.join("")}"
}

fn expected_notices(neighbor: Neighbor, notices: Notices) -> Text {
  lines = Id.all.filter(id => notices.has((neighbor, id))).map(id => {
    "\ndropped {id.name}{notices[(neighbor, id)].map(reason => " {reason.words}") else ""}"
  })

  "OK {lines.size}{lines.join("")}"
}

// A line of a loop asks for `minutes` from one event to another. None is the start of the period.
data Leg { from: Event?, to: Event?, minutes: Int }

fn Limit.leg(self) -> Leg {
  match self {
    :window(event, some(min), none) => Leg { from: none, to: event, minutes: min }
    :window(event, none, some(max)) => Leg { from: event, to: none, minutes: -max }
    :gap(from, to, some(min), none) => Leg { from, to, minutes: min }
    :gap(from, to, none, some(max)) => Leg { from: to, to: from, minutes: -max }
    else => panic("a line of a loop has one end of a range")
  }
}

// Expects each step to be true of its source, and the steps to form a closed loop that has the
// stated shortfall and leaves no schedule.
fn expect_loop(reply: Str, neighbor: Neighbor, own: [Limit], tried: Standing) {
  lines = reply.lines()
  var steps = List<Limit>(), others = copy tried
  others.retain((key, _) => key.0 != neighbor)
  for line in lines[1..] {
    words = line.words().list()
    is_ours = words[0] == "ours"
    step = read_limit(words[if is_ours { 1 } else { 2 }..])
    expect step.shared_with(neighbor) == step
    if is_ours {
      expect schedules(all_limits(own, others)).all(times => step.holds(times))
    } else {
      // A proposal that can't hold by itself would imply anything, so look for the very demand.
      id = Id.from_name(words[1]) else panic("no id")
      source = tried.get((neighbor, id)) else panic("no proposal")
      expect words[0] == "yours"
        and source.any(limit => limit.ends().any(end => end.leg() == step.leg()))
    }

    steps.push(step)
  }

  legs = steps.map(step => step.leg())
  for i, leg in legs { expect leg.to == legs[(i + 1) % legs.size].from }
  expect lines[0] == "IMPOSSIBLE {legs.size} {legs.sum(leg => leg.minutes)}"
  expect schedules(steps).is_empty()
}

// The same for the desk's loop, where each step has to be the very end that its source has.
fn expect_desk_loop(reply: Str, own: [Limit], left: Standing) {
  lines = reply.lines()
  cited = lines[1..].map(line => cited_leg(line.words().list(), own, left))

  // A line for the period doesn't say which event it's about, but the lines beside it do.
  legs = List.filled_by(cited.size, i => {
    cited[i]
      else if lines[i + 1] == "period min" {
        Leg { from: none, to: cited[(i + 1) % cited.size]?.from, minutes: 0 }
      } else {
        Leg { from: cited[(i + cited.size - 1) % cited.size]?.to, to: none, minutes: -4 }
      }
  })

  for i, leg in legs { expect leg.to == legs[(i + 1) % legs.size].from }
  shortfall = legs.sum(leg => leg.minutes)
  expect shortfall > 0 and lines[0] == "IMPOSSIBLE {legs.size} {shortfall}"
}

// Returns none for an end of the period.
fn cited_leg(words: [Str], own: [Limit], left: Standing) -> Leg? {
  match words {
    ["period", "min" | "max"] => none
    ["line", number, end] => {
      limit = own[(number.to_int() else panic("no line")) - first_limit_line]
      half: Limit = match (limit, end) {
        (:window(event, min, _), "min") => :window(event, min, none)
        (:window(event, _, max), "max") => :window(event, none, max)
        (:gap(from, to, min, _), "min") => :gap(from, to, min, none)
        (:gap(from, to, _, max), "max") => :gap(from, to, none, max)
        else => panic("not an end")
      }

      half.leg()
    }
    ["from", name, id, ..] => {
      neighbor = Neighbor.from_name(name) else panic("no neighbor")
      source = left[(neighbor, Id.from_name(id) else panic("no id"))]
      leg = read_limit(words[3..]).leg()
      expect source.any(limit => limit.ends().any(end => end.leg() == leg))
      leg
    }
    else => panic("not a line of a loop")
  }
}

// Returns a limit for each end that isn't open.
fn Limit.ends(self) -> List<Limit> {
  ends: List<Limit?> = match self {
    :window(event, min, max) => [
      min.map(end => :window(event, end, none)),
      max.map(end => :window(event, none, end)),
    ]
    :gap(from, to, min, max) => [
      min.map(end => :gap(from, to, end, none)),
      max.map(end => :gap(from, to, none, end)),
    ]
  }

  ends.filter_map(end => end)
}

// Moves a limit on to the neighbor's own handovers, so that no generated proposal is wasted.
fn Limit.shared_with(self, neighbor: Neighbor) -> Limit {
  match self {
    :window(event, min, max) => :window(event.shared_with(neighbor), min, max)
    :gap(from, to, min, max) => :gap(from.shared_with(neighbor), to.shared_with(neighbor), min, max)
  }
}

fn Event.shared_with(self, neighbor: Neighbor) -> Event {
  if neighbor.handovers.has(self) { self } else { neighbor.handovers[Int(self) % 3] }
}

// ## Text

const ten_minutes = "2027-03-01T00:0"

fn time_text(time: Time?) -> Text { time.map(minute => "{ten_minutes}{minute}Z") else "*" }
fn span_text(span: Span?) -> Text { span.map(minutes => "{minutes}") else "*" }

fn written(limits: [Limit], separator: Str) -> Text {
  lines = limits.map(limit => match limit {
    :window(event, min, max) => "window {event.label} {time_text(min)} {time_text(max)}"
    :gap(from, to, min, max) => "gap {from.label} {to.label} {span_text(min)} {span_text(max)}"
  })

  lines.join(separator)
}

const first_limit_line = 7

fn depot_text(own: [Limit]) -> Text {
  """
    period {time_text(0)} {time_text(4)}
    crew ana on
    handover a north
    handover b north east
    handover c north east
    handover d east
    {written(own, "\n")}
    end
    """
}

fn read_event(word: Str) -> Event { Event.from_name(word) else panic("not a handover") }

fn read_end(word: Str) -> Int? {
  if word == "*" { return none }
  word.trim_prefix(ten_minutes).trim_suffix("Z").to_int() else panic("not a time or a gap")
}

fn read_limit(words: [Str]) -> Limit {
  match words {
    ["window", event, min, max] => :window(read_event(event), read_end(min), read_end(max))
    ["gap", from, to, min, max] =>
      :gap(read_event(from), read_event(to), read_end(min), read_end(max))
    else => panic("not a term")
  }
}

// ## The comparison

fn ask_desk(request: Str) -> Text {
  expect write_bytes("desk", "HELLO desk-0123456789abcdef\n", 10s).bytes() == "OK 0\n"
  answer = write_bytes("desk", "{request}\n", 10s).bytes().utf8_lossy()
  scenarios.close("desk")
  answer.trim_end()
}

// Signs in on a new connection, and returns the reply to one request.
fn ask(neighbor: Neighbor, request: Str) -> Text {
  reply = write_bytes("caller", "HELLO {neighbor.name}-0123456789abcdef\n", 10s)
  expect reply.bytes() == write_bytes("caller", "DROPPED\n", 10s).bytes()
  answer = write_bytes("caller", "{request}\n", 10s).bytes().utf8_lossy()
  scenarios.close("caller")
  answer.trim_end()
}

const tokens = "TOKENS=north:north-0123456789abcdef,east:east-0123456789abcdef"
const desk_tokens = "DESK_TOKENS=desk:desk-0123456789abcdef"
const settings: List<Str> = ["--depot", "depot", "--listen", "127.0.0.1:8090", tokens, desk_tokens]
const arguments: List<Text> = ["--depot", "depot", "--listen", "127.0.0.1:8090"]

// Restarts the server on these limits. It has to name every misfit, and drop them only when told.
fn restart_with(own: [Limit], edit standing: Standing, edit notices: Notices) {
  kill()
  write_file("depot", depot_text(own))
  kept = those_that_fit(own, standing)
  if kept != standing {
    refusal = run_command(arguments.join(" "))
    expect refusal.exit_code == 2
    for (neighbor, id), _ in standing {
      is_named = refusal.stderr.contains("proposal {id.name} from {neighbor.name} no longer fits")
      expect is_named == not kept.has((neighbor, id))
    }

    start(arguments + ["--drop-misfits"])
    kill()
    for key in standing.keys().filter(key => not kept.has(key)) { notices[key] = none }
    standing = kept
  }

  start(arguments)
}

// Returns whether the limits were put in force.
fn reload_with(
  own: [Limit],
  drawn: Keys,
  reason: Reason?,
  edit standing: Standing,
  edit notices: Notices,
) -> Bool {
  write_file("depot", depot_text(own))
  if drawn.any(key => not standing.has(key)) {
    expect ask_desk("RELOAD {written_keys(drawn)}") == "ERR missing"
  }

  named = drawn.filter(key => standing.has(key))
  var left = copy standing
  left.retain((key, _) => not named.has(key))
  drops = written_keys(named) + (reason.map(given => " BECAUSE {given.words}") else "")
  reply = ask_desk("CHECK {drops}")
  expect ask_desk("RELOAD {drops}") == reply
  if reason is some(given)
      and (named.is_empty() or named.any(key => not given.fit_for.has(key.0))) {
    expect reply == "ERR bad"
    return false
  }

  if schedules(all_limits(own, left)).is_empty() {
    expect_desk_loop(reply, own, left)
    return false
  }

  expect reply == "OK 0"
  standing = left
  for key in named { notices[key] = reason }
  true
}

fn written_keys(keys: [(Neighbor, Id)]) -> Text {
  keys.map(((neighbor, id)) => "{neighbor.name}/{id.name}").join(" ")
}

fn play(action: Action, edit own: List<Limit>, edit standing: Standing, edit notices: Notices) {
  match action {
    :propose(neighbor, id, drawn) => {
      limits = drawn.map(limit => limit.shared_with(neighbor))
      reply = ask(neighbor, "PROPOSE {id.name} {written(limits, "; ")}")
      var tried = copy standing
      tried[(neighbor, id)] = limits
      if schedules(all_limits(own, tried)).is_empty() {
        return expect_loop(reply, neighbor, own, tried)
      }

      standing = tried
      _ = notices.swap_remove((neighbor, id))
      expect reply == expected_offer(neighbor, all_limits(own, standing))
    }
    :withdraw(neighbor, id) => {
      reply = ask(neighbor, "WITHDRAW {id.name}")
      had_notice = notices.swap_remove((neighbor, id)) is not none
      if standing.swap_remove((neighbor, id)) is none and not had_notice {
        expect reply == "ERR missing"
      } else {
        expect reply == expected_offer(neighbor, all_limits(own, standing))
      }
    }
    :crash => {
      kill()
      start(arguments)
    }
    :new_limits(drawn) => {
      own = workable_part(drawn)
      restart_with(own, edit standing, edit notices)
    }
    :reload(drawn, keys, reason) => {
      limits = workable_part(drawn)
      if reload_with(limits, keys, reason, edit standing, edit notices) { own = limits }
      write_file("depot", depot_text(own))
    }
  }
}

fn expect_agreement(own: [Limit], standing: Standing, notices: Notices) {
  for neighbor in Neighbor.all {
    expect ask(neighbor, "SHOW") == expected_offer(neighbor, all_limits(own, standing))
    expect ask(neighbor, "LIST") == expected_list(neighbor, standing)
    expect ask(neighbor, "DROPPED") == expected_notices(neighbor, notices)
  }
}

test "the server agrees with a model that tries every schedule" (
  drawn: [Limit; 5],
  actions: Actions,
) with scenarios {
  set_time_limit(120s)
  var own = workable_part(drawn)
  depot = depot_text(own)
  scenarios.run(main.main, settings: settings, files: [("depot", depot)], () => {
    var standing: Standing = Map(), notices: Notices = Map()
    for action in actions {
      play(action, edit own, edit standing, edit notices)
      expect_agreement(own, standing, notices)
    }
  })
}

// Drawn actions seldom reload over proposals that conflict. So these begin by pinning each
// handover to a minute.
test "a reload over pinned handovers agrees with the model" (
  times: [Time; 4],
  reloads: [([Limit; 5], Keys, Reason?); 4],
) with scenarios {
  set_time_limit(120s)
  scenarios.run(main.main, settings: settings, files: [("depot", depot_text([]))], () => {
    var own = List<Limit>(), standing: Standing = Map(), notices: Notices = Map()
    for i, time in times {
      pin: Limits = [:window(Event.all[i], time, time)]
      play(:propose(Neighbor.all[i / 2], Id.all[i % 2], pin), edit own, edit standing, edit notices)
    }

    for (drawn, keys, reason) in reloads {
      play(:reload(drawn, keys, reason), edit own, edit standing, edit notices)
      expect_agreement(own, standing, notices)
    }
  })
}

// ## What a neighbor can't tell

type Request = propose(Id, Limits) | withdraw(Id)
type Requests = List<Request> where 1 <= it.size <= 16

fn replies_to_north(requests: [Request]) -> List<Text> {
  lines = requests.flat_map(request => match request {
    :propose(id, drawn) => {
      limits = drawn.map(limit => limit.shared_with(:north))
      ["PROPOSE {id.name} {written(limits, "; ")}", "SHOW"]
    }
    :withdraw(id) => ["WITHDRAW {id.name}", "LIST"]
  })

  lines.map(line => ask(:north, line))
}

// The twin has no crew, no other neighbor and a longer period, and its limits are just the freedom
// that the first depot leaves North. Any two depots that leave the same freedom have the same twin.
test "a neighbor can't tell a depot from a twin that has only the same freedom" (
  drawn: [Limit; 5],
  drawn_for_east: [Limit; 2],
  requests: Requests,
) with scenarios {
  set_time_limit(120s)
  own = workable_part(drawn)
  limits = workable_part(own + drawn_for_east.map(limit => limit.shared_with(:east)))
  twin = """
    period 2027-02-01T00:00Z 2027-04-01T00:00Z
    handover a north
    handover b north
    handover c north
    {expected_offer(:north, limits).lines()[1..].join("\n")}
    end
    """
  depot = depot_text(own)
  files: List<(Str, [u8])> = [("depot", depot), ("twin", twin)]
  scenarios.run(main.main, settings: settings, files: files, () => {
    for i, limit in limits[own.size..] {
      expect ask(:east, "PROPOSE {Id.all[i].name} {written([limit], "")}").starts_with("OK")
    }

    replies = replies_to_north(requests)
    kill()
    start(["--depot", "twin", "--data", "twin-data", "--listen", "127.0.0.1:8090"])
    expect replies_to_north(requests) == replies
  })
}
