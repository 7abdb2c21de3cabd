// Large depots with known answers. Each run takes a few seconds at most, and runs out of time if
// the work grows with the square of the depot or of its proposals.
import random
import ./depot { Depot }
import ./depot_file
import ./minutes
import ./names { Name }
import ./negotiation { Proposal }
import ./network { Demand, Event, Network, Period, epoch }
import ./state
import ./terms

fn proposal(neighbor: Str, id: Str, text: Str) -> Proposal {
  term = terms.parse(text.words().list()) else panic("not a term")
  Proposal { neighbor, id: Name.of(id) else panic("not an id"), terms: [term] }
}

// ## Reading the depot's file

// A different word for each number.
fn in_letters(n: Int) -> Text {
  "{n}".bytes.map(digit => "{Char(digit - '0' + 'a')}").join("")
}

test "many handovers are quickly checked against many crew members" {
  set_time_limit(30s)
  var lines: List<Text> = ["period 2027-01-01T00:00Z 2028-01-01T00:00Z"]
  for n in 0..30_000 {
    lines.push("handover train-t{in_letters(n)}-{n} north")
    lines.push("crew driver-d{in_letters(n)} on")
  }

  text = lines.join("\n")
  expect depot_file.parse("{text}\nend").shared_with("north").size == 30_000
  expect depot_file.parse("{text}\nhandover t1driver north\nend") fails depot_file.Mistake {
    lines: [3, 60_002],
    problem: :names_crew,
  }
}

// ## Finding a schedule

// Each crew relieves the one before, from the handover `first` until the handover `last`.
fn relay(crew_count: Size) -> Depot {
  var lines: List<Text> = [
    "period 2027-01-01T00:00Z 2028-01-01T00:00Z",
    "handover first north",
    "handover last north",
    "handover spare east",
  ]

  var previous = "first"
  for crew in 0..crew_count {
    lines.push("crew d{crew} on off")
    lines.push("gap {previous} d{crew}.on 2 5")
    lines.push("gap d{crew}.on d{crew}.off 2 5")
    previous = "d{crew}.off"
  }

  depot_file.parse((lines + ["gap {previous} last 2 5", "end"]).join("\n"))
}

test "one neighbor's late window doesn't slow another's requests" {
  set_time_limit(30s)
  depot = relay(16_000)
  standing = [
    proposal("north", "late", "window last 2027-12-01T00:00Z *"),
    proposal("east", "spring", "window spare 2027-03-01T00:00Z *"),
  ]
  expect negotiation.is_workable(depot, standing)
  expect negotiation.offer(depot, standing, "east").map(term => term.format())
    == ["window spare 2027-03-01T00:00Z 2028-01-01T00:00Z"]
}

type Order = forward | backward | shuffled

fn Order.arrange<T>(self, edit items: [T], edit rng: random.Rng) {
  match self {
    :forward => {}
    :backward => items.reverse()
    :shuffled => rng.shuffle(edit items)
  }
}

type Place = first | middle | last

const chain_size = 50_000

test "a long chain is solved quickly, whatever its shape" {
  set_time_limit(30s)
  (numbering, listing) = (each(Order.all), each(Order.all))
  (late_place, has_loop) = (each(Place.all), each(false, true))
  var rng = random.new(1), events = List.filled_by(chain_size, i => Event(i + 1))
  numbering.arrange(edit events, edit rng)

  // Each event comes 2 to 5 minutes after the one before, and one of them is late.
  var demands = List<Demand>()
  for i in 1..chain_size {
    demands.push(Demand { from: events[i - 1], to: events[i], min: 2 })
    demands.push(Demand { from: events[i], to: events[i - 1], min: -5 })
  }

  late = events[Int(late_place) * (chain_size - 1) / 2]
  demands.push(Demand { from: epoch, to: late, min: 500_000 })

  // This leaves the whole chain a minute too little.
  if has_loop {
    demands.push(Demand { from: events[chain_size - 1], to: events[0], min: 3 - 2 * chain_size })
  }

  listing.arrange(edit demands, edit rng)
  var chain = Network(chain_size, Period { first: 0, last: 1_000_000 })
  chain.add(demands)
  match chain.solve() {
    :workable(times) => expect not has_loop
      and chain.demands.all(demand => times[demand.to] - times[demand.from] >= demand.min)
    :impossible(found) => expect has_loop and found.size == chain_size
  }
}

// ## Checking the saved proposals

const handovers_each = 250

// Eight neighbors, whose handovers form one chain with a crew between each two. Handover n can be
// as early as 10 n minutes into the year. The last neighbor has the given name.
fn junction(last_neighbor: Str, more_lines: Str) -> Depot {
  var lines: List<Text> = ["period 2027-01-01T00:00Z 2028-01-01T00:00Z"]
  for n in 0..8 * handovers_each {
    lines.push("handover t{n} {if n % 8 == 7 { Text(last_neighbor) } else { "n{n % 8}" }}")
    if n == 0 { continue }
    lines.push("crew d{n} on rest off")
    lines.push("gap t{n - 1} d{n}.on 2 5\ngap d{n}.on d{n}.rest 3 5")
    lines.push("gap d{n}.rest d{n}.off 3 5\ngap d{n}.off t{n} 2 5")
  }

  depot_file.parse("{lines.join("\n")}\n{more_lines}\nend")
}

// Each neighbor has this many proposals. `term_for` is given the number of one of its handovers.
fn saved_proposals(count: Size, term_for: fn(Int) -> Text) -> List<Proposal> {
  List.filled_by(8 * count, i => {
    proposal("n{i / count}", "p{i % count}", term_for(i % handovers_each * 8 + i / count))
  })
}

test "a neighbor that's gone is dropped quickly, when everyone has used their quota" {
  set_time_limit(30s)
  saved = saved_proposals(state.max_terms, n => "window t{n} * 2027-06-01T00:00Z")
  expect negotiation.misfits(junction("gone", ""), saved) == saved[7 * state.max_terms..]
}

// What the operator has changed.
type Edit = nothing | all_later | half_later | half_earlier | slower_crews

test "misfits are found quickly, whatever was changed" {
  set_time_limit(120s)
  june = "2027-06-01T00:00Z"
  change = each(Edit.all)
  depot = junction("n7", match change {
    :nothing => ""
    :all_later => "window t0 2027-07-01T00:00Z *"
    :half_later => "window t1000 {june} *"
    :half_earlier => "window t1000 * {june}"
    :slower_crews => List.filled_by(1_000, n => "gap t{n} t{n + 1} 11 *").join("\n")
  })

  saved = saved_proposals(1_000, n => match change {
    :nothing | :all_later | :half_later => "window t{n} * {june}"
    :half_earlier => "window t{n} {june} *"
    :slower_crews => "gap t{n} t{if n < 1_992 { n + 8 } else { n }} * 80"
  })

  expect negotiation.misfits(depot, saved) == saved.filter(tried => {
    n = handover_of(tried)
    match change {
      :nothing => false
      :all_later => true
      :half_later => n > 1_000
      :half_earlier | :slower_crews => n < 1_000
    }
  })
}

fn handover_of(tried: Proposal) -> Int {
  [:window(name, _) | :gap(name, _, _)] = tried.terms else panic("it has one term")
  name[1..].to_int() else panic("not a handover")
}

// Returns a line for each of the junction's crews, given its number.
fn for_each_crew(line: fn(Int) -> Text) -> Text {
  List.filled_by(8 * handovers_each - 1, i => line(i + 1)).join("\n")
}

test "misfits are found quickly when one event is tied to every crew" {
  set_time_limit(30s)
  june = "2027-06-01T00:00Z"
  ties = for_each_crew(n => "gap d{n}.off close 0 43200")
  depot = junction("n7", "event close\n{ties}\nwindow t1999 * {june}")
  saved = saved_proposals(1_000, n => "window t{n} {june} *")[..1_000]
  expect negotiation.misfits(depot, saved) == saved
}

// More limits, which give a delay many ways to spread. The chain already keeps to all of them.
type Ties = one_hub | many_hubs | shortcuts

fn Ties.lines(self) -> Text {
  var rng = random.new(1)
  hubs = List.filled_by(40, i => "hub{i}").join(" ")
  "event {hubs}\n" + for_each_crew(n => match self {
    :one_hub => "gap d{n}.off hub0 0 43200"
    :many_hubs => "gap d{n}.on hub{n % 40} -43200 {rng.below(1_000)}"
    :shortcuts => {
      (back, slack) = (1 + rng.below(n), rng.below(100))
      "gap t{n - back} t{n} {10 * back - slack} {20 * back + slack}"
    }
  })
}

// The minutes of the year between which the depot keeps the chain.
const first_from = 60_000
const last_by = 250_000

// What a neighbor asks for. A misfit misses narrowly, so a search has to go far to show it.
table Ask   | fits: Bool {
  too_late  | false
  too_early | false
  too_long  | false
  too_short | false
  later     | true
  longer    | true
}

// Each step is about another of the neighbor's handovers, and asks for more than the one before.
fn Ask.term(self, neighbor: Int, step: Int) -> Text {
  (n, last) = (step * 37 % (handovers_each - 1) * 8 + neighbor, 8 * (handovers_each - 1) + neighbor)
  match self {
    :too_late => "window t{n} {time_in_2027(last_by - 10 * (1_999 - n) + 1 + step)} *"
    :too_early => "window t{n} * {time_in_2027(first_from + 10 * n - 1 - step)}"
    :too_long => "gap t{n} t{last} {20 * (last - n) + 1 + step} *"
    :too_short => "gap t{n} t{last} * {10 * (last - n) - 1 - step}"
    :later => "window t{n} {time_in_2027(100_000 + 20 * n + step)} *"
    :longer => "gap t{n} t{last} {min(10 * (last - n) + step, 20 * (last - n))} *"
  }
}

fn time_in_2027(minute: Int) -> Text {
  minutes.format_time((minutes.parse_time("2027-01-01T00:00Z") else panic("not a time")) + minute)
}

test "misfits are found quickly, however the events are tied and whatever was proposed" {
  set_time_limit(30s)
  (ties, ask) = (each(Ties.all), each(Ask.all))
  bounds = "window t0 {time_in_2027(first_from)} *\nwindow t1999 * {time_in_2027(last_by)}"
  depot = junction("n7", "{ties.lines()}\n{bounds}")
  asked = List.filled_by(800, i => proposal("n{i / 100}", "p{i}", ask.term(i / 100, i)))
  stranded = proposal("n8", "p", "window t0 * *")
  expect negotiation.misfits(depot, asked + [stranded])
    == asked.filter(_ => not ask.fits) + [stranded]
}
