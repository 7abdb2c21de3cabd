import time
import ./depot_file
import ./minutes { Minutes }
import ./protocol

const central: Str = embed "../examples/central.depot"

fn proposal(neighbor: Str, id: Name, text: Str) -> Proposal {
  parsed = text.split(';').map(term => terms.parse(term.words().list()) else panic("not a term"))
  Proposal { neighbor, id, terms: parsed }
}

fn offer_to(neighbor: Str, standing: [Proposal]) -> List<Text> {
  offer(depot_file.parse(central), standing, neighbor).map(term => term.format())
}

test "an offer has the consequences of the crews' limits" {
  expect offer_to("north", []) == [
    "window t101 2027-03-01T06:45Z 2027-03-01T12:45Z",
    "window t202 2027-03-01T11:15Z 2027-03-01T17:15Z",
    "gap t101 t202 270 390",
  ]
}

test "one neighbor's proposal narrows another's windows" {
  early = proposal("east", "early", "window t303 * 2027-03-01T14:00Z")
  expect offer_to("north", [early]) == [
    "window t101 2027-03-01T06:45Z 2027-03-01T07:45Z",
    "window t202 2027-03-01T11:15Z 2027-03-01T12:15Z",
    "gap t101 t202 270 330",
  ]
}

test "a neighbor with no handovers is told nothing" { expect offer_to("west", []) == [] }

test "a proposal can only name its neighbor's handovers" {
  term = "gap t101 {each("t303", "ana.on", "t999")} 0 *"
  expect proposal("north", "p", term).demands(depot_file.parse(central)) is none
}

// Returns the shortfall, and then each step of the loop.
fn conflict_for(neighbor: Str, proposals: [Proposal]) -> List<Text> {
  depot = depot_file.parse(central)
  expect not is_workable(depot, proposals)
  found = conflict(depot, proposals, neighbor) else panic("no loop")
  ["{found.shortfall}"]
    + found.steps.map(step => "{step.proposal else "ours"} {step.term.format()}")
}

test "a loop shows the crew's limits as one demand of the depot's" {
  late = proposal("north", "late", "window t101 2027-03-01T09:00Z *")
  soon = proposal("north", "soon", "window t202 * 2027-03-01T13:15Z")
  expect conflict_for("north", [late, soon]) == [
    "15",
    "late window t101 2027-03-01T09:00Z *",
    "ours gap t101 t202 270 *",
    "soon window t202 * 2027-03-01T13:15Z",
  ]
}

test "a loop shows another neighbor's proposal as the depot's demand" {
  early = proposal("east", "early", "window t303 * 2027-03-01T14:00Z")
  late = proposal("north", "late", "window t101 2027-03-01T07:46Z *")
  expect conflict_for("north", [early, late])
    == ["1", "late window t101 2027-03-01T07:46Z *", "ours window t101 * 2027-03-01T07:45Z"]
}

test "workable proposals have no loop" {
  late = proposal("north", "late", "window t101 2027-03-01T09:00Z *")
  expect conflict(depot_file.parse(central), [late], "north") is none
}

test "a proposal can conflict with itself" {
  expect conflict_for("north", [proposal("north", "p", "gap t101 t202 310 300")])
    == ["10", "p gap t101 t202 310 *", "p gap t101 t202 * 300"]
  expect conflict_for("north", [proposal("north", "p", "gap t101 t101 5 *")])
    == ["5", "p gap t101 t101 5 *"]
}

test "a demand that both sides make is shown as the depot's" {
  expect conflict_for("north", [proposal("north", "p", "gap t101 t202 270 260")])
    == ["10", "ours gap t101 t202 270 *", "p gap t101 t202 * 260"]
}

test "the most extreme times and gaps are explained" {
  expect conflict_for("east", [proposal("east", "p", "window t303 * 0000-01-01T00:00Z")])[1..]
    == ["ours window t303 2027-03-01T13:00Z *", "p window t303 * 0000-01-01T00:00Z"]
  expect conflict_for("north", [proposal("north", "p", "gap t101 t202 9999999999 *")])
    == ["9999999609", "p gap t101 t202 9999999999 *", "ours gap t101 t202 * 390"]
}

// Returns what North is told when its only proposal is refused by a depot with these lines.
fn refusal_by(lines: [Str], text: Str) -> Conflict {
  conflict(depot_file.parse("{lines.join("\n")}\nend"), [proposal("north", "p", text)], "north")
    else panic("no loop")
}

const three_handovers = "handover a north\nhandover b north\nhandover c north"

test "the choice of loop doesn't show whether the depot has a crew" {
  period = "period 1969-12-31T07:20Z 1969-12-31T07:28Z"
  text = "gap a b 6 *; window a 1969-12-31T07:31Z *"
  expect refusal_by([period, "crew ana on", three_handovers], text)
    == refusal_by([period, three_handovers], text)
}

test "the choice of loop doesn't show the depot's period" {
  windows =
    ["a", "b", "c"].map(name => "window {name} 2027-03-01T08:00Z 2027-03-01T08:08Z").join("\n")
  text = "gap c a * -10; gap b c * -10"
  expect refusal_by(["period 2027-03-01T08:00Z 2027-03-01T08:08Z", three_handovers, windows], text)
    == refusal_by(["period 2027-03-01T00:00Z 2027-03-02T00:00Z", three_handovers, windows], text)
}

type Handover = a | b | c
type Far = window(Handover, time.Date, Bool) | gap(Handover, Handover, Minutes?, Minutes?)
type FarTerms = List<Far> where 1 <= it.size <= 5

// The proofs are about calls that return. This looks for an overflow, or a loop that runs through
// `all_time`, whose ends can't be written as times.
test "every proposal gets a reply, however far its times and gaps reach" (drawn: FarTerms) {
  period = each(
    "0000-01-01T00:00Z 9999-12-31T23:59Z",
    "0000-01-01T00:00Z 0000-01-01T00:00Z",
    "9999-12-31T00:00Z 9999-12-31T23:59Z",
  )
  depot = depot_file.parse("period {period}\n{three_handovers}\nend")
  asked = drawn.map(far => match far {
    :window(event, date, is_earliest) => if is_earliest {
      "window {event.name} {date}T23:59Z *"
    } else {
      "window {event.name} * {date}T00:00Z"
    }
    :gap(from, to, min, max) => Term.gap(from.name, to.name, Range { min, max }).format()
  })

  proposals = [proposal("north", "p", asked.join(";"))]
  found = conflict(depot, proposals, "north")
  expect (found is none) == is_workable(depot, proposals)
  told = if found is some(refusal) {
    refusal.steps.map(step => step.term)
  } else {
    offer(depot, proposals, "north")
  }

  expect told.all(term => terms.reads_back(term))
}

test "only the proposals that don't fit are misfits" {
  proposals = [
    proposal("east", "early", "window t303 * 2027-03-01T14:00Z"),
    proposal("east", "gone", "window t404 * *"),
    proposal("north", "late", "window t101 2027-03-01T09:00Z *"),
    proposal("north", "quick", "gap t101 t202 * 300"),
    proposal("west", "unshared", "window t101 * *"),
  ]
  found = misfits(depot_file.parse(central), proposals)
  expect found.map(misfit => misfit.id) == ["gone", "late", "unshared"]
}

// ## What the desk is told

// The given lines of the file begin at 5.
fn objection_to(lines: Str, proposals: [Proposal]) -> List<Text> {
  period = "period 2027-03-01T00:00Z 2027-03-02T00:00Z"
  depot = depot_file.parse("{period}\n{three_handovers}\n{lines}\nend")
  found = objection(depot, proposals) else return []
  protocol.objection(found).lines().map(line => Text(line))
}

fn objection_to_north(lines: Str, text: Str) -> List<Text> {
  objection_to(lines, [proposal("north", "p", text)])
}

test "there's no objection to proposals that fit" {
  expect objection_to_north("gap a b 10 20", "gap a b 20 *") == []
}

test "proposals that are no longer shared come before any loop" {
  proposals = [
    proposal("east", "p", "window a * *"),
    proposal("north", "p", "gap a b 1 0"),
    proposal("north", "q", "window a * *; window d * *"),
  ]
  expect objection_to("event d", proposals) == ["UNSHARED 2", "east p", "north q"]
}

test "a line's end is the one that the file has, whichever way it points" {
  (line, end) = each(
    ("gap a b 10 *", "min"),
    ("gap a b 10 20", "min"),
    ("gap b a * -10", "max"),
    ("gap b a -20 -10", "max"),
  )
  expect objection_to_north(line, "gap a b 0 7")
    == ["IMPOSSIBLE 2 3", "line 5 {end}", "from north p gap a b * 7"]
}

test "a loop goes through private events and the period, and names neither event nor crew" {
  lines = "crew ana on\nevent siding\ngap ana.on siding 30 40\ngap a siding * -20"
  expect objection_to_north(lines, "window a * 2027-03-01T00:45Z") == [
    "IMPOSSIBLE 4 5",
    "period min",
    "line 7 min",
    "line 8 max",
    "from north p window a * 2027-03-01T00:45Z",
  ]
  expect objection_to_north("", "window a 2027-03-02T00:01Z *")
    == ["IMPOSSIBLE 2 1", "from north p window a 2027-03-02T00:01Z *", "period max"]
}

test "a demand that's made twice is the depot's last line, or else the first proposal" {
  proposals = [
    proposal("north", "p", "gap a b 10 *"),
    proposal("north", "q", "gap a b * 9"),
    proposal("north", "r", "gap a b * 9"),
  ]
  expect objection_to("gap a b 10 *\ngap b a * -10", proposals)
    == ["IMPOSSIBLE 2 1", "line 6 max", "from north q gap a b * 9"]
  expect objection_to_north("", "window a 2027-03-01T00:00Z 2027-02-28T23:59Z")[1] == "period min"
}

test "the desk's loop writes a proposal's ends as the neighbor's does" {
  text = each("gap a b -5 -10", "gap a b 1 0", "gap b a 0 -1", "gap a a 5 *", "gap a a * -5")
  period = "period 2027-03-01T00:00Z 2027-03-02T00:00Z"
  yours = protocol.refusal(refusal_by([period, three_handovers], text))
  expect objection_to_north("", text).join("\n") == yours.replace("yours", "from north").trim_end()
}
