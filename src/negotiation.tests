import ./depot_file

const central: Str = embed "../examples/central.depot"

fn proposal(neighbor: Str, id: Name, text: Str) -> Proposal {
  parsed = text.split(';').map(term => terms.parse(term.words().list()) else panic("not a term"))
  Proposal { neighbor, id, terms: parsed }
}

fn offer_to(neighbor: Str, standing: [Proposal]) -> List<Text> {
  offer(depot_file.parse(central), standing, neighbor).map(term => term.format())
}

test "an offer has the consequences of the crews' limits" {
  expect offer_to("north", []) == [
    "window t101 2027-03-01T06:45Z 2027-03-01T12:45Z",
    "window t202 2027-03-01T11:15Z 2027-03-01T17:15Z",
    "gap t101 t202 270 390",
  ]
}

test "one neighbor's proposal narrows another's windows" {
  early = proposal("east", "early", "window t303 * 2027-03-01T14:00Z")
  expect offer_to("north", [early]) == [
    "window t101 2027-03-01T06:45Z 2027-03-01T07:45Z",
    "window t202 2027-03-01T11:15Z 2027-03-01T12:15Z",
    "gap t101 t202 270 330",
  ]
}

test "a neighbor with no handovers is told nothing" { expect offer_to("west", []) == [] }

test "a proposal can only name its neighbor's handovers" {
  term = "gap t101 {each("t303", "ana.on", "t999")} 0 *"
  expect proposal("north", "p", term).demands(depot_file.parse(central)) is none
}
