// Large depots with known answers. Each test takes about a second, and runs out of time if the work
// grows with the square of the depot or of its proposals.
import ./depot { Depot }
import ./depot_file
import ./names { Name }
import ./negotiation { Proposal }
import ./terms

fn proposal(neighbor: Str, id: Str, text: Str) -> Proposal {
  term = terms.parse(text.words().list()) else panic("not a term")
  Proposal { neighbor, id: Name.of(id) else panic("not an id"), terms: [term] }
}

// Each crew relieves the one before, from the handover `first` until the handover `last`.
fn relay(crew_count: Size) -> Depot {
  var lines: List<Text> = [
    "period 2027-01-01T00:00Z 2028-01-01T00:00Z",
    "handover first north",
    "handover last north",
    "handover spare east",
  ]

  var previous = "first"
  for crew in 0..crew_count {
    lines.push("crew d{crew} on off")
    lines.push("gap {previous} d{crew}.on 2 5")
    lines.push("gap d{crew}.on d{crew}.off 2 5")
    previous = "d{crew}.off"
  }

  depot_file.parse((lines + ["gap {previous} last 2 5"]).join("\n"))
}

test "one neighbor's late window doesn't slow another's requests" {
  set_time_limit(30s)
  depot = relay(16_000)
  standing = [
    proposal("north", "late", "window last 2027-12-01T00:00Z *"),
    proposal("east", "spring", "window spare 2027-03-01T00:00Z *"),
  ]
  expect negotiation.is_workable(depot, standing)
  expect negotiation.offer(depot, standing, "east").map(term => term.format())
    == ["window spare 2027-03-01T00:00Z 2028-01-01T00:00Z"]
}
