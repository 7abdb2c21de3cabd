import ./depot_file

fn depot_with(lines: Str) -> Depot {
  depot_file.parse("period 2027-03-01T00:00Z 2027-03-02T00:00Z\n{lines}\nend")
}

fn is_kept_from_north(reason: Reason) -> Bool {
  depot = depot_with("""
    handover t101 north
    handover t2-east north east
    handover t303 east
    handover t404 far-west
    crew ana-silva on off
    crew 707 on
    event fuel-stop
    """)
  gives_away(reason, "north", depot)
}

test "a reason can't name a crew member, however it's capitalized or punctuated" {
  expect is_kept_from_north(
    each("Ana is sick", "ask SILVA.", "(ana's rest)", "ana.on moved", "t1ana", "no 707", "707.on")
  )
}

test "a reason can't name a private event, another neighbor or its handover" {
  expect is_kept_from_north(
    each("Fuel-Stop moved", "for East", "east/late", "far-west asked", "t303!", "a T303-led delay")
  )
}

test "a reason can name the neighbor and its handovers, whatever is in their names" {
  expect not is_kept_from_north(
    each("Sorry, North", "north-bound", "T101 is held", "t2-east is held")
  )
}

test "a reason can have part of a name, or a longer word that has a name in it" {
  expect not is_kept_from_north(
    each("Snow on the line", "called off", "no fuel", "too far", "canal", "at least", "t3030", "-")
  )
}

test "a former depot's names stay private, except for a handover that was or is now shared" {
  former = depot_with("handover t1 north\nhandover t2 east\nhandover t3 east\ncrew ana on")
  in_force = depot_with("handover t2 north")
  for reason in ["Ana left", "east left", "t3 is off"] {
    expect gives_away_former(reason, "north", former, in_force)
  }

  expect not gives_away_former("t2 replaces t1", "north", former, in_force)
}
