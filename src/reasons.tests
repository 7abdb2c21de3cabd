// The check on reasons, on chosen cases and then against a model. src/scenes/reasons.tests has what
// the desk and the neighbors see of it.
import random
import ./depot_file
import ./names { Name }
import ./negotiation { Proposal }
import ./state { State }

fn depot_with(lines: Str) -> Depot {
  depot_file.parse("period 2027-03-01T00:00Z 2027-03-02T00:00Z\n{lines}\nend")
}

// ## Chosen cases

fn is_kept_from_north(reason: Reason) -> Bool {
  depot = depot_with("""
    handover t101 north
    handover t2-east north east
    handover t303 east
    handover t404 far-west
    crew ana-silva on off
    crew 707 on
    event fuel-stop
    """)
  gives_away(reason, "north", depot)
}

test "a reason can't name a crew member, however it's capitalized or punctuated" {
  expect is_kept_from_north(
    each("Ana is sick", "ask SILVA.", "(ana's rest)", "ana.on moved", "t1ana", "no 707", "707.on")
  )
}

test "a reason can't name a private event, another neighbor or its handover" {
  expect is_kept_from_north(
    each("Fuel-Stop moved", "for East", "east/late", "far-west asked", "t303!", "a T303-led delay")
  )
}

test "a reason can name the neighbor and its handovers, whatever is in their names" {
  expect not is_kept_from_north(
    each("Sorry, North", "north-bound", "T101 is held", "t2-east is held")
  )
}

test "a reason can have part of a name, or a longer word that has a name in it" {
  expect not is_kept_from_north(
    each("Snow on the line", "called off", "no fuel", "too far", "canal", "at least", "t3030", "-")
  )
}

test "a former depot's names stay private, except for a handover that was or is now shared" {
  former = depot_with("handover t1 north\nhandover t2 east\nhandover t3 east\ncrew ana on")
  in_force = depot_with("handover t2 north")
  for reason in ["Ana left", "east left", "t3 is off"] {
    expect gives_away_former(reason, "north", former, in_force)
  }

  expect not gives_away_former("t2 replaces t1", "north", former, in_force)
}

// ## Drawn names and reasons

// With so few parts, one name is often inside another, or overlaps it.
const name_parts: List<Str> = ["a", "zo", "zo", "1", "a1", ""]

fn draw_name(edit rng: random.Rng) -> Name {
  loop {
    parts = List.filled_by(1 + rng.below(3), _ => name_parts[rng.below(name_parts.size)])
    if Name.of(parts.join("-")) is some(name) { return name }
  }
}

type Role = own_handover | other_handover | other_neighbor | event | crew | own_id | other_id

// The neighbor that reads the reason, and the other names in the depot's file and its proposals.
data Cast { reader: Name, names: List<(Role, Name)> }

fn Cast.all_in(self, roles: [Role]) -> List<Text> {
  @names.filter(((role, _)) => roles.has(role)).map(((_, name)) => Text(name))
}

fn Cast.depot(self) -> Frozen<Depot> {
  lines = List.filled_by(@names.size, i => {
    (role, name) = @names[i]
    match role {
      :own_handover => "handover {name} {@reader}"
      :other_handover => "handover {name} east"
      :other_neighbor => "handover t{i} {name}"
      :event => "event {name}"
      :crew => "crew {name} on"
      :own_id | :other_id => ""
    }
  })

  Frozen.of(depot_with(lines.join("\n")))
}

// Leaves out each name that would get the depot's file refused.
fn draw_cast(edit rng: random.Rng) -> Cast {
  var cast = Cast { reader: draw_name(edit rng), names: [] }
  for role in [Role.own_handover, Role.own_handover] + Role.all.filter(_ => rng.below(2) == 0) {
    larger = Cast { ..cast, names: cast.names + [(role, draw_name(edit rng))] }
    _ = larger.depot() catch _ { continue }
    cast = larger
  }

  cast
}

const joints: List<Str> = ["-", "-", "-", "--", "- ", " ", "/", ""]

fn draw_reason(cast: Cast, edit rng: random.Rng) -> Reason {
  known = [Text(cast.reader), "x"] + cast.all_in(Role.all) + cast.all_in([:own_handover])
  var reason = ""
  for _ in 0..=rng.below(3) {
    word = known[rng.below(known.size)]
    reason.add(if rng.below(4) == 0 { word.upper_ascii() } else { word })
    reason.add(joints[rng.below(joints.size)])
  }

  Reason.of(reason) else panic("it's short and printable")
}

// ## A model, which looks for each name at each place in the reason

// Returns the start and end of each place where a name has no letter or digit on either side.
fn places_of(sought: [Text], reason: Str) -> List<(Int, Int)> {
  text = " {reason.lower_ascii()} "
  var places = List<(Int, Int)>()
  for name in sought {
    for start in 1..text.size - name.size {
      end = start + name.size
      is_whole = [text[start - 1], text[end]].all(c => not c.is_letter() and not c.is_digit())
      if is_whole and text[start..end] == name { places.push((start, end)) }
    }
  }

  places
}

fn long_words(text: Str) -> List<Text> {
  spaced = text.lower_ascii().bytes.map(c => if c.is_letter() { "{Char(c)}" } else { " " }).join("")
  spaced.words().map(word => Text(word)).filter(word => word.size >= 2)
}

// The ids that name another neighbor's proposal.
fn Cast.telling_ids(self) -> List<Text> {
  @all_in([:other_id]).filter(id => {
    has_both = id.bytes.any(c => c.is_letter()) and id.bytes.any(c => c.is_digit())
    (has_both or id.has('-')) and not @all_in([:own_id]).has(id)
  })
}

fn Cast.is_kept_from_reader(self, reason: Str, ids: [Text]) -> Bool {
  crew = @all_in([:crew])
  own = places_of([Text(@reader)] + @all_in([:own_handover]), reason)
  others = places_of(@all_in([:other_handover, :other_neighbor, :event]) + ids, reason)
  not places_of(crew, reason).is_empty()
    or crew.any(member => long_words(member).any(word => long_words(reason).has(word)))
    or others.any(((start, end)) => not own.any(((from, to)) => from <= start and end <= to))
}

// ## The comparison
// It goes through State, so it also covers what State hands to the check and does with its answer.

const dropped_id: Name = "p"

fn add_proposal(edit state: State, neighbor: Str, id: Name) {
  expect state.propose(Proposal { neighbor, id, terms: [] }) is :accepted(_)
}

// The reader has one more proposal, for the desk to drop.
fn Cast.state(self) -> State {
  var state = State.empty()
  state.put_in_force(@depot())
  add_proposal(edit state, @reader, dropped_id)
  for (role, id) in @names {
    if role is :own_id { add_proposal(edit state, @reader, id) }
    if role is :other_id { add_proposal(edit state, "east", id) }
  }

  state
}

test "a reason is refused just if it names something that's kept from its reader" (seed: u32) {
  var rng = random.new(seed)
  cast = draw_cast(edit rng)
  key: ProposalKey = (cast.reader, dropped_id)
  for _ in 0..20 {
    reason = draw_reason(cast, edit rng)
    var state = cast.state()
    verdict = state.reload(cast.depot(), Set.of([key]), reason, [cast.reader])
    if cast.is_kept_from_reader(reason, cast.telling_ids()) {
      expect verdict is :indiscreet
    } else {
      expect verdict is :done and state.notices_of(cast.reader) == [(dropped_id, some(reason))]
    }
  }
}

test "a saved reason is lost just if a later file keeps something in it from its reader" (
  seed: u32,
) {
  var rng = random.new(seed)
  cast = draw_cast(edit rng)
  for _ in 0..20 {
    reason = draw_reason(cast, edit rng)
    var state = cast.state()
    state.drop([Proposal { neighbor: cast.reader, id: dropped_id, terms: [] }], reason)
    state.put_in_force(cast.depot())
    left: Reason? = if cast.is_kept_from_reader(reason, ids: []) { none } else { reason }
    expect state.notices_of(cast.reader) == [(dropped_id, left)]
  }
}
