const period_line = "period 2027-03-01T00:00Z 2027-03-02T00:00Z\n"

// The period is on line 1, so these lines begin at 2.
fn mistake_in(lines: Str) -> (List<Int>, Problem)? {
  _ = parse("{period_line}{lines}\nend") catch e { return (e.lines, e.problem) }
  none
}

test "each neighbor gets just its own handovers" {
  depot = parse("""
    # A comment and a blank line may come first.

    {period_line}crew ana on off
    event arrival
    handover t1 north
    handover t2 north east  # a junction
    gap ana.on t1 45 *
    window arrival * 2027-03-01T09:00Z
    end
    """)
  expect depot.shared_with("north").keys() == ["t1", "t2"]
  expect depot.shared_with("east").keys() == ["t2"]
  expect depot.shared_with("west").is_empty()
}

test mistake_in {
  "handover t1"                             => ([2], :unreadable)
  "event a b\ngap a b soon *"               => ([3], :unreadable)
  period_line                               => ([2], :unreadable)
  "crew Ana on"                             => ([2], :bad_name)
  "handover ana.on north"                   => ([2], :bad_name)
  "event t1\nhandover t1 north"             => ([3], :repeated)
  "event a\ngap a b 0 5\nevent b"           => ([3], :undeclared)
  "handover t1-mary-ann north\ncrew mary-ann on" => ([2, 3], :names_crew)
  "crew al on\nhandover al north"           => ([2, 3], :names_crew)
  "crew al on\nhandover central north"      => none
  "event a b\ngap a b 9 *\ngap a b 1 *\ngap a b * 8" => ([3, 5], :impossible)
  "event a\nwindow a 2027-03-02T00:01Z *"   => ([3], :impossible)
  "end\n\nevent a"                          => ([4], :after_end)
  "end"                                     => ([3], :after_end)
  "end now"                                 => ([2], :after_end)
  "event end\ncrew end end\nwindow end * *" => none
  "handover end end"                        => none
}

test "the earliest handover that names crew is reported, with the earliest crew line for it" {
  lines = """
    crew bo on
    crew ana-silva on
    handover t1 north
    handover bo2-silva north
    handover ana3 north
    """
  expect mistake_in(lines) == ([2, 5], :names_crew)
}

test "the period has to come first, and be in order" {
  text = each("", "event a\n{period_line}", "period 2027-03-02T00:00Z 2027-03-01T00:00Z\n")
  expect parse("{text}end") fails Mistake { problem: :no_period, .. }
}

test "a file with no `end` is refused for that, even if it's empty or its limits can't hold" {
  text = each("", "# end\n", period_line, "{period_line}event end\ngap end end 1 *\n")
  expect parse(text) fails Mistake { problem: :no_end, .. }
}

test "wherever a name is declared, it's accepted just if it's well formed" {
  line = each(
    "handover ? north",
    "handover t1 ?",
    "handover t1 north ? east",
    "crew ? on",
    "crew bo on ?",
    "event ?",
    "event a ?",
  )
  (name, is_good) = each(
    ("7", true),
    ("north-2", true),
    ("x".repeat(64), true),
    ("x".repeat(65), false),
    ("North", false),
    ("north,", false),
    ("north;east", false),
    ("north.east", false),
    ("north\u{a0}east", false),
    ("*", false),
  )
  expect mistake_in(line.replace("?", name)) == if is_good { none } else { ([2], :bad_name) }
}

// ## Files that are cut short

const central: Str = embed "../examples/central.depot"

// Lines that are good anywhere in Central after its handovers. A cut could make some of them look
// like another limit, or like the file's last line.
table Extra | line: Str {
  blank     | ""
  comment   | "# end"
  event     | "event end"
  handover  | "handover end-1 end"
  crew      | "crew cy end"
  gap       | "gap t101 t202 * 3000 # end"
  window    | "  window t303 * 2027-03-01T18:00Z"
}

type Extras = List<(Extra, u8)> where it.size <= 4

fn central_with(extras: Extras) -> List<Str> {
  var lines = central.lines()
  for (extra, place) in extras {
    if not lines.has(extra.line) { lines.insert(6 + Int(place) % (lines.size - 6), extra.line) }
  }

  lines
}

test "wherever a good file is cut, it's refused or gives the same depot" (
  extras: Extras,
  has_crlf: Bool,
) {
  text = central_with(extras).join(if has_crlf { "\r\n" } else { "\n" }) + "\n# The end.\n"
  whole = parse(text)
  for size in 0..text.size {
    cut = parse(text.first_bytes(size)) catch _ { continue }
    expect cut == whole
  }
}

test "wherever a limit is added, the file is refused or holds it" {
  var lines = central.lines()
  lines.insert(each(0..=lines.size), "gap t101 t202 300 *")
  depot = parse(lines.join("\n")) catch _ { return }
  north = depot.shared_with("north")
  expect depot.limits.demands.has(Demand { from: north["t101"], to: north["t202"], min: 300 })
}

// ## Carriage returns

// What might be typed or pasted into a file.
table Scrap       | text: Str {
  line_feed       | "\n"
  carriage_return | "\r"
  space           | " "
  tab             | "\t"
  comment         | "# note"
  limit           | "gap t101 t202 300 *"
}

type Scraps = List<Scrap> where it.size <= 8

test "a file that loads gives the depot that an editor shows, which breaks a line at any CR" (
  scraps: Scraps,
  place: u8,
) {
  var lines = central.lines().map(line => Text(line))
  lines.insert(Int(place) % (lines.size + 1), scraps.map(scrap => scrap.text).join(""))
  text = lines.join("\n")
  depot = parse(text) catch _ { return }
  expect depot.limits == parse(text.replace("\r", "\n")).limits
}

test "a carriage return that has only white space after it changes nothing" {
  ending = each("\r", "\r\r", "\r \t", " \r\u{c}\r")
  expect parse(central.replace("\n", "{ending}\n") + ending) == parse(central)
}

// ## Crew members' names

// With so few pieces, drawn names often have a part in common.
table Piece | text: Str {
  a         | "a"
  an        | "an"
  zo        | "zo"
  digit     | "1"
  dash      | "-"
}

type Pieces = List<Piece> where 1 <= it.size <= 5
type Declaration = handover(Pieces) | crew(Pieces)
type Declarations = List<Declaration> where it.size <= 8

fn spelled(pieces: Pieces) -> Text { pieces.map(piece => piece.text).join("") }

fn model_words(name: Str) -> List<Text> {
  var spaced = ""
  for c in name.chars {
    spaced.push_char(if c is '0'..='9' | '-' { ' ' } else { c })
  }

  spaced.words().map(word => Text(word)).filter(word => word.size >= 2)
}

fn model_clash(handover: Str, member: Str) -> Bool {
  "-{handover}-".contains("-{member}-")
    or model_words(handover).any(word => model_words(member).has(word))
}

// Tries every handover with every crew line, in order.
fn model_mistake(declared: [Declaration]) -> (List<Int>, Problem)? {
  for i, first in declared {
    for j, second in declared {
      if (first, second) is (:handover(name), :crew(member))
          and model_clash(spelled(name), spelled(member)) {
        return ([min(i, j) + 2, max(i, j) + 2], :names_crew)
      }
    }
  }

  none
}

test "a file is refused just if a handover clashes with a crew member" (drawn: Declarations) {
  // A member may have several lines, but a handover can't be declared twice.
  var declared = List<Declaration>(), lines = List<Text>()
  for i, declaration in drawn {
    line = match declaration {
      :handover(name) => "handover {spelled(name)} north"
      :crew(member) => "crew {spelled(member)} duty{i}"
    }

    if lines.has(line) { continue }
    lines.push(line)
    declared.push(declaration)
  }

  expect mistake_in(lines.join("\n")) == model_mistake(declared)
}

test "every pair of short names clashes just if the model says so" {
  var short: List<Text> = [""]
  for _ in 0..3 {
    short = [""] + short.flat_map(name => Piece.all.map(last => name + last.text))
  }

  for handover in short[1..] {
    for member in short[1..] {
      found = mistake_in("crew {member} on\nhandover {handover} north")
      expect (found is not none) == model_clash(handover, member)
    }
  }
}
