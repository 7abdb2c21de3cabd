// The desk's commands. src/scenes/reload_races.tests has the reloads that race or fail.
import server/scenarios { checkpoint, send_sigterm, start }
import ./helpers {
  after_morning, both_standing, central, central_with, dated, edit_depot, late, late_dropped,
  later_relief, morning_dropped, morning_listed, north_proposes, refusal_of, send, sign_in_again,
  start_with_options, try_reload, with_desk, with_morning, with_rest_until,
}

with scenarios

// ## Requests

// Copy this for a new command of the desk's. If it changes something, copy the tests that are
// marked in src/main.tests too.
test "the desk sees every proposal, in order, and each neighbor's offer" {
  with_desk(() => {
    expect send("desk", "STANDING") == both_standing
    expect send("desk", "OFFER east") == dated("OK 1\nwindow t303 15:15 16:30")
    expect send("desk", "OFFER north") == send("north", "SHOW")
    expect send("desk", "OFFER west") == "OK 0"

    north_proposes("PROPOSE a window t101 * *;gap t101 t202 0 *")
    expect send("desk", "STANDING").lines()[2] == "north a window t101 * *; gap t101 t202 0 *"
  })
}

test "the desk's malformed request is rejected, and the connection stays open" {
  with_desk(() => {
    for request in ["STANDING north", "OFFER", "OFFER North", "OFFER north east"] {
      expect send("desk", request) == "ERR bad"
    }

    for named in ["north", "north/", "/late", "East/late", "east/late/", "east/nope east late"] {
      expect try_reload(named) == "ERR bad"
    }
  })
}

// ## Reloads

// Ana's rest ends too late for `morning`, and then just early enough.
fn move_the_rest() {
  edit_depot(with_rest_until("09:00"))
  expect try_reload("")
    == dated("IMPOSSIBLE 3 15\nline 10 min\nline 11 min\nfrom north morning window t101 * 09:30")
  expect send("north", "SHOW")
    == dated("OK 3\nwindow t101 09:00 09:30\nwindow t202 13:30 14:45\ngap t101 t202 270 345")

  edit_depot(with_rest_until("08:30"))
  expect try_reload("") == "OK 0"
  expect send("north", "SHOW")
    == dated("OK 3\nwindow t101 09:15 09:30\nwindow t202 13:45 14:45\ngap t101 t202 270 330")
}

// A new limit sets `morning` against `late`. The desk drops `late`, and East tries again.
fn drop_one_and_propose_it_again() {
  edit_depot(later_relief)
  expect try_reload("") == dated("""
    IMPOSSIBLE 3 30
    from north morning window t101 09:00 *
    line 24 min
    from east late window t303 * 16:30
    """)
  expect send("desk", "CHECK north/morning") == "OK 0"
  expect send("desk", "STANDING") == both_standing
  expect try_reload("east/late east/late") == "OK 0"
  expect send("east", "DROPPED") == late_dropped and send("east", "LIST") == "OK 0"
  expect send("east", "SHOW") == dated("OK 1\nwindow t303 17:00 19:00")
  expect send("north", "DROPPED") == "OK 0" and send("north", "SHOW") == after_morning

  scenarios.kill()
  start([])
  sign_in_again(east_notices: late_dropped)
  expect send("east", late).starts_with("IMPOSSIBLE 2 30\n")
  expect send("east", "DROPPED") == late_dropped
  expect send("east", dated("PROPOSE late window t303 * 18:00"))
    == dated("OK 1\nwindow t303 17:00 18:00")
  expect send("east", "DROPPED") == "OK 0"
}

// The file is cut short, and then gives t101 to East, so a start has to drop `morning`.
fn spoil_the_file_and_start_on_it() {
  edit_depot(later_relief.replace("\nend\n", "\n"))
  expect try_reload("north") == "ERR bad"
  expect try_reload("north/morning north/nope") == "ERR missing"
  expect try_reload("north/morning")
    == "REFUSED 1\n`end` is missing, so the file may have been cut short"
  edit_depot(later_relief.replace("t101 north", "t101 east"))
  expect try_reload("east/late") == "UNSHARED 1\nnorth morning"
  expect send("desk", "STANDING") == both_standing.replace("16:30", "18:00")
  expect send("north", "SHOW") == after_morning

  send_sigterm()
  start_with_options(["--drop-misfits"])
  sign_in_again(north_notices: morning_dropped)
  expect send("north", "WITHDRAW morning") == dated("OK 1\nwindow t202 11:15 16:15")
  expect send("north", "DROPPED") == "OK 0"
  expect send("north", "WITHDRAW morning") == "ERR missing"
  expect try_reload("east/late") == "OK 0"
  expect send("desk", "STANDING") == "OK 0"
}

test "the desk changes the limits through a day, and chooses which promises to give up" {
  with_desk(() => {
    move_the_rest()
    drop_one_and_propose_it_again()
    spoil_the_file_and_start_on_it()
  })
}

test "a file that a start would refuse, or couldn't read, is refused without a name" {
  with_desk(() => {
    edit_depot(central_with("gap ana.on ana.off * 300"))
    expect try_reload("east/late")
      == "REFUSED 1\nlines 11, 12, 13, 14, 15, 24: these limits can't all hold within the period"
    edit_depot(central_with("handover t1-ana north"))
    expect try_reload("").starts_with("REFUSED 1\nlines 9, 24: neighbors see a handover's name")
    edit_depot([0xff])
    expect try_reload("") == "REFUSED 1\nit isn't UTF-8 text"
    scenarios.remove_file("central.depot")
    expect try_reload("") == "REFUSED 1\nno such file or folder"
  })
}

test "a limit behind a carriage return gets the file refused, and costs no saved proposal" {
  with_desk(() => {
    hidden = "# note\rgap t101 t202 300 *"
    (file, line) = each((central_with(hidden), 24), ("{central}{hidden}\n", 25))
    message = "line {line}: only white space can follow a carriage return on its line"
    edit_depot(file)
    expect try_reload("north/morning") == "REFUSED 1\n{message}"
    expect refusal_of(file).contains(message)

    edit_depot(central)
    start([])
    sign_in_again()
    expect send("north", "LIST") == morning_listed
  })
}

test "a file whose lines end in CR LF has all of its limits" {
  with_desk(() => {
    expect send("east", "WITHDRAW late").starts_with("OK")
    edit_depot(central_with("# note\ngap t101 t202 300 *").replace("\n", "\r\n"))
    expect try_reload("") == "OK 0"
    expect send("north", "SHOW").ends_with("gap t101 t202 300 390")
    expect send("north", "PROPOSE quick gap t101 t202 270 280").starts_with("IMPOSSIBLE 2 20\n")
  })
}

test "a reload can renumber the events, and change the period and who shares what" {
  with_desk(() => {
    edit_depot(dated("""
      period 09:15 16:00
      event first
      handover t303 east north
      handover t101 north west
      end
      """))
    since = checkpoint()
    expect try_reload("") == "OK 0"
    expect since.log_lines().any(line => line.contains("west") and line.contains("can't call"))
    expect send("north", "SHOW") == dated("OK 2\nwindow t303 09:15 16:00\nwindow t101 09:15 09:30")
    expect send("desk", "OFFER west") == dated("OK 1\nwindow t101 09:15 09:30")
    expect send("north", "PROPOSE p window t202 * *") == "ERR unshared"
    expect send("north", "PROPOSE p window t303 * *").starts_with("OK 2")
  })
}

test "a repeated reload drops a proposal that has been made again since" {
  with_morning(() => {
    request = "RELOAD north/morning BECAUSE snow"
    expect send("desk", request) == "OK 0"
    expect send("desk", request) == "ERR missing"

    north_proposes(dated("PROPOSE morning window t101 11:00 11:30"))
    expect send("desk", "STANDING") == dated("OK 1\nnorth morning window t101 11:00 11:30")
    expect send("desk", request) == "OK 0"
    expect send("north", "LIST") == "OK 0"
    expect send("north", "DROPPED") == "{morning_dropped} snow"
  })
}

test "once two neighbors share a handover, one's proposal for it is the depot's limit to the other" {
  with_morning(() => {
    edit_depot(central.replace("t202 north", "t202 north east"))
    expect try_reload("") == "OK 0"
    expect send("east", dated("PROPOSE morning window t202 15:30 15:30"))
      == dated("OK 2\nwindow t202 15:30 15:30\nwindow t303 17:15 19:00")
    expect send("north", "SHOW") == dated("OK 2\nwindow t101 09:00 09:30\nwindow t202 15:30 15:30")
    expect send("north", dated("PROPOSE back window t202 * 15:00"))
      == dated("IMPOSSIBLE 2 30\nours window t202 15:30 *\nyours back window t202 * 15:00")
  })
}
