// Which files and settings the server starts with, and what it says of those that it refuses.
import server/scenarios { checkpoint, run_command, send_sigterm, set_disk_fault, start }
import ./helpers {
  after_morning, central, central_with, desk_tokens, edit_depot, failed_start, first_lines, morning,
  morning_listed, open_to_north, refusal_of, send, sign_in, tokens, with_morning, with_server,
}

with scenarios

// ## The depot's file

test "the server doesn't start with limits that can't hold" {
  with_server(() => {
    send_sigterm()
    edit_depot(central_with("gap ana.on ana.off * 300"))
    result = failed_start()
    expect result.exit_code == 2
    expect result.stderr.contains("lines 11, 12, 13, 14, 15, 24: these limits can't all hold")
  })
}

test "a file that's cut short is refused, and costs no saved proposal" {
  with_server(() => {
    sign_in("before", "north")
    expect send("before", morning) == after_morning
    cut = each(
      first_lines(15),
      first_lines(23),
      first_lines(3),
      "{first_lines(15)}gap ana.on ana.off * 48",
    )
    expect refusal_of(cut).contains("`end` is missing, so the file may have been cut short")

    edit_depot(central)
    start([])
    sign_in("after", "north")
    expect send("after", "LIST") == morning_listed
  })
}

test "`end` needs no line break, and comments may follow it" {
  with_server(() => {
    ending = each("end", "end  # of the export\n\n# That was all.\n")
    edit_depot("{first_lines(23)}{ending}")
    start([])
    sign_in("north", "north")
    expect send("north", "SHOW") == open_to_north
  })
}

test "anything else after `end` is refused with its line" {
  with_server(() => {
    (ending, line) = each(("end\ngap t101 t202 300 *", 25), ("end\nend", 25), ("end now", 24))
    expect refusal_of("{first_lines(23)}{ending}\n").contains("line {line}: only comments")
  })
}

test "a neighbor that isn't a name is refused, whatever TOKENS holds, and costs no saved proposal" {
  with_server(() => {
    start(["{tokens},North:other-0123456789abcdef"])
    sign_in("before", "north")
    expect send("before", morning) == after_morning
    mistyped = central.replace("t101 north", "t101 {each("north,east", "North", "north East")}")
    expect refusal_of(mistyped).contains("line 4: a name is 1 to 64 lower-case letters")

    edit_depot(central)
    start([])
    sign_in("after", "north")
    expect send("after", "LIST") == morning_listed
  })
}

test "a neighbor that has no token is only logged" {
  with_server(() => {
    edit_depot(central.replace("t101 north", "t101 north west"))
    since = checkpoint()
    start([])
    expect since.log_lines().any(line => line.contains("west") and line.contains("can't call"))
    sign_in("north", "north")
    expect send("north", "SHOW") == open_to_north
  })
}

fn small_file(handover: Str, member: Str) -> Text {
  "period 2027-03-01T00:00Z 2027-03-02T00:00Z\nhandover {handover} north\ncrew {member} on\nend\n"
}

test "a handover that would give away a crew member's name is refused" {
  with_server(() => {
    (handover, member) = each(
      ("t1-ana", "ana-silva"),
      ("silva9", "ana-silva"),
      ("ana2", "ana"),
      ("t1ana", "ana"),
      ("t1-ana", "ana2"),
      ("t1bo", "bo"),
      ("t-101", "101"),
    )
    expect refusal_of(small_file(handover, member)).contains("lines 2, 3: neighbors see")
  })
}

test "a handover that has no word of a crew member's name is offered" {
  with_server(() => {
    (handover, member) = each(
      ("central", "al"),
      ("anasilva", "ana-silva"),
      ("t101", "t7"),
      ("t101", "101"),
      ("end", "ana"),
    )
    edit_depot(small_file(handover, member))
    start([])
    sign_in("north", "north")
    expect send("north", "SHOW") == "OK 1\nwindow {handover} 2027-03-01T00:00Z 2027-03-02T00:00Z"
  })
}

// ## Settings

test "a name or a token that's both a neighbor's and the desk's stops the start" {
  with_server(() => {
    send_sigterm()
    since = checkpoint()
    start(["{desk_tokens},{each("day:north-0123456789abcdef", "north:day-0123456789abcdef")}"])
    expect since.exit_codes() == [2] and since.was_logged("in TOKENS too")
    start([desk_tokens])
  })
}

test "the server doesn't fall back to plain text when it has only half of its TLS settings" {
  with_server(() => {
    send_sigterm()
    result = failed_start("{each("--cert", "--key")} x")
    expect result.exit_code == 2 and result.stderr.contains("give both")
  })
}

// ## Saved data

test "the server starts on a full disk, with its limits in force" {
  with_server(() => {
    sign_in("before", "north")
    expect send("before", morning) == after_morning
    set_disk_fault(:full)
    start([])
    sign_in("after", "north")
    expect send("after", "SHOW") == after_morning
  })
}

test "a start is refused if its data is in use, or should be there and isn't" {
  with_morning(() => {
    second = "--depot central.depot --listen 127.0.0.1:8091"
    expect run_command(second).exit_code == 3

    // The second try would find the folder if the first had made it.
    for _ in 0..2 {
      expect run_command("DATA_THERE=1 {second} --data elsewhere").exit_code == 2
    }

    expect send("north", "LIST") == morning_listed
  })
}
