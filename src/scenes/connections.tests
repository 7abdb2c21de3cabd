// Signing in, closing a connection, and what waits for what.
import server/scenarios { checkpoint, send_sigterm, set_disk_fault, start, write_bytes }
import ./helpers {
  after_morning, begin, both_standing, central_with, desk_tokens, edit_depot, hello, morning,
  morning_listed, north_proposes, open_to_east, open_to_north, reply_on, send, sign_in, with_desk,
  with_morning, with_server,
}

with scenarios

// ## Signing in

test "a neighbor signs in, and has no proposals at first" {
  with_server(() => {
    sign_in("north", "north")
    expect send("north", "LIST") == "OK 0"
    expect send("north", "LIST all") == "ERR bad"
    expect send("north", "LIST\r") == "OK 0"
  })
}

test "nothing is answered without a valid token" {
  with_server(() => {
    reply = write_bytes("stranger", "{each("HELLO north", "HELLO", "LIST")}\nLIST\n", 1s)
    expect reply.bytes() == "ERR denied\n" and reply.is_closed()
  })
}

test "there's no desk without its token" {
  with_server(() => {
    expect send("desk", hello("desk")) == "ERR denied"
    start([desk_tokens])
    expect send("stranger", hello("day")) == "ERR denied"
  })
}

test "a stranger can't send a long line" {
  with_server(() => { expect send("stranger", "x".repeat(2_000)) == "ERR long" })
}

// ## Closing

test "a line that isn't a command closes the connection, and the lines after it aren't run" {
  with_server(() => {
    sign_in("north", "north")
    reply = write_bytes("north", "DANCE\nLIST\n", 1s)
    expect reply.bytes() == "ERR unknown\n" and reply.is_closed()
  })
}

test "an empty line, a command in lower case or a second HELLO closes the connection too" {
  with_morning(() => {
    for i, line in ["", "show", hello("east")] {
      sign_in("try {i}", "north")
      reply = write_bytes("try {i}", "{line}\nWITHDRAW morning\n", 1s)
      expect reply.bytes() == "ERR unknown\n" and reply.is_closed()
    }

    expect send("north", "LIST") == morning_listed
  })
}

test "a line that isn't text closes the connection" {
  with_server(() => {
    sign_in("north", "north")
    reply = write_bytes("north", concat(["WITHDRAW ", [0xff], "\nLIST\n"]), 1s)
    expect reply.bytes() == "ERR unknown\n" and reply.is_closed()
  })
}

// Add each new command to this list, under the side that mustn't have it.
test "neither side has the other's commands" {
  with_desk(() => {
    (caller, request) = each(
      ("north", "STANDING"),
      ("north", "OFFER east"),
      ("north", "CHECK"),
      ("north", "RELOAD"),
      ("north", "RELOAD east/late"),
      ("desk", "SHOW"),
      ("desk", "WITHDRAW late"),
      ("desk", "PROPOSE p window t101 * *"),
      ("desk", "LIST"),
      ("desk", "DROPPED"),
    )
    reply = write_bytes(caller, "{request}\n", 1s)
    expect reply.bytes() == "ERR unknown\n" and reply.is_closed()
    sign_in("night", "night")
    expect send("night", "STANDING") == both_standing
  })
}

test "a connection is closed after 5 idle minutes, or 30 seconds into a line" {
  with_server(() => {
    (sent, limit) = each(("", 300s), ("SHO", 30s))
    sign_in("north", "north")
    expect not write_bytes("north", sent, limit - 2s).is_closed()
    expect write_bytes("north", "", 4s).is_closed()
  })
}

test "a shutdown doesn't wait for an idle neighbor" {
  with_server(() => {
    sign_in("north", "north")
    since = checkpoint()
    send_sigterm()
    expect since.exit_codes() == [0]
    expect checkpoint().at - since.at < 1000
  })
}

// ## Taking turns

test "a neighbor's slow request holds up only its own other requests" {
  with_server(() => {
    for connection in ["first", "second"] { sign_in(connection, "north") }
    sign_in("east", "east")
    set_disk_fault(:slow(15s))
    begin("first", morning)
    expect write_bytes("east", "SHOW\n", 1s).bytes() == "{open_to_east}\n"
    expect write_bytes("second", "SHOW\n", 11s).bytes() == "ERR busy\n"
    set_disk_fault(:ok)
    expect reply_on("first") == after_morning
  })
}

test "a long line that waits too long for another is skipped, and short ones don't wait for either" {
  with_server(() => {
    for connection in ["first", "second"] { sign_in(connection, "north") }
    sign_in("east", "east")
    expect write_bytes("first", "SHOW".pad_end(5_000), 1s).bytes() == ""
    expect send("east", "SHOW".pad_end(5_000)) == open_to_east
    expect send("second", "SHOW") == open_to_north
    expect write_bytes("second", "{morning.pad_end(5_000)}\n", 11s).bytes() == "ERR busy\n"
    expect send("second", "LIST") == "OK 0"
    expect send("first", "") == open_to_north
    expect send("second", morning.pad_end(5_000)) == after_morning
  })
}

test "reloads take turns, and don't hold up the desk's other requests" {
  with_desk(() => {
    sign_in("night", "night")
    set_disk_fault(:slow(15s))
    begin("desk", "RELOAD east/late")
    expect send("night", "CHECK") == "OK 0"
    begin("night", "RELOAD")
    expect reply_on("night") == "ERR busy"
    set_disk_fault(:ok)
    expect reply_on("desk") == "OK 0"
  })
}

// ## Replies that aren't read

// North's offer, proposals and notices each come to more than the network holds unread.
fn with_long_replies(scenario: fn()) {
  with_desk(() => {
    ids = List.filled_by(300, i => "{i}-".pad_end(64, 'x'))
    chain = List.filled_by(80, i => "handover {ids[i]} north\ngap t101 {ids[i]} 0 5")
    for id in ids { north_proposes("PROPOSE {id} window t101 * *") }
    north_proposes("PROPOSE bulk {List.filled(4_500, "window t101 * *").join(";")}")
    edit_depot(central_with(chain.join("\n")))
    named = ids.map(id => "north/{id}").join(" ")
    expect send("desk", "RELOAD {named} BECAUSE {"~".repeat(200)}") == "OK 0"
    scenario()
  })
}

// Sends a line, and reads nothing.
fn leave_unread(connection: Str, request: Str) {
  expect write_bytes(connection, "{request}\n", 0s).bytes() == ""
  scenarios.wait(1s)
}

test "a long reply that isn't read keeps its caller from getting more, until it reads or hangs up" {
  set_time_limit(120s)
  with_long_replies(() => {
    open_to_east_now = send("east", "SHOW")
    for (caller, request) in [
      ("north", "SHOW"),
      ("north", morning),
      ("north", "PROPOSE spare window t101 * *".pad_end(100_000)),
      ("north", "LIST"),
      ("north", "DROPPED"),
      ("desk", "STANDING"),
      ("desk", "OFFER north"),
    ] {
      whole = send(caller, request)
      for hangs_up in [false, true] {
        expect send("stalled", hello(caller)).starts_with("OK")
        leave_unread("stalled", request)
        expect write_bytes(caller, "{request}\n", 11s).bytes() == "ERR busy\n"
        expect send("east", "SHOW") == open_to_east_now
        if not hangs_up { expect reply_on("stalled") == whole }
        scenarios.close("stalled")
        expect send(caller, request) == whole
      }
    }
  })
}

test "a long list of notices that isn't read holds up only its neighbor's next sign-in" {
  set_time_limit(120s)
  with_long_replies(() => {
    notices = send("north", "DROPPED")
    leave_unread("stalled", hello("north"))
    reply = write_bytes("second", "{hello("north")}\n", 11s)
    expect reply.bytes() == "ERR busy\n" and reply.is_closed()
    sign_in("new east", "east")
    expect reply_on("stalled") == notices
    sign_in("third", "north", notices)
  })
}
