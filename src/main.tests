// These tests run the real main on a simulated network, disk and clock.
import server/scenarios { checkpoint, run_command, send_sigterm, write_bytes, write_file }

with scenarios

const tokens = "TOKENS=north:north-0123456789abcdef,east:east-0123456789abcdef"

const central: Str = embed "../examples/central.depot"

fn with_server(scenario: fn()) {
  scenarios.run(
    main,
    settings: ["--depot", "central.depot", "--listen", "127.0.0.1:8090", tokens],
    files: [("central.depot", central)],
    scenario,
  )
}

// Sends a request on the named connection, which stays open. Returns the reply, which is empty if
// there wasn't one.
fn send(connection: Str, request: Str) -> Text {
  write_bytes(connection, "{request}\n", 10s).bytes().utf8_lossy().trim_end()
}

fn sign_in(connection: Str, neighbor: Str) {
  expect send(connection, "HELLO {neighbor}-0123456789abcdef") == "OK 0"
}

const open_to_north = """
  OK 3
  window t101 2027-03-01T06:45Z 2027-03-01T12:45Z
  window t202 2027-03-01T11:15Z 2027-03-01T17:15Z
  gap t101 t202 270 390
  """

const open_to_east = "OK 1\nwindow t303 2027-03-01T13:00Z 2027-03-01T19:00Z"

// ## Negotiating

test "each neighbor is shown just its own handovers" {
  with_server(() => {
    for neighbor in ["north", "east"] { sign_in(neighbor, neighbor) }
    expect send("north", "SHOW") == open_to_north
    expect send("east", "SHOW") == open_to_east
  })
}

// ## The depot's file

test "the server doesn't start with limits that can't hold" {
  with_server(() => {
    send_sigterm()
    write_file("central.depot", "{central}gap ana.on ana.off * 300\n")
    result = run_command("--depot central.depot --listen 127.0.0.1:8090")
    expect result.exit_code == 2
    expect result.stderr.contains("lines 11, 12, 13, 14, 15, 24: these limits can't all hold")
  })
}

// ## Connections

test "a neighbor signs in, and has no proposals at first" {
  with_server(() => {
    sign_in("north", "north")
    expect send("north", "LIST") == "OK 0"
    expect send("north", "LIST all") == "ERR bad"
    expect send("north", "LIST\r") == "OK 0"
  })
}

test "nothing is answered without a valid token" {
  with_server(() => {
    reply = write_bytes("stranger", "{each("HELLO north", "HELLO", "LIST")}\nLIST\n", 1s)
    expect reply.bytes() == "ERR denied\n" and reply.is_closed()
  })
}

test "a line that isn't a command closes the connection, and the lines after it aren't run" {
  with_server(() => {
    sign_in("north", "north")
    reply = write_bytes("north", "DANCE\nLIST\n", 1s)
    expect reply.bytes() == "ERR unknown\n" and reply.is_closed()
  })
}

test "a stranger can't send a long line" {
  with_server(() => { expect send("stranger", "x".repeat(2_000)) == "ERR long" })
}

test "a shutdown doesn't wait for an idle neighbor" {
  with_server(() => {
    sign_in("north", "north")
    since = checkpoint()
    send_sigterm()
    expect since.exit_codes() == [0]
    expect checkpoint().at - since.at < 1000
  })
}
