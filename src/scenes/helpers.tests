// What the scenes share. A scene is a test that runs the real main on a simulated network, disk and
// clock, and talks to it as its callers would. The top of src/main.tests lists them.
import server/scenarios { run_command, send_sigterm, start, write_bytes, write_file }
import ../main

// ## The depot's file

pub const central: Str = embed "../../examples/central.depot"

pub fn central_with(limit: Str) -> Text { central.replace("\nend\n", "\n{limit}\nend\n") }

// Moves the end of Ana's rest, which is on line 10.
pub fn with_rest_until(time: Str) -> Text { central.replace("T06:00Z *", "T{time}Z *") }

pub fn first_lines(count: Size) -> Text {
  central.lines()[..count].map(line => "{line}\n").join("")
}

// `morning` and `late` each fit these limits, but not together.
pub const later_relief = central_with("gap t101 t303 480 *")

// The server reads it at its next start, CHECK or RELOAD.
pub fn edit_depot(contents: [u8]) { write_file("central.depot", contents) }

// ## Requests and replies that many scenes use

// Writes each time in full, so that 09:00 stands for 2027-03-01T09:00Z.
pub fn dated(text: Str) -> Text {
  lines = text.lines().map(line => {
    line.words()
      .map(word => if word.has(':') { "2027-03-01T{word}Z" } else { Text(word) })
      .join(" ")
  })

  lines.join("\n")
}

pub const open_to_north =
  dated("OK 3\nwindow t101 06:45 12:45\nwindow t202 11:15 17:15\ngap t101 t202 270 390")

pub const open_to_east = dated("OK 1\nwindow t303 13:00 19:00")

// North's proposal
pub const morning = dated("PROPOSE morning window t101 09:00 09:30")
pub const morning_listed = dated("OK 1\nmorning window t101 09:00 09:30")
pub const morning_dropped = "OK 1\ndropped morning"

pub const after_morning =
  dated("OK 3\nwindow t101 09:00 09:30\nwindow t202 13:30 16:00\ngap t101 t202 270 390")

// East's proposal
pub const late = dated("PROPOSE late window t303 * 16:30")
pub const late_dropped = "OK 1\ndropped late"

pub const both_standing =
  dated("OK 2\neast late window t303 * 16:30\nnorth morning window t101 09:00 09:30")

// ## Starting the server

pub const tokens = "TOKENS=north:north-0123456789abcdef,east:east-0123456789abcdef"
pub const desk_tokens = "DESK_TOKENS=desk:desk-0123456789abcdef,night:night-0123456789abcdef"

const arguments: List<Text> = ["--depot", "central.depot", "--listen", "127.0.0.1:8090"]

// The server is running, with no proposals. North and East have tokens, and nobody has signed in.
pub fn with_server(variables: [Text] = [], scenario: fn()) {
  settings = arguments + [Text(tokens)] + variables
  scenarios.run(
    main.main,
    settings: settings.map(setting => setting[..]),
    files: [("central.depot", central)],
    scenario,
  )
}

// North, East and the desk are signed in, and `morning` stands. A second desk, "night", has a
// token.
pub fn with_morning(scenario: fn()) {
  with_server([desk_tokens], () => {
    for caller in ["north", "east", "desk"] { sign_in(caller, caller) }
    expect send("north", morning) == after_morning
    scenario()
  })
}

// It's the same, but `late` stands too.
pub fn with_desk(scenario: fn()) {
  with_morning(() => {
    expect send("east", late).starts_with("OK 1")
    scenario()
  })
}

// Starts the server afresh, with just these options. A later `start([])` has them too.
pub fn start_with_options(options: [Text]) { start(arguments + options) }

// Runs a start that's expected to exit by itself.
pub fn failed_start(options: Str = "") -> scenarios.CommandResult {
  run_command("{arguments.join(" ")} {options}")
}

// Stops the server, and returns what it says as it refuses to start on this file.
pub fn refusal_of(file: Str) -> Text {
  send_sigterm()
  edit_depot(file)
  result = failed_start("--drop-misfits")
  expect result.exit_code == 2 and result.stdout == ""
  result.stderr
}

// Leaves the server stopped, with North's `morning` as a misfit. East's `early` still fits.
pub fn save_proposals_and_change_limits() {
  for neighbor in ["north", "east"] { sign_in("old {neighbor}", neighbor) }
  expect send("old north", morning) == after_morning
  expect send("old east", "PROPOSE early window t303 * 2027-03-01T16:00Z").starts_with("OK 1")
  send_sigterm()
  edit_depot(later_relief)
}

// ## Talking to it
// A connection has a name of the test's choosing, which is usually its caller's. It's opened when
// it's first used, and stays open.

// Returns the reply without its last line break. It's empty if there wasn't one.
pub fn send(connection: Str, request: Str) -> Text {
  write_bytes(connection, "{request}\n", 10s).bytes().utf8_lossy().trim_end()
}

// Sends a request that has to wait, and leaves it waiting.
pub fn begin(connection: Str, request: Str) {
  expect write_bytes(connection, "{request}\n", 1s).bytes() == ""
}

// Waits for the reply to a request that was sent earlier.
pub fn reply_on(connection: Str) -> Text {
  reply = write_bytes(connection, "", 30s).bytes().utf8_lossy()
  expect reply.ends_with("\n")
  reply.trim_suffix("\n")
}

pub fn hello(caller: Str) -> Text { "HELLO {caller}-0123456789abcdef" }

pub fn sign_in(connection: Str, caller: Str, notices: Str = "OK 0") {
  expect send(connection, hello(caller)) == notices
}

// After a restart in a scene that began with `with_morning` or `with_desk`.
pub fn sign_in_again(north_notices: Str = "OK 0", east_notices: Str = "OK 0") {
  for caller in ["north", "east", "desk"] { scenarios.close(caller) }
  sign_in("north", "north", north_notices)
  sign_in("east", "east", east_notices)
  sign_in("desk", "desk")
}

pub fn north_proposes(request: Str) { expect send("north", request).starts_with("OK") }

// Expects CHECK to change nothing, and then RELOAD to get the same reply, which it returns.
pub fn try_reload(named: Str) -> Text {
  before = what_is_shown()
  reply = send("desk", "CHECK {named}")
  expect what_is_shown() == before
  expect send("desk", "RELOAD {named}") == reply
  expect reply == "OK 0" or what_is_shown() == before
  reply
}

pub fn what_is_shown() -> List<Text> {
  [send("desk", "STANDING")]
    + ["north", "east"].flat_map(name => [send(name, "SHOW"), send(name, "DROPPED")])
}
