// The neighbors' commands. Each test is a scene, which runs the real main on a simulated network,
// disk and clock. For a new command, copy the tests whose comments begin with "Copy this".
//
// The other scenes are in src/scenes/, beside the helpers that they all share:
//
//     starting.tests      the depot's file and the settings, at a start
//     misfits.tests       saved proposals that no longer fit at a start
//     notices.tests       what a neighbor is told of a drop
//     desk.tests          the desk's commands
//     reload_races.tests  reloads that race or fail
//     reasons.tests       the desk's reasons for its drops
//     connections.tests   signing in, closing and taking turns
import tasks
import server/scenarios { power_loss, set_disk_fault, start }
import ./scenes/helpers {
  after_morning, begin, dated, morning, morning_listed, north_proposes, open_to_east, open_to_north,
  reply_on, send, sign_in, with_morning, with_server,
}

with scenarios

// ## Negotiating

test "each neighbor is shown just its own handovers" {
  with_server(() => {
    for neighbor in ["north", "east"] { sign_in(neighbor, neighbor) }
    expect send("north", "SHOW") == open_to_north
    expect send("east", "SHOW") == open_to_east
  })
}

// Copy this for any command, to check its reply and what each neighbor sees afterward.
test "a proposal narrows everyone's windows, and only its maker can list it" {
  with_server(() => {
    for neighbor in ["north", "east"] { sign_in(neighbor, neighbor) }
    expect send("north", morning) == after_morning
    expect send("north", "LIST") == morning_listed
    expect send("east", "SHOW") == "OK 1\nwindow t303 2027-03-01T15:15Z 2027-03-01T19:00Z"
    expect send("east", "LIST") == "OK 0"
  })
}

test "an impossible proposal gets a loop, and none of its terms stands" {
  with_server(() => {
    sign_in("north", "north")
    expect send("north", morning) == after_morning
    expect send("north", "PROPOSE back gap t101 t202 * 300;window t202 * 2027-03-01T13:15Z") == """
      IMPOSSIBLE 3 15
      yours morning window t101 2027-03-01T09:00Z *
      ours gap t101 t202 270 *
      yours back window t202 * 2027-03-01T13:15Z
      """
    expect send("north", "SHOW") == after_morning
    expect send("north", "LIST") == morning_listed
  })
}

test "a proposal replaces the one with its id, unless it's refused" {
  with_server(() => {
    sign_in("north", "north")
    expect send("north", "PROPOSE morning window t101 * 2027-03-01T07:00Z").starts_with("OK 3")
    expect send("north", morning) == after_morning
    expect send("north", "PROPOSE morning gap t101 t202 * 10").starts_with("IMPOSSIBLE")
    expect send("north", "LIST") == morning_listed
  })
}

test "withdrawing gives back what that proposal took, and leaves the others" {
  with_server(() => {
    for neighbor in ["north", "east"] { sign_in(neighbor, neighbor) }
    expect send("north", "PROPOSE fixed window t101 2027-03-01T09:10Z 2027-03-01T09:10Z")
      .starts_with("OK 2\nwindow t101 2027-03-01T09:10Z 2027-03-01T09:10Z")

    // This one narrows nothing for now, but it has to count once the first is gone.
    expect send("north", morning).starts_with("OK 2")
    expect send("north", "WITHDRAW fixed") == after_morning
    expect send("north", "WITHDRAW morning") == open_to_north
    expect send("north", "WITHDRAW morning") == "ERR missing"
    expect send("east", "SHOW") == open_to_east
  })
}

// Copy this for a command that takes an id, to check that it can't reach another neighbor's.
test "a neighbor can't withdraw or replace another's proposal" {
  with_server(() => {
    for neighbor in ["north", "east"] { sign_in(neighbor, neighbor) }
    expect send("north", morning) == after_morning
    expect send("east", "WITHDRAW morning") == "ERR missing"
    expect send("east", "PROPOSE morning window t303 * *").starts_with("OK 1")
    expect send("east", "WITHDRAW morning").starts_with("OK 1")
    expect send("north", "LIST") == morning_listed
  })
}

test "a crew's event or another neighbor's handover looks like one that doesn't exist" {
  with_server(() => {
    sign_in("north", "north")
    for name in ["ana.on", "t303", "t999"] {
      expect send("north", "PROPOSE p window t101 * *; window {name} * *") == "ERR unshared"
    }

    expect send("north", "LIST") == "OK 0"
  })
}

// Copy this for a command that has arguments.
test "a malformed proposal is rejected, and the connection stays open" {
  with_server(() => {
    sign_in("north", "north")
    for rest in ["", "p", "P window t101 * *", "p window t101 * *;", "p gap t101 t202 0 1e99"] {
      expect send("north", "PROPOSE {rest}") == "ERR bad"
    }
  })
}

test "an id has up to 64 characters, and a list is in order of id, with its terms written afresh" {
  with_morning(() => {
    (terms, longest) = ("gap t202 t101 -0390 *;window t101 * *", "x".repeat(64))
    expect send("north", "PROPOSE {longest}x {terms}") == "ERR bad"
    for id in [longest, "9", "10"] { north_proposes("PROPOSE {id} {terms}") }

    listed = "gap t202 t101 -390 *; window t101 * *"
    expect send("north", "LIST") == dated("""
      OK 4
      10 {listed}
      9 {listed}
      morning window t101 09:00 09:30
      {longest} {listed}
      """)
  })
}

test "a neighbor that has used its quota can still replace a proposal, and others can propose" {
  with_server(() => {
    for neighbor in ["north", "east"] { sign_in(neighbor, neighbor) }
    bulk = List.filled(state.max_terms - 1, "window t101 * *").join(";")
    expect send("north", "PROPOSE bulk {bulk}") == open_to_north
    expect send("north", "PROPOSE morning window t101 * *") == open_to_north
    expect send("north", "PROPOSE more window t101 * *") == "ERR quota"
    expect send("north", morning) == after_morning
    expect send("east", "PROPOSE more window t303 * *").starts_with("OK 1")
  })
}

// Copy this for a command that changes something. `only: []` varies just the order of the tasks.
test "when two neighbors want the same freedom at once, just one gets it" {
  with_server(() => {
    for neighbor in ["north", "east"] { sign_in(neighbor, neighbor) }
    (north, east) = simulate(
      only: [],
      () => tasks.all(
        () => send("north", morning),
        () => send("east", "PROPOSE early window t303 * 2027-03-01T14:00Z"),
      ),
    )
    expect [north, east].map(reply => Text(reply.cut(' ').0)).sorted() == ["IMPOSSIBLE", "OK"]
    expect send("north", "LIST") == if north == after_morning { morning_listed } else { "OK 0" }
  })
}

// ## Failures

// Copy this for a command that changes something, to check that a failed save leaves no trace.
test "a proposal that can't be saved doesn't narrow anything" {
  with_server(() => {
    sign_in("north", "north")
    set_disk_fault(:full)
    expect send("north", morning) == "ERR down"
    expect send("north", "SHOW") == open_to_north

    set_disk_fault(:ok)
    expect send("north", morning) == after_morning
  })
}

test "the limits stay in force while the store cleans up, or can't sync" {
  with_server(() => {
    sign_in("before", "north")
    expect send("before", morning) == after_morning
    scenarios.wait(scenarios.day * 2)
    sign_in("after", "north")
    expect send("after", "SHOW") == after_morning

    set_disk_fault(:error)
    expect send("after", "WITHDRAW morning") == "ERR down"
    expect send("after", "SHOW") == after_morning
  })
}

test "a proposal isn't refused on account of one that hasn't been saved yet" {
  with_server(() => {
    for neighbor in ["north", "east"] { sign_in(neighbor, neighbor) }
    set_disk_fault(:slow(5s))
    begin("north", morning)
    begin("east", "PROPOSE p window t303 * 2027-03-01T14:00Z")
    expect reply_on("east").starts_with("IMPOSSIBLE")
  })
}

// Copy this for a command that changes something. It runs many times, with different faults.
test "whatever fails, a confirmed proposal is kept" {
  with_server(() => {
    sign_in("writer", "north")
    reply = simulate(() => send("writer", morning))
    power_loss()
    start([])

    sign_in("reader", "north")
    shown = send("reader", "SHOW")
    expect shown == after_morning or (shown == open_to_north and reply != after_morning)
  })
}

test "whatever fails, a confirmed withdrawal is kept" {
  with_server(() => {
    sign_in("writer", "north")
    expect send("writer", morning) == after_morning
    reply = simulate(() => send("writer", "WITHDRAW morning"))
    power_loss()
    start([])

    sign_in("reader", "north")
    shown = send("reader", "SHOW")
    expect shown == open_to_north or (shown == after_morning and reply != open_to_north)
  })
}
