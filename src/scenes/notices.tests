// How long a neighbor is told of a dropped proposal, and who else is.
import server/scenarios { power_loss, start }
import ../state
import ./helpers {
  morning, morning_dropped, morning_listed, north_proposes, save_proposals_and_change_limits, send,
  sign_in, start_with_options, try_reload, with_desk, with_server,
}

with scenarios

fn start_with_a_notice() {
  save_proposals_and_change_limits()
  start_with_options(["--drop-misfits"])
  sign_in("north", "north", morning_dropped)
}

test "a notice outlasts refusals, other ids and other neighbors" {
  with_server(() => {
    start_with_a_notice()
    sign_in("east", "east")
    expect send("north", morning).starts_with("IMPOSSIBLE")
    expect send("north", "PROPOSE morning window t303 * *") == "ERR unshared"
    north_proposes("PROPOSE other window t101 * *")
    expect send("north", "WITHDRAW other").starts_with("OK")
    expect send("east", "WITHDRAW morning") == "ERR missing"
    expect send("east", "PROPOSE morning window t303 * *").starts_with("OK")
    expect send("east", "DROPPED") == "OK 0"
    expect send("north", "DROPPED morning") == "ERR bad"
    expect send("north", "DROPPED") == morning_dropped
  })
}

test "a notice ends for good when its id is withdrawn or accepted" {
  with_server(() => {
    start_with_a_notice()
    offer = send("north", "SHOW")
    expect send("north", each("WITHDRAW morning", "PROPOSE morning window t101 * *")) == offer
    expect send("north", "DROPPED") == "OK 0"
    power_loss()
    start([])
    sign_in("after", "north")
  })
}

test "a notice takes no quota" {
  with_server(() => {
    start_with_a_notice()
    bulk = List.filled(state.max_terms, "window t101 * *").join(";")
    north_proposes("PROPOSE bulk {bulk}")
    expect send("north", "PROPOSE morning window t101 * *") == "ERR quota"
    expect send("north", "DROPPED") == morning_dropped
  })
}

test "notices are in order of id, and aren't proposals that the desk can name" {
  with_desk(() => {
    for id in ["z", "a-1", "a"] { north_proposes("PROPOSE {id} window t101 * *") }

    expect try_reload("north/z east/late north/a-1") == "OK 0"
    expect try_reload("north/a") == "OK 0"
    expect send("north", "DROPPED") == "OK 3\ndropped a\ndropped a-1\ndropped z"
    expect send("north", "LIST") == morning_listed
    expect try_reload("north/a") == "ERR missing"
  })
}

test "the desk isn't given the notices of a neighbor that once had its name" {
  with_server(() => {
    start_with_a_notice()
    start(["TOKENS=east:east-0123456789abcdef", "DESK_TOKENS=north:north-0123456789abcdef"])
    sign_in("desk", "north")
  })
}
