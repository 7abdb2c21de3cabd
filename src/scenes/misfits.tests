// What a start does with the saved proposals once the depot's file has changed.
import server/scenarios { power_loss, send_sigterm, start }
import ./helpers {
  after_morning, central, central_with, edit_depot, failed_start, hello, late_dropped, later_relief,
  morning, morning_dropped, morning_listed, open_to_east, save_proposals_and_change_limits, send,
  sign_in, sign_in_again, start_with_options, try_reload, with_desk, with_rest_until, with_server,
}

with scenarios

test "a proposal follows its handover's name when the file's lines are moved" {
  with_server(() => {
    sign_in("before", "north")
    expect send("before", morning) == after_morning
    edit_depot(central.replace("handover t101", "event first\nhandover t101"))
    start([])
    sign_in("after", "north")
    expect send("after", "SHOW") == after_morning
  })
}

test "a proposal outlasts its neighbor's token, but not the sharing of its handover" {
  with_server(() => {
    sign_in("north", "north")
    expect send("north", morning) == after_morning
    start(["TOKENS=east:east-0123456789abcdef"])
    expect send("old north", hello("north")) == "ERR denied"
    sign_in("east", "east")
    expect send("east", "SHOW") == "OK 1\nwindow t303 2027-03-01T15:15Z 2027-03-01T19:00Z"

    edit_depot(central.replace("handover t101 north", "event t101"))
    start_with_options(["--drop-misfits"])
    sign_in("new east", "east")
    expect send("new east", "SHOW") == open_to_east
  })
}

test "a proposal that new limits rule out is only dropped if the operator says so" {
  with_server(() => {
    for neighbor in ["north", "east"] { sign_in(neighbor, neighbor) }
    expect send("north", morning) == after_morning
    expect send("east", "PROPOSE late window t303 2027-03-01T14:00Z *").starts_with("OK 1")
    send_sigterm()

    edit_depot(central_with("window ana.on * 2027-03-01T07:00Z"))
    result = failed_start()
    expect result.exit_code == 2 and result.stderr.contains("proposal morning from north no longer")

    start_with_options(["--drop-misfits"])
    sign_in("new north", "north", morning_dropped)
    sign_in("new east", "east")
    expect send("new north", "LIST") == "OK 0"
    expect send("new east", "LIST") == "OK 1\nlate window t303 2027-03-01T14:00Z *"
  })
}

test "a start that's refused drops nothing" {
  with_server(() => {
    save_proposals_and_change_limits()
    expect failed_start().exit_code == 2

    edit_depot(central)
    start_with_options([])
    sign_in("north", "north")
    expect send("north", "LIST") == morning_listed
  })
}

test "a dropped proposal stays dropped after a power loss, even if the old limits come back" {
  with_server(() => {
    save_proposals_and_change_limits()
    start_with_options(["--drop-misfits"])
    power_loss()

    edit_depot(each(later_relief, central))
    start_with_options([])
    sign_in("north", "north", morning_dropped)
    sign_in("east", "east")
    expect send("north", "LIST") == "OK 0"
    expect send("east", "LIST") == "OK 1\nearly window t303 * 2027-03-01T16:00Z"
    expect send("north", "SHOW").starts_with("OK 3\nwindow t101 2027-03-01T06:45Z")
  })
}

test "whatever fails during a drop, the proposals that fit are kept" {
  with_server(() => {
    save_proposals_and_change_limits()
    simulate(() => start_with_options(["--drop-misfits"]))
    power_loss()

    start_with_options(["--drop-misfits"])
    sign_in("north", "north", morning_dropped)
    sign_in("east", "east")
    expect send("north", "LIST") == "OK 0"
    expect send("east", "SHOW") == "OK 1\nwindow t303 2027-03-01T14:45Z 2027-03-01T16:00Z"
  })
}

test "a start that can't listen has already dropped its misfits and taken reasons away" {
  with_desk(() => {
    expect try_reload("east/late BECAUSE Cy is new") == "OK 0"
    send_sigterm()
    edit_depot(with_rest_until("09:00").replace("crew bo", "crew cy on\ncrew bo"))
    scenarios.listen_at("another program", 8090)
    expect failed_start("--drop-misfits").exit_code == 1
    scenarios.close("another program")

    edit_depot(central)
    start([])
    sign_in_again(morning_dropped, late_dropped)
    expect send("north", "LIST") == "OK 0"
  })
}
