// These tests run the real main on a simulated network, disk and clock.
import tasks
import server/scenarios { power_loss, set_disk_fault, start }
import ./scenes/helpers {
  after_morning, begin, both_standing, dated, edit_depot, late, late_dropped, later_relief, morning,
  morning_dropped, morning_listed, north_proposes, open_to_east, open_to_north, reply_on, send,
  sign_in, sign_in_again, try_reload, what_is_shown, with_desk, with_rest_until, with_server,
}

with scenarios

// ## Negotiating

test "each neighbor is shown just its own handovers" {
  with_server(() => {
    for neighbor in ["north", "east"] { sign_in(neighbor, neighbor) }
    expect send("north", "SHOW") == open_to_north
    expect send("east", "SHOW") == open_to_east
  })
}

test "a proposal narrows everyone's windows, and only its maker can list it" {
  with_server(() => {
    for neighbor in ["north", "east"] { sign_in(neighbor, neighbor) }
    expect send("north", morning) == after_morning
    expect send("north", "LIST") == morning_listed
    expect send("east", "SHOW") == "OK 1\nwindow t303 2027-03-01T15:15Z 2027-03-01T19:00Z"
    expect send("east", "LIST") == "OK 0"
  })
}

test "an impossible proposal gets a loop, and none of its terms stands" {
  with_server(() => {
    sign_in("north", "north")
    expect send("north", morning) == after_morning
    expect send("north", "PROPOSE back gap t101 t202 * 300;window t202 * 2027-03-01T13:15Z") == """
      IMPOSSIBLE 3 15
      yours morning window t101 2027-03-01T09:00Z *
      ours gap t101 t202 270 *
      yours back window t202 * 2027-03-01T13:15Z
      """
    expect send("north", "SHOW") == after_morning
    expect send("north", "LIST") == morning_listed
  })
}

test "a proposal replaces the one with its id, unless it's refused" {
  with_server(() => {
    sign_in("north", "north")
    expect send("north", "PROPOSE morning window t101 * 2027-03-01T07:00Z").starts_with("OK 3")
    expect send("north", morning) == after_morning
    expect send("north", "PROPOSE morning gap t101 t202 * 10").starts_with("IMPOSSIBLE")
    expect send("north", "LIST") == morning_listed
  })
}

test "withdrawing gives back what that proposal took, and leaves the others" {
  with_server(() => {
    for neighbor in ["north", "east"] { sign_in(neighbor, neighbor) }
    expect send("north", "PROPOSE fixed window t101 2027-03-01T09:10Z 2027-03-01T09:10Z")
      .starts_with("OK 2\nwindow t101 2027-03-01T09:10Z 2027-03-01T09:10Z")

    // This one narrows nothing for now, but it has to count once the first is gone.
    expect send("north", morning).starts_with("OK 2")
    expect send("north", "WITHDRAW fixed") == after_morning
    expect send("north", "WITHDRAW morning") == open_to_north
    expect send("north", "WITHDRAW morning") == "ERR missing"
    expect send("east", "SHOW") == open_to_east
  })
}

test "a neighbor can't withdraw or replace another's proposal" {
  with_server(() => {
    for neighbor in ["north", "east"] { sign_in(neighbor, neighbor) }
    expect send("north", morning) == after_morning
    expect send("east", "WITHDRAW morning") == "ERR missing"
    expect send("east", "PROPOSE morning window t303 * *").starts_with("OK 1")
    expect send("east", "WITHDRAW morning").starts_with("OK 1")
    expect send("north", "LIST") == morning_listed
  })
}

test "a crew's event or another neighbor's handover looks like one that doesn't exist" {
  with_server(() => {
    sign_in("north", "north")
    for name in ["ana.on", "t303", "t999"] {
      expect send("north", "PROPOSE p window t101 * *; window {name} * *") == "ERR unshared"
    }

    expect send("north", "LIST") == "OK 0"
  })
}

test "a malformed proposal is rejected, and the connection stays open" {
  with_server(() => {
    sign_in("north", "north")
    for rest in ["", "p", "P window t101 * *", "p window t101 * *;", "p gap t101 t202 0 1e99"] {
      expect send("north", "PROPOSE {rest}") == "ERR bad"
    }
  })
}

test "a neighbor that has used its quota can still replace a proposal, and others can propose" {
  with_server(() => {
    for neighbor in ["north", "east"] { sign_in(neighbor, neighbor) }
    bulk = List.filled(state.max_terms - 1, "window t101 * *").join(";")
    expect send("north", "PROPOSE bulk {bulk}") == open_to_north
    expect send("north", "PROPOSE morning window t101 * *") == open_to_north
    expect send("north", "PROPOSE more window t101 * *") == "ERR quota"
    expect send("north", morning) == after_morning
    expect send("east", "PROPOSE more window t303 * *").starts_with("OK 1")
  })
}

test "when two neighbors want the same freedom at once, just one gets it" {
  with_server(() => {
    for neighbor in ["north", "east"] { sign_in(neighbor, neighbor) }
    (north, east) = simulate(
      only: [],
      () => tasks.all(
        () => send("north", morning),
        () => send("east", "PROPOSE early window t303 * 2027-03-01T14:00Z"),
      ),
    )
    expect [north, east].map(reply => Text(reply.cut(' ').0)).sorted() == ["IMPOSSIBLE", "OK"]
    expect send("north", "LIST") == if north == after_morning { morning_listed } else { "OK 0" }
  })
}

// ## Failures

test "a proposal that can't be saved doesn't narrow anything" {
  with_server(() => {
    sign_in("north", "north")
    set_disk_fault(:full)
    expect send("north", morning) == "ERR down"
    expect send("north", "SHOW") == open_to_north

    set_disk_fault(:ok)
    expect send("north", morning) == after_morning
  })
}

test "the limits stay in force while the store cleans up, or can't sync" {
  with_server(() => {
    sign_in("before", "north")
    expect send("before", morning) == after_morning
    scenarios.wait(scenarios.day * 2)
    sign_in("after", "north")
    expect send("after", "SHOW") == after_morning

    set_disk_fault(:error)
    expect send("after", "WITHDRAW morning") == "ERR down"
    expect send("after", "SHOW") == after_morning
  })
}

test "a proposal isn't refused on account of one that hasn't been saved yet" {
  with_server(() => {
    for neighbor in ["north", "east"] { sign_in(neighbor, neighbor) }
    set_disk_fault(:slow(5s))
    begin("north", morning)
    begin("east", "PROPOSE p window t303 * 2027-03-01T14:00Z")
    expect reply_on("east").starts_with("IMPOSSIBLE")
  })
}

test "whatever fails, a confirmed proposal is kept" {
  with_server(() => {
    sign_in("writer", "north")
    reply = simulate(() => send("writer", morning))
    power_loss()
    start([])

    sign_in("reader", "north")
    shown = send("reader", "SHOW")
    expect shown == after_morning or (shown == open_to_north and reply != after_morning)
  })
}

test "whatever fails, a confirmed withdrawal is kept" {
  with_server(() => {
    sign_in("writer", "north")
    expect send("writer", morning) == after_morning
    reply = simulate(() => send("writer", "WITHDRAW morning"))
    power_loss()
    start([])

    sign_in("reader", "north")
    shown = send("reader", "SHOW")
    expect shown == open_to_north or (shown == after_morning and reply != open_to_north)
  })
}

// ## Reloads that race or fail

test "when a proposal and a reload want the same freedom at once, just one gets it" {
  with_desk(() => {
    expect send("east", "WITHDRAW late").starts_with("OK")
    edit_depot(later_relief)
    (desk, east) =
      simulate(only: [], () => tasks.all(() => send("desk", "RELOAD"), () => send("east", late)))
    if desk == "OK 0" {
      expect east.starts_with("IMPOSSIBLE 2 30\n")
      expect send("east", "SHOW") == dated("OK 1\nwindow t303 17:00 19:00")
    } else {
      expect desk.starts_with("IMPOSSIBLE 3 30\n")
      expect east == dated("OK 1\nwindow t303 15:15 16:30") and send("east", "SHOW") == east
    }
  })
}

test "a reply that races a reload is wholly from before it, or wholly from after" {
  with_desk(() => {
    request = each("SHOW", morning, "WITHDRAW spare")
    north_proposes("PROPOSE spare window t101 * *")
    before = send("north", "SHOW")
    edit_depot(with_rest_until("08:30"))
    (desk, north) = simulate(
      only: [],
      () => tasks.all(() => send("desk", "RELOAD east/late"), () => send("north", request)),
    )
    after = dated("OK 3\nwindow t101 09:15 09:30\nwindow t202 13:45 16:00\ngap t101 t202 270 390")
    expect desk == "OK 0" and send("north", "SHOW") == after
    expect north == before or north == after
  })
}

test "when two desks drop a proposal as it's withdrawn, it goes just once, and leaves no notice" {
  with_desk(() => {
    sign_in("night", "night")
    (desk, night, east) = simulate(
      only: [],
      () => tasks.all(
        () => send("desk", "RELOAD east/late"),
        () => send("night", "RELOAD east/late"),
        () => send("east", "WITHDRAW late"),
      ),
    )
    expect [desk, night].sorted() is ["ERR missing", "ERR missing" | "OK 0"]
    expect east == dated("OK 1\nwindow t303 15:15 19:00") and send("east", "DROPPED") == "OK 0"
  })
}

test "nothing shows of a reload until it's saved, and a later proposal is judged by it" {
  with_desk(() => {
    before = send("north", "SHOW")
    edit_depot(later_relief)
    set_disk_fault(:slow(5s))
    begin("desk", "RELOAD east/late")
    expect send("north", "SHOW") == before and send("east", "DROPPED") == "OK 0"
    begin("east", late)
    expect reply_on("desk") == "OK 0"
    expect reply_on("east").starts_with("IMPOSSIBLE 2 30\n")
  })
}

test "a reload counts a change that's still being saved" {
  with_desk(() => {
    edit_depot(later_relief)
    set_disk_fault(:slow(5s))
    begin("east", "WITHDRAW late")
    named = each("", "east/late")
    begin("desk", "RELOAD {named}")
    expect send("north", "SHOW").ends_with("gap t101 t202 270 345")
    expect reply_on("east") == dated("OK 1\nwindow t303 15:15 19:00")
    expect reply_on("desk") == if named == "" { "OK 0" } else { "ERR missing" }
  })
}

test "a reload that relies on a withdrawal isn't put in force if that can't be saved" {
  with_desk(() => {
    edit_depot(later_relief)

    // The withdrawal's sync, which is going to fail, has to wait for that of North's change.
    set_disk_fault(:slow(5s))
    begin("north", "PROPOSE spare window t101 * *")
    begin("east", "WITHDRAW late")
    begin("desk", "RELOAD")
    set_disk_fault(:error)
    expect reply_on("east") == "ERR down" and reply_on("desk") == "ERR down"
    expect send("east", "SHOW") == dated("OK 1\nwindow t303 15:15 16:30")
  })
}

test "a reload that can't be saved neither loads nor drops anything" {
  with_desk(() => {
    before = what_is_shown()
    edit_depot(later_relief)
    set_disk_fault(:full)
    expect send("desk", "RELOAD east/late") == "ERR down"
    expect what_is_shown() == before

    set_disk_fault(:ok)
    expect try_reload("east/late") == "OK 0"
  })
}

// `because` ends the request, and `reason` ends each of its notices.
fn reload_whatever_fails(because: Str, reason: Str) {
  reply = simulate(() => send("desk", "RELOAD north/morning east/late{because}"))
  power_loss()
  start([])

  sign_in("night", "night")
  standing = send("night", "STANDING")
  if standing == "OK 0" {
    sign_in_again("{morning_dropped}{reason}", "{late_dropped}{reason}")
  } else {
    expect standing == both_standing and reply != "OK 0"
    sign_in_again()
  }
}

test "whatever fails, a reload drops all or none, each with its notice, and a confirmed one is kept" {
  with_desk(() => {
    edit_depot(with_rest_until("08:30"))
    reload_whatever_fails(because: "", reason: "")
  })
}

test "whatever fails, no drop is parted from its reason" {
  with_desk(() => reload_whatever_fails(because: " BECAUSE snow", reason: " snow"))
}

test "when two desks drop a proposal at once, its notice has the reason of the one that did" {
  with_desk(() => {
    sign_in("night", "night")
    (desk, night) = simulate(
      only: [],
      () => tasks.all(
        () => send("desk", "RELOAD east/late BECAUSE snow"),
        () => send("night", "RELOAD east/late BECAUSE fog"),
      ),
    )
    expect [desk, night].sorted() == ["ERR missing", "OK 0"]
    reason = if desk == "OK 0" { "snow" } else { "fog" }
    expect send("east", "DROPPED") == "{late_dropped} {reason}"
  })
}
