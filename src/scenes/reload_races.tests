// Reloads that race another request, or that meet a failing disk or network.
import tasks
import server/scenarios { power_loss, set_disk_fault, start }
import ./helpers {
  begin, both_standing, dated, edit_depot, late, late_dropped, later_relief, morning,
  morning_dropped, north_proposes, reply_on, send, sign_in, sign_in_again, try_reload,
  what_is_shown, with_desk, with_rest_until,
}

with scenarios

// ## Races

test "when a proposal and a reload want the same freedom at once, just one gets it" {
  with_desk(() => {
    expect send("east", "WITHDRAW late").starts_with("OK")
    edit_depot(later_relief)
    (desk, east) =
      simulate(only: [], () => tasks.all(() => send("desk", "RELOAD"), () => send("east", late)))
    if desk == "OK 0" {
      expect east.starts_with("IMPOSSIBLE 2 30\n")
      expect send("east", "SHOW") == dated("OK 1\nwindow t303 17:00 19:00")
    } else {
      expect desk.starts_with("IMPOSSIBLE 3 30\n")
      expect east == dated("OK 1\nwindow t303 15:15 16:30") and send("east", "SHOW") == east
    }
  })
}

test "a reply that races a reload is wholly from before it, or wholly from after" {
  with_desk(() => {
    request = each("SHOW", morning, "WITHDRAW spare")
    north_proposes("PROPOSE spare window t101 * *")
    before = send("north", "SHOW")
    edit_depot(with_rest_until("08:30"))
    (desk, north) = simulate(
      only: [],
      () => tasks.all(() => send("desk", "RELOAD east/late"), () => send("north", request)),
    )
    after = dated("OK 3\nwindow t101 09:15 09:30\nwindow t202 13:45 16:00\ngap t101 t202 270 390")
    expect desk == "OK 0" and send("north", "SHOW") == after
    expect north == before or north == after
  })
}

test "when two desks drop a proposal as it's withdrawn, it goes just once, and leaves no notice" {
  with_desk(() => {
    sign_in("night", "night")
    (desk, night, east) = simulate(
      only: [],
      () => tasks.all(
        () => send("desk", "RELOAD east/late"),
        () => send("night", "RELOAD east/late"),
        () => send("east", "WITHDRAW late"),
      ),
    )
    expect [desk, night].sorted() is ["ERR missing", "ERR missing" | "OK 0"]
    expect east == dated("OK 1\nwindow t303 15:15 19:00") and send("east", "DROPPED") == "OK 0"
  })
}

test "when two desks drop a proposal at once, its notice has the reason of the one that did" {
  with_desk(() => {
    sign_in("night", "night")
    (desk, night) = simulate(
      only: [],
      () => tasks.all(
        () => send("desk", "RELOAD east/late BECAUSE snow"),
        () => send("night", "RELOAD east/late BECAUSE fog"),
      ),
    )
    expect [desk, night].sorted() == ["ERR missing", "OK 0"]
    reason = if desk == "OK 0" { "snow" } else { "fog" }
    expect send("east", "DROPPED") == "{late_dropped} {reason}"
  })
}

test "nothing shows of a reload until it's saved, and a later proposal is judged by it" {
  with_desk(() => {
    before = send("north", "SHOW")
    edit_depot(later_relief)
    set_disk_fault(:slow(5s))
    begin("desk", "RELOAD east/late")
    expect send("north", "SHOW") == before and send("east", "DROPPED") == "OK 0"
    begin("east", late)
    expect reply_on("desk") == "OK 0"
    expect reply_on("east").starts_with("IMPOSSIBLE 2 30\n")
  })
}

test "a reload counts a change that's still being saved" {
  with_desk(() => {
    edit_depot(later_relief)
    set_disk_fault(:slow(5s))
    begin("east", "WITHDRAW late")
    named = each("", "east/late")
    begin("desk", "RELOAD {named}")
    expect send("north", "SHOW").ends_with("gap t101 t202 270 345")
    expect reply_on("east") == dated("OK 1\nwindow t303 15:15 19:00")
    expect reply_on("desk") == if named == "" { "OK 0" } else { "ERR missing" }
  })
}

// ## Failures

test "a reload that relies on a withdrawal isn't put in force if that can't be saved" {
  with_desk(() => {
    edit_depot(later_relief)

    // The withdrawal's sync, which is going to fail, has to wait for that of North's change.
    set_disk_fault(:slow(5s))
    begin("north", "PROPOSE spare window t101 * *")
    begin("east", "WITHDRAW late")
    begin("desk", "RELOAD")
    set_disk_fault(:error)
    expect reply_on("east") == "ERR down" and reply_on("desk") == "ERR down"
    expect send("east", "SHOW") == dated("OK 1\nwindow t303 15:15 16:30")
  })
}

test "a reload that can't be saved neither loads nor drops anything" {
  with_desk(() => {
    before = what_is_shown()
    edit_depot(later_relief)
    set_disk_fault(:full)
    expect send("desk", "RELOAD east/late") == "ERR down"
    expect what_is_shown() == before

    set_disk_fault(:ok)
    expect try_reload("east/late") == "OK 0"
  })
}

// `because` ends the request, and `reason` ends each of its notices.
fn reload_whatever_fails(because: Str, reason: Str) {
  reply = simulate(() => send("desk", "RELOAD north/morning east/late{because}"))
  power_loss()
  start([])

  sign_in("night", "night")
  standing = send("night", "STANDING")
  if standing == "OK 0" {
    sign_in_again("{morning_dropped}{reason}", "{late_dropped}{reason}")
  } else {
    expect standing == both_standing and reply != "OK 0"
    sign_in_again()
  }
}

test "whatever fails, a reload drops all or none, each with its notice, and a confirmed one is kept" {
  with_desk(() => {
    edit_depot(with_rest_until("08:30"))
    reload_whatever_fails(because: "", reason: "")
  })
}

test "whatever fails, no drop is parted from its reason" {
  with_desk(() => reload_whatever_fails(because: " BECAUSE snow", reason: " snow"))
}
