// How the desk's reason for a drop gets into a notice, and when it's refused or lost. The check by
// spelling has its own tests, in src/reasons.tests.
import server/scenarios { power_loss, send_sigterm, set_disk_fault, start, write_bytes }
import ./helpers {
  both_standing, central, central_with, dated, edit_depot, failed_start, first_lines, late_dropped,
  morning, morning_dropped, morning_listed, north_proposes, send, sign_in_again, start_with_options,
  tokens, try_reload, with_desk, with_morning, with_rest_until,
}

with scenarios

// ## Giving a reason

const signal_failure = "OK 1\ndropped morning Signal failure at the border"
const back_flooded = "dropped back Flooding; track 2/3 is shut"

fn give_a_reason_and_then_none() {
  expect try_reload("north/morning BECAUSE Signal failure at the border") == "OK 0"
  expect send("north", "DROPPED") == signal_failure and send("east", "DROPPED") == "OK 0"

  scenarios.kill()
  start([])
  sign_in_again(north_notices: signal_failure)
  expect send("north", dated("PROPOSE morning window t101 05:00 05:30"))
    .starts_with("IMPOSSIBLE 2 75\n")
  expect try_reload("") == "OK 0"
  expect send("north", "DROPPED") == signal_failure
  north_proposes(morning)
  expect send("north", "DROPPED") == "OK 0"
  expect try_reload("north/morning") == "OK 0"
  expect send("north", "DROPPED") == morning_dropped
}

const late_flooded = "OK 1\ndropped late Flooding; track 2/3 is shut"

fn give_two_neighbors_one_reason() {
  north_proposes(dated("PROPOSE back window t202 13:00 14:00"))
  expect try_reload("north/back east/late BECAUSE Flooding;   track 2/3 is shut  ") == "OK 0"
  expect send("north", "DROPPED") == "OK 2\n{back_flooded}\ndropped morning"
  expect send("east", "DROPPED") == late_flooded
}

fn have_reasons_refused() {
  north_proposes(morning)
  for rest in [
    "BECAUSE snow",
    "north/morning BECAUSE",
    "north/morning because snow",
    "north/morning BECAUSE dégel",
    "north/nope BECAUSE",
  ] {
    expect try_reload(rest) == "ERR bad"
  }

  expect try_reload("north/morning BECAUSE {"x".repeat(201)}") == "ERR bad"
  expect send("desk", "CHECK north/morning BECAUSE {"x".repeat(200)}") == "OK 0"
  expect try_reload("north/nope BECAUSE snow") == "ERR missing"
  edit_depot(first_lines(23))
  expect try_reload("north/morning BECAUSE snow")
    == "REFUSED 1\n`end` is missing, so the file may have been cut short"
  expect send("north", "LIST") == morning_listed
  expect send("north", "DROPPED") == "OK 1\n{back_flooded}"
}

fn drop_a_misfit_and_give_a_new_reason() {
  send_sigterm()
  edit_depot(with_rest_until("09:00"))
  start_with_options(["--drop-misfits"])
  sign_in_again("OK 2\n{back_flooded}\ndropped morning", late_flooded)
  expect send("north", "WITHDRAW back") == send("north", "SHOW")
  expect send("north", "DROPPED") == morning_dropped

  north_proposes(dated("PROPOSE back window t202 15:00 16:00"))
  expect try_reload("north/back BECAUSE Held BECAUSE of t202") == "OK 0"
  expect send("north", "DROPPED") == "OK 2\ndropped back Held BECAUSE of t202\ndropped morning"
}

test "the desk says why it drops proposals through a day, and each notice has its own reason" {
  with_desk(() => {
    give_a_reason_and_then_none()
    give_two_neighbors_one_reason()
    have_reasons_refused()
    drop_a_misfit_and_give_a_new_reason()
  })
}

test "a reason is measured once its words have single spaces between them" {
  with_desk(() => {
    word = "~".repeat(198)
    expect try_reload("north/morning\tBECAUSE  ! \t {word} \r") == "OK 0"
    expect send("north", "DROPPED") == "{morning_dropped} ! {word}"
  })
}

test "a reason that isn't printable, or isn't even text, is bad, and the connection stays open" {
  with_desk(() => {
    for command in ["CHECK", "RELOAD"] {
      for byte in [u8(0), 0x0b, 0x1f, 0x7f, 0xe9] {
        request = concat(["{command} north/morning BECAUSE d", [byte], "gel\n"])
        expect write_bytes("desk", request, 1s).bytes() == "ERR bad\n"
      }
    }

    expect try_reload("north/morning BECAUSE: snow") == "ERR bad"
    expect send("desk", "STANDING") == both_standing
    reply = write_bytes("desk", concat(["RELOAD north ", [0xe9], " BECAUSE snow\n"]), 1s)
    expect reply.bytes() == "ERR unknown\n" and reply.is_closed()
  })
}

// ## What a reason may name

test "a reason that names what one of its neighbors doesn't share is refused" {
  with_desk(() => {
    start(["{tokens},west:west-0123456789abcdef"])
    sign_in_again()
    north_proposes("PROPOSE am-1 window t101 * *")
    expect send("east", "PROPOSE pm-1 window t303 * *").starts_with("OK")
    for reason in ["Ana is sick", "bo.on moved", "for East", "for West", "see t303", "see pm-1"] {
      expect try_reload("north/morning BECAUSE {reason}") == "ERR bad"
    }

    for reason in ["t101 is held", "t303 is held", "am-1 is out", "pm-1 is out"] {
      expect try_reload("north/morning east/late BECAUSE {reason}") == "ERR bad"
    }

    expect send("east", "PROPOSE am-1 window t303 * *").starts_with("OK")
    expect try_reload("north/morning BECAUSE North's t101 is held for am-1") == "OK 0"
  })
}

fn check_reason(reason: Str) -> Text { send("desk", "CHECK north/morning BECAUSE {reason}") }

test "next to a dash, a reason can name its reader's handover, but still nothing else" {
  with_desk(() => {
    swap = "t101-t202 turnaround too short"
    for reason in [swap, "t202-bound line shut", "Held for t202--try later", "t202- held"] {
      expect check_reason(reason) == "OK 0"
    }

    for reason in ["t101-t303 swap", "t202-ana", "t202-east"] {
      expect check_reason(reason) == "ERR bad"
    }

    expect try_reload("north/morning BECAUSE {swap}") == "OK 0"
    expect send("north", "DROPPED") == "{morning_dropped} {swap}"
  })
}

test "another neighbor's id that's only letters or only digits is an ordinary word in a reason" {
  with_desk(() => {
    for id in ["late", "the", "2", "p17", "plan-b"] {
      expect send("east", "PROPOSE {id} window t303 * *").starts_with("OK")
    }

    for reason in ["t101 is running late", "Signal failure at the border", "track 2 is shut"] {
      expect check_reason(reason) == "OK 0"
    }

    for reason in ["see p17", "Plan-B comes first", "clashes with east/late"] {
      expect check_reason(reason) == "ERR bad"
    }
  })
}

test "a reason can't name what its own reload adds or takes away" {
  with_desk(() => {
    edit_depot(central_with("event fuel").replace("ana", "cy"))
    for reason in ["Ana is sick", "Cy takes over", "no fuel"] {
      expect try_reload("north/morning BECAUSE {reason}") == "ERR bad"
    }

    expect try_reload("north/morning BECAUSE Change of crew") == "OK 0"
  })
}

test "a reason can't name a handover that its own reload gives to another neighbor" {
  with_morning(() => {
    edit_depot(central.replace("t101 north", "t101 east"))
    expect try_reload("north/morning BECAUSE t101 is cancelled") == "ERR bad"
  })
}

test "a reason can name a handover that its own reload shares with its reader" {
  with_morning(() => {
    edit_depot(central.replace("t303 east", "t303 east north"))
    expect check_reason("try t303") == "OK 0"
  })
}

test "a reason can name its reader's handover as that leaves the file, and is kept" {
  with_morning(() => {
    edit_depot(central.replace("t101", "t111"))
    expect try_reload("north/morning BECAUSE t101 is cancelled") == "OK 0"

    cancelled = "{morning_dropped} t101 is cancelled"
    start([])
    sign_in_again(north_notices: cancelled)
    expect send("north", "DROPPED") == cancelled
  })
}

test "what a reason names is checked once the file is accepted, and before the proposals are" {
  with_desk(() => {
    expect try_reload("north/nope BECAUSE Ana") == "ERR missing"
    edit_depot(first_lines(23))
    expect try_reload("east/late BECAUSE Ana").starts_with("REFUSED 1\n")
    edit_depot(with_rest_until("09:00"))
    expect try_reload("east/late BECAUSE Ana") == "ERR bad"
    expect try_reload("east/late BECAUSE snow").starts_with("IMPOSSIBLE 3 15\n")
  })
}

// ## Losing a reason

test "a notice keeps its reason while the handovers on both sides of a dash are its reader's" {
  with_desk(() => {
    replaced = "{morning_dropped} Replaced by t404-t405"
    expect try_reload("north/morning BECAUSE Replaced by t404-t405") == "OK 0"
    edit_depot(central_with("handover t404 north\nhandover t405 north"))
    expect try_reload("") == "OK 0"
    expect send("north", "DROPPED") == replaced
    start([])
    sign_in_again(north_notices: replaced)

    edit_depot(central_with("handover t404 north\nhandover t405 east"))
    expect try_reload("") == "OK 0"
    expect send("north", "DROPPED") == morning_dropped
  })
}

test "a notice loses its reason for good if later limits keep what it names from its neighbor" {
  with_desk(() => {
    expect try_reload("north/morning BECAUSE Cy takes t202") == "OK 0"
    expect try_reload("east/late BECAUSE t303 is held") == "OK 0"
    later = each(central_with("crew cy on"), central.replace("t202 north", "t202 east"))
    is_reloaded = each(true, false)
    for file in [later, Text(central)] {
      edit_depot(file)
      if is_reloaded {
        expect try_reload("") == "OK 0"
        expect send("north", "DROPPED") == morning_dropped
      }

      power_loss()
      start([])
      sign_in_again(morning_dropped, "{late_dropped} t303 is held")
    }
  })
}

test "a check, or a reload or start that's refused, takes no reason away" {
  with_desk(() => {
    expect try_reload("east/late BECAUSE Cy is new") == "OK 0"
    edit_depot(central_with("crew cy on\nwindow t101 2027-03-01T10:00Z *"))
    expect send("desk", "CHECK north/morning") == "OK 0"
    expect try_reload("").starts_with("IMPOSSIBLE")
    send_sigterm()
    expect failed_start().exit_code == 2

    // A start that takes no reason away has nothing to save.
    edit_depot(central)
    set_disk_fault(:full)
    start([])
    sign_in_again(east_notices: "{late_dropped} Cy is new")
  })
}

test "a start that can't take a reason away serves nobody" {
  with_desk(() => {
    expect try_reload("east/late BECAUSE Cy is new") == "OK 0"
    send_sigterm()
    edit_depot(central_with("crew cy on"))
    set_disk_fault(:full)
    result = failed_start()
    expect result.exit_code == 1 and result.stdout == ""

    set_disk_fault(:ok)
    start([])
    sign_in_again(east_notices: late_dropped)
  })
}
