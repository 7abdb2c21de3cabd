// What waits for what. Each caller has its own turns and its own share of the connections, so that
// it can't crowd the others out, even if it opens many connections or leaves its replies unread.
//
// A connection takes them in this order, and never waits for an earlier one while it has a later:
//
//     one of its caller's connections   from HELLO until it's closed, and nothing waits for it
//       greeting                        while the reply to HELLO is made and sent
//       long_line                       for a line over 4 KiB, while it's read and answered
//         request                       for any line, while its reply is made and sent
//           reload                      for a RELOAD, while its reply is made
//
// Apart from these, the store makes its changes one after another.
import server/slots
import ./protocol { Rejection }

const max_wait = 10s

// One connection at a time can have each turn.
pub type Turn =
  // A list of notices can be long. It has a turn of its own, so that it waits for no request.
  | greeting(caller: Str)
  // Without it, the long lines that wait for the next turn could fill the memory.
  | long_line(caller: Str)
  // It includes sending the reply, which holds its memory until it's been read.
  | request(caller: Str)
  // All desks share it, or a slow reload could put an older reading of the file in force last.
  | reload

fn Turn.key(self) -> Text {
  match self {
    :greeting(caller) => "greeting {caller}"
    :long_line(caller) => "long line {caller}"
    :request(caller) => "request {caller}"
    :reload => "reload"
  }
}

// Returns none, without doing the work, if the wait for the turn is too long.
pub fn try_in_turn<T, E>(turn: Turn, work: fn() -> T fails E) -> T? fails E {
  slots.run_when_free(turn.key(), () => 1, max_wait, work)
}

pub fn in_turn<T, E>(turn: Turn, work: fn() -> T fails E) -> T fails E | Rejection {
  try_in_turn(turn, work) else fail Rejection.busy
}

// Does the work as one of the caller's connections. Returns none at once if it has its share.
pub fn try_within_share<T, E>(caller: Str, share: Int, work: fn() -> T fails E) -> T? fails E {
  slots.try_run(slots.Limit { name: "connections", max_per_key: share }, caller, work)
}
