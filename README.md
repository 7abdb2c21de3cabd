# Crew Timing Negotiator

A TCP server that holds one crew depot's limits on rest, travel and shift length, and narrows its handover times with neighboring depots. A neighbor proposes windows and gaps for the handovers that it shares, or withdraws a proposal. It gets back the tightest windows and gaps that the depot can honor, or a loop of demands that can't all hold. It never hears of crews or of other neighbors.

## Running it

    stet build
    export TOKENS=north:north-0123456789abcdef,east:east-0123456789abcdef
    tmp/main --depot examples/central.depot --listen 127.0.0.1:7400

`TOKENS` has a name and a token for each neighbor. Make real tokens from 16 random bytes.

| Option | |
|-|-|
| `--data DIR` | Where proposals are saved. It's `data` by default. |
| `--cert FILE --key FILE` | Serve over TLS. Without it, tokens travel in the clear. |
| `--drop-misfits` | Drop the saved proposals that no longer fit the depot's file. Without it, the server names them and doesn't start. |

Then connect to that port with any program that sends lines. Here `>` marks what North sends.

    > HELLO north-0123456789abcdef
    OK 0
    > PROPOSE morning window t101 2027-03-01T09:00Z 2027-03-01T09:30Z
    OK 3
    window t101 2027-03-01T09:00Z 2027-03-01T09:30Z
    window t202 2027-03-01T13:30Z 2027-03-01T16:00Z
    gap t101 t202 270 390
    > PROPOSE back window t202 * 2027-03-01T13:15Z
    IMPOSSIBLE 3 15
    yours morning window t101 2027-03-01T09:00Z *
    ours gap t101 t202 270 *
    yours back window t202 * 2027-03-01T13:15Z
    > WITHDRAW morning
    OK 3
    window t101 2027-03-01T06:45Z 2027-03-01T12:45Z
    window t202 2027-03-01T11:15Z 2027-03-01T17:15Z
    gap t101 t202 270 390

The loop says that t101 is at 09:00 or later, and the depot needs 270 minutes from then until t202, so 13:15 is 15 minutes too soon.

## Terms
Proposals, replies and the depot's file all write a limit in one of two ways.

    window EVENT EARLIEST LATEST    times in UTC, as in 2027-03-01T09:00Z
    gap FROM TO MIN MAX             the minutes from FROM to TO, which may be negative

Both ends are included, and `*` leaves one open. A name or an id is 1 to 64 lower-case letters, digits and dashes.

## The protocol
| Request | Reply |
|-|-|
| `HELLO token` | `OK 0`. It has to be the first line. |
| `PROPOSE id term; term; …` | An offer, or a loop. The terms stand or fall together. If it's accepted, it replaces the caller's earlier proposal with that id. |
| `WITHDRAW id` | An offer. |
| `SHOW` | An offer. |
| `LIST` | `OK n`, and a line `id term; term; …` for each of the caller's standing proposals. |

**An offer** is `OK n` and n terms: a window for each handover that the caller shares, and then a gap for each pair that's tighter than its two windows already make it.

**A loop** is `IMPOSSIBLE n shortfall` and n demands, which together ask for `shortfall` more minutes than they leave. Each is `yours id term` or `ours term`.

Anything else is `ERR` and a word:

| Word | Meaning |
|-|-|
| `bad` | An argument is missing or malformed. |
| `unshared` | A term names something other than a handover that the caller shares. |
| `missing` | The caller has no proposal with that id. |
| `quota` | The caller's proposals would have more than 5,000 terms. |
| `busy` | The request wasn't run. Try again later. |
| `down` | The change may or may not have been saved. It's safe to send it again, as it is after no reply. |
| `denied`, `unknown`, `long` | A bad sign-in, an unknown command, or a line over 1 MiB (1 KiB before sign-in). The connection is closed. |

## The depot's file
[examples/central.depot](examples/central.depot) is a whole one. Declare an event before a term names it, and restart the server after an edit. `#` begins a comment.

| Line | Meaning |
|-|-|
| `period FIRST LAST` | Every event happens between these times. It has to come first. |
| `handover NAME NEIGHBOR…` | An event that's shared with those neighbors. |
| `crew MEMBER EVENT…` | A crew member's private events, which terms call `MEMBER.EVENT`. |
| `event NAME…` | Other private events. |
| a term | One of the depot's limits. |

With 8,000 events, and eight neighbors that each have 250 handovers and a full quota, a reply takes about a second.

## What's proved
These are about the functions that decide and build a reply, given the depot's limits as they were read.
- An accepted proposal leaves a schedule that meets the depot's limits and every standing proposal. One is only refused as impossible if there's no such schedule.
- A refused proposal changes nothing.
- Each window and gap in an offer is exact: every minute in it is workable, and no other is. When they're worked out, a gap is only left out if it's exactly what its two windows allow.
- Proposing and withdrawing touch only the one proposal, and a withdrawal removes it. Nothing else is saved, so nothing of it is left to narrow a later reply.
- The terms of an offer or a loop name only the caller's own handovers, and a loop's ids are only the caller's own.

**Checked on every call:** the loop that the search finds is closed, is made of demands that it was given, and adds up to more than it leaves. It's proved that no schedule meets such a loop. Each event in a reply is looked up among the caller's handovers, and the request ends if it isn't one.

**Only tested:** reading the depot's file, reading and writing lines, that an offer lists every window and gap that was worked out, that a loop's lines are true of the sources that they name, that the searches end and never panic, sign-in and passing on the right caller, `LIST`, quotas, TLS, the check at startup, simultaneous callers, and that confirmed changes survive a crash. The main test compares the whole server with a model that tries every schedule of a tiny depot.
