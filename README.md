# Crew Timing Negotiator

A TCP server that holds one crew depot's limits on rest, travel and shift length, and narrows its handover times with neighboring depots. A neighbor proposes windows and gaps for the handovers that it shares, or withdraws a proposal. It gets back the tightest windows and gaps that the depot can honor, or a loop of demands that can't all hold. It never hears of crews or of other neighbors.

## Running it

    stet build
    export TOKENS=north:north-0123456789abcdef,east:east-0123456789abcdef
    tmp/main --depot examples/central.depot --listen 127.0.0.1:7400

`TOKENS` has a name and a token for each neighbor. Make real tokens from 16 random bytes.

| Option | |
|-|-|
| `--data DIR` | Where proposals are saved. It's `data` in the current folder by default. If it's missing, the server warns and starts with no proposals, so after the first start set `DATA_THERE=1` to make that an error. |
| `--cert FILE --key FILE` | Serve over TLS. Without it, tokens travel in the clear. |
| `--drop-misfits` | Drop the saved proposals that no longer fit the depot's file. Without it, the server names them and doesn't start. |

Then connect to that port with any program that sends lines. Here `>` marks what North sends.

    > HELLO north-0123456789abcdef
    OK 0
    > PROPOSE morning window t101 2027-03-01T09:00Z 2027-03-01T09:30Z
    OK 3
    window t101 2027-03-01T09:00Z 2027-03-01T09:30Z
    window t202 2027-03-01T13:30Z 2027-03-01T16:00Z
    gap t101 t202 270 390
    > PROPOSE back window t202 * 2027-03-01T13:15Z
    IMPOSSIBLE 3 15
    yours morning window t101 2027-03-01T09:00Z *
    ours gap t101 t202 270 *
    yours back window t202 * 2027-03-01T13:15Z
    > WITHDRAW morning
    OK 3
    window t101 2027-03-01T06:45Z 2027-03-01T12:45Z
    window t202 2027-03-01T11:15Z 2027-03-01T17:15Z
    gap t101 t202 270 390

The loop says that t101 is at 09:00 or later, and the depot needs 270 minutes from then until t202, so 13:15 is 15 minutes too soon.

## Terms
Proposals, replies and the depot's file all write a limit in one of two ways.

    window EVENT EARLIEST LATEST    times in UTC, as in 2027-03-01T09:00Z
    gap FROM TO MIN MAX             the minutes from FROM to TO, which may be negative

Both ends are included, and `*` leaves one open. A name or an id is 1 to 64 lower-case letters, digits and dashes.

## The protocol
| Request | Reply |
|-|-|
| `HELLO token` | `OK 0`. It has to be the first line. |
| `PROPOSE id term; term; …` | An offer, or a loop. The terms stand or fall together. If it's accepted, it replaces the caller's earlier proposal with that id. |
| `WITHDRAW id` | An offer. |
| `SHOW` | An offer. |
| `LIST` | `OK n`, and a line `id term; term; …` for each of the caller's standing proposals. |

**An offer** is `OK n` and n terms: a window for each handover that the caller shares, and then a gap for each pair that's tighter than its two windows already make it.

**A loop** is `IMPOSSIBLE n shortfall` and n demands, which together ask for `shortfall` more minutes than they leave. Each is `yours id term` or `ours term`.

Anything else is `ERR` and a word:

| Word | Meaning |
|-|-|
| `bad` | An argument is missing or malformed. |
| `unshared` | A term names something other than a handover that the caller shares. |
| `missing` | The caller has no proposal with that id. |
| `quota` | The caller's proposals would have more than 5,000 terms. |
| `busy` | The request wasn't run. Try again later. |
| `down` | The change may or may not have been saved. It's safe to send it again, as it is after no reply. A repeated `WITHDRAW` may get `missing`. |
| `denied`, `unknown`, `long` | A bad sign-in, an unknown command, or a line over 1 MiB (1 KiB before sign-in). The connection is closed. |

## The depot's file
[examples/central.depot](examples/central.depot) is a whole one. Declare an event before a term names it, and restart the server after an edit. `#` begins a comment.

| Line | Meaning |
|-|-|
| `period FIRST LAST` | Every event happens between these times. It has to come first. |
| `handover NAME NEIGHBOR…` | An event that's shared with those neighbors. Each has to be a name, whatever `TOKENS` holds. One that has no token is only logged, since that's how a neighbor is locked out. |
| `crew MEMBER EVENT…` | A crew member's private events, which terms call `MEMBER.EVENT`. |
| `event NAME…` | Other private events. |
| a term | One of the depot's limits. |
| `end` | It has to come last, so that a file that's cut short is refused. Only comments and blank lines may follow it. Add it to an older file that has none. |

Neighbors see a handover's name, so the file is refused if a handover's name and a crew member's have a word in common, whichever comes first. A *word* is a whole run of two or more letters, ended by a digit, a dash or either end of the name. So `ana-silva` rules out `t1-ana`, `t1ana` and `silva9`, but `al` doesn't rule out `central`. The file is also refused if a crew member's whole name stands between a handover's dashes or ends, as `101` does in `t-101`. The message gives two lines, the lower first: that of the earliest such handover, and the earliest `crew` line that it clashes with. **A name that's run together with other letters, as in `anasilva`, isn't caught.**

With 8,000 events, and eight neighbors that each have 250 handovers and a full quota, a reply takes about a second. So does a start, or up to about 20 seconds if thousands of proposals no longer fit. An offer can have a gap for every pair of handovers, so one for 2,000 of them can have 2 million lines and take 3 seconds.

## What's proved
These hold for the depot's limits as they were read, and for requests that run to their end. They assume that Stet's store keeps its rows as it says.

**Proposals** (src/state.stet, src/histories.stet)
- A proposal is `unshared` just if it names something that the caller doesn't share. Otherwise it's over `quota` just if the caller would have more than 5,000 terms, not counting those that it replaces. Otherwise it's accepted just if some schedule meets it, the depot's limits and every other standing proposal.
- A refused proposal changes nothing. Proposing and withdrawing touch only the one proposal, and leave a workable schedule workable.
- After a new proposal is made and withdrawn, every neighbor's offer is what it was before.

**Offers** (src/offers.stet)
- An offer has one window for each of the caller's handovers, in order. A pair has a gap just if its two windows don't already say the same.
- Each window and gap is exact: every minute in it is workable, and no other is.
- Any times that keep to the whole offer can be had together, and no workable schedule is excluded.

**Loops** (src/conflicts.stet)
- There's a loop to send just if the proposals can't be honored.
- Each line has one end of a range, and begins where the last one ended, all the way round. Their minutes add up to the shortfall, which is over 0, and no times meet them all.
- A `yours` line is one end of a term of the caller's proposal with that id. An `ours` line holds in every schedule that meets the depot's limits and the other neighbors' proposals.

**What a neighbor learns** (src/privacy.stet, src/histories.stet)
- The terms of an offer or a loop name only the caller's own handovers.
- Take two depots that share the same handovers with a neighbor, and hold the same proposals from it, each in the same order. If they'd leave it the same choices of times without those proposals, then its `PROPOSE`, `WITHDRAW` or `SHOW` gets the same verdict, offer or loop from both. Their crews, limits, periods and other neighbors may all differ. This says nothing of how long a reply takes, of `busy` or `down`, or of a request that crashes.

**Startup** (src/misfits.stet, src/histories.stet, src/main.stet)
- A depot's file is only accepted if the limits that were read can all hold.
- In a file that's accepted, no handover has a word in common with the member on any `crew` line, and each neighbor is a name.
- The misfits are just the proposals that don't fit with the limits and those kept before them. None of them could be kept beside the rest. Dropping them removes nothing else and leaves a workable schedule, so the next start on that file finds none.
- That check only runs on a file that was accepted, so a refused file costs no saved proposal.
- No neighbor is served until that check has run. It drops nothing but the misfits that it found, and only if it's told that it may.

**Lines and callers** (src/protocol.stet, src/terms.stet, src/talk.stet)
- An offer's or a loop's text is its header and each of its lines, in order. Each term in it reads back as the same term.
- Each request proposes, withdraws, lists and is answered in the name that the token check gave for its connection.

**Checked on every call:** a search that finds a schedule has left no event waiting. A loop that it finds is closed, is made of demands that it was given, and adds up to more than it leaves, and each of its demands has a source. The claims on verdicts, loops and misfits rest on those checks. An offer is only made if the standing proposals are workable. If a check fails, the request ends with no reply, or the server doesn't start.

**Only tested:**
- That a depot's file that's cut short is refused or gives the same depot, and that nothing after `end` is ignored.
- Reading the depot's limits and splitting its lines into words, and recording and looking up who shares what. Reading a request's line, and writing `LIST`.
- That a crew member's name that has no word, such as `101`, is caught, that no other handover's name is refused, and which lines the message gives.
- That a connection passes the saved proposals to the proved functions and sends what they return, that the store lists them in order of neighbor and id, and that the startup check gets `--drop-misfits` and carries the drop out.
- That the searches end and never panic, and how long they take (src/speed.tests).
- The token check, TLS, time limits, simultaneous callers, and that confirmed changes and drops survive a crash.

src/model.tests compares the whole server with a model that tries every schedule of a tiny depot, through crashes, new limits and drops. It also compares that depot's replies, byte for byte, with those of a twin that has no crew and no other neighbor.
