# Crew Timing Negotiator

A TCP server that holds one crew depot's limits on rest, travel and shift length, and narrows its handover times with neighboring depots. A neighbor proposes windows and gaps for the handovers that it shares, or withdraws a proposal. It gets back the tightest windows and gaps that the depot can honor, or a loop of demands that can't all hold. It never hears of crews or of other neighbors. The operator can change the limits while the server runs, from a desk on the same port.

## Running it

    stet build
    export TOKENS=north:north-0123456789abcdef,east:east-0123456789abcdef
    export DESK_TOKENS=desk:desk-0123456789abcdef
    tmp/main --depot examples/central.depot --listen 127.0.0.1:7400

`TOKENS` has a name and a token for each neighbor, and the optional `DESK_TOKENS` for each operator. A name or a token that's in both stops the start with code 2. Make real tokens from 16 random bytes.

| Option | |
|-|-|
| `--data DIR` | Where proposals and notices are saved. It's `data` in the current folder by default. If it's missing, the server warns and starts with no proposals, so after the first start set `DATA_THERE=1` to make that an error. |
| `--cert FILE --key FILE` | Serve over TLS. Without it, tokens travel in the clear. |
| `--drop-misfits` | Drop the saved proposals that no longer fit the depot's file, and leave a notice for each. Without it, the server names them and doesn't start. |

Then connect to that port with any program that sends lines. Here `>` marks what North sends.

    > HELLO north-0123456789abcdef
    OK 0
    > PROPOSE morning window t101 2027-03-01T09:00Z 2027-03-01T09:30Z
    OK 3
    window t101 2027-03-01T09:00Z 2027-03-01T09:30Z
    window t202 2027-03-01T13:30Z 2027-03-01T16:00Z
    gap t101 t202 270 390
    > PROPOSE back window t202 * 2027-03-01T13:15Z
    IMPOSSIBLE 3 15
    yours morning window t101 2027-03-01T09:00Z *
    ours gap t101 t202 270 *
    yours back window t202 * 2027-03-01T13:15Z
    > WITHDRAW morning
    OK 3
    window t101 2027-03-01T06:45Z 2027-03-01T12:45Z
    window t202 2027-03-01T11:15Z 2027-03-01T17:15Z
    gap t101 t202 270 390

The loop says that t101 is at 09:00 or later, and the depot needs 270 minutes from then until t202, so 13:15 is 15 minutes too soon.

## Terms
Proposals, replies and the depot's file all write a limit in one of two ways.

    window EVENT EARLIEST LATEST    times in UTC, as in 2027-03-01T09:00Z
    gap FROM TO MIN MAX             the minutes from FROM to TO, which may be negative

Both ends are included, and `*` leaves one open. A name or an id is 1 to 64 lower-case letters, digits and dashes.

## The protocol
| Request | Reply |
|-|-|
| `HELLO token` | What `DROPPED` gets, which is usually `OK 0`. It has to be the first line. |
| `PROPOSE id term; term; …` | An offer, or a loop. The terms stand or fall together. If it's accepted, it replaces the caller's earlier proposal with that id. |
| `WITHDRAW id` | An offer. The id may be that of a notice. |
| `SHOW` | An offer. |
| `LIST` | `OK n`, and a line `id term; term; …` for each of the caller's standing proposals. |
| `DROPPED` | `OK n`, and a line `dropped id` or `dropped id reason` for each of the caller's notices, in order of id. |

**A notice** says that the operator dropped a proposal, and why if the desk gave a reason. It lasts until the neighbor has a proposal with that id accepted, or withdraws that id. It takes no freedom and no quota.

**An offer** is `OK n` and n terms: a window for each handover that the caller shares, and then a gap for each pair that's tighter than its two windows already make it.

**A loop** is `IMPOSSIBLE n shortfall` and n demands, which together ask for `shortfall` more minutes than they leave. Each is `yours id term` or `ours term`.

Anything else is `ERR` and a word:

| Word | Meaning |
|-|-|
| `bad` | An argument is missing or malformed, or a reason can't be used. |
| `unshared` | A term names something other than a handover that the caller shares. |
| `missing` | The caller has no proposal or notice with that id, or the desk named a proposal that isn't standing. |
| `quota` | The caller's proposals would have more than 5,000 terms. |
| `busy` | The request wasn't run. Try again later. |
| `down` | The change may or may not have been saved. It's safe to send it again, as it is after no reply. A repeated `WITHDRAW` or `RELOAD` may get `missing`. |
| `denied`, `unknown`, `long` | A bad sign-in, a command that's unknown or is the other side's, or a line over 1 MiB (1 KiB before sign-in). The connection is closed. |

**A caller that doesn't read its replies holds up only itself.** Its request lasts until the reply has been sent, and its other requests wait for that, or get `ERR busy` after 10 seconds. Each name that has a token also has an equal share of the connections that the server has room for. Beyond that, its `HELLO` gets `ERR busy`, and the connection is closed.

## The desk
An operator signs in with `HELLO`, which gets `OK 0`, and has only these commands.

| Request | Reply |
|-|-|
| `STANDING` | `OK n`, and a line `neighbor id term; term; …` for each standing proposal, in order of neighbor and then id. |
| `OFFER neighbor` | What that neighbor's `SHOW` would get, or `OK 0` if it shares nothing. |
| `RELOAD neighbor/id …` | `OK 0`, or a refusal. It reads the depot's file afresh and, in one step, drops the proposals that it names, if any, and puts the file in force. Connections stay open. |
| `CHECK neighbor/id …` | What `RELOAD` would get. It changes nothing. |

A reload that's refused neither loads nor drops anything. It gets the first of these that applies:

| Reply | Why, and the lines that follow |
|-|-|
| `ERR bad` | An argument or the reason is malformed, or there's a reason but no proposal is named. |
| `ERR missing` | A named proposal isn't standing. |
| `REFUSED 1` | A start would refuse the file, or couldn't read it. The line is the message, without the file's path. |
| `ERR bad` | The reason names something that a neighbor may not hear of (see below). |
| `UNSHARED n` | Proposals that would remain name a handover that their neighbor would no longer share. Each line is `neighbor id`. |
| `IMPOSSIBLE n shortfall` | Those that would remain can't all hold with the new limits. The lines are one loop. Each is `line N min` or `line N max` for one end of a limit in the file, `period min` or `period max`, or `from neighbor id term`. |

Here North has proposed `morning`, and the operator has since moved the end of Ana's rest, on line 10, to 09:00.

    > RELOAD
    IMPOSSIBLE 3 15
    line 10 min
    line 11 min
    from north morning window t101 * 2027-03-01T09:30Z
    > RELOAD north/morning
    OK 0

The limits in force aren't saved. **A start reads the file as it then is,** so after a reload that's refused, put the file back or settle the conflict, or a restart will be refused too.

### Reasons
`RELOAD` and `CHECK` may end with `BECAUSE` and a reason, which goes in the notice of each proposal that this reload drops.

    > RELOAD north/morning BECAUSE Signal failure at the border
    OK 0

North then reads `dropped morning Signal failure at the border`. The reason is the words after the first `BECAUSE`, with one space between them, and has to come to 1 to 200 printable ASCII characters.

**A reason can't name a crew member, or anything else that one of its readers doesn't share.** It's checked against the limits in force and against the new file, with capitals counted as lower case. It's refused if it has:
- a word of a crew member's name, or the whole name, as for a handover's name below
- the name on an `event` line, or that of a handover that the reader doesn't share
- another neighbor's name
- the id of another's standing proposal, unless the reader has one with that id too. **An id that's only letters, or only digits, is an ordinary word or number, and isn't caught.** So East's `late` or `2` blocks no reason, but its `p17` or `plan-b` does.

A whole name counts if there's no letter or digit on either side of it. So North can be told `t202 is held` or `t101-t202 swap`, but not `Ana is sick`, `t101-t303 swap` or `strong east wind`. Except for a crew member's, a name doesn't count where it's only a part of the reader's own name or handover, as `east` is if North shares `t2-east`. **The check goes by spelling,** so it doesn't catch `anasilva`, a description, or a name that's in neither file. Nor does it catch a crew member's event without the member's name, such as `break-start`.

If a later reload or start puts limits in force that keep something in a saved reason from its reader, such as a new crew member or a handover that's now only another neighbor's, the notice becomes a plain `dropped id` for good. A start has to save that, so it then fails if the disk is full.

## The depot's file
[examples/central.depot](examples/central.depot) is a whole one. Declare an event before a term names it, and reload or restart the server after an edit. `#` begins a comment. A line ends with LF or CR LF. Some editors also break a line at a lone carriage return, so the file is refused if one has anything but white space after it on its line, even in a comment or after `end`.

| Line | Meaning |
|-|-|
| `period FIRST LAST` | Every event happens between these times. It has to come first. |
| `handover NAME NEIGHBOR…` | An event that's shared with those neighbors. Each has to be a name, whatever `TOKENS` holds. One that has no token is only logged, since that's how a neighbor is locked out. |
| `crew MEMBER EVENT…` | A crew member's private events, which terms call `MEMBER.EVENT`. |
| `event NAME…` | Other private events. |
| a term | One of the depot's limits. |
| `end` | It has to come last, so that a file that's cut short is refused. Only comments and blank lines may follow it. Add it to an older file that has none. |

Neighbors see a handover's name, so the file is refused if a handover's name and a crew member's have a word in common, whichever comes first. A *word* is a whole run of two or more letters, ended by a digit, a dash or either end of the name. So `ana-silva` rules out `t1-ana`, `t1ana` and `silva9`, but `al` doesn't rule out `central`. The file is also refused if a crew member's whole name stands between a handover's dashes or ends, as `101` does in `t-101`. The message gives two lines, the lower first: that of the earliest such handover, and the earliest `crew` line that it clashes with. **A name that's run together with other letters, as in `anasilva`, isn't caught.**

With 8,000 events, and eight neighbors that each have 250 handovers and a full quota, a reply takes about a second. So does a start, or up to about 20 seconds if thousands of proposals no longer fit. (The slowest that were found take about 30: they have 16,000 to 32,000 gaps between events chosen at random, and all 40,000 proposals are misfits.) A reload takes about as long as a start at which they all fit. An offer can have a gap for every pair of handovers, so one for 2,000 of them can have 2 million lines and take 3 seconds.

## What's proved
These hold for the depot's limits as they were read, and for requests that run to their end. They assume that Stet's store keeps its rows as it says.

**Proposals** (src/state.stet, src/histories.stet)
- A proposal is `unshared` just if it names something that the caller doesn't share. Otherwise it's over `quota` just if the caller would have more than 5,000 terms, not counting those that it replaces. Otherwise it's accepted just if some schedule meets it, the depot's limits and every other standing proposal.
- A refused proposal changes nothing. Proposing and withdrawing touch only the one proposal and the notice with its id, and leave a workable schedule workable.
- After a new proposal is made and withdrawn, every neighbor's offer is what it was before.

**Offers** (src/offers.stet)
- An offer has one window for each of the caller's handovers, in order. A pair has a gap just if its two windows don't already say the same.
- Each window and gap is exact: every minute in it is workable, and no other is.
- Any times that keep to the whole offer can be had together, and no workable schedule is excluded.

**Loops** (src/conflicts.stet)
- There's a loop to send just if the proposals can't be honored.
- Each line has one end of a range, and begins where the last one ended, all the way round. Their minutes add up to the shortfall, which is over 0, and no times meet them all.
- A `yours` line is one end of a term of the caller's proposal with that id. An `ours` line holds in every schedule that meets the depot's limits and the other neighbors' proposals.

**Reloads and notices** (src/state.stet, src/objections.stet, src/histories.stet)
- Once the file has been accepted, a reload is done just if every named proposal stands, its reason (if any) passes the spelling check, and some schedule meets the new limits and the other proposals. Then the new limits are in force, just the named proposals are gone, and the schedule is workable. Otherwise nothing changes.
- A proposal is judged by the limits that are in force in the change that saves it. Only a start or a reload replaces those.
- Each drop leaves a notice in the same change. A notice ends just when its id is accepted or withdrawn, and a neighbor's list of notices has all of its own and no others.
- A reload's reason goes in the notice of each of its drops, in that same change, and in no other. A drop with no reason, as at a start, leaves a notice with none. A neighbor's list has each notice's own reason.
- A notice never gets another reason. It loses its own just if that fails the spelling check against the file of a later start or reload.
- Once a start or a reload has put limits in force, no saved reason has a word of the name of any of their crew members. A reload's own reason has none from the limits that it replaced either.
- `CHECK` changes nothing. The steps that it's meant to take reach `RELOAD`'s verdict, from the same proposals and file. That it takes those steps is only tested.
- `UNSHARED` lists just the remaining proposals that name a handover that their neighbor would no longer share. If there are none, the desk gets a loop just if the remaining proposals can't be honored.
- The desk's loop is closed, and its minutes add up to the shortfall, which is over 0. Each of its demands is the period's, or was recorded for the line that's cited, or is one end of a term of the proposal that's cited. Such a term names only that neighbor's handovers.

**What a neighbor learns** (src/privacy.stet, src/histories.stet)
- The terms of an offer or a loop name only the caller's own handovers.
- Take two depots that share the same handovers with a neighbor, and hold the same proposals from it, each in the same order, and the same notices. If they'd leave it the same choices of times without those proposals, then its `PROPOSE`, `WITHDRAW` or `SHOW` gets the same verdict, offer or loop from both. Their crews, limits, periods and other neighbors may all differ. This says nothing of how long a reply takes, of `busy` or `down`, or of a request that crashes.

**Startup** (src/misfits.stet, src/histories.stet, src/main.stet)
- A depot's file is only accepted if the limits that were read can all hold.
- In a file that's accepted, no handover has a word in common with the member on any `crew` line, and each neighbor is a name.
- In a file that's accepted, a carriage return has only white space after it on its line.
- The misfits are just the proposals that don't fit with the limits and those kept before them. None of them could be kept beside the rest. Dropping them removes nothing else and leaves a workable schedule, so the next start on that file finds none.
- Misfits are only looked for once the file has been accepted, so a refused file costs no saved proposal.
- Nobody is served until misfits have been looked for. A start drops nothing but the misfits that it found, and only if it's told that it may.

**Lines and callers** (src/protocol.stet, src/terms.stet, src/talk.stet)
- The text of an offer, or of a neighbor's loop, is its header and each of its lines, in order. Each term in it reads back as the same term.
- Each request proposes, withdraws, lists and is answered in the name that the token check gave for its connection. Only a connection whose token was found among the desk's gets the desk's commands, and only one whose token was found among the neighbors' gets theirs.

**Checked on every call:** a search that finds a schedule has left no event waiting. A loop that it finds is closed, is made of demands that it was given, and adds up to more than it leaves, and each of its demands has a source. The claims on verdicts, loops and misfits rest on those checks. An offer is only made if the standing proposals are workable. If a check fails, the request ends with no reply, or the server doesn't start.

**Only tested:**
- That a good depot's file is accepted, that one that's cut short is refused or gives the same depot, and that nothing after `end` is ignored.
- Reading the depot's limits and splitting its lines into words, and recording and looking up who shares what. Recording which end of which line makes each demand. Reading a request's line and its reason, and writing `LIST`, `DROPPED` and the desk's own replies, which includes that they name no crew member.
- That the spelling check on a reason catches events, handovers, neighbors and proposals, and lets other reasons through. **So it isn't proved that a harmless reason is accepted or kept.** src/reasons.tests compares the check with a model, on drawn names and reasons.
- That a crew member's name that has no word, such as `101`, is caught, that no other handover's name is refused, and which lines the message gives.
- That a reload reads the file afresh, the order of its refusals, and that a reply's limits and proposals are from the same moment.
- That a connection passes the saved proposals to the proved functions and sends what they return, that the store lists them in order of neighbor and id, and that a start gets `--drop-misfits`, carries the drop out and puts its limits in force.
- That the searches end and never panic, and how long they take (src/speed.tests).
- That a caller who doesn't read its replies, or opens many connections, holds up only itself (test/crowding.py).
- The token check and the check that the two lists are apart, TLS, time limits, simultaneous callers and reloads, and that confirmed changes, drops, notices and reasons survive a crash.

src/model.tests compares the whole server with a model that tries every schedule of a tiny depot, through crashes, new limits, reloads and drops. It also compares that depot's replies, byte for byte, with those of a twin that has no crew and no other neighbor.
