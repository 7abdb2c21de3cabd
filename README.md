# Crew Timing Negotiator

Train crews hand over to one another at the borders between depots, and each depot has its own limits on rest, travel and shift length. This TCP server holds one depot's limits, and settles its handover times with the neighboring depots.

A neighbor connects and makes a *proposal* for the handovers that it shares, such as "t101 is between 09:00 and 09:30". If the depot can honor that, the proposal stands, and the reply is an *offer* of the times that are still open. If it can't, nothing changes, and the reply is a *loop* of demands that can't all hold. A neighbor can withdraw a proposal at any time, and it never hears of crews or of other neighbors.

The depot's operator writes the limits in a file. From the *desk*, which uses the same port, the operator can reload that file and drop proposals while the server runs. Each drop leaves a *notice* for its neighbor.

## Try it
Build the server and start it on the example depot. Each caller has a name and a secret token.

    stet build
    export TOKENS=north:north-0123456789abcdef,east:east-0123456789abcdef
    export DESK_TOKENS=desk:desk-0123456789abcdef
    tmp/main --depot examples/central.depot --listen 127.0.0.1:7400

In a second terminal, sign in as North and make two proposals. Any program that sends lines over TCP will do, and examples/send.py is a small one.

    python3 examples/send.py 7400 <<END
    HELLO north-0123456789abcdef
    PROPOSE morning window t101 2027-03-01T09:00Z 2027-03-01T09:30Z
    PROPOSE back window t202 * 2027-03-01T13:15Z
    WITHDRAW morning
    END

It prints four replies, each of which begins with `OK` or `IMPOSSIBLE`.

    OK 0
    OK 3
    window t101 2027-03-01T09:00Z 2027-03-01T09:30Z
    window t202 2027-03-01T13:30Z 2027-03-01T16:00Z
    gap t101 t202 270 390
    IMPOSSIBLE 3 15
    yours morning window t101 2027-03-01T09:00Z *
    ours gap t101 t202 270 *
    yours back window t202 * 2027-03-01T13:15Z
    OK 3
    window t101 2027-03-01T06:45Z 2027-03-01T12:45Z
    window t202 2027-03-01T11:15Z 2027-03-01T17:15Z
    gap t101 t202 270 390

1. North is signed in, and has no notices.
2. `morning` is accepted. The offer gives a window for each of North's handovers, and says that t202 comes 270 to 390 minutes after t101.
3. `back` is refused. North wants t101 at 09:00 or later, and the depot needs 270 minutes from then until t202, so 13:15 is 15 minutes too soon. A `*` leaves one end open.
4. `morning` is withdrawn, and the windows widen again.

Stop the server with Ctrl-C. It keeps the proposals in the folder `data`.

## What is proved, and what is only tested
`stet prove` checks the proofs, which cover every input. `stet test --scripts` runs the tests.

### Proved
The proofs are about the depot's limits as they were read, and about requests that run to their end. They assume that Stet's store keeps its rows as it says.

- **A proposal is accepted exactly when it can be honored,** together with the depot's limits and every other standing proposal. It's first checked for names that the caller doesn't share, and then against the quota. A refusal changes nothing. Proposing or withdrawing touches only that proposal and its notice, and leaves a workable schedule workable.
- **Withdrawing gives the freedom back.** After a new proposal is made and withdrawn, every neighbor's offer is what it was before.
- **An offer is exact.** Every minute in a window or a gap is workable, and no other minute is. Any times that keep to the whole offer can be had together.
- **A loop is true.** There is one exactly when the proposals can't be honored, and its demands join up and add up to the shortfall. A `yours` line comes from the proposal that it names. An `ours` line follows from the depot's limits and the other neighbors' proposals. In the desk's loop, each demand comes from the period, or from the proposal that it cites, or was recorded for the line that it cites.
- **A neighbor learns only the freedom that it's left.** Offers and loops name only its own handovers. Suppose that two depots share the same handovers with it and hold the same proposals from it, each in the same order, and the same notices. If they would leave it the same choices without those proposals, they answer its `PROPOSE`, `WITHDRAW` and `SHOW` alike. This says nothing of how long a reply takes, of `busy` or `down`, or of a request that crashes.
- **A reload happens whole or not at all.** Once its file is accepted, it goes through exactly when the named proposals stand, its reason passes the check by spelling, and the other proposals can be honored. It drops only the named ones. `UNSHARED` lists exactly the others that name a handover that their neighbor would no longer share. `CHECK` changes nothing. Only a start or a reload replaces the limits that proposals are judged by.
- **Every drop leaves a notice,** with that drop's own reason, in its neighbor's list alone. The notice ends exactly when its id is accepted or withdrawn. It loses its reason only if that fails the check by spelling against a later file. No saved reason has a word from the name of a crew member in the limits in force, or in those that its own reload replaced.
- **A start drops only misfits,** which are the saved proposals that don't fit with the limits and those kept before them. It does so only if it's told to and its file was accepted, and it serves nobody until it has looked for them. No misfit could have been kept beside the rest, and the rest are workable.
- **A file that's accepted is sound.** The limits that were read can all hold, each neighbor is a well-formed name, no handover has a word in common with a crew member's name, and no text hides behind a carriage return.
- **Callers are kept apart.** Each request is handled in the name that the token check gave, and neither the desk nor a neighbor gets the other's commands.
- **The text of an offer or of a neighbor's loop** has each of its lines in order, and each term in it reads back as the same term.

### Checked on every call
The proofs about verdicts, loops and misfits rest on checks that the server makes of its own searches. It checks that a search for a schedule has left no event waiting. It checks that a loop is closed, asks for too much, and is made of demands that were given and have a source. It makes an offer only if the standing proposals are workable. If a check fails, the request ends with no reply, or the server doesn't start.

### Only tested
- **The rest of reading the depot's file is only tested.** That covers its words, its limits, who shares what, and which end of which line makes each demand. It also covers accepting a good file, handling one that's cut short or has text after `end`, catching a crew member's name that has no word, such as `101`, refusing no other handover's name, and the lines that a message gives.
- **So is most of the check by spelling.** It isn't proved to catch events, handovers, neighbors and proposals, or to let a harmless reason through and keep it. src/reasons.tests compares it with a model.
- **So is the rest of the protocol.** That covers reading a request, and writing `LIST`, `DROPPED` and the desk's own replies, including that they name no crew member.
- **So is the code around the proved functions.** Tests show that a connection passes them the saved proposals, in order and from the same moment as the limits, and sends what they return. They show that a reload reads the file afresh and gives its refusals in order, and that `CHECK` takes the steps that are proved to reach `RELOAD`'s verdict. They show that a start obeys `--drop-misfits` and puts its limits in force.
- **So are speed and fairness.** src/speed.tests shows that the searches end, without a panic and in good time. test/crowding.py and test/shares.py show that a caller who leaves replies unread, or opens many connections, holds up only itself.
- **So are the token checks, TLS, time limits, races and crashes,** including that confirmed changes, drops, notices and reasons survive a crash.

src/model.tests also compares the whole server with a model that tries every schedule of a tiny depot, through crashes, new limits, reloads and drops. It compares that depot's replies, byte for byte, with those of a twin that has no crew and no other neighbor.

# Reference
[NOTES.md](NOTES.md) has the rules that must always hold, and the finer points that this page leaves out. [AGENTS.md](AGENTS.md) says where to find things in the code.

## Starting the server
`TOKENS` has a name and a token for each neighbor. `DESK_TOKENS` is optional, and has them for each operator. A name or a token that's in both stops the start with code 2. Make real tokens from 16 random bytes.

| Option | Meaning |
|-|-|
| `--depot FILE` | The server reads the depot's limits from this file. |
| `--listen HOST:PORT` | Neighbors and the desk connect here. |
| `--data DIR` | Proposals and notices are saved here, or in `data` by default. If the folder is missing, the server warns and starts with no proposals. After the first start, set `DATA_THERE=1` to make that an error. |
| `--cert FILE --key FILE` | The server uses TLS. Without these, tokens travel in the clear. |
| `--drop-misfits` | The saved proposals that no longer fit the file are dropped, and each leaves a notice. Without this, the server names them and doesn't start. |

The exit code is 2 for a bad setting or file, 3 if the data is in use, 4 if it's damaged, and 1 for any other failure.

**A start that can't listen may still have changed what's saved.** By then it has already dropped the misfits, if it was told to, and taken reasons off notices (see [Reasons](#reasons)). Putting the old file back restores neither.

## Terms
Proposals, replies and the depot's file all write a limit as a *term*, in one of two ways.

    window EVENT EARLIEST LATEST    times in UTC, as in 2027-03-01T09:00Z
    gap FROM TO MIN MAX             the minutes from FROM to TO, which may be negative

Both ends are included, and `*` leaves one open. A name or an id is 1 to 64 lower-case letters, digits and dashes.

## A neighbor's commands
| Request | Reply |
|-|-|
| `HELLO token` | This has to be the first line. It gets what `DROPPED` would, which is usually `OK 0`. |
| `PROPOSE id term; term; …` | It gets an offer or a loop. The terms stand or fall together. If it's accepted, it replaces the caller's earlier proposal with that id. |
| `WITHDRAW id` | It gets an offer. The id may be that of a notice. |
| `SHOW` | It gets an offer. |
| `LIST` | It gets `OK n`, and a line `id term; term; …` for each of the caller's standing proposals, in order of id. |
| `DROPPED` | It gets `OK n`, and a line `dropped id` or `dropped id reason` for each of the caller's notices, in order of id. |

**An offer** is `OK n` and n terms. There's a window for each handover that the caller shares, and then a gap for each pair that's tighter than its two windows already make it.

**A loop** is `IMPOSSIBLE n shortfall` and n demands, which together ask for `shortfall` more minutes than they leave. Each is `yours id term` or `ours term`, and has just one end of a range.

**A notice** says that the operator dropped a proposal, and why if the desk gave a reason. It lasts until the neighbor has a proposal with that id accepted, or withdraws that id. It takes no freedom and no quota.

## Errors
Any other reply to a neighbor is `ERR` and one of these words. The desk can get them too.

| Word | Meaning |
|-|-|
| `bad` | An argument is missing or malformed, or a reason can't be used. |
| `unshared` | A term names something other than a handover that the caller shares. |
| `missing` | The caller has no proposal or notice with that id, or the desk named a proposal that isn't standing. |
| `quota` | The caller's proposals would have more than 5,000 terms, not counting those that this one replaces. |
| `busy` | The request wasn't run. Try again later. |
| `down` | The change may or may not have been saved. |
| `denied` | The sign-in was refused, and the connection is closed. |
| `unknown` | The command is unknown or is the other side's, and the connection is closed. |
| `long` | The line is over 1 MiB, or 1 KiB before sign-in, and the connection is closed. |

After `ERR down` or no reply, a neighbor can safely send its request again, though a repeated `WITHDRAW` may get `missing`. So may a repeated `RELOAD`. **But a repeated `RELOAD north/morning` drops a `morning` that North has made again since.** The desk can look at `STANDING` first.

A caller that doesn't read its replies holds up only itself. Its request lasts until the reply has been sent, and its other requests wait for that, or get `ERR busy` after 10 seconds. Each name that has a token also has an equal share of the connections that the server has room for. Beyond that share, its `HELLO` gets `ERR busy`, and the connection is closed.

## The desk's commands
An operator signs in with `HELLO`, which gets `OK 0`, and then has only these commands.

| Request | Reply |
|-|-|
| `STANDING` | It gets `OK n`, and a line `neighbor id term; term; …` for each standing proposal, in order of neighbor and then id. |
| `OFFER neighbor` | It gets what that neighbor's `SHOW` would, or `OK 0` if the neighbor shares nothing. |
| `RELOAD neighbor/id …` | It gets `OK 0` or a refusal. The server reads the depot's file afresh. In one step, it then drops the named proposals, if any, and puts the file in force. Connections stay open. |
| `CHECK neighbor/id …` | It gets what `RELOAD` would, and changes nothing. |

A reload that's refused neither loads nor drops anything. It gets the first of these replies that applies.

| Reply | Why, and the lines that follow |
|-|-|
| `ERR bad` | An argument or the reason is malformed, or there's a reason but no proposal is named. |
| `ERR missing` | A named proposal isn't standing. |
| `REFUSED 1` | A start would refuse the file, or couldn't read it. The line is the message, without the file's path. |
| `ERR bad` | The reason names something that a neighbor may not hear of. |
| `UNSHARED n` | Proposals that would remain name a handover that their neighbor would no longer share. Each line is `neighbor id`. |
| `IMPOSSIBLE n shortfall` | Those that would remain can't all hold with the new limits. The lines are one loop. Each is `line N min` or `line N max` for one end of a limit in the file, `period min` or `period max`, or `from neighbor id term`. |

Suppose that North's `morning` stands, and that the operator has since moved the end of Ana's rest, on line 10, to 09:00. Here `>` marks what the desk sends.

    > RELOAD
    IMPOSSIBLE 3 15
    line 10 min
    line 11 min
    from north morning window t101 * 2027-03-01T09:30Z
    > RELOAD north/morning BECAUSE Signal failure at the border
    OK 0

North then reads `dropped morning Signal failure at the border`.

The limits in force aren't saved, so **a start reads the file as it then is.** After a reload that's refused, put the file back or settle the conflict, or a restart will be refused too.

### Reasons
`RELOAD` and `CHECK` may end with `BECAUSE` and a reason, which goes in the notice of each proposal that the reload drops. The reason is the words after the first `BECAUSE`, with one space between them. It has to come to 1 to 200 printable ASCII characters.

A reason can't name a crew member, or anything else that one of its readers doesn't share. It's checked against the limits in force and against the new file, with capitals counted as lower case. It's refused if it has any of these:
- a crew member's name, or a word of it, by the rule for a handover's name below
- the name on an `event` line, or that of a handover that the reader doesn't share
- another neighbor's name
- the id of another neighbor's standing proposal, unless the reader has one with that id too

A whole name counts if there's no letter or digit on either side of it. So North can be told `t202 is held` or `t101-t202 swap`, but not `Ana is sick`, `t101-t303 swap` or `strong east wind`. Except for a crew member's, a name doesn't count where it's only a part of the reader's own name or handover, as `east` is if North shares `t2-east`.

**The check goes by spelling, so it misses some things.** It doesn't catch `anasilva`, a description, or a name that's in neither file. It doesn't catch a crew member's event without the member's name, such as `break-start`. It takes an id that's only letters, or only digits, for an ordinary word or number. So East's `late` or `2` blocks no reason, but its `p17` or `plan-b` does.

Later limits may keep something in a saved reason from its reader, such as a new crew member, or a handover that's now only another neighbor's. When a reload or a start puts them in force, the notice becomes a plain `dropped id` for good. A start has to save that, so it then fails if the disk is full.

## The depot's file
[examples/central.depot](examples/central.depot) is a whole one. Declare an event before a term names it, and reload or restart the server after an edit. `#` begins a comment.

| Line | Meaning |
|-|-|
| `period FIRST LAST` | Every event happens between these times. This line has to come first. |
| `handover NAME NEIGHBOR…` | This event is shared with those neighbors. Each has to be a name, whatever `TOKENS` holds. One that has no token is only logged, since that's how a neighbor is locked out. |
| `crew MEMBER EVENT…` | These are a crew member's private events, which terms call `MEMBER.EVENT`. |
| `event NAME…` | These are other private events. |
| a term | This is one of the depot's limits. |
| `end` | This has to come last, so that a file that's cut short is refused. Only comments and blank lines may follow it. Add it to an older file that has none. |

A line ends with LF or CR LF. Some editors also break a line at a lone carriage return. So the file is refused if one has anything but white space after it on its line, even in a comment or after `end`.

Neighbors see a handover's name, so the file is refused if that has a word in common with a crew member's name, whichever is declared first. A *word* is a whole run of two or more letters, ended by a digit, a dash or either end of the name. So `ana-silva` rules out `t1-ana`, `t1ana` and `silva9`, but `al` doesn't rule out `central`. The file is also refused if a crew member's whole name stands between a handover's dashes or ends, as `101` does in `t-101`. **A name that's run together with other letters, as in `anasilva`, isn't caught.**

The message for such a clash gives two lines, the lower first. They are that of the earliest such handover, and the earliest `crew` line that it clashes with.

## Speed
These times are for a depot with 8,000 events, and eight neighbors that each have 250 handovers and a full quota.
- A reply takes about a second. So does a start at which every proposal fits, and so does a reload.
- A start takes up to about 20 seconds if thousands of proposals no longer fit.
- The slowest starts that were found take about 30 seconds. They have 16,000 to 32,000 gaps between events chosen at random, and all 40,000 proposals are misfits.

An offer can have a gap for every pair of handovers, so one for 2,000 handovers can have 2 million lines and take 3 seconds.
