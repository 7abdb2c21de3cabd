# Reviews

## 2027-01-07, at 1ec62d7
One bug, in reasons. It shows in two ways. Nothing wrong was found in offers, loops or withdrawals.

Each case starts on examples/central.depot, after North has sent `PROPOSE morning window t101 2027-03-01T09:00Z 2027-03-01T09:30Z`.

### Bug: a reason that has the reader's own handover next to a dash is erased or refused
**A saved reason is lost, with no warning.**
- Input: the desk sends `RELOAD north/morning BECAUSE Replaced by t404-t405`, and North's `DROPPED` shows that reason. Then `handover t404 north` and `handover t405 north` are put in before `end`, and the desk sends `RELOAD`.
- Right answer: North's `DROPPED` still has `dropped morning Replaced by t404-t405`. By rule 12 of NOTES.md, a reason lasts unless it comes to name something that its reader doesn't share, and both handovers are North's.
- What happened: the reload got `OK 0`, and the notice became plain `dropped morning` for good. Written as `t404/t405`, the reason is kept.

**A good reason is refused.**
- Input: `RELOAD north/morning BECAUSE t101-t202 turnaround too short`.
- Right answer: `OK 0`, and a notice with that reason. The ticket allows it, and so does README.md's list of what a reason can't name, since North shares t101 and t202.
- What happened: it got `ERR bad`, and `morning` still stood. So it went with `t202-bound line shut` and `Held for t202--try later`, though `t101/t202 turnaround too short` and `north-bound line shut` are accepted.

### For the owner to decide
These aren't counted as bugs, but each could hurt a user. The first three bear on the open questions in NOTES.md.
1. **One neighbor's ids can block reasons to another.** While East has proposals called `at`, `the` and `signal`, the ticket's own `RELOAD north/morning BECAUSE Signal failure at the border` gets `ERR bad`. The desk isn't told which word is at fault.
2. **An unrelated edit can erase a harmless reason.** Adding `crew will-jones on` erases `Line will reopen at noon`, and adding `event signal` erases `Signal failure`. `CHECK` and `RELOAD` both get a plain `OK 0`, and putting the file back doesn't restore the reason.
3. **A reason can still name what's private.** North was sent `AnaSilva ill`, `train 303` (East's t303) and `break-start moved`. The last is one of Ana's private events, spelled as in the file.
4. **A start that can't listen still changes what's saved.** With the port in use, a start with `--drop-misfits` on an edited file exited with code 1, but had dropped a misfit and erased a reason. Going back to the old file restored neither.
5. **A lone carriage return doesn't end a comment.** With `# note`, a CR and `gap t101 t202 300 *` before `end`, the file loads without that limit, though some editors show it on a line of its own.

### What was tried, on the built server
- 18,000 random steps on small depots, against a separate all-pairs model: proposals, withdrawals, checks, reloads with reasons, and kills followed by `--drop-misfits`. Every offer, loop and notice was right.
- 300 races between two neighbors and 300 between two desks, 60 kills during drops, a disk that refuses writes and then recovers, and a second server on the same data.
- Strangers, a neighbor that sends a desk's command, the years 0 and 9999, the largest gaps, a gap from an event to itself, and reasons with control bytes or 200 and 201 characters.
- The depot's file cut at every byte, doubled, missing, reached through a link, with a byte order mark and CR LF, and replaced by a named pipe. The pipe holds up reloads, but not neighbors.
- Each of the store's files cut short or removed. The server refused to start or lost nothing, except when the journal's last 100 bytes were cut after a kill. It then logged a torn line, and started without the last two proposals.
- A full quota of 5,000 proposals, all dropped by one reload, and chains of up to 4,000 handovers. The slowest reply took about 5 seconds, and that depot took 2 GB of memory.

TLS wasn't tried.

## 2027-01-07, at 8da8f93
A second look at the same code, where the review above didn't look. One more bug: a start that takes many minutes. No wrong answer or lost data was found. The bug above is still open.

### Bug: with misfits, a start can take over 25 minutes on a depot of the size that README.md times
- Input: this depot, which has 7,998 events, and eight neighbors with 250 handovers each. It's `junction` from src/speed.tests, plus one event, `close`, that comes within 30 days of every crew's going off.

      period 2027-01-01T00:00Z 2028-01-01T00:00Z
      event close
      handover t0 n0
      # These seven lines are repeated for N from 1 to 1999, where M is N - 1 and K is N mod 8.
      handover tN nK
      crew dN on rest off
      gap tM dN.on 2 5
      gap dN.on dN.rest 3 5
      gap dN.rest dN.off 3 5
      gap dN.off tN 2 5
      gap dN.off close 0 43200
      end

  Each neighbor nK has 5,000 saved proposals, `PROPOSE pI window tJ 2027-06-01T00:00Z *`, where I is 0 to 4999 and J is 8 × (I mod 250) + K. (To save time, they were sent while the file had only its period and handovers.) They all fit this depot, which starts in under a second. Stop the server, put `window t1999 * 2027-06-01T00:00Z` before `end`, and start it again.
- Right answer: it names the misfits, and drops them if told to, in seconds. README.md gives "up to about 20 seconds if thousands of proposals no longer fit" for this size. With `*` in place of `43200`, the same start takes 7 seconds, and drops 39,980.
- What happened: with `--drop-misfits` and without it, the server kept a core busy for 25 minutes without listening, and was then stopped. With `400000` in place of `43200`, it took 2 minutes.
- A quicker case: save only n0's first 1,000 proposals. The start with `--drop-misfits` then takes 77 seconds, against a quarter of a second with `*`. Both drop all 1,000.

### For the owner to decide
These aren't counted as bugs, but each could hurt a user.
1. **Sending a `RELOAD` again can drop a new proposal.** README.md calls it safe to repeat a request after `down` or no reply. On examples/central.depot, the desk sent `RELOAD north/morning BECAUSE snow`, North had a new `morning` accepted for 11:00, and the desk sent its line again. That got `OK 0` and dropped the new proposal too, with the old reason. Rule 6 allows it, since the desk names only an id.
2. **A neighbor that doesn't read its replies can cut off another's request.** North and East shared a chain of 2,000 handovers, with `STET_MEMORY=1G`. North left the reply to `SHOW` unread on seven connections, which held about 48 MB each. East's `SHOW` was then reset with no reply. It worked before that, and after North hung up.

### What was tried, on the built server
- 30,000 random proposals and reloads against a separate all-pairs model, with times at the ends of the years 0 to 9999 or around 1970, the largest gaps, and handovers that two neighbors share. Every offer and loop was right, and so were the sums of the lines that the desk's loops cite.
- Data saved by the builds at e1515cd, 3e2b1a4 and f2730da, after a kill and after a clean stop. It all opened. Going back to those builds is refused, and loses nothing.
- TLS: a mismatched, cut or missing certificate, 300 stalled handshakes, a line of 1 MiB and one a byte longer, an offer of 500,500 lines, and a shutdown during that reply.
- Pipelined requests, a half-closed connection, a line cut off by a hang-up, hanging up during a long reply, and the limits of 30 seconds and 5 minutes on a real clock.
- Odd numbers, dates and separators in a request, depot files in Latin-1 or UTF-16, and malformed or repeated tokens.
- A data folder that's `.`, reached through a link, or moved or removed while in use.
- 40,000 proposals dropped by one reload with a 200-character reason, 300 reloads of a large depot without a leak, and a relay of 64,000 crews.
- Refusals whose loop goes through every handover of a chain that the file lists backward. They took 6 seconds for 2,000 handovers and 41 for 4,000, whose offer takes 5.
