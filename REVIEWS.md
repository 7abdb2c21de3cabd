# Reviews

## 2027-01-07, at 1ec62d7
One bug, in reasons. It shows in two ways. Nothing wrong was found in offers, loops or withdrawals.

Each case starts on examples/central.depot, after North has sent `PROPOSE morning window t101 2027-03-01T09:00Z 2027-03-01T09:30Z`.

### Bug: a reason that has the reader's own handover next to a dash is erased or refused
**A saved reason is lost, with no warning.**
- Input: the desk sends `RELOAD north/morning BECAUSE Replaced by t404-t405`, and North's `DROPPED` shows that reason. Then `handover t404 north` and `handover t405 north` are put in before `end`, and the desk sends `RELOAD`.
- Right answer: North's `DROPPED` still has `dropped morning Replaced by t404-t405`. By rule 12 of NOTES.md, a reason lasts unless it comes to name something that its reader doesn't share, and both handovers are North's.
- What happened: the reload got `OK 0`, and the notice became plain `dropped morning` for good. Written as `t404/t405`, the reason is kept.

**A good reason is refused.**
- Input: `RELOAD north/morning BECAUSE t101-t202 turnaround too short`.
- Right answer: `OK 0`, and a notice with that reason. The ticket allows it, and so does README.md's list of what a reason can't name, since North shares t101 and t202.
- What happened: it got `ERR bad`, and `morning` still stood. So it went with `t202-bound line shut` and `Held for t202--try later`, though `t101/t202 turnaround too short` and `north-bound line shut` are accepted.

### For the owner to decide
These aren't counted as bugs, but each could hurt a user. The first three bear on the open questions in NOTES.md.
1. **One neighbor's ids can block reasons to another.** While East has proposals called `at`, `the` and `signal`, the ticket's own `RELOAD north/morning BECAUSE Signal failure at the border` gets `ERR bad`. The desk isn't told which word is at fault.
2. **An unrelated edit can erase a harmless reason.** Adding `crew will-jones on` erases `Line will reopen at noon`, and adding `event signal` erases `Signal failure`. `CHECK` and `RELOAD` both get a plain `OK 0`, and putting the file back doesn't restore the reason.
3. **A reason can still name what's private.** North was sent `AnaSilva ill`, `train 303` (East's t303) and `break-start moved`. The last is one of Ana's private events, spelled as in the file.
4. **A start that can't listen still changes what's saved.** With the port in use, a start with `--drop-misfits` on an edited file exited with code 1, but had dropped a misfit and erased a reason. Going back to the old file restored neither.
5. **A lone carriage return doesn't end a comment.** With `# note`, a CR and `gap t101 t202 300 *` before `end`, the file loads without that limit, though some editors show it on a line of its own.

### What was tried, on the built server
- 18,000 random steps on small depots, against a separate all-pairs model: proposals, withdrawals, checks, reloads with reasons, and kills followed by `--drop-misfits`. Every offer, loop and notice was right.
- 300 races between two neighbors and 300 between two desks, 60 kills during drops, a disk that refuses writes and then recovers, and a second server on the same data.
- Strangers, a neighbor that sends a desk's command, the years 0 and 9999, the largest gaps, a gap from an event to itself, and reasons with control bytes or 200 and 201 characters.
- The depot's file cut at every byte, doubled, missing, reached through a link, with a byte order mark and CR LF, and replaced by a named pipe. The pipe holds up reloads, but not neighbors.
- Each of the store's files cut short or removed. The server refused to start or lost nothing, except when the journal's last 100 bytes were cut after a kill. It then logged a torn line, and started without the last two proposals.
- A full quota of 5,000 proposals, all dropped by one reload, and chains of up to 4,000 handovers. The slowest reply took about 5 seconds, and that depot took 2 GB of memory.

TLS wasn't tried.
