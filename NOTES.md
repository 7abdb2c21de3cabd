# Notes

## Open questions about the spec
None.

## Rules that must always hold
1. **The schedule is always possible.** A proposal is accepted exactly when some schedule meets it, the depot's limits and every other standing proposal.
2. **A refusal changes nothing,** and comes with a loop of demands that really can't all hold.
3. **Windows and gaps are exact.** Every minute inside one is workable, and no minute outside it is.
4. **Withdrawing gives back exactly what the proposal took.** Every reply is then what it would be if that proposal had never been made.
5. **No reply names a crew member,** or anything else that the caller doesn't share: a private event, another neighbor, or its handovers and proposals. So no reply has a handover that has a word in common with a crew member's name. The desk sees every neighbor's handovers and proposals, but no crew member or private event either.
6. **A proposal goes only if its neighbor withdraws or replaces it, the desk names it, or `--drop-misfits` drops it.** Once a proposal, a withdrawal or a reload's drop is confirmed, a crash doesn't undo it.
7. **A neighbor learns only the freedom that it's left.** Two depots that share the same handovers with it, and leave it the same choices of times before its own proposals are counted, give it the same replies, if it has the same proposals and notices at both. That includes which loop a refusal has.
8. **A restart breaks no promise unasked.** At a start, only `--drop-misfits` drops a proposal, it drops none that could be kept beside the rest, and what's left is workable. A file that's refused costs no saved proposal, even with that option.
9. **No limit in the depot's file is ignored.** Wherever a good file is cut, the server either refuses it or holds every one of its limits. A file that loads has no limit hidden behind a carriage return.
10. **A reload happens whole or not at all.** Each request is judged and answered wholly under the old limits or wholly under the new, so the schedule stays possible even when a proposal races a reload. `CHECK`, and a reload that's refused, change nothing.
11. **Every drop leaves a notice, for its neighbor alone, and no crash separates them.** The notice lasts until that neighbor has a proposal with that id accepted, or withdraws that id. It takes no freedom and no quota.
12. **A notice never shows any reason but the one that was given with its own drop, and no crash separates a drop from its reason.** The reason lasts as long as the notice, unless new limits would make it break rule 5. Then the file loads, and the notice loses its reason for good.
13. **A reason that names nothing kept from its reader is accepted and kept.** Any other is refused, so no reason ever names a crew member. Another neighbor's id that's only letters, or only digits, doesn't name its proposal.
14. **A neighbor that doesn't read its replies holds up only itself,** however many connections it opens.

## Other rules
- The operator writes the depot's limits, in a file that's read at startup and at each `CHECK` or `RELOAD`. No caller can read them, and no neighbor can change them.
- The server never calls out. A reply's lines are written as a proposal's terms are, so that a caller can pass them on to its own depot's server.
- No neighbor is shown another's proposals. They narrow its windows, but appear only as limits of this depot. Reply times aren't disguised, so from those, or from a change in its windows, it may guess that someone has proposed something.
- An offer reserves nothing, and another neighbor's proposal may narrow it at any time. To fix a time, propose a window whose ends are equal.
- Each window and gap is exact by itself. Choosing a time in one may narrow the others.
- A proposal stands until it's withdrawn or replaced. It never expires, even if it fixes another neighbor's handover to the minute, and the server's clock plays no part. The desk can drop it, whether or not it fits.
- A term whose minimum is over its maximum is refused with a loop, like any other impossible demand.
- A refusal gives one loop, which may not be the only one or the shortest. Each line has one end of a range, and a negative minimum is written as a maximum the other way. A demand that both sides make is shown as `ours`, and an `ours` line is one end of what the caller would be offered if it had no proposals.
- A private event, another neighbor's handover and a name that doesn't exist all get the same `ERR unshared`.
- The depot's file is refused if its limits can't all hold, with the lines that conflict.
- A file with no `end` is refused for that, with no line number, even if it's empty. Only a line that's wrong by itself is reported first.
- White space in the depot's file is a space, a tab, a form feed or a carriage return. A line that has anything else after a carriage return is refused for that, whatever else is wrong with it.
- At startup, saved proposals are tried in order of neighbor and then id. One is a misfit, as a whole, if it names a handover that's no longer shared, or conflicts with the limits and those kept before it.
- A misfit stops the start, and is named, unless the operator has it dropped.
- Taking a neighbor's token away leaves its proposals standing. To drop them, name them in a `RELOAD`, or stop sharing its handovers. Tokens are only read at startup.
- A neighbor, or a name at the desk, has one request in progress at a time, over all of its connections, until the reply has been sent. Its sign-ins take turns with one another too, and so does the reading of its lines that are over 4 KiB. Reloads also take turns, so an older reading of the file never replaces a newer one. A request that waits 10 seconds for a turn gets `ERR busy`.
- A notice isn't pushed to a connection that's open. It doesn't say who dropped the proposal, and says why only if the desk gave a reason.
- A tab in a reason separates words, as a space does. A reason that isn't UTF-8 gets `ERR bad`, though such bytes anywhere else in a line get `ERR unknown`.
- A reason is checked against other neighbors' proposal ids, and the names in `TOKENS`, only when it's given. So no neighbor can take away another's reason by its choice of an id.
- A neighbor in one of the desk's arguments has to be a name, or the request gets `ERR bad`. It needn't have a token.
- In the desk's loop, a demand that the depot and a proposal both make is shown as the depot's. Of several lines that make it, the last is shown, and of several proposals, the first.
- A `CHECK` reserves nothing, so a proposal or an edit that comes after it can still get the `RELOAD` refused.
- A token is tried against the neighbors' list and then the desk's. For a token under 16 bytes, each miss counts toward a public address's limit on wrong guesses.
- A connection is closed after 5 idle minutes, if a line takes over 30 seconds to arrive, or if the caller reads none of a reply for a minute.
- The server has room for one connection for each 256 KiB of its memory limit, or fewer if it has too few file descriptors.
- A gap's ends are within 9,999,999,999 minutes of 0, and a time is in the years 0 to 9999.
