# Notes

## Open questions about the spec
None.

## Rules that must always hold
1. **The schedule is always possible.** A proposal is accepted exactly when some schedule meets it, the depot's limits and every other standing proposal.
2. **A refusal changes nothing,** and comes with a loop of demands that really can't all hold.
3. **Windows and gaps are exact.** Every minute inside one is workable, and no minute outside it is.
4. **Withdrawing gives back exactly what the proposal took.** Every reply is then what it would be if that proposal had never been made.
5. **No reply names a crew member,** or anything else that a neighbor doesn't share: a private event, another neighbor, or its handovers and proposals. No handover in a reply even has a word in common with a crew member's name. The desk sees every neighbor's handovers and proposals, but no crew member or private event. A reason is refused just if it would break this rule, as README.md's check by spelling judges. If new limits would make a saved reason break it, the file loads and the notice loses its reason for good.
6. **A neighbor learns only the freedom that it's left.** Two depots that share the same handovers with it, and leave it the same choices of times before its own proposals are counted, give it the same replies, if it has the same proposals and notices at both. That includes which loop a refusal has.
7. **A proposal goes only if its neighbor withdraws or replaces it, the desk names it, or `--drop-misfits` drops it.** That option drops none that could be kept beside the rest, and none at all if the file is refused. What it leaves is workable.
8. **Every drop leaves a notice, for its neighbor alone.** The notice lasts until that neighbor has a proposal with that id accepted, or withdraws that id. It shows the reason that was given with its own drop, unless rule 5 takes that away, and never another. It takes no freedom and no quota.
9. **A crash undoes nothing that was confirmed,** whether that's a proposal, a withdrawal or a reload's drop. Nor does it separate a drop from its notice or its reason.
10. **A reload happens whole or not at all.** Each request is judged and answered wholly under the old limits or wholly under the new, so rule 1 holds even when a proposal races a reload. `CHECK`, and a reload that's refused, change nothing.
11. **No limit in the depot's file is ignored.** Wherever a good file is cut, the server either refuses it or holds every one of its limits. A file that loads has no limit hidden behind a carriage return.
12. **A neighbor that doesn't read its replies holds up only itself,** however many connections it opens.

## Other rules
These are the ones that neither SPEC.md nor README.md gives.

### Proposals, offers and loops
- A proposal never expires, even if it fixes another neighbor's handover to the minute. The server's clock plays no part. The desk can drop it, whether or not it fits.
- Other neighbors' proposals narrow a neighbor's windows, but appear only as limits of this depot. From a change in its windows, or from how long a reply takes, it may guess that someone has proposed something.
- Neither an offer nor a `CHECK` reserves anything. Another neighbor's proposal may narrow the offer at any time, and a proposal or an edit after the `CHECK` can still get the `RELOAD` refused. To fix a time, propose a window whose ends are equal.
- Each window and gap is exact by itself. Choosing a time in one may narrow the others.
- A term whose minimum is over its maximum is refused with a loop, like any other impossible demand.
- A gap's ends are within 9,999,999,999 minutes of 0, and a time is in the years 0 to 9999.
- A private event, another neighbor's handover and a name that doesn't exist all get the same `ERR unshared`.
- A refusal gives one loop, which may not be the only one or the shortest. In its lines, a negative minimum is written as a maximum the other way. An `ours` line is one end of what the caller would be offered if it had no proposals.
- In either kind of loop, a demand that the depot and a proposal both make is shown as the depot's. Of several lines of the file that make it, the desk is shown the last, and of several proposals, the first.
- The server never calls out. It's up to a caller to pass a reply's terms on to its own depot's server.

### The depot's file and the start
- No caller can read the depot's limits, and no neighbor can change them.
- When a file is refused because its limits can't all hold, the message gives the lines that conflict.
- A file with no `end` is refused for that, with no line number, even if it's empty. Only a line that's wrong by itself is reported first.
- White space in the file is a space, a tab, a form feed or a carriage return. A line that has anything else after a carriage return is refused for that, whatever else is wrong with it.
- A start tries the saved proposals in order of neighbor and then id. One is a misfit, as a whole, if it names a handover that's no longer shared, or conflicts with the limits and those kept before it.

### The desk, notices and reasons
- A neighbor in one of the desk's arguments has to be a name, or the request gets `ERR bad`. It needn't have a token.
- A notice isn't pushed to a connection that's open, and doesn't say who dropped the proposal.
- A tab in a reason separates words, as a space does. A reason that isn't UTF-8 gets `ERR bad`, though such bytes anywhere else in a line get `ERR unknown`.
- A reason is checked against other neighbors' proposal ids, and the names in `TOKENS`, only when it's given. So no neighbor can take away another's reason by its choice of an id.

### Tokens and connections
- Tokens are only read at a start. Taking a neighbor's token away leaves its proposals standing. To drop them, name them in a `RELOAD`, or stop sharing its handovers.
- A token is tried against the neighbors' list and then the desk's. For a token under 16 bytes, each miss counts toward a public address's limit on wrong guesses.
- A caller's sign-ins take turns with one another, as its requests do, and so does the reading of its lines that are over 4 KiB. All reloads take turns too, so an older reading of the file never replaces a newer one. Whatever waits 10 seconds for a turn gets `ERR busy`.
- A connection is closed after 5 idle minutes, if a line takes over 30 seconds to arrive, or if the caller reads none of a reply for a minute.
- The server has room for one connection for each 256 KiB of its memory limit, or fewer if it has too few file descriptors.
