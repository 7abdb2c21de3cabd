# Notes

## Open questions about the spec
- **Who sets the depot's own limits?** The spec doesn't say. Here the operator writes them in a file, which is read at startup. No caller can read or change them.
- **What if the depot's limits change, and an accepted proposal no longer fits?** The server refuses to start and names the proposal, since the depot has promised it. The operator can choose to drop it. The neighbor isn't told, and finds out by asking.
- **Does the server call its neighbors?** The spec has only calls that come in, so it never calls out. A reply's lines are written as a proposal's terms are, so that a caller can pass them on to its own depot's server.
- **May one neighbor learn of another's proposals?** Here it may not. They narrow its windows, but appear only as limits of this depot.

## Rules that must always hold
1. **The schedule is always possible.** A proposal is accepted exactly when some schedule meets it, the depot's limits and every other standing proposal.
2. **A refusal changes nothing,** and comes with a loop of demands that really can't all hold.
3. **Windows and gaps are exact.** Every minute inside one is workable, and no minute outside it is.
4. **Withdrawing gives back exactly what the proposal took.** Every reply is then what it would be if that proposal had never been made.
5. **No reply names a crew member,** or anything else that the caller doesn't share: a private event, another neighbor, or its handovers and proposals.
6. **Only I can change my proposals,** and once a proposal or a withdrawal is confirmed, a crash doesn't undo it.

## Other rules
