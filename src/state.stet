// The limits in force, and the saved data: the standing proposals, and the notices of those that
// were dropped. Nothing that's worked out from them is kept, so a withdrawal leaves no trace.
part histories

import server/saved_state
import server/store
import ./depot { Depot }
import ./names { Name }
import ./negotiation { Proposal, ProposalKey }
import ./reasons { NamesInUse, Reason }
import ./terms { Term }

// The most terms that one neighbor's standing proposals may have between them.
pub const max_terms = 5_000

// It says that the proposal with its key was dropped, and why if the desk said.
data Notice { reason: Reason? }

const only_row = 0

pub type State {
  proposals: store.Table<ProposalKey, List<Term>> = store.Table(),
  notices: store.Table<ProposalKey, Notice> = store.Table(),
  // It isn't saved, since a start reads the file. It's in the store so that one change can replace
  // it and drop proposals, and so that no request sees it with another moment's proposals.
  in_force: store.Table<Int, Frozen<Depot>, store.Unsaved> = store.Table(),
}

pub State is store.Tables

pub const database = saved_state.Database<State>.new()

pub State is saved_state.Stored {
  // The rules depend on the depot's limits, which aren't saved, so State's methods keep them.
  fn rules(_before: State, _after: State, edit _tx: saved_state.Tx) {}
}

// Nothing is saved, and no limits are in force. The server gets its State from the store instead.
pub fn State.empty() -> State { State {} }

pub fn State.depot(self) -> Frozen<Depot> {
  @in_force.get(only_row) else panic("a start puts the depot's limits in force")
}

// What the notice with this key would be once the depot's limits were in force.
spec fn State.notice_under(self, depot: Depot, key: ProposalKey) -> Notice? {
  notice = try @notices.get(key)
  if notice.reason is some(reason) and reasons.gives_away(reason, key.0, depot) {
    return Notice { reason: none }
  }

  notice
}

// A notice loses its reason if that names something that this depot keeps from its neighbor.
pub fn State.put_in_force(edit self, depot: Frozen<Depot>) {
  claim identical(@depot(), depot) and identical(@proposals, old @proposals)
  claim every key: ProposalKey { @notices.get(key) == (old self).notice_under(depot, key) }

  // Whatever was saved, no neighbor is left with a word of a crew member's name to read.
  claim every key: ProposalKey {
    if @notices.get(key)?.reason is some(reason) { reasons.has_no_crew_word(reason, depot) }
  }

  @in_force.put(only_row, depot)

  // Thousands of a neighbor's notices may have the same reason, which is only checked once.
  saved = @notices.all().to_list()
  var indiscreet = Set.of(saved.map(((key, notice)) => (key.0, notice.reason)))
  indiscreet.retain(((neighbor, reason)) => {
    reason is some(given) and reasons.gives_away(given, neighbor, depot)
  })

  losing = saved.filter(((key, notice)) => indiscreet.has((key.0, notice.reason)))
  prove every key: ProposalKey {
    (any row in losing { row.0 == key }) == (@notice_under(depot, key) != @notices.get(key))
  } by {
    if @notices.get(key) is some(notice) { prove saved.has((key, notice)) }
  }

  for at, (lost, _) in losing {
    invariant every key: ProposalKey {
      @notices.get(key)
        == if any row in losing[..at] { row.0 == key } {
          Notice { reason: none }
        } else {
          (old @notices).get(key)
        }
    }

    @notices.put(lost, Notice { reason: none })
  }
}

pub spec fn State.stands(self, proposal: Proposal) -> Bool {
  @proposals.get(proposal.key()) is some(terms) and terms == proposal.terms
}

// Returns them in the order of their neighbors, and then of their ids.
pub fn State.standing(self) -> List<Proposal> {
  claim every proposal: Proposal { result.has(proposal) == @stands(proposal) }
  claim every i, first in result {
    every second in result[i + 1..] { first.key() != second.key() }
  }

  @proposals.all().to_list().map(((key, terms)) => Proposal { neighbor: key.0, id: key.1, terms })
}

pub fn State.proposals_of(self, neighbor: Str) -> List<Proposal> {
  claim every proposal: Proposal {
    result.has(proposal) == (@stands(proposal) and proposal.neighbor == neighbor)
  }

  @standing().filter(proposal => proposal.neighbor == neighbor)
}

// Returns the id and the reason of each of the neighbor's notices, in order of id.
pub fn State.notices_of(self, neighbor: Str) -> List<(Name, Reason?)> {
  claim every line: (Name, Reason?) {
    result.has(line) == (@notices.get((neighbor, line.0)) == Notice { reason: line.1 })
  }

  @notices.all().under(neighbor).to_list().map(((key, notice)) => (key.1, notice.reason))
}

// How many terms the neighbor would have if this proposal stood. The one that it replaces doesn't
// count, and nor do other neighbors'.
pub spec fn terms_with(standing: [Proposal], proposal: Proposal) -> Int {
  proposal.terms.size + standing.sum(other => {
    if other.neighbor == proposal.neighbor and other.id != proposal.id {
      other.terms.size
    } else {
      0
    }
  })
}

// The first two cases hold the proposal, and the others that it was judged with.
pub type Verdict = accepted(List<Proposal>) | impossible(List<Proposal>) | not_shared | over_quota

// An accepted proposal replaces the one that its neighbor had under that id, if any.
pub fn State.propose(edit self, proposal: Proposal) -> Verdict {
  spec limits = (old self).depot()

  // A refusal changes nothing.
  claim result is :accepted(_) or identical(self, old self)

  // The schedule stays possible, and nothing that's possible is refused as impossible.
  claim if result is :accepted(_) {
    @stands(proposal) and negotiation.can_honor(limits, @standing())
  }

  claim if result is :accepted(judged) { negotiation.can_honor(limits, judged) }
  claim if result is :impossible(judged) { not negotiation.can_honor(limits, judged) }
  claim if result is :accepted(judged) | :impossible(judged) {
    every other: Proposal {
      judged.has(other)
        == (other == proposal or ((old self).stands(other) and other.key() != proposal.key()))
    }
  }

  claim if result is :accepted(judged) | :impossible(judged) {
    judged == negotiation.put_in((old self).standing(), proposal)
  }

  claim (result is :not_shared) == not proposal.is_shared(limits)
  claim (result is :over_quota)
    == (proposal.is_shared(limits) and terms_with((old self).standing(), proposal) > 5_000)

  // Nobody else's proposal is touched, and nor are this neighbor's others.
  claim every other: ProposalKey {
    other == proposal.key() or @proposals.get(other) == (old @proposals).get(other)
  }

  // Accepting it ends the notice with its key. No other notice comes, goes or changes.
  claim every key: ProposalKey {
    @notices.get(key)
      == if result is :accepted(_) and key == proposal.key() {
        none
      } else {
        (old @notices).get(key)
      }
  }

  claim identical(@in_force, old @in_force)

  depot = @depot()
  if proposal.demands(depot) is none { return :not_shared }

  key = proposal.key()
  proposals = @standing().filter(other => other.key() != key) + [proposal]
  own = proposals.filter(other => other.neighbor == proposal.neighbor)
  if own.sum(other => other.terms.size) > max_terms { return :over_quota }
  if not negotiation.is_workable(depot, proposals) { return :impossible(proposals) }

  @proposals.put(key, proposal.terms)
  @notices.remove(key)
  proof negotiation.fewer_can_be_honored(depot, proposals, @standing())
  :accepted(proposals)
}

// Returns the proposals that still stand, or none if that key has no proposal and no notice.
pub fn State.withdraw(edit self, key: ProposalKey) -> List<Proposal>? {
  claim (result is not none) == ((old @proposals).has(key) or (old @notices).has(key))

  // The proposal or the notice with that key is gone, and no other comes, goes or changes.
  claim not @proposals.has(key) and not @notices.has(key)
  claim every other: ProposalKey {
    if other != key {
      @proposals.get(other) == (old @proposals).get(other)
        and @notices.get(other) == (old @notices).get(other)
    }
  }

  claim if result is some(left) { left == @standing() }
  claim if result is some(left) {
    every other: Proposal {
      left.has(other) == ((old self).stands(other) and other.key() != key)
    }
  }

  claim identical(@in_force, old @in_force)

  if not @proposals.has(key) and not @notices.has(key) { return none }
  @proposals.remove(key)
  @notices.remove(key)
  @standing()
}

pub fn State.drop(edit self, proposals: [Proposal], reason: Reason?) {
  claim every key: ProposalKey {
    @proposals.get(key)
      == if any dropped in proposals { key == dropped.key() } {
        none
      } else {
        (old @proposals).get(key)
      }
  }

  // Each leaves a notice with this reason, and no other notice comes, goes or changes.
  claim every key: ProposalKey {
    @notices.get(key)
      == if any dropped in proposals { key == dropped.key() } {
        Notice { reason }
      } else {
        (old @notices).get(key)
      }
  }

  for proposal in proposals {
    @proposals.remove(proposal.key())
    @notices.put(proposal.key(), Notice { reason })
  }
}

pub fn State.has_all(self, named: Set<ProposalKey>) -> Bool {
  claim result == every key in named { @proposals.has(key) }

  named.all(key => @proposals.has(key))
}

spec fn State.would_leave(self, named: Set<ProposalKey>, left: [Proposal]) -> Bool {
  every proposal: Proposal {
    left.has(proposal) == (@stands(proposal) and not named.has(proposal.key()))
  }
}

// Returns the standing proposals that aren't named, or none if one that's named isn't standing.
pub fn State.left_without(self, named: Set<ProposalKey>) -> List<Proposal>? {
  claim (result is not none) == every key in named { @proposals.has(key) }
  claim if result is some(left) { @would_leave(named, left) }

  if not @has_all(named) { return none }
  @standing().filter(proposal => not named.has(proposal.key()))
}

// Whether the reason would tell a named proposal's neighbor of something that it doesn't share,
// either now or once `next` is in force. `callers` are the neighbors that have tokens.
pub fn State.is_indiscreet(
  self,
  next: Depot,
  named: Set<ProposalKey>,
  reason: Reason?,
  callers: [Text],
) -> Bool {
  claim if not result and reason is some(given) {
    every key in named {
      not reasons.gives_away_former(given, key.0, @depot(), next)
        and not reasons.gives_away(given, key.0, next)
    }
  }

  given = reason else return false
  depot = @depot()
  in_use = NamesInUse { callers, proposals: @proposals.all().keys() }
  readers = Set.of(named.map(key => key.0))
  readers.any(reader => reasons.is_indiscreet(given, reader, depot, next, in_use))
}

// `unworkable` holds the proposals that would have been left.
pub type Reload = done | missing | indiscreet | unworkable(List<Proposal>)

// Drops the named proposals and puts the depot in force, unless it can't honor the rest or the
// reason can't be given.
pub fn State.reload(
  edit self,
  depot: Frozen<Depot>,
  named: Set<ProposalKey>,
  reason: Reason?,
  callers: [Text],
) -> Reload {
  // It happens whole or not at all.
  claim result is :done or identical(self, old self)
  claim if result is :done {
    identical(@depot(), depot) and every key: ProposalKey {
      @proposals.get(key) == if named.has(key) { none } else { (old @proposals).get(key) }
    }
  }

  // Each drop leaves a notice with this reason. No other notice comes or goes, or gets the reason.
  claim if result is :done {
    every key: ProposalKey {
      @notices.get(key)
        == if named.has(key) { Notice { reason } } else { (old self).notice_under(depot, key) }
    }
  }

  // No new notice has a word of a crew member's name, even of one that this reload takes away.
  claim every key in named {
    if result is :done and @notices.get(key)?.reason is some(given) {
      reasons.has_no_crew_word(given, (old self).depot()) and reasons.has_no_crew_word(given, depot)
    }
  }

  // The schedule stays possible, and nothing that's possible is refused as unworkable.
  claim if result is :done { negotiation.can_honor(@depot(), @standing()) }
  claim if result is :unworkable(left) {
    (old self).would_leave(named, left) and not negotiation.can_honor(depot, left)
  }

  claim (result is :missing) == any key in named { not (old @proposals).has(key) }
  claim (result is :indiscreet)
    == (result is not :missing and (old self).is_indiscreet(depot, named, reason, callers))
  claim if reason is none { result is not :indiscreet }

  left = @left_without(named) else return :missing
  if @is_indiscreet(depot, named, reason, callers) { return :indiscreet }
  if not negotiation.is_workable(depot, left) { return :unworkable(left) }

  dropped = @standing().filter(proposal => named.has(proposal.key()))
  prove every key: ProposalKey {
    named.has(key) == any proposal in dropped { key == proposal.key() }
  } by {
    if named.has(key) and @proposals.get(key) is some(terms) {
      prove dropped.has(Proposal { neighbor: key.0, id: key.1, terms })
    }
  }

  @drop(dropped, reason)
  @put_in_force(depot)
  proof negotiation.fewer_can_be_honored(depot, left, @standing())
  :done
}
