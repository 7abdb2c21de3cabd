// The desk's reason for a drop, and whether a neighbor may be told it. A reason is free text that
// goes into a reply, and no reply may name a crew member or anything that its reader doesn't share.
// The whole check is here. It goes by spelling, and counts capitals as lower case.
//
// A reason is checked in full when it's given, by `is_indiscreet`. Once it's saved, it's checked
// again by `gives_away`, against each depot that's put in force.
import ./depot { Depot }
import ./names
import ./negotiation { ProposalKey }

pub type Reason = Text where 1 <= it.size <= 200 and it.bytes.all(c => c is ' '..='~')

// The names that aren't in a depot's file: the neighbors with tokens, and the standing proposals.
pub data NamesInUse { callers: List<Text>, proposals: List<ProposalKey> }

// Whether a reload from `former` to `next` has to refuse this reason for one of its readers. The
// desk writes it as the depot changes, so it may be about either, and is checked against both.
pub fn is_indiscreet(
  reason: Reason,
  reader: Str,
  former: Depot,
  next: Depot,
  in_use: NamesInUse,
) -> Bool {
  claim result
    or not (gives_away_former(reason, reader, former, next) or gives_away(reason, reader, next))

  mentioned = Set.of(unshared_by_both(reason, reader, former, next))
  gives_away_former(reason, reader, former, next)
    or gives_away(reason, reader, next)
    or in_use.callers.any(caller => mentioned.has(caller.lower_ascii()))
    or has_anothers_id(mentioned, reader, in_use.proposals)
}

// Whether the reason names a crew member of the depot, or one of its events or neighbors that the
// reader doesn't share.
pub fn gives_away(reason: Reason, reader: Str, depot: Depot) -> Bool {
  claim result or has_no_crew_word(reason, depot)

  mentioned = unshared_names(reason, reader, name => depot.shares(reader, name))
  names_crew(reason, depot) or mentioned.any(name => is_in_file(name, depot))
}

// It's the same for a depot that's being replaced. What that kept private stays private, except for
// a handover that the next one shares with the reader. There's no such exception the other way: a
// handover that the reader is losing to another neighbor can't be named.
pub fn gives_away_former(reason: Reason, reader: Str, former: Depot, next: Depot) -> Bool {
  claim result or has_no_crew_word(reason, former)

  mentioned = unshared_by_both(reason, reader, former, next)
  names_crew(reason, former) or mentioned.any(name => is_in_file(name, former))
}

pub spec fn has_no_crew_word(reason: Reason, depot: Depot) -> Bool {
  every word: Text {
    if names.has_word(reason.lower_ascii(), word) { not depot.crew_words.has(word) }
  }
}

fn names_crew(reason: Reason, depot: Depot) -> Bool {
  claim result or has_no_crew_word(reason, depot)

  names.words_and_spans(reason.lower_ascii()).any(piece => depot.crew_words.has(piece))
}

// Returns whatever in the reason could be a name, apart from the reader's own, those of its
// handovers, and what only stands there as a part of one of those.
fn unshared_names(reason: Reason, reader: Str, is_shared: fn(Str) -> Bool) -> List<Text> {
  names.spans_outside(reason.lower_ascii(), name => name == reader or is_shared(name))
}

fn unshared_by_both(reason: Reason, reader: Str, former: Depot, next: Depot) -> List<Text> {
  unshared_names(reason, reader, name => former.shares(reader, name) or next.shares(reader, name))
}

// Whether the depot has an event, a handover or a neighbor with this name.
fn is_in_file(name: Str, depot: Depot) -> Bool {
  depot.event_names.has(name) or depot.handovers.has(name)
}

// An id doesn't count if the reader has a proposal with that id too.
fn has_anothers_id(mentioned: Set<Text>, reader: Str, proposals: [ProposalKey]) -> Bool {
  cited = Set.of(proposals.filter(((_, id)) => mentioned.has(id) and not is_ordinary(id)))
  cited.any(((_, id)) => not cited.has((reader, id)))
}

// An id like this is an ordinary word or number in a reason, and doesn't name its proposal.
fn is_ordinary(id: Str) -> Bool {
  id.bytes.all(c => c.is_letter()) or id.bytes.all(c => c.is_digit())
}
