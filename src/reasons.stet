// The desk's reason for a drop, and whether a neighbor may be told it. A reason is free text that
// goes into a reply, and no reply may name a crew member or anything that the caller doesn't share.
import ./depot { Depot }
import ./names

pub type Reason = Text where 1 <= it.size <= 200 and it.bytes.all(c => c is ' '..='~')

pub spec fn has_no_crew_word(reason: Reason, depot: Depot) -> Bool {
  every word: Text {
    if names.has_word(reason.lower_ascii(), word) { not depot.crew_words.has(word) }
  }
}

// The rule is the one for a handover's name, but capitals count as lower case.
fn names_crew(reason: Reason, depot: Depot) -> Bool {
  claim result or has_no_crew_word(reason, depot)

  names.words_and_spans(reason.lower_ascii()).any(piece => depot.crew_words.has(piece))
}

// Returns whatever in the reason could be a name, apart from the neighbor's own, those of the
// handovers that either depot shares with it, and what only stands there as a part of one of those.
pub fn unshared_names(reason: Reason, neighbor: Str, depot: Depot, next: Depot) -> List<Text> {
  names.spans_outside(
    reason.lower_ascii(),
    name => name == neighbor or depot.shares(neighbor, name) or next.shares(neighbor, name),
  )
}

// An id like this is an ordinary word or number in a reason, and doesn't name its proposal.
pub fn is_ordinary(id: Str) -> Bool {
  id.bytes.all(c => c.is_letter()) or id.bytes.all(c => c.is_digit())
}

// Whether the reason names a crew member of the depot, or one of its events or neighbors that this
// neighbor doesn't share. `next` is the depot that's about to replace it, or else the same one.
pub fn gives_away(reason: Reason, neighbor: Str, depot: Depot, next: Depot) -> Bool {
  claim result or has_no_crew_word(reason, depot)

  names_crew(reason, depot)
    or unshared_names(reason, neighbor, depot, next)
      .any(name => depot.event_names.has(name) or depot.handovers.has(name))
}
