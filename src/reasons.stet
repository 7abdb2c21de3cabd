// The desk's reason for a drop, and whether a neighbor may be told it. A reason is free text that
// goes into a reply, and no reply may name a crew member or anything that the caller doesn't share.
import ./depot { Depot }
import ./names

pub type Reason = Text where 1 <= it.size <= 200 and it.bytes.all(c => c is ' '..='~')

const outside_a_name = ascii_set_where(c => c is not 'a'..='z' | '0'..='9' | '-')

// Returns each whole run of letters, digits and dashes, in lower case.
fn runs_in(reason: Str) -> List<Text> {
  reason.lower_ascii().split_in(outside_a_name).map(run => Text(run))
}

pub spec fn has_no_crew_word(reason: Reason, depot: Depot) -> Bool {
  every word: Text {
    if names.has_word(reason.lower_ascii(), word) { not depot.crew_words.has(word) }
  }
}

// The rule is the one for a handover's name, but capitals count as lower case.
fn names_crew(reason: Reason, depot: Depot) -> Bool {
  claim result or has_no_crew_word(reason, depot)

  pieces = names.words(reason.lower_ascii()) + runs_in(reason).flat_map(run => names.spans(run))
  pieces.any(piece => depot.crew_words.has(piece))
}

// Returns whatever in the reason could be a name, apart from the neighbor's own, those of the
// handovers that either depot shares with it, and what only stands there as a part of one of those.
pub fn unshared_names(reason: Reason, neighbor: Str, depot: Depot, next: Depot) -> List<Text> {
  runs_in(reason).flat_map(run => {
    names.spans_outside(
      run,
      name => name == neighbor or depot.shares(neighbor, name) or next.shares(neighbor, name),
    )
  })
}

// An id like this is an ordinary word or number in a reason, and doesn't name its proposal.
pub fn is_ordinary(id: Str) -> Bool {
  id.bytes.all(c => c.is_letter()) or id.bytes.all(c => c.is_digit())
}

// Whether the reason names a crew member of the depot, or one of its events or neighbors that this
// neighbor doesn't share. `next` is the depot that's about to replace it, or else the same one.
pub fn gives_away(reason: Reason, neighbor: Str, depot: Depot, next: Depot) -> Bool {
  claim result or has_no_crew_word(reason, depot)

  names_crew(reason, depot)
    or unshared_names(reason, neighbor, depot, next)
      .any(name => depot.event_names.has(name) or depot.handovers.has(name))
}
