// The names of handovers, proposals, crew members and their events.

pub type Name = Text where is_name(it)

fn is_name(text: Str) -> Bool {
  1 <= text.size <= 64 and text.bytes.all(c => c is 'a'..='z' | '0'..='9' | '-')
}

test is_name {
  "t101-north"   => true
  "a".repeat(64) => true
  "a".repeat(65) => false
  ""             => false
  "ana.on"       => false
  "T101"         => false
}

// A word of a name is a whole run of two or more letters.
spec fn is_word_at(name: [u8], start: Int, end: Int) -> Bool {
  0 <= start
    and start + 2 <= end <= name.size
    and (every at in start..end { name[at].is_letter() })
    and (start == 0 or not name[start - 1].is_letter())
    and (end == name.size or not name[end].is_letter())
}

pub spec fn has_word(name: [u8], word: [u8]) -> Bool {
  any start in 0..name.size {
    is_word_at(name, start, start + word.size) and name[start..start + word.size] == word
  }
}

pub spec fn share_a_word(first: [u8], second: [u8]) -> Bool {
  any word: Text { has_word(first, word) and has_word(second, word) }
}

pub fn words(name: Str) -> List<Text> {
  claim every word: Text {
    if has_word(name, word) { result.has(word) }
  }

  var found = List<Text>(), start = 0
  for end in 0..name.size + 1 {
    invariant start <= end and (start == 0 or start > name.size or not name[start - 1].is_letter())
    invariant every at in start..end { at < name.size and name[at].is_letter() }
    invariant every from in 0..end {
      every to in 0..end {
        if is_word_at(name, from, to) {
          any word in found { word == name.bytes[from..to] }
        }
      }
    }

    if end < name.size and name[end].is_letter() { continue }
    if end - start >= 2 { found.push(name[start..end]) }
    start = end + 1
  }

  found
}

test words {
  "ana-silva" => ["ana", "silva"]
  "t1bo2x-y"  => ["bo"]
  "101"       => []
}

const outside_a_name = ascii_set_where(c => c is not 'a'..='z' | '0'..='9' | '-')

// A span is a stretch of letters, digits and dashes that has no letter or digit on either side, so
// it's a place where a whole name could stand. Returns those that don't lie within a known one. A
// known span lies within itself. The text has to be in lower case.
pub fn spans_outside(text: Str, is_known: fn(Str) -> Bool) -> List<Text> {
  var found = List<Text>()
  for run in text.split_in(outside_a_name) {
    parts = run.split('-').list()
    var known_until = 0
    for first in 0..parts.size {
      for last in reverse max(first, known_until)..parts.size {
        span = parts[first..last + 1].join("-")
        if is_known(span) {
          known_until = last + 1
          break
        }

        found.push(span)
      }
    }
  }

  found
}

expect spans_outside("t1-a-b", span => span == "t1-a") == ["t1-a-b", "a-b", "b"]
expect spans_outside("t1-a/a", span => span == "t1-a") == ["a"]

// A handover's name or a reason names a crew member if one of these is the member's name, or a word
// of it. The spans are there to catch a name that has no word, such as 101.
pub fn words_and_spans(text: Str) -> List<Text> {
  claim every word: Text {
    if has_word(text, word) { result.has(word) }
  }

  words(text) + spans_outside(text, _ => false)
}

test words_and_spans {
  "t1-a-b" => ["t1-a-b", "t1-a", "t1", "a-b", "a", "b"]
  "t1"     => ["t1"]
  "bo2.on" => ["bo", "on", "bo2", "on"]
}

// Names that can be looked up but not listed, so that they can't find their way into a reply.
pub type Unlisted { names: Set<Text> }

pub fn Unlisted.new(take names: Set<Text>) -> Unlisted { Unlisted { names } }

pub fn Unlisted.has(self, name: Str) -> Bool { @names.has(name) }
