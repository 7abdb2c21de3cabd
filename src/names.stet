// The names of handovers, proposals, crew members and their events.

pub type Name = Text where is_name(it)

fn is_name(text: Str) -> Bool {
  1 <= text.size <= 64 and text.bytes.all(c => c is 'a'..='z' | '0'..='9' | '-')
}

test is_name {
  "t101-north"   => true
  "a".repeat(64) => true
  "a".repeat(65) => false
  ""             => false
  "ana.on"       => false
  "T101"         => false
}

// A word of a name is a whole run of two or more letters.
spec fn is_word_at(name: [u8], start: Int, end: Int) -> Bool {
  0 <= start
    and start + 2 <= end <= name.size
    and (every at in start..end { name[at].is_letter() })
    and (start == 0 or not name[start - 1].is_letter())
    and (end == name.size or not name[end].is_letter())
}

pub spec fn has_word(name: [u8], word: [u8]) -> Bool {
  any start in 0..name.size {
    is_word_at(name, start, start + word.size) and name[start..start + word.size] == word
  }
}

pub spec fn share_a_word(first: [u8], second: [u8]) -> Bool {
  any word: Text { has_word(first, word) and has_word(second, word) }
}

pub fn words(name: Str) -> List<Text> {
  claim every word: Text {
    if has_word(name, word) { result.has(word) }
  }

  var found = List<Text>(), start = 0
  for end in 0..name.size + 1 {
    invariant start <= end and (start == 0 or start > name.size or not name[start - 1].is_letter())
    invariant every at in start..end { at < name.size and name[at].is_letter() }
    invariant every from in 0..end {
      every to in 0..end {
        if is_word_at(name, from, to) {
          any word in found { word == name.bytes[from..to] }
        }
      }
    }

    if end < name.size and name[end].is_letter() { continue }
    if end - start >= 2 { found.push(name[start..end]) }
    start = end + 1
  }

  found
}

test words {
  "ana-silva" => ["ana", "silva"]
  "t1bo2x-y"  => ["bo"]
  "101"       => []
}
