// The names of handovers, proposals, crew members and their events.

pub type Name = Text where is_name(it)

pub fn is_name(text: Str) -> Bool {
  1 <= text.size <= 64 and text.bytes.all(c => c is 'a'..='z' | '0'..='9' | '-')
}

test is_name {
  "t101-north"   => true
  "a".repeat(64) => true
  "a".repeat(65) => false
  ""             => false
  "ana.on"       => false
  "T101"         => false
}
