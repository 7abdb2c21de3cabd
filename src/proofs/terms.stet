part of terms

spec fn spaced(words: [[u8]]) -> [u8] {
  if words.size == 0 {
    []
  } else if words.size == 1 {
    words[0]
  } else {
    words[0] + " " + spaced(words[1..])
  }
}

proof fn words_are_found(words: [[u8]]) {
  require words.size > 0 and every word in words { is_word(word) }
  claim spaced(words).word_list() == words
  claim (" " + spaced(words)).word_list() == words

  if words.size > 1 { words_are_found(words[1..]) }
}

proof fn a_gap_is_one_word(gap: Minutes) {
  claim is_word(signed_decimal(gap))
    and signed_decimal(gap) != "*"
    and parsed_int(signed_decimal(gap)) == gap
}

proof fn its_words_are_read(term: Term, line: Str, words: [Str]) {
  require term.has_plain_names() and line == term.text()
  require if term is :window(_, range) { range.is_writable() }
  require words.size == line.word_list().size
    and every i, word in words { word == line.word_list()[i] }
  claim parse(words) == term

  match term {
    :window(event, range) => {
      (min, max) = (time_end(range.min), time_end(range.max))
      if range.min is some(least) { minutes.a_time_is_one_word(least) }
      if range.max is some(most) { minutes.a_time_is_one_word(most) }
      words_are_found(["window", event, min, max])
      prove line == spaced(["window", event, min, max]) by {
        unfold spaced(["window", event, min, max]) 4
      }

      prove words.size == 4
        and words[0] == "window"
        and words[1] == event
        and words[2] == min
        and words[3] == max
      if range.min is some(least) { minutes.a_time_reads_back(least, words[2]) }
      if range.max is some(most) { minutes.a_time_reads_back(most, words[3]) }
    }
    :gap(from, to, range) => {
      (min, max) = (gap_end(range.min), gap_end(range.max))
      if range.min is some(least) { a_gap_is_one_word(least) }
      if range.max is some(most) { a_gap_is_one_word(most) }
      words_are_found(["gap", from, to, min, max])
      prove line == spaced(["gap", from, to, min, max]) by {
        unfold spaced(["gap", from, to, min, max]) 5
      }

      prove words.size == 5
        and words[0] == "gap"
        and words[1] == from
        and words[2] == to
        and words[3] == min
        and words[4] == max
    }
  }
}
