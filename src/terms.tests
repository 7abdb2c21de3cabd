fn read_back(text: Str) -> Text? { parse(text.words().list()).map(term => term.format()) }

test "a term is written as it was read" {
  text = each(
    "window a 2027-03-01T08:00Z 2027-03-01T09:30Z",
    "window a * 2027-03-01T09:30Z",
    "gap a b -15 *",
    "gap a b * *",
  )
  expect read_back(text) == text
}

test "anything else isn't a term" {
  text = each("", "window a *", "window a 5 10", "gap a b 5 soon", "gap a b 1 2 3", "span a * *")
  expect read_back(text) is none
}
