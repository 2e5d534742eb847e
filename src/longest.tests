fn phrase(from: Size, to: Size, letters: Size, is_in_glossary: Bool = false) -> Match {
  Match { from, to, term: 0, letters, is_in_glossary }
}

test "a longer phrase beats one that starts earlier, which frees the words before it" {
  expect choose([phrase(0, 1, 2), phrase(0, 2, 5), phrase(1, 3, 9)], 3)
    == [phrase(1, 3, 9), phrase(0, 1, 2)]
}

test "the earlier of two equally long phrases wins" {
  expect choose([phrase(0, 2, 6), phrase(1, 3, 6)], 3) == [phrase(0, 2, 6)]
}

test "a glossary phrase only gives way to a longer glossary phrase" {
  short = phrase(1, 2, 4, is_in_glossary: true)
  long = phrase(0, 2, 7, is_in_glossary: true)
  expect choose([phrase(0, 3, 12), short], 3) == [short]
  expect choose([phrase(0, 3, 12), short, long], 3) == [long]
}
