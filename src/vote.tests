fn ballot(votes: [Int]) -> List<Candidate> {
  List.filled_by(votes.size, at => Candidate { spelling: "s{at}", votes: votes[at] })
}

test "the most votes win, even if they're under half" {
  expect decide(none, ballot([2, 3, 2])) == :majority("s1")
}

test "a tie for first names no winner, and a tie for second doesn't matter" {
  expect decide(none, ballot([3, 1, 3])) == :tie(["s0", "s2"])
  expect decide(none, ballot([1, 1, 3])) == :majority("s2")
}

test "the glossary outranks any majority, and settles a tie" {
  allowed: List<Text> = ["s0"]
  expect decide(allowed, ballot([each(0, 900), 900])) == :glossary(["s0"])
}
