import ./prose

// Each use is a phrase in the middle of a sentence, or at the start of one if it begins with ^.
fn group_of(phrases: [Str], allowed: List<Text>? = none) -> Group {
  occurrences = phrases.map(phrase => {
    words =
      prose.read_words(if phrase.starts_with("^") { "So. {phrase[1..]}" } else { "so {phrase}" })
    Occurrence {
      form: Form.of(words[1..]),
      place: words[1].place,
      text: prose.phrase_text(words[1..]),
    }
  })

  tally(occurrences, allowed)
}

// Gives each row as its spellings, its count and the number of uses that it lists.
fn Group.summary(self) -> List<Text> {
  @rows.map(row => "{row.spellings.join("|")} {row.count} {row.listed.size}")
}

test "only the minority's uses are listed" {
  group = group_of(["signin", "sign-in", "sign in", "sign-in"])
  expect group.verdict == :majority("sign-in")
  expect group.summary() == ["sign-in 2 0", "sign in 1 1", "signin 1 1"]
}

test "a tie lists every use" {
  group = group_of(["signin", "sign-in"])
  expect group.verdict == :tie(["sign-in", "signin"])
  expect group.summary() == ["sign-in 1 1", "signin 1 1"]
}

test "the glossary's spelling comes first, and takes the uses that start a sentence" {
  allowed: List<Text> = ["sign-in"]
  expect group_of(["Sign-in", "Sign-in", "^Sign-in"], allowed).summary()
    == ["sign-in 1 0", "Sign-in 2 2"]
}

test "a capital that starts a sentence makes no variant" {
  expect not group_of(["^Sign-in", "^Sign-in", each("sign-in", "Sign-in", "^sign-in")])
    .has_findings()
  expect not group_of(["^MacOS", "macOS"]).has_findings()
}

test "a capital that starts a sentence votes on hyphens" {
  expect group_of(["^Sign-in", "^Sign-in", "signin"]).summary() == ["sign-in 2 0", "signin 1 1"]
}

test "a capital that starts a sentence doesn't vote on capitals" {
  expect group_of(["^Web", "^Web", "Web", "web", "web"]).summary() == ["web 4 0", "Web 1 1"]
  tied = group_of(["^Web", "^Web", "Web", "web"])
  expect tied.verdict == :tie(["Web", "web"])
  expect tied.summary() == ["Web|web 2 0", "Web 1 1", "web 1 1"]
}

test "the start of a sentence excuses no other capital, and no missing one" {
  expect group_of(["^Github", "GitHub", "GitHub"]).summary() == ["GitHub 2 0", "Github 1 1"]
  expect group_of(["^linux", "Linux", "Linux"]).summary() == ["Linux 2 0", "linux 1 1"]
}
