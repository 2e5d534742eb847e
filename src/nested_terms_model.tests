// Writes manuals about "sign-in" and "single sign-in", which nobody may have shown to be terms, and
// works out from the spec which uses are counted and listed.
import ./documents { Document }
import ./glossary
import ./main

table Spelling | text: Str        | is_long: Bool {
  hyphen       | "sign-in"        | false
  closed       | "signin"         | false
  spaced       | "sign in"        | false
  capital      | "Sign-in"        | false
  long         | "single sign-in" | true
  long_hyphen  | "single-sign-in" | true
}

data Use { spelling: Spelling, starts_sentence: Bool, is_plural: Bool, is_wrapped: Bool }

fn Use.text(self) -> Text {
  var text = if @is_plural { "{@spelling.text}s" } else { copy @spelling.text }
  if @starts_sentence { text = "S{text[1..]}" }
  if @is_wrapped { text.replace(" ", "\n  ").replace("-", "-\r\n") } else { text }
}

// Each use is in a document of its own, which is named by its position.
fn report_on(uses: [Use], rules: Str) -> Text {
  set = List.filled_by(uses.size, at => {
    before = if uses[at].starts_sentence { "It works." } else { "It works with" }
    Document { name: "{at}", text: "{before} {uses[at].text()} now." }
  })

  main.check(set, glossary.parse(rules))
}

// Only a capital in the middle of a sentence shows which of "sign-in" and "Sign-in" was meant.
fn could_mean(use: Use, spelling: Spelling) -> Bool {
  is_hyphenated = use.spelling is :hyphen | :capital and spelling is :hyphen | :capital
  use.spelling == spelling or (use.starts_sentence and is_hyphenated)
}

fn winners(uses: [Use]) -> List<Spelling> {
  var written = Spelling.all.filter(spelling => uses.any(use => {
    use.spelling == spelling and not (use.starts_sentence and spelling is :hyphen | :capital)
  }))

  if not written.has(:capital) { written.push_unique(:hyphen) }
  votes = written.map(spelling => uses.count(use => could_mean(use, spelling)))
  written.filter(spelling => uses.count(use => could_mean(use, spelling)) == votes.max())
}

data Outcome { listed: List<Int> = [], counted: Int = 0, groups: Int = 0, ties: Int = 0 }

fn expected(written: [Use], has_glossary: Bool) -> Outcome {
  // Part of a longer compound doesn't make a term, or "state-of-the-art" would make one of "of
  // the".
  has_short_term = has_glossary or written.any(use => use.spelling is not :spaced | :long_hyphen)
  if not has_short_term { return Outcome {} }

  // A long phrase that nobody disputes is just "single" and then a use of the short one.
  is_long_a_term = has_glossary
    or [Spelling.long, :long_hyphen].all(long => written.any(use => use.spelling == long))
  uses = written.map(use => {
    if is_long_a_term or not use.spelling.is_long {
      use
    } else {
      Use { ..use, spelling: :hyphen, starts_sentence: false }
    }
  })

  var outcome = Outcome {}
  for preferred in [Spelling.hyphen, :long] {
    group = uses.filter(use => use.spelling.is_long == preferred.is_long)
    best: List<Spelling> = if has_glossary { [preferred] } else { winners(group) }
    before = outcome.listed.size
    for at, use in uses {
      if use.spelling.is_long == preferred.is_long
          and not best.all(winner => could_mean(use, winner)) {
        outcome.listed.push(at)
      }
    }

    if outcome.listed.size == before { continue }
    outcome.counted += group.size
    outcome.groups += 1
    if best.size > 1 { outcome.ties += 1 }
  }

  outcome.listed.sort()
  outcome
}

fn outcome_of(report: Str) -> Outcome {
  var outcome = Outcome {}
  for line in report.lines() {
    if line.starts_with("          ") {
      outcome.listed.push(line.trim().cut(':').0.to_int() else panic("a document's name"))
    } else if line.starts_with(" ") {
      outcome.counted += line.trim().cut(' ').0.to_int() else panic("a count")
    } else if not line.is_empty() {
      outcome.groups += 1
      if line.starts_with("No winner") { outcome.ties += 1 }
    }
  }

  outcome.listed.sort()
  outcome
}

test "the report agrees with the model" (uses: List<Use>, has_glossary: Bool) {
  rules = if has_glossary { "prefer: sign-in, single sign-in" } else { "" }
  expect outcome_of(report_on(uses, rules)) == expected(uses, has_glossary)
}

test "the order of the documents changes no winner and no count" (uses: List<Use>) {
  expect verdicts_and_counts(report_on(uses, ""))
    == verdicts_and_counts(report_on(uses.reversed(), ""))
}

fn verdicts_and_counts(report: Str) -> List<Text> {
  report.lines().filter(line => not line.starts_with("          ")).map(line => copy line).sorted()
}
