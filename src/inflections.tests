// Checks when a word with an ending is a use of the term that it would be without one.
import unicode
import ./glossary
import ./manuals { capitalized }
import ./prose
import ./summaries
import ./terms

fn groups(phrases: [Text], rules: Str) -> List<Text> {
  words = prose.read_words("We like {phrases.join(", ")}.")
  terms.find_groups(words, glossary.parse(rules)).map(group => summaries.counts(group))
}

table Verb | bare: Str | inflected: Str       | is_short: Bool {
  ad       | "ad"      | "added adding"       | true
  pin      | "pin"     | "pinned pinning"     | true
  rest     | "rest"    | "rested resting"     | true
  spy      | "spy"     | "spied spying"       | true
  cache    | "cache"   | "cached caching"     | true
  e_mail   | "e-mail"  | "e-mailed e-mailing" | true
  eclat    | "éclat"   | "éclated"            | true
  search   | "search"  | "searched searching" | false
}

type Case = capitals | small | first_capital

fn Case.of(self, text: Str) -> Text {
  match self {
    :capitals => unicode.upper(text)
    :small => text
    :first_capital => capitalized(text)
  }
}

// `respell` bans another spelling of a term that the glossary prefers in capitals.
type Rule = prefer | prefer_too | replacement | ban | replace | respell

fn Rule.line(self, term: Str) -> Text {
  match self {
    :prefer => "prefer: {term}"
    :prefer_too => "prefer: {unicode.upper(term)}, {term}"
    :replacement => "ban: other -> {term}"
    :ban => "ban: {term}"
    :replace => "ban: {term} -> other"
    :respell => {
      spaced = term.replace("-", "").char_list().map(c => "{c}").join(" ")
      "ban: {spaced} -> {unicode.upper(term)}"
    }
  }
}

test "a short term in capitals only takes -ed or -ing with those capitals, or if it's banned" (
  others: List<Case>,
  rule: (Rule, Case)?,
  inflected_case: Case,
) {
  verb = each(Verb.all)
  written = ([Case.capitals] + others.first_items(2)).map(case => case.of(verb.bare))
  rules = if rule is some((kind, case)) { kind.line(case.of(verb.bare)) } else { "" }
  is_only_in_capitals =
    others.first_items(2).all(case => case == :capitals) and rule?.1 is none | some(:capitals)
  is_banned = rule?.0 is some(:ban | :replace | :respell)
  is_use = not verb.is_short or not is_only_in_capitals or is_banned or inflected_case == :capitals

  // A word that's a use counts just as the bare term would, and any other changes nothing.
  word = inflected_case.of(each(verb.inflected.words().list()))
  same: List<Text> = if is_use { [inflected_case.of(verb.bare)] } else { [] }
  expect groups([word] + written, rules) == groups(same + written, rules)
}
