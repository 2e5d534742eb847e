// Lets a test compare groups as one line of text each.
import ../glossary
import ../lexicon { Lexicon }
import ../prose
import ../tally { Group }
import ../terms

pub fn groups_in(text: Str, rules: Str) -> List<Group> {
  words = prose.read_words(text)
  terms.find_groups(words, Lexicon.of(words, glossary.parse(rules)))
}

// Gives each row's spellings and count, as in "sign-in 2, signin 1".
pub fn counts(group: Group) -> Text {
  group.rows.map(row => "{row.spellings.join("|")} {row.count}").join(", ")
}

pub fn groups(text: Str, rules: Str = "") -> List<Text> {
  groups_in(text, rules).map(group => counts(group))
}
