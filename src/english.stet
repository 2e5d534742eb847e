// Ordinary English words that would otherwise pass for terms.

fn word_set(words: Str) -> Set<Text> { Set.of(words.words().map(word => copy word)) }

const minor_words = word_set("""
  & a an and as at but by for from in into nor of off on onto or out over per the to up via vs with
  """)

const other_common_words = word_set("""
  all also am any are be been both can could did do does each had has have he her here him his how
  i if is it its may me more most must my never no not now one only our shall she should so some
  than that their them then there these they this those us was we were what when where which who
  why will would yes you your
  """)

// Each of these means one thing closed up, and another with a space.
const closed_words = word_set("""
  already altogether always anybody anyone anytime anyway everybody everyday everyone however indeed
  into maybe nobody onto overall somebody someone sometime sometimes soon upon within without
  """)

// A phrase that starts with one of these is just grammar: "a long", "be low", "for mat".
const grammar_words = word_set("a an be for is or the to")

// These common words often are part of a compound: "set up", "log in".
const particles = word_set("in off on out over up")

// The words that a title leaves in lower case, and that an abbreviation may leave out.
pub fn is_minor(word: Str) -> Bool { minor_words.has(word.lower_ascii()) }

const longest_common_word =
  minor_words.union(other_common_words).map(word => word.size).max() else 0

pub fn is_common(word: Str) -> Bool {
  if word.size > longest_common_word { return false }
  lower = word.lower_ascii()
  minor_words.has(lower) or other_common_words.has(lower)
}

// Returns true for a word that's just English when it has spaces around it.
pub fn stands_alone(word: Str) -> Bool { is_common(word) and not particles.has(word.lower_ascii()) }

// These are written in capitals for stress or as labels, and don't stand for anything.
pub fn is_often_in_capitals(word: Str) -> Bool {
  is_common(word)
    or word.lower_ascii() is "fixme" | "hint" | "info" | "note" | "ok" | "tip" | "todo"
}

// Returns true if two words with a space between only look like the word that they'd make.
pub fn is_chance_pair(first: Str, second: Str) -> Bool {
  grammar_words.has(first.lower_ascii()) or closed_words.has("{first}{second}".lower_ascii())
}
