// Decides whether a phrase's last word loses an ending, and so is a use of the bare term.
//
// endings.stet says which letters could be an ending. advice.stet may later put one back, if the
// glossary would object to the advice without it.
import ./endings { Ending }
import ./prose { Word }

// What the glossary and the documents show about a term.
pub data Evidence {
  is_in_glossary: Bool = false,
  is_banned: Bool = false,  // Some spelling of it is, even if another is preferred.
  capital_s: CapitalS = :if_shouted,
  is_guess: Bool = false,           // It's a term less an ending, and hasn't been seen without one.
  has_small_letters: Bool = false,  // Someone wrote it with one, and with no ending.
  is_acronym: Bool = false,         // Someone wrote it as one word like HTTPS.
}

// One way to read a phrase's last word: as `base`, and then `ending`. `letters` measures the phrase
// without that ending.
pub data Reading { phrase: [Word], base: Str, ending: Ending, letters: Int }

// `bare` is about the term that would be left, and `whole` about any that the phrase spells as it
// is.
pub fn loses_ending(reading: Reading, bare: Evidence, whole: Evidence) -> Bool {
  not bare.is_guess
    and not is_known_acronym(whole, bare)
    and not keeps_capital_s(reading.phrase, bare.capital_s)
    and not keeps_verb_ending(reading, bare)
}

// Once someone has written HTTPS, "https" is a use of that and not of HTTP. But one author's "BUGS"
// mustn't hide everyone's "bugs" from a rule about "bug".
fn is_known_acronym(whole: Evidence, bare: Evidence) -> Bool {
  whole.is_acronym and not bare.is_in_glossary
}

// A longer word that ends in a capital S is more likely to be shouted.
const max_acronym_bytes = 5

// The S of HTTPS or iOS may be no plural.
pub fn could_be_acronym(word: Str) -> Bool {
  word.ends_with("S") and word.size <= max_acronym_bytes
}

// When such an S is a term's ending after all. A term with no ban follows `if_shouted`.
pub type CapitalS =
  | always                 // `ban: open bug` finds "open BUGS".
  | if_shouted             // `ban: WHITE LIST` finds "WHITE LISTS", but not "white LISTS".
  | if_shouted_possessive  // `ban: plain FTP` finds "PLAIN FTP'S", but not "PLAIN FTPS".

// `banned` has each spelling of a term that the glossary bans. The one that finds the most decides.
pub fn capital_s_under(banned: [Text]) -> CapitalS {
  if banned.any(spelling => prose.has_lower_case(last_word_of(spelling))) { return :always }

  // Small letters before a last word in capitals show that it's an acronym.
  shows_acronym = not banned.is_empty() and banned.all(spelling => prose.has_lower_case(spelling))
  if shows_acronym { :if_shouted_possessive } else { :if_shouted }
}

fn last_word_of(spelling: Str) -> Str {
  words = spelling.split_in(ascii_set(" -/"))
  words[words.size - 1]
}

fn keeps_capital_s(phrase: [Word], rule: CapitalS) -> Bool {
  last = phrase[phrase.size - 1].text
  could_be_acronym(last) and match rule {
    :always => false
    :if_shouted => not is_shouted(phrase)
    :if_shouted_possessive => not (is_shouted(phrase) and last.ends_with("'S"))
  }
}

// It takes several words in capitals to show shouting. A last word of two letters is an acronym
// even then, as in "PLAN BS".
fn is_shouted(phrase: [Word]) -> Bool {
  phrase.size > 1
    and not prose.any_lower_case(phrase)
    and phrase[phrase.size - 1].text.char_count() != 2
}

// A longer term in capitals is more likely to be an ordinary word.
const max_letters_in_short_term = 5

// "added" isn't a use of AD, though "SSHed" is one of SSH. A ban is left out, since it has to find
// its phrase whatever the capitals are.
fn keeps_verb_ending(reading: Reading, bare: Evidence) -> Bool {
  is_short_in_capitals = reading.letters <= max_letters_in_short_term and not bare.has_small_letters
  reading.ending.makes_verb()
    and is_short_in_capitals
    and not bare.is_banned
    and (prose.has_lower_case(reading.base)
      or prose.any_lower_case(reading.phrase[..reading.phrase.size - 1]))
}
