// The simple English endings. inflections.stet decides whether a word really loses one, so these
// rules needn't know that "bus" isn't the plural of "bu".
import ./english
import ./prose

// The rows are in the order to try them. `restored` is what the ending had replaced.
pub table Ending | suffix: Str | restored: Str {
  possessive     | "'s"        | ""
  s              | "s"         | ""
  es             | "es"        | ""
  ies            | "ies"       | "y"
  ied            | "ied"       | "y"
  ed_for_e       | "ed"        | "e"
  ed             | "ed"        | ""
  doubled_ed     | "ed"        | ""
  ing_for_e      | "ing"       | "e"
  ing            | "ing"       | ""
  doubled_ing    | "ing"       | ""
}

// Returns the word without this ending, or none if it doesn't have it.
pub fn Ending.base_of(self, word: Str) -> Text? { @base_of_joined(word, last_word: word) }

// `word` is several words run together, of which `last_word` is the last.
pub fn Ending.base_of_joined(self, word: Str, last_word: Str) -> Text? {
  if not word.bytes.last_items(@suffix.size).equals_no_case_ascii(@suffix) { return none }
  stem = word[..word.size - @suffix.size]
  fits_stem = match stem.char_count() {
    0 => false

    // "B's", "Bs" and "BS" have endings, but "ms" and "As" don't.
    1 => self == :possessive
      or (self == :s and prose.has_capital(stem) and not english.is_common(word))
    else => @can_follow(stem.lower_ascii(), last_word)
      or (self is :ed | :ing and is_acronym_before(stem, word))
  }

  if not fits_stem { return none }

  // "does" is a form of "do", but "has" isn't the plural of HA.
  if english.is_common(word) and not english.is_common(stem) { return none }
  if self is :doubled_ed | :doubled_ing { return copy stem[..stem.size - 1] }
  is_shouted = not prose.has_lower_case(word)
  "{stem}{if is_shouted { @restored.upper_ascii() } else { copy @restored }}"
}

// Puts the ending back on a base that it came off, which may since have been given other capitals.
pub fn Ending.added_to(self, base: Str) -> Text {
  last = base.last_bytes(1)
  if self is :doubled_ed | :doubled_ing { return "{base}{last.lower_ascii()}{@suffix}" }
  stem = base[..base.size - @restored.size]
  replaces_capital = not @restored.is_empty() and prose.has_capital(last)
  "{stem}{if replaces_capital { @suffix.upper_ascii() } else { copy @suffix }}"
}

pub fn Ending.makes_verb(self) -> Bool { @suffix is "ed" | "ied" | "ing" }

// A shorter word that ends in "eed" has no ending.
const fewest_letters_in_eed = 5

const vowels = ascii_set("aeiouy")

fn Ending.can_follow(self, stem: Str, last_word: Str) -> Bool {
  // "freed" is "free" with an ending, but "feed" isn't "fee", and nor is "data feed" "data fee".
  if @suffix == "ed" and stem.ends_with("e") {
    return self == :ed_for_e and last_word.char_count() >= fewest_letters_in_eed
  }

  // This keeps "thing" from "the".
  is_verb = stem.bytes.find_in(vowels) is not none
  match self {
    :possessive | :ies | :ied => true
    :s => not stem.ends_with("s") and not stem.ends_with("'")
    :es => ["s", "x", "z", "ch", "sh", "o"].any(end => stem.ends_with(end))
    :ed_for_e | :ed | :ing_for_e | :ing => is_verb
    :doubled_ed | :doubled_ing => is_verb and ends_with_double_letter(stem)
  }
}

// The capitals of "SSHed" show where its ending begins, whatever the letters are.
fn is_acronym_before(stem: Str, word: Str) -> Bool {
  not prose.has_lower_case(stem) and prose.has_capital(stem) and prose.has_lower_case(word)
}

fn ends_with_double_letter(stem: Str) -> Bool {
  stem.bytes.last() is some(last) and last.is_letter() and stem.get(stem.size - 2) == last
}
