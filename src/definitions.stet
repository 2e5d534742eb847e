// Recognizes where an abbreviation is spelled out: "single sign-on (SSO)" or "SSO (single
// sign-on)". The words have to supply its letters, or else "SSO (see below)" would count.
import unicode
import ./english
import ./keys
import ./prose { Word }

// If the word at `at` is `abbreviation`, returns the range of words that spell it out there.
pub fn long_form(
  words: [Word],
  at: Size,
  abbreviation: Str,
  official_key: Text? = none,
) -> (Int, Int)? {
  if long_form_before(words, at, abbreviation, official_key) is some(range) { return range }
  to = try bracket_end(words, at + 1)
  from = at + 1 + try long_form_start(words[at + 1..to], abbreviation, official_key)
  if words[at + 1..from].all(word => english.is_minor(word.text)) { (from, to) } else { none }
}

// A bracket may hold several abbreviations, as "(CI/CD)" does. Their long forms come in that order.
fn long_form_before(
  words: [Word],
  at: Size,
  abbreviation: Str,
  official_key: Text?,
) -> (Int, Int)? {
  first = try words[..at + 1].find_last_where(word => word.joint != :slash)
  end = try bracket_end(words, first)
  if end <= at or words[first + 1..end].any(word => word.joint != :slash) { return none }

  var to: Int = first
  for later in reverse at + 1..end {
    to = try spelling_start(words[..to], words[later].text)
    if to > 0 and english.is_minor(words[to - 1].text) { to -= 1 }
  }

  (try long_form_start(words[..to], abbreviation, official_key), to)
}

// If a bracket opens before the word `from` and holds just a phrase, returns where that ends.
fn bracket_end(words: [Word], from: Size) -> Int? {
  if (try words.get(from)).joint != :bracket { return none }
  for at in from..words.size {
    if at > from and not words[at].joint.is_in_long_form { return none }
    if words[at].closes_bracket { return at + 1 }
  }

  none
}

// The glossary's long form counts whatever its letters are, as "Kubernetes" does for K8s.
fn long_form_start(words: [Word], abbreviation: Str, official_key: Text?) -> Int? {
  key = official_key else return spelling_start(words, abbreviation)
  key_start(words, key) else spelling_start(words, abbreviation)
}

// Finds the phrase at the end of `words` that has this key, apart from an ending.
fn key_start(words: [Word], key: Str) -> Int? {
  for at in reverse max(words.size - key.size, 0)..words.size {
    if keys.variants(words[at..]).any(variant => variant == key) { return at }
    if not words[at].joint.is_in_long_form { break }
  }

  none
}

// Finds the longest phrase at the end of `words` that spells the abbreviation. Each word gives its
// initial and perhaps later letters, as "hypertext" gives HT, but a minor word may give none.
fn spelling_start(words: [Word], abbreviation: Str) -> Int? {
  letters = unicode.fold_simple(abbreviation).char_list().filter(c => unicode.is_letter(c))

  // Working backward, these are the numbers of letters that could still be left to supply.
  var remaining = Set<Int>.of([letters.size]), start: Int? = none
  for at in reverse 0..words.size {
    word = words[at]
    if is_echo(word.text, abbreviation) { break }
    chars = unicode.fold_simple(word.text).char_list()
    var next = Set<Int>()
    for count in remaining {
      if count < letters.size and english.is_minor(word.text) { next.add(count) }
      for left in max(count - chars.size, 0)..count {
        if not supplies(chars, letters[left..count]) { continue }
        if left == 0 { start = at } else { next.add(left) }
      }
    }

    remaining = next
    if remaining.is_empty() or not word.joint.is_in_long_form { break }
  }

  start
}

// "SSL (SSLv3)" and "SSL (ssl)" explain nothing.
fn is_echo(word: Str, abbreviation: Str) -> Bool {
  word.starts_with(abbreviation) or unicode.equals_no_case(word, abbreviation)
}

// An X may stand for "ex", as in XML.
fn supplies(word: [Char], letters: [Char]) -> Bool {
  has_initial = word[0] == letters[0] or (letters[0] == 'x' and word is ['e', 'x', ..])
  var found = 1
  for c in word[1..] {
    if letters.get(found) == c { found += 1 }
  }

  has_initial and found == letters.size
}
