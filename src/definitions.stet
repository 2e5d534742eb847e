// Recognizes where an abbreviation is spelled out: "single sign-on (SSO)", "SSO (single sign-on)"
// or "single sign-on, or SSO". The words have to supply its letters, or else "SSO (see below)"
// would count.
import unicode
import ./english
import ./keys
import ./prose { Word }

// If the word at `at` is `abbreviation`, returns the range of words that spell it out there.
pub fn long_form(
  words: [Word],
  at: Size,
  abbreviation: Str,
  official_key: Text? = none,
) -> (Int, Int)? {
  long_form_before(words, at, abbreviation, official_key)
    else long_form_after(words, at, abbreviation, official_key)
    else long_form_before_or(words, at, abbreviation, official_key)
}

// Which of its letters a word of a long form may give.
type Share = initial | any_letters

fn long_form_after(words: [Word], at: Size, abbreviation: Str, official_key: Text?) -> (Int, Int)? {
  to = try bracket_end(words, at + 1)
  inside = words[at + 1..to]
  latest = inside.find_where(word => not english.is_minor(word.text)) else inside.size
  (at + 1 + try long_form_start(inside, abbreviation, official_key, latest), to)
}

// Only initials count here, since "the client, or CLI" is more likely to offer a choice.
fn long_form_before_or(
  words: [Word],
  at: Size,
  abbreviation: Str,
  official_key: Text?,
) -> (Int, Int)? {
  link = try words.get(at - 1)
  if link.joint != :comma or not link.text.equals_no_case_ascii("or") or words[at].joint != :space {
    return none
  }

  to = at - 1
  (try long_form_start(words[..to], abbreviation, official_key, latest: to, share: :initial), to)
}

// A bracket may hold several abbreviations, as "(CI/CD)" does. Their long forms come in that order.
fn long_form_before(
  words: [Word],
  at: Size,
  abbreviation: Str,
  official_key: Text?,
) -> (Int, Int)? {
  first = try words[..at + 1].find_last_where(word => word.joint != :slash)
  end = try bracket_end(words, first)
  if end <= at or words[first + 1..end].any(word => word.joint != :slash) { return none }

  var to: Int = first
  for later in reverse at + 1..end {
    to = try spelling_start(words[..to], words[later].text, latest: to)
    if to > 0 and english.is_minor(words[to - 1].text) { to -= 1 }
  }

  (try long_form_start(words[..to], abbreviation, official_key, latest: to), to)
}

// If a bracket opens before the word `from` and holds just a phrase, returns where that ends.
fn bracket_end(words: [Word], from: Size) -> Int? {
  if (try words.get(from)).joint != :bracket { return none }
  for at in from..words.size {
    if at > from and not words[at].joint.is_in_long_form { return none }
    if words[at].closes_bracket { return at + 1 }
  }

  none
}

// Finds a long form that ends `words`, and starts no later than `latest`. The glossary's counts
// whatever its letters are, as "Kubernetes" does for K8s.
fn long_form_start(
  words: [Word],
  abbreviation: Str,
  official_key: Text?,
  latest: Int,
  share: Share = :any_letters,
) -> Int? {
  if official_key is some(key) and key_start(words, key) is some(at) {
    return if at <= latest { at } else { none }
  }

  spelling_start(words, abbreviation, latest, share)
}

// Finds the phrase at the end of `words` that has this key, apart from an ending.
fn key_start(words: [Word], key: Str) -> Int? {
  for at in reverse max(words.size - key.size, 0)..words.size {
    if keys.variants(words[at..]).any(variant => variant == key) { return at }
    if not words[at].joint.is_in_long_form { break }
  }

  none
}

// Where a phrase that spells an abbreviation starts, and how many of the letters are its initials.
data Start { at: Int, initials: Int }

// The phrase with the most initials is the long form, so it's "secure sockets layer" and not
// "sockets layer". Among equals it's the shortest, so "time to live" doesn't take a "the".
fn spelling_start(
  words: [Word],
  abbreviation: Str,
  latest: Int,
  share: Share = :any_letters,
) -> Int? {
  starts = spelling_starts(words, abbreviation, share).filter(start => start.at <= latest)
  starts.min_by(start => (-start.initials, -start.at))?.at
}

// Finds each phrase at the end of `words` that spells the abbreviation. Each word gives its initial
// and perhaps later letters, as "hypertext" gives HT, but a minor word may give none.
fn spelling_starts(words: [Word], abbreviation: Str, share: Share) -> List<Start> {
  letters = unicode.fold_simple(abbreviation).char_list().filter(c => unicode.is_letter(c))

  // Working backward, this has each number of letters that could still be left to supply, with the
  // most initials that leave it.
  var remaining = Map<Int, Int>.of_pairs([(letters.size, 0)]), starts = List<Start>()
  for at in reverse 0..words.size {
    word = words[at]
    if is_echo(word.text, abbreviation) { break }
    chars = unicode.fold_simple(word.text).char_list()
    var next = Map<Int, Int>()
    for count, so_far in remaining {
      if count < letters.size and english.is_minor(word.text) {
        keep_most(edit next, count, so_far)
      }

      for left in max(count - chars.size, 0)..count {
        if not supplies(chars, letters[left..count], share) { continue }
        initials = if is_weak(word.text, is_first: left == 0) { so_far } else { so_far + 1 }
        if left == 0 {
          starts.push(Start { at, initials })
        } else {
          keep_most(edit next, left, initials)
        }
      }
    }

    remaining = next
    if remaining.is_empty() or not word.joint.is_in_long_form { break }
  }

  starts
}

fn keep_most(edit most: Map<Int, Int>, key: Int, value: Int) {
  most[key] = max(most.get(key) else value, value)
}

// These initials count for nothing, or AAA would be "authorization and accounting", and OMB "of
// Management and Budget".
fn is_weak(word: Str, is_first: Bool) -> Bool {
  word.equals_no_case_ascii("and") or (is_first and word.equals_no_case_ascii("of"))
}

// "SSL (SSLv3)" and "SSL (ssl)" explain nothing.
fn is_echo(word: Str, abbreviation: Str) -> Bool {
  word.starts_with(abbreviation) or unicode.equals_no_case(word, abbreviation)
}

// An X may stand for "ex", as in XML.
fn supplies(word: [Char], letters: [Char], share: Share) -> Bool {
  if share == :initial { return letters == word[..1] }
  has_initial = word[0] == letters[0] or (letters[0] == 'x' and word is ['e', 'x', ..])
  var found = 1
  for c in word[1..] {
    if letters.get(found) == c { found += 1 }
  }

  has_initial and found == letters.size
}
