// Reads a glossary of preferred and banned phrases. README.md gives the format.
import unicode
import ./keys
import ./prose { Word }

// `replace` holds the key of the preferred phrase to use instead.
pub type Rule = prefer(List<Text>) | replace(Text) | ban

// There's one rule for each key, so it covers all the ways to write that phrase.
pub type Glossary {
  pub readonly rules: Map<Text, Rule> = Map(),
  sources: Map<Text, Phrase> = Map(),
  pub readonly long_forms: Map<Text, Phrase> = Map(),  // by abbreviation
  named: Set<Text> = Set(),  // every spelling on a line that prefers or bans it
  dotted: Set<Text> = Set(),  // each preferred spelling that's written with a final dot
  in_small_letters: Set<Text> = Set(),  // each key that's preferred with a small letter
  banned: Map<Text, List<Text>> = Map(),  // each key's banned spellings, even if it prefers another
}

pub data Invalid { line: Int, problem: Problem }

pub type Problem =
  | not_a_rule
  | not_a_phrase(Text)
  | not_a_word(Text)
  | conflict(phrase: Text, other_line: Int)

pub fn Problem.message(self) -> Text {
  match self {
    :not_a_rule => "expected \"prefer: A\", \"ban: A\", \"ban: A -> B\" or \"abbreviation: A = B\""
    :not_a_phrase(text) => "\"{text}\" isn't words joined by spaces, hyphens or slashes"
    :not_a_word(text) => "\"{text}\" isn't a single word"
    :conflict(phrase, other_line) => "\"{phrase}\" conflicts with the rule on line {other_line}"
  }
}

pub data Phrase { spelling: Text, key: Text, line: Int, has_final_dot: Bool }

// One line of the file.
type Entry =
  | prefer_line(List<Phrase>)
  | ban_line(phrases: List<Phrase>, replacement: Phrase?)
  | abbreviation_line(short: Phrase, long: Phrase)

pub fn Glossary.empty() -> Glossary { Glossary {} }

pub fn Glossary.is_in_capitals(self, key: Str) -> Bool {
  @sources.get(key) is some(phrase)
    and prose.has_capital(phrase.spelling)
    and not prose.has_lower_case(phrase.spelling)
}

pub fn Glossary.has_small_letters(self, key: Str) -> Bool { @in_small_letters.has(key) }

pub fn Glossary.banned_spellings(self, key: Str) -> [Text] {
  if @banned.get(key) is some(spellings) { spellings } else { [] }
}

pub fn Glossary.prefers_or_bans(self, spelling: Str) -> Bool { @named.has(spelling) }

// A spelling leaves out a final dot, as a document's words do. This puts it back.
pub fn Glossary.as_written(self, spelling: Str) -> Text {
  if @dotted.has(spelling) { "{spelling}." } else { spelling }
}

pub fn parse(text: Str) -> Glossary {
  var entries = List<Entry>()
  for index, line in text.trim_prefix("\u{feff}").lines() {
    rule = unicode.trim(line)
    if not rule.is_empty() and not rule.starts_with("#") {
      entries.push(parse_entry(rule, index + 1))
    }
  }

  // Each kind of rule is checked against the kinds before it, so the order of lines doesn't matter.
  var glossary = Glossary {}
  for entry in entries {
    if entry is :prefer_line(phrases) {
      for phrase in phrases { glossary.add_preferred(phrase, phrases) }
      glossary.named.extend(phrases.map(phrase => phrase.spelling))
    }
  }

  for entry in entries {
    if entry is :ban_line(_, some(replacement)) {
      glossary.add_preferred(replacement, [replacement])
    }

    if entry is :abbreviation_line(short, long) { glossary.add_abbreviation(short, long) }
  }

  for entry in entries {
    if entry is :ban_line(phrases, replacement) {
      for phrase in phrases { glossary.add_banned(phrase, replacement) }
      glossary.named.extend(phrases.map(phrase => phrase.spelling))
    }
  }

  glossary
}

fn parse_entry(rule: Str, line: Int) -> Entry {
  match rule.cut(':') {
    ("prefer", some(list)) => :prefer_line(parse_phrases(list, line))
    ("ban", some(rest)) => {
      (list, replacement) = rest.cut_text("->")
      if replacement?.has(',') == true { fail Invalid { line, problem: :not_a_rule } }
      phrases = parse_phrases(list, line)
      :ban_line(phrases, if replacement is some(text) { parse_phrase(text, line) } else { none })
    }
    ("abbreviation", some(rest)) if rest.cut('=') is (short, some(long)) =>
      :abbreviation_line(parse_word(short, line), parse_phrase(long, line))
    else => fail Invalid { line, problem: :not_a_rule }
  }
}

fn parse_phrases(list: Str, line: Int) -> List<Phrase> {
  var phrases = List<Phrase>()
  for text in list.split(',') {
    phrase = parse_phrase(text, line)

    // Only a long form is found across an apostrophe.
    if phrase.spelling.contains(prose.Joint.apostrophe.text) {
      fail Invalid { line, problem: :not_a_phrase(phrase.spelling) }
    }

    phrases.push(phrase)
  }

  phrases
}

fn parse_word(text: Str, line: Int) -> Phrase {
  phrase = parse_phrase(text, line)
  if prose.read_words(phrase.spelling).size > 1 {
    fail Invalid { line, problem: :not_a_word(phrase.spelling) }
  }

  phrase
}

fn parse_phrase(padded: Str, line: Int) -> Phrase {
  text = unicode.nfc(unicode.trim(padded))
  words = prose.read_words(text)
  if not is_phrase(text, words) { fail Invalid { line, problem: :not_a_phrase(text) } }
  Phrase {
    spelling: prose.phrase_text(words),
    key: keys.key_of(words),
    line,
    has_final_dot: text.ends_with("."),
  }
}

// Other punctuation is refused, or a ban on "--force" would quietly ban "force". The last dot of
// "e.g." is let through.
fn is_phrase(text: Str, words: [Word]) -> Bool {
  last = words.last() else return false
  words[0].place.column == 1
    and words[1..].all(word => word.joint.is_in_long_form)
    and text.trim_suffix(".").char_list().last() == last.text.char_list().last()
}

// Spellings of one key are all allowed if they share a line, as "setup, set up" would. On separate
// lines they're more likely to be a mistake.
fn Glossary.add_preferred(edit self, phrase: Phrase, same_line: [Phrase]) {
  if prose.has_lower_case(phrase.spelling) { @in_small_letters.add(phrase.key) }
  if phrase.has_final_dot { @dotted.add(phrase.spelling) }

  var allowed = List<Text>()
  for other in same_line {
    if other.key == phrase.key { allowed.push_unique(other.spelling) }
  }

  match @rules.get(phrase.key) {
    none => @add_rule(phrase, :prefer(allowed))
    some(:prefer(spellings)) if spellings.has(phrase.spelling) => {}
    else => fail @conflict(phrase)
  }
}

fn Glossary.add_abbreviation(edit self, short: Phrase, long: Phrase) {
  if @long_forms.get(short.spelling) is some(earlier) and earlier.key != long.key {
    fail Invalid { line: long.line, problem: :conflict(long.spelling, earlier.line) }
  }

  @long_forms[short.spelling] = long
  @add_preferred(short, [short])
  @add_preferred(long, [long])
}

fn Glossary.add_banned(edit self, phrase: Phrase, replacement: Phrase?) {
  @banned.get_or_insert(phrase.key, []).push(phrase.spelling)

  rule: Rule = if replacement is some(better) { :replace(better.key) } else { :ban }
  match @rules.get(phrase.key) {
    none => @add_rule(phrase, rule)

    // Preferring "sign-in" has already ruled out "signin".
    some(:prefer(spellings)) => {
      is_implied =
        not spellings.has(phrase.spelling) and (rule == :ban or rule == :replace(phrase.key))
      if not is_implied { fail @conflict(phrase) }
    }
    some(earlier) => if earlier != rule { fail @conflict(phrase) }
  }
}

fn Glossary.add_rule(edit self, phrase: Phrase, rule: Rule) {
  @rules[phrase.key] = rule
  @sources[phrase.key] = phrase
}

fn Glossary.conflict(self, phrase: Phrase) -> Invalid {
  other = @sources.get(phrase.key) else panic("each rule has a source")
  Invalid { line: phrase.line, problem: :conflict(phrase.spelling, other.line) }
}
