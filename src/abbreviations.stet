// Finds abbreviations that are used before they're spelled out, or are spelled out in two ways.
// The documents are read as one, in order.
import unicode
import ./advice
import ./definitions
import ./english
import ./forms { Form }
import ./glossary { Glossary, Phrase }
import ./keys
import ./lexicon { Lexicon }
import ./prose { Place, Word }
import ./tally { Group, Occurrence }

pub type Problem =
  | used_early(uses: List<Word>, spelled_out_at: Place)
  | never_spelled_out(first_use: Word, count: Int)
  | spelled_out_differently(Group)

pub data Finding { abbreviation: Text, problem: Problem }

// These hold positions in the list of words. `at` is the abbreviation's, and is among `uses` too.
data Definition { at: Size, from: Int, to: Int }
type History { uses: List<Size> = [], definitions: List<Definition> = [] }

// The claims take it from `abbreviation_in` and `definition_at` what's a use and what's a
// definition.
spec fn is_use(words: [Word], at: Int, short: Str, style: Glossary) -> Bool {
  opaque

  words.get(at) is some(word)
    and abbreviation_in(word.text, style) is some(found)
    and found == short
}

spec fn is_definition(words: [Word], at: Int, short: Str, style: Glossary) -> Bool {
  opaque

  is_use(words, at, short, style) and definition_at(words, Size(at), short, style) is not none
}

// It's spelled out, but not yet.
spec fn is_early_use(words: [Word], at: Int, short: Str, style: Glossary) -> Bool {
  is_use(words, at, short, style)
    and (every earlier in 0..at + 1 { not is_definition(words, earlier, short, style) })
    and any later in 0..words.size { is_definition(words, later, short, style) }
}

spec fn lists_early(finding: Finding, short: Str, word: Word) -> Bool {
  finding.abbreviation == short and finding.problem is :used_early(uses, _) and uses.has(word)
}

spec fn is_true(problem: Problem, short: Str, words: [Word], style: Glossary) -> Bool {
  match problem {
    :used_early(uses, _) => uses.size > 0 and every word in uses {
      any at in 0..words.size { words[at] == word and is_early_use(words, at, short, style) }
    }
    :never_spelled_out(first, count) => (every at in 0..words.size {
      not is_definition(words, at, short, style)
    })
      and (any at in 0..words.size { words[at] == first and is_use(words, at, short, style) })
      and count == range_list(0, words.size).count(at => is_use(words, at, short, style))
    :spelled_out_differently(group) => group.has_findings()
      and group.total()
        == range_list(0, words.size).count(at => is_definition(words, at, short, style))
      and follows_glossary(group, style.long_forms.get(short))
  }
}

spec fn follows_glossary(group: Group, official: Phrase?) -> Bool {
  if official is some(long) {
    group.verdict is :glossary(named) and named == [long.spelling]
  }
}

// Returns the findings in the order of their abbreviations' first uses.
pub fn find_problems(words: [Word], style: Glossary, lexicon: Lexicon) -> List<Finding> {
  // Every early use is listed, and nothing untrue is reported.
  claim every at in 0..words.size {
    every short: Text {
      if is_early_use(words, at, short, style) {
        any finding in result { lists_early(finding, short, words[at]) }
      }
    }
  }

  claim every finding in result { is_true(finding.problem, finding.abbreviation, words, style) }

  var ordinary_words = Set<Str>()
  histories = trace_histories(words, style, edit ordinary_words)

  var findings = List<Finding>()
  for abbreviation, history in histories {
    invariant every short, _ in histories {
      _rest.has(short) or every at in 0..words.size {
        if is_early_use(words, at, short, style) {
          any finding in findings { lists_early(finding, short, words[at]) }
        }
      }
    }

    if history.definitions.is_empty()
        and not needs_spelling_out(abbreviation, style, ordinary_words, histories) {
      continue
    }

    findings.append(history.findings(abbreviation, words, style, lexicon))
  }

  findings
}

// The history has just the uses among the first `count` words. It has as many definitions as they
// do, beginning with their first.
spec fn History.is_of(self, short: Str, words: [Word], count: Int, style: Glossary) -> Bool {
  @uses.size == range_list(0, count).count(at => is_use(words, at, short, style))
    and @definitions.size
      == range_list(0, count).count(at => is_definition(words, at, short, style))
    and (every at in @uses { at < count and is_use(words, at, short, style) })
    and (every at in 0..count {
      if is_use(words, at, short, style) {
        any use in @uses { use == at }
      }
    })
    and (every at in 0..count {
      if is_definition(words, at, short, style) {
        @definitions.size > 0 and @definitions[0].at <= at
      }
    })
    and if @definitions.size > 0 {
      @definitions[0].at < count and is_definition(words, @definitions[0].at, short, style)
    }
}

// Adds each word that isn't an abbreviation to `ordinary_words`.
fn trace_histories(
  words: [Word],
  style: Glossary,
  edit ordinary_words: Set<Str>,
) -> Map<Text, History> {
  from words

  claim every short, history in result { history.is_of(short, words, words.size, style) }
  claim every short: Text {
    result.has(short) or every at in 0..words.size { not is_use(words, at, short, style) }
  }

  var histories = Map<Text, History>()
  for at, word in words {
    invariant every short, history in histories { history.is_of(short, words, at, style) }
    invariant every short: Text {
      histories.has(short) or every earlier in 0..at { not is_use(words, earlier, short, style) }
    }

    abbreviation = abbreviation_in(word.text, style) else {
      ordinary_words.add(word.text)
      continue
    }

    prove every short, history in histories {
      if short != abbreviation { history.is_of(short, words, at + 1, style) }
    } by {
      prove not is_use(words, at, short, style) and not is_definition(words, at, short, style)
    }

    prove if not histories.has(abbreviation) {
      History {}.is_of(abbreviation, words, at, style)
    } by {
      prove every earlier in 0..at {
        not is_use(words, earlier, abbreviation, style)
          and not is_definition(words, earlier, abbreviation, style)
      }
    }

    histories.get_or_insert(abbreviation, History {}).add_use(abbreviation, words, at, style)
  }

  histories
}

fn History.add_use(edit self, abbreviation: Str, words: [Word], at: Size, style: Glossary) {
  proved require is_use(words, at, abbreviation, style) and @is_of(abbreviation, words, at, style)
  claim @is_of(abbreviation, words, at + 1, style)

  @uses.push(at)
  if definition_at(words, at, abbreviation, style) is some(definition) {
    @definitions.push(definition)
  }
}

fn definition_at(words: [Word], at: Size, abbreviation: Str, style: Glossary) -> Definition? {
  claim if result is some(definition) { definition.at == at }

  official_key = style.long_forms.get(abbreviation)?.key
  (from, to) = try definitions.long_form(words, at, abbreviation, official_key)
  Definition { at, from, to }
}

fn History.findings(
  self,
  abbreviation: Str,
  words: [Word],
  style: Glossary,
  lexicon: Lexicon,
) -> List<Finding> {
  proved require @is_of(abbreviation, words, words.size, style)
  claim every finding in result { is_true(finding.problem, finding.abbreviation, words, style) }
  claim every at in 0..words.size {
    if is_early_use(words, at, abbreviation, style) {
      any finding in result { lists_early(finding, abbreviation, words[at]) }
    }
  }

  var findings = List<Finding>()
  if @order_problem(words) is some(problem) { findings.push(Finding { abbreviation, problem }) }

  group = compare_long_forms(@definitions, words, style.long_forms.get(abbreviation), lexicon)
  if group.has_findings() {
    findings.push(Finding { abbreviation, problem: :spelled_out_differently(group) })
  }

  findings
}

fn History.order_problem(self, words: [Word]) -> Problem? {
  first = @definitions.first() else {
    // Text that's all in capitals is no sign of an abbreviation.
    at = try @uses.first_where(use => words[use].casing != :capitals)
    return :never_spelled_out(words[at], @uses.size)
  }

  early = @uses.filter(at => at < first.at).map(at => words[at])
  if early.is_empty() { none } else { :used_early(early, words[min(first.at, first.from)].place) }
}

// Any word with two capitals could be an abbreviation, such as SSO, IoT or the API of "APIs". So
// could one with fewer, such as K8s, if the glossary defines it.
fn abbreviation_in(word: Str, style: Glossary) -> Str? {
  if style.long_forms.has(word) { return word }
  bare = word.strip_suffix("'s") else word.trim_suffix("s")
  if bare != word and style.long_forms.has(bare) and not english.is_common(word) { return bare }
  if capital_count(word) < 2 { return none }
  if word.ends_with("'s") or not prose.has_lower_case(bare.last_bytes(1)) { bare } else { word }
}

fn capital_count(word: Str) -> Int {
  var count = 0
  for c in word.chars {
    if unicode.is_upper(c) { count += 1 }
  }

  count
}

const max_plain_capitals = 5

// With no definition or glossary to go by, only a few plain capitals are taken for an abbreviation,
// and not if they're a Roman numeral, an ordinary word that's being stressed, or a word such as iOS
// as it would start a sentence.
fn needs_spelling_out(
  abbreviation: Str,
  style: Glossary,
  ordinary_words: Set<Str>,
  histories: Map<Text, History>,
) -> Bool {
  if style.prefers_or_bans(abbreviation) { return false }
  if style.long_forms.has(abbreviation) { return true }

  first = abbreviation.first_chars(1)
  with_small_first = "{unicode.lower(first)}{abbreviation[first.size..]}"
  abbreviation.char_count() <= max_plain_capitals
    and abbreviation.chars.all(c => unicode.is_upper(c))
    and not abbreviation.chars.all(c => c is 'I' | 'V' | 'X')
    and not english.is_often_in_capitals(abbreviation)
    and not ordinary_words.has(unicode.lower(abbreviation))
    and not ordinary_words.has(with_small_first)
    and not histories.has(with_small_first)
    and not style.prefers_or_bans(with_small_first)
    and not style.long_forms.has(with_small_first)
}

// Long forms that differ only as a term's variants do are one way of spelling it out. Those
// differences are reported with the terms.
fn compare_long_forms(
  found: [Definition],
  words: [Word],
  official: Phrase?,
  lexicon: Lexicon,
) -> Group {
  claim result.total() == found.size and follows_glossary(result, official)

  var ways = Map<Text, Text>()  // From each key to the first long form that had it.
  if official is some(long) { ways[long.key] = long.spelling }
  var occurrences = List<Occurrence>(), banned = Set<Text>()
  for definition in found {
    phrase = words[definition.from..definition.to]
    way = way_of(edit ways, phrase, lexicon)
    if advice.bans_part_of(phrase, lexicon) { banned.add(way) }
    text = prose.phrase_text(phrase)
    occurrences.push(Occurrence { form: Form.exact(way), place: phrase[0].place, text })
  }

  if official is some(long) { return tally.tally(occurrences, [long.spelling]) }

  // A single way is no inconsistency, even if it's banned.
  has_rivals = occurrences.any(use => use.form != occurrences[0].form)
  if has_rivals and not banned.is_empty() { return tally.tally_barring(banned, occurrences) }
  tally.tally(occurrences, none)
}

fn way_of(edit ways: Map<Text, Text>, phrase: [Word], lexicon: Lexicon) -> Text {
  variants = keys.variants(phrase)
  way = variants.filter_map(variant => ways.get(variant)).first()
    else advice.respelled(phrase, lexicon)
  for variant in variants { _ = ways.get_or_insert(variant, way) }
  way
}
