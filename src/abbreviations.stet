// Finds abbreviations that are used before they're spelled out, or are spelled out in two ways.
// The documents are read as one, in order.
import unicode
import ./definitions
import ./english
import ./forms { Form }
import ./glossary { Glossary, Phrase }
import ./keys
import ./prose { Place, Word }
import ./tally { Group, Occurrence }

pub type Problem =
  | used_early(uses: List<Word>, spelled_out_at: Place)
  | never_spelled_out(first_use: Word, count: Int)
  | spelled_out_differently(Group)

pub data Finding { abbreviation: Text, problem: Problem }

// These hold positions in the list of words. `at` is the abbreviation's, and is among `uses` too.
data Definition { at: Size, from: Int, to: Int }
type History { uses: List<Size> = [], definitions: List<Definition> = [] }

// Returns the findings in the order of their abbreviations' first uses.
pub fn find_problems(words: [Word], style: Glossary) -> List<Finding> {
  var histories = Map<Text, History>(), ordinary_words = Set<Str>()
  for at, word in words {
    abbreviation = abbreviation_in(word.text, style) else {
      ordinary_words.add(word.text)
      continue
    }

    edit history = histories.get_or_insert(abbreviation, History {})
    history.uses.push(at)
    official_key = style.long_forms.get(abbreviation)?.key
    if definitions.long_form(words, at, abbreviation, official_key) is some((from, to)) {
      history.definitions.push(Definition { at, from, to })
    }
  }

  var findings = List<Finding>()
  for abbreviation, history in histories {
    if history.definitions.is_empty()
        and not needs_spelling_out(abbreviation, style, ordinary_words) {
      continue
    }

    if history.order_problem(words) is some(problem) {
      findings.push(Finding { abbreviation, problem })
    }

    group = compare_long_forms(history.definitions, words, style.long_forms.get(abbreviation))
    if group.has_findings() {
      findings.push(Finding { abbreviation, problem: :spelled_out_differently(group) })
    }
  }

  findings
}

fn History.order_problem(self, words: [Word]) -> Problem? {
  first = @definitions.first() else {
    // Text that's all in capitals is no sign of an abbreviation.
    at = try @uses.first_where(use => words[use].casing != :capitals)
    return :never_spelled_out(words[at], @uses.size)
  }

  early = @uses.filter(at => at < first.at).map(at => words[at])
  if early.is_empty() { none } else { :used_early(early, words[min(first.at, first.from)].place) }
}

// Any word with two capitals could be an abbreviation, such as SSO, IoT or the API of "APIs". So
// could one with fewer, such as K8s, if the glossary defines it.
fn abbreviation_in(word: Str, style: Glossary) -> Str? {
  if style.long_forms.has(word) { return word }
  bare = word.strip_suffix("'s") else word.trim_suffix("s")
  if bare != word and style.long_forms.has(bare) and not english.is_common(word) { return bare }
  if word.char_list().count(c => unicode.is_upper(c)) < 2 { return none }
  if word.ends_with("'s") or not prose.has_lower_case(bare.last_bytes(1)) { bare } else { word }
}

// With no definition or glossary to go by, only a few plain capitals are taken for an abbreviation,
// and not if they're a Roman numeral or an ordinary word that's being stressed.
fn needs_spelling_out(abbreviation: Str, style: Glossary, ordinary_words: Set<Str>) -> Bool {
  if style.prefers_or_bans(abbreviation) { return false }
  if style.long_forms.has(abbreviation) { return true }
  abbreviation.char_count() <= 5
    and abbreviation.chars.all(c => unicode.is_upper(c))
    and not abbreviation.chars.all(c => c is 'I' | 'V' | 'X')
    and not english.is_often_in_capitals(abbreviation)
    and not ordinary_words.has(unicode.lower(abbreviation))
}

// Long forms that differ only as a term's variants do are one way of spelling it out. Those
// differences are reported with the terms.
fn compare_long_forms(found: [Definition], words: [Word], official: Phrase?) -> Group {
  var ways = Map<Text, Text>()  // From each key to the first long form that had it.
  if official is some(long) { ways[long.key] = long.spelling }
  occurrences = found.map(definition => {
    phrase = words[definition.from..definition.to]
    text = prose.phrase_text(phrase)
    Occurrence { form: Form.exact(way_of(edit ways, phrase)), place: phrase[0].place, text }
  })

  tally.tally(occurrences, if official is some(long) { [long.spelling] } else { none })
}

fn way_of(edit ways: Map<Text, Text>, phrase: [Word]) -> Text {
  variants = keys.variants(phrase)
  way = variants.filter_map(variant => ways.get(variant)).first() else prose.phrase_text(phrase)
  for variant in variants { _ = ways.get_or_insert(variant, way) }
  way
}
