// Finds abbreviations that are used before they're spelled out, or are spelled out in two ways.
// The documents are read as one, in order.
import unicode
import ./definitions
import ./endings { Ending }
import ./english
import ./forms { Form }
import ./keys
import ./prose { Place, Word }
import ./tally { Group, Occurrence }

pub type Problem =
  | used_early(uses: List<Word>, spelled_out_at: Place)
  | never_spelled_out(first_use: Word, count: Int)
  | spelled_out_differently(Group)

pub data Finding { abbreviation: Text, problem: Problem }

// These hold positions in the list of words. `at` is the abbreviation's, and is among `uses` too.
data Definition { at: Size, from: Int, to: Int }
type History { uses: List<Size> = [], definitions: List<Definition> = [] }

// Returns the findings in the order of their abbreviations' first uses.
pub fn find_problems(words: [Word]) -> List<Finding> {
  var histories = Map<Text, History>(), ordinary_words = Set<Str>()
  for at, word in words {
    abbreviation = abbreviation_in(word.text) else {
      ordinary_words.add(word.text)
      continue
    }

    edit history = histories.get_or_insert(abbreviation, History {})
    history.uses.push(at)
    if definitions.long_form(words, at, abbreviation) is some((from, to)) {
      history.definitions.push(Definition { at, from, to })
    }
  }

  var findings = List<Finding>()
  for abbreviation, history in histories {
    if history.definitions.is_empty() {
      uses = history.uses.filter(at => words[at].casing != :capitals)
      if uses.first() is some(first) and needs_spelling_out(abbreviation, ordinary_words) {
        findings.push(Finding {
          abbreviation,
          problem: :never_spelled_out(words[first], history.uses.size),
        })
      }

      continue
    }

    first = history.definitions[0]
    early = uses_before(history.uses, first.at).map(at => words[at])
    if not early.is_empty() {
      findings.push(Finding {
        abbreviation,
        problem: :used_early(early, words[min(first.at, first.from)].place),
      })
    }

    group = compare_long_forms(history.definitions, words)
    if group.has_findings() {
      findings.push(Finding { abbreviation, problem: :spelled_out_differently(group) })
    }
  }

  findings
}

fn uses_before(uses: [Size], definition: Size) -> List<Size> { uses.filter(at => at < definition) }

// Any word with two capitals could be an abbreviation, such as SSO, IoT or the API of "APIs".
fn abbreviation_in(word: Str) -> Str? {
  if word.char_list().count(c => unicode.is_upper(c)) < 2 { return none }
  if word.strip_suffix("'s") is some(owner) { return owner }
  if word.strip_suffix("s") is some(one) and not prose.has_lower_case(one.last_bytes(1)) {
    one
  } else {
    word
  }
}

// With no definition to go by, only a few plain capitals are taken for an abbreviation, and not if
// they're a Roman numeral or an ordinary word that's being stressed.
fn needs_spelling_out(abbreviation: Str, ordinary_words: Set<Str>) -> Bool {
  abbreviation.char_count() <= 5
    and abbreviation.chars.all(c => unicode.is_upper(c))
    and not abbreviation.chars.all(c => c is 'I' | 'V' | 'X')
    and not english.is_often_in_capitals(abbreviation)
    and not ordinary_words.has(unicode.lower(abbreviation))
}

// Long forms that differ only as a term's variants do are one way of spelling it out. Those
// differences are reported with the terms.
fn compare_long_forms(found: [Definition], words: [Word]) -> Group {
  var ways = Map<Text, Text>()  // From each key to the first long form that had it.
  occurrences = found.map(definition => {
    phrase = words[definition.from..definition.to]
    text = prose.phrase_text(phrase)
    Occurrence { form: Form.exact(way_of(edit ways, phrase)), place: phrase[0].place, text }
  })

  tally.tally(occurrences, none)
}

fn way_of(edit ways: Map<Text, Text>, phrase: [Word]) -> Text {
  key = keys.key_of(phrase)
  variants = [key] + Ending.all.filter_map(ending => ending.base_of(key))
  way = variants.filter_map(variant => ways.get(variant)).first() else prose.phrase_text(phrase)
  for variant in variants { _ = ways.get_or_insert(variant, way) }
  way
}
