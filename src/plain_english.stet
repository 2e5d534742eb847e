// Keeps plain English from passing for a term.
//
// "not able" has the key of "notable", but it's no use of that term, since only spaces join the
// common word "not" to the rest. Such words only count if an author has shown that they're more
// than English, by writing them as a compound or as a name.
import ./english
import ./prose { Word }

// The length of each word but the last, which tells "no table" from "not able".
type Breaks = List<Int>

// The plain English that authors have shown to be more. Both fields go by the term that has its
// key.
pub type Exceptions {
  // Once someone has written "as-is", "as is" is a use of that same term.
  compounds: Set<(Size, Breaks)> = Set(),

  // Once someone has written "My Account", "my account" is a use of that name. The name is a
  // separate term with no key of its own, so that it doesn't compete with "MyAccount".
  names: Map<Size, Size> = Map(),
}

pub fn Exceptions.new() -> Exceptions { Exceptions {} }

pub fn Exceptions.add_compound(edit self, term: Size, phrase: [Word]) {
  @compounds.add((term, breaks_of(phrase)))
}

pub fn Exceptions.add_name(edit self, term: Size, name: Size) { @names[term] = name }

pub fn Exceptions.name_beside(self, term: Size) -> Size? { try @names.get(term) }

// `phrase` has the key of `term`. Returns the term that it's a use of, if any.
pub fn Exceptions.term_used(self, term: Size, phrase: [Word]) -> Size? {
  if not is_plain(phrase) or @compounds.has((term, breaks_of(phrase))) { return term }
  @name_beside(term)
}

// Returns true if the phrase could be plain English, were it written with spaces.
pub fn has_common_word(phrase: [Word]) -> Bool {
  phrase.any(word => english.stands_alone(word.text))
}

// Returns true if only spaces join some common word to the rest of the phrase, as in "process or".
pub fn is_plain(phrase: [Word]) -> Bool {
  if phrase.size == 1 { return false }
  for at, word in phrase {
    is_spaced =
      (at == 0 or word.joint == :space) and phrase.get(at + 1)?.joint is none | some(:space)
    if is_spaced and english.stands_alone(word.text) {
      return not prose.phrase_text(phrase).equals_no_case_ascii("can not")
    }
  }

  false
}

fn breaks_of(phrase: [Word]) -> Breaks {
  phrase[..phrase.size - 1].map(word => word.text.char_count())
}
