// A form is a phrase as it was written, along with what's unknown about its capitals. "Sign-in" at
// the start of a sentence is one form, which fits two spellings: "Sign-in" and "sign-in".
import unicode
import ./endings { Ending }
import ./prose { Word }

// The two differ only for a capital that its position explains.
data Letter { written: Char, lowered: Char }

pub type Form { letters: List<Letter> }
  claim every letter in @letters {
    letter.lowered == letter.written or letter.lowered == unicode.lower_char(letter.written)
  }

pub spec fn chars_of(text: Str) -> List<Char> { text.chars.remaining() }

// What it means for a form to fit a spelling.
pub spec fn Form.allows(self, chars: [Char]) -> Bool {
  chars.size == @letters.size and every at in 0..chars.size {
    chars[at] == @letters[at].written or chars[at] == @letters[at].lowered
  }
}

pub spec fn Form.could_be(self, spelling: Str) -> Bool { @allows(chars_of(spelling)) }

fn certain(c: Char) -> Letter { Letter { written: c, lowered: c } }

fn Letter.fits(self, c: Char) -> Bool { c == @written or c == @lowered }

// The form that fits `spelling` and nothing else.
pub fn Form.exact(spelling: Str) -> Form {
  claim result.could_be(spelling)
  claim every other: Text { result.could_be(other) == (other == spelling) }

  Form { letters: spelling.char_list().map(c => certain(c)) }
}

// The first `count` words as they're written, with their joints, and without the last one's ending.
pub spec fn as_written(words: [Word], ending: Ending?, count: Int) -> List<Char> {
  word = words.get(count - 1) else return []
  joint = if count > 1 { chars_of(word.joint.text) } else { [] }
  text = if count == words.size and ending?.base_of(word.text) is some(base) {
    chars_of(base)
  } else {
    chars_of(word.text)
  }

  as_written(words, ending, count - 1) + joint + text
}

pub spec fn with_small_first(chars: [Char]) -> List<Char> {
  if chars.size == 0 { chars } else { chars.with_item_at(0, unicode.lower_char(chars[0])) }
}

// The phrase is written as `spelling`, or would be but for the capital that starts its sentence.
pub spec fn is_spelled(words: [Word], ending: Ending?, spelling: Str) -> Bool {
  written = as_written(words, ending, words.size)
  chars_of(spelling) == written
    or (words.size > 0
      and words[0].starts_sentence
      and chars_of(spelling) == with_small_first(written))
}

// No title or shouting excuses a capital, and no sentence starts in the middle.
pub spec fn is_in_one_sentence(words: [Word]) -> Bool {
  every at, word in words {
    word.casing == :sentence and (at == 0 or not word.starts_sentence)
  }
}

// An ending is no part of a form, so "sign-ins" has the same one as "sign-in".
pub fn Form.of(words: [Word], ending: Ending? = none) -> Form {
  // A capital that starts a sentence is always excused, and in plain prose nothing else is.
  claim every spelling: Text {
    if is_spelled(words, ending, spelling) { result.could_be(spelling) }
  }

  claim every spelling: Text {
    if is_in_one_sentence(words) and result.could_be(spelling) {
      is_spelled(words, ending, spelling)
    }
  }

  var letters = List<Letter>()
  for at, word in words {
    invariant letters.map(letter => letter.written) == as_written(words, ending, at)
    invariant if letters.size > 0 and words[0].starts_sentence {
      letters[0].lowered == unicode.lower_char(letters[0].written)
    }

    invariant if is_in_one_sentence(words) {
      every i in 0..letters.size {
        letters[i].lowered == letters[i].written or (i == 0 and words[0].starts_sentence)
      }
    }

    invariant if at > 0 { letters.size > 0 or at == 1 }

    if at > 0 { add_letters(edit letters, word.joint.text, :nothing) }
    base = if at == words.size - 1 { ending?.base_of(word.text) } else { none }
    add_letters(edit letters, base else word.text, excused_in(word))
  }

  Form { letters }
}

// Which of a word's capitals its position explains.
type Excused = nothing | first | all

fn excused_in(word: Word) -> Excused {
  if word.casing == :capitals { return :all }
  if word.starts_sentence or word.casing == :title { :first } else { :nothing }
}

spec fn is_letter_at(letter: Letter, chars: [Char], at: Int, excused: Excused) -> Bool {
  is_excused = excused == :all or (excused == :first and at == 0)
  0 <= at < chars.size
    and letter.written == chars[at]
    and letter.lowered == if is_excused { unicode.lower_char(chars[at]) } else { chars[at] }
}

fn add_letters(edit letters: List<Letter>, text: Str, excused: Excused) {
  spec chars = chars_of(text)
  claim letters.size == (old letters).size + chars.size
    and letters[..(old letters).size] == old letters
  claim every at in (old letters).size..letters.size {
    is_letter_at(letters[at], chars, at - (old letters).size, excused)
  }

  first = letters.size
  for c in text.chars {
    invariant chars_of(_rest) == chars[letters.size - first..]

    is_explained = excused == :all or (excused == :first and letters.size == first)
    letters.push(Letter {
      written: c,
      lowered: if is_explained { unicode.lower_char(c) } else { c },
    })
  }
}

// Also fits the spelling whose first letter is in lower case.
pub fn Form.excuse_first_capital(edit self) {
  claim every spelling: Text {
    if (old self).could_be(spelling) { @could_be(spelling) }
  }

  @letters[0].lowered = unicode.lower_char(@letters[0].written)
}

pub fn Form.fits(self, spelling: Str) -> Bool {
  claim result == @could_be(spelling)

  chars = spelling.char_list()
  chars.size == @letters.size and every at in 0..chars.size { @letters[at].fits(chars[at]) }
}

// Returns the form that fits just the spellings that both fit, or none if there aren't any.
pub fn Form.common(self, other: Form) -> Form? {
  claim every spelling: Text {
    (result is some(both) and both.could_be(spelling))
      == (@could_be(spelling) and other.could_be(spelling))
  }

  if @letters.size != other.letters.size { return none }
  var letters = List<Letter>()
  for at, letter in @letters {
    invariant letters.size == at and every i in 0..at {
      every c: Char {
        letters[i].fits(c) == (@letters[i].fits(c) and other.letters[i].fits(c))
      }
    }

    theirs = other.letters[at]
    letters.push(match (theirs.fits(letter.written), theirs.fits(letter.lowered)) {
      (true, true) => letter
      (true, false) => certain(letter.written)
      (false, true) => certain(letter.lowered)
      (false, false) => return none
    })
  }

  Form { letters }
}

fn Form.unknowns(self) -> Int { @letters.count(letter => letter.written != letter.lowered) }

fn Form.text_by(self, pick: fn(Letter) -> Char) -> Text { text_of(@letters.map(pick)) }

fn text_of(chars: [Char]) -> Text {
  claim chars_of(result) == chars

  text = Text.from_chars(chars)
  spec decoded = text.char_list()
  prove decoded.size == chars.size
  text
}

fn Form.written(self) -> Text {
  claim @could_be(result)

  @text_by(letter => letter.written)
}

fn Form.lowered(self) -> Text {
  claim @could_be(result)

  @text_by(letter => letter.lowered)
}

// Folding alone would keep İ from the i that it may stand for at the start of a sentence.
fn caseless_char(c: Char) -> Char { unicode.fold_char(unicode.lower_char(c)) }

// Two spellings differ only in capitals if this is the same for both.
pub spec fn without_case(spelling: Str) -> List<Char> {
  chars_of(spelling).map(c => caseless_char(c))
}

pub spec fn Form.without_case(self) -> List<Char> {
  @letters.map(letter => caseless_char(letter.written))
}

pub fn caseless(spelling: Str) -> List<Char> {
  claim result == without_case(spelling)

  spelling.char_list().map(c => caseless_char(c))
}

pub fn Form.caseless(self) -> List<Char> {
  // The prover can't see Unicode's tables, so this is checked as it runs.
  require every letter in @letters {
    caseless_char(letter.lowered) == caseless_char(letter.written)
  }

  claim result == @without_case()
  claim every spelling: Text {
    if @could_be(spelling) { without_case(spelling) == result }
  }

  @letters.map(letter => caseless_char(letter.written))
}

// Returns the spellings that compete among `forms`, beginning with the `given` ones. A form only
// adds a spelling if it fits none so far, and those with the fewest unknown capitals go first.
pub fn spellings(forms: [Form], given: [Text]) -> List<Text> {
  // Each form fits one, and none is made up or added twice.
  claim every form in forms {
    any spelling in result { form.could_be(spelling) }
  }

  claim every spelling in result {
    given.has(spelling) or any form in forms { form.could_be(spelling) }
  }

  claim every j in given.size..result.size {
    every i in 0..j { result[i] != result[j] }
  }

  // If one spelling would explain them all, nothing competes with it.
  claim every spelling: Text {
    if given.is_empty() and every form in forms { form.could_be(spelling) } { result.size <= 1 }
  }

  var found = given.map(spelling => Form.exact(spelling))
  surest_first = forms.sorted_by(form => (form.unknowns(), form.written()))
  for at, form in surest_first {
    invariant found.size >= given.size
    invariant every seen in surest_first[..at] {
      any known in found { is_within(known, seen) }
    }

    invariant every i in 0..given.size {
      every spelling: Text {
        if found[i].could_be(spelling) { spelling == given[i] }
      }
    }

    invariant every i in given.size..found.size {
      any seen in forms { is_within(found[i], seen) }
    }

    invariant every j in given.size..found.size {
      every i in 0..j { are_apart(found[i], found[j]) }
    }

    invariant every spelling: Text {
      if given.is_empty() and every seen in forms { seen.could_be(spelling) } {
        found.size <= 1 and every known in found { known.could_be(spelling) }
      }
    }

    add_or_narrow(edit found, form)
  }

  // Where a capital is still unknown, follow the other spellings. So "Signin" is shown as "signin"
  // beside "sign-in", but "Github" keeps its capital beside "GitHub".
  is_common_noun = found.any(form => not prose.has_capital(form.written()))
  found.map(form => {
    if is_common_noun and not prose.has_capital(form.lowered()) {
      form.lowered()
    } else {
      form.written()
    }
  })
}

spec fn is_within(narrow: Form, wide: Form) -> Bool {
  every spelling: Text {
    if narrow.could_be(spelling) { wide.could_be(spelling) }
  }
}

spec fn are_apart(a: Form, b: Form) -> Bool {
  every spelling: Text { not (a.could_be(spelling) and b.could_be(spelling)) }
}

spec fn is_overlap(both: Form, a: Form, b: Form) -> Bool {
  every spelling: Text {
    both.could_be(spelling) == (a.could_be(spelling) and b.could_be(spelling))
  }
}

fn add_or_narrow(edit found: List<Form>, form: Form) {
  claim if found.size == (old found).size {
    any at in 0..found.size {
      is_overlap(found[at], (old found)[at], form)
        and found == (old found).with_item_at(at, found[at])
    }
  } else {
    found == old found + [form] and every known in old found { are_apart(known, form) }
  }

  for at in 0..found.size {
    if found[at].common(form) is some(narrowed) {
      found[at] = narrowed
      return
    }
  }

  found.push(form)
}
