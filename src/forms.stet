// A form is a phrase as it was written, along with what's unknown about its capitals. "Sign-in" at
// the start of a sentence is one form, which fits two spellings: "Sign-in" and "sign-in".
import unicode
import ./endings { Ending }
import ./prose { Word }

// The two differ only for a capital that its position explains.
data Letter { written: Char, lowered: Char }

pub type Form { letters: List<Letter> }

fn certain(c: Char) -> Letter { Letter { written: c, lowered: c } }

fn Letter.fits(self, c: Char) -> Bool { c == @written or c == @lowered }

// The form that fits `spelling` and nothing else.
pub fn Form.exact(spelling: Str) -> Form {
  Form { letters: spelling.char_list().map(c => certain(c)) }
}

// An ending is no part of a form, so "sign-ins" has the same one as "sign-in".
pub fn Form.of(words: [Word], ending: Ending? = none) -> Form {
  var letters = List<Letter>()
  for at, word in words {
    if at > 0 {
      for c in word.joint.text.chars { letters.push(certain(c)) }
    }

    first = letters.size
    base = if at == words.size - 1 { ending?.base_of(word.text) } else { none }
    for c in (base else word.text).chars {
      is_explained = word.casing == :capitals
        or (letters.size == first and (word.starts_sentence or word.casing == :title))
      letters.push(Letter {
        written: c,
        lowered: if is_explained { unicode.lower_char(c) } else { c },
      })
    }
  }

  Form { letters }
}

// Also fits the spelling whose first letter is in lower case.
pub fn Form.excuse_first_capital(edit self) {
  @letters[0].lowered = unicode.lower_char(@letters[0].written)
}

pub fn Form.fits(self, spelling: Str) -> Bool {
  chars = spelling.char_list()
  chars.size == @letters.size and every at in 0..chars.size { @letters[at].fits(chars[at]) }
}

// Returns the form that fits just the spellings that both fit, or none if there aren't any.
pub fn Form.common(self, other: Form) -> Form? {
  if @letters.size != other.letters.size { return none }
  var letters = List<Letter>()
  for at, letter in @letters {
    theirs = other.letters[at]
    letters.push(match (theirs.fits(letter.written), theirs.fits(letter.lowered)) {
      (true, true) => letter
      (true, false) => certain(letter.written)
      (false, true) => certain(letter.lowered)
      (false, false) => return none
    })
  }

  Form { letters }
}

fn Form.unknowns(self) -> Int { @letters.count(letter => letter.written != letter.lowered) }

fn Form.text_by(self, pick: fn(Letter) -> Char) -> Text {
  var text = ""
  for letter in @letters { text.push_char(pick(letter)) }
  text
}

fn Form.written(self) -> Text { @text_by(letter => letter.written) }

fn Form.lowered(self) -> Text { @text_by(letter => letter.lowered) }

// Returns the spellings that compete among `forms`, beginning with the `given` ones. A form only
// adds a spelling if it fits none so far, and those with the fewest unknown capitals go first.
pub fn spellings(forms: [Form], given: [Text]) -> List<Text> {
  var found = given.map(spelling => Form.exact(spelling))
  for form in forms.sorted_by(each_form => (each_form.unknowns(), each_form.written())) {
    add_or_narrow(edit found, form)
  }

  // Where a capital is still unknown, follow the other spellings. So "Signin" is shown as "signin"
  // beside "sign-in", but "Github" keeps its capital beside "GitHub".
  is_common_noun = found.any(form => not prose.has_capital(form.written()))
  found.map(form => {
    if is_common_noun and not prose.has_capital(form.lowered()) {
      form.lowered()
    } else {
      form.written()
    }
  })
}

fn add_or_narrow(edit found: List<Form>, form: Form) {
  for edit known in found {
    if known.common(form) is some(narrowed) {
      known = narrowed
      return
    }
  }

  found.push(form)
}
