// Finds capitalized names, such as "Control Panel". A name is compared as a whole, so its "Panel"
// isn't a variant of "panel".
import ./longest { Match }
import ./prose { Word }

// Returns the range of words in each name. Only capitals that nothing else explains can show one.
pub fn find(words: [Word]) -> List<(Int, Int)> {
  prose.runs(words, at => {
    words[at].joint is :space | :hyphen and is_name_part(words[at - 1]) and is_name_part(words[at])
  })
}

fn is_name_part(word: Word) -> Bool {
  is_capitalized(word)
    and prose.has_lower_case(word.text)
    and not word.starts_sentence
    and word.casing == :sentence
}

fn is_capitalized(word: Word) -> Bool { prose.has_capital(word.text.first_chars(1)) }

// Says for each word whether it's part of a name that has all its capitals. `is_name` is asked
// about each match's term.
pub fn words_in_names(words: [Word], matches: [Match], is_name: fn(Size) -> Bool) -> List<Bool> {
  var is_in_name = List.filled(words.size, false)
  for found in matches {
    phrase = words[found.from..found.to]
    if is_name(found.term) and phrase.size > 1 and phrase.all(word => is_capitalized(word)) {
      for at in found.from..found.to { is_in_name[at] = true }
    }
  }

  is_in_name
}
