// Collects the terms of a glossary and a set of documents, and finds the phrases that use them.
//
// Each glossary phrase, word, hyphenated compound and capitalized name is a term. Any words that
// have a term's key are a use of it, so "sign in" is noticed once there's a "signin".
import ./endings { Ending }
import ./english
import ./glossary { Glossary, Rule }
import ./inflections { Evidence, Reading }
import ./keys { Cursor, Index }
import ./longest { Match }
import ./names
import ./plain_english { Exceptions }
import ./prose { Word }

type Term {
  rule: Rule? = none,
  evidence: Evidence = Evidence {},
  needs_capitals: Bool = false,  // The glossary has it as IT or US, which "it" and "us" aren't.
  is_name: Bool = false,         // Someone wrote it like Control Panel, in mid-sentence.
}

// A term's number is its position in `terms`. `index` finds it by its key.
pub type Lexicon { terms: List<Term>, index: Index, exceptions: Exceptions }

pub fn Lexicon.of(words: [Word], style: Glossary) -> Lexicon {
  var lexicon = Lexicon { terms: [], index: Index.new(), exceptions: Exceptions.new() }
  for key, rule in style.rules {
    term = lexicon.add(key)
    banned = style.banned_spellings(key)
    lexicon.terms[term] = Term {
      rule,
      evidence: Evidence {
        is_in_glossary: true,
        is_banned: not banned.is_empty(),
        capital_s: inflections.capital_s_under(banned),
        has_small_letters: style.has_small_letters(key),
      },
      needs_capitals: english.is_common(key) and style.is_in_capitals(key),
    }
  }

  lexicon.add_written_terms(words)
  lexicon.note_bare_uses(words)
  lexicon
}

pub fn Lexicon.term_count(self) -> Size { @terms.size }

pub fn Lexicon.rule_for(self, term: Size) -> read Rule? { @terms[term].rule }

pub fn Lexicon.is_name(self, term: Size) -> Bool { @terms[term].is_name }

pub fn Lexicon.term_with_key(self, key: Str) -> Size? { @index.number_after(Cursor {}, key) }

// A banned phrase is counted in the group of its replacement.
pub fn Lexicon.group_of(self, term: Size) -> Size {
  some(:replace(key)) = @terms[term].rule else return term
  @term_with_key(key) else panic("each replacement is in the glossary")
}

// Returns the spellings that the glossary allows, or none if it doesn't know the term.
pub fn Lexicon.allowed(self, term: Size) -> List<Text>? {
  match try @terms[term].rule {
    :prefer(spellings) => spellings
    :replace(_) | :ban => []
  }
}

fn Lexicon.add(edit self, key: Str, is_guess: Bool = false) -> Size {
  number = @index.add(key, @terms.size)
  if number == @terms.size { @terms.push(Term { evidence: Evidence { is_guess: true } }) }
  if is_guess or not @terms[number].evidence.is_guess { return number }

  @terms[number].evidence.is_guess = false
  for base in Ending.all.filter_map(ending => ending.base_of(key)) {
    if can_have_variants(base) { _ = @add(base, is_guess: true) }
  }

  number
}

// Notes how each term is written with no ending. "sign-ins" suggests a term "signin", which is real
// if someone wrote it, even just as "sign in".
fn Lexicon.note_bare_uses(edit self, words: [Word]) {
  var terms = copy @terms
  for from in 0..words.size {
    @each_phrase(words, from, (last, cursor) => {
      term = @index.number_after(cursor, words[last].text) else return
      phrase = words[from..last + 1]
      edit noted = terms[term].evidence
      if (noted.is_guess or not noted.has_small_letters) and @term_used(term, phrase) is not none {
        noted.is_guess = false
        if prose.any_lower_case(phrase) { noted.has_small_letters = true }
      }
    })
  }

  @terms = terms
}

fn Lexicon.add_written_terms(edit self, words: [Word]) {
  for at, word in words {
    if not prose.has_letter(word.text) or not can_have_variants(word.text) { continue }
    term = @add(keys.key_of(words[at..at + 1]))
    if inflections.could_be_acronym(word.text) { @terms[term].evidence.is_acronym = true }
  }

  for (from, to) in prose.runs(words, at => words[at].joint == :hyphen) {
    if words[from..to].any(word => prose.has_letter(word.text)) {
      _ = @add_compound(words[from..to])
    }
  }

  for (from, to) in names.find(words) { @add_name(words[from..to]) }
}

// "IT" isn't a variant of "it", nor the A of "Appendix A" of "a", nor "X's" of "x's".
fn can_have_variants(word: Str) -> Bool {
  bare = word.strip_suffix("'s") else word.trim_suffix("'S")
  bare.char_count() > 1 and not english.is_common(word)
}

fn Lexicon.add_compound(edit self, phrase: [Word]) -> Size {
  term = @add(keys.key_of(phrase))
  if plain_english.has_common_word(phrase) {
    for variant in @variants_of(phrase) { @exceptions.add_compound(variant, phrase) }
  }

  term
}

fn Lexicon.add_name(edit self, phrase: [Word]) {
  term = if plain_english.is_plain(phrase) {
    @add_plain_name(phrase)
  } else {
    @add_compound(phrase)
  }

  @terms[term].is_name = true
  if @exceptions.name_beside(term) is some(name) { @terms[name].is_name = true }
}

// Adds the term that has the phrase's key, and beside it a term for the spaced name.
fn Lexicon.add_plain_name(edit self, phrase: [Word]) -> Size {
  term = @add(keys.key_of(phrase))
  for variant in @variants_of(phrase) {
    if @exceptions.name_beside(variant) is none {
      @exceptions.add_name(variant, @terms.size)
      @terms.push(Term {})
    }
  }

  term
}

// Returns the terms that the phrase could spell, with or without an ending.
fn Lexicon.variants_of(self, phrase: [Word]) -> List<Size> {
  keys.variants(phrase).filter_map(key => @term_with_key(key))
}

// Visits the last word of each phrase that starts at `from` and could be a term. The cursor has
// passed the words before that one.
fn Lexicon.each_phrase(self, words: [Word], from: Size, visit: fn(Size, Cursor)) {
  var cursor = Cursor {}
  for last in from..words.size {
    if last > from {
      if not words[last].joint.is_in_phrase { return }
      cursor = @index.advance(cursor, keys.link(words[last - 1], words[last])) else return
    }

    visit(last, cursor)
    cursor = @index.advance(cursor, words[last].text) else return
  }
}

// Returns every phrase that spells a term, in order of where it starts. They may overlap.
pub fn Lexicon.find_matches(self, words: [Word]) -> List<Match> {
  var matches = List<Match>()
  for from in 0..words.size {
    @each_phrase(words, from, (last, cursor) => {
      phrase = words[from..last + 1]
      (spelled, ending) = @term_spelled(cursor, phrase) else return
      term = @term_used(spelled, phrase) else return
      letters = cursor.letters + words[last].text.char_count()
      is_in_glossary = @is_in_glossary(term)
      matches.push(Match { from, to: last + 1, term, ending, letters, is_in_glossary })
    })
  }

  matches
}

// `phrase` has the key of `term`. Returns the term that it's really a use of, if any.
fn Lexicon.term_used(self, term: Size, phrase: [Word]) -> Size? {
  if @terms[term].is_lookalike(phrase) { return none }
  if @is_in_glossary(term) { term } else { @exceptions.term_used(term, phrase) }
}

// Returns true for ordinary English that only happens to have this term's key.
fn Term.is_lookalike(self, phrase: [Word]) -> Bool {
  match phrase {
    [word] => @needs_capitals and prose.has_lower_case(word.text)
    [first, second, ..] =>
      @rule is none and second.joint == :space and english.is_chance_pair(first.text, second.text)
    [] => false
  }
}

fn Lexicon.is_in_glossary(self, term: Size) -> Bool { @terms[term].rule is not none }

// Returns the term that `phrase` spells, and the ending that it has to lose for that. The cursor
// has passed all but its last word. A glossary phrase is always itself, as "Windows" is if it's
// preferred.
fn Lexicon.term_spelled(self, cursor: Cursor, phrase: [Word]) -> (Size, Ending?)? {
  word = phrase[phrase.size - 1]
  whole = @index.number_after(cursor, word.text)
  if whole is some(term) and @is_in_glossary(term) { return (term, none) }

  unchanged = if whole is some(term) { @terms[term].evidence } else { Evidence {} }
  for ending in Ending.all {
    base = ending.base_of(word.text) else continue
    bare = @index.number_after(cursor, base) else continue
    reading = Reading { phrase, base, ending, letters: cursor.letters + base.char_count() }
    if inflections.loses_ending(reading, @terms[bare].evidence, unchanged) { return (bare, ending) }
  }

  (try whole, none)
}
