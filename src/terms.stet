// Finds the terms that the documents write in more than one way, and groups their uses.
//
// Each glossary phrase, word, hyphenated compound and capitalized name is a term. Any words that
// have a term's key are a use of it, so "sign in" is noticed once there's a "signin".
import ./capitals
import ./endings { Ending }
import ./english
import ./forms { Form, without_case }
import ./glossary { Ban, Glossary, Rule }
import ./keys { Cursor, Index }
import ./longest { Match }
import ./prose { Word }
import ./tally { Group, Occurrence }
import ./vote { Verdict }

part proofs/terms

type Term {
  rule: Rule? = none,
  ban: Ban? = none,
  has_small_letters: Bool = false,  // Someone wrote it with one, and with no ending.
  is_guess: Bool = false,  // It's a term less an ending, and hasn't been seen without one.
  needs_capitals: Bool = false,  // The glossary has it as IT or US, which "it" and "us" aren't.
  is_acronym: Bool = false,  // Someone wrote it like HTTPS, so its s isn't an ending.
  is_name: Bool = false,  // Someone wrote it like Control Panel, in the middle of a sentence.
}

// Could one spelling explain all of a term's matches so far?
type Agreement = unseen | agreed(Form) | contested

// The terms of a glossary and a set of documents. A term's position in `terms` is its number in
// `index`.
pub type Lexicon {
  index: Index,
  terms: List<Term>,
  compounds: Set<(Size, Breaks)> = Set(),  // How hyphens have divided terms that have common words.
  spaced_names: Map<Size, Size> = Map(),   // From the term for MyAccount to the one for My Account.
}

// The length of each word but the last, which tells "no table" from "not able".
type Breaks = List<Int>

fn breaks_of(phrase: [Word]) -> Breaks {
  phrase[..phrase.size - 1].map(word => word.text.char_count())
}

pub fn Lexicon.of(words: [Word], style: Glossary) -> Lexicon {
  var lexicon = Lexicon { index: Index.new(), terms: [] }
  for key, rule in style.rules {
    term = lexicon.add(key)
    lexicon.terms[term] = Term {
      rule,
      ban: style.bans.get(key),
      has_small_letters: style.has_small_letters(key),
      needs_capitals: english.is_common(key) and style.is_in_capitals(key),
    }
  }

  lexicon.add_written_terms(words)
  lexicon.note_bare_uses(words)
  lexicon
}

// Returns the groups that have something to report, in the order of their first uses.
pub fn find_groups(words: [Word], lexicon: Lexicon, ignore_case: Bool = false) -> List<Group> {
  var matches = lexicon.find_matches(words)
  is_in_name = lexicon.words_in_names(words, matches)
  var agreements = List.filled(lexicon.terms.size, Agreement.unseen)
  for found in matches {
    agreements[found.term].note(form_of(found, words, is_in_name))
  }

  // A phrase that's always written one way doesn't compete for its words. Otherwise one
  // "Github-hosted" would hide its "Github".
  matches.retain(found => found.is_in_glossary or agreements[found.term] is :contested)

  lexicon.keep_endings(edit matches, words)
  lexicon.tally_groups(matches, words, is_in_name, ignore_case)
    .filter(group => group.has_findings())
}

// Advice leaves out endings. So "warnings" is a term of its own under a ban on "warn", which passes
// it but finds "warning".
fn Lexicon.keep_endings(self, edit matches: List<Match>, words: [Word]) {
  unfit = Set.of(matches.filter(found => @needs_ending(found, words)).map(found => found.term))
  if unfit.is_empty() { return }
  matches = matches.filter_map(found => {
    if not unfit.has(found.term) { return found }
    whole = try @index.number_after(Cursor {}, keys.key_of(words[found.from..found.to]))
    Match { ..found, term: whole, ending: none }
  })
}

// Returns true if the glossary finds nothing in a phrase, but objects to it without its ending.
fn Lexicon.needs_ending(self, found: Match, words: [Word]) -> Bool {
  if found.is_in_glossary { return false }
  base = found.ending?.base_of(words[found.to - 1].text) else return false
  var bare = copy words[found.from..found.to]
  bare[bare.size - 1].text = base
  not @glossary_matches(bare).is_empty()
    and (@bans_part_of(bare) or @respelled(bare) != prose.phrase_text(bare))
    and @glossary_matches(words[found.from..found.to]).is_empty()
}

pub fn Lexicon.bans_part_of(self, phrase: [Word]) -> Bool {
  @glossary_matches(phrase).any(found => @terms[found.term].rule is some(:ban | :replace(_)))
}

// Writes `phrase` with the glossary's spelling of each preferred phrase in it. Endings stay on.
pub fn Lexicon.respelled(self, phrase: [Word]) -> Text {
  var words = copy phrase
  for _, found in reverse @glossary_matches(phrase) {
    some(:prefer(allowed)) = @terms[found.term].rule else continue
    form = Form.of(phrase[found.from..found.to], found.ending)
    spelling = allowed.first_where(one => form.fits(one)) else allowed[0]
    words[found.from].text = found.ending?.added_to(spelling) else spelling
    words.remove_range(found.from + 1, found.to)
  }

  prose.phrase_text(words)
}

// Returns the glossary's phrases in `phrase`, in order. The words around it have no say, since an
// author who's advised to write it won't have those.
fn Lexicon.glossary_matches(self, phrase: [Word]) -> List<Match> {
  matches = @find_matches(phrase).filter(found => found.is_in_glossary)
  longest.choose(matches, phrase.size).sorted_by(found => found.from)
}

// Returns every group, even those with nothing to report.
fn Lexicon.tally_groups(
  self,
  matches: [Match],
  words: [Word],
  is_in_name: [Bool],
  ignore_case: Bool,
) -> List<Group> {
  // Together the groups count each chosen phrase once.
  claim result.sum(group => group.total()) == longest.choose(matches, words.size).size
  spec entries = @sort_into_groups(matches, words.size).entry_list()
  claim result.size == entries.size and every at, entry in entries {
    is_tally_of(result[at], entry.value, words, @terms[entry.key].allowed(), ignore_case)
  }

  var groups = List<Group>()
  by_term = @sort_into_groups(matches, words.size)
  for term, chosen in by_term {
    groups.push(tally_matches(chosen, words, is_in_name, @terms[term].allowed(), ignore_case))
  }

  groups
}

// Chooses among the matches, and gives each that's chosen to one group, in reading order.
fn Lexicon.sort_into_groups(self, matches: [Match], word_count: Size) -> Map<Size, List<Match>> {
  spec chosen = longest.choose(matches, word_count)
  claim result.entry_list().sum(entry => entry.value.size) == chosen.size
  claim every found in chosen {
    result.get(@group_of(found.term)) is some(group) and group.has(found)
  }

  claim every term, group in result {
    every found in group { chosen.has(found) and @group_of(found.term) == term }
  }

  // No word is counted twice, in one group or in two.
  claim every _, group in result { is_in_reading_order(group) }

  claim every term, group in result {
    every other_term, other in result {
      term == other_term or every a in group {
        every b in other { not longest.overlaps(a, b) }
      }
    }
  }

  in_order = longest.choose(matches, word_count).sorted_by(found => found.from)
  prove every j in 0..in_order.size {
    every i in 0..j { not longest.overlaps(in_order[i], in_order[j]) }
  }

  prove is_in_reading_order(in_order)
  groups = in_order.group_by(found => @group_of(found.term))
  proof split_up(in_order, found => @group_of(found.term), groups)
  groups
}

spec fn is_in_reading_order(matches: [Match]) -> Bool {
  every j in 0..matches.size {
    every i in 0..j { matches[i].to <= matches[j].from }
  }
}

// The use is where the match begins, and fits the spelling that it's written in.
spec fn is_use_of(use: Occurrence, found: Match, words: [Word]) -> Bool {
  found.to <= words.size and use.place == words[found.from].place and every spelling: Text {
    if is_spelled(found, words, spelling) { use.form.could_be(spelling) }
  }
}

spec fn is_spelled(found: Match, words: [Word], spelling: Str) -> Bool {
  found.to <= words.size and forms.is_spelled(words[found.from..found.to], found.ending, spelling)
}

// It isn't in a title or shouted, and isn't one word of a name, unless the glossary has that word.
spec fn is_in_plain_prose(found: Match, words: [Word], is_in_name: [Bool]) -> Bool {
  found.to <= words.size
    and forms.is_in_one_sentence(words[found.from..found.to])
    and (found.is_in_glossary or found.to > found.from + 1 or is_in_name.get(found.from) == false)
}

spec fn goes_against(found: Match, words: [Word], verdict: Verdict) -> Bool {
  match verdict {
    :glossary(allowed) => every spelling in allowed { not is_spelled(found, words, spelling) }
    :majority(winner) => not is_spelled(found, words, winner)
    :tie(tied) => any spelling in tied { not is_spelled(found, words, spelling) }
  }
}

// With `ignore_case`, a group keeps each use under its row's capitals, and not its own.
spec fn is_tally_of(
  group: Group,
  matches: [Match],
  words: [Word],
  allowed: List<Text>?,
  ignore_case: Bool,
) -> Bool {
  group.total() == matches.size
    and group.uses.size == matches.size
    and (every at, found in matches { words.get(found.from)?.place == group.uses[at].place })
    and (ignore_case or every at, found in matches { is_use_of(group.uses[at], found, words) })
    and if allowed is some(spellings) { group.verdict is :glossary(named) and named == spellings }
}

fn tally_matches(
  matches: [Match],
  words: [Word],
  is_in_name: [Bool],
  allowed: List<Text>?,
  ignore_case: Bool,
) -> Group {
  claim is_tally_of(result, matches, words, allowed, ignore_case)

  // A capital that merely starts a sentence never makes a variant. It's no reason to report a
  // group, or to list a use of the right spelling in one that's reported.
  claim every spelling: Text {
    if (every found in matches { is_spelled(found, words, spelling) })
        and (allowed?.has(spelling) else true) {
      not result.has_findings()
    }
  }

  claim every at, found in matches {
    every spelling: Text {
      if is_spelled(found, words, spelling) and result.verdict.accepts(spelling) {
        not result.lists(result.uses[at])
      }
    }
  }

  // Nor does it excuse anything else. A use that's spelled some other way is listed.
  claim every at, found in matches {
    if (not ignore_case or allowed is not none)
        and is_in_plain_prose(found, words, is_in_name)
        and goes_against(found, words, result.verdict) {
      result.lists(result.uses[at])
    }
  }

  // If a vote ignores case, a use is listed unless it's the winner but for its capitals.
  claim every at, found in matches {
    every spelling: Text {
      if ignore_case and allowed is none and is_spelled(found, words, spelling) {
        result.lists(result.uses[at])
          == not (result.verdict is :majority(winner)
            and without_case(winner) == without_case(spelling))
      }
    }
  }

  var uses = List<Occurrence>()
  for at, found in matches {
    invariant uses.size == at and every i in 0..at { is_use_of(uses[i], matches[i], words) }
    invariant every i in 0..at {
      if is_in_plain_prose(matches[i], words, is_in_name) {
        every spelling: Text {
          if uses[i].form.could_be(spelling) { is_spelled(matches[i], words, spelling) }
        }
      }
    }

    uses.push(Occurrence {
      form: form_of(found, words, is_in_name),
      place: words[found.from].place,
      text: prose.phrase_text(words[found.from..found.to]),
    })
  }

  group = if ignore_case {
    capitals.tally_ignoring_case(uses, allowed)
  } else {
    tally.tally(uses, allowed)
  }

  prove every at, found in matches {
    if is_in_plain_prose(found, words, is_in_name) and goes_against(found, words, group.verdict) {
      not tally.obeys(uses[at].form, group.verdict)
    }
  }

  prove if not ignore_case or allowed is not none {
    every at, use in uses {
      group.lists(group.uses[at]) == not tally.obeys(use.form, group.verdict)
    }
  }

  group
}

// A banned phrase is counted in the group of its replacement.
fn Lexicon.group_of(self, term: Size) -> Size {
  some(:replace(key)) = @terms[term].rule else return term
  @index.number_after(Cursor {}, key) else panic("each replacement is in the glossary")
}

fn Term.allowed(self) -> List<Text>? {
  match try @rule {
    :prefer(spellings) => spellings
    :replace(_) | :ban => []
  }
}

fn Lexicon.add(edit self, key: Str, is_guess: Bool = false) -> Size {
  number = @index.add(key)
  if number == @terms.size { @terms.push(Term { is_guess: true }) }
  if is_guess or not @terms[number].is_guess { return number }

  @terms[number].is_guess = false
  for base in Ending.all.filter_map(ending => ending.base_of(key)) {
    if can_have_variants(base) { _ = @add(base, is_guess: true) }
  }

  number
}

// Notes how each term is written with no ending. "sign-ins" suggests a term "signin", which is real
// if someone wrote it, even just as "sign in".
fn Lexicon.note_bare_uses(edit self, words: [Word]) {
  var terms = copy @terms
  for from in 0..words.size {
    @each_phrase(words, from, (last, cursor) => {
      term = @index.number_after(cursor, words[last].text) else return
      phrase = words[from..last + 1]
      edit noted = terms[term]
      if (noted.is_guess or not noted.has_small_letters) and @term_used(term, phrase) is not none {
        noted.is_guess = false
        if has_lower_case(phrase) { noted.has_small_letters = true }
      }
    })
  }

  @terms = terms
}

fn has_lower_case(phrase: [Word]) -> Bool { phrase.any(word => prose.has_lower_case(word.text)) }

fn Lexicon.add_written_terms(edit self, words: [Word]) {
  for at, word in words {
    if not prose.has_letter(word.text) or not can_have_variants(word.text) { continue }
    term = @add(keys.key_of(words[at..at + 1]))
    if endings.is_acronym_in_s(word.text) { @terms[term].is_acronym = true }
  }

  for (from, to) in runs(words, at => words[at].joint == :hyphen) {
    if words[from..to].any(word => prose.has_letter(word.text)) { _ = @add_phrase(words[from..to]) }
  }

  for (from, to) in runs(words, at => {
    words[at].joint is :space | :hyphen and is_name_part(words[at - 1]) and is_name_part(words[at])
  }) {
    term = @add_phrase(words[from..to])
    @terms[term].is_name = true
    if @spaced_names.get(term) is some(spaced) { @terms[spaced].is_name = true }
  }
}

// "IT" isn't a variant of "it", nor the A of "Appendix A" of "a", nor "X's" of "x's".
fn can_have_variants(word: Str) -> Bool {
  bare = word.strip_suffix("'s") else word.trim_suffix("'S")
  bare.char_count() > 1 and not english.is_common(word)
}

// Adds a hyphenated compound or a name. Either shows that its words are more than plain English.
fn Lexicon.add_phrase(edit self, phrase: [Word]) -> Size {
  term = @add(keys.key_of(phrase))
  if not phrase.any(word => english.stands_alone(word.text)) { return term }

  for key in keys.variants(phrase) {
    variant = @index.number_after(Cursor {}, key) else continue
    if is_plain_english(phrase) {
      spaced = @add(" {key}")  // No phrase's own key has a space.
      @spaced_names[variant] = spaced
    } else {
      @compounds.add((variant, breaks_of(phrase)))
    }
  }

  term
}

fn is_name_part(word: Word) -> Bool {
  is_capitalized(word)
    and prose.has_lower_case(word.text)
    and not word.starts_sentence
    and word.casing == :sentence
}

fn is_capitalized(word: Word) -> Bool { prose.has_capital(word.text.first_chars(1)) }

// Says for each word whether it's part of a name that has all its capitals.
fn Lexicon.words_in_names(self, words: [Word], matches: [Match]) -> List<Bool> {
  var is_in_name = List.filled(words.size, false)
  for found in matches {
    phrase = words[found.from..found.to]
    if @terms[found.term].is_name and phrase.size > 1 and phrase.all(word => is_capitalized(word)) {
      for at in found.from..found.to { is_in_name[at] = true }
    }
  }

  is_in_name
}

// Returns each longest stretch of two or more words in which all but the first continue it.
fn runs(words: [Word], continues: fn(Int) -> Bool) -> List<(Int, Int)> {
  var found = List<(Int, Int)>(), from = 0
  for at in 1..=words.size {
    if at < words.size and continues(at) { continue }
    if at - from > 1 { found.push((from, at)) }
    from = at
  }

  found
}

// Visits the last word of each phrase that starts at `from` and could be a term. The cursor has
// passed the words before that one.
fn Lexicon.each_phrase(self, words: [Word], from: Size, visit: fn(Size, Cursor)) {
  var cursor = Cursor {}
  for last in from..words.size {
    if last > from {
      if not words[last].joint.is_in_phrase { return }
      cursor = @index.advance(cursor, keys.link(words[last - 1], words[last])) else return
    }

    visit(last, cursor)
    cursor = @index.advance(cursor, words[last].text) else return
  }
}

// Returns every phrase that spells a term, in order of where it starts. They may overlap.
fn Lexicon.find_matches(self, words: [Word]) -> List<Match> {
  var matches = List<Match>()
  for from in 0..words.size {
    @each_phrase(words, from, (last, cursor) => {
      phrase = words[from..last + 1]
      (spelled, ending) = @term_spelled(cursor, phrase) else return
      term = @term_used(spelled, phrase) else return
      letters = cursor.letters + words[last].text.char_count()
      is_in_glossary = @is_in_glossary(term)
      matches.push(Match { from, to: last + 1, term, ending, letters, is_in_glossary })
    })
  }

  matches
}

// `phrase` has the key of `term`. Returns the term that it's really a use of, if any.
fn Lexicon.term_used(self, term: Size, phrase: [Word]) -> Size? {
  if @terms[term].is_lookalike(phrase) { return none }
  is_use = @is_in_glossary(term)
    or not is_plain_english(phrase)
    or @compounds.has((term, breaks_of(phrase)))
  if is_use { term } else { try @spaced_names.get(term) }
}

// Returns true if only spaces join some common word to the rest of the phrase, as in "process or".
fn is_plain_english(phrase: [Word]) -> Bool {
  if phrase.size == 1 { return false }
  for at, word in phrase {
    is_spaced =
      (at == 0 or word.joint == :space) and phrase.get(at + 1)?.joint is none | some(:space)
    if is_spaced and english.stands_alone(word.text) {
      return not prose.phrase_text(phrase).equals_no_case_ascii("can not")
    }
  }

  false
}

// Returns true for ordinary English that only happens to have this term's key.
fn Term.is_lookalike(self, phrase: [Word]) -> Bool {
  match phrase {
    [word] => @needs_capitals and prose.has_lower_case(word.text)
    [first, second, ..] =>
      @rule is none and second.joint == :space and english.is_chance_pair(first.text, second.text)
    [] => false
  }
}

fn Lexicon.is_in_glossary(self, term: Size) -> Bool { @terms[term].rule is not none }

// Returns the term that `phrase` spells, and the ending that it has to lose for that. The cursor
// has passed all but its last word.
fn Lexicon.term_spelled(self, cursor: Cursor, phrase: [Word]) -> (Size, Ending?)? {
  word = phrase[phrase.size - 1]
  whole = @index.number_after(cursor, word.text)
  if whole is some(term) and @is_in_glossary(term) { return (term, none) }

  // One author's "BUGS" mustn't hide everyone's "bugs" from a rule about "bug".
  is_acronym = whole is some(term) and @terms[term].is_acronym
  for ending in Ending.all {
    base = ending.base_of(word.text) else continue
    term = @index.number_after(cursor, base) else continue
    if @terms[term].is_guess { continue }

    if @terms[term].leaves_capital_s(phrase) { continue }

    // "added" isn't a use of AD, though "SSHed" is one of SSH.
    if ending.makes_verb()
        and @terms[term].is_short_in_capitals(cursor.letters + base.char_count())
        and (prose.has_lower_case(base) or has_lower_case(phrase[..phrase.size - 1])) {
      continue
    }

    if not is_acronym or @is_in_glossary(term) { return (term, ending) }
  }

  (try whole, none)
}

// A ban is left out, since it has to find its phrase whatever the capitals are.
fn Term.is_short_in_capitals(self, letters: Int) -> Bool {
  letters <= 5 and not @has_small_letters and @ban is none
}

// A ban on "bug" finds "BUGS". One on "plain HTTP" passes "plain HTTPS", even if that's shouted,
// but one on "vitamin D" finds "VITAMIN D'S".
fn Term.leaves_capital_s(self, phrase: [Word]) -> Bool {
  last = phrase[phrase.size - 1].text
  match @ban {
    some(:ends_in_small_word) => false
    some(:ends_in_acronym) if not last.ends_with("'S") => endings.is_acronym_in_s(last)
    else => ends_in_acronym(phrase)
  }
}

// "plain HTTPS" ends in an acronym, but "WHITE LISTS" is just shouted. A word of two letters is
// an acronym even then.
fn ends_in_acronym(phrase: [Word]) -> Bool {
  last = phrase[phrase.size - 1]
  endings.is_acronym_in_s(last.text)
    and (phrase.size == 1 or has_lower_case(phrase) or last.text.char_count() == 2)
}

fn Agreement.note(edit self, take form: Form) {
  self = match self {
    :unseen => :agreed(form)
    :agreed(so_far) => if so_far.common(form) is some(both) { :agreed(both) } else { :contested }
    :contested => :contested
  }
}

// The "Panel" of "Control Panel" isn't a variant of "panel", unless the glossary says so.
fn form_of(found: Match, words: [Word], is_in_name: [Bool]) -> Form {
  var form = Form.of(words[found.from..found.to], found.ending)
  is_name_word = found.to == found.from + 1 and is_in_name[found.from]
  if is_name_word and not found.is_in_glossary { form.excuse_first_capital() }
  form
}
