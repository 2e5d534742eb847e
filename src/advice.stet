// Keeps advice from going against the glossary. A majority's spelling or long form may have a
// glossary phrase inside it, so it's checked as it would be once an author had written it.
import ./forms { Form }
import ./keys
import ./lexicon { Lexicon }
import ./longest { Match }
import ./prose { Word }

// Advice leaves out endings. So "warnings" is a term of its own under a ban on "warn", which passes
// it but finds "warning".
pub fn keep_endings(edit matches: List<Match>, words: [Word], lexicon: Lexicon) {
  unfit =
    Set.of(matches.filter(found => needs_ending(found, words, lexicon)).map(found => found.term))
  if unfit.is_empty() { return }
  matches = matches.filter_map(found => {
    if not unfit.has(found.term) { return found }
    whole = try lexicon.term_with_key(keys.key_of(words[found.from..found.to]))
    Match { ..found, term: whole, ending: none }
  })
}

// Returns true if the glossary finds nothing in a phrase, but objects to it without its ending.
fn needs_ending(found: Match, words: [Word], lexicon: Lexicon) -> Bool {
  if found.is_in_glossary { return false }
  base = found.ending?.base_of(words[found.to - 1].text) else return false
  var bare = copy words[found.from..found.to]
  bare[bare.size - 1].text = base
  not glossary_matches(bare, lexicon).is_empty()
    and (bans_part_of(bare, lexicon) or respelled(bare, lexicon) != prose.phrase_text(bare))
    and glossary_matches(words[found.from..found.to], lexicon).is_empty()
}

pub fn bans_part_of(phrase: [Word], lexicon: Lexicon) -> Bool {
  glossary_matches(phrase, lexicon)
    .any(found => lexicon.rule_for(found.term) is some(:ban | :replace(_)))
}

// Writes `phrase` with the glossary's spelling of each preferred phrase in it. Endings stay on.
pub fn respelled(phrase: [Word], lexicon: Lexicon) -> Text {
  var words = copy phrase
  for _, found in reverse glossary_matches(phrase, lexicon) {
    some(:prefer(allowed)) = lexicon.rule_for(found.term) else continue
    form = Form.of(phrase[found.from..found.to], found.ending)
    spelling = allowed.first_where(one => form.fits(one)) else allowed[0]
    words[found.from].text = found.ending?.added_to(spelling) else spelling
    words.remove_range(found.from + 1, found.to)
  }

  prose.phrase_text(words)
}

// Returns the glossary's phrases in `phrase`, in order. The words around it have no say, since an
// author who's advised to write it won't have those.
fn glossary_matches(phrase: [Word], lexicon: Lexicon) -> List<Match> {
  matches = lexicon.find_matches(phrase).filter(found => found.is_in_glossary)
  longest.choose(matches, phrase.size).sorted_by(found => found.from)
}
