// Finds the terms that the documents write in more than one way, and groups their uses.
import ./advice
import ./forms { Form, without_case }
import ./lexicon { Lexicon }
import ./longest { Match }
import ./names
import ./prose { Word }
import ./tally { Group, Occurrence }
import ./vote { Verdict }

part proofs/terms

// Could one spelling explain all of a term's matches so far?
type Agreement = unseen | agreed(Form) | contested

fn Agreement.note(edit self, take form: Form) {
  self = match self {
    :unseen => :agreed(form)
    :agreed(so_far) => if so_far.common(form) is some(both) { :agreed(both) } else { :contested }
    :contested => :contested
  }
}

// Returns the groups that have something to report, in the order of their first uses.
pub fn find_groups(words: [Word], lexicon: Lexicon, ignore_case: Bool = false) -> List<Group> {
  var matches = lexicon.find_matches(words)
  is_in_name = names.words_in_names(words, matches, term => lexicon.is_name(term))
  var agreements = List.filled(lexicon.term_count(), Agreement.unseen)
  for found in matches {
    agreements[found.term].note(form_of(found, words, is_in_name))
  }

  // A phrase that's always written one way doesn't compete for its words. Otherwise one
  // "Github-hosted" would hide its "Github".
  matches.retain(found => found.is_in_glossary or agreements[found.term] is :contested)

  advice.keep_endings(edit matches, words, lexicon)
  tally_groups(matches, words, is_in_name, lexicon, ignore_case)
    .filter(group => group.has_findings())
}

// Returns every group, even those with nothing to report.
fn tally_groups(
  matches: [Match],
  words: [Word],
  is_in_name: [Bool],
  lexicon: Lexicon,
  ignore_case: Bool,
) -> List<Group> {
  // Together the groups count each chosen phrase once.
  claim result.sum(group => group.total()) == longest.choose(matches, words.size).size
  spec entries = sort_into_groups(matches, words.size, lexicon).entry_list()
  claim result.size == entries.size and every at, entry in entries {
    is_tally_of(result[at], entry.value, words, lexicon.allowed(entry.key), ignore_case)
  }

  var groups = List<Group>()
  by_term = sort_into_groups(matches, words.size, lexicon)
  for term, chosen in by_term {
    groups.push(tally_matches(chosen, words, is_in_name, lexicon.allowed(term), ignore_case))
  }

  groups
}

// Chooses among the matches, and gives each that's chosen to one group, in reading order.
fn sort_into_groups(
  matches: [Match],
  word_count: Size,
  lexicon: Lexicon,
) -> Map<Size, List<Match>> {
  spec chosen = longest.choose(matches, word_count)
  claim result.entry_list().sum(entry => entry.value.size) == chosen.size
  claim every found in chosen {
    result.get(lexicon.group_of(found.term)) is some(group) and group.has(found)
  }

  claim every term, group in result {
    every found in group { chosen.has(found) and lexicon.group_of(found.term) == term }
  }

  // No word is counted twice, in one group or in two.
  claim every _, group in result { is_in_reading_order(group) }

  claim every term, group in result {
    every other_term, other in result {
      term == other_term or every a in group {
        every b in other { not longest.overlaps(a, b) }
      }
    }
  }

  in_order = longest.choose(matches, word_count).sorted_by(found => found.from)
  prove every j in 0..in_order.size {
    every i in 0..j { not longest.overlaps(in_order[i], in_order[j]) }
  }

  prove is_in_reading_order(in_order)
  groups = in_order.group_by(found => lexicon.group_of(found.term))
  proof split_up(in_order, found => lexicon.group_of(found.term), groups)
  groups
}

spec fn is_in_reading_order(matches: [Match]) -> Bool {
  every j in 0..matches.size {
    every i in 0..j { matches[i].to <= matches[j].from }
  }
}

// The use is where the match begins, and fits the spelling that it's written in.
spec fn is_use_of(use: Occurrence, found: Match, words: [Word]) -> Bool {
  found.to <= words.size and use.place == words[found.from].place and every spelling: Text {
    if is_spelled(found, words, spelling) { use.form.could_be(spelling) }
  }
}

spec fn is_spelled(found: Match, words: [Word], spelling: Str) -> Bool {
  found.to <= words.size and forms.is_spelled(words[found.from..found.to], found.ending, spelling)
}

// It isn't in a title or shouted, and isn't one word of a name, unless the glossary has that word.
spec fn is_in_plain_prose(found: Match, words: [Word], is_in_name: [Bool]) -> Bool {
  found.to <= words.size
    and forms.is_in_one_sentence(words[found.from..found.to])
    and (found.is_in_glossary or found.to > found.from + 1 or is_in_name.get(found.from) == false)
}

spec fn goes_against(found: Match, words: [Word], verdict: Verdict) -> Bool {
  match verdict {
    :glossary(allowed) => every spelling in allowed { not is_spelled(found, words, spelling) }
    :majority(winner) => not is_spelled(found, words, winner)
    :tie(tied) => any spelling in tied { not is_spelled(found, words, spelling) }
  }
}

// With `ignore_case`, a group keeps each use under its row's capitals, and not its own.
spec fn is_tally_of(
  group: Group,
  matches: [Match],
  words: [Word],
  allowed: List<Text>?,
  ignore_case: Bool,
) -> Bool {
  group.total() == matches.size
    and group.uses.size == matches.size
    and (every at, found in matches { words.get(found.from)?.place == group.uses[at].place })
    and (ignore_case or every at, found in matches { is_use_of(group.uses[at], found, words) })
    and if allowed is some(spellings) { group.verdict is :glossary(named) and named == spellings }
}

fn tally_matches(
  matches: [Match],
  words: [Word],
  is_in_name: [Bool],
  allowed: List<Text>?,
  ignore_case: Bool,
) -> Group {
  claim is_tally_of(result, matches, words, allowed, ignore_case)

  // A capital that merely starts a sentence never makes a variant. It's no reason to report a
  // group, or to list a use of the right spelling in one that's reported.
  claim every spelling: Text {
    if (every found in matches { is_spelled(found, words, spelling) })
        and (allowed?.has(spelling) else true) {
      not result.has_findings()
    }
  }

  claim every at, found in matches {
    every spelling: Text {
      if is_spelled(found, words, spelling) and result.verdict.accepts(spelling) {
        not result.lists(result.uses[at])
      }
    }
  }

  // Nor does it excuse anything else. A use that's spelled some other way is listed.
  claim every at, found in matches {
    if (not ignore_case or allowed is not none)
        and is_in_plain_prose(found, words, is_in_name)
        and goes_against(found, words, result.verdict) {
      result.lists(result.uses[at])
    }
  }

  // If a vote ignores case, a use is listed unless it's the winner but for its capitals.
  claim every at, found in matches {
    every spelling: Text {
      if ignore_case and allowed is none and is_spelled(found, words, spelling) {
        result.lists(result.uses[at])
          == not (result.verdict is :majority(winner)
            and without_case(winner) == without_case(spelling))
      }
    }
  }

  var uses = List<Occurrence>()
  for at, found in matches {
    invariant uses.size == at and every i in 0..at { is_use_of(uses[i], matches[i], words) }
    invariant every i in 0..at {
      if is_in_plain_prose(matches[i], words, is_in_name) {
        every spelling: Text {
          if uses[i].form.could_be(spelling) { is_spelled(matches[i], words, spelling) }
        }
      }
    }

    uses.push(Occurrence {
      form: form_of(found, words, is_in_name),
      place: words[found.from].place,
      text: prose.phrase_text(words[found.from..found.to]),
    })
  }

  group = if ignore_case {
    tally.tally_ignoring_case(uses, allowed)
  } else {
    tally.tally(uses, allowed)
  }

  prove every at, found in matches {
    if is_in_plain_prose(found, words, is_in_name) and goes_against(found, words, group.verdict) {
      not tally.obeys(uses[at].form, group.verdict)
    }
  }

  prove if not ignore_case or allowed is not none {
    every at, use in uses {
      group.lists(group.uses[at]) == not tally.obeys(use.form, group.verdict)
    }
  }

  group
}

// The "Panel" of "Control Panel" isn't a variant of "panel", unless the glossary says so.
fn form_of(found: Match, words: [Word], is_in_name: [Bool]) -> Form {
  var form = Form.of(words[found.from..found.to], found.ending)
  is_name_word = found.to == found.from + 1 and is_in_name[found.from]
  if is_name_word and not found.is_in_glossary { form.excuse_first_capital() }
  form
}
