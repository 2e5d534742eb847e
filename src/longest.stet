// Chooses among phrases that overlap, so that each word is counted once.
import ./endings { Ending }

// The words `from..to` spell a term, and then any `ending`. `letters` measures the phrase without
// its spaces and hyphens, so that those don't make one variant longer than another.
pub data Match {
  from: Size,
  to: Size,
  term: Size,
  ending: Ending? = none,
  letters: Size,
  is_in_glossary: Bool,
} where from < to

pub spec fn overlaps(a: Match, b: Match) -> Bool { a.from < b.to and b.from < a.to }

spec fn ranks_at_least(a: Match, b: Match) -> Bool {
  if a.is_in_glossary == b.is_in_glossary { a.letters >= b.letters } else { a.is_in_glossary }
}

// The glossary's phrases go first, and then the longest. Among equals, the earlier match wins.
pub fn choose(matches: [Match], word_count: Size) -> List<Match> {
  require every found in matches { found.to <= word_count }

  // No word is in two chosen matches.
  claim every i in 0..result.size {
    every j in 0..i { not overlaps(result[i], result[j]) }
  }

  // Nothing is made up, and a match only gives way to a chosen one that ranks at least as high.
  claim every winner in result { matches.has(winner) }
  claim every found in matches {
    any winner in result { overlaps(winner, found) and ranks_at_least(winner, found) }
  }

  ranked = matches.sorted_by(found => (not found.is_in_glossary, -found.letters))

  var is_taken = List.filled(word_count, false), chosen = List<Match>()
  for at, found in ranked {
    invariant every word in 0..word_count {
      is_taken[word] == any winner in chosen { winner.from <= word < winner.to }
    }

    invariant every winner in chosen { ranked[..at].has(winner) }

    invariant every seen in ranked[..at] {
      any winner in chosen { overlaps(winner, seen) and ranks_at_least(winner, seen) }
    }

    spec was_taken = is_taken
    if take_words(edit is_taken, found) {
      prove every winner in chosen { not overlaps(found, winner) } by {
        prove if overlaps(found, winner) { was_taken[max(found.from, winner.from)] }
      }

      chosen.push(found)
    }
  }

  chosen
}

// Takes all of a match's words if they're all free, and otherwise none.
fn take_words(edit is_taken: List<Bool>, found: Match) -> Bool {
  require found.to <= is_taken.size
  claim is_taken.size == (old is_taken).size
  claim result == every word in found.from..found.to { not (old is_taken)[word] }
  claim every word in 0..is_taken.size {
    is_taken[word] == ((old is_taken)[word] or (result and found.from <= word < found.to))
  }

  for word in found.from..found.to {
    if is_taken[word] { return false }
  }

  for word in found.from..found.to { is_taken[word] = true }
  true
}
