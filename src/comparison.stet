// Compares a report with a baseline, and leaves out what that accepts. This comes after all the
// counting and voting, so accepted uses have their say in both.
import ./baseline { Baseline, Key }
import ./report { Line, Section }

// `accepted` is the number of uses that were left out. `no_longer_found` adds up the baseline's
// shortfalls, each of which may be nearly the largest Int.
pub data Comparison { sections: List<Section>, accepted: Int, no_longer_found: i128 }

spec fn times_in(key: Key, section: [Line]) -> Int {
  section.count(line => line is :use(own, _) and own == key)
}

spec fn times_listed(key: Key, sections: [Section]) -> Int {
  sections.sum(section => times_in(key, section))
}

// A finding's advice, and its rows with their counts.
spec fn summaries(section: [Line]) -> List<Line> { section.filter(line => line is :summary(_)) }

// Returns the baseline that accepts just what these sections list.
pub fn accepting(sections: [Section]) -> Baseline {
  claim every key: Key { result.count(key) == times_listed(key, sections) }

  var keys = List<Key>()
  for at, section in sections {
    invariant every key: Key {
      keys.count(other => other == key) == times_listed(key, sections[..at])
    }

    keys.append(keys_in(section))
  }

  Baseline.of(keys)
}

fn keys_in(section: [Line]) -> List<Key> {
  claim every key: Key {
    result.count(other => other == key) == times_in(key, section)
  }

  var keys = List<Key>()
  for line in section {
    if line is :use(key, _) { keys.push(key) }
  }

  keys
}

pub fn compare(sections: [Section], baseline: Baseline) -> Comparison {
  // A key's uses are all left out if there are no more than it accepts. Otherwise they all stay.
  claim every key: Key {
    before = times_listed(key, sections)
    times_listed(key, result.sections) == if before <= baseline.count(key) { 0 } else { before }
  }

  // It never hides more than it accepts.
  claim every key: Key {
    times_listed(key, sections) - times_listed(key, result.sections) <= baseline.count(key)
  }

  // Each finding that's left has something to list, and the same advice and counts as before.
  claim every left in result.sections {
    (any line in left { line is :use(_, _) })
      and any section in sections { summaries(left) == summaries(section) }
  }

  listed = accepting(sections)
  var accepted = 0, no_longer_found: i128 = 0
  for key, count in baseline.counts {
    if listed.count(key) <= count {
      accepted += listed.count(key)
      no_longer_found += count - listed.count(key)
    }
  }

  var kept = List<Section>()
  for at, section in sections {
    invariant every key: Key {
      so_far = times_listed(key, sections[..at])
      times_listed(key, kept) == if listed.count(key) <= baseline.count(key) { 0 } else { so_far }
    }

    left = lines_left(section, listed, baseline)
    if left.any(line => line is :use(_, _)) { kept.push(left) }
  }

  Comparison { sections: kept, accepted, no_longer_found }
}

fn lines_left(section: [Line], listed: Baseline, baseline: Baseline) -> Section {
  claim summaries(result) == summaries(section)
  claim every key: Key {
    times_in(key, result)
      == if listed.count(key) <= baseline.count(key) { 0 } else { times_in(key, section) }
  }

  var left = List<Line>()
  for at, line in section {
    invariant summaries(left) == summaries(section[..at])

    if line_left(line, listed, baseline) is some(shown) { left.push(shown) }
  }

  left
}

// If there are more uses than the baseline accepts, any of them could be the new one.
fn line_left(line: Line, listed: Baseline, baseline: Baseline) -> Line? {
  :use(key, text) = line else return line
  if listed.count(key) <= baseline.count(key) { return none }
  if baseline.count(key) == 0 { return line }
  :use(key, "{text} ({baseline.count(key)} of {listed.count(key)} accepted)")
}

// A report has nothing left once it's been accepted.
pub proof fn accepted_report_passes(sections: [Section]) {
  claim compare(sections, accepting(sections)).sections.is_empty()

  left = compare(sections, accepting(sections)).sections
  if left.first() is some(section) {
    prove every line in section { line is :summary(_) } by {
      if line is :use(key, _) { prove times_listed(key, left) == 0 }
    }
  }
}
