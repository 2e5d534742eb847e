// Compares a report with a baseline, and leaves out what that accepts. This comes after all the
// counting and voting, so accepted uses have their say in both.
import ./baseline { Baseline, Key }
import ./report { Line, Section }

// `accepted` is the number of uses that were left out. `no_longer_found` adds up the baseline's
// shortfalls, each of which may be nearly the largest Int.
pub data Comparison { sections: List<Section>, accepted: Int, no_longer_found: i128 }

// Returns the baseline that accepts just what these sections list.
pub fn accepting(sections: [Section]) -> Baseline {
  Baseline.of(sections.flat_map(section => section.filter_map(line => key_of(line))))
}

fn key_of(line: Line) -> Key? {
  if line is :use(key, _) { key } else { none }
}

pub fn compare(sections: [Section], baseline: Baseline) -> Comparison {
  listed = accepting(sections)
  var accepted = 0, no_longer_found: i128 = 0
  for key, count in baseline.counts {
    if listed.count(key) <= count {
      accepted += listed.count(key)
      no_longer_found += count - listed.count(key)
    }
  }

  left = sections.map(section => section.filter_map(line => line_left(line, listed, baseline)))
  Comparison {
    sections: left.filter(section => section.any(line => line is :use(_, _))),
    accepted,
    no_longer_found,
  }
}

// If there are more uses than the baseline accepts, any of them could be the new one.
fn line_left(line: Line, listed: Baseline, baseline: Baseline) -> Line? {
  :use(key, text) = line else return line
  if baseline.count(key) == 0 { return line }
  if listed.count(key) <= baseline.count(key) { return none }
  :use(key, "{text} ({baseline.count(key)} of {listed.count(key)} accepted)")
}
