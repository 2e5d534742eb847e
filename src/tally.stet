// Counts the uses of one term under its competing spellings, and picks out those to list.
//
// There are three ways to tally, and all of them end in `group_under`:
// - `tally` lets the glossary decide, or else the votes.
// - `tally_barring` holds a vote that some spellings can't win.
// - `tally_ignoring_case` first merges the spellings that differ only in capitals.
import ./forms { Form, without_case }
import ./prose { Place }
import ./vote { Candidate, Verdict }

part ignore_case, proofs/ignore_case, proofs/tally

// `text` is the occurrence as the document has it.
pub data Occurrence { form: Form, place: Place, text: Text }

// A row has one spelling, or else several that tie and that its uses' capitals can't tell apart.
// `listed` has the uses that may need to change.
pub data Row { spellings: List<Text>, count: Int, listed: List<Occurrence> }

// Only this module makes one. Claims can also refer to its uses, and to the spellings that
// competed.
pub type Group {
  pub readonly verdict: Verdict,
  pub readonly rows: List<Row>,
  pub readonly uses: ProofOnly<List<Occurrence>>,
  pub readonly rivals: ProofOnly<List<Candidate>>,
}

pub fn Group.has_findings(self) -> Bool { @rows.any(row => not row.listed.is_empty()) }

pub spec fn votes_for(spelling: Str, uses: [Occurrence]) -> Int {
  uses.count(use => use.form.could_be(spelling))
}

// A rival's votes are the uses that fit it. Each use has a rival to vote for, and each rival is the
// glossary's or has a use.
pub spec fn is_fair_count(rivals: [Candidate], uses: [Occurrence], preferred: [Text]) -> Bool {
  (every rival in rivals { rival.votes == votes_for(rival.spelling, uses) })
    and (every use in uses {
      any rival in rivals { use.form.could_be(rival.spelling) }
    })
    and (every rival in rivals { preferred.has(rival.spelling) or rival.votes > 0 })
    and every j in preferred.size..rivals.size {
      every i in 0..j { rivals[i].spelling != rivals[j].spelling }
    }
}

// A use is counted under the first of the glossary's spellings that it fits, or else under the
// strongest rivals that it fits.
pub spec fn row_for(form: Form, rivals: [Candidate], preferred: [Text]) -> List<Text> {
  opaque

  if preferred.find_where(spelling => form.could_be(spelling)) is some(at) {
    return [preferred[at]]
  }

  vote.leaders(rivals.filter(rival => form.could_be(rival.spelling)))
}

// In a tie, a use only obeys if it would whichever spelling were chosen.
pub spec fn obeys(form: Form, verdict: Verdict) -> Bool {
  opaque

  match verdict {
    :glossary(allowed) => any spelling in allowed { form.could_be(spelling) }
    :majority(winner) => form.could_be(winner)
    :tie(tied) => every spelling in tied { form.could_be(spelling) }
  }
}

// Each use has one row, which counts it, and lists it in order if it goes against the verdict.
pub spec fn are_rows_of(
  rows: [Row],
  uses: [Occurrence],
  verdict: Verdict,
  rivals: [Candidate],
  preferred: [Text],
) -> Bool {
  (every j in 0..rows.size {
    every i in 0..j { rows[i].spellings != rows[j].spellings }
  })
    and (every use in uses {
      any row in rows { row.spellings == row_for(use.form, rivals, preferred) }
    })
    and every row in rows {
      row.count > 0 and is_row_of(row, uses, verdict, rivals, preferred)
    }
}

pub spec fn is_row_of(
  row: Row,
  uses: [Occurrence],
  verdict: Verdict,
  rivals: [Candidate],
  preferred: [Text],
) -> Bool {
  row.count == uses.count(use => row_for(use.form, rivals, preferred) == row.spellings)
    and row.listed == uses.filter(
      use => row_for(use.form, rivals, preferred) == row.spellings and not obeys(use.form, verdict)
    )
}

pub spec fn Group.total(self) -> Int { @rows.sum(row => row.count) }

pub spec fn Group.lists(self, use: Occurrence) -> Bool {
  any row in @rows { row.listed.has(use) }
}

pub spec fn is_largest(row: Row, rows: [Row]) -> Bool {
  every other in rows { other.spellings == row.spellings or other.count < row.count }
}

// `allowed` has the spellings that the glossary allows, and is none if it doesn't know the term.
pub fn tally(occurrences: [Occurrence], allowed: List<Text>?) -> Group {
  // All that `tally_among` claims is true of these uses.
  claim result == tally_among(count_votes(occurrences, allowed else []), occurrences, allowed)

  // Authors who could all have meant one spelling get no findings, unless the glossary objects.
  claim every spelling: Text {
    if votes_for(spelling, occurrences) == occurrences.size and (allowed?.has(spelling) else true) {
      not result.has_findings()
    }
  }

  group = tally_among(count_votes(occurrences, allowed else []), occurrences, allowed)
  prove every spelling: Text {
    if votes_for(spelling, occurrences) == occurrences.size and (allowed?.has(spelling) else true) {
      every use in occurrences { obeys(use.form, group.verdict) }
    }
  } by {
    prove every use in occurrences { use.form.could_be(spelling) }
  }

  group
}

// Holds a vote that the `banned` spellings can't win or tie. They keep their rows.
pub fn tally_barring(banned: Set<Text>, occurrences: [Occurrence]) -> Group {
  claim result.total() == occurrences.size and is_fair_count(result.rivals, occurrences, [])

  // The advice never names a banned spelling.
  claim result.verdict is :glossary(named) | :tie(named)
    and every spelling in named { not banned.has(spelling) }

  // It names those of the others that have the most votes, and is the glossary's unless they tie.
  claim result.verdict is :glossary(named) | :tie(named)
    and named == vote.leaders(result.rivals.filter(rival => not banned.has(rival.spelling)))
    and (result.verdict is :tie(_)) == (named.size >= 2)

  claim every use in occurrences { result.lists(use) == not obeys(use.form, result.verdict) }

  candidates = count_votes(occurrences, [])
  leaders = vote.leading_spellings(candidates.filter(rival => not banned.has(rival.spelling)))
  verdict: Verdict = if leaders.size >= 2 { :tie(leaders) } else { :glossary(leaders) }
  group_under(verdict, candidates, occurrences)
}

// Decides among `candidates`, and counts each use under one of them.
fn tally_among(candidates: [Candidate], occurrences: [Occurrence], allowed: List<Text>?) -> Group {
  proved require is_fair_count(candidates, occurrences, allowed else [])
  claim result.rivals == candidates

  // Each use is counted once, and as many are listed as go against the verdict.
  claim result.uses == occurrences and result.total() == occurrences.size
  claim result.rows.sum(row => row.listed.size)
    == occurrences.count(use => not obeys(use.form, result.verdict))
  claim are_rows_of(result.rows, occurrences, result.verdict, result.rivals, allowed else [])

  // Whenever the glossary knows the term, its spellings are the verdict.
  claim if allowed is some(spellings) { result.verdict == :glossary(spellings) }

  // Otherwise the votes decide. More uses fit a winner than fit any rival, and a tie names just the
  // rivals that the most uses fit.
  claim is_fair_count(result.rivals, occurrences, allowed else [])
  claim match result.verdict {
    :glossary(_) => allowed is not none
    :majority(winner) => (any rival in result.rivals { rival.spelling == winner })
      and every rival in result.rivals {
        rival.spelling == winner or rival.votes < votes_for(winner, occurrences)
      }
    :tie(tied) => tied == vote.leaders(result.rivals) and (tied.size >= 2 or occurrences.is_empty())
  }

  // No wrong use goes unlisted, and nobody is told to change a right one.
  claim every use in occurrences { result.lists(use) == not obeys(use.form, result.verdict) }

  // The printed counts never contradict the advice.
  claim if result.verdict is :majority(winner) {
    any row in result.rows { row.spellings == [winner] and is_largest(row, result.rows) }
  }

  group = group_under(vote.decide(allowed, candidates), candidates, occurrences)
  proof counts_back_the_verdict(group.rows, occurrences, group.verdict, candidates)
  group
}

// Counts each use in a row, and lists those that go against the verdict.
fn group_under(verdict: Verdict, candidates: [Candidate], occurrences: [Occurrence]) -> Group {
  claim result.verdict == verdict and result.rivals == candidates and result.uses == occurrences
  claim are_rows_of(result.rows, occurrences, verdict, candidates, verdict.preferred())
  claim result.total() == occurrences.size
  claim result.rows.sum(row => row.listed.size)
    == occurrences.count(use => not obeys(use.form, verdict))
  claim every use in occurrences { result.lists(use) == not obeys(use.form, verdict) }

  preferred = verdict.preferred()
  var rows = count_rows(occurrences, verdict, candidates, preferred)
  rows.sort_by(row => row.rank(preferred))
  proof listed_just_if_wrong(rows, occurrences, verdict, candidates, preferred)
  Group { verdict, rows, uses: proof_only(occurrences), rivals: proof_only(candidates) }
}

// The glossary's rows come first, and then the largest.
fn Row.rank(self, preferred: [Text]) -> (Bool, Int, Text) {
  (not @spellings.any(spelling => preferred.has(spelling)), -@count, @spellings.join("/"))
}

// A use votes for each spelling that it fits. So one that starts a sentence helps "sign-in" to beat
// "signin", but doesn't help either of "sign-in" and "Sign-in" to beat the other.
fn count_votes(occurrences: [Occurrence], preferred: [Text]) -> List<Candidate> {
  claim is_fair_count(result, occurrences, preferred)
  claim every spelling: Text {
    if preferred.is_empty() and every use in occurrences { use.form.could_be(spelling) } {
      result.size <= 1
    }
  }

  var counts = Map<Form, Int>()
  for at, occurrence in occurrences {
    invariant every _, count in counts { 0 < count <= at }
    invariant every form, _ in counts {
      any use in occurrences { use.form == form }
    }

    invariant every use in occurrences[..at] { counts.has(use.form) }
    invariant every spelling: Text {
      uses_fitting(spelling, counts) == votes_for(spelling, occurrences[..at])
    }

    counts.increment(occurrence.form)
  }

  forms.spellings(counts.keys(), preferred)
    .map(spelling => Candidate { spelling, votes: add_up(spelling, counts) })
}

spec fn uses_fitting(spelling: Str, counts: Map<Form, Int>) -> Int {
  counts.entry_list().sum(entry => if entry.key.could_be(spelling) { entry.value } else { 0 })
}

fn add_up(spelling: Str, counts: Map<Form, Int>) -> Int {
  claim result == uses_fitting(spelling, counts)

  var votes = 0
  for form, count in counts {
    if form.fits(spelling) { votes += count }
  }

  votes
}

fn count_rows(
  occurrences: [Occurrence],
  verdict: Verdict,
  candidates: [Candidate],
  preferred: [Text],
) -> List<Row> {
  claim are_rows_of(result, occurrences, verdict, candidates, preferred)
  claim result.sum(row => row.count) == occurrences.size
  claim result.sum(row => row.listed.size) == occurrences.count(use => not obeys(use.form, verdict))

  var rows = List<Row>()
  for at, occurrence in occurrences {
    // The rows are right for the uses so far.
    invariant are_rows_of(rows, occurrences[..at], verdict, candidates, preferred)

    spellings = best_fits(occurrence.form, candidates, preferred)
    spec before = rows
    count_in(edit rows, spellings, occurrence, not is_right(occurrence.form, verdict))
    proof one_more_use(before, rows, occurrences[..at], occurrence, verdict, candidates, preferred)
  }

  rows
}

// Of the spellings that a form fits, returns the glossary's, or else those with the most votes.
fn best_fits(form: Form, candidates: [Candidate], preferred: [Text]) -> List<Text> {
  claim result == row_for(form, candidates, preferred)

  if preferred.first_where(spelling => form.fits(spelling)) is some(spelling) { return [spelling] }
  vote.leading_spellings(candidates.filter(candidate => form.fits(candidate.spelling)))
}

fn is_right(form: Form, verdict: Verdict) -> Bool {
  claim result == obeys(form, verdict)

  match verdict {
    :glossary(allowed) => allowed.any(spelling => form.fits(spelling))
    :majority(winner) => form.fits(winner)
    :tie(tied) => tied.all(spelling => form.fits(spelling))
  }
}

fn count_in(edit rows: List<Row>, spellings: List<Text>, occurrence: Occurrence, is_listed: Bool) {
  claim has_counted(old rows, rows, spellings, occurrence, is_listed)
  claim rows.sum(row => row.count) == (old rows).sum(row => row.count) + 1
  claim rows.sum(row => row.listed.size)
    == (old rows).sum(row => row.listed.size) + if is_listed { 1 } else { 0 }

  at = rows.find_where(row => row.spellings == spellings) else rows.size
  if at == rows.size { rows.push(Row { spellings, count: 0, listed: [] }) }
  rows[at].count += 1
  if is_listed { rows[at].listed.push(occurrence) }
}
