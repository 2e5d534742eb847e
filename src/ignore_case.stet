// Tallies a term for --ignore-case, so that spellings that differ only in capitals vote as one.
part of tally

// Maps a spelling without its capitals to the rival that stands for it.
type Shown = Map<List<Char>, Candidate>

// The use is written as `spelling`, but for any capitals.
spec fn is_like(use: Occurrence, spelling: Str) -> Bool {
  use.form.without_case() == without_case(spelling)
}

spec fn uses_like(spelling: Str, uses: [Occurrence]) -> Int {
  uses.count(use => is_like(use, spelling))
}

spec fn has_most_uses(verdict: Verdict, uses: [Occurrence]) -> Bool {
  match verdict {
    :glossary(_) => false
    :majority(winner) => every other: Text {
      without_case(other) == without_case(winner)
        or uses_like(other, uses) < uses_like(winner, uses)
    }
    :tie(tied) => (uses.is_empty()
        or (tied.size >= 2 and without_case(tied[0]) != without_case(tied[1])))
      and every one in tied {
        every other: Text { uses_like(other, uses) <= uses_like(one, uses) }
      }
  }
}

// The option lets off no use that goes against the glossary.
spec fn is_wrong(use: Occurrence, verdict: Verdict) -> Bool {
  match verdict {
    :glossary(_) => not obeys(use.form, verdict)
    :majority(winner) => not is_like(use, winner)
    :tie(_) => true
  }
}

spec fn differ_in_more_than_capitals(uses: [Occurrence]) -> Bool {
  any a in uses {
    any b in uses { a.form.without_case() != b.form.without_case() }
  }
}

// Counts each use as the spelling that its row will show. The rivals are found first, with their
// capitals, since their votes choose that spelling, and a tie names them in their order.
pub fn tally_ignoring_case(occurrences: [Occurrence], allowed: List<Text>?) -> Group {
  // Each use is counted once, with its own place and text.
  claim result.total() == occurrences.size and result.uses.size == occurrences.size
  claim every at, use in occurrences {
    result.uses[at].place == use.place and result.uses[at].text == use.text
  }

  // The glossary's verdict stands. Otherwise the most uses win, whatever their capitals.
  claim if allowed is some(spellings) {
    result.verdict == :glossary(spellings)
  } else {
    has_most_uses(result.verdict, occurrences)
  }

  claim every at, use in occurrences {
    result.lists(result.uses[at]) == is_wrong(use, result.verdict)
  }

  claim result.has_findings() == any use in occurrences { is_wrong(use, result.verdict) }

  // Uses that differ in more than capitals still compete, and no others do.
  claim if allowed is none {
    result.has_findings() == differ_in_more_than_capitals(occurrences)
  }

  // Nor does it hold a use against a spelling that it fits.
  claim every use in occurrences {
    every spelling: Text {
      if use.form.could_be(spelling) { is_like(use, spelling) }
    }
  }

  preferred = allowed else []
  rivals = count_votes(occurrences, preferred)
  shown = spellings_shown(rivals, preferred)
  uses = respelled(occurrences, shown)
  left = merged(rivals, shown, uses)
  proof merging_is_fair(occurrences, rivals, preferred, shown, uses, left)
  group = tally_among(left, uses, allowed)
  proof glossary_is_unmoved(occurrences, rivals, preferred, shown, uses)
  prove if allowed is none {
    has_most_uses(group.verdict, occurrences)
      and (every at in 0..uses.size {
        obeys(uses[at].form, group.verdict) == not is_wrong(occurrences[at], group.verdict)
      })
      and (any use in occurrences { is_wrong(use, group.verdict) })
        == differ_in_more_than_capitals(occurrences)
  } by {
    one_rival_each(occurrences, rivals, shown, uses, left)
    follows_the_letters(group.verdict, occurrences, uses, left)
  }

  group
}

// The glossary's spellings have no entry, or "Github" would pass for its "GitHub".
fn spellings_shown(rivals: [Candidate], preferred: [Text]) -> Shown {
  claim are_shown(result, rivals, preferred)

  var shown = Shown()
  for at, rival in rivals {
    invariant are_shown(shown, rivals[..at], preferred)

    caseless = forms.caseless(rival.spelling)
    if preferred.any(spelling => forms.caseless(spelling) == caseless) { continue }
    edit strongest = shown.get_or_insert(caseless, rival)
    if (rival.votes, rival.spelling) > (strongest.votes, strongest.spelling) { strongest = rival }
  }

  shown
}

fn respelled(occurrences: [Occurrence], shown: Shown) -> List<Occurrence> {
  claim are_respelled(result, occurrences, shown)

  occurrences.map(use => {
    strongest = shown.get(use.form.caseless()) else return use
    Occurrence { ..use, form: Form.exact(strongest.spelling) }
  })
}

// Leaves out each rival that another stands for, and counts the others' votes again.
fn merged(rivals: [Candidate], shown: Shown, uses: [Occurrence]) -> List<Candidate> {
  claim are_merged(result, rivals, shown, uses)

  var left = List<Candidate>()
  for at, rival in rivals {
    invariant every kept in left {
      any seen in rivals[..at] { seen.spelling == kept.spelling }
    }

    // No spelling is kept twice, unless it was there twice.
    invariant every first: Size {
      if are_distinct_from(first, rivals) { are_distinct_from(first, left) }
    }

    // Each rival that stands for itself is kept.
    invariant every seen in rivals[..at] {
      if stays(seen.spelling, shown) { is_among(seen.spelling, left) }
    }

    spelling = rival.spelling
    if shown.get(forms.caseless(spelling)) is some(strongest) and strongest.spelling != spelling {
      continue
    }

    left.push(Candidate { spelling, votes: uses.count(use => use.form.fits(spelling)) })
  }

  left
}
