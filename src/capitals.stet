// Tallies a term for --ignore-case, so that spellings that differ only in capitals vote as one.
import ./forms { Form }
import ./tally { Group, Occurrence }
import ./vote { Candidate }

// Counts each use as the spelling that its row will show. The rivals are found first, with their
// capitals, since their votes choose that spelling, and a tie names them in their order.
pub fn tally_ignoring_case(occurrences: [Occurrence], allowed: List<Text>?) -> Group {
  preferred = allowed else []
  rivals = tally.count_votes(occurrences, preferred)
  shown = spellings_shown(rivals, preferred)
  uses = occurrences.map(use => {
    strongest = shown.get(use.form.caseless()) else return use
    Occurrence { ..use, form: Form.exact(strongest.spelling) }
  })

  var merged = List<Candidate>()
  for rival in rivals {
    if shown.get(forms.caseless(rival.spelling)) is some(strongest) and strongest != rival {
      continue
    }

    merged.push(Candidate { ..rival, votes: uses.count(use => use.form.fits(rival.spelling)) })
  }

  tally.tally_among(merged, uses, allowed)
}

// Maps a spelling without its capitals to the rival that stands for it. The glossary's spellings
// have no entry, or "Github" would pass for its "GitHub".
fn spellings_shown(rivals: [Candidate], preferred: [Text]) -> Map<Text, Candidate> {
  ruled = preferred.map(spelling => forms.caseless(spelling))
  var shown = Map<Text, Candidate>()
  for rival in rivals {
    caseless = forms.caseless(rival.spelling)
    if ruled.has(caseless) { continue }
    edit strongest = shown.get_or_insert(caseless, rival)
    if (rival.votes, rival.spelling) > (strongest.votes, strongest.spelling) { strongest = rival }
  }

  shown
}
