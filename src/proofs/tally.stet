// The steps that prove the claims in tally.stet.
part of tally

// One row has counted `use`, and perhaps listed it. It's a new row if none had these spellings.
spec fn has_counted(
  before: [Row],
  after: [Row],
  spellings: [Text],
  use: Occurrence,
  is_listed: Bool,
) -> Bool {
  at = before.find_where(row => row.spellings == spellings) else before.size
  after.size == max(before.size, at + 1)
    and (every other in 0..before.size { other == at or after[other] == before[other] })
    and after[at].spellings == spellings
    and after[at].count == (if at < before.size { before[at].count } else { 0 }) + 1
    and after[at].listed
      == (if at < before.size { before[at].listed } else { [] })
        + if is_listed { [use] } else { [] }
}

proof fn one_more_use(
  before: [Row],
  after: [Row],
  uses: [Occurrence],
  use: Occurrence,
  verdict: Verdict,
  rivals: [Candidate],
  preferred: [Text],
) {
  require are_rows_of(before, uses, verdict, rivals, preferred)
  require has_counted(
    before,
    after,
    row_for(use.form, rivals, preferred),
    use,
    not obeys(use.form, verdict),
  )
  claim are_rows_of(after, uses + [use], verdict, rivals, preferred)

  spellings = row_for(use.form, rivals, preferred)
  at = before.find_where(row => row.spellings == spellings) else before.size

  if at == before.size {
    prove every seen in uses { row_for(seen.form, rivals, preferred) != spellings }
    filter_none(
      uses,
      seen => row_for(seen.form, rivals, preferred) == after[at].spellings
        and not obeys(seen.form, verdict),
    )
  }
}

proof fn listed_just_if_wrong(
  rows: [Row],
  uses: [Occurrence],
  verdict: Verdict,
  rivals: [Candidate],
  preferred: [Text],
) {
  require are_rows_of(rows, uses, verdict, rivals, preferred)
  claim every use in uses {
    (any row in rows { row.listed.has(use) }) == not obeys(use.form, verdict)
  }

  claim every row in rows {
    every use in row.listed { uses.has(use) }
  }
}

spec fn is_sole_winner(winner: Text, uses: [Occurrence], rivals: [Candidate]) -> Bool {
  is_fair_count(rivals, uses, [])
    and (any rival in rivals { rival.spelling == winner })
    and every rival in rivals {
      rival.spelling == winner or rival.votes < votes_for(winner, uses)
    }
}

// A use that fits the winner is counted under it alone.
proof fn winner_takes_its_uses(form: Form, uses: [Occurrence], winner: Text, rivals: [Candidate]) {
  require is_sole_winner(winner, uses, rivals)
  claim (row_for(form, rivals, []) == [winner]) == form.could_be(winner)
  claim every spelling in row_for(form, rivals, []) {
    form.could_be(spelling) and any rival in rivals { rival.spelling == spelling }
  }

  claim if any rival in rivals { form.could_be(rival.spelling) } {
    row_for(form, rivals, []).size > 0
  }

  fitting = rivals.filter(rival => form.could_be(rival.spelling))
  prove row_for(form, rivals, []) == vote.leaders(fitting)
  vote.someone_leads(fitting)
  if form.could_be(winner) { vote.leads_alone(fitting, winner, votes_for(winner, uses)) }
}

proof fn winner_has_largest_row(
  rows: [Row],
  uses: [Occurrence],
  winner: Text,
  rivals: [Candidate],
) {
  require is_sole_winner(winner, uses, rivals),
    are_rows_of(rows, uses, :majority(winner), rivals, [])
  claim any row in rows { row.spellings == [winner] and is_largest(row, rows) }

  prove every use in uses {
    (row_for(use.form, rivals, []) == [winner]) == use.form.could_be(winner)
  } by {
    winner_takes_its_uses(use.form, uses, winner, rivals)
  }

  prove any use in uses { use.form.could_be(winner) }
  prove every row in rows {
    if row.spellings == [winner] { row.count == votes_for(winner, uses) }
  }

  prove every row in rows {
    if row.spellings != [winner] { row.count < votes_for(winner, uses) }
  } by {
    prove any use in uses { row_for(use.form, rivals, []) == row.spellings }
    if uses.first_where(use => row_for(use.form, rivals, []) == row.spellings) is some(first) {
      winner_takes_its_uses(first.form, uses, winner, rivals)
      spelling = row.spellings[0]
      prove spelling != winner
      prove every use in uses {
        if row_for(use.form, rivals, []) == row.spellings { use.form.could_be(spelling) }
      } by {
        winner_takes_its_uses(use.form, uses, winner, rivals)
      }
    }
  }
}

proof fn counts_back_the_verdict(
  rows: [Row],
  uses: [Occurrence],
  verdict: Verdict,
  rivals: [Candidate],
) {
  require if verdict is :majority(winner) {
    is_sole_winner(winner, uses, rivals) and are_rows_of(rows, uses, verdict, rivals, [])
  }

  claim if verdict is :majority(winner) {
    any row in rows { row.spellings == [winner] and is_largest(row, rows) }
  }

  if verdict is :majority(winner) { winner_has_largest_row(rows, uses, winner, rivals) }
}
