// The steps that prove the claims in tally.stet.
part of tally

// One row has counted `use`, and perhaps listed it. It's a new row if none had these spellings.
spec fn has_counted(
  before: [Row],
  after: [Row],
  spellings: [Text],
  use: Occurrence,
  is_listed: Bool,
) -> Bool {
  at = before.find_where(row => row.spellings == spellings) else before.size
  after.size == max(before.size, at + 1)
    and (every other in 0..before.size { other == at or after[other] == before[other] })
    and after[at].spellings == spellings
    and after[at].count == (if at < before.size { before[at].count } else { 0 }) + 1
    and after[at].listed
      == (if at < before.size { before[at].listed } else { [] })
        + if is_listed { [use] } else { [] }
}

proof fn one_more_use(
  before: [Row],
  after: [Row],
  uses: [Occurrence],
  use: Occurrence,
  verdict: Verdict,
  rivals: [Candidate],
  preferred: [Text],
) {
  require are_rows_of(before, uses, verdict, rivals, preferred)
  require has_counted(
    before,
    after,
    row_for(use.form, rivals, preferred),
    use,
    not obeys(use.form, verdict),
  )
  claim are_rows_of(after, uses + [use], verdict, rivals, preferred)

  spellings = row_for(use.form, rivals, preferred)
  at = before.find_where(row => row.spellings == spellings) else before.size
  prove every other in 0..before.size {
    if other != at {
      is_row_of(after[other], uses + [use], verdict, rivals, preferred)
    }
  } by {
    prove before[other].spellings != spellings
    prove is_row_of(before[other], uses, verdict, rivals, preferred)
  }

  if at == before.size {
    prove every seen in uses { row_for(seen.form, rivals, preferred) != spellings }
    prove uses.count(seen => row_for(seen.form, rivals, preferred) == after[at].spellings) == 0
    filter_none(
      uses,
      seen => row_for(seen.form, rivals, preferred) == after[at].spellings
        and not obeys(seen.form, verdict),
    )
  } else {
    prove is_row_of(before[at], uses, verdict, rivals, preferred)
  }

  prove is_row_of(after[at], uses + [use], verdict, rivals, preferred)
}
