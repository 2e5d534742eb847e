// Decides which spelling wins, from the glossary or else from the counts.

pub data Candidate { spelling: Text, votes: Int }

pub type Verdict =
  | glossary(List<Text>)  // These are the spellings that it allows. A ban allows none.
  | majority(Text)
  | tie(List<Text>)

pub spec fn Verdict.accepts(self, spelling: Str) -> Bool {
  match self {
    :glossary(allowed) => any named in allowed { named == spelling }
    :majority(winner) => winner == spelling
    :tie(_) => false
  }
}

// Returns the glossary's spellings, of which a vote has none.
pub fn Verdict.preferred(self) -> [Text] {
  if self is :glossary(allowed) { allowed } else { [] }
}

// `allowed` is none if the glossary says nothing about the term.
pub fn decide(allowed: List<Text>?, candidates: [Candidate]) -> Verdict {
  // The glossary decides whenever it speaks, whatever the votes are.
  claim (result is :glossary(_)) == (allowed is not none)
  claim if result is :glossary(spellings) { allowed == spellings }

  // A winner has more votes than each of the others.
  claim if result is :majority(winner) {
    any at in 0..candidates.size {
      candidates[at].spelling == winner and is_ahead(candidates, at)
    }
  }

  // It's only a tie if nobody is ahead.
  claim if result is :tie(_) {
    every at in 0..candidates.size { not is_ahead(candidates, at) }
  }

  // A tie names just those that nobody beats, and it takes two.
  claim if result is :tie(tied) {
    tied == leaders(candidates) and (tied.size >= 2 or candidates.is_empty())
  }

  if allowed is some(spellings) { return :glossary(spellings) }
  if sole_leader(candidates) is some(at) { return :majority(candidates[at].spelling) }
  :tie(leading_spellings(candidates))
}

// Returns the spellings that have the most votes.
pub fn leading_spellings(candidates: [Candidate]) -> List<Text> {
  claim result == leaders(candidates)

  most = candidates.map(candidate => candidate.votes).max()
  candidates.filter(candidate => candidate.votes == most).map(leader => leader.spelling)
}

pub spec fn leaders(candidates: [Candidate]) -> List<Text> {
  candidates.filter(candidate => is_unbeaten(candidate, candidates)).map(leader => leader.spelling)
}

spec fn is_unbeaten(candidate: Candidate, candidates: [Candidate]) -> Bool {
  every rival in candidates { rival.votes <= candidate.votes }
}

spec fn is_ahead(candidates: [Candidate], at: Int) -> Bool {
  0 <= at < candidates.size and every other in 0..candidates.size {
    other == at or candidates[other].votes < candidates[at].votes
  }
}

// Returns the position of the candidate that has more votes than any other.
fn sole_leader(candidates: [Candidate]) -> Int? {
  claim if result is some(at) { is_ahead(candidates, at) }
  claim if result is none {
    every at in 0..candidates.size { not is_ahead(candidates, at) }
  }

  best = try candidates.find_max_by(candidate => candidate.votes)
  for at, rival in candidates {
    if at != best and rival.votes == candidates[best].votes { return none }
  }

  best
}

pub proof fn someone_leads(candidates: [Candidate]) {
  claim leaders(candidates).is_empty() == candidates.is_empty()
}

pub proof fn leads_alone(candidates: [Candidate], winner: Text, votes: Int) {
  require candidates.count(candidate => candidate.spelling == winner) == 1
  require every candidate in candidates {
    if candidate.spelling == winner { candidate.votes == votes } else { candidate.votes < votes }
  }

  claim leaders(candidates) == [winner]
}

pub proof fn leaders_differ(candidates: [Candidate]) {
  require every j in 0..candidates.size {
    every i in 0..j { candidates[i].spelling != candidates[j].spelling }
  }

  claim if leaders(candidates).size >= 2 { leaders(candidates)[0] != leaders(candidates)[1] }
}
