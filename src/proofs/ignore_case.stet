// The steps that prove the claims in ignore_case.stet.
part of tally

spec fn is_ruled(caseless: [Char], preferred: [Text]) -> Bool {
  any spelling in preferred { without_case(spelling) == caseless }
}

spec fn is_among(spelling: Str, rivals: [Candidate]) -> Bool {
  any rival in rivals { rival.spelling == spelling }
}

spec fn are_shown(shown: Shown, rivals: [Candidate], preferred: [Text]) -> Bool {
  (every caseless, strongest in shown {
    rivals.has(strongest)
      and without_case(strongest.spelling) == caseless
      and not is_ruled(caseless, preferred)
  })
    and every rival in rivals {
      is_ruled(without_case(rival.spelling), preferred) or shown.has(without_case(rival.spelling))
    }
}

spec fn is_respelled(new: Occurrence, use: Occurrence, shown: Shown) -> Bool {
  new.place == use.place
    and new.text == use.text
    and (every spelling: Text {
      if use.form.could_be(spelling) { is_like(use, spelling) }
    })
    and if shown.get(use.form.without_case()) is some(strongest) {
      every spelling: Text {
        new.form.could_be(spelling) == (spelling == strongest.spelling)
      }
    } else {
      new == use
    }
}

spec fn are_respelled(uses: [Occurrence], written: [Occurrence], shown: Shown) -> Bool {
  uses.size == written.size
    and every at in 0..uses.size { is_respelled(uses[at], written[at], shown) }
}

spec fn stays(spelling: Str, shown: Shown) -> Bool {
  if shown.get(without_case(spelling)) is some(strongest) { strongest.spelling == spelling }
}

spec fn are_distinct_from(first: Size, rivals: [Candidate]) -> Bool {
  every j in first..rivals.size {
    every i in 0..j { rivals[i].spelling != rivals[j].spelling }
  }
}

spec fn are_merged(
  left: [Candidate],
  rivals: [Candidate],
  shown: Shown,
  uses: [Occurrence],
) -> Bool {
  (every kept in left {
    kept.votes == votes_for(kept.spelling, uses)
      and stays(kept.spelling, shown)
      and is_among(kept.spelling, rivals)
  })
    and (every rival in rivals {
      if stays(rival.spelling, shown) { is_among(rival.spelling, left) }
    })
    and every first: Size {
      if are_distinct_from(first, rivals) { are_distinct_from(first, left) }
    }
}

proof fn merging_is_fair(
  written: [Occurrence],
  rivals: [Candidate],
  preferred: List<Text>,
  shown: Shown,
  uses: [Occurrence],
  left: [Candidate],
) {
  require is_fair_count(rivals, written, preferred), are_shown(shown, rivals, preferred)
  require are_respelled(uses, written, shown), are_merged(left, rivals, shown, uses)
  claim is_fair_count(left, uses, preferred)

  // The rivals that stay are still different.
  prove are_distinct_from(preferred.size, rivals)

  // A use keeps its rival, or else has the one that stands for it.
  prove every at in 0..uses.size {
    any kept in left { uses[at].form.could_be(kept.spelling) }
  }

  // A rival that stays keeps the uses that it had.
  prove every kept in left { preferred.has(kept.spelling) or kept.votes > 0 } by {
    if not preferred.has(kept.spelling) {
      if written.find_where(use => use.form.could_be(kept.spelling)) is some(at) {
        prove is_respelled(uses[at], written[at], shown)
      }
    }
  }
}

proof fn glossary_is_unmoved(
  written: [Occurrence],
  rivals: [Candidate],
  preferred: List<Text>,
  shown: Shown,
  uses: [Occurrence],
) {
  require are_shown(shown, rivals, preferred), are_respelled(uses, written, shown)
  claim every at in 0..uses.size {
    obeys(uses[at].form, :glossary(preferred)) == obeys(written[at].form, :glossary(preferred))
  }
}

// Each use fits just the rival that it's like, and no two rivals are alike.
spec fn is_by_letters(left: [Candidate], uses: [Occurrence], written: [Occurrence]) -> Bool {
  uses.size == written.size
    and (every kept in left {
      every at in 0..uses.size {
        uses[at].form.could_be(kept.spelling) == is_like(written[at], kept.spelling)
      }
    })
    and every a in left {
      every b in left {
        a.spelling == b.spelling or without_case(a.spelling) != without_case(b.spelling)
      }
    }
}

proof fn one_rival_each(
  written: [Occurrence],
  rivals: [Candidate],
  shown: Shown,
  uses: [Occurrence],
  left: [Candidate],
) {
  require is_fair_count(rivals, written, []), are_shown(shown, rivals, [])
  require are_respelled(uses, written, shown), are_merged(left, rivals, shown, uses)
  claim is_by_letters(left, uses, written)
}

// Every spelling that anybody used has a rival's votes.
proof fn votes_by_letters(left: [Candidate], uses: [Occurrence], written: [Occurrence]) {
  require is_fair_count(left, uses, []), is_by_letters(left, uses, written)
  claim every kept in left { kept.votes == uses_like(kept.spelling, written) }
  claim every spelling: Text {
    uses_like(spelling, written) == 0 or any kept in left {
      without_case(kept.spelling) == without_case(spelling)
        and kept.votes == uses_like(spelling, written)
    }
  }
}

spec fn is_decided(verdict: Verdict, uses: [Occurrence], left: [Candidate]) -> Bool {
  match verdict {
    :glossary(_) => false
    :majority(winner) => is_among(winner, left) and every rival in left {
      rival.spelling == winner or rival.votes < votes_for(winner, uses)
    }
    :tie(tied) => tied == vote.leaders(left) and (tied.size >= 2 or uses.is_empty())
  }
}

proof fn follows_the_letters(
  verdict: Verdict,
  written: [Occurrence],
  uses: [Occurrence],
  left: [Candidate],
) {
  require is_fair_count(left, uses, []),
    is_by_letters(left, uses, written),
    is_decided(verdict, uses, left)
  claim has_most_uses(verdict, written)
  claim every at in 0..uses.size {
    obeys(uses[at].form, verdict) == not is_wrong(written[at], verdict)
  }

  claim (any use in written { is_wrong(use, verdict) }) == differ_in_more_than_capitals(written)

  votes_by_letters(left, uses, written)
  prove every kept in left {
    any use in written { is_like(use, kept.spelling) }
  }

  if verdict is :tie(tied) and tied.size >= 2 {
    vote.leaders_differ(left)
    prove is_among(tied[0], left) and is_among(tied[1], left) and tied[0] != tied[1]
    prove without_case(tied[0]) != without_case(tied[1])
  }
}
