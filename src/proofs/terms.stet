// The steps that prove the claims in terms.stet.
part of terms

proof fn split_up(matches: [Match], key: fn(Match) -> Size, groups: Map<Size, List<Match>>) {
  require is_in_reading_order(matches)
  require every found in matches { groups.has(key(found)) }
  require every term, group in groups {
    identical(group, matches.filter(found => key(found) == term))
  }

  claim groups.entry_list().sum(entry => entry.value.size) == matches.size
  claim every found in matches { groups.get(key(found)) is some(group) and group.has(found) }
  claim every term, group in groups {
    is_in_reading_order(group)
      and every found in group { matches.has(found) and key(found) == term }
  }

  sum_by_groups(matches, key, groups, _ => 1)
  prove every term, group in groups { is_in_reading_order(group) } by {
    filter_keeps_order(matches, found => key(found) == term)
  }
}

proof fn filter_keeps_order(matches: [Match], keep: fn(Match) -> Bool) {
  require is_in_reading_order(matches)
  claim is_in_reading_order(matches.filter(keep))
}
