part of merging

proof fn list_keys_decide(a: YearList, b: YearList) {
  claim (list_key(a) == list_key(b)) == says_the_same(a, b)

  if says_the_same(a, b) and a.ranges is some(ours) and b.ranges is some(theirs) {
    minimal_is_unique(merge_years(ours), merge_years(theirs))
  }
}

proof fn keeps_original_years(sources: [Source], merged: Merged) {
  require merge_paragraphs(sources).has(merged), not is_readable(merged.original)
  claim every at, list in merged.original.lists { says_the_same(merged.paragraph.lists[at], list) }

  prove every at in 0..merged.original.lists.size {
    every year: Year {
      list_has_year(merged.paragraph, at, year) == list_has_year(merged.original, at, year)
    }
  }
}
