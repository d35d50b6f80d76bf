// Decides which paragraphs become one, and combines their years.

import ./paragraphs { Paragraph, YearList }
import ./year_lists { list_text }
import ./years { Year, YearRange, covers, is_minimal, merge_years, minimal_is_unique }

part proofs/merging

pub data Source { component: Text, paragraph: Paragraph }

// `original` is the first of the paragraphs that became `paragraph`.
pub data Merged { original: Paragraph, paragraph: Paragraph, components: List<Text> }

// Paragraphs merge if they match outside their year lists. If a list can't be read, all their
// lists have to say the same too.
pub spec fn can_merge(a: Paragraph, b: Paragraph) -> Bool {
  a.wording == b.wording
    and ((is_readable(a) and is_readable(b))
      or every at in 0..a.lists.size { says_the_same(a.lists[at], b.lists[at]) })
}

// Readable lists have the same years, however they're spelled. Any others match exactly.
spec fn says_the_same(a: YearList, b: YearList) -> Bool {
  if a.ranges is some(ours) and b.ranges is some(theirs) {
    every year: Year { covers(ours, year) == covers(theirs, year) }
  } else {
    a.ranges is none and b.ranges is none and a.written == b.written
  }
}

spec fn is_readable(paragraph: Paragraph) -> Bool {
  every list in paragraph.lists { list.ranges is not none }
}

// The paragraph's list at this position has the year.
pub spec fn list_has_year(paragraph: Paragraph, position: Int, year: Int) -> Bool {
  0 <= position < paragraph.lists.size
    and paragraph.lists[position].ranges is some(ranges)
    and covers(ranges, year)
}

spec fn is_tidy(list: YearList) -> Bool {
  list.ranges is some(ranges) and is_minimal(ranges) and list.written == list_text(ranges)
}

// Returns the merged paragraphs in the order that they first appear.
pub fn merge_paragraphs(sources: [Source]) -> List<Merged> {
  // Each paragraph is in the result once, and nothing else is.
  claim every source in sources {
    any merged in result { can_merge(source.paragraph, merged.original) }
  }

  claim every j in 0..result.size {
    every i in 0..j { not can_merge(result[i].original, result[j].original) }
  }

  claim every merged in result {
    any source in sources { source.paragraph == merged.original }
  }

  // The wording is kept, and so is a list that can't be read. Any other is made minimal.
  claim every merged in result { keeps_text(merged) }

  // No year or component is added or lost.
  claim every merged in result {
    every at in 0..merged.paragraph.lists.size {
      every year: Year {
        list_has_year(merged.paragraph, at, year) == any source in sources {
          can_merge(source.paragraph, merged.original) and list_has_year(source.paragraph, at, year)
        }
      }
    }
  }

  claim every merged in result {
    every component: Text {
      merged.components.has(component) == any source in sources {
        can_merge(source.paragraph, merged.original) and source.component == component
      }
    }
  }

  claim every merged in result {
    merged.components.size > 0 and merged.components.all_distinct(name => name)
  }

  group_sources(sources).map(group => combine(group))
}

pub spec fn keeps_text(merged: Merged) -> Bool {
  merged.paragraph.wording == merged.original.wording and every at, list in merged.original.lists {
    if list.ranges is none {
      merged.paragraph.lists[at] == list
    } else {
      is_tidy(merged.paragraph.lists[at])
    }
  }
}

// A paragraph with an unreadable list never gains or loses a year.
pub proof fn unreadable_keeps_its_years(sources: [Source], source: Source, merged: Merged) {
  require sources.has(source), any list in source.paragraph.lists { list.ranges is none }
  require merge_paragraphs(sources).has(merged), can_merge(source.paragraph, merged.original)
  claim every at in 0..source.paragraph.lists.size {
    every year: Year {
      list_has_year(merged.paragraph, at, year) == list_has_year(source.paragraph, at, year)
    }
  }
}

// No two paragraphs come out with the same wording and the same text for each list.
pub proof fn no_paragraph_is_repeated(sources: [Source], i: Int, j: Int) {
  spec merged = merge_paragraphs(sources)

  require 0 <= i < j < merged.size

  spec a = merged[i].paragraph
  spec b = merged[j].paragraph
  claim a.wording != b.wording
    or any at in 0..a.lists.size { a.lists[at].written != b.lists[at].written }

  // If they did, their originals would have said the same, and so would have merged.
  if a.wording != b.wording { return }
  spec ours = merged[i].original
  spec theirs = merged[j].original
  prove not can_merge(ours, theirs) and keeps_text(merged[i]) and keeps_text(merged[j])
  if every at in 0..a.lists.size { a.lists[at].written == b.lists[at].written } {
    prove every at in 0..a.lists.size { a.lists[at].ranges == b.lists[at].ranges }

    prove not is_readable(ours) and not is_readable(theirs)
    keeps_original_years(sources, merged[i])
    keeps_original_years(sources, merged[j])
  }
}

// Paragraphs can merge just if their keys are equal. `fixed_lists` is none if every list can be
// read.
pub data MergeKey { wording: List<Text>, fixed_lists: List<ListKey>? }
type ListKey = years(List<YearRange>) | verbatim(Text)

pub fn merge_key(paragraph: Paragraph) -> MergeKey {
  if paragraph.lists.all(list => list.ranges is not none) {
    MergeKey { wording: paragraph.wording, fixed_lists: none }
  } else {
    MergeKey {
      wording: paragraph.wording,
      fixed_lists: paragraph.lists.map(list => list_key(list)),
    }
  }
}

fn list_key(list: YearList) -> ListKey {
  if list.ranges is some(ranges) { :years(merge_years(ranges)) } else { :verbatim(list.written) }
}

pub proof fn keys_decide_merging(a: Paragraph, b: Paragraph) {
  claim (merge_key(a) == merge_key(b)) == can_merge(a, b)

  if a.wording != b.wording { return }
  prove every at in 0..a.lists.size {
    (list_key(a.lists[at]) == list_key(b.lists[at])) == says_the_same(a.lists[at], b.lists[at])
  } by {
    list_keys_decide(a.lists[at], b.lists[at])
  }
}

fn group_sources(sources: [Source]) -> List<List<Source>> {
  claim every group in result { group.size > 0 }
  claim every source in sources {
    any group in result { can_merge(source.paragraph, group[0].paragraph) }
  }

  claim every j in 0..result.size {
    every i in 0..j {
      not can_merge(result[i][0].paragraph, result[j][0].paragraph)
    }
  }

  claim every group in result {
    every source in group {
      sources.has(source) and can_merge(source.paragraph, group[0].paragraph)
    }
  }

  claim every group in result {
    every source in sources {
      if can_merge(source.paragraph, group[0].paragraph) { group.has(source) }
    }
  }

  prove every a in sources {
    every b in sources {
      (merge_key(a.paragraph) == merge_key(b.paragraph)) == can_merge(a.paragraph, b.paragraph)
    }
  } by {
    keys_decide_merging(a.paragraph, b.paragraph)
  }

  sources.group_by(source => merge_key(source.paragraph)).values()
}

// Makes one paragraph of several that can merge.
pub fn combine(group: [Source]) -> Merged {
  proved require group.size > 0
  proved require every source in group { can_merge(source.paragraph, group[0].paragraph) }
  claim result.original == group[0].paragraph and keeps_text(result)
  claim every at in 0..result.paragraph.lists.size {
    every year: Year {
      list_has_year(result.paragraph, at, year)
        == any source in group { list_has_year(source.paragraph, at, year) }
    }
  }

  claim every component: Text {
    result.components.has(component) == any source in group { source.component == component }
  }

  claim result.components.size > 0 and result.components.all_distinct(name => name)

  original = group[0].paragraph
  lists = List.filled_by(original.lists.size, at => combine_list(group, at))
  Merged {
    original,
    paragraph: Paragraph { wording: original.wording, lists },
    components: Set.of(group.map(source => source.component)).keys(),
  }
}

fn combine_list(group: [Source], at: Int) -> YearList {
  proved require group.size > 0 and 0 <= at < group[0].paragraph.lists.size
  proved require every source in group { can_merge(source.paragraph, group[0].paragraph) }
  spec first = group[0].paragraph.lists[at]
  claim if first.ranges is none { result == first } else { is_tidy(result) }
  claim every year: Year {
    (result.ranges is some(ranges) and covers(ranges, year))
      == any source in group { list_has_year(source.paragraph, at, year) }
  }

  if group[0].paragraph.lists[at].ranges is none { return group[0].paragraph.lists[at] }

  var all = List<YearRange>()
  for done, source in group {
    invariant every year: Year {
      covers(all, year)
        == any earlier in group[..done] { list_has_year(earlier.paragraph, at, year) }
    }

    all.extend(source.paragraph.lists[at].ranges else panic("only readable lists merge with one"))
  }

  YearList.of(merge_years(all))
}
