// Decides which paragraphs become one, and combines their years.

import ./paragraphs { Paragraph, YearList }
import ./year_lists { list_text }
import ./years { Year, YearRange, covers, is_minimal, merge_years, minimal_is_unique }

part proofs/merging

pub data Source { component: Text, paragraph: Paragraph }

// `original` is the first of the paragraphs that became `paragraph`.
pub data Merged { original: Paragraph, paragraph: Paragraph, components: List<Text> }

// Paragraphs merge if they match outside their year lists. If a list can't be read, all their
// lists have to say the same too.
pub spec fn can_merge(a: Paragraph, b: Paragraph) -> Bool {
  a.wording == b.wording
    and ((is_readable(a) and is_readable(b))
      or every at in 0..a.lists.size { says_the_same(a.lists[at], b.lists[at]) })
}

// Readable lists have the same years, however they're spelled. Any others match exactly.
spec fn says_the_same(a: YearList, b: YearList) -> Bool {
  if a.ranges is some(ours) and b.ranges is some(theirs) {
    every year: Year { covers(ours, year) == covers(theirs, year) }
  } else {
    a.ranges is none and b.ranges is none and a.written == b.written
  }
}

spec fn is_readable(paragraph: Paragraph) -> Bool {
  every list in paragraph.lists { list.ranges is not none }
}

// The paragraph's list at this position has the year.
pub spec fn list_has_year(paragraph: Paragraph, position: Int, year: Int) -> Bool {
  0 <= position < paragraph.lists.size
    and paragraph.lists[position].ranges is some(ranges)
    and covers(ranges, year)
}

spec fn is_tidy(list: YearList) -> Bool {
  list.ranges is some(ranges) and is_minimal(ranges) and list.written == list_text(ranges)
}

// Returns the merged paragraphs in the order that they first appear.
pub fn merge_paragraphs(sources: [Source]) -> List<Merged> {
  // Each paragraph is in the result once, and nothing else is.
  claim every source in sources {
    any merged in result { can_merge(source.paragraph, merged.original) }
  }

  claim every j in 0..result.size {
    every i in 0..j { not can_merge(result[i].original, result[j].original) }
  }

  claim every merged in result {
    any source in sources { source.paragraph == merged.original }
  }

  // The wording is kept, and so is a list that can't be read. Any other is made minimal.
  claim every merged in result { keeps_text(merged) }

  // No year or component is added or lost.
  claim every merged in result {
    every at in 0..merged.paragraph.lists.size {
      every year: Year {
        list_has_year(merged.paragraph, at, year) == any source in sources {
          can_merge(source.paragraph, merged.original) and list_has_year(source.paragraph, at, year)
        }
      }
    }
  }

  claim every merged in result {
    every component: Text {
      merged.components.has(component) == any source in sources {
        can_merge(source.paragraph, merged.original) and source.component == component
      }
    }
  }

  claim every merged in result {
    merged.components.size > 0 and merged.components.all_distinct(name => name)
  }

  group_sources(sources).map(group => combine(group))
}

pub spec fn keeps_text(merged: Merged) -> Bool {
  merged.paragraph.wording == merged.original.wording and every at, list in merged.original.lists {
    if list.ranges is none {
      merged.paragraph.lists[at] == list
    } else {
      is_tidy(merged.paragraph.lists[at])
    }
  }
}

// A paragraph with an unreadable list never gains or loses a year.
pub proof fn unreadable_keeps_its_years(sources: [Source], source: Source, merged: Merged) {
  require sources.has(source), any list in source.paragraph.lists { list.ranges is none }
  require merge_paragraphs(sources).has(merged), can_merge(source.paragraph, merged.original)
  claim every at in 0..source.paragraph.lists.size {
    every year: Year {
      list_has_year(merged.paragraph, at, year) == list_has_year(source.paragraph, at, year)
    }
  }
}

// No two paragraphs come out with the same wording and the same text for each list.
pub proof fn no_paragraph_is_repeated(sources: [Source], i: Int, j: Int) {
  spec merged = merge_paragraphs(sources)

  require 0 <= i < j < merged.size

  spec a = merged[i].paragraph
  spec b = merged[j].paragraph
  claim a.wording != b.wording
    or any at in 0..a.lists.size { a.lists[at].written != b.lists[at].written }

  // If they did, their originals would have said the same, and so would have merged.
  if a.wording != b.wording { return }
  spec ours = merged[i].original
  spec theirs = merged[j].original
  prove not can_merge(ours, theirs) and keeps_text(merged[i]) and keeps_text(merged[j])
  if every at in 0..a.lists.size { a.lists[at].written == b.lists[at].written } {
    prove every at in 0..a.lists.size { a.lists[at].ranges == b.lists[at].ranges }

    prove not is_readable(ours) and not is_readable(theirs)
    keeps_original_years(sources, merged[i])
    keeps_original_years(sources, merged[j])
  }
}

// `fixed_lists` is none if every list can be read.
data MergeKey { wording: List<Text>, fixed_lists: List<ListKey>? }
type ListKey = years(List<YearRange>) | verbatim(Text)

fn merge_key(paragraph: Paragraph) -> MergeKey {
  if paragraph.lists.all(list => list.ranges is not none) {
    MergeKey { wording: paragraph.wording, fixed_lists: none }
  } else {
    MergeKey {
      wording: paragraph.wording,
      fixed_lists: paragraph.lists.map(list => list_key(list)),
    }
  }
}

fn list_key(list: YearList) -> ListKey {
  if list.ranges is some(ranges) { :years(merge_years(ranges)) } else { :verbatim(list.written) }
}

proof fn keys_decide_merging(a: Paragraph, b: Paragraph) {
  claim (merge_key(a) == merge_key(b)) == can_merge(a, b)

  if a.wording != b.wording { return }
  prove every at in 0..a.lists.size {
    (list_key(a.lists[at]) == list_key(b.lists[at])) == says_the_same(a.lists[at], b.lists[at])
  } by {
    list_keys_decide(a.lists[at], b.lists[at])
  }
}

fn group_sources(sources: [Source]) -> List<List<Source>> {
  claim every group in result { group.size > 0 }
  claim every source in sources {
    any group in result { can_merge(source.paragraph, group[0].paragraph) }
  }

  claim every j in 0..result.size {
    every i in 0..j {
      not can_merge(result[i][0].paragraph, result[j][0].paragraph)
    }
  }

  claim every group in result {
    every source in group {
      sources.has(source) and can_merge(source.paragraph, group[0].paragraph)
    }
  }

  claim every group in result {
    every source in sources {
      if can_merge(source.paragraph, group[0].paragraph) { group.has(source) }
    }
  }

  prove every a in sources {
    every b in sources {
      (merge_key(a.paragraph) == merge_key(b.paragraph)) == can_merge(a.paragraph, b.paragraph)
    }
  } by {
    keys_decide_merging(a.paragraph, b.paragraph)
  }

  sources.group_by(source => merge_key(source.paragraph)).values()
}

fn combine(group: [Source]) -> Merged {
  proved require group.size > 0
  proved require every source in group { can_merge(source.paragraph, group[0].paragraph) }
  claim result.original == group[0].paragraph and keeps_text(result)
  claim every at in 0..result.paragraph.lists.size {
    every year: Year {
      list_has_year(result.paragraph, at, year)
        == any source in group { list_has_year(source.paragraph, at, year) }
    }
  }

  claim every component: Text {
    result.components.has(component) == any source in group { source.component == component }
  }

  claim result.components.size > 0 and result.components.all_distinct(name => name)

  original = group[0].paragraph
  lists = List.filled_by(original.lists.size, at => combine_list(group, at))
  Merged {
    original,
    paragraph: Paragraph { wording: original.wording, lists },
    components: Set.of(group.map(source => source.component)).keys(),
  }
}

fn combine_list(group: [Source], at: Int) -> YearList {
  proved require group.size > 0 and 0 <= at < group[0].paragraph.lists.size
  proved require every source in group { can_merge(source.paragraph, group[0].paragraph) }
  spec first = group[0].paragraph.lists[at]
  claim if first.ranges is none { result == first } else { is_tidy(result) }
  claim every year: Year {
    (result.ranges is some(ranges) and covers(ranges, year))
      == any source in group { list_has_year(source.paragraph, at, year) }
  }

  if group[0].paragraph.lists[at].ranges is none { return group[0].paragraph.lists[at] }

  var all = List<YearRange>()
  for done, source in group {
    invariant every year: Year {
      covers(all, year)
        == any earlier in group[..done] { list_has_year(earlier.paragraph, at, year) }
    }

    all.extend(source.paragraph.lists[at].ranges else panic("only readable lists merge with one"))
  }

  YearList.of(merge_years(all))
}

// ## Blocks

// A fragment's consecutive credits.
pub data Block { component: Text, credits: List<Paragraph> }

// Blocks become one if they're equally long, and each pair of paragraphs can merge.
spec fn can_merge_blocks(a: [Paragraph], b: [Paragraph]) -> Bool {
  a.size == b.size and every at in 0..a.size { can_merge(a[at], b[at]) }
}

pub spec fn goes_into(block: [Paragraph], merged: [Merged]) -> Bool {
  block.size == merged.size
    and every at in 0..block.size { can_merge(block[at], merged[at].original) }
}

// Each block goes into just one of the merged ones, and they have nothing else.
pub spec fn are_merged_blocks(all: [List<Merged>], blocks: [Block]) -> Bool {
  opaque

  (every block in blocks {
    any merged in all { goes_into(block.credits, merged) }
  })
    and (every block in blocks {
      every j in 0..all.size {
        every i in 0..j {
          not (goes_into(block.credits, all[i]) and goes_into(block.credits, all[j]))
        }
      }
    })
    and every merged in all { is_merged_block(merged, blocks) }
}

// Each paragraph keeps its text, and has exactly the components and years of the blocks that go
// into it.
pub spec fn is_merged_block(merged: [Merged], blocks: [Block]) -> Bool {
  opaque

  (any block in blocks { goes_into(block.credits, merged) }) and every at, credit in merged {
    keeps_text(credit)
      and credit.components.all_distinct(name => name)
      and (every component: Text {
        credit.components.has(component) == any block in blocks {
          goes_into(block.credits, merged) and block.component == component
        }
      })
      and every position in 0..credit.paragraph.lists.size {
        every year: Year {
          list_has_year(credit.paragraph, position, year) == any block in blocks {
            goes_into(block.credits, merged) and list_has_year(block.credits[at], position, year)
          }
        }
      }
  }
}

// Returns the merged blocks in the order that they first appear.
pub fn merge_blocks(blocks: [Block]) -> List<List<Merged>> {
  claim are_merged_blocks(result, blocks)

  groups = group_blocks(blocks)
  all = groups.map(group => combine_blocks(group))
  prove every at, merged in all {
    every block in blocks {
      goes_into(block.credits, merged) == can_merge_blocks(block.credits, groups[at][0].credits)
    }
  }

  prove every at, merged in all { is_merged_block(merged, blocks) } by {
    other_blocks_add_nothing(merged, groups[at], blocks)
  }

  prove every block in blocks {
    every j in 0..all.size {
      every i in 0..j {
        not (goes_into(block.credits, all[i]) and goes_into(block.credits, all[j]))
      }
    }
  } by {
    merging_blocks_is_transitive(block.credits, groups[i][0].credits, groups[j][0].credits)
  }

  all
}

fn group_blocks(blocks: [Block]) -> List<List<Block>> {
  claim every group in result { group.size > 0 }
  claim every block in blocks {
    any group in result { can_merge_blocks(block.credits, group[0].credits) }
  }

  claim every j in 0..result.size {
    every i in 0..j {
      not can_merge_blocks(result[i][0].credits, result[j][0].credits)
    }
  }

  claim every group in result {
    every block in group {
      blocks.has(block) and can_merge_blocks(block.credits, group[0].credits)
    }
  }

  claim every group in result {
    every block in blocks {
      if can_merge_blocks(block.credits, group[0].credits) { group.has(block) }
    }
  }

  prove every a in blocks {
    every b in blocks {
      (block_key(a) == block_key(b)) == can_merge_blocks(a.credits, b.credits)
    }
  } by {
    block_keys_decide(a, b)
  }

  blocks.group_by(block => block_key(block)).values()
}

fn block_key(block: Block) -> List<MergeKey> { block.credits.map(credit => merge_key(credit)) }

fn combine_blocks(group: [Block]) -> List<Merged> {
  proved require group.size > 0
  proved require every block in group { can_merge_blocks(block.credits, group[0].credits) }
  claim result.size == group[0].credits.size
  claim every at, credit in result { credit.original == group[0].credits[at] }
  claim is_merged_block(result, group)

  List.filled_by(group[0].credits.size, at => combine_credits(group, at))
}

fn combine_credits(group: [Block], at: Int) -> Merged {
  proved require group.size > 0 and 0 <= at < group[0].credits.size
  proved require every block in group { can_merge_blocks(block.credits, group[0].credits) }
  claim result.original == group[0].credits[at] and keeps_text(result)
  claim result.components.all_distinct(name => name)
  claim every component: Text {
    result.components.has(component) == any block in group { block.component == component }
  }

  claim every position in 0..result.paragraph.lists.size {
    every year: Year {
      list_has_year(result.paragraph, position, year)
        == any block in group { list_has_year(block.credits[at], position, year) }
    }
  }

  combine(group.map(block => Source { component: block.component, paragraph: block.credits[at] }))
}
