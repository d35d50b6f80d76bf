// Merges the blocks of credits that fragments have at one place, for the layout by license.

import ./merging {
  MergeKey, Merged, Source, can_merge, combine, keeps_text, keys_decide_merging, list_has_year,
  merge_key,
}
import ./paragraphs { Paragraph }
import ./years { Year }

part proofs/blocks

// A fragment's consecutive credits. A fragment that has none at a place gives an empty block there,
// so that it has a block at every place. Empty blocks merge only with one another, into an empty
// one, which adds nothing to the notice.
pub data Block { component: Text, credits: List<Paragraph> }

// The credits of the blocks that became one, in their order.
pub type MergedBlock = List<Merged>

// Blocks become one if they're equally long, and each pair of paragraphs can merge.
spec fn can_merge_blocks(a: [Paragraph], b: [Paragraph]) -> Bool {
  a.size == b.size and every at in 0..a.size { can_merge(a[at], b[at]) }
}

pub spec fn goes_into(block: [Paragraph], merged: [Merged]) -> Bool {
  block.size == merged.size
    and every at in 0..block.size { can_merge(block[at], merged[at].original) }
}

// Each block goes into just one of the merged ones, and they have nothing else.
pub spec fn are_merged_blocks(all: [MergedBlock], blocks: [Block]) -> Bool {
  opaque

  (every block in blocks {
    any merged in all { goes_into(block.credits, merged) }
  })
    and (every block in blocks {
      every j in 0..all.size {
        every i in 0..j {
          not (goes_into(block.credits, all[i]) and goes_into(block.credits, all[j]))
        }
      }
    })
    and every merged in all { is_merged_block(merged, blocks) }
}

// Each paragraph keeps its text, and has exactly the components and years of the blocks that go
// into it.
pub spec fn is_merged_block(merged: [Merged], blocks: [Block]) -> Bool {
  opaque

  (any block in blocks { goes_into(block.credits, merged) }) and every at, credit in merged {
    keeps_text(credit)
      and credit.components.all_distinct(name => name)
      and (every component: Text {
        credit.components.has(component) == any block in blocks {
          goes_into(block.credits, merged) and block.component == component
        }
      })
      and every position in 0..credit.paragraph.lists.size {
        every year: Year {
          list_has_year(credit.paragraph, position, year) == any block in blocks {
            goes_into(block.credits, merged) and list_has_year(block.credits[at], position, year)
          }
        }
      }
  }
}

// Returns the merged blocks in the order that they first appear.
pub fn merge_blocks(blocks: [Block]) -> List<MergedBlock> {
  claim are_merged_blocks(result, blocks)

  groups = group_blocks(blocks)
  all = groups.map(group => combine_blocks(group))
  prove every at, merged in all {
    every block in blocks {
      goes_into(block.credits, merged) == can_merge_blocks(block.credits, groups[at][0].credits)
    }
  }

  prove every at, merged in all { is_merged_block(merged, blocks) } by {
    other_blocks_add_nothing(merged, groups[at], blocks)
  }

  prove every block in blocks {
    every j in 0..all.size {
      every i in 0..j {
        not (goes_into(block.credits, all[i]) and goes_into(block.credits, all[j]))
      }
    }
  } by {
    merging_blocks_is_transitive(block.credits, groups[i][0].credits, groups[j][0].credits)
  }

  all
}

fn group_blocks(blocks: [Block]) -> List<List<Block>> {
  claim every group in result { group.size > 0 }
  claim every block in blocks {
    any group in result { can_merge_blocks(block.credits, group[0].credits) }
  }

  claim every j in 0..result.size {
    every i in 0..j {
      not can_merge_blocks(result[i][0].credits, result[j][0].credits)
    }
  }

  claim every group in result {
    every block in group {
      blocks.has(block) and can_merge_blocks(block.credits, group[0].credits)
    }
  }

  claim every group in result {
    every block in blocks {
      if can_merge_blocks(block.credits, group[0].credits) { group.has(block) }
    }
  }

  prove every a in blocks {
    every b in blocks {
      (block_key(a) == block_key(b)) == can_merge_blocks(a.credits, b.credits)
    }
  } by {
    block_keys_decide(a, b)
  }

  blocks.group_by(block => block_key(block)).values()
}

fn block_key(block: Block) -> List<MergeKey> { block.credits.map(credit => merge_key(credit)) }

fn combine_blocks(group: [Block]) -> MergedBlock {
  proved require group.size > 0
  proved require every block in group { can_merge_blocks(block.credits, group[0].credits) }
  claim result.size == group[0].credits.size
  claim every at, credit in result { credit.original == group[0].credits[at] }
  claim is_merged_block(result, group)

  List.filled_by(group[0].credits.size, at => combine_credits(group, at))
}

fn combine_credits(group: [Block], at: Int) -> Merged {
  proved require group.size > 0 and 0 <= at < group[0].credits.size
  proved require every block in group { can_merge_blocks(block.credits, group[0].credits) }
  claim result.original == group[0].credits[at] and keeps_text(result)
  claim result.components.all_distinct(name => name)
  claim every component: Text {
    result.components.has(component) == any block in group { block.component == component }
  }

  claim every position in 0..result.paragraph.lists.size {
    every year: Year {
      list_has_year(result.paragraph, position, year)
        == any block in group { list_has_year(block.credits[at], position, year) }
    }
  }

  combine(group.map(block => Source { component: block.component, paragraph: block.credits[at] }))
}
