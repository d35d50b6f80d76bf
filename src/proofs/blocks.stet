part of blocks

proof fn block_keys_decide(a: Block, b: Block) {
  claim (block_key(a) == block_key(b)) == can_merge_blocks(a.credits, b.credits)

  if a.credits.size != b.credits.size { return }
  prove every at in 0..a.credits.size {
    (merge_key(a.credits[at]) == merge_key(b.credits[at]))
      == can_merge(a.credits[at], b.credits[at])
  } by {
    keys_decide_merging(a.credits[at], b.credits[at])
  }
}

proof fn merging_blocks_is_transitive(block: [Paragraph], a: [Paragraph], b: [Paragraph]) {
  claim if can_merge_blocks(block, a) and can_merge_blocks(block, b) { can_merge_blocks(a, b) }
}

proof fn other_blocks_add_nothing(merged: [Merged], group: [Block], blocks: [Block]) {
  require is_merged_block(merged, group), every block in group { blocks.has(block) }
  require every block in blocks {
    if goes_into(block.credits, merged) { group.has(block) }
  }

  claim is_merged_block(merged, blocks)
}
