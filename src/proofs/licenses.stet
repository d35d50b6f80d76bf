part of licenses

// ## Reading a fragment whole

proof fn joined_reads_whole(
  a: [Merged],
  own_a: [Paragraph],
  b: [Merged],
  own_b: [Paragraph],
  component: Text,
) {
  require reads_whole(a, own_a, component), reads_whole(b, own_b, component)
  decreases b.size
  claim reads_whole(a + b, own_a + own_b, component)

  if b.size == 0 { return }
  earlier = b[..b.size - 1]
  if reads_whole(earlier, own_b, component) {
    joined_reads_whole(a, own_a, earlier, own_b, component)
  } else {
    joined_reads_whole(a, own_a, earlier, own_b[..own_b.size - 1], component)
  }
}

proof fn flattened_reads_whole(all: [MergedBlock], at: Int, own: [Paragraph], component: Text) {
  require 0 <= at < all.size, reads_whole(all[at], own, component)
  decreases all.size
  claim reads_whole(all.flat_map(block => block), own, component)

  earlier = all[..all.size - 1]
  if at == earlier.size {
    joined_reads_whole(earlier.flat_map(block => block), [], all[at], own, component)
  } else {
    flattened_reads_whole(earlier, at, own, component)
    joined_reads_whole(earlier.flat_map(block => block), own, all[earlier.size], [], component)
  }
}

proof fn block_reads_whole(all: [MergedBlock], blocks: [Block], block: Block) {
  require are_merged_blocks(all, blocks), blocks.has(block)
  claim reads_whole(all.flat_map(merged => merged), block.credits, block.component)

  if all.find_where(merged => goes_into(block.credits, merged)) is some(position) {
    prove is_merged_block(all[position], blocks)
    prove every at, credit in all[position] {
      stands_for(credit, block.credits[at], block.component)
    }

    flattened_reads_whole(all, position, block.credits, block.component)
  }
}

proof fn interleaved_reads_whole(
  blocks: [List<Merged>],
  terms: [Merged],
  own_blocks: [List<Paragraph>],
  own_terms: [Paragraph],
  component: Text,
) {
  require blocks.size == own_blocks.size,
    terms.size == own_terms.size,
    blocks.size == terms.size + 1
  require every at in 0..blocks.size { reads_whole(blocks[at], own_blocks[at], component) }
  require every at in 0..terms.size { stands_for(terms[at], own_terms[at], component) }
  decreases terms.size
  claim reads_whole(interleaved(blocks, terms), interleaved(own_blocks, own_terms), component)

  last = terms.size - 1
  if last < 0 { return }
  interleaved_reads_whole(
    blocks[..last + 1],
    terms[..last],
    own_blocks[..last + 1],
    own_terms[..last],
    component,
  )
  earlier = interleaved(blocks[..last + 1], terms[..last])
  own_earlier = interleaved(own_blocks[..last + 1], own_terms[..last])

  // Add the last of the terms, and then the block that follows it.
  joined_reads_whole(earlier, own_earlier, [terms[last]], [own_terms[last]], component)
  joined_reads_whole(
    earlier + [terms[last]],
    own_earlier + [own_terms[last]],
    blocks[last + 1],
    own_blocks[last + 1],
    component,
  )
}

// ## The components that a paragraph names

proof fn credits_name_their_blocks(all: [MergedBlock], blocks: [Block], components: [Text]) {
  require are_merged_blocks(all, blocks), every block in blocks { components.has(block.component) }
  claim every credit in all.flat_map(merged => merged) {
    names_some_of(credit.components, components)
  }

  prove every merged in all {
    every credit in merged { names_some_of(credit.components, components) }
  } by {
    prove is_merged_block(merged, blocks)
    if blocks.first_where(block => goes_into(block.credits, merged)) is some(block) {
      prove credit.components.has(block.component)
    }
  }
}

proof fn interleaved_adds_nothing(blocks: [List<Merged>], terms: [Merged]) {
  decreases terms.size
  claim every merged in interleaved(blocks, terms) {
    terms.has(merged) or any block in blocks { block.has(merged) }
  }

  if blocks.size > 0 and terms.size > 0 {
    interleaved_adds_nothing(blocks[..blocks.size - 1], terms[..terms.size - 1])
  }
}
