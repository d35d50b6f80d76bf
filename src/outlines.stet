// Sets a fragment's credits apart from its terms.

import ./paragraphs { Paragraph }

// `blocks` has the credits before, between and after the terms, so a block's position is its place.
// It's empty where there are none.
pub type Outline {
  pub readonly component: Text,
  pub readonly terms: List<Paragraph>,
  pub readonly blocks: List<List<Paragraph>>,
} where blocks.size == terms.size + 1
  claim every terms in @terms { not is_credit(terms) }
  claim every block in @blocks {
    every credit in block { is_credit(credit) }
  }

// The first block, and then each of the terms with the block that follows it.
pub spec fn interleaved<T: Exact>(blocks: [List<T>], terms: [T]) -> [T] {
  decreases terms.size

  block = blocks.last() else return []
  last = terms.last() else return block
  interleaved(blocks[..blocks.size - 1], terms[..terms.size - 1]) + [last] + block
}

const indentation = ascii_set(" \t")

// This is a guess, which is kept simple on purpose. A wrong one never loses a paragraph.
pub fn is_credit(paragraph: Paragraph) -> Bool {
  opening = paragraph.wording[0].bytes.trim_start_chars(indentation)
  paragraph.lists.size > 0
    or opening.starts_with("©")
    or opening.starts_with_no_case_ascii("copyright")
}

pub fn Outline.of(component: Str, paragraphs: [Paragraph]) -> Outline {
  // No paragraph is lost, changed or moved.
  claim result.component == component and interleaved(result.blocks, result.terms) == paragraphs

  var terms = List<Paragraph>(), blocks = List<List<Paragraph>>(), block = List<Paragraph>()
  for paragraph in paragraphs {
    if is_credit(paragraph) {
      block.push(paragraph)
    } else {
      blocks.push(block)
      block = []
      terms.push(paragraph)
    }
  }

  blocks.push(block)
  Outline { component, terms, blocks }
}
