// Sets a fragment's credits apart from its terms.

import ./paragraphs { Paragraph }

// `blocks` has the credits before, between and after the terms, so a block's position is its place.
// It's empty where there are none.
pub data Outline { component: Text, terms: List<Paragraph>, blocks: List<List<Paragraph>> }
  where blocks.size == terms.size + 1

const indentation = ascii_set(" \t")

// This is a guess, which is kept simple on purpose. A wrong one never loses a paragraph.
pub fn is_credit(paragraph: Paragraph) -> Bool {
  opening = paragraph.wording[0].bytes.trim_start_chars(indentation)
  paragraph.lists.size > 0
    or opening.starts_with("©")
    or opening.starts_with_no_case_ascii("copyright")
}

pub fn Outline.of(component: Str, paragraphs: [Paragraph]) -> Outline {
  var terms = List<Paragraph>(), blocks = List<List<Paragraph>>(), block = List<Paragraph>()
  for paragraph in paragraphs {
    if is_credit(paragraph) {
      block.push(paragraph)
    } else {
      blocks.push(block)
      block = []
      terms.push(paragraph)
    }
  }

  blocks.push(block)
  Outline { component, terms, blocks }
}
