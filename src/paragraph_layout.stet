// The layout by paragraph: what it takes from the fragments, and how it shows what was merged.

import ./bundle { Fragment }
import ./headings { headed_paragraph }
import ./merging { Merged, Source }
import ./notices { NoticeParagraph }
import ./paragraphs { Paragraph, text_of }
import ./splitting { split_paragraphs }

pub fn sources_of(fragments: [Fragment]) -> List<Source> {
  claim every fragment in fragments {
    every text in split_paragraphs(fragment.text) {
      any source in result {
        source.component == fragment.component and source.paragraph == Paragraph.parse(text)
      }
    }
  }

  claim every source in result {
    any fragment in fragments {
      source.component == fragment.component and any text in split_paragraphs(fragment.text) {
        source.paragraph == Paragraph.parse(text)
      }
    }
  }

  fragments.flat_map(fragment => split_paragraphs(fragment.text)
    .map(text => Source { component: fragment.component, paragraph: Paragraph.parse(text) }))
}

pub spec fn shows(shown: NoticeParagraph, paragraph: Paragraph) -> Bool {
  opaque

  shown.text == text_of(paragraph)
    and shown.unreadable_years
      == paragraph.lists.filter(list => list.ranges is none).map(list => list.written)
}

pub fn notice_paragraph(merged: Merged) -> NoticeParagraph {
  claim shows(result, merged.paragraph) and result.components == merged.components

  NoticeParagraph {
    text: merged.paragraph.text(),
    components: merged.components,
    unreadable_years: merged.paragraph.lists
      .filter(list => list.ranges is none)
      .map(list => list.written),
  }
}

pub fn text_by_paragraph(paragraphs: [NoticeParagraph]) -> Text {
  paragraphs.map(shown => headed_paragraph(shown.components, shown.text)).join("\n")
}
