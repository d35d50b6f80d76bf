// The layout by license: what it takes from the fragments, and how it shows what was merged.

import ./bundle { Fragment }
import ./headings { components_line, headed_paragraph }
import ./licenses { License, paragraphs_in }
import ./merging { Merged }
import ./notices { NoticeParagraph, Section, SectionParagraph }
import ./outlines { Outline, interleaved, is_credit }
import ./paragraph_layout { notice_paragraph }
import ./paragraphs { Paragraph, text_of }
import ./splitting { split_paragraphs }

// ## From fragments to outlines

pub spec fn is_outline_of(outline: Outline, fragment: Fragment) -> Bool {
  outline.component == fragment.component
    and interleaved(outline.blocks, outline.terms) == parsed_paragraphs(fragment)
}

pub fn parsed_paragraphs(fragment: Fragment) -> List<Paragraph> {
  split_paragraphs(fragment.text).map(text => Paragraph.parse(text))
}

// A blank fragment has no outline.
pub fn outlines_of(fragments: [Fragment]) -> List<Outline> {
  claim every fragment in fragments {
    parsed_paragraphs(fragment).is_empty()
      or any outline in result { is_outline_of(outline, fragment) }
  }

  claim every outline in result {
    any fragment in fragments {
      not parsed_paragraphs(fragment).is_empty() and is_outline_of(outline, fragment)
    }
  }

  fragments.filter_map(fragment => {
    paragraphs = parsed_paragraphs(fragment)
    if paragraphs.is_empty() { none } else { Outline.of(fragment.component, paragraphs) }
  })
}

// ## From licenses to sections

pub spec fn shows_license(shown: Section, license: License) -> Bool {
  opaque

  merged = paragraphs_in(license)
  shown.components == license.components
    and shown.paragraphs.size == merged.size
    and every at, paragraph in shown.paragraphs { shows_merged(paragraph, merged[at]) }
}

spec fn shows_merged(shown: SectionParagraph, merged: Merged) -> Bool {
  shown.text == text_of(merged.paragraph)
    and shown.components == merged.components
    and shown.unreadable_years
      == merged.paragraph.lists.filter(list => list.ranges is none).map(list => list.written)
    and shown.is_credit == is_credit(merged.paragraph)
}

pub fn license_section(license: License) -> Section {
  claim shows_license(result, license)

  Section {
    components: license.components,
    paragraphs: license.paragraphs().map(section_paragraph),
  }
}

fn section_paragraph(merged: Merged) -> SectionParagraph {
  claim shows_merged(result, merged)

  NoticeParagraph { text, components, unreadable_years } = notice_paragraph(merged)
  SectionParagraph { text, components, unreadable_years, is_credit: is_credit(merged.paragraph) }
}

// ## From sections to text

pub fn text_by_license(sections: [Section]) -> Text { sections.map(section_text).join("\n\n") }

pub fn section_text(shown: Section) -> Text {
  spec body = shown.paragraphs.map(paragraph => paragraph_text(paragraph, shown.components))
  claim result == "=== " + components_line(shown.components) + "\n" + body.join("\n")

  paragraphs = shown.paragraphs.map(paragraph => paragraph_text(paragraph, shown.components))
  "=== {components_line(shown.components)}\n{paragraphs.join("\n")}"
}

// A paragraph's components are among its section's, though perhaps in another order.
pub fn paragraph_text(paragraph: SectionParagraph, all_components: [Text]) -> Text {
  if paragraph.components.size < all_components.size or looks_like_heading(paragraph.text) {
    headed_paragraph(paragraph.components, paragraph.text)
  } else {
    "{paragraph.text}\n"
  }
}

fn looks_like_heading(text: Str) -> Bool {
  text.starts_with("Components:") or text.starts_with("=== Components:")
}
