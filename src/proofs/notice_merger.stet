// What follows from the claims on `merge` and `merge_by_license`. README.md relies on these too.

part of notice_merger

import /src/headings { components_line }
import /src/license_layout { is_outline_of, paragraph_text, parsed_paragraphs }
import /src/licenses {
  has_terms_of, names_are_the_licenses, names_some_of, outline_reads_whole, paragraphs_in,
  reads_whole,
}
import /src/list_rules { mentions_copyright }
import /src/notices { Section, SectionParagraph }
import /src/paragraphs { text_of }

// A paragraph that doesn't mention copyright reaches the notice word for word, numbers and all.
pub proof fn other_text_is_kept(fragments: [Fragment], fragment: Fragment, text: Text) {
  require fragments.has(fragment), split_paragraphs(fragment.text).has(text)
  require not mentions_copyright(text)
  claim any shown in merge(fragments).paragraphs {
    shown.text == text and shown.components.has(fragment.component)
  }

  paragraph = Paragraph.parse(text)
  merged = merge_paragraphs(sources_of(fragments))
  prove paragraph.lists.size == 0 and paragraph.wording[0] == text
  prove every at, shown in merge(fragments).paragraphs {
    if can_merge(paragraph, merged[at].original) { shown.text == text }
  } by {
    prove merged[at].paragraph.wording == paragraph.wording
    prove text_of(merged[at].paragraph) == text
  }
}

// Every fragment that isn't blank can be read whole in one section, under its component.
pub proof fn fragment_reads_whole(fragments: [Fragment], fragment: Fragment) {
  require fragments.has(fragment), not parsed_paragraphs(fragment).is_empty()

  spec licenses = merge_licenses(outlines_of(fragments))
  claim any at, shown in merge_by_license(fragments).sections {
    shown.components.has(fragment.component)
      and shows_license(shown, licenses[at])
      and reads_whole(paragraphs_in(licenses[at]), parsed_paragraphs(fragment), fragment.component)
  }

  outlines = outlines_of(fragments)
  if outlines.first_where(outline => is_outline_of(outline, fragment)) is some(outline)
      and licenses.find_where(license => has_terms_of(outline, license)) is some(at) {
    outline_reads_whole(outlines, outline, licenses[at])
  }
}

// A paragraph that has no line of its own is for all of its section's components, and no others.
// Any other paragraph comes under a line that lists its own.
pub proof fn headings_are_true(fragments: [Fragment], shown: Section, paragraph: SectionParagraph) {
  require merge_by_license(fragments).sections.has(shown), shown.paragraphs.has(paragraph)
  claim names_some_of(paragraph.components, shown.components)

  spec is_for_all = every name in shown.components { paragraph.components.has(name) }
  spec is_plain = not paragraph.text.starts_with("Components:")
    and not paragraph.text.starts_with("=== Components:")
  claim paragraph_text(paragraph, shown.components)
    == if is_for_all and is_plain {
      paragraph.text + "\n"
    } else {
      components_line(paragraph.components) + paragraph.text + "\n"
    }

  licenses = merge_licenses(outlines_of(fragments))
  if merge_by_license(fragments).sections.find(shown) is some(at) {
    names_are_the_licenses(outlines_of(fragments), licenses[at])
    prove shows_license(shown, licenses[at])
  }

  // Neither list has a repeat, so they have the same names just if they're equally long.
  pigeonhole(paragraph.components, name => name, shown.components)
  if is_for_all {
    pigeonhole(shown.components, name => name, paragraph.components)
  }
}
