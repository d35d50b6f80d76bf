// Merges components' notice fragments into one notice, combining each holder's copyright years.

must be proved

import io
import system
import ./src/bundle { Fragment, read_bundle }
import ./src/comments  // This brings in the export `as_comment`.
import ./src/headings { components_line, headed_paragraph }
import ./src/licenses {
  License, has_terms_of, merge_licenses, names_are_the_licenses, names_some_of, outline_reads_whole,
  paragraphs_in, reads_whole,
}
import ./src/list_rules { mentions_copyright }
import ./src/merging { Merged, Source, can_merge, list_has_year, keeps_text, merge_paragraphs }
import ./src/outlines { Outline, interleaved, is_credit }
import ./src/paragraphs { Paragraph, text_of }
import ./src/splitting { split_paragraphs }
import ./src/years { Year }

pub data NoticeParagraph {
  // The paragraph with its merged years. Its lines are joined by LF, and none follows the last.
  text: Text,
  // Where it came from, in the order of the fragments and without repeats.
  components: List<Text>,
  // The year lists that were kept verbatim, for someone to look at.
  unreadable_years: List<Text>,
}

pub data Notice {
  // The whole notice, ready to save. Each paragraph comes under a line that lists its components.
  text: Text,
  // The same paragraphs, for a layout of your own. They're in the order that they first appear.
  paragraphs: List<NoticeParagraph>,
  // The hidden files and folders, which weren't read, for someone to look at. These are paths below
  // the bundle, in order, and a folder's ends with a slash.
  left_out: List<Text>,
}

// Reads the fragments in an unpacked bundle, and merges them. Each file that isn't hidden is a
// fragment of the component that its folder names. The call fails if any of them can't be read.
// What's hidden is listed in `left_out`.
export fn merge_bundle(folder: Str) waits -> Notice fails io.Error {
  claim never uses files except [files.read]
  claim if succeeds {
    any read_bundle(path) returned bundle {
      path == path_of(folder)
        and result == Notice { ..merge(bundle.fragments), left_out: bundle.left_out }
    }
  }

  bundle = read_bundle(path_of(folder))
  Notice { ..merge(bundle.fragments), left_out: bundle.left_out }
}

// In a Path, some private-use characters stand for bytes that aren't UTF-8. In a caller's text they
// stand for themselves.
fn path_of(folder: Str) -> Path { system.any_path(system.decode_file_name(folder.bytes)) }

// Merges the paragraphs that differ only in their copyright years.
export fn merge(fragments: [Fragment]) -> Notice {
  // These are the notice's paragraphs, with their year lists still set apart. No two could merge.
  spec merged = merge_paragraphs(sources_of(fragments))
  claim result.paragraphs.size == merged.size and every j in 0..merged.size {
    every i in 0..j { not can_merge(merged[i].original, merged[j].original) }
  }

  // Each keeps its wording and unreadable lists, and has exactly the years that the fragments gave.
  claim every at, shown in result.paragraphs {
    shows(shown, merged[at].paragraph)
      and keeps_text(merged[at])
      and every position in 0..merged[at].paragraph.lists.size {
        every year: Year {
          list_has_year(merged[at].paragraph, position, year) == any fragment in fragments {
            any text in split_paragraphs(fragment.text) {
              can_merge(Paragraph.parse(text), merged[at].original)
                and list_has_year(Paragraph.parse(text), position, year)
            }
          }
        }
      }
  }

  // Every paragraph of every fragment is in the notice, under its component.
  claim every fragment in fragments {
    every text in split_paragraphs(fragment.text) {
      any at, shown in result.paragraphs {
        can_merge(Paragraph.parse(text), merged[at].original)
          and shown.components.has(fragment.component)
      }
    }
  }

  // A paragraph lists only components that have it. It lists at least one, and none twice.
  claim every at, shown in result.paragraphs {
    every component: Text {
      if shown.components.has(component) {
        any fragment in fragments {
          fragment.component == component and any text in split_paragraphs(fragment.text) {
            can_merge(Paragraph.parse(text), merged[at].original)
          }
        }
      }
    }
  }

  claim every shown in result.paragraphs {
    shown.components.size > 0 and shown.components.all_distinct(name => name)
  }

  // The text to save has all of those paragraphs, and nothing else.
  claim result.text
    == result.paragraphs.map(shown => headed_paragraph(shown.components, shown.text)).join("\n")
  claim result.left_out.is_empty()

  // No text can make the call crash or hang.
  claim never panics
  claim terminates

  paragraphs = merge_paragraphs(sources_of(fragments)).map(notice_paragraph)
  Notice { text: text_by_paragraph(paragraphs), paragraphs, left_out: [] }
}

fn text_by_paragraph(paragraphs: [NoticeParagraph]) -> Text {
  paragraphs.map(shown => headed_paragraph(shown.components, shown.text)).join("\n")
}

// A paragraph that doesn't mention copyright reaches the notice word for word, numbers and all.
pub proof fn other_text_is_kept(fragments: [Fragment], fragment: Fragment, text: Text) {
  require fragments.has(fragment), split_paragraphs(fragment.text).has(text)
  require not mentions_copyright(text)
  claim any shown in merge(fragments).paragraphs {
    shown.text == text and shown.components.has(fragment.component)
  }

  paragraph = Paragraph.parse(text)
  merged = merge_paragraphs(sources_of(fragments))
  prove paragraph.lists.size == 0 and paragraph.wording[0] == text
  prove every at, shown in merge(fragments).paragraphs {
    if can_merge(paragraph, merged[at].original) { shown.text == text }
  } by {
    prove merged[at].paragraph.wording == paragraph.wording
    prove text_of(merged[at].paragraph) == text
  }
}

spec fn shows(shown: NoticeParagraph, paragraph: Paragraph) -> Bool {
  opaque

  shown.text == text_of(paragraph)
    and shown.unreadable_years
      == paragraph.lists.filter(list => list.ranges is none).map(list => list.written)
}

fn notice_paragraph(merged: Merged) -> NoticeParagraph {
  claim shows(result, merged.paragraph) and result.components == merged.components

  NoticeParagraph {
    text: merged.paragraph.text(),
    components: merged.components,
    unreadable_years: merged.paragraph.lists
      .filter(list => list.ranges is none)
      .map(list => list.written),
  }
}

fn sources_of(fragments: [Fragment]) -> List<Source> {
  claim every fragment in fragments {
    every text in split_paragraphs(fragment.text) {
      any source in result {
        source.component == fragment.component and source.paragraph == Paragraph.parse(text)
      }
    }
  }

  claim every source in result {
    any fragment in fragments {
      source.component == fragment.component and any text in split_paragraphs(fragment.text) {
        source.paragraph == Paragraph.parse(text)
      }
    }
  }

  fragments.flat_map(fragment => split_paragraphs(fragment.text)
    .map(text => Source { component: fragment.component, paragraph: Paragraph.parse(text) }))
}

// ## The layout by license

// These are as in a `NoticeParagraph`. A paragraph that isn't a credit is terms.
pub data SectionParagraph {
  text: Text,
  components: List<Text>,
  unreadable_years: List<Text>,
  is_credit: Bool,
}

// The fragments that have the same terms.
pub data Section {
  // Where it came from, in the order of the fragments and without repeats.
  components: List<Text>,
  // The terms, with each block of credits at the place where its fragments have it.
  paragraphs: List<SectionParagraph>,
}

pub data NoticeByLicense {
  // The whole notice, ready to save. Each section comes under a line that lists its components.
  text: Text,
  // The same sections, for a layout of your own. They're in the order of their first fragments.
  sections: List<Section>,
  // The hidden files and folders, as in a `Notice`.
  left_out: List<Text>,
}

// Reads a bundle just as `merge_bundle` does, and lays it out by license.
export fn merge_bundle_by_license(folder: Str) waits -> NoticeByLicense fails io.Error {
  claim never uses files except [files.read]
  claim if succeeds {
    any read_bundle(path) returned bundle {
      path == path_of(folder)
        and result
          == NoticeByLicense { ..merge_by_license(bundle.fragments), left_out: bundle.left_out }
    }
  }

  bundle = read_bundle(path_of(folder))
  NoticeByLicense { ..merge_by_license(bundle.fragments), left_out: bundle.left_out }
}

// Gives each license whole and once, with its fragments' credits in their places.
export fn merge_by_license(fragments: [Fragment]) -> NoticeByLicense {
  // The sections show just what `merge_licenses` made of the fragments.
  spec licenses = merge_licenses(outlines_of(fragments))
  claim result.sections.size == licenses.size
    and every at, shown in result.sections { shows_license(shown, licenses[at]) }

  // The text to save has all of those sections, and nothing else.
  claim result.text == result.sections.map(section_text).join("\n\n")
  claim result.left_out.is_empty()

  // No text can make the call crash or hang.
  claim never panics
  claim terminates

  sections = merge_licenses(outlines_of(fragments)).map(license_section)
  NoticeByLicense { text: sections.map(section_text).join("\n\n"), sections, left_out: [] }
}

// Every fragment that isn't blank can be read whole in one section, under its component.
pub proof fn fragment_reads_whole(fragments: [Fragment], fragment: Fragment) {
  require fragments.has(fragment), not parsed_paragraphs(fragment).is_empty()

  spec licenses = merge_licenses(outlines_of(fragments))
  claim any at, shown in merge_by_license(fragments).sections {
    shown.components.has(fragment.component)
      and shows_license(shown, licenses[at])
      and reads_whole(paragraphs_in(licenses[at]), parsed_paragraphs(fragment), fragment.component)
  }

  outlines = outlines_of(fragments)
  if outlines.first_where(outline => is_outline_of(outline, fragment)) is some(outline)
      and licenses.find_where(license => has_terms_of(outline, license)) is some(at) {
    outline_reads_whole(outlines, outline, licenses[at])
  }
}

// A paragraph that has no line of its own is for all of its section's components, and no others.
// Any other paragraph comes under a line that lists its own.
pub proof fn headings_are_true(fragments: [Fragment], shown: Section, paragraph: SectionParagraph) {
  require merge_by_license(fragments).sections.has(shown), shown.paragraphs.has(paragraph)
  claim names_some_of(paragraph.components, shown.components)

  spec is_for_all = every name in shown.components { paragraph.components.has(name) }
  spec is_plain = not paragraph.text.starts_with("Components:")
    and not paragraph.text.starts_with("=== Components:")
  claim paragraph_text(paragraph, shown.components)
    == if is_for_all and is_plain {
      paragraph.text + "\n"
    } else {
      components_line(paragraph.components) + paragraph.text + "\n"
    }

  licenses = merge_licenses(outlines_of(fragments))
  if merge_by_license(fragments).sections.find(shown) is some(at) {
    names_are_the_licenses(outlines_of(fragments), licenses[at])
    prove shows_license(shown, licenses[at])
  }

  // Neither list has a repeat, so they have the same names just if they're equally long.
  pigeonhole(paragraph.components, name => name, shown.components)
  if is_for_all {
    pigeonhole(shown.components, name => name, paragraph.components)
  }
}

spec fn shows_license(shown: Section, license: License) -> Bool {
  opaque

  merged = paragraphs_in(license)
  shown.components == license.components
    and shown.paragraphs.size == merged.size
    and every at, paragraph in shown.paragraphs { shows_merged(paragraph, merged[at]) }
}

spec fn shows_merged(shown: SectionParagraph, merged: Merged) -> Bool {
  shown.text == text_of(merged.paragraph)
    and shown.components == merged.components
    and shown.unreadable_years
      == merged.paragraph.lists.filter(list => list.ranges is none).map(list => list.written)
    and shown.is_credit == is_credit(merged.paragraph)
}

spec fn is_outline_of(outline: Outline, fragment: Fragment) -> Bool {
  outline.component == fragment.component
    and interleaved(outline.blocks, outline.terms) == parsed_paragraphs(fragment)
}

fn parsed_paragraphs(fragment: Fragment) -> List<Paragraph> {
  split_paragraphs(fragment.text).map(text => Paragraph.parse(text))
}

// A blank fragment has no outline.
fn outlines_of(fragments: [Fragment]) -> List<Outline> {
  claim every fragment in fragments {
    parsed_paragraphs(fragment).is_empty()
      or any outline in result { is_outline_of(outline, fragment) }
  }

  claim every outline in result {
    any fragment in fragments {
      not parsed_paragraphs(fragment).is_empty() and is_outline_of(outline, fragment)
    }
  }

  fragments.filter_map(fragment => {
    paragraphs = parsed_paragraphs(fragment)
    if paragraphs.is_empty() { none } else { Outline.of(fragment.component, paragraphs) }
  })
}

fn license_section(license: License) -> Section {
  claim shows_license(result, license)

  Section {
    components: license.components,
    paragraphs: license.paragraphs().map(section_paragraph),
  }
}

fn section_paragraph(merged: Merged) -> SectionParagraph {
  claim shows_merged(result, merged)

  NoticeParagraph { text, components, unreadable_years } = notice_paragraph(merged)
  SectionParagraph { text, components, unreadable_years, is_credit: is_credit(merged.paragraph) }
}

fn section_text(shown: Section) -> Text {
  spec body = shown.paragraphs.map(paragraph => paragraph_text(paragraph, shown.components))
  claim result == "=== " + components_line(shown.components) + "\n" + body.join("\n")

  paragraphs = shown.paragraphs.map(paragraph => paragraph_text(paragraph, shown.components))
  "=== {components_line(shown.components)}\n{paragraphs.join("\n")}"
}

// A paragraph's components are among its section's, though perhaps in another order.
fn paragraph_text(paragraph: SectionParagraph, all_components: [Text]) -> Text {
  if paragraph.components.size < all_components.size or looks_like_heading(paragraph.text) {
    headed_paragraph(paragraph.components, paragraph.text)
  } else {
    "{paragraph.text}\n"
  }
}

fn looks_like_heading(text: Str) -> Bool {
  text.starts_with("Components:") or text.starts_with("=== Components:")
}
