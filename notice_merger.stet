// Merges components' notice fragments into one notice, combining each holder's copyright years.

must be proved

import io
import system
import ./src/bundle { Fragment, read_bundle }
import ./src/comments  // This brings in the export `as_comment`.
import ./src/headings { headed_paragraph }
import ./src/license_layout {
  license_section, outlines_of, section_text, shows_license, text_by_license,
}
import ./src/licenses { merge_licenses }
import ./src/merging { can_merge, keeps_text, list_has_year, merge_paragraphs }
import ./src/notices { Notice, NoticeByLicense }
import ./src/paragraph_layout { notice_paragraph, shows, sources_of, text_by_paragraph }
import ./src/paragraphs { Paragraph }
import ./src/splitting { split_paragraphs }
import ./src/years { Year }

part src/proofs/notice_merger

// Besides the four exports below, a caller can use `as_comment` (src/comments.stet), `merge_years`
// (src/years.stet), `read_years` and `format_years` (src/year_lists.stet). What the four return is
// in src/notices.stet.

// Reads the fragments in an unpacked bundle, and merges them. Each file that isn't hidden is a
// fragment of the component that its folder names. The call fails if any of them can't be read.
// What's hidden is listed in `left_out`.
export fn merge_bundle(folder: Str) waits -> Notice fails io.Error {
  claim never uses files except [files.read]
  claim if succeeds {
    any read_bundle(path) returned bundle {
      path == path_of(folder)
        and result == Notice { ..merge(bundle.fragments), left_out: bundle.left_out }
    }
  }

  bundle = read_bundle(path_of(folder))
  Notice { ..merge(bundle.fragments), left_out: bundle.left_out }
}

// Merges the paragraphs that differ only in their copyright years.
export fn merge(fragments: [Fragment]) -> Notice {
  // These are the notice's paragraphs, with their year lists still set apart. No two could merge.
  spec merged = merge_paragraphs(sources_of(fragments))
  claim result.paragraphs.size == merged.size and every j in 0..merged.size {
    every i in 0..j { not can_merge(merged[i].original, merged[j].original) }
  }

  // Each keeps its wording and unreadable lists, and has exactly the years that the fragments gave.
  claim every at, shown in result.paragraphs {
    shows(shown, merged[at].paragraph)
      and keeps_text(merged[at])
      and every position in 0..merged[at].paragraph.lists.size {
        every year: Year {
          list_has_year(merged[at].paragraph, position, year) == any fragment in fragments {
            any text in split_paragraphs(fragment.text) {
              can_merge(Paragraph.parse(text), merged[at].original)
                and list_has_year(Paragraph.parse(text), position, year)
            }
          }
        }
      }
  }

  // Every paragraph of every fragment is in the notice, under its component.
  claim every fragment in fragments {
    every text in split_paragraphs(fragment.text) {
      any at, shown in result.paragraphs {
        can_merge(Paragraph.parse(text), merged[at].original)
          and shown.components.has(fragment.component)
      }
    }
  }

  // A paragraph lists only components that have it. It lists at least one, and none twice.
  claim every at, shown in result.paragraphs {
    every component: Text {
      if shown.components.has(component) {
        any fragment in fragments {
          fragment.component == component and any text in split_paragraphs(fragment.text) {
            can_merge(Paragraph.parse(text), merged[at].original)
          }
        }
      }
    }
  }

  claim every shown in result.paragraphs {
    shown.components.size > 0 and shown.components.all_distinct(name => name)
  }

  // The text to save has all of those paragraphs, and nothing else.
  claim result.text
    == result.paragraphs.map(shown => headed_paragraph(shown.components, shown.text)).join("\n")
  claim result.left_out.is_empty()

  // No text can make the call crash or hang.
  claim never panics
  claim terminates

  paragraphs = merge_paragraphs(sources_of(fragments)).map(notice_paragraph)
  Notice { text: text_by_paragraph(paragraphs), paragraphs, left_out: [] }
}

// Reads a bundle just as `merge_bundle` does, and lays it out by license.
export fn merge_bundle_by_license(folder: Str) waits -> NoticeByLicense fails io.Error {
  claim never uses files except [files.read]
  claim if succeeds {
    any read_bundle(path) returned bundle {
      path == path_of(folder)
        and result
          == NoticeByLicense { ..merge_by_license(bundle.fragments), left_out: bundle.left_out }
    }
  }

  bundle = read_bundle(path_of(folder))
  NoticeByLicense { ..merge_by_license(bundle.fragments), left_out: bundle.left_out }
}

// Gives each license whole and once, with its fragments' credits in their places.
export fn merge_by_license(fragments: [Fragment]) -> NoticeByLicense {
  // The sections show just what `merge_licenses` made of the fragments.
  spec licenses = merge_licenses(outlines_of(fragments))
  claim result.sections.size == licenses.size
    and every at, shown in result.sections { shows_license(shown, licenses[at]) }

  // The text to save has all of those sections, and nothing else.
  claim result.text == result.sections.map(section_text).join("\n\n")
  claim result.left_out.is_empty()

  // No text can make the call crash or hang.
  claim never panics
  claim terminates

  sections = merge_licenses(outlines_of(fragments)).map(license_section)
  NoticeByLicense { text: text_by_license(sections), sections, left_out: [] }
}

// In a Path, some private-use characters stand for bytes that aren't UTF-8. In a caller's text they
// stand for themselves.
fn path_of(folder: Str) -> Path { system.any_path(system.decode_file_name(folder.bytes)) }
