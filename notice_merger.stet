// Merges components' notice fragments into one notice, combining each holder's copyright years.

must be proved

import io
import json
import system
import ./src/bundle { Fragment, read_fragments }
import ./src/merging { Source, merge_paragraphs }
import ./src/paragraphs { Paragraph }
import ./src/splitting { split_paragraphs }

pub data NoticeParagraph {
  // The paragraph with its merged years. Its lines are joined by LF, and none follows the last.
  text: Text,
  // Where it came from, in the order of the fragments and without repeats.
  components: List<Text>,
  // The year lists that were kept verbatim, for someone to look at.
  unreadable_years: List<Text>,
}

pub data Notice {
  // The whole notice, ready to save. Each paragraph comes under a line that lists its components.
  text: Text,
  // The same paragraphs, for a layout of your own. They're in the order that they first appear.
  paragraphs: List<NoticeParagraph>,
}

// Reads the fragments in an unpacked bundle, and merges them. Each file that isn't hidden is a
// fragment of the component that its folder names. The call fails if any of them can't be read.
export fn merge_bundle(folder: Str) waits -> Notice fails io.Error {
  claim never uses files except [files.read]

  merge(read_fragments(system.any_path(folder)))
}

// Merges the paragraphs that differ only in their copyright years.
export fn merge(fragments: [Fragment]) -> Notice {
  var sources = List<Source>()
  for fragment in fragments {
    for text in split_paragraphs(fragment.text) {
      sources.push(Source { component: fragment.component, paragraph: Paragraph.parse(text) })
    }
  }

  paragraphs = merge_paragraphs(sources).map(merged => NoticeParagraph {
    text: merged.paragraph.text(),
    components: merged.components,
    unreadable_years: merged.paragraph.lists
      .filter(list => list.ranges is none)
      .map(list => list.written),
  })

  Notice { text: paragraphs.map(section).join("\n"), paragraphs }
}

fn section(paragraph: NoticeParagraph) -> Text {
  names = paragraph.components.map(name => listed_name(name)).join(", ")
  "Components: {names}\n{paragraph.text}\n"
}

// A name is quoted if it could be taken for two names or for none, or could add a line of its own.
fn listed_name(name: Str) -> Text {
  is_unclear = name.is_blank() or name.has(',') or name.has('"') or name.has_controls()
  if is_unclear { json.quote(name) } else { name }
}
