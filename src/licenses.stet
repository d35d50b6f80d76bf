// Gathers the fragments that have the same terms, and merges their credits place by place.

import ./merging { Block, Merged, merge_blocks }
import ./outlines { Outline }

// `credits` has the merged blocks at each place, which is before, between or after the terms.
pub data License { components: List<Text>, terms: List<Merged>, credits: List<List<List<Merged>>> }
  where credits.size == terms.size + 1

// Returns the licenses in the order of their first fragments.
pub fn merge_licenses(outlines: [Outline]) -> List<License> {
  group_outlines(outlines).map(group => combine_outlines(group))
}

// The credits at each place, and the terms between them.
pub fn License.paragraphs(self) -> List<Merged> {
  var paragraphs = @credits[0].flatten()
  for at, terms in @terms {
    paragraphs.push(terms)
    paragraphs.append(@credits[at + 1].flatten())
  }

  paragraphs
}

fn group_outlines(outlines: [Outline]) -> List<List<Outline>> {
  outlines.group_by(outline => terms_key(outline)).values()
}

// Terms have no year lists, so their wording is all of their text.
fn terms_key(outline: Outline) -> List<List<Text>> { outline.terms.map(terms => terms.wording) }

fn combine_outlines(group: [Outline]) -> License {
  components = Set.of(group.map(outline => outline.component)).keys()
  License {
    components,
    terms: group[0].terms.map(terms => Merged { original: terms, paragraph: terms, components }),
    credits: List.filled_by(group[0].blocks.size, place => merge_place(group, place)),
  }
}

fn merge_place(group: [Outline], place: Int) -> List<List<Merged>> {
  merge_blocks(group.map(outline => Block {
    component: outline.component,
    credits: outline.blocks[place],
  }))
}
