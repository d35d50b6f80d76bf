// Gathers the fragments that have the same terms, and merges their credits place by place.

import ./blocks { Block, MergedBlock, are_merged_blocks, goes_into, is_merged_block, merge_blocks }
import ./merging { Merged, list_has_year }
import ./outlines { Outline, interleaved }
import ./paragraphs { Paragraph }
import ./years { Year }

part proofs/licenses

pub data License {
  components: List<Text>,
  // Nothing in the terms is merged. Each is held as a `Merged` that has its own text and all of the
  // components, so that terms and credits can be laid out as one list, in the same way.
  terms: List<Merged>,
  // A place is before, between or after the terms, and its number is how many come before it.
  blocks_by_place: List<List<MergedBlock>>,
} where blocks_by_place.size == terms.size + 1

pub spec fn has_terms_of(outline: Outline, license: License) -> Bool {
  outline.terms == license.terms.map(terms => terms.original)
}

spec fn blocks_at(group: [Outline], place: Int) -> [Block] {
  group.map(outline => Block {
    component: outline.component,
    credits: outline.blocks.get(place) else [],
  })
}

// The license has exactly these outlines' components, their terms as they are, and at each place
// the blocks that they have there.
pub spec fn is_made_of(license: License, group: [Outline]) -> Bool {
  opaque

  group.size > 0
    and license.components.all_distinct(name => name)
    and (every component: Text {
      license.components.has(component) == any outline in group { outline.component == component }
    })
    and (every terms in license.terms {
      terms.paragraph == terms.original and terms.components == license.components
    })
    and every place, merged in license.blocks_by_place {
      are_merged_blocks(merged, blocks_at(group, place))
    }
}

// Returns the licenses in the order of their first fragments.
pub fn merge_licenses(outlines: [Outline]) -> List<License> {
  // Each outline's terms are those of just one license.
  claim every outline in outlines {
    any license in result { has_terms_of(outline, license) }
  }

  claim every outline in outlines {
    every j in 0..result.size {
      every i in 0..j {
        not (has_terms_of(outline, result[i]) and has_terms_of(outline, result[j]))
      }
    }
  }

  // A license takes nothing from an outline with other terms.
  claim every license in result {
    is_made_of(license, outlines.filter(outline => has_terms_of(outline, license)))
  }

  group_outlines(outlines).map(group => combine_outlines(group))
}

// The credits at each place, and the terms between them.
pub spec fn paragraphs_in(license: License) -> [Merged] {
  interleaved(license.blocks_by_place.map(merged => merged.flat_map(block => block)), license.terms)
}

pub fn License.paragraphs(self) -> List<Merged> {
  claim result == paragraphs_in(self)

  spec blocks = @blocks_by_place.map(merged => merged.flat_map(block => block))
  var paragraphs = @blocks_by_place[0].flatten()
  for at, terms in @terms {
    invariant paragraphs == interleaved(blocks[..at + 1], @terms[..at])

    paragraphs.push(terms)
    paragraphs.append(@blocks_by_place[at + 1].flatten())
  }

  paragraphs
}

// The merged paragraph is under the component, and differs from its own only in readable lists,
// which have lost no year.
spec fn stands_for(merged: Merged, own: Paragraph, component: Text) -> Bool {
  opaque

  merged.components.has(component)
    and merged.paragraph.wording == own.wording
    and every at, list in own.lists {
      if list.ranges is none {
        merged.paragraph.lists[at].written == list.written
      } else {
        every year: Year {
          if list_has_year(own, at, year) { list_has_year(merged.paragraph, at, year) }
        }
      }
    }
}

// Each of the component's own paragraphs has a different one that stands for it, in the same order.
pub spec fn reads_whole(all: [Merged], own: [Paragraph], component: Text) -> Bool {
  decreases all.size

  wanted = own.last() else return true
  merged = all.last() else return false
  earlier = all[..all.size - 1]
  reads_whole(earlier, own, component)
    or (stands_for(merged, wanted, component)
      and reads_whole(earlier, own[..own.size - 1], component))
}

// No license is torn apart.
pub proof fn outline_reads_whole(outlines: [Outline], outline: Outline, license: License) {
  require outlines.has(outline),
    merge_licenses(outlines).has(license),
    has_terms_of(outline, license)
  claim license.components.has(outline.component)
  claim reads_whole(
    paragraphs_in(license),
    interleaved(outline.blocks, outline.terms),
    outline.component,
  )

  group = outlines.filter(other => has_terms_of(other, license))
  prove group.has(outline) and is_made_of(license, group)
  blocks = license.blocks_by_place.map(merged => merged.flat_map(block => block))

  // Its block at each place is among the credits there, and its terms are the license's own.
  prove every place in 0..blocks.size {
    reads_whole(blocks[place], outline.blocks[place], outline.component)
  } by {
    block = Block { component: outline.component, credits: outline.blocks[place] }
    block_reads_whole(license.blocks_by_place[place], blocks_at(group, place), block)
  }

  interleaved_reads_whole(blocks, license.terms, outline.blocks, outline.terms, outline.component)
}

pub spec fn names_some_of(names: [Text], all: [Text]) -> Bool {
  names.size > 0 and names.all_distinct(name => name) and every name in names { all.has(name) }
}

// A paragraph names at least one of its license's components, none twice, and no others.
pub proof fn names_are_the_licenses(outlines: [Outline], license: License) {
  require merge_licenses(outlines).has(license)
  claim license.components.all_distinct(name => name)
  claim every merged in paragraphs_in(license) {
    names_some_of(merged.components, license.components)
  }

  group = outlines.filter(other => has_terms_of(other, license))
  prove is_made_of(license, group)
  prove license.components.has(group[0].component)
  blocks = license.blocks_by_place.map(merged => merged.flat_map(block => block))
  prove every place in 0..blocks.size {
    every merged in blocks[place] { names_some_of(merged.components, license.components) }
  } by {
    credits_name_their_blocks(
      license.blocks_by_place[place],
      blocks_at(group, place),
      license.components,
    )
  }

  interleaved_adds_nothing(blocks, license.terms)
}

fn group_outlines(outlines: [Outline]) -> List<List<Outline>> {
  claim every group in result { group.size > 0 }
  claim every outline in outlines {
    any group in result { outline.terms == group[0].terms }
  }

  claim every j in 0..result.size {
    every i in 0..j { result[i][0].terms != result[j][0].terms }
  }

  claim every group in result {
    identical(group, outlines.filter(outline => outline.terms == group[0].terms))
  }

  prove every a in outlines {
    every b in outlines { (terms_key(a) == terms_key(b)) == (a.terms == b.terms) }
  }

  groups = outlines.group_by(outline => terms_key(outline)).values()
  prove every group in groups {
    identical(group, outlines.filter(outline => outline.terms == group[0].terms))
  } by {
    prove identical(group, outlines.filter(outline => terms_key(outline) == terms_key(group[0])))
    prove outlines.has(group[0])
  }

  groups
}

// Terms have no year lists, so their wording is all of their text.
fn terms_key(outline: Outline) -> List<List<Text>> { outline.terms.map(terms => terms.wording) }

fn combine_outlines(group: [Outline]) -> License {
  proved require group.size > 0 and every outline in group { outline.terms == group[0].terms }
  claim has_terms_of(group[0], result) and is_made_of(result, group)

  components = Set.of(group.map(outline => outline.component)).keys()
  License {
    components,
    terms: group[0].terms.map(terms => Merged { original: terms, paragraph: terms, components }),
    blocks_by_place: List.filled_by(group[0].blocks.size, place => merge_place(group, place)),
  }
}

fn merge_place(group: [Outline], place: Int) -> List<MergedBlock> {
  proved require every outline in group { 0 <= place < outline.blocks.size }
  claim are_merged_blocks(result, blocks_at(group, place))

  merge_blocks(group.map(outline => Block {
    component: outline.component,
    credits: outline.blocks[place],
  }))
}
