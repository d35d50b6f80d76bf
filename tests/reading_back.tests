// A notice can be a fragment of a larger product, so its paragraphs have to read back as they were
// merged: with the same wording, and the same years at the same positions. And no two may have the
// same text, or they'd be read back as one.

import random
import /notice_merger { merge }
import /src/merging { Source, merge_paragraphs }
import /src/paragraphs { Paragraph }
import /src/splitting { split_paragraphs }
import ./helpers { fragment, pick }

fn expect_to_read_back(fragments: [Text]) {
  sources = fragments
    .flat_map(text => split_paragraphs(text))
    .map(text => Source { component: "a", paragraph: Paragraph.parse(text) })

  paragraphs = merge_paragraphs(sources)
  expect Set.of(paragraphs.map(merged => merged.paragraph.text())).size == paragraphs.size
  for merged in paragraphs {
    again = split_paragraphs(merged.paragraph.text()).map(text => Paragraph.parse(text))
    expect again == [merged.paragraph]
  }
}

test "sorting a list, or putting it on one line, doesn't change which lists are found" {
  expect_to_read_back([
    "(c) 2015, 1000 copies",
    "Copyright Acme 2015, 1850",
    "Copyright 2015 Acme\n   2016, 1600 Amphitheatre Parkway",
    "Copyright 2015,\n2016 Ann\n   2018, 2017 Bob",
  ])
}

test "a range that merging writes doesn't join its list to the one before" {
  expect_to_read_back(["© 2010 © 2015 Acme", "© 2010 © 2016 Acme", "© 2010 © 2015-2016 Acme"])
}

test "a second reading finds no more line endings or byte order marks to drop" {
  expect_to_read_back(["one\r\r\ntwo\r", "MIT\n\n\u{feff}Copyright Acme 2016, 2015"])
}

const openers: List<Text> = ["Copyright ", "Copyright Acme ", "© ", "(c) ", "Copyright:\n  ", "by "]
const numbers: List<Text> = ["2015", "2016", "2020", "1999", "1850", "2150", "98"]

const gaps: List<Text> = [
  ", ",
  ", ",
  ",",
  "-",
  " – ",
  ",\n",
  ",\n  ",
  ",\n    ",
  "-\n",
  " ",
  " and ",
  " &ndash; ",
  " © ",
  ",\u{a0}",
]

const endings: List<Text> = [
  "",
  "",
  ".",
  " Ann",
  ", Åsa",
  " by Bob",
  "-present",
  " - ann",
  ")",
  " Act",
  " Ann -",
  " - March",
  " To-Do",
  ", all rights",
  "\u{a0}Ann",
]

const breaks: List<Text> = [
  "\n",
  "\n",
  "\n  ",
  "\n    ",
  "\n * ",
  "\n\u{202f}",
  " ",
  "\n\n",
  "\r\r\n",
  "\r",
  "\n\n\u{feff}",
]

// Returns a few statements with an @ for each year list.
fn draw_template(edit rng: random.Rng) -> Text {
  var template = ""
  for _ in 0..=rng.below(4) {
    if rng.below(4) > 0 { template.add(pick(edit rng, openers)) }
    template.add("@{pick(edit rng, endings)}{pick(edit rng, breaks)}")
  }

  template
}

fn with_drawn_lists(edit rng: random.Rng, template: Str) -> Text {
  var text = copy template
  while text.has('@') {
    var list = pick(edit rng, numbers)
    for _ in 0..rng.below(3) { list.add("{pick(edit rng, gaps)}{pick(edit rng, numbers)}") }
    text = text.replace_first("@", list)
  }

  text
}

test "a merged paragraph reads back" (seed: u64) {
  var rng = random.new(seed)
  for _ in 0..20 {
    template = draw_template(edit rng)
    expect_to_read_back(List.filled_by(3, _ => with_drawn_lists(edit rng, template)))
  }
}

// Drawn fragments seldom spell the same years in two ways, so each is given again as it's printed.
test "a paragraph isn't repeated beside its own merged text" (seed: u64) {
  var rng = random.new(seed)
  for _ in 0..20 {
    template = draw_template(edit rng)
    fragments = List.filled_by(3, _ => with_drawn_lists(edit rng, template))
    alone = fragments.flat_map(text => merge([fragment("a", text)]).paragraphs)
    expect_to_read_back(fragments + alone.map(paragraph => paragraph.text))
  }
}
