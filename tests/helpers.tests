// Helpers that several files of tests share.

import random
import /notice_merger { merge, merge_by_license }
import /src/bundle { Fragment }
import /src/finding { find_year_lists }

pub fn fragment(component: Str, text: Str) -> Fragment { Fragment { component, text } }

// Gives the texts to the components a, b, c and so on.
pub fn lettered(texts: [Text]) -> List<Fragment> {
  List.filled_by(texts.size, at => fragment("abcdef"[at..at + 1], texts[at]))
}

// The year lists that are found in a paragraph, as they're written.
pub fn lists_in(text: Str) -> List<Text> {
  find_year_lists(text).map(span => copy text[span.start..span.end])
}

// A text, and its copy that has 2015 for 2010.
pub fn pair(text: Str) -> List<Text> { [copy text, text.replace("2010", "2015")] }

// Each list has an item for each paragraph of a notice. Its components are joined, as in "ab".
pub data Outcome { texts: List<Text>, components: List<Text>, reported: List<List<Text>> }

// Merges lettered fragments of one paragraph each, and expects both layouts to give the same.
pub fn outcome(texts: [Text]) -> Outcome {
  shown = merge(lettered(texts)).paragraphs
  by_license = merge_by_license(lettered(texts)).sections.flat_map(section => section.paragraphs)
  expect by_license.map(one => (one.text, one.components, one.unreadable_years))
    == shown.map(one => (one.text, one.components, one.unreadable_years))
  Outcome {
    texts: shown.map(one => one.text),
    components: shown.map(one => one.components.join("")),
    reported: shown.map(one => one.unreadable_years),
  }
}

pub fn pick(edit rng: random.Rng, choices: [Text]) -> Text { choices[rng.below(choices.size)] }
