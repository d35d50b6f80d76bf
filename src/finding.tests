// What holds of all the lists in a paragraph. A case of where one begins or ends goes in
// list_starts.tests or list_ends.tests.

import random
import /tests/helpers { pick }

table Token | spelling: Str {
  mark      | "Copyright"
  symbol    | "©"
  letter    | "(c)"
  year      | "2015"
  digit     | "7"
  hyphen    | "-"
  long_dash | "–"
  comma     | ","
  stop      | "."
  space     | " "
  newline   | "\n"
  holder    | "Åsa"
  joiner    | "and"
  time_word | "present"
}

test "lists are in order, and never overlap or cut a character" (tokens: List<Token>) {
  text = "Copyright " + tokens.map(token => token.spelling).join("")
  var from = 0
  for span in find_year_lists(text) {
    expect from < span.start < span.end
    expect text.slice(span.start, span.end) is some(list) and starts_with_four_or_more_digits(list)
    from = span.end
  }
}

// Between them, these have a space wherever the finder looks at one.
const leads: List<Text> = [
  "Copyright ",
  "Copyright (c) ",
  "© ",
  "(c) ",
  "Portions Copyright Acme ",
  "Copyright Acme Act ",
  "Copyright Acme and others ",
  "Copyright: \n  ",
  "",
]

const links: List<Text> = [", ", " - ", " ", " bis ", " - March ", " and ", ", \n  ", " - \n  "]

const tails: List<Text> = [
  "", " ", " Acme", ". Acme", " all rights", " to present", " - ann", "- Acme", " Ann to ", " 3Com",
]

const margins: List<Text> = ["", " ", "  ", "   ", " * "]
const spaces: List<Text> = [" ", "\u{a0}", "\u{202f}"]

// Puts brackets around each list, and makes every space a plain one.
fn marked_up(text: Str) -> Text {
  var marked = copy text
  for span in reverse find_year_lists(text) {
    marked.insert(span.end, "]")
    marked.insert(span.start, "[")
  }

  marked.replace("\u{a0}", " ").replace("\u{202f}", " ")
}

test "lists begin and end alike, whichever spaces are no-break ones" (seed: u64) {
  var rng = random.new(seed)
  for _ in 0..20 {
    var plain = ""
    for _ in 0..=rng.below(3) {
      plain.add("{pick(edit rng, margins)}{pick(edit rng, leads)}2015")
      if rng.below(2) == 0 {
        plain.add("{pick(edit rng, links)}{pick(edit rng, ["2020", "1850"])}")
      }

      plain.add("{pick(edit rng, tails)}\n")
    }

    var mixed = ""
    for char in plain.chars {
      if char == ' ' { mixed.add(pick(edit rng, spaces)) } else { mixed.push_char(char) }
    }

    expect marked_up(mixed) == marked_up(plain)
  }
}
