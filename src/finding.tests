import random
import /tests/helpers { lists_in, pick }

test "a list doesn't run on into the next mark's" {
  between = each(" © ", " Ⓒ ", " tony © ", " tony (c) ", " copyright ")
  expect lists_in("© 2015{between}2016 Bob") == ["2015", "2016"]
}

test "a list stops at its holder" {
  holder = each(
    "",
    ".",
    " Acme",
    ", Acme",
    " by Acme",
    " - Acme",
    " – Acme",
    " 3Com",
    ", 37signals",
    " Åsa",
    " and Acme",
    " Studio 2000",
    ". To the extent possible",
    "\n1. Terms",
    ",\nAcme",
    ">",
    "]",
    "; Acme",
    ": Acme",
    `"`,
    "'s authors",
    "<ann@example.org>",
    "[Acme]",
    "(Acme)",
    "\tAcme",
    ".\nTo the extent possible",
    " Todo Inc",
    " To2 Inc",
    " tony2000",
    " tony, 2016 Bob",
    " tony\n2016 Bob",
    " the class of 2000",
    " Ann Jean-Luc 2016",
    " - Ann Mary Lee 2016",
    " - Ann\n2016",
    " “the Acme authors”",
  )
  expect lists_in("Copyright 2015, 2017{holder}") == ["2015, 2017"]
}

test "a list takes in everything that may belong to it" {
  list = each(
    "2015 - 2017",
    "2015 – 2017",
    "1994, 1995,\n    1996",
    "1994,\n * 1996",
    "2015-present",
    "2015 - Present",
    "2015 — 2017",
    "2015 or later",
    "1997,\n  98",
    "2015 –\npresent",
    "2015, present",
    "2015 to date",
    "2015 through 2017",
    "2015 and later",
    "2015, and 2017",
    "2015 & 2017",
    "2015; 2017",
    "2015 2017",
    "2015-",
    "2015+",
    "1997, 98",
    "1997-8",
    "2010-202x",
    "2015 - $year",
    "20015",
    "2015-01-02",
  )
  expect lists_in("Copyright {list} Acme") == [list]
}

test "a list also takes in what only looks like the rest of a range" {
  expect lists_in("© 2015 – Ⓒ 2016 Bob") == ["2015 – Ⓒ 2016"]
  expect lists_in("Copyright 2015, 2017\nTo the extent possible") == ["2015, 2017\nTo"]
  expect lists_in("Copyright 2015, 2017 To-Do Inc") == ["2015, 2017 To-Do"]
  expect lists_in("Copyright 2015, 2017 Jean-Luc 2016") == ["2015, 2017 Jean-Luc 2016"]
}

test "the hyphen in the next mark's own range doesn't join two lists" {
  expect lists_in("© 2010 © 2015-2016 Bob") == ["2010", "2015-2016"]
  expect lists_in("© 2010 © 2015-12345 Bob 2016") == ["2010 © 2015-12345 Bob 2016"]
  expect lists_in("© 2010 © 2015 - March 2016 Bob") == ["2010 © 2015 - March 2016"]
}

test "a time word belongs to the list, in any case" {
  words = """
    to through thru till until present now today date current later onward onwards ongoing beyond
    following forward ff year yyyy ONWARDS
    """
  for word in words.words() {
    expect lists_in("Copyright 2015 {word} Acme") == ["2015 {word}"]
  }
}

table Token | spelling: Str {
  mark      | "Copyright"
  symbol    | "©"
  letter    | "(c)"
  year      | "2015"
  digit     | "7"
  hyphen    | "-"
  long_dash | "–"
  comma     | ","
  stop      | "."
  space     | " "
  newline   | "\n"
  holder    | "Åsa"
  joiner    | "and"
  time_word | "present"
}

test "lists are in order, and never overlap or cut a character" (tokens: List<Token>) {
  text = "Copyright " + tokens.map(token => token.spelling).join("")
  var from = 0
  for span in find_year_lists(text) {
    expect from < span.start < span.end
    expect text.slice(span.start, span.end) is some(list) and starts_with_four_or_more_digits(list)
    from = span.end
  }
}

// Between them, these have a space wherever the finder looks at one.
const leads: List<Text> = [
  "Copyright ",
  "Copyright (c) ",
  "© ",
  "(c) ",
  "Portions Copyright Acme ",
  "Copyright Acme Act ",
  "Copyright Acme and others ",
  "Copyright: \n  ",
  "",
]

const links: List<Text> = [", ", " - ", " ", " bis ", " - March ", " and ", ", \n  ", " - \n  "]

const tails: List<Text> = [
  "", " ", " Acme", ". Acme", " all rights", " to present", " - ann", "- Acme", " Ann to ", " 3Com",
]

const margins: List<Text> = ["", " ", "  ", "   ", " * "]
const spaces: List<Text> = [" ", "\u{a0}", "\u{202f}"]

// Puts brackets around each list, and makes every space a plain one.
fn marked_up(text: Str) -> Text {
  var marked = copy text
  for span in reverse find_year_lists(text) {
    marked.insert(span.end, "]")
    marked.insert(span.start, "[")
  }

  marked.replace("\u{a0}", " ").replace("\u{202f}", " ")
}

test "lists begin and end alike, whichever spaces are no-break ones" (seed: u64) {
  var rng = random.new(seed)
  for _ in 0..20 {
    var plain = ""
    for _ in 0..=rng.below(3) {
      plain.add("{pick(edit rng, margins)}{pick(edit rng, leads)}2015")
      if rng.below(2) == 0 {
        plain.add("{pick(edit rng, links)}{pick(edit rng, ["2020", "1850"])}")
      }

      plain.add("{pick(edit rng, tails)}\n")
    }

    var mixed = ""
    for char in plain.chars {
      if char == ' ' { mixed.add(pick(edit rng, spaces)) } else { mixed.push_char(char) }
    }

    expect marked_up(mixed) == marked_up(plain)
  }
}
