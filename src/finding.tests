import random
import /tests/helpers { pick }

fn lists_in(text: Str) -> List<Text> {
  find_year_lists(text).map(span => copy text[span.start..span.end])
}

test "a list follows a copyright mark" {
  mark = each(
    "Copyright ",
    "COPYRIGHT: ",
    "Copyright (c) ",
    "(C)",
    "(c), ",
    "© ",
    "Copr. ",
    "Copyright <",
    " * Portions copyright\n   ",
    "SPDX-FileCopyrightText: ",
    "copyrighted ",
    "Ⓒ ",
    "&copy; ",
  )
  expect lists_in("{mark}2015-2017, 2020 Acme") == ["2015-2017, 2020"]
}

test "each mark has its own list" {
  expect lists_in("(c) 2015 Ann, (c) 2016 Bob\nCopyright 1899 Cy") == ["2015", "2016", "1899"]
}

test "a list doesn't run on into the next mark's" {
  between = each(" © ", " Ⓒ ", " tony © ", " tony (c) ", " copyright ")
  expect lists_in("© 2015{between}2016 Bob") == ["2015", "2016"]
}

test "other numbers aren't copyright years" {
  text = each(
    "Apache License, Version 2.0, January 2004",
    "the WIPO Copyright Treaty of 1996",
    "(c) 1000 copies, or (c) 30 days",
    "the above copyright\n2. Redistributions in binary form",
    "Copyright [yyyy] [name of copyright owner]",
  )
  expect lists_in(text) == []
}

test "a list stops at its holder" {
  holder = each(
    "",
    ".",
    " Acme",
    ", Acme",
    " by Acme",
    " - Acme",
    " – Acme",
    " 3Com",
    ", 37signals",
    " Åsa",
    " and Acme",
    " Studio 2000",
    ". To the extent possible",
    "\n1. Terms",
    ",\nAcme",
    ">",
    "]",
    "; Acme",
    ": Acme",
    `"`,
    "'s authors",
    "<ann@example.org>",
    "[Acme]",
    "(Acme)",
    "\tAcme",
    ".\nTo the extent possible",
    " Todo Inc",
    " To2 Inc",
    " tony2000",
    " tony, 2016 Bob",
    " tony\n2016 Bob",
    " the class of 2000",
    " Ann Jean-Luc 2016",
    " - Ann Mary Lee 2016",
    " - Ann\n2016",
    " “the Acme authors”",
  )
  expect lists_in("Copyright 2015, 2017{holder}") == ["2015, 2017"]
}

test "a list takes in everything that may belong to it" {
  list = each(
    "2015 - 2017",
    "2015 – 2017",
    "1994, 1995,\n    1996",
    "1994,\n * 1996",
    "2015-present",
    "2015 - Present",
    "2015 — 2017",
    "2015 or later",
    "1997,\n  98",
    "2015 –\npresent",
    "2015, present",
    "2015 to date",
    "2015 through 2017",
    "2015 and later",
    "2015, and 2017",
    "2015 & 2017",
    "2015; 2017",
    "2015 2017",
    "2015-",
    "2015+",
    "1997, 98",
    "1997-8",
    "2010-202x",
    "2015 - $year",
    "20015",
    "2015-01-02",
  )
  expect lists_in("Copyright {list} Acme") == [list]
}

test "a list also takes in what only looks like the rest of a range" {
  expect lists_in("© 2015 – Ⓒ 2016 Bob") == ["2015 – Ⓒ 2016"]
  expect lists_in("Copyright 2015, 2017\nTo the extent possible") == ["2015, 2017\nTo"]
  expect lists_in("Copyright 2015, 2017 To-Do Inc") == ["2015, 2017 To-Do"]
  expect lists_in("Copyright 2015, 2017 Jean-Luc 2016") == ["2015, 2017 Jean-Luc 2016"]
}

test "the hyphen in the next mark's own range doesn't join two lists" {
  expect lists_in("© 2010 © 2015-2016 Bob") == ["2010", "2015-2016"]
  expect lists_in("© 2010 © 2015-12345 Bob 2016") == ["2010 © 2015-12345 Bob 2016"]
  expect lists_in("© 2010 © 2015 - March 2016 Bob") == ["2010 © 2015 - March 2016"]
}

test "a time word belongs to the list, in any case" {
  words = """
    to through thru till until present now today date current later onward onwards ongoing beyond
    following forward ff year yyyy ONWARDS
    """
  for word in words.words() {
    expect lists_in("Copyright 2015 {word} Acme") == ["2015 {word}"]
  }
}

test "a list may follow its holder, at the end of the statement" {
  holder = each(
    "Copyright IBM Corp.",
    " * (C) Paul Evans,",
    "© Ann <ann@example.org>",
    "# COPYRIGHT ACME",
    "//\tPortions Copyright Acme",
  )
  ending = each(
    "",
    ".",
    ". Used with permission.",
    ", All Rights Reserved",
    " all rights reserved",
    "\nTerms follow.",
  )
  expect lists_in("{holder} 2010-2012, 2015{ending}") == ["2010-2012, 2015"]
  expect lists_in("Copyright The Internet Society (2003).") == ["2003"]
  expect lists_in("Copyright Acme 2015-present") == ["2015-present"]
}

test "a law, an address, a date or a name on a copyright line has no list" {
  text = each(
    "Copyright Act 1968.",
    "Copyright Treaty of 1996.",
    "Copyright in this work expires 2040.",
    "Copyright Acme, PO Box 2001",
    "Copyright Ann Lee, February 2001",
    "Copyright Studio 2000 Ltd",
    "Copyright Studio 2000, Inc.",
    "Copyright Studio2000",
  )
  expect lists_in(text) == []
}

test "a year after a law, an address or a month isn't its holder's, in any case" {
  words = """
    Act ACT Treaty Convention Directive Regulations Law Box Suite Version
    January February March April May June July August September October November December
    """
  for word in words.words() { expect lists_in("Copyright Acme {word} 2001") == [] }
}

test "a list may hang under a copyright line" {
  expect lists_in("Copyright: 2015 g10 Code\n   2016 Bob\n   2017 Cy") == ["2015", "2016", "2017"]
  expect lists_in(" * Copyright 2015 Ann\n *           2016 Bob") == ["2015", "2016"]
  expect lists_in("Copyright:\n 2015 Ann\n 2016 Bob\nComment:\n 2017 was busy") == ["2015", "2016"]
  expect lists_in("Copyright 2015 Acme\n2000 Main Street") == ["2015"]
  expect lists_in("Copyright 2015 Acme\n    1600 Amphitheatre Parkway") == ["2015"]
}

test "a list that wraps is still part of its copyright line" {
  expect lists_in("Copyright 2015,\n2016 Ann\n   2017 Bob") == ["2015,\n2016", "2017"]
}

test "only a clear mark can have a year before 1900 in its list" {
  years = each("1899", "2015, 1899", "2015,\n    1899,\n    2016")
  lead = each("(c) ", "Copyright Acme ", "Copyright Ann\n  ")
  expect lists_in("Copyright (c) {years}") == [years]
  expect lists_in("Copyright 2001 Ann\n  {years}") == ["2001"]
  expect lists_in("(c) {years}") == []
  expect lists_in("Copyright Acme {years}") == []
  expect lists_in("{lead}2015, 1900") == ["2015, 1900"]
  expect lists_in("{lead}2015-1899") == ["2015-1899"]
}

table Token | spelling: Str {
  mark      | "Copyright"
  symbol    | "©"
  letter    | "(c)"
  year      | "2015"
  digit     | "7"
  hyphen    | "-"
  long_dash | "–"
  comma     | ","
  stop      | "."
  space     | " "
  newline   | "\n"
  holder    | "Åsa"
  joiner    | "and"
  time_word | "present"
}

test "lists are in order, and never overlap or cut a character" (tokens: List<Token>) {
  text = "Copyright " + tokens.map(token => token.spelling).join("")
  var from = 0
  for span in find_year_lists(text) {
    expect from < span.start < span.end
    expect text.slice(span.start, span.end) is some(list) and starts_with_four_or_more_digits(list)
    from = span.end
  }
}

// Between them, these have a space wherever the finder looks at one.
const leads: List<Text> = [
  "Copyright ",
  "Copyright (c) ",
  "© ",
  "(c) ",
  "Portions Copyright Acme ",
  "Copyright Acme Act ",
  "Copyright Acme and others ",
  "Copyright: \n  ",
  "",
]

const links: List<Text> = [", ", " - ", " ", " bis ", " - March ", " and ", ", \n  ", " - \n  "]

const tails: List<Text> = [
  "", " ", " Acme", ". Acme", " all rights", " to present", " - ann", "- Acme", " Ann to ", " 3Com",
]

const margins: List<Text> = ["", " ", "  ", "   ", " * "]
const spaces: List<Text> = [" ", "\u{a0}", "\u{202f}"]

// Puts brackets around each list, and makes every space a plain one.
fn marked_up(text: Str) -> Text {
  var marked = copy text
  for span in reverse find_year_lists(text) {
    marked.insert(span.end, "]")
    marked.insert(span.start, "[")
  }

  marked.replace("\u{a0}", " ").replace("\u{202f}", " ")
}

test "lists begin and end alike, whichever spaces are no-break ones" (seed: u64) {
  var rng = random.new(seed)
  for _ in 0..20 {
    var plain = ""
    for _ in 0..=rng.below(3) {
      plain.add("{pick(edit rng, margins)}{pick(edit rng, leads)}2015")
      if rng.below(2) == 0 {
        plain.add("{pick(edit rng, links)}{pick(edit rng, ["2020", "1850"])}")
      }

      plain.add("{pick(edit rng, tails)}\n")
    }

    var mixed = ""
    for char in plain.chars {
      if char == ' ' { mixed.add(pick(edit rng, spaces)) } else { mixed.push_char(char) }
    }

    expect marked_up(mixed) == marked_up(plain)
  }
}
