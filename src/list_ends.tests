// Where a year list ends.
//
// The proofs start from the lists that were found. The tests that merge start from what a fragment
// means, and check that text which is easy to misread keeps that meaning in the notice.

import unicode
import /tests/helpers { lists_in, outcome, pair }

// ## The rule on items

test "a list stops at its holder" {
  holder = each(
    "",
    ".",
    " Acme",
    ", Acme",
    " by Acme",
    " - Acme",
    " – Acme",
    " 3Com",
    ", 37signals",
    " Åsa",
    " and Acme",
    " Studio 2000",
    ". To the extent possible",
    "\n1. Terms",
    ",\nAcme",
    ">",
    "]",
    "; Acme",
    ": Acme",
    `"`,
    "'s authors",
    "<ann@example.org>",
    "[Acme]",
    "(Acme)",
    "\tAcme",
    ".\nTo the extent possible",
    " Todo Inc",
    " To2 Inc",
    " tony2000",
    " tony, 2016 Bob",
    " tony\n2016 Bob",
    " the class of 2000",
    " Ann Jean-Luc 2016",
    " - Ann Mary Lee 2016",
    " - Ann\n2016",
    " “the Acme authors”",
  )
  expect lists_in("Copyright 2015, 2017{holder}") == ["2015, 2017"]
}

test "a list doesn't run on into the next mark's" {
  between = each(" © ", " Ⓒ ", " tony © ", " tony (c) ", " copyright ")
  expect lists_in("© 2015{between}2016 Bob") == ["2015", "2016"]
}

test "a list takes in everything that may belong to it" {
  list = each(
    "2015 - 2017",
    "2015 – 2017",
    "1994, 1995,\n    1996",
    "1994,\n * 1996",
    "2015-present",
    "2015 - Present",
    "2015 — 2017",
    "2015 or later",
    "1997,\n  98",
    "2015 –\npresent",
    "2015, present",
    "2015 to date",
    "2015 through 2017",
    "2015 and later",
    "2015, and 2017",
    "2015 & 2017",
    "2015; 2017",
    "2015 2017",
    "2015-",
    "2015+",
    "1997, 98",
    "1997-8",
    "2010-202x",
    "2015 - $year",
    "20015",
    "2015-01-02",
  )
  expect lists_in("Copyright {list} Acme") == [list]
}

test "a time word belongs to the list, in any case" {
  words = """
    to through thru till until present now today date current later onward onwards ongoing beyond
    following forward ff year yyyy ONWARDS
    """
  for word in words.words() {
    expect lists_in("Copyright 2015 {word} Acme") == ["2015 {word}"]
  }
}

test "a word in lower case belongs to the list after a dash, but not after an entity" {
  dash = outcome(pair("© 2010 - ann"))
  expect dash.texts == pair("© 2010 - ann")
  expect dash.reported == [["2010 - ann"], ["2015 - ann"]]

  entity = outcome(pair("© 2010 &ndash; ann"))
  expect entity.texts == ["© 2010, 2015 &ndash; ann"]
  expect entity.reported == [[]]
}

test "a year belongs to the list even after a full stop" {
  notice = outcome(pair("© 2010. 2020 Acme"))
  expect notice.texts == pair("© 2010. 2020 Acme")
  expect notice.reported == [["2010. 2020"], ["2015. 2020"]]
}

test "a range that can't be read isn't merged by its first year" {
  rest = each(" − 2020", " -\u{a0}2020", " bis 2020", " - March 2020", "\nto present", " - YYYY")
  notice = outcome(pair("© 2010{rest} Acme"))
  expect notice.texts == pair("© 2010{rest} Acme")
  expect notice.components == ["a", "b"]
}

test "a bullet or a comment's dashes on the next line don't make a range" {
  text = each("-- Copyright 2010\n-- 2015 Bob", "Copyright 2010\n- 2015: relicensed")
  notice = outcome([text])
  expect notice.texts == [text]
  expect notice.components == ["a"]
}

test "a CR or a form feed after the years is kept" {
  rest = each("\r\r  Terms", "\u{c} Terms")
  notice = outcome(["© 2015{rest}", "© 2016{rest}"])
  expect notice.texts == ["© 2015-2016{rest}"]
  expect notice.components == ["ab"]
}

// ## The rule on ranges
//
// tests/range_rule.tests also compares this rule with a model, on drawn words and signs.

test "a list also takes in what only looks like the rest of a range" {
  expect lists_in("© 2015 – Ⓒ 2016 Bob") == ["2015 – Ⓒ 2016"]
  expect lists_in("Copyright 2015, 2017\nTo the extent possible") == ["2015, 2017\nTo"]
  expect lists_in("Copyright 2015, 2017 To-Do Inc") == ["2015, 2017 To-Do"]
  expect lists_in("Copyright 2015, 2017 Jean-Luc 2016") == ["2015, 2017 Jean-Luc 2016"]
}

test "the hyphen in the next mark's own range doesn't join two lists" {
  expect lists_in("© 2010 © 2015-2016 Bob") == ["2010", "2015-2016"]
  expect lists_in("© 2010 © 2015-12345 Bob 2016") == ["2010 © 2015-12345 Bob 2016"]
  expect lists_in("© 2010 © 2015 - March 2016 Bob") == ["2010 © 2015 - March 2016"]
}

test "a range with an entity, a date or a sign in it is kept whole, and reported" {
  (template, list) = each(
    ("&copy; @ Acme", "2010 &ndash; 2020"),
    ("Copyright @ Acme", "2010 &mdash; present"),
    ("Copyright @ Acme", "2010 - March 3, 2020"),
    ("Copyright @ Acme", "2010 -\nMarch 2020"),
    ("© @ 年 Acme", "2010 年-2020"),
    ("© @ Acme", "2010 - © 2020"),
    ("Copyright @ Acme", "2005 &ndash;\n  2010"),
    ("**Copyright @ Acme", "2010 onwards**"),
    ("Copyright @ Acme", "2010 to-date"),
    ("COPYRIGHT @ ACME", "2010\nTO PRESENT"),
    ("Copyright Acme @.", "2010 &ndash; 2012, 2017 &ndash; 2020"),
    ("Copyright Acme @.", "2005 - © 2010"),
    ("Copyright Acme @ this day", "2010\nUntil"),
  )

  notice = outcome(pair(filled(template, list)))
  expect notice.texts == pair(filled(template, list))
  expect notice.reported == [[list], [list.replace("2010", "2015")]]
}

test "an open range isn't sorted, even on its own" {
  text = "**Copyright 2018, 2010 onwards** Acme"
  notice = outcome([text])
  expect notice.texts == [text]
  expect notice.reported == [["2018, 2010 onwards**"]]
}

test "a dash, a number or a word near the years needn't make a range" {
  text = each(
    "© 2010 - Acme",
    "&copy; 2010 &ndash; Acme",
    "Copyright 2010 Studio 2000",
    "Copyright 2010 Jean-Luc Picard\nCopyright 2016 Bob",
    "Copyright Acme 2010. To the extent allowed",
    "Copyright 2005 Ann,\n  2010 Bob",
    "Copyright 2010 - Acme, Springfield 12345",
    "Copyright Studio 2000 Ltd -\nCopyright 2010 Bob",
  )
  notice = outcome(pair(text))
  expect notice.texts == [text.replace("2010", "2010, 2015")]
  expect notice.reported == [[]]
}

// ## A range stays whole, whichever rule takes it in

// Years may stand at each @.
const templates: List<Text> = [
  "Copyright (c) @ Acme",
  "(c) @ Acme",
  "Copyright Acme @.",
  "Copyright Acme and others @.",
  "Copyright 2001 Ann\n  @ Bob",
  " * Copyright 2001 Ann, @ Bob",
]

fn filled(template: Str, years: Str) -> Text { template.replace("@", years) }

// Two ranges that share an end either become the longer one, or are both kept as they are.
fn expect_whole_ranges(template: Str, link: Str) {
  longer = filled(template, "2010{link}2020")
  for other in [filled(template, "2015{link}2020"), filled(template, "2010{link}2017")] {
    texts = outcome([longer, other]).texts
    expect texts == [longer, other] or texts == [filled(template, "2010-2020")]
  }
}

// A comma lists two years, and a mark begins a new statement. Any other sign may mean "to".
fn may_link_years(char: Char) -> Bool {
  not (unicode.is_letter(char) or char.is_digit() or char.is_space() or char is ',' | '©' | 'Ⓒ')
}

test "whatever sign links two years, the range stays whole" (sign: Char) {
  if not may_link_years(sign) { return }
  link = each("{sign}", " {sign} ", " {sign}", " -{sign}", "\u{a0}{sign} ", " {sign}\n  ")
  template = each("Copyright @ Acme", "(c) @ Acme", "Copyright Acme @.")
  expect_whole_ranges(template, link)
  texts = pair(filled(template, "2010{link}present"))
  expect outcome(texts).texts == texts
}

test "a range stays whole, in any setting and however it's spaced or wrapped" {
  spaces: List<Text> = [" ", " \u{a0}", "\n  ", "\n *   "]
  links = "- -- – — ‐ ‑ ‒ ― − ~ ～ 〜 to through until".words().list()
  for template in templates {
    for link in links {
      for before in spaces {
        for after in spaces {
          expect_whole_ranges(template, "{before}{link}{after}")
          texts = pair(filled(template, "2010{before}{link}{after}present"))
          expect outcome(texts).texts == texts
        }
      }
    }
  }
}

test "an entity for a dash keeps a range whole too, if it's on the first year's line" {
  link = each(" ", " \u{a0}") + each("&ndash;", "&mdash;") + each("", " ", "\n  ", "\n *   ")
  for template in templates {
    expect_whole_ranges(template, link)
    texts = pair(filled(template, "2010{link}present"))
    expect outcome(texts).texts == texts
  }
}

test "whatever short phrase links two years on a line, the range stays whole" (picks: [u8; 3]) {
  alphabet = "abdeghilmnostuyzàé至".char_list()
  word = picks.map(byte => "{alphabet[Int(byte) % alphabet.size]}").join("")
  link = each(" {word} ", " {word} {word} ", " - X{word} ", " – X{word}. ")
  expect_whole_ranges(templates[each(0..templates.size)], link)
}

test "a range that's left open isn't merged as a single year" {
  rest = each(" - YYYY", " - $\{YEAR}", " - Present-day", "\n- Present", " ff.", " and following")
  texts = pair(filled(templates[each(0..templates.size)], "2010{rest}"))
  expect outcome(texts).texts == texts
}

// ## Wrapped lists

test "a wrapped list that can be read is merged whole" {
  notice = outcome(pair("Copyright Acme 2005-2012,\n  2010."))
  expect notice.texts == ["Copyright Acme 2005-2012, 2015."]
  expect notice.reported == [[]]
}

table Item  | spelling: Str {
  differing | "2010"
  single    | "2003"
  range     | "2005-2012"
  short     | "1997-98"
  two_digit | "99"
  early     | "1850"
}

table Comma  | spelling: Str | on_one_line: Str {
  plain      | ", "          | ", "
  wrapped    | ",\n    "     | ", "
  in_comment | ",\n *   "    | ", "
  spaced     | " , \n    "   | " , "
}

type Items = List<(Comma, Item)> where it.size <= 4

fn on_one_line(text: Str) -> Text {
  var joined = copy text
  for comma in Comma.all { joined = joined.replace(comma.spelling, comma.on_one_line) }
  joined
}

test "wherever a list wraps, it's merged or kept just as it is on one line" (
  first: Item,
  others: Items,
) {
  list = first.spelling + others.map(((comma, item)) => comma.spelling + item.spelling).join("")
  for template in templates + ["Copyright Acme @ and others", "Copyright Acme, March @"] {
    text = filled(template, list)
    texts = outcome(pair(text)).texts

    // A wrapped list is never read if it has a comment's margin in it, or spans over a century.
    if list.has('*') or (list.has('\n') and list.contains("1850") and list.contains("20")) {
      expect texts.has(text) and texts.has(text.replace("2010", "2015"))
    } else {
      expect texts.map(one => on_one_line(one)) == outcome(pair(on_one_line(text))).texts
    }
  }
}
