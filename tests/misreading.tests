// The proofs start from the lists that were found. These tests start from what a fragment means,
// and check that text which is easy to misread never changes its meaning in the notice.

import unicode
import /notice_merger { merge, merge_by_license }
import ./helpers { lettered, outcome, pair }

// Years may stand at each @.
const templates: List<Text> = [
  "Copyright (c) @ Acme",
  "(c) @ Acme",
  "Copyright Acme @.",
  "Copyright Acme and others @.",
  "Copyright 2001 Ann\n  @ Bob",
  " * Copyright 2001 Ann, @ Bob",
]

fn filled(template: Str, years: Str) -> Text { template.replace("@", years) }

// ## Ranges

// Two ranges that share an end either become the longer one, or are both kept as they are.
fn expect_whole_ranges(template: Str, link: Str) {
  longer = filled(template, "2010{link}2020")
  for other in [filled(template, "2015{link}2020"), filled(template, "2010{link}2017")] {
    texts = outcome([longer, other]).texts
    expect texts == [longer, other] or texts == [filled(template, "2010-2020")]
  }
}

// A comma lists two years, and a mark begins a new statement. Any other sign may mean "to".
fn may_link_years(char: Char) -> Bool {
  not (unicode.is_letter(char) or char.is_digit() or char.is_space() or char is ',' | '©' | 'Ⓒ')
}

test "whatever sign links two years, the range stays whole" (sign: Char) {
  if not may_link_years(sign) { return }
  link = each("{sign}", " {sign} ", " {sign}", " -{sign}", "\u{a0}{sign} ", " {sign}\n  ")
  template = each("Copyright @ Acme", "(c) @ Acme", "Copyright Acme @.")
  expect_whole_ranges(template, link)
  texts = pair(filled(template, "2010{link}present"))
  expect outcome(texts).texts == texts
}

test "a range stays whole, in any setting and however it's spaced or wrapped" {
  spaces: List<Text> = [" ", " \u{a0}", "\n  ", "\n *   "]
  links = "- -- – — ‐ ‑ ‒ ― − ~ ～ 〜 to through until".words().list()
  for template in templates {
    for link in links {
      for before in spaces {
        for after in spaces {
          expect_whole_ranges(template, "{before}{link}{after}")
          texts = pair(filled(template, "2010{before}{link}{after}present"))
          expect outcome(texts).texts == texts
        }
      }
    }
  }
}

test "an entity for a dash keeps a range whole too, if it's on the first year's line" {
  link = each(" ", " \u{a0}") + each("&ndash;", "&mdash;") + each("", " ", "\n  ", "\n *   ")
  for template in templates {
    expect_whole_ranges(template, link)
    texts = pair(filled(template, "2010{link}present"))
    expect outcome(texts).texts == texts
  }
}

test "whatever short phrase links two years on a line, the range stays whole" (picks: [u8; 3]) {
  letters = "abdeghilmnostuyzàé至".char_list()
  word = picks.map(byte => "{letters[Int(byte) % letters.size]}").join("")
  link = each(" {word} ", " {word} {word} ", " - X{word} ", " – X{word}. ")
  expect_whole_ranges(templates[each(0..templates.size)], link)
}

test "a range that's left open isn't merged as a single year" {
  rest = each(" - YYYY", " - $\{YEAR}", " - Present-day", "\n- Present", " ff.", " and following")
  texts = pair(filled(templates[each(0..templates.size)], "2010{rest}"))
  expect outcome(texts).texts == texts
}

test "a range with an entity, a date or a sign in it is kept whole, and reported" {
  (template, list) = each(
    ("&copy; @ Acme", "2010 &ndash; 2020"),
    ("Copyright @ Acme", "2010 &mdash; present"),
    ("Copyright @ Acme", "2010 - March 3, 2020"),
    ("Copyright @ Acme", "2010 -\nMarch 2020"),
    ("© @ 年 Acme", "2010 年-2020"),
    ("© @ Acme", "2010 - © 2020"),
    ("Copyright @ Acme", "2005 &ndash;\n  2010"),
    ("**Copyright @ Acme", "2010 onwards**"),
    ("Copyright @ Acme", "2010 to-date"),
    ("COPYRIGHT @ ACME", "2010\nTO PRESENT"),
    ("Copyright Acme @.", "2010 &ndash; 2012, 2017 &ndash; 2020"),
    ("Copyright Acme @.", "2005 - © 2010"),
    ("Copyright Acme @ this day", "2010\nUntil"),
  )

  notice = outcome(pair(filled(template, list)))
  expect notice.texts == pair(filled(template, list))
  expect notice.reported == [[list], [list.replace("2010", "2015")]]
}

test "an open range isn't sorted, even on its own" {
  text = "**Copyright 2018, 2010 onwards** Acme"
  notice = outcome([text])
  expect notice.texts == [text]
  expect notice.reported == [["2018, 2010 onwards**"]]
}

test "a dash, a number or a word near the years needn't make a range" {
  text = each(
    "© 2010 - Acme",
    "&copy; 2010 &ndash; Acme",
    "Copyright 2010 Studio 2000",
    "Copyright 2010 Jean-Luc Picard\nCopyright 2016 Bob",
    "Copyright Acme 2010. To the extent allowed",
    "Copyright 2005 Ann,\n  2010 Bob",
    "Copyright 2010 - Acme, Springfield 12345",
    "Copyright Studio 2000 Ltd -\nCopyright 2010 Bob",
  )
  notice = outcome(pair(text))
  expect notice.texts == [text.replace("2010", "2010, 2015")]
  expect notice.reported == [[]]
}

test "a word in lower case belongs to the list after a dash, but not after an entity" {
  dash = outcome(pair("© 2010 - ann"))
  expect dash.texts == pair("© 2010 - ann")
  expect dash.reported == [["2010 - ann"], ["2015 - ann"]]

  entity = outcome(pair("© 2010 &ndash; ann"))
  expect entity.texts == ["© 2010, 2015 &ndash; ann"]
  expect entity.reported == [[]]
}

test "a year belongs to the list even after a full stop" {
  notice = outcome(pair("© 2010. 2020 Acme"))
  expect notice.texts == pair("© 2010. 2020 Acme")
  expect notice.reported == [["2010. 2020"], ["2015. 2020"]]
}

// ## Wrapped lists

test "a wrapped list that can be read is merged whole" {
  notice = outcome(pair("Copyright Acme 2005-2012,\n  2010."))
  expect notice.texts == ["Copyright Acme 2005-2012, 2015."]
  expect notice.reported == [[]]
}

table Item  | spelling: Str {
  differing | "2010"
  single    | "2003"
  range     | "2005-2012"
  short     | "1997-98"
  two_digit | "99"
  early     | "1850"
}

table Comma  | spelling: Str | on_one_line: Str {
  plain      | ", "          | ", "
  wrapped    | ",\n    "     | ", "
  in_comment | ",\n *   "    | ", "
  spaced     | " , \n    "   | " , "
}

type Items = List<(Comma, Item)> where it.size <= 4

fn on_one_line(text: Str) -> Text {
  var joined = copy text
  for comma in Comma.all { joined = joined.replace(comma.spelling, comma.on_one_line) }
  joined
}

test "wherever a list wraps, it's merged or kept just as it is on one line" (
  first: Item,
  others: Items,
) {
  list = first.spelling + others.map(((comma, item)) => comma.spelling + item.spelling).join("")
  for template in templates + ["Copyright Acme @ and others", "Copyright Acme, March @"] {
    text = filled(template, list)
    texts = outcome(pair(text)).texts

    // A wrapped list is never read if it has a comment's margin in it, or spans over a century.
    if list.has('*') or (list.has('\n') and list.contains("1850") and list.contains("20")) {
      expect texts.has(text) and texts.has(text.replace("2010", "2015"))
    } else {
      expect texts.map(one => on_one_line(one)) == outcome(pair(on_one_line(text))).texts
    }
  }
}

// ## Numbers that aren't years

type RecentYear = Int where 1950 <= it <= 2050
type HouseNumber = Int where 1000 <= it <= 9999

// A number within a century of the year can't be told from another year.
test "a number far from the years stays in its address" (year: RecentYear, number: HouseNumber) {
  if (number - year).abs() <= 101 { return }
  lead = each("Copyright ", "(c) ", "Copyright Ann\n  ")
  address = each(", ", ",", ",\n  ", " - ", " – ") + "{number} Main Street"
  texts: List<Text> = ["{lead}{year}{address}", "{lead}{year + 1}{address}"]
  expect outcome(texts[..1]).texts == texts[..1]
  expect outcome(texts).texts == texts
    or outcome(texts).texts == ["{lead}{year}-{year + 1}{address}"]
}

test "years that are centuries apart still merge, and merge again" {
  once = outcome(["© 1851, 1850 Acme", "© 2015 Acme"]).texts
  expect once == ["© 1850-1851, 2015 Acme"]
  expect outcome(once + ["© 1852 Acme"]).texts == ["© 1850-1852, 2015 Acme"]
}

// ## The limits that README.md gives

test "a number in a year's position is a year" {
  expect outcome(["Copyright 2015, 2000 Main Street"]).texts == ["Copyright 2000, 2015 Main Street"]
}

test "a sign that stands alone after the years only sets the holder off" {
  expect outcome(["© 2010 - Acme", "© 2015 - Acme"]).texts == ["© 2010, 2015 - Acme"]
}

test "a range that the rule doesn't reach is taken for a single year" {
  rest =
    each(" up to now", " and onwards**", " - Easter Sunday, April 2020", "\n&ndash; 2020", " -")
  expect outcome(["© 2010{rest}", "© 2015{rest}"]).texts == ["© 2010, 2015{rest}"]
}

test "a year under a line that ends with an open range and a comma is a list of its own" {
  notice = outcome(pair("Copyright Acme 2005-present,\n  2010 and others"))
  expect notice.texts == ["Copyright Acme 2005-present,\n  2010, 2015 and others"]
  expect notice.reported == [[]]
}

test "years merge even if their holder is in another paragraph, except by license" {
  fragments = lettered(["Copyright 2010\n\nAnn", "Copyright 2015\n\nBob"])
  notice = merge(fragments)
  expect notice.text
    == "Components: a, b\nCopyright 2010, 2015\n\nComponents: a\nAnn\n\nComponents: b\nBob\n"
  expect notice.paragraphs.all(paragraph => paragraph.unreadable_years == [])

  by_license = merge_by_license(fragments)
  expect by_license.text
    == "=== Components: a\n\nCopyright 2010\n\nAnn\n\n\n"
      + "=== Components: b\n\nCopyright 2015\n\nBob\n"
  for section in by_license.sections {
    expect section.paragraphs.all(paragraph => paragraph.unreadable_years == [])
  }
}

test "years anywhere else are ordinary text" {
  texts = pair("(c) IBM Corp. 2010")
  expect outcome(texts).texts == texts
}
