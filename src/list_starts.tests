// Where a year list begins, with a section for each setting.

import /tests/helpers { lists_in, outcome, pair }

// ## After a mark

test "a list follows a copyright mark" {
  mark = each(
    "Copyright ",
    "COPYRIGHT: ",
    "Copyright (c) ",
    "(C)",
    "(c), ",
    "© ",
    "Copr. ",
    "Copyright <",
    " * Portions copyright\n   ",
    "SPDX-FileCopyrightText: ",
    "copyrighted ",
    "Ⓒ ",
    "&copy; ",
  )
  expect lists_in("{mark}2015-2017, 2020 Acme") == ["2015-2017, 2020"]
}

test "each mark has its own list" {
  expect lists_in("(c) 2015 Ann, (c) 2016 Bob\nCopyright 1899 Cy") == ["2015", "2016", "1899"]
}

test "other numbers aren't copyright years" {
  text = each(
    "Apache License, Version 2.0, January 2004",
    "the WIPO Copyright Treaty of 1996",
    "(c) 1000 copies, or (c) 30 days",
    "the above copyright\n2. Redistributions in binary form",
    "Copyright [yyyy] [name of copyright owner]",
  )
  expect lists_in(text) == []
}

test "only a clear mark can have a year before 1900 in its list" {
  years = each("1899", "2015, 1899", "2015,\n    1899,\n    2016")
  lead = each("(c) ", "Copyright Acme ", "Copyright Ann\n  ")
  expect lists_in("Copyright (c) {years}") == [years]
  expect lists_in("Copyright 2001 Ann\n  {years}") == ["2001"]
  expect lists_in("(c) {years}") == []
  expect lists_in("Copyright Acme {years}") == []
  expect lists_in("{lead}2015, 1900") == ["2015, 1900"]
  expect lists_in("{lead}2015-1899") == ["2015-1899"]
}

// ## After its holder

test "a list may follow its holder, at the end of the statement" {
  holder = each(
    "Copyright IBM Corp.",
    " * (C) Paul Evans,",
    "© Ann <ann@example.org>",
    "# COPYRIGHT ACME",
    "//\tPortions Copyright Acme",
  )
  ending = each(
    "",
    ".",
    ". Used with permission.",
    ", All Rights Reserved",
    " all rights reserved",
    "\nTerms follow.",
  )
  expect lists_in("{holder} 2010-2012, 2015{ending}") == ["2010-2012, 2015"]
  expect lists_in("Copyright The Internet Society (2003).") == ["2003"]
  expect lists_in("Copyright Acme 2015-present") == ["2015-present"]
}

test "a law, an address, a date or a name on a copyright line has no list" {
  text = each(
    "Copyright Act 1968.",
    "Copyright Treaty of 1996.",
    "Copyright in this work expires 2040.",
    "Copyright Acme, PO Box 2001",
    "Copyright Ann Lee, February 2001",
    "Copyright Studio 2000 Ltd",
    "Copyright Studio 2000, Inc.",
    "Copyright Studio2000",
  )
  expect lists_in(text) == []
}

test "a year after a law, an address or a month isn't its holder's, in any case" {
  words = """
    Act ACT Treaty Convention Directive Regulations Law Box Suite Version
    January February March April May June July August September October November December
    """
  for word in words.words() { expect lists_in("Copyright Acme {word} 2001") == [] }
}

test "a date or a starting year after the holder isn't merged" {
  text = "© Acme" + each(", Feb. 2010", " (March 2010)", " (since 2010)", " Since 2010")
  notice = outcome(pair(text))
  expect notice.texts == pair(text)
  expect notice.components == ["a", "b"]
}

test "a year that belongs to a date or a span of time isn't its holder's, however that's written" {
  months = """
    January February March April May June July August September October November December
    """
  spans = "Sept Since From Before After To Through Until".words().list()
  words = months.words().list() + months.words().map(month => month[..3]) + spans
  (open, close) = each(("", ""), ("(", ")"), ("[", ""))
  stop = each("", ".", ",")
  for word in words {
    for spelling in [copy word, word.upper_ascii(), word.lower_ascii()] {
      texts = pair("Copyright Acme {open}{spelling}{stop} 2010{close}")
      expect outcome(texts).texts == texts
    }
  }
}

test "a range that wraps after its holder is a list only if it ends the statement" {
  text = "Copyright Acme 2010 -\nMarch 2020"
  at_end = outcome(pair(text))
  expect at_end.texts == pair(text)
  expect at_end.reported == [["2010 -\nMarch 2020"], ["2015 -\nMarch 2020"]]

  before_name = outcome(pair("{text} Bob"))
  expect before_name.texts == pair("{text} Bob")
  expect before_name.reported == [[], []]
}

// ## Under a copyright line

test "a list may hang under a copyright line" {
  expect lists_in("Copyright: 2015 g10 Code\n   2016 Bob\n   2017 Cy") == ["2015", "2016", "2017"]
  expect lists_in(" * Copyright 2015 Ann\n *           2016 Bob") == ["2015", "2016"]
  expect lists_in("Copyright:\n 2015 Ann\n 2016 Bob\nComment:\n 2017 was busy") == ["2015", "2016"]
  expect lists_in("Copyright 2015 Acme\n2000 Main Street") == ["2015"]
  expect lists_in("Copyright 2015 Acme\n    1600 Amphitheatre Parkway") == ["2015"]
}

test "a list that wraps is still part of its copyright line" {
  expect lists_in("Copyright 2015,\n2016 Ann\n   2017 Bob") == ["2015,\n2016", "2017"]
}

test "a range that wraps isn't merged by its last year" {
  lead = "© 2001 Ann, 2010-\n  "
  texts: List<Text> = ["{lead}2015 Bob", "{lead}2020 Bob"]
  notice = outcome(texts)
  expect notice.texts == texts
  expect notice.components == ["a", "b"]
}

test "the second line of a wrapped list isn't merged on its own" {
  text = each(
    "Copyright Acme 1997-98,\n  2010 and others",
    "Copyright Acme and others 2005-2012,\n  2010.",
  )
  notice = outcome(pair(text))
  expect notice.texts == pair(text)
  expect notice.reported == [[], []]
}

test "a name that ends with a digit isn't the first line of a list" {
  notice = outcome(pair("Copyright 2005 X11,\n  2010 Bob"))
  expect notice.texts == ["Copyright 2005 X11,\n  2010, 2015 Bob"]
  expect notice.reported == [[]]
}
