// The wrong guesses that README.md warns of. If one of these changes, so must README.md.

import /notice_merger { merge, merge_by_license }
import ./helpers { lettered, outcome, pair }

test "a number in a year's position is a year" {
  expect outcome(["Copyright 2015, 2000 Main Street"]).texts == ["Copyright 2000, 2015 Main Street"]
}

test "a sign that stands alone after the years only sets the holder off" {
  expect outcome(["© 2010 - Acme", "© 2015 - Acme"]).texts == ["© 2010, 2015 - Acme"]
}

test "a range that the rule doesn't reach is taken for a single year" {
  rest =
    each(" up to now", " and onwards**", " - Easter Sunday, April 2020", "\n&ndash; 2020", " -")
  expect outcome(["© 2010{rest}", "© 2015{rest}"]).texts == ["© 2010, 2015{rest}"]
}

test "a year under a line that ends with an open range and a comma is a list of its own" {
  notice = outcome(pair("Copyright Acme 2005-present,\n  2010 and others"))
  expect notice.texts == ["Copyright Acme 2005-present,\n  2010, 2015 and others"]
  expect notice.reported == [[]]
}

test "years merge even if their holder is in another paragraph, except by license" {
  fragments = lettered(["Copyright 2010\n\nAnn", "Copyright 2015\n\nBob"])
  notice = merge(fragments)
  expect notice.text
    == "Components: a, b\nCopyright 2010, 2015\n\nComponents: a\nAnn\n\nComponents: b\nBob\n"
  expect notice.paragraphs.all(paragraph => paragraph.unreadable_years == [])

  by_license = merge_by_license(fragments)
  expect by_license.text
    == "=== Components: a\n\nCopyright 2010\n\nAnn\n\n\n"
      + "=== Components: b\n\nCopyright 2015\n\nBob\n"
  for section in by_license.sections {
    expect section.paragraphs.all(paragraph => paragraph.unreadable_years == [])
  }
}

test "years anywhere else are ordinary text" {
  texts = pair("(c) IBM Corp. 2010")
  expect outcome(texts).texts == texts
}
