import /tests/helpers { outcome }

test "a paragraph's lists are set apart from its wording" {
  text = "© 2015,2017 Åsa\nCopyright 2015-present"
  paragraph = Paragraph.parse(text)
  expect paragraph.wording == ["© ", " Åsa\nCopyright ", ""]
  expect paragraph.lists.map(list => list.written) == ["2015,2017", "2015-present"]
  expect paragraph.lists.map(list => list.ranges?.size) == [2, none]
  expect paragraph.text() == text
}

test "any text around a list is put back as it was" (before: Text, after: Text) {
  text = "{before} Copyright 2015{after}"
  expect Paragraph.parse(text).text() == text
}

// ## Numbers that are far from the years

test "a list of over a century is read only if it's in order and plainly spelled" {
  plain = each("2015, 1915", "1915 - 2015", "1914-2015", "1850, 1851, 2015")
  expect YearList.read(plain).ranges is not none
  expect YearList.read(each("2015, 1914", "1914 - 2015", "1914,\n2015")).ranges is none
}

test "a street's number after the years stays with its street" {
  text = each("Copyright 2015, 1600 Main Street", "Copyright 2015 - 5000 Forbes Avenue")
  notice = outcome([text])
  expect notice.texts == [text]
  expect notice.components == ["a"]
}

type RecentYear = Int where 1950 <= it <= 2050
type HouseNumber = Int where 1000 <= it <= 9999

// A number within a century of the year can't be told from another year.
test "a number far from the years stays in its address" (year: RecentYear, number: HouseNumber) {
  if (number - year).abs() <= 101 { return }
  lead = each("Copyright ", "(c) ", "Copyright Ann\n  ")
  address = each(", ", ",", ",\n  ", " - ", " – ") + "{number} Main Street"
  texts: List<Text> = ["{lead}{year}{address}", "{lead}{year + 1}{address}"]
  expect outcome(texts[..1]).texts == texts[..1]
  expect outcome(texts).texts == texts
    or outcome(texts).texts == ["{lead}{year}-{year + 1}{address}"]
}

test "years that are centuries apart still merge, and merge again" {
  once = outcome(["© 1851, 1850 Acme", "© 2015 Acme"]).texts
  expect once == ["© 1850-1851, 2015 Acme"]
  expect outcome(once + ["© 1852 Acme"]).texts == ["© 1850-1852, 2015 Acme"]
}
