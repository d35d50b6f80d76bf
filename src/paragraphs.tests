test "a paragraph's lists are set apart from its wording" {
  text = "© 2015,2017 Åsa\nCopyright 2015-present"
  paragraph = Paragraph.parse(text)
  expect paragraph.wording == ["© ", " Åsa\nCopyright ", ""]
  expect paragraph.lists.map(list => list.written) == ["2015,2017", "2015-present"]
  expect paragraph.lists.map(list => list.ranges?.size) == [2, none]
  expect paragraph.text() == text
}

test "any text around a list is put back as it was" (before: Text, after: Text) {
  text = "{before} Copyright 2015{after}"
  expect Paragraph.parse(text).text() == text
}

test "a list of over a century is read only if it's in order and plainly spelled" {
  plain = each("2015, 1915", "1915 - 2015", "1914-2015", "1850, 1851, 2015")
  expect YearList.read(plain).ranges is not none
  expect YearList.read(each("2015, 1914", "1914 - 2015", "1914,\n2015")).ranges is none
}
