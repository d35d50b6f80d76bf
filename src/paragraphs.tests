test "a paragraph's lists are set apart from its wording" {
  text = "© 2015,2017 Åsa\nCopyright 2015-present"
  paragraph = Paragraph.parse(text)
  expect paragraph.wording == ["© ", " Åsa\nCopyright ", ""]
  expect paragraph.lists.map(list => list.written) == ["2015,2017", "2015-present"]
  expect paragraph.lists.map(list => list.ranges?.size) == [2, none]
  expect paragraph.text() == text
}

test "any text around a list is put back as it was" (before: Text, after: Text) {
  text = "{before} Copyright 2015{after}"
  expect Paragraph.parse(text).text() == text
}
