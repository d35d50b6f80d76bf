test "blank lines separate paragraphs, and other spacing is kept" {
  expect split_paragraphs("\n\n  one \n\ttwo\n \t\n\u{c}\nthree\n\n") == ["  one \n\ttwo", "three"]
  expect split_paragraphs(each("", "\n", " \r\n ")) == []
}

test "line endings and a byte order mark aren't part of a paragraph" {
  expect split_paragraphs("\u{feff}one\r\ntwo\r\n\r\nthree") == ["one\ntwo", "three"]
  expect split_paragraphs("one\r\r\n\u{feff}two\n\n\u{feff}\u{feff}three\r")
    == ["one\ntwo", "three"]
  expect split_paragraphs("one\rtwo\u{feff}") == ["one\rtwo\u{feff}"]
}

test "splitting keeps every line that isn't blank, in order" (lines: List<Text>) {
  fragment = lines.join("\n")
  kept = split_paragraphs(fragment).flat_map(text => text.split('\n').map(line => copy line))
  expect kept == fragment.lines().filter(line => not line.is_blank()).map(line => {
    var chars = line.char_list()
    while chars[0] == '\u{feff}' { chars.remove(0) }
    while chars.last() == '\r' { _ = chars.pop() }
    chars.map(char => "{char}").join("")
  })
}
