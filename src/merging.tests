// Merges paragraphs from the components a, b, c and so on.
fn merged(texts: [Str]) -> List<Text> {
  sources = List.filled_by(texts.size, at => {
    Source { component: "abcdef"[at..at + 1], paragraph: Paragraph.parse(texts[at]) }
  })

  merge_paragraphs(sources).map(each => "{each.components.join("")}: {each.paragraph.text()}")
}

test "paragraphs that differ only in their years become one" {
  expect merged(["© 2015-2017 Acme", "MIT", "© 2016, 2018 Acme", "© 2020 Acme", "MIT"])
    == ["acd: © 2015-2018, 2020 Acme", "be: MIT"]
}

test "each holder keeps their own years" {
  expect merged(["© 2015 Ann\n© 2001 Bob", "© 2016 Ann\n© 2003 Bob"])
    == ["ab: © 2015-2016 Ann\n© 2001, 2003 Bob"]
}

test "a paragraph on its own has its years sorted too" {
  expect merged(["© 2020, 2016,2015 Acme"]) == ["a: © 2015-2016, 2020 Acme"]
}

test "any other difference keeps paragraphs apart" {
  other = each("© 2016 ACME, v2015", "© 2016  Acme, v2015", "© 2016 Acme, v2016", "©  Acme, v2015")
  expect merged(["© 2015 Acme, v2015", other]) == ["a: © 2015 Acme, v2015", "b: {other}"]
}

test "an unreadable list is kept as it is, and merges only with the same list" {
  expect merged([
    "© 2015-present Acme",
    "© 2016 Acme",
    "© 2016-present Acme",
    "© 2015-present Acme",
  ]) == ["ad: © 2015-present Acme", "b: © 2016 Acme", "c: © 2016-present Acme"]
}

test "one unreadable list keeps its whole paragraph separate" {
  expect merged(["© 2018-2015 Ann\n© 2002, 2001 Bob", "© 2018-2015 Ann\n© 2003 Bob"])
    == ["a: © 2018-2015 Ann\n© 2001-2002 Bob", "b: © 2018-2015 Ann\n© 2003 Bob"]
}

test "beside an unreadable list, the same years in another spelling make a copy" {
  expect merged(["© 2015-now Ann\n© 2002, 2001 Bob", "© 2015-now Ann\n© 2001-2002 Bob"])
    == ["ab: © 2015-now Ann\n© 2001-2002 Bob"]
}

test "an unreadable list in another spelling doesn't make a copy" {
  expect merged(["Copyright 2015-present Acme", "Copyright 2015 - present Acme"])
    == ["a: Copyright 2015-present Acme", "b: Copyright 2015 - present Acme"]
}
