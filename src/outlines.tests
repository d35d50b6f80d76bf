test "a paragraph with a year list is a credit, even if the list can't be read" {
  text = each("(c) 2016 Acme", "(c) 2015-present Acme", "Use freely.\nParts are © 2016 Acme.")
  expect is_credit(Paragraph.parse(text))
}

test "a paragraph that begins with © or Copyright is a credit" {
  opening = each("", " ", "\t \t") + each("©", "Copyright", "COPYRIGHT", "copyRight")
  expect is_credit(Paragraph.parse(opening + each("", " Acme", "s remain with their holders.")))
}

test "any other paragraph is terms" {
  text = each(
    "(c) Acme",
    "Ⓒ Acme",
    "* Copyright Acme",
    "\u{a0}Copyright Acme",
    "MIT License\nCopyright Acme",
    "Version 2.0, January 2004",
    "Copyrigh",
  )

  expect not is_credit(Paragraph.parse(text))
}

test "consecutive credits are a block, at the place that the terms before it give" {
  texts = ["© Ann", "© 2015 Bob", "One.", "Two.", "© Cy", "One."]
  outline = Outline.of("a", texts.map(text => Paragraph.parse(text)))
  expect outline.terms.map(paragraph => paragraph.text()) == ["One.", "Two.", "One."]
  expect outline.blocks.map(block => block.map(credit => credit.text()).join(" + "))
    == ["© Ann + © 2015 Bob", "", "© Cy", ""]
}
