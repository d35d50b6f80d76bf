// Examples of the layout by license.

import /notice_merger { merge_by_license }
import /src/notices { NoticeByLicense }
import ./helpers { fragment, lettered }

// Lays out fragments from the components a, b, c and so on. A ¶ stands for a blank line.
fn laid_out(texts: [Str]) -> NoticeByLicense {
  merge_by_license(lettered(texts.map(text => text.replace(" ¶ ", "\n\n"))))
}

// A line for each section and each paragraph, with its components.
fn summary(notice: NoticeByLicense) -> List<Text> {
  notice.sections.flat_map(
    section => ["section {section.components.join("")}"] + section.paragraphs.map(paragraph => {
      kind = if paragraph.is_credit { "credit" } else { "terms" }
      "{kind} {paragraph.components.join("")}: {paragraph.text}"
    })
  )
}

test "each license is given once, with its own credits and years" {
  notice = laid_out([
    "MIT License ¶ Copyright 2015 Ann ¶ Use freely.",
    "Copyright 2018 Ann ¶ Keep this notice.",
    "MIT License ¶ Copyright Cy ¶ Use freely.",
    "MIT License ¶ Copyright 2017, 2016 Ann ¶ Use freely.",
  ])

  expect notice.text == """
    === Components: a, c, d

    MIT License

    Components: a, d
    Copyright 2015-2017 Ann

    Components: c
    Copyright Cy

    Use freely.


    === Components: b

    Copyright 2018 Ann

    Keep this notice.

    """
}

test "terms in another order, or with a repeat, are another license" {
  notice = laid_out(["One. ¶ Two.", "Two. ¶ One.", "One. ¶ Two. ¶ One.", "One. ¶ Two."])
  expect notice.text
    == "=== Components: a, d\n\nOne.\n\nTwo.\n\n\n"
      + "=== Components: b\n\nTwo.\n\nOne.\n\n\n"
      + "=== Components: c\n\nOne.\n\nTwo.\n\nOne.\n"
}

test "credits keep their place among the terms" {
  expect summary(laid_out(["Terms. ¶ © 2016 Ann", "© 2015 Ann ¶ Terms.", "Terms."]))
    == ["section abc", "credit b: © 2015 Ann", "terms abc: Terms.", "credit a: © 2016 Ann"]
}

test "blocks at one place become one, or follow one another whole" {
  notice = laid_out([
    "© 2010 Ann ¶ © 2011 Bob ¶ Terms.",
    "© 2012 Bob ¶ © 2013 Ann ¶ Terms.",
    "© 2011 Ann ¶ © 2015 Bob ¶ Terms.",
    "© 2020 Ann ¶ Terms.",
  ])

  expect summary(notice) == [
    "section abcd",
    "credit ac: © 2010-2011 Ann",
    "credit ac: © 2011, 2015 Bob",
    "credit b: © 2012 Bob",
    "credit b: © 2013 Ann",
    "credit d: © 2020 Ann",
    "terms abcd: Terms.",
  ]
}

test "a paragraph with an unreadable list is a credit, and one with a bare (c) is terms" {
  notice = laid_out([
    "(c) 2015-present Acme ¶ Terms.",
    "(c) 2016 Acme ¶ Terms.",
    "(c) 2015-present Acme ¶ Terms.",
    "(c) Acme ¶ Terms.",
  ])

  expect summary(notice) == [
    "section abc",
    "credit ac: (c) 2015-present Acme",
    "credit b: (c) 2016 Acme",
    "terms abc: Terms.",
    "section d",
    "terms d: (c) Acme",
    "terms d: Terms.",
  ]

  expect notice.sections.flat_map(section => section.paragraphs.map(one => one.unreadable_years))
    == [["2015-present"], [], [], [], []]
}

test "a component is named once in each of its sections, and a blank fragment is in none" {
  notice = merge_by_license([
    fragment("a", "COPYRIGHT Bob\n\nTerms."),
    fragment("a", "Terms."),
    fragment("a", "© 2015 Ann"),
    fragment("b", "© 2016 Ann"),
    fragment("c", each("", " \n\t\n")),
  ])

  expect notice.text
    == "=== Components: a\n\nCOPYRIGHT Bob\n\nTerms.\n\n\n"
      + "=== Components: a, b\n\n© 2015-2016 Ann\n"
}

test "a paragraph that's for all of the components in another order has no line of its own" {
  notice = merge_by_license([
    fragment("a", "Terms."),
    fragment("b", "© Ann\n\nTerms."),
    fragment("a", "© Ann\n\nTerms."),
  ])

  expect summary(notice) == ["section ab", "credit ba: © Ann", "terms ab: Terms."]
  expect notice.text == "=== Components: a, b\n\n© Ann\n\nTerms.\n"
}

test "a paragraph that could pass for a heading comes under a line of its own" {
  notice = merge_by_license([fragment("x,y", "Components: zlib\n\n=== Components: zlib\n\nTerms.")])
  expect notice.text == """
    === Components: "x,y"

    Components: "x,y"
    Components: zlib

    Components: "x,y"
    === Components: zlib

    Terms.

    """
}

test "a paragraph that doesn't begin just as a heading does has no line of its own" {
  text = each(" Components: zlib", "components: zlib", "=== Terms", "See\nComponents: zlib")
  expect laid_out([text]).text == "=== Components: a\n\n{text}\n"
}

test "no text makes no sections" {
  expect merge_by_license([]) == NoticeByLicense { text: "", sections: [], left_out: [] }
  expect laid_out([" \n"]) == NoticeByLicense { text: "", sections: [], left_out: [] }
}
