// Merges blocks from the components a, b, c and so on. A ¶ separates a block's credits.
fn merged_blocks(texts: [Str]) -> List<Text> {
  blocks = List.filled_by(texts.size, at => Block {
    component: "abcdef"[at..at + 1],
    credits: texts[at].split_text(" ¶ ").map(text => Paragraph.parse(text)),
  })

  merge_blocks(blocks).map(
    block => block
      .map(credit => "{credit.components.join("")}: {credit.paragraph.text()}")
      .join(" ¶ ")
  )
}

test "blocks become one if each pair of their paragraphs would merge" {
  expect merged_blocks(["© 2010 Ann ¶ © 2011 Bob", "© Cy", "© 2011 Ann ¶ © 2015 Bob"])
    == ["ac: © 2010-2011 Ann ¶ ac: © 2011, 2015 Bob", "b: © Cy"]
}

test "blocks that stay apart share no years" {
  other = each("© 2012 Ann", "© 2012 Bob ¶ © 2012 Ann", "© 2012 Ann ¶ © 2012-present Bob")
  expect merged_blocks(["© 2010 Ann ¶ © 2011 Bob", other])
    == ["a: © 2010 Ann ¶ a: © 2011 Bob", "b: " + other.replace("¶", "¶ b:")]
}

test "a holder who's in a block twice keeps two lists" {
  expect merged_blocks(["© 2010 Ann ¶ © 2015 Ann", "© 2011 Ann ¶ © 2015 Ann"])
    == ["ab: © 2010-2011 Ann ¶ ab: © 2015 Ann"]
}

test "an unreadable list doesn't stop the rest of its block from gaining years" {
  expect merged_blocks(["© 2015-now Ann ¶ © 2001 Bob", "© 2015-now Ann ¶ © 2002 Bob"])
    == ["ab: © 2015-now Ann ¶ ab: © 2001-2002 Bob"]
}

test "empty blocks become one empty block, and lend their components to no credit" {
  credit = Paragraph.parse("© 2010 Ann")
  blocks = merge_blocks([
    Block { component: "a", credits: [] },
    Block { component: "b", credits: [credit] },
    Block { component: "c", credits: [] },
  ])

  expect blocks.map(block => block.flat_map(merged => merged.components)) == [[], ["b"]]
}
