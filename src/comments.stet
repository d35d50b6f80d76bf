// Puts a notice in a comment, for the top of a script.

spec fn has_end_mark_at(text: [u8], at: Int) -> Bool {
  0 <= at < text.size - 1 and text[at] == '*' and text[at + 1] == '/'
}

// Nothing ends the comment before its last line.
spec fn is_block_comment(comment: [u8]) -> Bool {
  comment.size >= 8
    and comment.starts_with("/*!\n")
    and comment.ends_with("\n*/\n")
    and every at in 0..comment.size - 3 { not has_end_mark_at(comment, at) }
}

// A script's line ends at any of these too.
spec fn has_other_line_end(text: [u8]) -> Bool {
  text.has('\r') or text.contains("\u{2028}") or text.contains("\u{2029}")
}

spec fn is_line_comments(comment: [u8]) -> Bool {
  comment.ends_with("\n") and every line in comment[..comment.size - 1].parts('\n') {
    (line == "//!" or (line.starts_with("//! ") and line.size > 4)) and not has_other_line_end(line)
  }
}

spec fn without_marks(comment: [u8]) -> [u8] {
  if is_block_comment(comment) { return comment[4..comment.size - 3] }
  lines = comment[..max(comment.size - 1, 0)].parts('\n')
  lines.map(line => line[min(4, line.size)..]).join("\n") + "\n"
}

// Returns a notice's text, in either layout, as a comment that minifiers keep. Each `*/` in it is
// spelled `*\/`, or it would end the comment. An empty text stays empty.
export fn as_comment(text: Str) -> Text {
  claim result.is_empty() == text.is_empty()

  // It's all one comment, which nothing ends before its last line.
  claim if not text.is_empty() {
    result.starts_with("/*!\n")
      and result.ends_with("\n*/\n")
      and every at in 0..result.size - 3 { not has_end_mark_at(result, at) }
  }

  // Taking off its marks gives the text back, with a line break at its end if it had none.
  claim if succeeds and not text.is_empty() {
    (is_block_comment(result) or is_line_comments(result))
      and without_marks(result) == if text.ends_with("\n") { text.bytes } else { text.bytes + "\n" }
  }

  // The whole text is in it, and only an end mark is respelled.
  spec closing = if text.ends_with("\n") { "*/\n" } else { "\n*/\n" }
  claim text.is_empty() or result == "/*!\n" + text.bytes.replace("*/", `*\/`) + closing
  claim text.is_empty() or text.contains("*/") or result == "/*!\n" + text + closing

  // No text can make the call crash or hang.
  claim never panics
  claim terminates

  if text.is_empty() { return "" }

  proof no_end_mark_is_left(text)
  line_break = if text.ends_with("\n") { "" } else { "\n" }
  "/*!\n{text.replace("*/", `*\/`)}{line_break}*/\n"
}

// Respelling one end mark never makes another, as taking one out of `**//` would.
proof fn no_end_mark_is_left(text: [u8]) {
  decreases text.size

  spec respelled = text.replace("*/", `*\/`)
  claim every at in 0..respelled.size { not has_end_mark_at(respelled, at) }
  claim respelled.last() == text.last()

  if text.find_bytes("*/") is some(at) { no_end_mark_is_left(text[at + 2..]) }
}
