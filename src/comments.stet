// Puts a notice in a comment, for the top of a script.

part proofs/comments

spec fn has_end_mark_at(text: [u8], at: Int) -> Bool {
  0 <= at < text.size - 1 and text[at] == '*' and text[at + 1] == '/'
}

// Nothing ends the comment before its last line.
spec fn is_block_comment(comment: [u8]) -> Bool {
  comment.size >= 8
    and comment.starts_with("/*!\n")
    and comment.ends_with("\n*/\n")
    and every at in 0..comment.size - 3 { not has_end_mark_at(comment, at) }
}

// A script's line ends at any of these too.
spec fn has_other_line_end(text: [u8]) -> Bool {
  text.has('\r') or text.contains("\u{2028}") or text.contains("\u{2029}")
}

spec fn is_line_comments(comment: [u8]) -> Bool {
  comment.ends_with("\n") and every line in comment[..comment.size - 1].parts('\n') {
    (line == "//!" or (line.starts_with("//! ") and line.size > 4)) and not has_other_line_end(line)
  }
}

spec fn without_marks(comment: [u8]) -> [u8] {
  if is_block_comment(comment) { return comment[4..comment.size - 3] }
  lines = comment[..max(comment.size - 1, 0)].parts('\n')
  lines.map(line => line[min(4, line.size)..]).join("\n") + "\n"
}

// The text has something that would end each kind of comment.
pub data NoCommentFits {}

NoCommentFits is Shown {
  fn text(self) -> Text {
    "the notice can't be a comment: its */ would end a block comment, "
      + "and its CR, U+2028 or U+2029 would end a line comment"
  }
}

// Returns a notice's text, in either layout, as a comment that minifiers keep. That's one block
// comment, or line comments if the text has a `*/`. An empty text stays empty.
export fn as_comment(text: Str) -> Text fails NoCommentFits {
  claim fails == (text.contains("*/") and has_other_line_end(text))
  claim if succeeds { result.is_empty() == text.is_empty() }

  // It's all comment.
  claim if succeeds and not text.is_empty() {
    if text.contains("*/") { is_line_comments(result) } else { is_block_comment(result) }
  }

  // Taking off its marks gives the text back, with a line break at its end if it had none.
  claim if succeeds and not text.is_empty() {
    without_marks(result) == if text.ends_with("\n") { text.bytes } else { text.bytes + "\n" }
  }

  // No text can make the call crash or hang.
  claim never panics
  claim terminates

  if text.is_empty() { return "" }

  body = text.trim_suffix("\n")
  if not text.contains("*/") { return block_comment(body) }
  if text.has('\r') or text.contains("\u{2028}") or text.contains("\u{2029}") {
    fail NoCommentFits {}
  }

  line_comments(body)
}

fn block_comment(body: Str) -> Text {
  claim if not body.contains("*/") {
    is_block_comment(result) and without_marks(result) == body.bytes + "\n"
  }

  prove every at in 0..body.size {
    if has_end_mark_at(body, at) { appears_at(body, "*/", at) }
  }

  "/*!\n{body}\n*/\n"
}

fn line_comments(body: Str) -> Text {
  claim if not has_other_line_end(body) { is_line_comments(result) }
  claim without_marks(result) == body.bytes + "\n"

  lines = body.split('\n').list()
  marked = lines.map(line => line_comment(line))
  proof parts_rejoin(body, lines, "\n")
  proof lines_have_no_more(body)
  prove every line in marked { not line.has('\n') }
  prove marked.join("\n").bytes.parts('\n') == marked
  prove marked.map(line => line.bytes[min(4, line.size)..]) == lines
  marked.join("\n") + "\n"
}

fn line_comment(line: Str) -> Text {
  claim result == "//!" or (result.starts_with("//! ") and result.size > 4)
  claim result.bytes[min(4, result.size)..] == line
  claim if not line.has('\n') { not result.has('\n') }
  claim if not has_other_line_end(line) { not has_other_line_end(result) }

  if line.is_empty() { "//!" } else { "//! {line}" }
}
