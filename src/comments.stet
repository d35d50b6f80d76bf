// Puts a notice in a comment, for the top of a script.

// Returns a notice's text, in either layout, as a comment that minifiers keep. Each `*/` in it is
// spelled `*\/`, or it would end the comment. An empty text stays empty.
export fn as_comment(text: Str) -> Text {
  if text.is_empty() { return "" }

  line_break = if text.ends_with("\n") { "" } else { "\n" }
  "/*!\n{text.replace("*/", `*\/`)}{line_break}*/\n"
}
