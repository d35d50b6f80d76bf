// The notice as a comment, from the fragments to the top of a script.

import /notice_merger { merge, merge_by_license }
import /src/comments { NoCommentFits, as_comment }
import ./helpers { fragment }

test "the comment holds the notice by paragraph" {
  notice = merge([
    fragment("a", "Copyright 2015 Ann\n\nUse freely."),
    fragment("b", "Copyright 2016 Ann\n\nUse freely."),
  ])

  expect as_comment(notice.text) == """
    /*!
    Components: a, b
    Copyright 2015-2016 Ann

    Components: a, b
    Use freely.
    */

    """
}

test "the comment holds the notice by license" {
  notice = merge_by_license([
    fragment("a", "Copyright 2015 Ann\n\nUse freely."),
    fragment("b", "Keep this notice."),
  ])

  expect as_comment(notice.text) == """
    /*!
    === Components: a

    Copyright 2015 Ann

    Use freely.


    === Components: b

    Keep this notice.
    */

    """
}

test "an empty notice has no marks" {
  fragments = [fragment("a", each("", " \n"))]
  expect as_comment(merge(fragments).text) == ""
  expect as_comment(merge_by_license(fragments).text) == ""
}

test "neither a fragment nor a name can end the comment, and the notice keeps both as they are" {
  notice = merge([fragment("a*/b", "/* MIT */ alert(1)")])
  expect as_comment(notice.text) == "//! Components: a*/b\n//! /* MIT */ alert(1)\n"
  expect notice.text == "Components: a*/b\n/* MIT */ alert(1)\n"
}

test "a notice with no end mark is a block comment, whatever else it holds" {
  fragments = [fragment("a", each(`a*\/b`, "y\u{2028}z", "y\rz"))]
  text = if each(false, true) { merge_by_license(fragments).text } else { merge(fragments).text }
  expect text.contains(fragments[0].text)
  expect as_comment(text) == "/*!\n{text}*/\n"
}

table Piece  | spelling: Str {
  star       | "*"
  slash      | "/"
  end_mark   | "*/"
  backslash  | `\`
  line_feed  | "\n"
  carriage   | "\r"
  order_mark | "\u{feff}"
  quote      | `"`
  separator  | "\u{2028}"
  line_mark  | "//! "
  space      | " "
  credit     | "© 2015"
}

fn spelled(pieces: [Piece]) -> Text { pieces.map(piece => piece.spelling).join("") }

// Reads the comment at the top of a script as an engine would. Returns its text, without its marks,
// and the code that's left.
fn read_comment(script: Str) -> (Text, Text) {
  if script.strip_prefix("/*!\n") is some(rest) {
    (text, code) = rest.cut_text("*/")
    return (text, (code else "").trim_prefix("\n"))
  }

  var text = "", code = script
  while code.strip_prefix("//!") is some(rest) {
    ends = ["\n", "\r", "\u{2028}", "\u{2029}"].filter_map(end => rest.find_bytes(end))
    line = rest[..ends.min() else rest.size]
    text.add("{line.trim_prefix(" ")}\n")
    code = rest[line.size..].trim_prefix("\n")
  }

  (text, code)
}

test "a script comes straight after the comment, and the comment has the notice byte for byte" (
  drawn: List<(List<Piece>, List<Piece>)>,
) {
  fragments =
    drawn.map(((name, text)) => fragment(spelled(name), spelled(text))) + [fragment("z", "MIT")]
  text = if each(false, true) { merge_by_license(fragments).text } else { merge(fragments).text }
  if text.contains("*/") and (text.has('\r') or text.contains("\u{2028}")) {
    expect as_comment(text) fails NoCommentFits {}
  } else {
    expect read_comment(as_comment(text) + "run() /* once */") == (text, "run() /* once */")
  }
}
