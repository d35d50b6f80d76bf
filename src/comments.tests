test as_comment {
  ""             => ""
  "MIT\n"        => "/*!\nMIT\n*/\n"
  "MIT"          => "/*!\nMIT\n*/\n"
  "*"            => "/*!\n*\n*/\n"
  "/* a */\n"    => "//! /* a */\n"
  "**/*//\n"     => "//! **/*//\n"
  "*/"           => "//! */\n"
  "\n*/\n \n\n"  => "//!\n//! */\n//!  \n//!\n"
  "\u{feff}*/\n" => "//! \u{feff}*/\n"
}

test "what only looks like the end of a comment is left as it is" {
  text = each("* /", `*\/`, "*\n/", "*\u{feff}/", "/*", "//", "</script>", "\u{2028}", "\u{0}")
  expect as_comment("{text}\n") == "/*!\n{text}\n*/\n"
}

test "a text that would end both kinds of comment is refused" {
  line_end = each("\r", "\r\n", "\u{2028}", "\u{2029}")
  expect as_comment(each("x */ y{line_end}z\n", "{line_end}\n\n*/")) fails NoCommentFits {}
}
