test as_comment {
  ""             => ""
  "MIT\n"        => "/*!\nMIT\n*/\n"
  "MIT"          => "/*!\nMIT\n*/\n"
  "*"            => "/*!\n*\n*/\n"
  "/* a */\n"    => "//! /* a */\n"
  "**/*//\n"     => "//! **/*//\n"
  "*/"           => "//! */\n"
  "\n*/\n \n\n"  => "//!\n//! */\n//!  \n//!\n"
  "\u{feff}*/\n" => "//! \u{feff}*/\n"
}

test "what only looks like the end of a comment is left as it is" {
  text = each("* /", `*\/`, "*\n/", "*\u{feff}/", "/*", "//", "</script>", "\u{2028}", "\u{0}")
  expect as_comment("{text}\n") == "/*!\n{text}\n*/\n"
}
