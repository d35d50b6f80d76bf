part of comments

proof fn a_part_has_no_more(text: [u8], part: [u8], sought: [u8]) {
  require text.starts_with(part) or text.ends_with(part)
  claim if part.contains(sought) { text.contains(sought) }
}

proof fn lines_have_no_more(text: [u8]) {
  decreases text.size
  claim if not has_other_line_end(text) {
    every line in text.parts('\n') { not has_other_line_end(line) }
  }

  end = text.find_or_end('\n')
  a_part_has_no_more(text, text[..end], "\u{2028}")
  a_part_has_no_more(text, text[..end], "\u{2029}")
  if end < text.size {
    a_part_has_no_more(text, text[end + 1..], "\u{2028}")
    a_part_has_no_more(text, text[end + 1..], "\u{2029}")
    lines_have_no_more(text[end + 1..])
  }
}
