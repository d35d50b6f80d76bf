part of comments

proof fn lines_have_no_more(text: [u8]) {
  decreases text.size
  claim if not has_other_line_end(text) {
    every line in text.parts('\n') { not has_other_line_end(line) }
  }

  end = text.find_or_end('\n')
  if end < text.size { lines_have_no_more(text[end + 1..]) }
}
