// Splits a fragment into paragraphs.

part proofs/splitting

// The fragment's lines, without their endings or byte order marks.
pub spec fn lines_of(fragment: Str) -> [[u8]] {
  fragment.lines().map(line => after_order_marks(line.bytes.trim_end_chars("\r")))
}

spec fn after_order_marks(line: [u8]) -> [u8] {
  decreases line.size
  claim if not line.has('\n') { not result.has('\n') }

  if line.starts_with("\u{feff}") { after_order_marks(line[3..]) } else { line }
}

spec fn is_blank_line(line: [u8]) -> Bool {
  every char in utf8_chars(line) { is_blank_char(char) }
}

// A paragraph is a block of lines between blank ones, joined by LF.
pub spec fn paragraphs_of(fragment: Str) -> [[u8]] { joined_blocks(lines_of(fragment)) }

spec fn joined_blocks(lines: [[u8]]) -> [[u8]] {
  decreases lines.size

  end = lines.find_where(line => is_blank_line(line)) else lines.size
  later = if end < lines.size { joined_blocks(lines[end + 1..]) } else { [] }
  if end == 0 { later } else { [lines[..end].join("\n")] + later }
}

pub fn split_paragraphs(fragment: Str) -> List<Text> {
  claim result == paragraphs_of(fragment)

  lines = fragment.lines().map(line => without_file_marks(line))
  proof blocks_by_splitting(lines)
  lines
    .split_where(line => line.is_blank())
    .filter(block => not block.is_empty())
    .map(block => block.join("\n"))
}

// No line that has text is lost, changed, repeated or moved.
pub proof fn paragraphs_keep_every_line(fragment: Str) {
  claim paragraphs_of(fragment).flat_map(text => text.parts('\n'))
    == lines_of(fragment).filter(line => not is_blank_line(line))

  blocks_keep_every_line(lines_of(fragment))
}

// A file that was joined from others has a byte order mark where each began, and one that was
// converted twice ends its lines with CR CR LF.
fn without_file_marks(line: Str) -> Str {
  claim result == after_order_marks(line.bytes.trim_end_chars("\r"))

  var rest = line.trim_end_chars("\r")
  while rest.strip_prefix("\u{feff}") is some(shorter) {
    invariant after_order_marks(rest) == after_order_marks(line.bytes.trim_end_chars("\r"))
    decreases rest.size

    rest = shorter
  }

  rest
}
