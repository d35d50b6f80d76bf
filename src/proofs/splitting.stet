part of splitting

proof fn blocks_by_splitting(lines: [Str]) {
  decreases lines.size
  claim joined_blocks(lines)
    == lines
      .split_where(line => line.is_blank())
      .filter(block => block.size > 0)
      .map(block => block.join("\n"))

  if lines.find_where(line => line.is_blank()) is some(end) {
    blocks_by_splitting(lines[end + 1..])
  }
}

proof fn blocks_keep_every_line(lines: [[u8]]) {
  require every line in lines { not line.has('\n') }
  decreases lines.size
  claim joined_blocks(lines).flat_map(text => text.parts('\n'))
    == lines.filter(line => not is_blank_line(line))

  end = lines.find_where(line => is_blank_line(line)) else lines.size
  prove lines[..end].filter(line => not is_blank_line(line)) == lines[..end]
  if end < lines.size {
    later = lines[end + 1..]
    blocks_keep_every_line(later)
  }
}
