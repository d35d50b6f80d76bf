part of list_rules

pub proof fn every_start_has_a_mark(text: [u8], start: Int) {
  require is_list_start(text, start)
  claim mentions_copyright(text)

  lead = text[..start].trim_end_chars(padding)
  mark_at(text, lead.size)
  if ends_in(lead, "(c)") or ends_in_mark(lead) { return }
  prove every at in 0..text.size {
    if is_opener(text, at) { mentions_copyright(text) }
  } by {
    an_opener_is_a_mark(text, at)
  }
}

proof fn an_opener_is_a_mark(text: [u8], at: Int) {
  require is_opener(text, at)
  claim mentions_copyright(text)

  size = if appears_at(text, "©", at) {
    2
  } else if appears_at(text, "(C)", at) {
    3
  } else if appears_at(text, "Portions Copyright", at) {
    18
  } else {
    9
  }

  prove ends_in(text[..at + size], "copyright")
    or ends_in(text[..at + size], "©")
    or ends_in(text[..at + size], "(c)")
}

proof fn mark_at(text: [u8], end: Int) {
  require 0 <= end <= text.size
  claim if ends_in_mark(text[..end]) or ends_in(text[..end], "(c)") { mentions_copyright(text) }
}

// A number or a readable list has no mark inside it, so the finder can pass over one.
pub proof fn no_mark_inside(text: [u8], start: Int, end: Int) {
  require 0 <= start < end <= text.size, text[start].is_digit()
  require every at in start..end { is_list_byte(text[at]) }
  claim every at in start + 1..=end { not is_marked(text[..at]) }
}
