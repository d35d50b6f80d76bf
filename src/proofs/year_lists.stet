part of year_lists

proof fn year_is_four_digits(year: Year) {
  claim decimal(year).size == 4 and decimal(year)[0] != '0'
  claim every digit in decimal(year) { '0' <= digit <= '9' }
  claim decimal(year).parse_digits(10) == year
}

proof fn range_text_spells(range: YearRange) {
  claim range_text(range).size > 0 and not range_text(range).has(',')
  claim range_text(range).trim() == range_text(range)
  claim (" " + range_text(range)).trim() == range_text(range)
  claim spells(range_text(range), range)

  year_is_four_digits(range.first)
  year_is_four_digits(range.last)
}

pub proof fn list_text_spells(ranges: [YearRange]) {
  claim spells_list(list_text(ranges), ranges)

  if ranges.last() is some(last) {
    earlier = ranges[..ranges.size - 1]
    range_text_spells(last)
    list_text_spells(earlier)
    parts_join(list_text(earlier), ',', " " + range_text(last))
  }
}

spec fn has_list_bytes(text: [u8]) -> Bool {
  every byte in text { is_list_byte(byte) }
}

proof fn trimming_drops_only_spaces(text: [u8]) {
  require has_list_bytes(text.trim())
  claim has_list_bytes(text)

  start = spaces_from(text, 0)
  end = spaces_back(text, start, text.size)
  prove every at in 0..start { text[at].is_space() }
  prove every at in end..text.size { text[at].is_space() }
  prove every at in start..end { text[at] == text.trim()[at - start] }
}

proof fn item_has_no_words(item: [u8], range: YearRange) {
  require spells(item.trim(), range)
  claim has_list_bytes(item)

  year_is_four_digits(range.first)
  year_is_four_digits(range.last)
  trimmed = item.trim()
  if trimmed.size > 8 {
    dash = trimmed[4..trimmed.size - 4]
    trimming_drops_only_spaces(dash)
    prove trimmed == decimal(range.first) + dash + decimal(range.last)
  }

  trimming_drops_only_spaces(item)
}

proof fn items_have_every_byte(text: [u8]) {
  require every item in text.parts(',') { has_list_bytes(item) }
  decreases text.size
  claim has_list_bytes(text)

  end = text.find_or_end(',')
  prove has_list_bytes(text[..end]) by { prove text.parts(',')[0] == text[..end] }
  if end < text.size {
    items_have_every_byte(text[end + 1..])
    prove text == text[..end] + "," + text[end + 1..]
  }
}
