part of year_lists

proof fn year_is_four_digits(year: Year) {
  claim decimal(year).size == 4 and decimal(year)[0] != '0'
  claim every digit in decimal(year) { '0' <= digit <= '9' }
  claim decimal(year).parse_digits(10) == year
}

proof fn range_text_spells(range: YearRange) {
  claim range_text(range).size > 0 and not range_text(range).has(',')
  claim range_text(range).trim() == range_text(range)
  claim (" " + range_text(range)).trim() == range_text(range)
  claim spells(range_text(range), range)

  year_is_four_digits(range.first)
  year_is_four_digits(range.last)
}

pub proof fn list_text_spells(ranges: [YearRange]) {
  claim spells_list(list_text(ranges), ranges)

  if ranges.last() is some(last) {
    earlier = ranges[..ranges.size - 1]
    range_text_spells(last)
    list_text_spells(earlier)
    parts_join(list_text(earlier), ',', " " + range_text(last))
  }
}

spec fn has_list_bytes(text: [u8]) -> Bool {
  every byte in text { is_list_byte(byte) }
}

proof fn items_have_every_byte(text: [u8]) {
  require every item in text.parts(',') { has_list_bytes(item) }
  decreases text.size
  claim has_list_bytes(text)

  end = text.find_or_end(',')
  if end < text.size { items_have_every_byte(text[end + 1..]) }
}
