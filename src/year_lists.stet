// Writes and reads lists of years, such as "2015-2018, 2020".

import ./years { Year, YearRange }

part proofs/year_lists

pub spec fn range_text(range: YearRange) -> [u8] {
  if range.first == range.last {
    decimal(range.first)
  } else {
    decimal(range.first) + "-" + decimal(range.last)
  }
}

pub spec fn list_text(ranges: [YearRange]) -> [u8] {
  last = ranges.last() else return []
  if ranges.size == 1 { return range_text(last) }
  list_text(ranges[..ranges.size - 1]) + ", " + range_text(last)
}

// Writes ranges in the order given, as in "2015-2018, 2020". `merge_years` puts them in order.
export fn format_years(ranges: [YearRange]) -> Text {
  claim result == list_text(ranges)

  var text = ""
  for at, range in ranges {
    if at > 0 { text.add(", ") }
    text.add_int(range.first)
    if range.last != range.first { text.add("-{range.last}") }
  }

  text
}

// An item is one year, or two with a dash between them. The dash is on the first year's line, since
// one that begins a line may be a bullet or a comment.
pub spec fn spells(item: [u8], range: YearRange) -> Bool {
  if item.size <= 4 {
    return item == decimal(range.first) and range.last == range.first
  }

  item.size > 8
    and item[..4] == decimal(range.first)
    and is_dash_spelling(item[4..item.size - 4].trim())
    and not ends_line(item[4..])
    and item[item.size - 4..] == decimal(range.last)
}

spec fn ends_line(rest: [u8]) -> Bool {
  any end in 0..rest.size {
    rest[end] is '\n' | '\r' | 0x0c and every at in 0..end { rest[at] is ' ' | '\t' }
  }
}

spec fn is_dash_spelling(text: [u8]) -> Bool {
  text == "-" or text == "--" or text == "–" or text == "—"
}

// A list has one item for each range, with commas between them.
pub spec fn spells_list(text: [u8], ranges: [YearRange]) -> Bool {
  if text.size == 0 { return ranges.size == 0 }
  items = text.parts(',')
  ranges.size == items.size and every i in 0..items.size { spells(items[i].trim(), ranges[i]) }
}

// Reads a list such as "2020, 2015-2018", and returns its ranges as they're written. Returns none
// if any part of it isn't a year of four digits, or a range of them that runs forward.
export fn read_years(text: Str) -> List<YearRange>? {
  claim if result is some(ranges) { spells_list(text, ranges) }
  claim every ranges: List<YearRange> {
    if spells_list(text, ranges) { result == ranges }
  }

  var ranges = List<YearRange>()
  if text.is_empty() { return ranges }

  items = text.bytes.split(',').list()
  for at, item in items {
    invariant ranges.size == at
    invariant every i in 0..at { spells(items[i].trim(), ranges[i]) }

    ranges.push(try read_range(item.trim()))
  }

  ranges
}

const line_spaces = ascii_set(" \t")

fn read_range(item: [u8]) -> YearRange? {
  claim if result is some(range) { spells(item, range) }
  claim every range: YearRange {
    if spells(item, range) { result == range }
  }

  if item.size <= 4 {
    year = try read_year(item)
    return YearRange { first: year, last: year }
  }

  if item.size <= 8 or not is_dash(item[4..item.size - 4].trim()) { return none }
  if item[item.skip(4, line_spaces)].is_space() { return none }
  first = try read_year(item[..4])
  last = try read_year(item[item.size - 4..])
  if first <= last { YearRange { first, last } } else { none }
}

fn is_dash(text: [u8]) -> Bool { text == "-" or text == "--" or text == "–" or text == "—" }

fn read_year(digits: [u8]) -> Year? {
  claim if result is some(year) { digits == decimal(year) }
  claim every year: Year {
    if digits == decimal(year) { result == year }
  }

  if digits.size != 4 or digits[0] == '0' { return none }
  Year.of(try digits.parse_digits(10))
}

// Reading a formatted list back gives the same ranges.
pub proof fn formatted_years_read_back(ranges: [YearRange]) {
  claim read_years(format_years(ranges)) == ranges

  list_text_spells(ranges)
}

// A digit, a comma, ASCII whitespace, or a byte of "-", "–" or "—".
pub spec fn is_list_byte(byte: u8) -> Bool {
  byte.is_digit() or byte.is_space() or byte is ',' | '-' | 0xe2 | 0x80 | 0x93 | 0x94
}

// Only a readable list is ever rewritten, so no word of a notice can be lost that way.
pub proof fn a_readable_list_has_no_words(text: [u8], ranges: [YearRange]) {
  require spells_list(text, ranges)
  claim every byte in text { is_list_byte(byte) }

  if text.size > 0 { items_have_every_byte(text) }
}
