// Recognizes the years, marks, dashes and words that show where a year list begins and ends.

import ./list_rules { begins_year, ends_in_mark, is_marked }

pub const digits = ascii_set("0123456789")
pub const letters = ascii_set_where(byte => byte.is_letter())

// ## Years

// A longer number, such as 20015, may be a mistyped year. So it can be in a list, which is then
// unreadable.
pub fn starts_with_four_or_more_digits(text: [u8]) -> Bool {
  claim result == begins_year(text, 0)

  text.size >= 4 and text[..4].all(byte => byte.is_digit())
}

pub fn starts_with_exactly_four_digits(text: [u8]) -> Bool {
  starts_with_four_or_more_digits(text) and text.skip(0, digits) == 4
}

pub fn starts_with_recent_year(text: [u8]) -> Bool {
  starts_with_four_or_more_digits(text) and (text.starts_with("19") or text.starts_with("20"))
}

// ## Marks

const marks: List<Text> = ["copyright", "copyrighted", "copyrighttext", "copr.", "©", "Ⓒ", "&copy;"]
pub const after_mark = ascii_set(" \t\n:,<[(")

// Tests for a list that comes straight after its mark, as in "Copyright (c) 2015".
pub fn follows_mark(before: [u8]) -> Bool {
  claim result == is_marked(before)

  lead = before.trim_end_chars(after_mark)
  if not lead.ends_with_no_case_ascii("(c)") { return ends_with_mark(lead) }

  // On its own, "(c)" may only be a clause's label, as in "(c) 1000 copies".
  ends_with_mark(lead[..lead.size - 3].trim_end())
}

fn ends_with_mark(text: [u8]) -> Bool {
  claim result == ends_in_mark(text)

  marks.any(mark => text.ends_with_no_case_ascii(mark))
}

// ## Dashes
//
// A dash is written as a character, or as an entity of HTML. Not every rule counts the entities.

const dash_characters: List<Text> = ["-", "‐", "‑", "‒", "–", "—", "―", "−", "~", "〜", "～"]
const dash_entities: List<Text> = ["&ndash;", "&mdash;"]

pub fn has_dash_character(text: [u8]) -> Bool { dash_characters.any(dash => text.contains(dash)) }

pub fn starts_with_dash_character(text: [u8]) -> Bool {
  dash_characters.any(dash => text.starts_with(dash))
}

pub fn has_dash_or_entity(text: [u8]) -> Bool {
  has_dash_character(text) or dash_entities.any(entity => text.contains(entity))
}

pub fn ends_with_dash_or_entity(text: [u8]) -> Bool {
  dash_characters.any(dash => text.ends_with(dash))
    or dash_entities.any(entity => text.ends_with(entity))
}

pub fn leading_entity_size(text: [u8]) -> Int? {
  dash_entities.first_where(entity => text.starts_with(entity))?.size
}

// ## Words

// These can't be read as years, but they change what the years before them mean.
const time_words: List<Text> = [
  "to", "through", "thru", "till", "until", "present", "now", "today", "date", "current", "later",
  "onward", "onwards", "ongoing", "beyond", "following", "forward", "ff", "year", "yyyy",
]

pub fn is_time_word(word: [u8]) -> Bool {
  time_words.any(time_word => word.equals_no_case_ascii(time_word))
}
