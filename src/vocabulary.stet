// Recognizes the years, marks, dashes and words that show where a year list begins and ends.

import ./list_rules { begins_year, ends_in_mark, is_marked }

pub const digits = ascii_set("0123456789")
pub const letters = ascii_set_where(byte => byte.is_letter())

// ## Years

pub fn has_year(number: [u8]) -> Bool {
  claim result == begins_year(number, 0)

  number.size >= 4 and number[..4].all(byte => byte.is_digit())
}

pub fn has_just_year(word: [u8]) -> Bool { has_year(word) and word.skip(0, digits) == 4 }

pub fn has_recent_year(number: [u8]) -> Bool {
  has_year(number) and (number.starts_with("19") or number.starts_with("20"))
}

// ## Marks

const marks: List<Text> = ["copyright", "copyrighted", "copyrighttext", "copr.", "©", "Ⓒ", "&copy;"]
pub const after_mark = ascii_set(" \t\n:,<[(")

// Tests for a list that comes straight after its mark, as in "Copyright (c) 2015".
pub fn follows_mark(before: [u8]) -> Bool {
  claim result == is_marked(before)

  lead = before.trim_end_chars(after_mark)
  if not lead.ends_with_no_case_ascii("(c)") { return ends_with_mark(lead) }

  // On its own, "(c)" may only be a clause's label, as in "(c) 1000 copies".
  ends_with_mark(lead[..lead.size - 3].trim_end())
}

fn ends_with_mark(text: [u8]) -> Bool {
  claim result == ends_in_mark(text)

  marks.any(mark => text.ends_with_no_case_ascii(mark))
}

// ## Dashes

pub const dashes: List<Text> = ["-", "‐", "‑", "‒", "–", "—", "―", "−", "~", "〜", "～"]
pub const dash_entities: List<Text> = ["&ndash;", "&mdash;"]

pub fn has_dash(gap: [u8]) -> Bool { dashes.any(dash => gap.contains(dash)) }

pub fn ends_with_dash(text: [u8]) -> Bool {
  dashes.any(dash => text.ends_with(dash)) or dash_entities.any(entity => text.ends_with(entity))
}

// ## Words

// These can't be read as years, but they change what the years before them mean.
const period_words: List<Text> = [
  "to", "through", "thru", "till", "until", "present", "now", "today", "date", "current", "later",
  "onward", "onwards", "ongoing", "beyond", "following", "forward", "ff", "year", "yyyy",
]

pub fn is_period_word(word: [u8]) -> Bool {
  period_words.any(period_word => word.equals_no_case_ascii(period_word))
}
