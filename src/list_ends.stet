// Decides where a year list ends.
//
// A list grows by one token at a time, for as long as one of these rules takes in another:
//
// 1. The rule on items looks at the next token, as in "2015, 2017" or "2015 to present".
// 2. The rule on ranges looks a few words ahead, as in "2015 - March 3, 2020".
//
// A token keeps the signs that touch it, while a word is only a run of letters or digits. So
// "To-Do**" is one token and two words. The rule on ranges needs words to see past those signs.

import unicode
import ./list_rules { begins_year, is_word_end }
import ./vocabulary {
  ends_with_dash_or_entity, follows_mark, has_dash_character, has_dash_or_entity, is_time_word,
  leading_entity_size, letters, starts_with_dash_character, starts_with_exactly_four_digits,
  starts_with_four_or_more_digits,
}

pub fn list_end(text: [u8], start: Int) -> Int {
  proved require begins_year(text, start)
  claim start + 4 <= result <= text.size and is_word_end(text, result)
  claim not text[result - 1].is_space()

  follow_list(text, start, (_, _) => false)
}

// Returns the end of the list at `start`, unless `is_far_enough` stops it sooner. That's asked each
// time the items run out. It's given the rest of the text, and told whether the rule on ranges has
// already taken the list to another line.
pub fn follow_list(text: [u8], start: Int, is_far_enough: pure fn([u8], Bool) -> Bool) -> Int {
  proved require begins_year(text, start)
  claim start + 4 <= result <= text.size and is_word_end(text, result)
  claim not text[result - 1].is_space()

  var end = token_end(text, start), has_wrapped = false
  loop {
    decreases text.size - end

    if next_item_end(text, end) is some(item_end) {
      end = item_end
    } else {
      if is_far_enough(text[end..], has_wrapped) { return end }
      rest = rest_of_range(text, end) else return end
      if text[end..rest].has('\n') { has_wrapped = true }
      end = token_end(text, rest)
    }
  }
}

const token_stops = ascii_set(" \t\n\r\u{c},;:()<>[]\"'")

// A token keeps what's attached to it, as in "2015-" or "2015+", apart from a full stop.
fn token_end(text: [u8], start: Int) -> Int {
  proved require 0 <= start <= text.size
  claim start <= result <= text.size and is_word_end(text, result)
  claim if begins_year(text, start) { result >= start + 4 }
  claim every at in start..result { not text[at].is_space() }

  end = start + text[start..].find_in_or_end(token_stops)
  if text[start..end].ends_with(".") { end - 1 } else { end }
}

// ## The rule on items
//
// This rule doesn't know entities. It reads "&ndash;" as the token "ndash" between two signs, so
// it takes in the "ann" of "2010 - ann", but not that of "2010 &ndash; ann".

// Returns the end of the item that follows `end`, past any "and" or "or". This is inline because a
// call for each item shows in the time of a long list.
inline fn next_item_end(text: [u8], end: Int) -> Int? {
  proved require 0 <= end <= text.size
  claim if result is some(item_end) {
    end < item_end <= text.size
      and is_word_end(text, item_end)
      and not text[item_end - 1].is_space()
  }

  var from = end
  loop {
    invariant end <= from <= text.size
    decreases text.size - from

    start = gap_end(text, from)
    after = token_end(text, start)
    token = text[start..after]
    if token.is_empty() { return none }
    if is_item(text[from..start], token) { return after }
    if not is_conjunction(token) { return token_end(text, try linked_year(text, from)) }
    from = after
  }
}

// Skips the spaces and signs between two tokens, in any script. A mark is a token of its own.
fn gap_end(text: [u8], start: Int) -> Int {
  proved require 0 <= start <= text.size
  claim start <= result <= text.size

  var end = start
  while text.decode_char(end) is some((char, size)) {
    if unicode.is_letter(char) or char.is_digit() or char is '©' | 'Ⓒ' { break }
    end += size
  }

  end
}

fn is_item(gap: [u8], token: [u8]) -> Bool {
  if starts_with_four_or_more_digits(token) { return true }

  // Unless a year follows, the end of a sentence ends the list.
  if gap.starts_with(".") { return false }

  // These can't begin a sentence, so they belong to the list even on the next line.
  is_lower = token[0] is 'a'..='z'
  if is_lower and is_time_word(token) { return true }
  if has_dash_character(gap) and is_time_word(token[..token.skip(0, letters)]) { return true }

  // Otherwise the end of a line ends the list, unless something is left hanging.
  (on_line, next_line) = gap.cut('\n')
  if next_line is not none and not has_dash_character(on_line) and not on_line.has(',') {
    return false
  }

  // "98" may be a year, while "3Com" is a holder. After a dash, a holder starts with a capital.
  (token[0].is_digit() and not token.any(byte => byte.is_letter()))
    or is_time_word(token)
    or (has_dash_character(on_line) and is_lower)
}

fn is_conjunction(token: [u8]) -> Bool {
  token.equals_no_case_ascii("and") or token.equals_no_case_ascii("or")
}

const link_stops = ascii_set("0123456789\n,;:()<>[]")

// The next year on the line is an item too, if only a short phrase links it to the list, as in
// "2015 bis 2020" or "2015 - March 2020". A name, as in "2015 Studio 2000", isn't such a link.
// Returns where that year begins.
fn linked_year(text: [u8], from: Int) -> Int? {
  proved require 0 <= from <= text.size
  claim if result is some(year) { from <= year and begins_year(text, year) }

  year = from + text[from..].find_in_or_end(link_stops)
  link = text[from..year]
  is_link = starts_with_four_or_more_digits(text[year..])
    and link.ends_with(" ")
    and not follows_mark(link)
    and link.words().count() <= 2
    and (starts_with_dash_character(link.trim_start()) or not link.any(byte => byte is 'A'..='Z'))
  if is_link { year } else { none }
}

// ## The rule on ranges
//
// NOTES.md gives this rule in full. Here an entity counts as a dash. A year has exactly four
// digits, since the rule looks far enough ahead to meet a postcode, as in "2010 - Acme, Springfield
// 12345".

data Word { start: Size, end: Size }

spec fn begins_word(text: [u8], at: Int) -> Bool {
  0 <= at < text.size and (text[at].is_letter() or text[at].is_digit())
}

// Returns where a word begins which shows that the list before `end` is only part of a range.
// That's the year in "2010 - March 3, 2020", or the "onwards" in "**2010 onwards**".
fn rest_of_range(text: [u8], end: Int) -> Int? {
  proved require 0 <= end <= text.size
  claim if result is some(rest) { end <= rest and begins_word(text, rest) }

  // The dash may come before the first word, or after it if that's still on the list's line.
  first = next_word(text, end)
  signs = text[end..first.start]
  if year_after_dash(text, Word { start: end, end }, first) is some(year) { return year }
  if not signs.has('\n')
      and year_after_dash(text, first, next_word(text, first.end)) is some(year) {
    return year
  }

  if is_time_word(text[first.start..first.end]) and not signs.has('.') { first.start } else { none }
}

// Returns where a year begins, if there's a dash between these two words, and the year is among the
// three words after it, which have to be on one line.
fn year_after_dash(text: [u8], before: Word, after: Word) -> Int? {
  proved require before.start <= before.end <= after.start <= after.end <= text.size
  claim if result is some(year) { after.start <= year and begins_year(text, year) }

  if not has_range_dash(text, before, after) { return none }

  var word = after
  for _ in 0..3 {
    invariant after.start <= word.start <= word.end <= text.size

    if starts_with_exactly_four_digits(text[word.start..]) { return word.start }
    next = next_word(text, word.end)
    if text[word.end..next.start].has('\n') { return none }
    word = next
  }

  none
}

// A dash between two words may make a range if they're on one line, or if it ends the first one's
// line and the second is on the next.
fn has_range_dash(text: [u8], before: Word, after: Word) -> Bool {
  proved require before.start <= before.end <= after.start <= text.size

  (on_line, below) = text[before.end..after.start].cut('\n')
  if below is some(margin) {
    ends_with_dash_or_entity(on_line.trim_end()) and not margin.has('\n')
  } else {
    has_dash_or_entity(on_line) and not are_range_of_next_list(text, before, after)
  }
}

// Merging may write "© 2010 © 2015-2016", which has to read back as the two lists that it was.
fn are_range_of_next_list(text: [u8], first: Word, last: Word) -> Bool {
  proved require first.start <= first.end <= last.start <= text.size

  text[first.end..last.start] == "-"
    and first.end == first.start + 4
    and starts_with_exactly_four_digits(text[first.start..])
    and starts_with_exactly_four_digits(text[last.start..])
    and follows_mark(text[..first.start])
}

// The word is empty if the text has no more. The letters in an entity aren't a word.
fn next_word(text: [u8], from: Int) -> Word {
  proved require 0 <= from <= text.size
  claim from <= result.start <= result.end <= text.size

  var start = from
  while text.decode_char(start) is some((char, size)) and not is_word_char(char) {
    decreases text.size - start

    start += leading_entity_size(text[start..]) else size
  }

  var end = start
  while text.decode_char(end) is some((char, size)) and is_word_char(char) { end += size }
  Word { start, end }
}

fn is_word_char(char: Char) -> Bool { unicode.is_letter(char) or unicode.is_digit(char) }
