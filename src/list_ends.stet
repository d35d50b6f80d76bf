// Decides where a year list ends.

import unicode
import ./list_rules { begins_year, is_word_end }
import ./vocabulary {
  dash_entities, dashes, ends_with_dash, follows_mark, has_dash, has_just_year, has_year,
  is_period_word, letters,
}

const word_stops = ascii_set(" \t\n\r\u{c},;:()<>[]\"'")

spec fn begins_word(text: [u8], at: Int) -> Bool {
  0 <= at < text.size and (text[at].is_letter() or text[at].is_digit())
}

pub fn list_end(text: [u8], start: Int) -> Int {
  proved require begins_year(text, start)
  claim start + 4 <= result <= text.size and is_word_end(text, result)
  claim not text[result - 1].is_space()

  var end = run_end(text, start)
  while range_word(text, end) is some(word) {
    decreases text.size - end

    end = run_end(text, word)
  }

  end
}

// Returns the end of the word at `start`, or of the last of those that follow on from it.
pub fn run_end(text: [u8], start: Int) -> Int {
  proved require begins_word(text, start)
  claim start < result <= text.size and is_word_end(text, result)
  claim if begins_year(text, start) { result >= start + 4 }
  claim not text[result - 1].is_space()

  var end = word_end(text, start), from = end
  loop {
    invariant start < end <= from <= text.size and is_word_end(text, end)
    decreases text.size - from

    next = gap_end(text, from)
    after = word_end(text, next)
    word = text[next..after]
    if word.is_empty() { return end }

    if continues_list(text[from..next], word) {
      end = after
      from = end
    } else if word.equals_no_case_ascii("and") or word.equals_no_case_ascii("or") {
      from = after
    } else {
      year = linked_year(text, from) else return end
      end = word_end(text, year)
      from = end
    }
  }
}

fn continues_list(gap: [u8], word: [u8]) -> Bool {
  if has_year(word) { return true }

  // The end of a sentence ends the list.
  if gap.starts_with(".") { return false }

  // These can't begin a sentence, so they belong to the list even on the next line.
  is_lower = word[0] is 'a'..='z'
  if is_lower and is_period_word(word) { return true }
  if has_dash(gap) and is_period_word(word[..word.skip(0, letters)]) { return true }

  // Otherwise the end of a line ends the list, unless something is left hanging.
  (on_line, next_line) = gap.cut('\n')
  if next_line is not none and not has_dash(on_line) and not on_line.has(',') { return false }

  // "98" may be a year, while "3Com" is a holder. After a dash, a holder starts with a capital.
  (word[0].is_digit() and not word.any(byte => byte.is_letter()))
    or is_period_word(word)
    or (has_dash(on_line) and is_lower)
}

const link_stops = ascii_set("0123456789\n,;:()<>[]")

// Returns where the next year on the line begins, if only a word or two link it to the list, as in
// "2015 bis 2020" or "2015 - March 2020". A name, as in "2015 Studio 2000", isn't such a link.
fn linked_year(text: [u8], from: Int) -> Int? {
  proved require 0 <= from <= text.size
  claim if result is some(year) { from <= year and begins_year(text, year) }

  year = from + text[from..].find_in_or_end(link_stops)
  link = text[from..year]
  if not has_year(text[year..]) or not link.ends_with(" ") or follows_mark(link) { return none }

  is_link = link.words().count() <= 2
    and (dashes.any(dash => link.trim_start().starts_with(dash))
      or not link.any(byte => byte is 'A'..='Z'))
  if is_link { year } else { none }
}

// A word keeps what's attached to it, as in "2015-" or "2015+", apart from a full stop.
fn word_end(text: [u8], start: Int) -> Int {
  proved require 0 <= start <= text.size
  claim start <= result <= text.size and is_word_end(text, result)
  claim if begins_year(text, start) { result >= start + 4 }
  claim every at in start..result { not text[at].is_space() }

  end = start + text[start..].find_in_or_end(word_stops)
  if text[start..end].ends_with(".") { end - 1 } else { end }
}

// Skips the spaces and signs between two words, in any script. A mark is a word of its own.
fn gap_end(text: [u8], start: Int) -> Int {
  proved require 0 <= start <= text.size
  claim start <= result <= text.size

  var end = start
  while text.decode_char(end) is some((char, size)) {
    if unicode.is_letter(char) or char.is_digit() or char is '©' | 'Ⓒ' { break }
    end += size
  }

  end
}

// ## Ranges in prose
//
// Here a word is a run of letters or digits, whatever signs touch it, and these are dashes too.

data Word { start: Size, end: Size }

// Returns where a word begins which shows that the list before `end` is only part of a range, as in
// "2010 - March 3, 2020" or "**2010 onwards**".
pub fn range_word(text: [u8], end: Int) -> Int? {
  proved require 0 <= end <= text.size
  claim if result is some(word) { end <= word and begins_word(text, word) }

  if year_after_dash(text, end) is some(year) { return year }

  next = next_word(text, end)
  signs = text[end..next.start]
  if not signs.has('\n')
      and not begins_merged_range(text, next)
      and year_after_dash(text, next.end) is some(year) {
    return year
  }

  if is_period_word(text[next.start..next.end]) and not signs.has('.') { next.start } else { none }
}

// Returns where a year begins, if the signs at `from` have a dash on their first line, and the year
// is among the three words after it. Those are on its line, or on the next if it ends its line.
fn year_after_dash(text: [u8], from: Int) -> Int? {
  proved require 0 <= from <= text.size
  claim if result is some(year) { from <= year and begins_year(text, year) }

  var word = next_word(text, from)
  (on_line, below) = text[from..word.start].cut('\n')
  follows_dash = if below is some(margin) {
    ends_with_dash(on_line.trim_end()) and not margin.has('\n')
  } else {
    has_dash(on_line) or dash_entities.any(entity => on_line.contains(entity))
  }

  if not follows_dash { return none }
  for _ in 0..3 {
    invariant from <= word.start <= word.end <= text.size

    if has_just_year(text[word.start..]) { return word.start }
    next = next_word(text, word.end)
    if text[word.end..next.start].has('\n') { return none }
    word = next
  }

  none
}

// Merging may write "© 2010 © 2015-2016", which has to read back as the two lists that it was.
fn begins_merged_range(text: [u8], word: Word) -> Bool {
  proved require word.start <= word.end <= text.size

  word.end == word.start + 4
    and has_year(text[word.start..])
    and text[word.end..].strip_prefix("-") is some(last)
    and has_just_year(last)
    and follows_mark(text[..word.start])
}

// The word is empty if the text has no more.
fn next_word(text: [u8], from: Int) -> Word {
  proved require 0 <= from <= text.size
  claim from <= result.start <= result.end <= text.size

  var start = from
  while text.decode_char(start) is some((char, size)) and not is_word_char(char) {
    decreases text.size - start

    entity = dash_entities.first_where(one => text[start..].starts_with(one))
    start += entity?.size else size
  }

  var end = start
  while text.decode_char(end) is some((char, size)) and is_word_char(char) { end += size }
  Word { start, end }
}

fn is_word_char(char: Char) -> Bool { unicode.is_letter(char) or unicode.is_digit(char) }
