// Finds the copyright year lists in a paragraph, whether or not they can be read.
//
// Mistaking other text for years would merge paragraphs that say different things, while missing a
// list only leaves two paragraphs apart. So a list begins only where the text around it is clear.
// But it runs on through anything that might belong to it, so that "2015 to present" is one
// unreadable list, and not the year 2015 and a holder.

import ./list_rules {
  begins_year, ends_in_mark, has_statement_before, is_hanging, is_labeled, is_list_place, is_margin,
  is_marked, is_on_statement, is_opener, is_statement, is_whole, is_word_end, no_mark_inside,
}
import ./year_lists { a_readable_list_has_no_words, is_list_byte, read_years }

// The bytes from `start` up to, but not including, `end`.
pub data Span { start: Size, end: Size }

const digits = ascii_set("0123456789")

spec fn has_marked_years(spans: [Span], text: [u8], end: Int) -> Bool {
  every at in 0..end {
    if begins_year(text, at) and is_marked(text[..at]) {
      any span in spans { span.start <= at < span.end }
    }
  }
}

// Returns where the year lists are, in order.
pub fn find_year_lists(text: [u8]) -> List<Span> {
  claim never panics
  claim terminates
  claim every span in result { is_whole(text, span.start, span.end) }
  claim every at in 1..result.size { result[at - 1].end < result[at].start }

  // A number anywhere else is never taken for a year.
  claim every span in result { is_list_place(text, span.start) }

  // A year that follows a clear mark is always in a list.
  claim has_marked_years(result, text, text.size)

  var spans = List<Span>(), from = 0
  var statement_margin: Int? = none
  while text[from..].find_in(digits) is some(offset) {
    invariant 0 <= from <= text.size
      and (from == 0 or from == text.size or not text[from].is_digit())
    invariant every span in spans { is_whole(text, span.start, span.end) and span.end <= from }
    invariant has_marked_years(spans, text, from)

    // A line can only hang under a copyright line that was really passed.
    invariant if statement_margin is some(above) { has_statement_before(text, from, above) }
    decreases text.size - from

    start = from + offset
    place = follow_lines(text, from, start, edit statement_margin)
    if has_year(text[start..]) and follows_mark(text[..start]) {
      from = list_end(text, start)
      spans.push(Span { start, end: from })
    } else if has_recent_year(text[start..]) and may_begin_list(text, start, place) {
      from = list_end(text, start)
      if has_early_year(text[start..from]) {
        proof no_mark_inside(text, start, from)
      } else {
        spans.push(Span { start, end: from })
      }
    } else {
      from = text.skip(start, digits)
      proof no_mark_inside(text, start, from)
    }
  }

  spans
}

// ## Where a list begins

const marks: List<Text> = ["copyright", "copyrighted", "copyrighttext", "copr.", "©", "Ⓒ", "&copy;"]
const after_mark = ascii_set(" \t\n:,<[(")

// Tests for a list that comes straight after its mark, as in "Copyright (c) 2015".
fn follows_mark(before: [u8]) -> Bool {
  claim result == is_marked(before)

  lead = before.trim_end_chars(after_mark)
  if not lead.ends_with_no_case_ascii("(c)") { return ends_with_mark(lead) }

  // On its own, "(c)" may only be a clause's label, as in "(c) 1000 copies".
  ends_with_mark(lead[..lead.size - 3].trim_end())
}

// These places are less clear than a mark is, so only recent years count there.
fn may_begin_list(text: [u8], start: Int, place: Place) -> Bool {
  proved require begins_year(text, start)
  claim if result { is_labeled(text[..start]) or place is not :elsewhere }

  text[..start].trim_end_chars(after_mark).ends_with_no_case_ascii("(c)")
    or place is :hanging
    or (place is :after_holder and ends_statement(text, start))
}

// Sorting "(c) 2015, 1000 copies" would put a number first that can't begin a list there.
fn has_early_year(list: [u8]) -> Bool {
  claim if result {
    every byte in list { is_list_byte(byte) }
  }

  written = list.utf8() else return false
  ranges = read_years(written) else return false
  proof a_readable_list_has_no_words(written, ranges)
  ranges.any(range => range.first < 1900)
}

// A line's first number may follow its holder, or hang under a copyright line:
//
//     Copyright IBM Corp. 2015
//               2016 Ann Lee
type Place = after_holder | hanging | elsewhere

// A line's margin is its indentation, along with any comment characters.
const margin_bytes = ascii_set(" \t*#/")
const statement_openers: List<Text> = ["Copyright", "COPYRIGHT", "Portions Copyright", "©", "(C)"]

// Goes through the lines that begin between `from` and the number at `start`, and returns that
// number's place. `statement_margin` is that of the copyright line that they may hang under.
//
// A line that begins inside a list is never seen here. Merging may join it to the line above, and
// that mustn't change which lists are found below it.
fn follow_lines(text: [u8], from: Int, start: Int, edit statement_margin: Int?) -> Place {
  proved require 0 <= from <= start <= text.size
  proved require every at in from..start { not text[at].is_digit() }
  proved require if statement_margin is some(above) { has_statement_before(text, from, above) }
  claim if statement_margin is some(above) { has_statement_before(text, start, above) }
  claim if result is :after_holder { is_on_statement(text, start) }
  claim if result is :hanging { is_hanging(text, start) }

  var place = Place.elsewhere
  var line_start = if from == 0 { 0 } else { from + text[from..start].find_or_end('\n') + 1 }
  while line_start <= start {
    invariant line_start == 0 or line_start > start or text[line_start - 1] == '\n'
    invariant if statement_margin is some(above) {
      has_statement_before(text, min(line_start, start), above)
    }

    invariant if line_start > start and place is :after_holder { is_on_statement(text, start) }
    invariant if line_start > start and place is :hanging { is_hanging(text, start) }

    line = text[line_start..start].cut('\n').0
    margin = line.skip(0, margin_bytes)
    opens_statement = starts_with_opener(line[margin..])
    prove is_margin(text, line_start, line_start + margin)

    hangs = statement_margin is some(above) and margin > above
    if not hangs {
      statement_margin = if opens_statement { margin } else { none }
    }

    place = if hangs and margin == line.size {
      :hanging
    } else if opens_statement and ends_with_holder(line) {
      :after_holder
    } else {
      :elsewhere
    }

    line_start += line.size + 1
  }

  place
}

fn starts_with_opener(text: [u8]) -> Bool {
  claim result == is_opener(text, 0)

  statement_openers.any(opener => text.starts_with(opener))
}

// A year after one of these belongs to a law, an address or a date.
const not_holders = """
  Act Treaty Convention Directive Regulations Law Box Suite Version
  January February March April May June July August September October November December
  """

// A word in lower case is prose, as in "Copyright Treaty of 1996".
fn ends_with_holder(lead: [u8]) -> Bool {
  word = lead.trim_end_chars(after_mark).words().last() else return false
  after_mark.has(lead[lead.size - 1])
    and word[0] is not 'a'..='z'
    and not not_holders.words().any(other => word.equals_no_case_ascii(other))
}

// A number with more after it is part of the holder's name, as in "Copyright Studio 2000 Ltd".
fn ends_statement(text: [u8], start: Int) -> Bool {
  proved require begins_year(text, start)

  rest = text[list_end(text, start)..].cut('\n').0.trim_start_chars(after_mark)
  rest.is_empty() or rest[0] is '.' | ')' or rest.starts_with_no_case_ascii("all rights")
}

fn ends_with_mark(text: [u8]) -> Bool {
  claim result == ends_in_mark(text)

  marks.any(mark => text.ends_with_no_case_ascii(mark))
}

fn has_year(number: [u8]) -> Bool {
  claim result == begins_year(number, 0)

  number.size >= 4 and number[..4].all(byte => byte.is_digit())
}

fn has_recent_year(number: [u8]) -> Bool {
  has_year(number) and (number.starts_with("19") or number.starts_with("20"))
}

// ## Where a list ends

const punctuation = ascii_set_where(byte => not byte.is_letter() and not byte.is_digit())
const word_stops = ascii_set(" \t\n,;:()<>[]\"'")
const long_dashes: List<Text> = ["–", "—"]

// These can't be read as years, but they change what the years before them mean.
const period_words: List<Text> = [
  "to", "through", "thru", "till", "until", "present", "now", "today", "date", "current", "later",
  "onward", "onwards", "ongoing", "beyond",
]

fn list_end(text: [u8], start: Int) -> Int {
  proved require begins_year(text, start)
  claim start + 4 <= result <= text.size and is_word_end(text, result)

  var end = word_end(text, start), from = end
  loop {
    invariant start + 4 <= end <= from <= text.size and is_word_end(text, end)
    decreases text.size - from

    next = gap_end(text, from)
    after = word_end(text, next)
    word = text[next..after]
    if word.is_empty() { return end }

    if continues_list(text[from..next], word) {
      end = after
    } else if not (word.equals_no_case_ascii("and") or word.equals_no_case_ascii("or")) {
      return end
    }

    from = after
  }
}

fn continues_list(gap: [u8], word: [u8]) -> Bool {
  if has_year(word) { return true }

  // The end of a sentence ends the list, and so does the end of a line with nothing left hanging.
  (on_line, next_line) = gap.cut('\n')
  has_dash = on_line.has('-') or long_dashes.any(dash => on_line.contains(dash))
  if gap.starts_with(".") or (next_line is not none and not has_dash and not on_line.has(',')) {
    return false
  }

  // "98" may be a year, while "3Com" is a holder. After a dash, a holder starts with a capital.
  (word[0].is_digit() and not word.any(byte => byte.is_letter()))
    or period_words.any(period_word => word.equals_no_case_ascii(period_word))
    or (has_dash and word[0] is 'a'..='z')
}

// A word keeps what's attached to it, as in "2015-" or "2015+", apart from a full stop.
fn word_end(text: [u8], start: Int) -> Int {
  proved require 0 <= start <= text.size
  claim start <= result <= text.size and is_word_end(text, result)
  claim if begins_year(text, start) { result >= start + 4 }

  end = start + text[start..].find_in_or_end(word_stops)
  if text[start..end].ends_with(".") { end - 1 } else { end }
}

// Skips the spaces, punctuation and dashes between two words.
fn gap_end(text: [u8], start: Int) -> Int {
  proved require 0 <= start <= text.size
  claim start <= result <= text.size

  var end = text.skip(start, punctuation)
  while long_dashes.first_where(dash => text[end..].starts_with(dash)) is some(dash) {
    end = text.skip(end + dash.size, punctuation)
  }

  end
}
