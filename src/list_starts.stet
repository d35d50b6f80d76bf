// Decides whether a year list begins at a number that doesn't come straight after a mark.

import ./list_ends { follow_list }
import ./list_rules {
  begins_year, has_statement_before, is_hanging, is_labeled, is_margin, is_on_statement, is_opener,
}
import ./vocabulary { after_mark, digits, ends_with_dash_or_entity, is_time_word, letters }
import ./year_lists { a_readable_list_has_no_words, is_list_byte, read_years }

// A bare "(c)" and these settings are less clear than a mark is, so only recent years count there.
pub fn may_begin_list(text: [u8], start: Int, setting: Setting) -> Bool {
  proved require begins_year(text, start)
  claim if result { is_labeled(text[..start]) or setting is not :elsewhere }

  text[..start].trim_end_chars(after_mark).ends_with_no_case_ascii("(c)")
    or (setting is :hanging and not leaves_list_open(text[..start]))
    or (setting is :after_holder and ends_statement(text, start))
}

// The year that follows "2010 -", "2010 to" or "2010," on the next line is only the rest of a list.
fn leaves_list_open(before: [u8]) -> Bool {
  above = before.trim_end_chars(margin_bytes).trim_end()
  word = above[above.trim_end_chars(letters).size..]
  ends_with_dash_or_entity(above)
    or is_time_word(word)
    or (above.strip_suffix(",") is some(item) and ends_with_number(item.trim_end()))
}

// The digits in a name such as "X11" aren't a number.
fn ends_with_number(text: [u8]) -> Bool {
  lead = text.trim_end_chars(digits)
  lead.size < text.size and not (lead.last() is some(byte) and byte.is_letter())
}

// Sorting "(c) 2015, 1000 copies" would put a number first that can't begin a list there.
pub fn has_early_year(list: [u8]) -> Bool {
  claim if result {
    every byte in list { is_list_byte(byte) }
  }

  written = list.utf8() else return false
  ranges = read_years(written) else return false
  proof a_readable_list_has_no_words(written, ranges)
  ranges.any(range => range.first < 1900)
}

// A number's setting is what its line makes of it. A line's first number may follow its holder, or
// hang under a copyright line:
//
//     Copyright IBM Corp. 2015
//               2016 Ann Lee
pub type Setting = after_holder | hanging | elsewhere

// A line's margin is its indentation, along with any comment characters.
const margin_bytes = ascii_set(" \t*#/")
const statement_openers: List<Text> = ["Copyright", "COPYRIGHT", "Portions Copyright", "©", "(C)"]

// Goes through the lines that begin between `from` and the number at `start`, and returns that
// number's setting. `statement_margin` is that of the copyright line that they may hang under.
//
// A line that begins inside a list is never seen here. Merging may join it to the line above, and
// that mustn't change which lists are found below it.
pub fn follow_lines(text: [u8], from: Int, start: Int, edit statement_margin: Int?) -> Setting {
  proved require 0 <= from <= start <= text.size
  proved require every at in from..start { not text[at].is_digit() }
  proved require if statement_margin is some(above) { has_statement_before(text, from, above) }
  claim if statement_margin is some(above) { has_statement_before(text, start, above) }
  claim if result is :after_holder { is_on_statement(text, start) }
  claim if result is :hanging { is_hanging(text, start) }

  var setting = Setting.elsewhere
  var line_start = if from == 0 { 0 } else { from + text[from..start].find_or_end('\n') + 1 }
  while line_start <= start {
    invariant line_start == 0 or line_start > start or text[line_start - 1] == '\n'
    invariant if statement_margin is some(above) {
      has_statement_before(text, min(line_start, start), above)
    }

    invariant if line_start > start and setting is :after_holder { is_on_statement(text, start) }
    invariant if line_start > start and setting is :hanging { is_hanging(text, start) }

    line = text[line_start..start].cut('\n').0
    margin = line.skip(0, margin_bytes)
    opens_statement = starts_with_opener(line[margin..])
    prove is_margin(text, line_start, line_start + margin)

    hangs = statement_margin is some(above) and margin > above
    if not hangs {
      statement_margin = if opens_statement { margin } else { none }
    }

    setting = if hangs and margin == line.size {
      :hanging
    } else if opens_statement and ends_with_holder(line) {
      :after_holder
    } else {
      :elsewhere
    }

    line_start += line.size + 1
  }

  setting
}

fn starts_with_opener(text: [u8]) -> Bool {
  claim result == is_opener(text, 0)

  statement_openers.any(opener => text.starts_with(opener))
}

// A year after one of these belongs to a law, an address, a date or a span of time.
const not_holders = """
  Act Treaty Convention Directive Regulations Law Box Suite Version
  January February March April May June July August September October November December
  Jan Feb Mar Apr Jun Jul Aug Sep Sept Oct Nov Dec
  Since From Before After To Through Until
  """

// A word in lower case is prose, as in "Copyright Treaty of 1996". But "<ann@example.org>" isn't.
fn ends_with_holder(lead: [u8]) -> Bool {
  word = lead.trim_end_chars(after_mark).words().last() else return false
  bare = word.trim_start_chars(after_mark).trim_end_chars(".")
  is_prose = word[0] is 'a'..='z' or bare.all(byte => byte is 'a'..='z')
  after_mark.has(lead[lead.size - 1])
    and not is_prose
    and not not_holders.words().any(other => bare.equals_no_case_ascii(other))
}

// A number with more after it is part of the holder's name, as in "Copyright Studio 2000 Ltd".
fn ends_statement(text: [u8], start: Int) -> Bool {
  proved require begins_year(text, start)

  // The list isn't followed far once a range has wrapped. The next line may be a statement too, and
  // reading on from each of many would take too long.
  end = follow_list(text, start, (rest, has_wrapped) => has_wrapped or is_statement_end(rest))
  is_statement_end(text[end..])
}

const before_statement_end = ascii_set(" \t:,<[(")

fn is_statement_end(after_list: [u8]) -> Bool {
  rest = after_list.trim_start_chars(before_statement_end)
  rest.is_empty() or rest[0] is '\n' | '.' | ')' or rest.starts_with_no_case_ascii("all rights")
}
