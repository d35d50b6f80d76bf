// Finds the copyright year lists in a paragraph, whether or not they can be read.
//
// Mistaking other text for years would merge paragraphs that say different things, while missing a
// list only leaves two paragraphs apart. So a list begins only where the text around it is clear.
// But it runs on through anything that might belong to it, so that "2015 to present" is one
// unreadable list, and not the year 2015 and a holder.

import unicode
import ./list_rules {
  begins_year, ends_in_mark, has_statement_before, is_hanging, is_labeled, is_list_place, is_margin,
  is_marked, is_on_statement, is_opener, is_statement, is_whole, is_word_end, no_mark_inside,
  every_place_has_a_mark, mentions_copyright,
}
import ./spacing { Respaced, a_list_stays_whole, respacing_makes_no_mark, with_plain_spaces }
import ./year_lists { a_readable_list_has_no_words, is_list_byte, read_years }

// The bytes from `start` up to, but not including, `end`.
pub data Span { start: Size, end: Size }

const digits = ascii_set("0123456789")

spec fn has_marked_years(spans: [Span], text: [u8], end: Int) -> Bool {
  every at in 0..end {
    if begins_year(text, at) and is_marked(text[..at]) {
      any span in spans { span.start <= at < span.end }
    }
  }
}

// Returns where the year lists are, in order.
pub fn find_year_lists(text: [u8]) -> List<Span> {
  claim never panics
  claim terminates
  claim every span in result { is_whole(text, span.start, span.end) }
  claim every at in 1..result.size { result[at - 1].end < result[at].start }
  claim if result.size > 0 { mentions_copyright(text) }

  // They begin and end just where they would if each no-break space were a plain one.
  spec respaced = with_plain_spaces(text)
  claim result == find_in_plain_text(respaced.text).map(span => original_span(respaced, span))

  plain = with_plain_spaces(text)
  found = find_in_plain_text(plain.text)
  prove if found.size > 0 { mentions_copyright(text) } by {
    every_place_has_a_mark(plain.text, found[0].start)
    respacing_makes_no_mark(text, plain)
  }

  prove every span in found {
    is_whole(text, plain.origin(span.start), plain.origin(span.end))
  } by {
    a_list_stays_whole(text, plain, span.start, span.end)
  }

  found.map(span => original_span(plain, span))
}

fn original_span(plain: Respaced, span: Span) -> Span {
  Span { start: plain.origin(span.start), end: plain.origin(span.end) }
}

// From here on, the text has no no-break spaces.
fn find_in_plain_text(text: [u8]) -> List<Span> {
  claim never panics
  claim terminates
  claim every span in result { is_whole(text, span.start, span.end) }
  claim every at in 1..result.size { result[at - 1].end < result[at].start }

  // A number anywhere else is never taken for a year.
  claim every span in result { is_list_place(text, span.start) }

  // A year that follows a clear mark is always in a list.
  claim has_marked_years(result, text, text.size)

  var spans = List<Span>(), from = 0
  var statement_margin: Int? = none
  while text[from..].find_in(digits) is some(offset) {
    // The search never resumes in the middle of a number.
    invariant 0 <= from <= text.size
      and (from == 0 or from == text.size or not text[from].is_digit())
    invariant every span in spans { is_whole(text, span.start, span.end) and span.end <= from }
    invariant has_marked_years(spans, text, from)

    // A line can only hang under a copyright line that was really passed.
    invariant if statement_margin is some(above) { has_statement_before(text, from, above) }
    decreases text.size - from

    start = from + offset
    place = follow_lines(text, from, start, edit statement_margin)
    if has_year(text[start..]) and follows_mark(text[..start]) {
      from = list_end(text, start)
      spans.push(Span { start, end: from })
    } else if has_recent_year(text[start..]) and may_begin_list(text, start, place) {
      from = list_end(text, start)
      if has_early_year(text[start..from]) {
        proof no_mark_inside(text, start, from)
      } else {
        spans.push(Span { start, end: from })
      }
    } else {
      from = text.skip(start, digits)
      proof no_mark_inside(text, start, from)
    }
  }

  spans
}

// ## Where a list begins

const marks: List<Text> = ["copyright", "copyrighted", "copyrighttext", "copr.", "©", "Ⓒ", "&copy;"]
const after_mark = ascii_set(" \t\n:,<[(")

// Tests for a list that comes straight after its mark, as in "Copyright (c) 2015".
fn follows_mark(before: [u8]) -> Bool {
  claim result == is_marked(before)

  lead = before.trim_end_chars(after_mark)
  if not lead.ends_with_no_case_ascii("(c)") { return ends_with_mark(lead) }

  // On its own, "(c)" may only be a clause's label, as in "(c) 1000 copies".
  ends_with_mark(lead[..lead.size - 3].trim_end())
}

// These places are less clear than a mark is, so only recent years count there.
fn may_begin_list(text: [u8], start: Int, place: Place) -> Bool {
  proved require begins_year(text, start)
  claim if result { is_labeled(text[..start]) or place is not :elsewhere }

  text[..start].trim_end_chars(after_mark).ends_with_no_case_ascii("(c)")
    or (place is :hanging and not leaves_list_open(text[..start]))
    or (place is :after_holder and ends_statement(text, start))
}

// The year that follows "2010 -", "2010 to" or "2010," on the next line is only the rest of a list.
fn leaves_list_open(before: [u8]) -> Bool {
  above = before.trim_end_chars(margin_bytes).trim_end()
  word = above[above.trim_end_chars(letters).size..]
  ends_with_dash(above)
    or is_period_word(word)
    or (above.strip_suffix(",") is some(item) and ends_with_number(item.trim_end()))
}

// The digits in a name such as "X11" aren't a number.
fn ends_with_number(text: [u8]) -> Bool {
  lead = text.trim_end_chars(digits)
  lead.size < text.size and not (lead.last() is some(byte) and byte.is_letter())
}

// Sorting "(c) 2015, 1000 copies" would put a number first that can't begin a list there.
fn has_early_year(list: [u8]) -> Bool {
  claim if result {
    every byte in list { is_list_byte(byte) }
  }

  written = list.utf8() else return false
  ranges = read_years(written) else return false
  proof a_readable_list_has_no_words(written, ranges)
  ranges.any(range => range.first < 1900)
}

// A line's first number may follow its holder, or hang under a copyright line:
//
//     Copyright IBM Corp. 2015
//               2016 Ann Lee
type Place = after_holder | hanging | elsewhere

// A line's margin is its indentation, along with any comment characters.
const margin_bytes = ascii_set(" \t*#/")
const statement_openers: List<Text> = ["Copyright", "COPYRIGHT", "Portions Copyright", "©", "(C)"]

// Goes through the lines that begin between `from` and the number at `start`, and returns that
// number's place. `statement_margin` is that of the copyright line that they may hang under.
//
// A line that begins inside a list is never seen here. Merging may join it to the line above, and
// that mustn't change which lists are found below it.
fn follow_lines(text: [u8], from: Int, start: Int, edit statement_margin: Int?) -> Place {
  proved require 0 <= from <= start <= text.size
  proved require every at in from..start { not text[at].is_digit() }
  proved require if statement_margin is some(above) { has_statement_before(text, from, above) }
  claim if statement_margin is some(above) { has_statement_before(text, start, above) }
  claim if result is :after_holder { is_on_statement(text, start) }
  claim if result is :hanging { is_hanging(text, start) }

  var place = Place.elsewhere
  var line_start = if from == 0 { 0 } else { from + text[from..start].find_or_end('\n') + 1 }
  while line_start <= start {
    invariant line_start == 0 or line_start > start or text[line_start - 1] == '\n'
    invariant if statement_margin is some(above) {
      has_statement_before(text, min(line_start, start), above)
    }

    invariant if line_start > start and place is :after_holder { is_on_statement(text, start) }
    invariant if line_start > start and place is :hanging { is_hanging(text, start) }

    line = text[line_start..start].cut('\n').0
    margin = line.skip(0, margin_bytes)
    opens_statement = starts_with_opener(line[margin..])
    prove is_margin(text, line_start, line_start + margin)

    hangs = statement_margin is some(above) and margin > above
    if not hangs {
      statement_margin = if opens_statement { margin } else { none }
    }

    place = if hangs and margin == line.size {
      :hanging
    } else if opens_statement and ends_with_holder(line) {
      :after_holder
    } else {
      :elsewhere
    }

    line_start += line.size + 1
  }

  place
}

fn starts_with_opener(text: [u8]) -> Bool {
  claim result == is_opener(text, 0)

  statement_openers.any(opener => text.starts_with(opener))
}

// A year after one of these belongs to a law, an address, a date or a period.
const not_holders = """
  Act Treaty Convention Directive Regulations Law Box Suite Version
  January February March April May June July August September October November December
  Jan Feb Mar Apr Jun Jul Aug Sep Sept Oct Nov Dec
  Since From Before After To Through Until
  """

// A word in lower case is prose, as in "Copyright Treaty of 1996". But "<ann@example.org>" isn't.
fn ends_with_holder(lead: [u8]) -> Bool {
  word = lead.trim_end_chars(after_mark).words().last() else return false
  bare = word.trim_start_chars(after_mark).trim_end_chars(".")
  is_prose = word[0] is 'a'..='z' or bare.all(byte => byte is 'a'..='z')
  after_mark.has(lead[lead.size - 1])
    and not is_prose
    and not not_holders.words().any(other => bare.equals_no_case_ascii(other))
}

// A number with more after it is part of the holder's name, as in "Copyright Studio 2000 Ltd".
fn ends_statement(text: [u8], start: Int) -> Bool {
  proved require begins_year(text, start)

  var end = run_end(text, start)
  while not is_statement_end(text[end..]) {
    decreases text.size - end

    word = range_word(text, end) else return false

    // The next line may be a statement too, and reading on from each of many would take too long.
    if text[end..word].has('\n') { return is_statement_end(text[run_end(text, word)..]) }
    end = run_end(text, word)
  }

  true
}

const before_statement_end = ascii_set(" \t:,<[(")

fn is_statement_end(after_list: [u8]) -> Bool {
  rest = after_list.trim_start_chars(before_statement_end)
  rest.is_empty() or rest[0] is '\n' | '.' | ')' or rest.starts_with_no_case_ascii("all rights")
}

fn ends_with_mark(text: [u8]) -> Bool {
  claim result == ends_in_mark(text)

  marks.any(mark => text.ends_with_no_case_ascii(mark))
}

fn has_year(number: [u8]) -> Bool {
  claim result == begins_year(number, 0)

  number.size >= 4 and number[..4].all(byte => byte.is_digit())
}

fn has_recent_year(number: [u8]) -> Bool {
  has_year(number) and (number.starts_with("19") or number.starts_with("20"))
}

// ## Where a list ends

const letters = ascii_set_where(byte => byte.is_letter())
const word_stops = ascii_set(" \t\n\r\u{c},;:()<>[]\"'")
const dashes: List<Text> = ["-", "‐", "‑", "‒", "–", "—", "―", "−", "~", "〜", "～"]

// These can't be read as years, but they change what the years before them mean.
const period_words: List<Text> = [
  "to", "through", "thru", "till", "until", "present", "now", "today", "date", "current", "later",
  "onward", "onwards", "ongoing", "beyond", "following", "forward", "ff", "year", "yyyy",
]

fn is_period_word(word: [u8]) -> Bool {
  period_words.any(period_word => word.equals_no_case_ascii(period_word))
}

spec fn begins_word(text: [u8], at: Int) -> Bool {
  0 <= at < text.size and (text[at].is_letter() or text[at].is_digit())
}

fn list_end(text: [u8], start: Int) -> Int {
  proved require begins_year(text, start)
  claim start + 4 <= result <= text.size and is_word_end(text, result)
  claim not text[result - 1].is_space()

  var end = run_end(text, start)
  while range_word(text, end) is some(word) {
    decreases text.size - end

    end = run_end(text, word)
  }

  end
}

// Returns the end of the word at `start`, or of the last of those that follow on from it.
fn run_end(text: [u8], start: Int) -> Int {
  proved require begins_word(text, start)
  claim start < result <= text.size and is_word_end(text, result)
  claim if begins_year(text, start) { result >= start + 4 }
  claim not text[result - 1].is_space()

  var end = word_end(text, start), from = end
  loop {
    invariant start < end <= from <= text.size and is_word_end(text, end)
    decreases text.size - from

    next = gap_end(text, from)
    after = word_end(text, next)
    word = text[next..after]
    if word.is_empty() { return end }

    if continues_list(text[from..next], word) {
      end = after
      from = end
    } else if word.equals_no_case_ascii("and") or word.equals_no_case_ascii("or") {
      from = after
    } else {
      year = linked_year(text, from) else return end
      end = word_end(text, year)
      from = end
    }
  }
}

fn continues_list(gap: [u8], word: [u8]) -> Bool {
  if has_year(word) { return true }

  // The end of a sentence ends the list.
  if gap.starts_with(".") { return false }

  // These can't begin a sentence, so they belong to the list even on the next line.
  is_lower = word[0] is 'a'..='z'
  if is_lower and is_period_word(word) { return true }
  if has_dash(gap) and is_period_word(word[..word.skip(0, letters)]) { return true }

  // Otherwise the end of a line ends the list, unless something is left hanging.
  (on_line, next_line) = gap.cut('\n')
  if next_line is not none and not has_dash(on_line) and not on_line.has(',') { return false }

  // "98" may be a year, while "3Com" is a holder. After a dash, a holder starts with a capital.
  (word[0].is_digit() and not word.any(byte => byte.is_letter()))
    or is_period_word(word)
    or (has_dash(on_line) and is_lower)
}

fn has_dash(gap: [u8]) -> Bool { dashes.any(dash => gap.contains(dash)) }

const link_stops = ascii_set("0123456789\n,;:()<>[]")

// Returns where the next year on the line begins, if only a word or two link it to the list, as in
// "2015 bis 2020" or "2015 - March 2020". A name, as in "2015 Studio 2000", isn't such a link.
fn linked_year(text: [u8], from: Int) -> Int? {
  proved require 0 <= from <= text.size
  claim if result is some(year) { from <= year and begins_year(text, year) }

  year = from + text[from..].find_in_or_end(link_stops)
  link = text[from..year]
  if not has_year(text[year..]) or not link.ends_with(" ") or follows_mark(link) { return none }

  is_link = link.words().count() <= 2
    and (dashes.any(dash => link.trim_start().starts_with(dash))
      or not link.any(byte => byte is 'A'..='Z'))
  if is_link { year } else { none }
}

// A word keeps what's attached to it, as in "2015-" or "2015+", apart from a full stop.
fn word_end(text: [u8], start: Int) -> Int {
  proved require 0 <= start <= text.size
  claim start <= result <= text.size and is_word_end(text, result)
  claim if begins_year(text, start) { result >= start + 4 }
  claim every at in start..result { not text[at].is_space() }

  end = start + text[start..].find_in_or_end(word_stops)
  if text[start..end].ends_with(".") { end - 1 } else { end }
}

// Skips the spaces and signs between two words, in any script. A mark is a word of its own.
fn gap_end(text: [u8], start: Int) -> Int {
  proved require 0 <= start <= text.size
  claim start <= result <= text.size

  var end = start
  while text.decode_char(end) is some((char, size)) {
    if unicode.is_letter(char) or char.is_digit() or char is '©' | 'Ⓒ' { break }
    end += size
  }

  end
}

// ## Ranges in prose
//
// Here a word is a run of letters or digits, whatever signs touch it, and these are dashes too.

const dash_entities: List<Text> = ["&ndash;", "&mdash;"]

// Returns where a word begins which shows that the list before `end` is only part of a range, as in
// "2010 - March 3, 2020" or "**2010 onwards**".
fn range_word(text: [u8], end: Int) -> Int? {
  proved require 0 <= end <= text.size
  claim if result is some(word) { end <= word and begins_word(text, word) }

  if year_after_dash(text, end) is some(year) { return year }

  next = next_word(text, end)
  signs = text[end..next.start]
  if not signs.has('\n')
      and not begins_merged_range(text, next)
      and year_after_dash(text, next.end) is some(year) {
    return year
  }

  if is_period_word(text[next.start..next.end]) and not signs.has('.') { next.start } else { none }
}

// Returns where a year begins, if the signs at `from` have a dash on their first line, and the year
// is among the three words after it. Those are on its line, or on the next if it ends its line.
fn year_after_dash(text: [u8], from: Int) -> Int? {
  proved require 0 <= from <= text.size
  claim if result is some(year) { from <= year and begins_year(text, year) }

  var word = next_word(text, from)
  (on_line, below) = text[from..word.start].cut('\n')
  follows_dash = if below is some(margin) {
    ends_with_dash(on_line.trim_end()) and not margin.has('\n')
  } else {
    has_dash(on_line) or dash_entities.any(entity => on_line.contains(entity))
  }

  if not follows_dash { return none }
  for _ in 0..3 {
    invariant from <= word.start <= word.end <= text.size

    if has_just_year(text[word.start..]) { return word.start }
    next = next_word(text, word.end)
    if text[word.end..next.start].has('\n') { return none }
    word = next
  }

  none
}

// Merging may write "© 2010 © 2015-2016", which has to read back as the two lists that it was.
fn begins_merged_range(text: [u8], word: Span) -> Bool {
  proved require word.start <= word.end <= text.size

  word.end == word.start + 4
    and has_year(text[word.start..])
    and text[word.end..].strip_prefix("-") is some(last)
    and has_just_year(last)
    and follows_mark(text[..word.start])
}

fn has_just_year(word: [u8]) -> Bool { has_year(word) and word.skip(0, digits) == 4 }

fn ends_with_dash(text: [u8]) -> Bool {
  dashes.any(dash => text.ends_with(dash)) or dash_entities.any(entity => text.ends_with(entity))
}

// The word is empty if the text has no more.
fn next_word(text: [u8], from: Int) -> Span {
  proved require 0 <= from <= text.size
  claim from <= result.start <= result.end <= text.size

  var start = from
  while text.decode_char(start) is some((char, size)) and not is_word_char(char) {
    decreases text.size - start

    entity = dash_entities.first_where(one => text[start..].starts_with(one))
    start += entity?.size else size
  }

  var end = start
  while text.decode_char(end) is some((char, size)) and is_word_char(char) { end += size }
  Span { start, end }
}

fn is_word_char(char: Char) -> Bool { unicode.is_letter(char) or unicode.is_digit(char) }
