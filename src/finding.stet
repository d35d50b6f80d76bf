// Finds the copyright year lists in a paragraph, whether or not they can be read.
//
// Mistaking other text for years would merge paragraphs that say different things, while missing a
// list only leaves two paragraphs apart. So a list begins only where the text around it is clear.
// But it runs on through anything that might belong to it, so that "2015 to present" is one
// unreadable list, and not the year 2015 and a holder.

// The bytes from `start` up to, but not including, `end`.
pub data Span { start: Size, end: Size }

const digits = ascii_set("0123456789")

// Returns where the year lists are, in order.
pub fn find_year_lists(text: [u8]) -> List<Span> {
  other_starts = starts_away_from_marks(text)
  var spans = List<Span>(), from = 0
  while text[from..].find_in(digits) is some(offset) {
    start = from + offset
    if follows_mark(text[from..start], text[start..]) or other_starts.has(start) {
      from = list_end(text, start)
      spans.push(Span { start, end: from })
    } else {
      from = text.skip(start, digits)
    }
  }

  spans
}

// ## Where a list begins

const marks: List<Text> = ["copyright", "copyrighted", "copyrighttext", "copr.", "©", "Ⓒ", "&copy;"]
const after_mark = ascii_set(" \t\n:,<[(")

// Tests for a list that comes straight after its mark, as in "Copyright (c) 2015".
fn follows_mark(before: [u8], number: [u8]) -> Bool {
  lead = before.trim_end_chars(after_mark)
  if not lead.ends_with_no_case_ascii("(c)") { return ends_with_mark(lead) and has_year(number) }

  // On its own, "(c)" may only be a clause's label, as in "(c) 1000 copies".
  has_recent_year(number) or (has_year(number) and ends_with_mark(lead[..lead.size - 3].trim_end()))
}

// A line's margin is its indentation, along with any comment characters.
const margin_bytes = ascii_set(" \t*#/")
const statement_openers: List<Text> = ["Copyright", "COPYRIGHT", "Portions Copyright", "©", "(C)"]

// Returns the starts of the lists that follow their holder, or hang under a copyright line:
//
//     Copyright IBM Corp. 2015
//               2016 Ann Lee
fn starts_away_from_marks(text: [u8]) -> Set<Int> {
  var starts = Set<Int>(), line_start = 0
  var statement_margin: Int? = none
  for line in text.split('\n') {
    margin = line.skip(0, margin_bytes)
    opens_statement = statement_openers.any(opener => line[margin..].starts_with(opener))
    hangs = statement_margin is some(above) and margin > above
    if not hangs {
      statement_margin = if opens_statement { margin } else { none }
    }

    if line.find_in(digits) is some(column) and has_recent_year(line[column..]) {
      start = line_start + column
      if (hangs and column == margin)
          or (opens_statement
            and ends_with_holder(line[..column])
            and ends_statement(text, start)) {
        starts.add(start)
      }
    }

    line_start += line.size + 1
  }

  starts
}

// A year after one of these belongs to a law, an address or a date.
const not_holders = """
  Act Treaty Convention Directive Regulations Law Box Suite Version
  January February March April May June July August September October November December
  """

// A word in lower case is prose, as in "Copyright Treaty of 1996".
fn ends_with_holder(lead: [u8]) -> Bool {
  word = lead.trim_end_chars(after_mark).words().last() else return false
  after_mark.has(lead[lead.size - 1])
    and word[0] is not 'a'..='z'
    and not not_holders.words().any(other => word.equals_no_case_ascii(other))
}

// A number with more after it is part of the holder's name, as in "Copyright Studio 2000 Ltd".
fn ends_statement(text: [u8], start: Int) -> Bool {
  rest = text[list_end(text, start)..].cut('\n').0.trim_start_chars(after_mark)
  rest.is_empty() or rest[0] is '.' | ')' or rest.starts_with_no_case_ascii("all rights")
}

fn ends_with_mark(text: [u8]) -> Bool { marks.any(mark => text.ends_with_no_case_ascii(mark)) }

fn has_year(number: [u8]) -> Bool {
  number.size >= 4 and number[..4].all(byte => byte.is_digit())
}

fn has_recent_year(number: [u8]) -> Bool {
  has_year(number) and (number.starts_with("19") or number.starts_with("20"))
}

// ## Where a list ends

const punctuation = ascii_set_where(byte => not byte.is_letter() and not byte.is_digit())
const word_stops = ascii_set(" \t\n,;:()<>[]\"'")
const long_dashes: List<Text> = ["–", "—"]

// These can't be read as years, but they change what the years before them mean.
const period_words: List<Text> = [
  "to", "through", "thru", "till", "until", "present", "now", "today", "date", "current", "later",
  "onward", "onwards", "ongoing", "beyond",
]

fn list_end(text: [u8], start: Int) -> Int {
  var end = word_end(text, start), from = end
  loop {
    next = gap_end(text, from)
    after = word_end(text, next)
    word = text[next..after]
    if word.is_empty() { return end }

    if continues_list(text[from..next], word) {
      end = after
    } else if not (word.equals_no_case_ascii("and") or word.equals_no_case_ascii("or")) {
      return end
    }

    from = after
  }
}

fn continues_list(gap: [u8], word: [u8]) -> Bool {
  if has_year(word) { return true }

  // The end of a sentence ends the list, and so does the end of a line with nothing left hanging.
  (on_line, next_line) = gap.cut('\n')
  has_dash = on_line.has('-') or long_dashes.any(dash => on_line.contains(dash))
  if gap.starts_with(".") or (next_line is not none and not has_dash and not on_line.has(',')) {
    return false
  }

  // "98" may be a year, while "3Com" is a holder. After a dash, a holder starts with a capital.
  (word[0].is_digit() and not word.any(byte => byte.is_letter()))
    or period_words.any(period_word => word.equals_no_case_ascii(period_word))
    or (has_dash and word[0] is 'a'..='z')
}

// A word keeps what's attached to it, as in "2015-" or "2015+", apart from a full stop.
fn word_end(text: [u8], start: Int) -> Int {
  end = start + text[start..].find_in_or_end(word_stops)
  if text[start..end].ends_with(".") { end - 1 } else { end }
}

// Skips the spaces, punctuation and dashes between two words.
fn gap_end(text: [u8], start: Int) -> Int {
  var end = text.skip(start, punctuation)
  while long_dashes.first_where(dash => text[end..].starts_with(dash)) is some(dash) {
    end = text.skip(end + dash.size, punctuation)
  }

  end
}
