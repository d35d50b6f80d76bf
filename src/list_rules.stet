// Says what a year list is and where one may begin, for the claims in finding.stet.
//
// The words and characters are spelled out again here on purpose. The finder decides which text may
// be rewritten, so a change to its tables shouldn't pass unless these rules change too.

import ./year_lists { is_list_byte }

part proofs/list_rules

// The text from `start` to `end` begins with four digits, and cuts no number, word or character.
// It takes in none of the spacing after it, which would be lost when the list is rewritten.
pub spec fn is_whole(text: [u8], start: Int, end: Int) -> Bool {
  start + 4 <= end <= text.size
    and begins_year(text, start)
    and (start == 0 or not text[start - 1].is_digit())
    and (is_word_end(text, end) or no_break_size(text, end) > 0)
    and not text[end - 1].is_space()
}

pub spec fn begins_year(text: [u8], start: Int) -> Bool {
  0 <= start <= text.size - 4 and every at in start..start + 4 { text[at].is_digit() }
}

pub spec fn is_word_end(text: [u8], end: Int) -> Bool {
  end == text.size
    or (0 <= end < text.size
      and text[end] < 128
      and not text[end].is_letter()
      and not text[end].is_digit())
}

// The size of the no-break space at this position, or 0 if there's none.
pub spec fn no_break_size(text: [u8], at: Int) -> Int {
  if appears_at(text, "\u{a0}", at) { 2 } else if appears_at(text, "\u{202f}", at) { 3 } else { 0 }
}

// A list begins after a clear mark. One that begins with 19 or 20 may also follow a bare "(c)", be
// the first number on a copyright line, or begin a line that's indented further than an earlier
// one.
pub spec fn is_list_start(text: [u8], start: Int) -> Bool {
  0 <= start <= text.size
    and (is_marked(text[..start])
      or ((appears_at(text, "19", start) or appears_at(text, "20", start))
        and (is_labeled(text[..start]) or is_on_statement(text, start) or is_hanging(text, start))))
}

// ## Marks

const padding = ascii_set(" \t\n:,<[(")

// The text ends with a mark, apart from any padding. A "(c)" may follow the mark.
pub spec fn is_marked(before: [u8]) -> Bool {
  lead = before.trim_end_chars(padding)
  ends_in_mark(lead)
    or (ends_in(lead, "(c)") and ends_in_mark(lead[..lead.size - 3].trim_end_chars(whitespace)))
}

const whitespace = ascii_set(" \t\n\r\u{c}")

pub spec fn is_labeled(before: [u8]) -> Bool { ends_in(before.trim_end_chars(padding), "(c)") }

pub spec fn ends_in_mark(text: [u8]) -> Bool {
  ends_in(text, "copyright")
    or ends_in(text, "copyrighted")
    or ends_in(text, "copyrighttext")
    or ends_in(text, "copr.")
    or ends_in(text, "&copy;")
    or ends_in(text, "©")
    or ends_in(text, "Ⓒ")
}

pub spec fn ends_in(text: [u8], word: [u8]) -> Bool {
  word.size <= text.size and text[text.size - word.size..].equals_no_case_ascii(word)
}

// ## Copyright lines

// A line begins at `line_start`, and has nothing but its margin before `end`.
pub spec fn is_margin(text: [u8], line_start: Int, end: Int) -> Bool {
  0 <= line_start <= end <= text.size
    and (line_start == 0 or text[line_start - 1] == '\n')
    and every at in line_start..end { text[at] is ' ' | '\t' | '*' | '#' | '/' }
}

// A copyright line begins at `line_start`, and its margin has this size.
pub spec fn is_statement(text: [u8], line_start: Int, margin: Int) -> Bool {
  is_margin(text, line_start, line_start + margin) and is_opener(text, line_start + margin)
}

pub spec fn is_opener(text: [u8], at: Int) -> Bool {
  appears_at(text, "Copyright", at)
    or appears_at(text, "COPYRIGHT", at)
    or appears_at(text, "Portions Copyright", at)
    or appears_at(text, "©", at)
    or appears_at(text, "(C)", at)
}

pub spec fn has_statement_before(text: [u8], end: Int, margin: Int) -> Bool {
  any line_start in 0..end {
    line_start + margin < end and is_statement(text, line_start, margin)
  }
}

pub spec fn is_on_statement(text: [u8], start: Int) -> Bool {
  start <= text.size and any line_start in 0..start {
    (every at in line_start..start { text[at] != '\n' and not text[at].is_digit() })
      and any margin in 0..start - line_start { is_statement(text, line_start, margin) }
  }
}

pub spec fn is_hanging(text: [u8], start: Int) -> Bool {
  any line_start in 0..start {
    is_margin(text, line_start, start)
      and any margin in 0..start - line_start { has_statement_before(text, line_start, margin) }
  }
}

// The text has a mark or a "(c)" somewhere.
pub spec fn mentions_copyright(text: [u8]) -> Bool {
  any end in 0..=text.size { ends_in_mark(text[..end]) or ends_in(text[..end], "(c)") }
}
