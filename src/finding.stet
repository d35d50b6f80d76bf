// Finds the copyright year lists in a paragraph, whether or not they can be read.
//
// Mistaking other text for years would merge paragraphs that say different things, while missing a
// list only leaves two paragraphs apart. So a list begins only where the text around it is clear.
// But it runs on through anything that might belong to it, so that "2015 to present" is one
// unreadable list, and not the year 2015 and a holder.
//
// A year straight after a mark always begins a list. list_starts.stet decides about any other, and
// list_ends.stet decides where each list ends.

import ./list_ends { list_end }
import ./list_rules {
  begins_year, every_start_has_a_mark, has_statement_before, is_list_start, is_marked, is_whole,
  mentions_copyright, no_mark_inside,
}
import ./list_starts { follow_lines, has_early_year, may_begin_list }
import ./spacing { Respaced, a_list_stays_whole, respacing_makes_no_mark, with_plain_spaces }
import ./vocabulary {
  digits, follows_mark, starts_with_recent_year, starts_with_four_or_more_digits,
}

// The bytes from `start` up to, but not including, `end`.
pub data Span { start: Size, end: Size }

spec fn has_marked_years(spans: [Span], text: [u8], end: Int) -> Bool {
  every at in 0..end {
    if begins_year(text, at) and is_marked(text[..at]) {
      any span in spans { span.start <= at < span.end }
    }
  }
}

// Returns where the year lists are, in order.
pub fn find_year_lists(text: [u8]) -> List<Span> {
  claim never panics
  claim terminates
  claim every span in result { is_whole(text, span.start, span.end) }
  claim every at in 1..result.size { result[at - 1].end < result[at].start }
  claim if result.size > 0 { mentions_copyright(text) }

  // They begin and end just where they would if each no-break space were a plain one.
  spec respaced = with_plain_spaces(text)
  claim result == find_in_plain_text(respaced.text).map(span => original_span(respaced, span))

  plain = with_plain_spaces(text)
  found = find_in_plain_text(plain.text)
  prove if found.size > 0 { mentions_copyright(text) } by {
    every_start_has_a_mark(plain.text, found[0].start)
    respacing_makes_no_mark(text, plain)
  }

  prove every span in found {
    is_whole(text, plain.origin(span.start), plain.origin(span.end))
  } by {
    a_list_stays_whole(text, plain, span.start, span.end)
  }

  found.map(span => original_span(plain, span))
}

fn original_span(plain: Respaced, span: Span) -> Span {
  Span { start: plain.origin(span.start), end: plain.origin(span.end) }
}

// From here on, the text has no no-break spaces.
fn find_in_plain_text(text: [u8]) -> List<Span> {
  claim never panics
  claim terminates
  claim every span in result { is_whole(text, span.start, span.end) }
  claim every at in 1..result.size { result[at - 1].end < result[at].start }

  // A number anywhere else is never taken for a year.
  claim every span in result { is_list_start(text, span.start) }

  // A year that follows a clear mark is always in a list.
  claim has_marked_years(result, text, text.size)

  var spans = List<Span>(), from = 0
  var statement_margin: Int? = none
  while text[from..].find_in(digits) is some(offset) {
    // The search never resumes in the middle of a number.
    invariant 0 <= from <= text.size
      and (from == 0 or from == text.size or not text[from].is_digit())
    invariant every span in spans { is_whole(text, span.start, span.end) and span.end <= from }
    invariant has_marked_years(spans, text, from)

    // A line can only hang under a copyright line that was really passed.
    invariant if statement_margin is some(above) { has_statement_before(text, from, above) }
    decreases text.size - from

    start = from + offset
    setting = follow_lines(text, from, start, edit statement_margin)
    if starts_with_four_or_more_digits(text[start..]) and follows_mark(text[..start]) {
      from = list_end(text, start)
      spans.push(Span { start, end: from })
    } else if starts_with_recent_year(text[start..]) and may_begin_list(text, start, setting) {
      from = list_end(text, start)
      if has_early_year(text[start..from]) {
        proof no_mark_inside(text, start, from)
      } else {
        spans.push(Span { start, end: from })
      }
    } else {
      from = text.skip(start, digits)
      proof no_mark_inside(text, start, from)
    }
  }

  spans
}
