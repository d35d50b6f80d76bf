// Sets a paragraph's year lists apart from its wording.

import ./finding { Span, find_year_lists }
import ./list_rules { mentions_copyright }
import ./year_lists { format_years, list_text, list_text_spells, read_years, spells_list }
import ./years { YearRange, is_minimal }

// A year list as it's written, and its ranges if it can be read.
pub type YearList { pub readonly written: Text, pub readonly ranges: List<YearRange>? }
  claim if @ranges is some(ranges) {
    spells_list(@written, ranges) and not is_doubtful(@written, ranges)
  } else {
    every ranges: List<YearRange> {
      if spells_list(@written, ranges) { is_doubtful(@written, ranges) }
    }
  }

// A number that's over a century from another may not be a year, as in "2015, 1600 Main Street".
// Such a list is read only if it's in order, and is spelled as the notice would spell it.
spec fn is_doubtful(written: [u8], ranges: [YearRange]) -> Bool {
  (any early in ranges {
    any late in ranges { late.last - early.first > 100 }
  })
    and (written != list_text(ranges)
      or any at in 1..ranges.size { ranges[at].first < ranges[at - 1].first })
}

pub fn YearList.read(written: Str) -> YearList {
  claim result.written == written

  if read_years(written) is some(ranges) and is_clearly_years(written, ranges) {
    YearList { written, ranges }
  } else {
    YearList { written, ranges: none }
  }
}

fn is_clearly_years(written: Str, ranges: [YearRange]) -> Bool {
  claim result == not is_doubtful(written, ranges)

  earliest = ranges.min_by(range => range.first) else return true
  ranges.all(range => range.last - earliest.first <= 100)
    or (written == format_years(ranges) and ranges.map(range => range.first).is_sorted())
}

pub fn YearList.of(take ranges: List<YearRange>) -> YearList {
  proved require is_minimal(ranges)
  claim result.ranges == old ranges and result.written == list_text(old ranges)

  proof list_text_spells(ranges)
  YearList { written: format_years(ranges), ranges }
}

// The wording is the text before, between and after the lists.
pub data Paragraph { wording: List<Text>, lists: List<YearList> }
  where wording.size == lists.size + 1

// The text up to the end of the last of these lists.
spec fn woven(wording: [Text], lists: [YearList]) -> [u8] {
  if lists.size == 0 or wording.size == 0 { return [] }
  woven(wording[..wording.size - 1], lists[..lists.size - 1])
    + wording[wording.size - 1]
    + lists[lists.size - 1].written
}

pub spec fn text_of(paragraph: Paragraph) -> [u8] {
  count = paragraph.lists.size
  woven(paragraph.wording[..count], paragraph.lists) + paragraph.wording[count]
}

spec fn end_before(spans: [Span], at: Int) -> Int {
  if spans.get(at - 1) is some(span) { span.end } else { 0 }
}

pub fn Paragraph.parse(text: Str) -> Paragraph {
  // Wherever the lists are found, no text is lost or changed.
  claim text_of(result) == text

  // Its lists are just those that were found, each at its own position.
  spec spans = find_year_lists(text)
  claim result.lists.size == spans.size and every at, span in spans {
    result.wording[at] == text.bytes[end_before(spans, at)..span.start]
      and result.lists[at].written == text.bytes[span.start..span.end]
  }

  claim if not mentions_copyright(text) { result.lists.size == 0 }

  var wording = List<Text>(), lists = List<YearList>(), from = 0
  for done, span in find_year_lists(text) {
    invariant woven(wording, lists) == text.bytes[..from]
    invariant from == end_before(spans, done) and lists.size == done and wording.size == done

    wording.push(text[from..span.start])
    lists.push(YearList.read(text[span.start..span.end]))
    from = span.end
  }

  wording.push(text[from..])
  Paragraph { wording, lists }
}

pub fn Paragraph.text(self) -> Text {
  claim result == text_of(self)

  var text = ""
  for at, list in @lists {
    text.add(@wording[at])
    text.add(list.written)
  }

  text + @wording[@lists.size]
}
