// Sets a paragraph's year lists apart from its wording.

import ./finding { find_year_lists }
import ./year_lists { format_years, list_text, list_text_spells, read_years, spells_list }
import ./years { YearRange }

// A year list as it's written, and its ranges if it can be read.
pub type YearList { pub readonly written: Text, pub readonly ranges: List<YearRange>? }
  claim if @ranges is some(ranges) {
    spells_list(@written, ranges)
  } else {
    every ranges: List<YearRange> { not spells_list(@written, ranges) }
  }

pub fn YearList.read(written: Str) -> YearList {
  claim result.written == written

  YearList { written, ranges: read_years(written) }
}

pub fn YearList.of(take ranges: List<YearRange>) -> YearList {
  claim result.ranges == old ranges and result.written == list_text(old ranges)

  proof list_text_spells(ranges)
  YearList { written: format_years(ranges), ranges }
}

// The wording is the text before, between and after the lists.
pub data Paragraph { wording: List<Text>, lists: List<YearList> }
  where wording.size == lists.size + 1

// The text up to the end of the last of these lists.
pub spec fn woven(wording: [Text], lists: [YearList]) -> [u8] {
  if lists.size == 0 or wording.size == 0 { return [] }
  woven(wording[..wording.size - 1], lists[..lists.size - 1])
    + wording[wording.size - 1]
    + lists[lists.size - 1].written
}

pub spec fn text_of(paragraph: Paragraph) -> [u8] {
  count = paragraph.lists.size
  woven(paragraph.wording[..count], paragraph.lists) + paragraph.wording[count]
}

pub fn Paragraph.parse(text: Str) -> Paragraph {
  // Wherever the lists are found, no text is lost or changed.
  claim text_of(result) == text

  var wording = List<Text>(), lists = List<YearList>(), from = 0
  for span in find_year_lists(text) {
    invariant woven(wording, lists) == text.bytes[..from]

    wording.push(text[from..span.start])
    lists.push(YearList.read(text[span.start..span.end]))
    from = span.end
  }

  wording.push(text[from..])
  Paragraph { wording, lists }
}

pub fn Paragraph.text(self) -> Text {
  claim result == text_of(self)

  var text = ""
  for at, list in @lists {
    text.add(@wording[at])
    text.add(list.written)
  }

  text + @wording[@lists.size]
}
