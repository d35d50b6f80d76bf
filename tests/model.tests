// Compares `merge` with a plain model, which knows each paragraph's years because it wrote them.
// Everything is drawn from a few choices, so that paragraphs often merge or nearly do.

import /notice_merger { merge }
import /src/bundle { Fragment }
import /src/notices { NoticeParagraph }

// ## What's drawn

// Each @ stands for a year list.
table Layout    | template: Str {
  mark_first    | "Copyright (c) @ Acme"
  other_holder  | "Copyright (c) @ Acme Ltd"
  holder_first  | "Copyright Acme, @."
  hanging       | "Copyright:\n    @ Åsa"
  web_page      | "Copyright\u{a0}(c)\u{202f}@\u{a0}Acme"
  in_prose      | "Version 2004 is © @, by 3Com.\nSee 2015."
  other_prose   | "Version 2004 is © @, by 3Com.\nSee 2016."
  two_holders   | "© @ Ann\n© @ Bob"
  swapped       | "© @ Bob\n© @ Ann"
  three_holders | "Copyright @ Ann, (c) @ Bob\nCopyright Cy @"
  no_years      | "Use freely,\n  with no warranty."
}

table Unreadable | spelling: Str {
  open_ended     | "2015-present"
  backward       | "2018-2015"
}

table Punctuation | dash: Str | comma: Str {
  usual           | "-"       | ", "
  tight           | "--"      | ","
  loose           | " – "     | " , "
}

table LineEnding | spelling: Str {
  unix           | "\n"
  windows        | "\r\n"
}

table Separator | spelling: Str {
  empty_line    | "\n\n"
  spaces        | "\n \t\n\n"
}

type Component = a | b | c
type NearbyYear = Int where 2010 <= it <= 2022
type Singles = List<NearbyYear> where it.size <= 3

type Years =
  | single(NearbyYear)
  | several(Singles, NearbyYear, NearbyYear, Punctuation)
  | unreadable(Unreadable)

// The layout uses as many of the lists as it has room for.
data Draft { layout: Layout, lists: [Years; 3] }

data File {
  component: Component,
  drafts: List<Draft>,
  separator: Separator,
  line_ending: LineEnding,
}

fn Years.written(self) -> Text {
  match self {
    :single(year) => "{year}"
    :several(singles, one, other, style) => singles.map(year => "{year}{style.comma}").join("")
      + "{min(one, other)}{style.dash}{max(one, other)}"
    :unreadable(list) => list.spelling
  }
}

fn Years.has(self, year: Int) -> Bool {
  match self {
    :single(single) => single == year
    :several(singles, one, other, _) =>
      singles.any(single => single == year) or min(one, other) <= year <= max(one, other)
    :unreadable(_) => false
  }
}

fn Layout.filled(self, lists: [Text]) -> Text {
  var text = copy @template
  for list in lists { text = text.replace_first("@", list) }
  text
}

fn Draft.used_lists(self) -> List<Years> { copy @lists[..@layout.template.count("@")] }

fn Draft.text(self) -> Text { @layout.filled(@used_lists().map(years => years.written())) }

fn File.fragment(self) -> Fragment {
  text = @drafts.map(draft => draft.text()).join(@separator.spelling)
  Fragment { component: @component.name, text: text.replace("\n", @line_ending.spelling) }
}

// ## The model

fn Draft.merges_with(self, other: Draft) -> Bool {
  is_readable = (@used_lists() + other.used_lists()).all(years => years is not :unreadable(_))
  @layout == other.layout and (is_readable or @meanings() == other.meanings())
}

// An unreadable list stands for its own text, and any other for its years, however it's spelled.
fn Draft.meanings(self) -> List<Text> { @used_lists().map(years => model_years([years])) }

fn model_years(lists: [Years]) -> Text {
  if lists[0] is :unreadable(list) { return list.spelling }

  var runs = List<Text>(), first = 0
  for year in 2010..=2022 {
    if not lists.any(list => list.has(year)) { continue }
    if not lists.any(list => list.has(year - 1)) { first = year }
    if not lists.any(list => list.has(year + 1)) {
      runs.push(if first == year { "{year}" } else { "{first}-{year}" })
    }
  }

  runs.join(", ")
}

fn model_paragraph(first: Draft, files: [File]) -> NoticeParagraph {
  var alike = List<Draft>(), components = List<Text>()
  for file in files {
    for draft in file.drafts {
      if not draft.merges_with(first) { continue }
      alike.push(draft)
      components.push_unique(file.component.name)
    }
  }

  own_lists = first.used_lists()
  lists = List.filled_by(own_lists.size, at => model_years(alike.map(draft => draft.lists[at])))
  NoticeParagraph {
    text: first.layout.filled(lists),
    components,
    unreadable_years: own_lists
      .filter(years => years is :unreadable(_))
      .map(years => years.written()),
  }
}

fn expect_agreement(files: [File]) {
  var firsts = List<Draft>()
  for draft in files.flat_map(file => file.drafts) {
    if not firsts.any(first => first.merges_with(draft)) { firsts.push(draft) }
  }

  expected = firsts.map(first => model_paragraph(first, files))
  notice = merge(files.map(file => file.fragment()))
  expect notice.paragraphs == expected
  expect notice.text
    == expected.map(one => "Components: {one.components.join(", ")}\n{one.text}\n").join("\n")
}

test "merging agrees with the model" (files: List<File>) { expect_agreement(files) }

// Drawn paragraphs with several holders are seldom copies, or differ in just one list.
test "every pair of paragraphs with two holders agrees with the model" {
  choices: List<Years> = [
    :single(2015),
    :single(2016),
    :several([2016], 2015, 2015, :tight),
    :several([], 2015, 2016, :loose),
    :unreadable(:open_ended),
    :unreadable(:backward),
  ]

  expect_agreement([Component.a, :b].map(component => {
    lists = [choices[each(0..choices.size)], choices[each(0..choices.size)], choices[0]]
    drafts: List<Draft> = [Draft { layout: :two_holders, lists }]
    File { component, drafts, separator: :empty_line, line_ending: :unix }
  }))
}
