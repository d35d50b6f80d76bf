// Compares `merge_by_license` with a plain model, and reads its text as a person would.
// Everything is drawn from a few choices, so that terms and blocks often match or nearly do.

import /notice_merger { merge, merge_by_license }
import /src/bundle { Fragment }
import /src/notices { Section, SectionParagraph }

// ## What's drawn

// Each @ stands for a year.
table Kind   | template: Str                 | is_credit: Bool {
  terms      | "Use freely."                 | false
  heading    | "=== Components: a"           | false
  ann        | "Copyright @ Ann"             | true
  bob        | "Parts are (c) @ Bob"         | true
  no_years   | "\tcopyright Cy"              | true
  unreadable | "© 2015-present Dee\n© @ Ann" | true
}

type Component = a | b | c
type NearbyYear = Int where 2010 <= it <= 2013

data Draft { kind: Kind, year: NearbyYear }

type Drafts = List<Draft> where it.size <= 4

data File { component: Component, drafts: Drafts }

fn Draft.text(self) -> Text { @kind.template.replace("@", "{@year}") }

fn File.fragment(self) -> Fragment {
  Fragment { component: @component.name, text: @drafts.map(draft => draft.text()).join("\n\n") }
}

// ## The model

fn File.terms(self) -> List<Text> {
  @drafts.filter(draft => not draft.kind.is_credit).map(draft => draft.text())
}

// The credits that have this many terms paragraphs before them, each as a fragment of its own.
fn File.block(self, place: Int) -> List<Fragment> {
  var block = List<Fragment>()
  for at, draft in @drafts {
    if draft.kind.is_credit and @drafts[..at].count(other => not other.kind.is_credit) == place {
      block.push(Fragment { component: @component.name, text: draft.text() })
    }
  }

  block
}

// The layout by paragraph says which credits merge, and how their years are written.
fn become_one(a: [Fragment], b: [Fragment]) -> Bool {
  if a.size != b.size { return false }
  for at, credit in a {
    if merge([credit, b[at]]).paragraphs.size != 1 { return false }
  }

  true
}

fn model_credits(blocks: [List<Fragment>]) -> List<SectionParagraph> {
  var credits = List<SectionParagraph>()
  for position, block in blocks {
    if blocks[..position].any(earlier => become_one(earlier, block)) { continue }
    alike = blocks.filter(other => become_one(other, block))
    for at in 0..block.size {
      merged = merge(alike.map(other => other[at])).paragraphs[0]
      credits.push(SectionParagraph {
        text: merged.text,
        components: merged.components,
        unreadable_years: merged.unreadable_years,
        is_credit: true,
      })
    }
  }

  credits
}

fn model_section(files: [File]) -> Section {
  var components = List<Text>(), paragraphs = List<SectionParagraph>()
  for file in files { components.push_unique(file.component.name) }
  terms = files[0].terms()
  for place in 0..=terms.size {
    paragraphs.append(model_credits(files.map(file => file.block(place))))
    if terms.get(place) is some(text) {
      paragraphs.push(SectionParagraph { text, components, unreadable_years: [], is_credit: false })
    }
  }

  Section { components, paragraphs }
}

fn model_text(sections: [Section]) -> Text {
  var lines = List<Text>()
  for section in sections {
    if not lines.is_empty() { lines.extend(["", ""]) }
    lines.push("=== Components: {section.components.join(", ")}")
    for paragraph in section.paragraphs {
      lines.push("")
      is_for_all = section.components.all(name => paragraph.components.has(name))
      if not is_for_all or paragraph.text == Kind.heading.template {
        lines.push("Components: {paragraph.components.join(", ")}")
      }

      lines.push(paragraph.text)
    }
  }

  lines.map(line => "{line}\n").join("")
}

fn expect_agreement(files: [File]) {
  filled = files.filter(file => file.drafts.size > 0)
  var expected = List<Section>()
  for at, file in filled {
    if filled[..at].any(earlier => earlier.terms() == file.terms()) { continue }
    expected.push(model_section(filled.filter(other => other.terms() == file.terms())))
  }

  notice = merge_by_license(files.map(file => file.fragment()))
  expect notice.sections == expected
  expect notice.text == model_text(expected)
}

test "the layout by license agrees with the model" (files: List<File>) { expect_agreement(files) }

// Drawn blocks of several credits seldom match.
test "every pair of fragments with three paragraphs agrees with the model" {
  kinds = [Kind.terms, :ann, :unreadable]
  other_year = each(2010, 2011)
  expect_agreement([(Component.a, 2010), (Component.b, other_year)].map(((component, year)) => {
    File { component, drafts: List.filled_by(3, _ => Draft { kind: kinds[each(0..3)], year }) }
  }))
}

// ## What a reader sees

// The paragraphs that a section's text gives for a component, going by its headings alone.
fn paragraphs_for(component: Str, section: Str) -> List<Text> {
  parts = section.split_text("\n\n").list()
  parts[1..].filter_map(part => {
    (heading, text) = if part.starts_with("Components: ") {
      part.cut('\n')
    } else {
      (parts[0], part)
    }

    names = heading.cut_text(": ").1 else panic("a heading has a colon")
    if names.split_text(", ").has(component) { text.map(shown => "{shown}") } else { none }
  })
}

fn Draft.is_shown_by(self, text: Str) -> Bool {
  (before, rest) = @kind.template.cut('@')
  after = rest else return text == before
  list = text.strip_prefix(before)?.strip_suffix(after) else return false
  list.split_text(", ").any(range => range[..4] <= "{@year}" <= range[range.size - 4..])
}

test "every fragment can be read whole in one section of the text" (files: List<File>) {
  text = merge_by_license(files.map(file => file.fragment())).text
  for file in files.filter(file => file.drafts.size > 0) {
    expect text.trim_suffix("\n").split_text("\n\n\n").any(section => {
      var found = 0
      for shown in paragraphs_for(file.component.name, section) {
        if file.drafts.get(found) is some(draft) and draft.is_shown_by(shown) { found += 1 }
      }

      found == file.drafts.size
    })
  }
}

test "fragments under other terms change nothing in a section" (
  ours: List<File>,
  theirs: List<File>,
) {
  fragments = ours.map(file => file.fragment())
  others = theirs.map(file => Fragment { ..file.fragment(), text: "{file.fragment().text}\n\nGPL" })
  expect merge_by_license(fragments + others).text.starts_with(merge_by_license(fragments).text)
}
