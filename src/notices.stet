// The notices that a caller gets back.

// ## The layout by paragraph

pub data NoticeParagraph {
  // The paragraph with its merged years. Its lines are joined by LF, and none follows the last.
  text: Text,
  // Where it came from, in the order of the fragments and without repeats.
  components: List<Text>,
  // The year lists that were kept verbatim, for someone to look at.
  unreadable_years: List<Text>,
}

pub data Notice {
  // The whole notice, ready to save. Each paragraph comes under a line that lists its components.
  text: Text,
  // The same paragraphs, for a layout of your own. They're in the order that they first appear.
  paragraphs: List<NoticeParagraph>,
  // The hidden files and folders, which weren't read, for someone to look at. These are paths below
  // the bundle, in order, and a folder's ends with a slash.
  left_out: List<Text>,
}

// ## The layout by license

// These are as in a `NoticeParagraph`. A paragraph that isn't a credit is terms.
pub data SectionParagraph {
  text: Text,
  components: List<Text>,
  unreadable_years: List<Text>,
  is_credit: Bool,
}

// The fragments that have the same terms.
pub data Section {
  // Where it came from, in the order of the fragments and without repeats.
  components: List<Text>,
  // The terms, with each block of credits at the place where its fragments have it.
  paragraphs: List<SectionParagraph>,
}

pub data NoticeByLicense {
  // The whole notice, ready to save. Each section comes under a line that lists its components.
  text: Text,
  // The same sections, for a layout of your own. They're in the order of their first fragments.
  sections: List<Section>,
  // The hidden files and folders, as in a `Notice`.
  left_out: List<Text>,
}
