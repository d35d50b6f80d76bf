# Notes

## Open questions about the spec
- **May `© 2010 © 2015-2016` stay two readable lists?** By the rule on ranges, the hyphen makes 2010 unreadable. But that's just what merging makes of `© 2010 © 2015` and `© 2010 © 2016`, and it has to read back (rule 4). So a hyphen doesn't count if it's straight between two years that come straight after a mark.

## Rules that must always hold
1. A holder's merged years are exactly the years that the merged paragraphs gave that holder. None is added or lost.
2. Ranges ascend and never overlap or touch, and every run of consecutive years is one range.
3. Paragraphs merge only when their text matches exactly outside the year lists, and that text is never changed.
4. Reading a formatted year list back gives the same years. A merged paragraph, read again as a fragment, has the same lists and years.
5. A year list that can't be read is kept verbatim, no part of it is merged, and its paragraph never gains a year. That paragraph merges just with those whose unreadable lists match exactly, and whose readable lists each have the same years, however they're spelled.
6. In the layout by paragraph, every paragraph of every fragment is in the notice once, and lists exactly the components that it came from.
7. If a part of the bundle that isn't hidden can't be read, the call fails. It never returns a partial notice, or a file from outside the bundle.
8. Every file in the bundle is read into the notice, or is listed as left out (itself or its folder), or fails the call.
9. In the layout by paragraph, no two paragraphs have the same text.
10. A link to a hidden file, such as `a/LICENSE -> ../.env`, fails the call.
11. In the layout by license, every fragment can be read whole in one section. All of its paragraphs are there, in its own order, under its component, and changed only in their readable year lists.
12. In the layout by license, a paragraph names only components that have it at that place, and has exactly the years that its merged blocks gave. Years are never combined across blocks that stay apart, or across sections.
13. A notice that's given as a comment is all comment, whatever its fragments and its components' names hold. A script that it's put above does just what it did before. Taking off the comment's marks gives back the notice's text, byte for byte.
14. The notice holds text only from files that are in the named bundle and aren't hidden, even if the bundle changes during the call. A hard link counts as a file of its own.

## Other rules
- Every file that isn't hidden is a fragment, whatever its name. A tool whose bundle also holds code can pick the files itself, and call `merge`.
- Years aren't combined across different paragraphs. Each list is combined only with those at the same place in the paragraphs that merge with its own.
- Blank lines separate paragraphs. CRs at the end of a line and byte order marks at its start are dropped, and all other spacing has to match. The notice uses LF.
- A bundle's files are read in order of their paths. In the layout by paragraph, paragraphs come in the order that they first appear.
- A year list begins with four digits, in one of three places. Years aren't looked for anywhere else, so any other number is ordinary text, and isn't reported.
  - After a mark: "Copyright" or "Copyrighted" in any case, "Copr.", ©, Ⓒ, `&copy;`, "(c)" or "SPDX-FileCopyrightText:".
  - After its holder, on a line that begins with "Copyright", "COPYRIGHT", "Portions Copyright", © or "(C)", if it's the line's first number and ends the statement. It doesn't count after a word in lower case, a month in full or cut short, or a word such as "Act" or "Since".
  - At the start of a line that's indented under such a line, unless the line above ends with a dash, `&ndash;`, `&mdash;`, a word such as "to", or a number and a comma. Digits straight after an ASCII letter, as in `X11,`, aren't a number.
- In the last two places, and after a bare "(c)", a list has to begin with 19 or 20. If it would be readable but has a year before 1900, as in `(c) 2015, 1000 copies`, it's all ordinary text.
- A readable list has years from 1000 to 9999 and forward ranges, with commas between them. A range may use -, --, – or —, and spaces may surround a dash or a comma. A list that wraps over lines counts as one line, and is written on one. But a dash that begins a line may be a bullet or a comment, so it makes the list unreadable.
- Any other list is unreadable, such as `2015-present`, `2015-`, `1997-98`, `2018-2015`, `2015 to 2018` or `2015 2016`. The readable lists in its paragraph are still made minimal.
- A list that spans over a century is also unreadable, as in `2015, 1600 Main Street`, unless it's in order and has the notice's own dashes and spacing.
- Within that century rule, a number in a year's place is a year, as in `(c) 2000 copies` or `Copyright Acme, Sydney NSW 2000`.
- A sign that stands alone after the years only sets the holder off, so `2015 - Acme` and `2015 ~ Acme` aren't open ranges. Nor is wording that isn't known, such as `2015 et seq.`
- A list takes in the next year if only signs come between them, in any script, or on the same line one or two words with no capital from A to Z, or a dash and a word. So `2015 − 2020` with a minus sign, `2015 bis 2020` and `2015 - March 2020` are unreadable.
- In README.md's rule on ranges, a year is a word that begins with exactly four digits, such as `2020` or `2020年`, and the dashes include `~` and `−`. The list that's reported runs on to that year, or to the word for a period. Those words are to, through, thru, till, until, present, now, today, date, current, later, onward, onwards, ongoing, beyond, following, forward, ff, year and yyyy.
- A no-break space (U+00A0 or U+202F) counts as one space in deciding where a list begins and ends, even in a line's indentation. Outside a list it's kept, and has to match exactly. Inside one, it makes the list unreadable.
- Two consecutive years are a range, as in `2015-2016`.
- A link to a file in the bundle is followed, unless that file is hidden (rule 10), or the link climbs out by `..` on the way. Any other link, a pipe or a device fails the call. So does a file or a folder that becomes a link between being listed and being read, wherever it leads.
- A hidden link, pipe or unreadable entry is listed as left out, and doesn't fail the call. A link, or an entry that may not even be looked up, is listed without a slash. The paths are sorted by their bytes, with a folder's slash, so `.git-old` comes before `.git/`.
- A file with a NUL byte fails with the same reason as one that isn't UTF-8.
- A blank fragment adds nothing, and a bundle with no text gives an empty notice.
- In a component's name, each byte that isn't UTF-8 becomes a private-use character, and so does each byte of such a character. The bundle's own path is taken just as it's written.
- In the notice's text, a component's name is quoted as in JSON if it's blank, or has a comma, a quote or a control character.
- In the layout by license:
  - A paragraph is a credit if it has a year list, readable or not, or begins with © or "Copyright" in any case, after any spaces and tabs. A no-break space isn't skipped there. Every other paragraph is terms.
  - Fragments share a section when their terms are exactly the same paragraphs in the same order, or when they have only credits. A section gives its terms once, repeats included. A blank fragment is in none.
  - Sections come in the order of their first fragments. A section or a paragraph lists each component once, in the order of its own fragments.
  - A fragment's consecutive credits are a block, which is given after as many terms paragraphs as it followed in the fragment.
  - Blocks at one place become one if they're equally long and each pair of paragraphs, in order, would merge. Other blocks follow one another whole, in order of first appearance.
  - A section begins with `=== Components: `, its components and a blank line. One blank line separates paragraphs, and two separate sections.
  - A paragraph has its own `Components:` line only if it isn't for all of its section's components, in whatever order, or if its very first characters are `Components:` or `=== Components:`.
  - The small caller warns of an unreadable list for each paragraph that shows it, so one that's in two sections gives two warnings.
- In the notice as a comment:
  - With no `*/` in the notice, the comment is a line `/*!`, the notice's text in either layout, and a line `*/`, which ends with one line break.
  - With a `*/` anywhere, even in a component's name, each line comes after `//!` and one space, and an empty line becomes `//!`. The last ends with a line break, and there's no warning.
  - A text that's handed to `as_comment` with no line break at its end is given one.
  - The small caller takes `--comment` and `--by-license` before the folder, in either order and each at most once. Warnings never go into the comment.
