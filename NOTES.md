# Notes

## Rules that must always hold
1. A holder's merged years are exactly the years that the merged paragraphs gave that holder. None is added or lost.
2. Ranges ascend and never overlap or touch, and every run of consecutive years is one range.
3. Paragraphs merge only when their text matches exactly outside the year lists, and that text is never changed.
4. Reading a formatted year list back gives the same years. A merged paragraph, read again as a fragment, has the same lists and years.
5. A year list that can't be read is kept verbatim, no part of it is merged, and its paragraph never gains a year. That paragraph merges just with those whose unreadable lists match exactly, and whose readable lists each have the same years, however they're spelled.
6. In the layout by paragraph, every paragraph of every fragment is in the notice once, and lists exactly the components that it came from. No two paragraphs have the same text.
7. In the layout by license, every fragment can be read whole in one section. All of its paragraphs are there, in its own order, under its component, and changed only in their readable year lists.
8. In the layout by license, a paragraph names only components that have it at that place, and has exactly the years that its merged blocks gave. Years are never combined across blocks that stay apart, or across sections.
9. Every file in the bundle is read into the notice, or is listed as left out (itself or its folder), or fails the call. If a part that isn't hidden can't be read, the call fails, and never returns a partial notice.
10. The notice holds text only from files that are in the named bundle and aren't hidden, even if the bundle changes during the call. So a link to any other file, such as `a/LICENSE -> ../.env`, fails the call. A hard link counts as a file of its own.
11. A notice that's given as a comment is all comment, whatever its fragments and its components' names hold. A script that it's put above does just what it did before. Taking off the comment's marks gives back the notice's text, byte for byte.

## Other rules

### Paragraphs
- Blank lines separate paragraphs. CRs at the end of a line and byte order marks at its start are dropped, and all other spacing has to match. The notice uses LF.
- A year list is combined only with those at the same position in the paragraphs that merge with its own.
- A no-break space (U+00A0 or U+202F) counts as one space in deciding where a list begins and ends, even in a line's indentation. Inside a list, it makes the list unreadable.

### Where a year list begins
A list begins with four digits, in one of three settings:
- After a mark: "Copyright" or "Copyrighted" in any case, "Copr.", ©, Ⓒ, `&copy;`, "(c)" or "SPDX-FileCopyrightText:".
- After its holder, on a line that begins with "Copyright", "COPYRIGHT", "Portions Copyright", © or "(C)", if it's the line's first number and ends the statement. It doesn't count after a word in lower case, a month in full or cut short, or a word such as "Act" or "Since".
- At the start of a line that's indented under such a line, unless the line above ends with a dash, `&ndash;`, `&mdash;`, a time word, or a number and a comma. Digits straight after an ASCII letter, as in `X11,`, aren't a number.

In the last two settings, and after a bare "(c)", a list has to begin with 19 or 20. If it would be readable but has a year before 1900, as in `(c) 2015, 1000 copies`, it's all ordinary text.

### Where a year list ends
- The time words are to, through, thru, till, until, present, now, today, date, current, later, onward, onwards, ongoing, beyond, following, forward, ff, year and yyyy, in any case. The dashes include `~` and `−`.
- A list takes in the next year if only signs come between them, in any script, or on the same line one or two words with no capital from A to Z, or a dash and a word. So `2015 − 2020` with a minus sign, `2015 bis 2020` and `2015 - March 2020` are unreadable.
- A list takes in a word that begins with a to z after a dash on the list's line, as in `2010 - ann`. It doesn't after `&ndash;` or `&mdash;`, or if a full stop has ended the list.
- **The rule on ranges.** A list that may be only part of a range runs on to the time word or the year that shows it, and so is unreadable. In this rule, a word is a run of letters or digits, a year is a word that begins with exactly four digits, such as `2020` or `2020年`, and `&ndash;` and `&mdash;` are dashes too. It applies in two cases:
  - The next word is a time word, whatever signs or line break come between, other than a full stop. That covers `**2010 onwards**`, but also `2010 To-Do Inc`.
  - A dash on the list's line comes before the second word after it, and a year is among the three words after that dash. Those are on the dash's line, or on the next if the dash ends its line. That covers `2010 - March 3, 2020`, but also `2010 Jean-Luc 2016`. A hyphen doesn't count if it's straight between two years that come straight after a mark. So `© 2010 © 2015-2016` stays two readable lists, since merging writes that text and it has to read back (rule 4).

### Which lists are readable
- A readable list has years from 1000 to 9999 and forward ranges, with commas between them. A range may use -, --, – or —, and spaces may surround a dash or a comma. A list that wraps over lines counts as one line, and is written on one. But a dash that begins a line may be a bullet or a comment, so it makes the list unreadable.
- Any other list is unreadable, such as `2015-`, `1997-98`, `2018-2015`, `2015 to 2018` or `2015 2016`. The readable lists in its paragraph are still made minimal.
- A list that spans over a century is also unreadable, as in `2015, 1600 Main Street`, unless it's in order and has the notice's own dashes and spacing.

### The bundle
- Files are read in order of their paths. A blank one adds nothing, and a bundle with no text gives an empty notice.
- A link to a file in the bundle is followed, unless that file is hidden (rule 10), or the link climbs out by `..` on the way. Any other link, a pipe or a device fails the call. So does a file or a folder that becomes a link between being listed and being read, wherever it leads.
- A hidden link, pipe or unreadable entry is listed as left out, and doesn't fail the call. What's left out is listed by its path below the bundle. A folder's ends with a slash, but not a link's, or that of an entry that may not even be looked up. The paths are sorted by their bytes, with that slash, so `.git-old` comes before `.git/`.
- A file with a NUL byte fails with the same reason as one that isn't UTF-8.
- In a component's name, each byte that isn't UTF-8 becomes a private-use character, and so does each byte of such a character. The bundle's own path is taken just as it's written.
- In the notice's text, a component's name is quoted as in JSON if it's blank, or has a comma, a quote or a control character.

### The layout by license
- A paragraph is a credit if it has a year list, readable or not, or begins with © or "Copyright" in any case, after any plain spaces and tabs. Every other paragraph is terms.
- Fragments share a section when their terms are exactly the same paragraphs in the same order, or when they have only credits. A section gives its terms once, repeats included. A blank fragment is in none.
- Sections come in the order of their first fragments. A section or a paragraph lists each component once, in the order of its own fragments.
- A fragment's consecutive credits are a block. Its place is the number of terms paragraphs before it, in the fragment and in the section.
- Blocks at one place become one if they're equally long and each pair of paragraphs, in order, would merge. Other blocks follow one another whole, in order of first appearance.
- A section begins with `=== Components: `, its components and a blank line. One blank line separates paragraphs, and two separate sections.
- A paragraph has its own `Components:` line only if it isn't for all of its section's components, in whatever order, or if its very first characters are `Components:` or `=== Components:`.

### The comment
- With no `*/` in the notice, the comment is a line `/*!`, the notice's text in either layout, and a line `*/`, which ends with one line break.
- With a `*/` anywhere, even in a component's name, each line comes after `//!` and one space, and an empty line becomes `//!`. The last ends with a line break.
- A text that's handed to `as_comment` with no line break at its end is given one.

### The small caller
- It takes `--comment` and `--by-license` before the folder, in either order and each at most once. Unless just one folder follows them, with a name in UTF-8, it prints its usage and exits with 2. If the call fails, it prints no notice and exits with 1.
- It warns of what's left out, and then of an unreadable list for each paragraph that shows it, so one that's in two sections gives two warnings. Warnings never go into the notice or the comment.
