# Notes

## Open questions about the spec
- **Which files are fragments?** The spec gives no layout. Every file in the bundle is one, apart from hidden ones, because a guess from its name could silently leave a notice out. A tool whose bundle also holds code can pick the files itself, and call `merge`.
- **How separate is a paragraph with an unreadable year list?** It merges only with copies that have the same text and the same years throughout, since identical paragraphs "become one". It never gains a year from another paragraph.
- **Are a holder's years combined across different paragraphs?** No. Each year list is combined with those at the same place in the paragraphs that merge with its own. Otherwise years under one license would be credited under another.

## Rules that must always hold
1. A holder's merged years are exactly the years that the merged paragraphs gave that holder. None is added or lost.
2. Ranges ascend and never overlap or touch, and every run of consecutive years is one range.
3. Paragraphs merge only when their text matches exactly outside the year lists, and that text is never changed.
4. Reading a formatted year list back gives the same years.
5. A year list that can't be read is kept verbatim, and keeps its paragraph separate.
6. Every paragraph of every fragment is in the notice once, and lists exactly the components that it came from.
7. If part of the bundle can't be read, the call fails. It never returns a partial notice, or a file from outside the bundle.
