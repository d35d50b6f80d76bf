# Notice Fragment Year Merger

A library for Rust programs. It reads components' notice fragments from an unpacked bundle, and merges the paragraphs that differ only in their copyright years. Each holder's years become the shortest sorted list, and each paragraph lists the components that it came from. The notice is laid out by paragraph or by license, and can be had as a comment for the top of a script.

## Try it

Build the crate, and run the small caller in hosts/rust on the example bundle:

    stet release notice_merger.stet --lib rust -o dist/rust
    cargo run --quiet --manifest-path hosts/rust/Cargo.toml -- examples/bundle

There alpha credits Acme for `2015-2017`, beta for `2016, 2018, 2020` and gamma for `2015-present`. It warns that it kept the last as it is, and prints the notice by paragraph:

    Components: alpha, beta
    Copyright (c) 2015-2018, 2020 Acme Ltd

    Components: alpha, beta
    Use freely, with no warranty.

    Components: gamma
    Copyright (c) 2015-present Acme Ltd

With `--by-license` before the folder, it prints:

    === Components: alpha, beta

    Copyright (c) 2015-2018, 2020 Acme Ltd

    Use freely, with no warranty.


    === Components: gamma

    Copyright (c) 2015-present Acme Ltd

## Which layout to choose

**Choose by license for a notice that people will read,** or whenever each license has to stay whole. Fragments with exactly the same terms share a section, which gives those terms once, with each fragment's credits where it had them. A paragraph that's for only some of the section's components comes under its own `Components:` line, and so does one that could pass for a heading. Years are combined only where the same run of credits stands at the same place in a section, so a paragraph may appear more than once.

**Choose by paragraph to see each paragraph just once,** with a holder's years combined across all the licenses that credit them in the same words. Each paragraph comes where it first appears, so licenses that share a paragraph are torn apart.

## The notice as a comment

For a product that ships as one minified script, put `--comment` before the folder, with or without `--by-license`. From Rust, call `as_comment(&notice.text)?` on a notice in either layout. Minifiers keep a comment that begins like this:

    /*!
    Components: a
    Copyright 2015 Ann
    */

An empty notice gives an empty text, with no marks.

**A notice with `*/` anywhere in it is given as line comments,** since that would end a block comment and the rest would run as code. Either way, the notice's text is unchanged:

    //! Components: a
    //! Files: src/*/x.c
    //!
    //! Components: b
    //! Use freely.

If such a notice also has a CR, U+2028 or U+2029, which would end a line comment, the call fails with `NoCommentFits`. A CR at the end of a fragment's line is no trouble, since it never reaches the notice.

If the script begins with a `#!` line, that has to stay first. The comment is for a script file, so a `</script>` in it isn't escaped for pasting into HTML.

## Call it

Add `stet_notice_merger = { path = "dist/rust" }` to your dependencies.

```rust
use stet_notice_merger::{merge_bundle, stet};

fn main() -> Result<(), Box<dyn std::error::Error>> {
    // In async code, write `merge_bundle(folder).await?`.
    let notice = stet::block_on(merge_bundle("examples/bundle"))?;
    print!("{}", notice.text);
    Ok(())
}
```

| Function | What it does |
|-|-|
| `merge_bundle(folder)` | Reads a bundle and returns its `Notice`. It's async and runs on any executor, but holds its thread while it reads and merges. |
| `merge(fragments)` | Does the same for fragments that you've picked and named yourself, and takes their text as it is. |
| `merge_bundle_by_license(folder)`, `merge_by_license(fragments)` | Do the same as those two, but return a `NoticeByLicense`. |
| `as_comment(text)` | Returns a notice's `text`, in either layout, as a comment for the top of a script. |
| `read_years`, `merge_years`, `format_years` | Read, merge and write a year list on its own. |

A `Notice` has the whole `text`, and its `paragraphs`, each with its `text`, `components` and `unreadable_years`. It also has `left_out`, which is empty for `merge`.

A `NoticeByLicense` has the whole `text`, `left_out` and its `sections`, each with its `components` and `paragraphs`. Those paragraphs have the same three fields, and `is_credit`.

**Every file in the bundle is a fragment,** unless its name or a folder's begins with a dot. Its component is the path of its folder, such as `zlib` or `@scope/left`, or its own name if it's at the top. If a file can't be read, isn't UTF-8 or has a NUL byte, as UTF-16 does, the call fails with its path. NOTES.md says which year lists are found and read.

**Check `left_out` before you ship.** Hidden files and folders stay out of the notice, since they can hold secrets, but one such as `.NET Runtime/` may be a component. `left_out` has their paths below the bundle, in order. A folder's ends with a slash, and nothing inside it is read or listed. The small caller warns of each, and exits with 0.

Two things give no warning. **A hard link to a hidden file is read** like a copy of it, though a symbolic link to one fails the call. And **a component with no text,** such as an empty file or folder, is in neither the notice nor `left_out`.

## What to read over

A list that may be only part of a range, such as `2015-present` or `2010 - March 3, 2020`, is unreadable, so it's kept verbatim and reported. NOTES.md has the rule on ranges.

Finding years in prose still takes guesses, which have these limits. None of them gives a warning.

- **A number in a year's place is taken for a year, and may be rewritten.** `Copyright 2015, 2000 Main Street` becomes `Copyright 2000, 2015 Main Street`, and `(C) THIS LICENSE EXPIRES IN 2030.` merges with the same for 2031. A list that spans over a century is kept as it is, unless it's in order and spelled as the notice would spell it, as in `2015, 3000 Main Street`.
- **A range that the rule doesn't reach may lose years,** such as one that's left open by unknown words. `2010 up to now` and `2015 up to now` become `2010, 2015 up to now`. It's the same with `2010 - 至今`, `**2010 and onwards**`, `2010 - Easter Sunday, April 2020`, an `&ndash;` that begins the next line, or a range that wraps after an unknown word such as `bis`.
- **A sign that stands alone after the years only sets the holder off,** and doesn't leave a range open. `© 2010 - Acme` and `© 2015 - Acme` become `© 2010, 2015 - Acme`. That's so even if no holder follows, so `Copyright 2010 -` may lose years.
- **Years merge even if their holder is in another paragraph.** `Copyright 2010` above `Ann` and `Copyright 2015` above `Bob` become one `Copyright 2010, 2015`. The layout by license keeps those two apart.
- **Years are looked for only in a few places.** Anywhere else they're ordinary text, so `(c) IBM Corp. 2012` and `(c) IBM Corp. 2013` stay two paragraphs.

The layout by license also guesses which paragraphs are credits: those that have a year list, readable or not, or that begin with © or "Copyright" in any case, after any spaces and tabs. Everything else is terms. A wrong guess loses no text and gives no warning, but it changes which fragments share a section.

- **A credit may be taken for terms.** `(c) Ann` and `(c) Bob` are terms, so one license under each of them makes two sections.
- **Terms may be taken for a credit,** such as `Copyright holders give no warranty.`, or terms with no blank line between them and `© 2015 Ann`. Fragments that differ only there share a section, where each has that paragraph under its own `Components:` line.

## What's proved

The proofs are about the year lists that the library finds. They can't say that a number really is a year, whose year it is, or that a list is the whole of a range. So a wrong guess can still change a holder's years or an address, as "What to read over" shows.

**Years**

- Merging years adds none and loses none. The ranges ascend, never overlap or touch, and hold each run of consecutive years whole. No list of the same years is shorter.
- Reading a formatted list gives back the same ranges. `read_years` accepts exactly the lists of four-digit years and forward ranges with commas between them, and returns the years that they spell. A range's dash has to be on its first year's line.

**From the fragments to the notice,** for every call of `merge`

- A fragment is split at its blank lines. No other line is lost, repeated or moved, and none is changed, apart from its line ending and any byte order marks at its start.
- Every paragraph of every fragment goes into exactly one paragraph of the notice. That one lists exactly the components that it came from, each once.
- A paragraph's wording, which is its text outside the year lists, is never changed.
- Paragraphs whose lists are all readable merge exactly when they have the same wording.
- A paragraph with an unreadable list merges just with those that have the same wording, the same unreadable lists, and the same years in each readable one. So it never gains a year. The unreadable list is kept verbatim, and reported in `unreadable_years`.
- No two paragraphs of the notice have both the same wording and the same lists.
- A list is unreadable only if `read_years` refuses it, or if it spans over a century and is out of order or not spelled as the notice would spell it.
- Each readable list has exactly the years that the fragments had at that place in that paragraph, as minimal ranges.
- The notice's text is those paragraphs and nothing else, each under one line that lists its components.
- No input makes the call panic or run forever. It can still run out of memory.

**The layout by license,** for every call of `merge_by_license`

- Fragments are split as above. Each one that isn't blank can be read whole in one section: all of its paragraphs are there, in its own order and under its component. Only their readable year lists change, and those lose no year.
- Fragments share a section exactly when they have the same terms in the same order. The section lists just their components, each once, and gives those terms once, unchanged.
- Credits that follow one another in a fragment are a block, and stay together at their place among the terms. Two blocks at one place become one exactly when they have the same number of paragraphs, and each would merge with its counterpart.
- A credit has exactly the components and years of the blocks that it was merged from, with the years as minimal ranges. So no year comes from another block, place or section.
- The text is those sections and nothing else, each under a line that lists its components. A paragraph has its own such line exactly when it isn't for all of them, or begins with `Components:` or `=== Components:`.
- No input makes the call panic or run forever. It can still run out of memory.

**The comment,** for every call of `as_comment`

- It fails exactly when the text has both a `*/` and a CR, U+2028 or U+2029. Otherwise the comment is empty exactly when the text is.
- All of it is comment, whatever the fragments and their names hold. If the text has no `*/`, it begins with a line `/*!`, ends with a line `*/`, and has no other `*/`. If the text has one, every line begins with `//!`, ends with a line break, and has nothing else that would end it.
- Taking off the marks gives back the text, byte for byte, with a line break at its end if it had none.
- No input makes the call panic or run forever. It can still run out of memory.

**Which text a merge may rewrite**

- Only readable year lists are rewritten, and they have no letters in them. A paragraph reaches the notice word for word if it has no "(c)" and no mark, such as "Copyright" or ©.
- Lists begin and end just where they would if each no-break space (U+00A0 or U+202F) were a plain one. The rules below count it as one.
- A list begins with four digits, never cuts a number or a character in two, and takes in no ASCII spacing after it.
- A list begins straight after a mark. If it begins with 19 or 20, it may instead follow a bare "(c)", be the first number on a copyright line, or start a line that's indented further than an earlier copyright line. No other number begins one.
- Four digits straight after a mark are always in a list. That doesn't cover a bare "(c)".

**The bundle,** in either layout

These rules are about the files and folders that were found. Finding all of them is only tested.

- Every file that isn't hidden is read and merged as above, or else the call fails. None is skipped because it can't be read.
- Every text is read from below the folder that was opened, by a path with no hidden name in it. The standard library's call for that follows no link, so this holds even if the bundle changes meanwhile.
- No file with a NUL byte goes into a notice.
- `left_out` has exactly the hidden files and folders, in order.
- The compiler checks that no file is ever written.

## What's only tested

- Which numbers after a bare "(c)", or on or under a copyright line, do begin a list, and where a list ends.
- That a merged paragraph, read again as a fragment, has the same wording, lists and years.
- That no two paragraphs have the same text, in the layout by paragraph. The proof leaves out two whose lists were found at different places.
- The small caller's options, warnings and exit codes, and that the folder that's opened is the one that was named.
- Which paragraphs are credits. The proofs take that guess as it comes.
- The order of components, of sections, of the blocks at one place, and of paragraphs in the layout by paragraph. Also which names are quoted.
- Finding every file in the bundle without entering a hidden folder, naming a component by its folder, and spelling the paths in `left_out`. The tests include disk faults and calls at the same time.
- Refusing a pipe, and finding the file that a link leads to. One test makes a file, a folder, a link or the bundle itself into a link to a secret, at each point in a call.

`merge` is also compared with a plain model, on drawn fragments with several paragraphs, several holders and unreadable lists. Other tests draw ranges with any sign or short phrase between their years, and addresses after the years, and check that none changes its meaning. One checks the rule on ranges on drawn words and signs, and one wraps drawn lists at their commas. `merge_by_license` has a model of its own, and a test that finds each drawn fragment in the text by its headings alone.

**Checked at run time:** that each `YearRange` from Rust runs forward, between the years 1000 and 9999. If one doesn't, the call returns an error.
