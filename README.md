# Notice Fragment Year Merger

A product that ships open-source components has to carry a notice, which is put together from fragments of their licenses. Many of those fragments differ only in their copyright years. This library, which Rust programs call, reads the fragments from an unpacked bundle and merges such paragraphs. Each holder's years become the shortest sorted list, and each paragraph lists the components that it came from.

## Try it

From this folder, build the crate and run the small caller on the example bundle:

    stet release notice_merger.stet --lib rust -o dist/rust
    cargo run --quiet --manifest-path hosts/rust/Cargo.toml -- examples/bundle

In that bundle, alpha credits Acme for `2015-2017`, beta for `2016, 2018, 2020` and gamma for `2015-present`. The caller warns that it kept the last list as it is, and prints this notice:

    Components: alpha, beta
    Copyright (c) 2015-2018, 2020 Acme Ltd

    Components: alpha, beta
    Use freely, with no warranty.

    Components: gamma
    Copyright (c) 2015-present Acme Ltd

To do the same in your own program, add `stet_notice_merger = { path = "dist/rust" }` to its dependencies.

```rust
use stet_notice_merger::{merge_bundle, stet};

fn main() -> Result<(), Box<dyn std::error::Error>> {
    // In async code, write `merge_bundle(folder).await?`.
    let notice = stet::block_on(merge_bundle("examples/bundle"))?;
    print!("{}", notice.text);
    Ok(())
}
```

Every file in the bundle is a fragment, unless its name or a folder's begins with a dot. Its component is the path of its folder, such as `zlib` or `@scope/left`, or its own name if it's at the top. If a file can't be read, isn't UTF-8 or has a NUL byte, the call fails with its path.

## What's proved

The proofs are about the year lists that the library finds. They can't say that a number really is a year, whose year it is, or that a list is the whole of a range.

- Merging adds no year and loses none. The ranges ascend and never overlap or touch, and a formatted list reads back the same.
- Paragraphs merge only if they match exactly outside their year lists. That text is never changed, apart from line endings and byte order marks.
- A list that can't be read is kept verbatim and reported, and its paragraph never gains a year.
- A paragraph that has no "(c)" and no mark, such as "Copyright" or ©, is kept word for word. Four digits straight after a mark are always in a list, but a bare "(c)" doesn't count as a mark here.
- In the layout by paragraph, matching paragraphs always merge if their lists are readable. Each paragraph goes into exactly one of the notice's, which lists exactly the components that it came from.
- In the layout by license, fragments share a section exactly when they have the same terms in the same order. Each can be read whole there, in its own order, and gains no year from another section.
- A notice that's given as a comment is all comment, and taking off the comment's marks gives its text back.
- Each file that's found is merged, is listed as hidden, or fails the call. No text is read by a hidden name or from outside the folder that was opened, even if the bundle changes meanwhile. That relies on the standard library following no link. No file is ever written.
- No text makes `merge`, `merge_by_license` or `as_comment` panic or run forever, though they can run out of memory.

## What's only tested

- Tests check where a list ends, and which numbers begin one if they don't come straight after a mark.
- They check that a merged paragraph reads back with the same years, and that no two paragraphs have the same text in the layout by paragraph.
- They check which paragraphs count as terms, the order of a notice's parts, and how components are named and quoted.
- They check that the named folder is the one that's opened, that every file in it is found, and where links lead. That includes disk faults, calls at the same time, and a bundle that changes during the call.
- They check the small caller's options, warnings and exit codes.

Both layouts are also compared with plain models, on generated fragments. To run all of the checks, use `stet prove --thorough` and then `stet test --thorough --scripts`.

## Before you ship a notice

**Check what's reported.** The small caller warns of both of these, but still exits with 0.

- A notice's `left_out` lists the hidden files and folders, and nothing inside those folders. They stay out because they can hold secrets, but one such as `.NET Runtime/` may be a component.
- A paragraph's `unreadable_years` has the lists that were kept verbatim, such as `2015-present` or `2010 - March 3, 2020`.

**Then read the notice over,** since finding years in prose takes guesses. None of these limits gives a warning.

- A number that stands where a year could is taken for one. `Copyright 2015, 2000 Main Street` becomes `Copyright 2000, 2015 Main Street`, and `(C) THIS LICENSE EXPIRES IN 2030.` merges with the same for 2031.
- A range in unusual wording may lose years. `2010 up to now` and `2015 up to now` become `2010, 2015 up to now`. It's the same with `2010 - 至今`, `**2010 and onwards**`, `2010 - Easter Sunday, April 2020`, an `&ndash;` that begins the next line, or a range that wraps after an unknown word such as `bis`.
- A sign that stands alone after the years doesn't leave a range open. `© 2010 - Acme` and `© 2015 - Acme` become `© 2010, 2015 - Acme`. That's so even if no holder follows, so `Copyright 2010 -` may lose years.
- Under the line `Copyright Acme 2005-present,`, the year in an indented `2010 and others` is merged as a list of its own.
- Years merge even if their holder is in another paragraph. `Copyright 2010` above `Ann` and `Copyright 2015` above `Bob` become one `Copyright 2010, 2015`, except in the layout by license.
- Years are looked for only after a mark or a "(c)", and on or under a copyright line. So `(c) IBM Corp. 2012` and `(c) IBM Corp. 2013` stay two paragraphs.
- The layout by license may take a credit such as `(c) Ann` for terms, or terms such as `Copyright holders give no warranty.` for a credit. That loses no text, but it changes which fragments share a section.
- A hard link to a hidden file is read like a copy of it, though a symbolic link to one fails the call.
- A component with no text, such as an empty file or folder, is in neither the notice nor `left_out`.

NOTES.md gives the rules in more detail.

## Keeping each license whole

The notice above is laid out by paragraph. Each paragraph comes once, where it first appears, so licenses that share a paragraph are torn apart. For a notice that people will read, put `--by-license` before the folder, or call `merge_bundle_by_license`. Fragments with the same terms then share a section, which gives those terms once, with each fragment's credits where it had them:

    === Components: alpha, beta

    Copyright (c) 2015-2018, 2020 Acme Ltd

    Use freely, with no warranty.


    === Components: gamma

    Copyright (c) 2015-present Acme Ltd

## Putting the notice in a script

For a product that ships as one minified script, put `--comment` before the folder, or call `as_comment(&notice.text)`. Either layout then comes as a `/*!` comment, which minifiers keep. An empty notice stays empty.

A notice with `*/` in it comes as `//!` lines instead. If it also has a CR, U+2028 or U+2029, no comment can hold it, and the call fails with `NoCommentFits`.

If the script begins with a `#!` line, that has to stay first. The comment is for a script file, so a `</script>` in it isn't escaped for HTML.

## More for Rust callers

- `merge_bundle` and `merge_bundle_by_license` are async and run on any executor, but they hold their thread while they work.
- `merge` and `merge_by_license` take fragments that you've picked and named yourself, with their text as it is. Their `left_out` is empty.
- Besides its `text`, a notice has its `paragraphs` or `sections`, for a layout of your own. src/notices.stet describes their fields.
- `read_years`, `merge_years` and `format_years` work on a year list alone. Each `YearRange` that you pass is checked, and the call returns an error unless it runs forward between the years 1000 and 9999.
