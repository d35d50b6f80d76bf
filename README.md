# Notice Fragment Year Merger

A library for Rust programs. It reads components' notice fragments from an unpacked bundle, and merges the paragraphs that differ only in their copyright years. Each holder's years become the shortest sorted list, and each paragraph lists the components that it came from.

## Try it

Build the crate, and run the small caller in hosts/rust on the example bundle:

    stet release notice_merger.stet --lib rust -o dist/rust
    cargo run --quiet --manifest-path hosts/rust/Cargo.toml -- examples/bundle

There alpha credits Acme for `2015-2017`, beta for `2016, 2018, 2020` and gamma for `2015-present`. It warns that it kept the last as it is, and prints:

    Components: alpha, beta
    Copyright (c) 2015-2018, 2020 Acme Ltd

    Components: alpha, beta
    Use freely, with no warranty.

    Components: gamma
    Copyright (c) 2015-present Acme Ltd

## Call it

Add `stet_notice_merger = { path = "dist/rust" }` to your dependencies.

```rust
use stet_notice_merger::{merge_bundle, stet};

fn main() -> Result<(), Box<dyn std::error::Error>> {
    // In async code, write `merge_bundle(folder).await?`.
    let notice = stet::block_on(merge_bundle("examples/bundle"))?;
    print!("{}", notice.text);
    Ok(())
}
```

| Function | What it does |
|-|-|
| `merge_bundle(folder)` | Reads a bundle and returns its `Notice`. It's async and runs on any executor, but holds its thread while it reads and merges. |
| `merge(fragments)` | Does the same for fragments that you've picked and named yourself. |
| `read_years`, `merge_years`, `format_years` | Read, merge and write a year list on its own. |

A `Notice` has the whole `text`, and its `paragraphs`, each with its `text`, `components` and `unreadable_years`.

**Every file in the bundle is a fragment,** unless its name or a folder's begins with a dot. Its component is the path of its folder, such as `zlib` or `@scope/left`, or its own name if it's at the top. If a file can't be read or isn't UTF-8, the call fails with its path. NOTES.md says which year lists are found and read.

## What's proved

These hold for every call that returns:

- Merging years adds none and loses none. The ranges ascend, never overlap or touch, and hold each run of consecutive years whole. No list of the same years is shorter.
- Reading a formatted list gives back the same ranges. The reader accepts exactly the lists of four-digit years and forward ranges with commas between them, and returns the years that they spell.
- Setting a paragraph's year lists apart loses and changes none of its text.
- Once their lists are set apart, paragraphs merge exactly when the rest of their text matches. The exception is one with an unreadable list, which merges only with exact copies and keeps that list verbatim.
- Each of those paragraphs goes into exactly one merged paragraph, which has the same text outside its lists, and exactly its sources' components. Each of its readable lists has exactly the years that its sources had at that place, as minimal ranges.

The compiler also checks that no file is ever written.

**Only tested:** finding the year lists in a paragraph, splitting fragments into paragraphs, reading the bundle (with disk faults, links and calls at the same time), passing those paragraphs to the merge, and the order and layout of the notice. Some indexes are checked at run time, where a failure would reach Rust as an error.
