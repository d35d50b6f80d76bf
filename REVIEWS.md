# Reviews

Bugs 1 to 5 have been fixed, bug 1 as far as README.md's rule on ranges goes. The cases for the owner stay as they are.

## 2027-01-07, at fa04689

Two bugs, and five cases for the owner to decide. Below, a and b are components with one file each, `↵` is a line break and `¶` is a blank line.

### Bugs

**1. The first year of some ranges is merged as a single year, so years are lost.** It happens in both layouts, with no warning and exit code 0.

| a holds | b holds | The notice gives, for both |
|-|-|-|
| `&copy; 2010 &ndash; 2020 Acme` | `&copy; 2015 &ndash; 2020 Acme` | `&copy; 2010, 2015 &ndash; 2020 Acme` |
| `Copyright 2010 &ndash; present Acme` | the same with 2015 | `Copyright 2010, 2015 &ndash; present Acme` |
| `Copyright 2010 - March 3, 2020 Acme` | the same with 2015 | `Copyright 2010, 2015 - March 3, 2020 Acme` |
| `Copyright 2010 -↵March 2020 Acme` | the same with 2015 | `Copyright 2010, 2015 -↵March 2020 Acme` |

Each pair should stay two paragraphs, verbatim, with a warning for each list, as `2010&ndash;2020`, `2010 - Present` and `2010 - March 2020` do. SPEC.md says that no year is lost, and that a list that can't be read keeps its paragraph separate (rules 1 and 5 in NOTES.md). Here a credits Acme for 2011 to 2014, and the notice doesn't.

The same years are lost with `2010 &mdash; 2020`, `2010 March - 2020`, `© 2010 - © 2020` and `REM Copyright 2010 -↵REM 2020`. A wrapped range can lose years at its end too: `Copyright 2005 &ndash;↵  2010 Acme` and the same with 2015 give `2005 &ndash;↵  2010, 2015 Acme`, and so does `bis` in place of `&ndash;`.

**2. A file that becomes a link to a hidden file during the call puts that file in the notice.** This needs something else to change the bundle while it's read, such as an unpacking that hasn't finished.

- Input: the bundle has `.env` with `SECRET=1`, a plain file `z/LICENSE`, and 20,000 small files in `a/`, which give time for the change. Once the caller has opened `a/0` (seen by inotify), replace `z/LICENSE` with a symbolic link to `../.env`.
- Right answer: the call fails with that path, as it does if the link is there from the start (rule 10). The old text of `z/LICENSE` would do too. A link out of the bundle or a pipe, put there at the same moment, does fail the call.
- What it did: it printed `Components: z↵SECRET=1`, warned that it had left out `.env`, and exited with 0.

### For the owner to decide

These follow NOTES.md or a limit in README.md, but could hurt a user. None gives a warning of the harm.

1. **Should years merge in a paragraph that names no holder?** `Copyright (c) 2010 ¶ Ann` and `Copyright (c) 2015 ¶ Bob` give one `Copyright (c) 2010, 2015` for both, so Ann gains 2015 and Bob 2010. SPEC.md asks both that such paragraphs merge and that no holder gains a year. The layout by license keeps these two apart.
2. **Should an open range in unknown words be kept apart?** `Copyright 2010 - 至今 Acme` ("to the present") and the same with 2015 give `2010, 2015 - 至今`, which loses four years. So do `– Heute`, `- настоящее время`, `- 20XX` and `up to now`. They're taken as `© 2010 - Acme` is.
3. **Should numbers that aren't copyright years be rewritten?** `(C) THIS LICENSE EXPIRES IN 2030.` and the same with 2031 give `EXPIRES IN 2030-2031.`, which changes both licenses' terms. There's also `COPYRIGHT ACT OF 1909, 1976.` The century rule doesn't save an address that's in order: `Copyright 2015, 3000 Hanover Street` and the same with 4000 give `2015, 3000, 4000 Hanover Street`.
4. **Does rule 10 cover a hard link?** After `ln .env a/LICENSE`, the secret is in the notice, while the caller warns that `.env` was left out. A copy would do the same.
5. **Is the comment only for a script file with no `#!` line?** A fragment's `</script>` comes through as it is, so in an inline script it would end the element, and the rest of the notice would be read as HTML. A script's `#!` line can't come after the comment, though the ticket says that the text can go at the top as it comes.

### What was tried

All of it went through the released crate, by the small caller or by a throwaway one.

- About 110 wordings of ranges, dates, addresses and clauses, each in two fragments.
- 1.5 million random sets of three fragments. No two paragraphs had the same text, every merged paragraph came back unchanged when read again, reversing the fragments gave the same paragraphs, and no comment ended early.
- 703 real Debian copyright files (0.3 s). I read the rewritten lines that aren't just years and a name, and saw none that was wrong.
- Twenty large inputs, made to slow the search for lists, with up to 400,000 repeats and in both layouts. Time grew about in step with size, and the slowest took 4.4 s.
- Links of each kind, pipes, odd names, a file cut inside a character, a file replaced or removed during the call, a bundle inside a bundle, a notice fed back in, bad options, and bad ranges from Rust.

Not tried: running a script under the comment, a minifier, and files that the user may not read.

## 2027-01-07, second review, at cdda6cd

Three more bugs, of which only the first loses years, and three more cases for the owner. The notation is as above. The code hasn't changed since the first review.

### Bugs

**3. An open range in words that the library knows is merged as a single year, if a sign touches the word or it wraps in capitals.** It happens in both layouts, with no warning and exit code 0.

| a holds | b holds | The notice gives, for both |
|-|-|-|
| `**Copyright 2010 onwards** Acme`, as in Markdown | the same with 2015 | `**Copyright 2010, 2015 onwards** Acme` |
| `“Copyright 2010 onwards” Acme` | the same with 2015 | `“Copyright 2010, 2015 onwards” Acme` |
| `Copyright 2010 to-date Acme` | the same with 2015 | `Copyright 2010, 2015 to-date Acme` |
| `COPYRIGHT 2010↵TO PRESENT ACME` | the same with 2015 | `COPYRIGHT 2010, 2015↵TO PRESENT ACME` |

Each pair should stay two paragraphs, verbatim, with a warning for each list, as `**Copyright 2010 onwards Acme**` and `2010↵to present` do (rules 1 and 5). Here a credits Acme for 2011 to 2014, and the notice doesn't. `_onwards_` and `till-date` do the same. One fragment is enough: `**Copyright 2018, 2010 onwards** Acme` becomes `2010, 2018 onwards`.

Bug 1 has more inputs too, which merge in the same way: `© 2010 年-2020 年 Acme`, `© 2010 г.-2020 г. Acme`, `Copyright 2010 - March, 2020 Acme` and `COPYRIGHT 2010↵THROUGH 2020 ACME`. NOTES.md says that a word with no capital, or a dash and a word, takes in the next year, which covers the first three.

**4. The second line of a wrapped list is merged on its own, when the first line isn't taken for a list.** It happens in both layouts, with no warning. No year is lost.

- Input: a holds `Copyright Acme 1997-98,↵  2010 and others`, and b holds the same with 2015.
- Right answer: two paragraphs, verbatim, as when the list is on one line. NOTES.md says that a wrapped list counts as one line, and that one which can't be read never gains a year (rule 5).
- What it did: it gave `1997-98,↵  2010, 2015 and others` for both. Likewise `Copyright Acme and others 2005-2012,↵  2010.` and the same with 2015 give `2005-2012,↵  2010, 2015.`, a merged list that overlaps (rule 2).

**5. A bundle whose own path has a character such as U+10FEE9 is looked for under another name.** That's a private-use character, so few users will meet this.

- Input: the folder is named with just that character, in valid UTF-8, and has `a/L`.
- Right answer: the notice of that folder. A folder with such a name is read when it's inside a bundle.
- What it did: if there's a folder beside it that's named with the single byte 0xE9, it gave that folder's notice and exited with 0 (against rule 7). With no such twin, a folder that exists fails with "no such file or folder".

### For the owner to decide

These follow NOTES.md or README.md, but could hurt a user. None gives a warning.

6. **Should a component with no text be reported?** With `MIT` in `a/LICENSE`, an empty `b/LICENSE` and an empty folder `c`, the notice names only a, `left_out` is empty and the caller exits with 0. An unpacking that was cut short, or a submodule that wasn't checked out, looks just like this, and the product ships without those notices.
7. **Is a spaced dash an open range when no holder follows it?** `Acme, Copyright 2010 -` and the same with 2015 give `2010, 2015 -`, and `Copyright (2010 - ) Acme` gives `(2010, 2015 - )`. NOTES.md says that such a dash only sets the holder off, but here it sets off nothing, and four years are lost.
8. **Should a file that's plainly not a notice be reported?** `a/id_rsa` and `a/prod.env` go into the notice whole, since only a leading dot keeps a file out.

### What was tried

All of it went through the released crate, by the small caller or by a throwaway one.

- Files and folders that may not be read, listed or entered, with root's right to override their modes dropped. Each failed the call with its path, or was listed if it was hidden.
- About 40 spellings of the bundle's path, absolute links, chains and loops of links, and links through hidden links. A link to a folder fails as it should, though the message calls it "a pipe, a socket or a device".
- Folders 2,000 deep, and 300,000 files with only 16 descriptors (6 s). A fragment of 2.3 GB (21 s). Seven inputs with up to 200,000 nearly equal paragraphs, blocks or terms, in both layouts (6 s at worst).
- From Rust: 40,000 calls in a row, half of them failing, with no growth in memory or descriptors. Also dropped futures, 5,000 futures on one thread, 500 threads at once, a nested `block_on`, a 32 KB stack and a change of working folder.
- 50,000 sets of fragments built from known years, against a model written from NOTES.md. Both layouts matched, in their order too, with up to 20,000 fragments and mixed line endings.
- 16,000 merges of a real paragraph, from a source header, a manual page or a license, with a copy in which one list was changed. I read one merge of each unusual shape, and saw none that was wrong.
- About 90 more wordings of ranges and wrapped lists, and output to a full disk.

Still not tried: running a script under the comment, and a minifier.
