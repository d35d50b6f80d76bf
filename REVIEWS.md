# Reviews

## 2027-01-07, at fa04689

Two bugs, and five cases for the owner to decide. Below, a and b are components with one file each, `↵` is a line break and `¶` is a blank line.

### Bugs

**1. The first year of some ranges is merged as a single year, so years are lost.** It happens in both layouts, with no warning and exit code 0.

| a holds | b holds | The notice gives, for both |
|-|-|-|
| `&copy; 2010 &ndash; 2020 Acme` | `&copy; 2015 &ndash; 2020 Acme` | `&copy; 2010, 2015 &ndash; 2020 Acme` |
| `Copyright 2010 &ndash; present Acme` | the same with 2015 | `Copyright 2010, 2015 &ndash; present Acme` |
| `Copyright 2010 - March 3, 2020 Acme` | the same with 2015 | `Copyright 2010, 2015 - March 3, 2020 Acme` |
| `Copyright 2010 -↵March 2020 Acme` | the same with 2015 | `Copyright 2010, 2015 -↵March 2020 Acme` |

Each pair should stay two paragraphs, verbatim, with a warning for each list, as `2010&ndash;2020`, `2010 - Present` and `2010 - March 2020` do. SPEC.md says that no year is lost, and that a list that can't be read keeps its paragraph separate (rules 1 and 5 in NOTES.md). Here a credits Acme for 2011 to 2014, and the notice doesn't.

The same years are lost with `2010 &mdash; 2020`, `2010 March - 2020`, `© 2010 - © 2020` and `REM Copyright 2010 -↵REM 2020`. A wrapped range can lose years at its end too: `Copyright 2005 &ndash;↵  2010 Acme` and the same with 2015 give `2005 &ndash;↵  2010, 2015 Acme`, and so does `bis` in place of `&ndash;`.

**2. A file that becomes a link to a hidden file during the call puts that file in the notice.** This needs something else to change the bundle while it's read, such as an unpacking that hasn't finished.

- Input: the bundle has `.env` with `SECRET=1`, a plain file `z/LICENSE`, and 20,000 small files in `a/`, which give time for the change. Once the caller has opened `a/0` (seen by inotify), replace `z/LICENSE` with a symbolic link to `../.env`.
- Right answer: the call fails with that path, as it does if the link is there from the start (rule 10). The old text of `z/LICENSE` would do too. A link out of the bundle or a pipe, put there at the same moment, does fail the call.
- What it did: it printed `Components: z↵SECRET=1`, warned that it had left out `.env`, and exited with 0.

### For the owner to decide

These follow NOTES.md or a limit in README.md, but could hurt a user. None gives a warning of the harm.

1. **Should years merge in a paragraph that names no holder?** `Copyright (c) 2010 ¶ Ann` and `Copyright (c) 2015 ¶ Bob` give one `Copyright (c) 2010, 2015` for both, so Ann gains 2015 and Bob 2010. SPEC.md asks both that such paragraphs merge and that no holder gains a year. The layout by license keeps these two apart.
2. **Should an open range in unknown words be kept apart?** `Copyright 2010 - 至今 Acme` ("to the present") and the same with 2015 give `2010, 2015 - 至今`, which loses four years. So do `– Heute`, `- настоящее время`, `- 20XX` and `up to now`. They're taken as `© 2010 - Acme` is.
3. **Should numbers that aren't copyright years be rewritten?** `(C) THIS LICENSE EXPIRES IN 2030.` and the same with 2031 give `EXPIRES IN 2030-2031.`, which changes both licenses' terms. There's also `COPYRIGHT ACT OF 1909, 1976.` The century rule doesn't save an address that's in order: `Copyright 2015, 3000 Hanover Street` and the same with 4000 give `2015, 3000, 4000 Hanover Street`.
4. **Does rule 10 cover a hard link?** After `ln .env a/LICENSE`, the secret is in the notice, while the caller warns that `.env` was left out. A copy would do the same.
5. **Is the comment only for a script file with no `#!` line?** A fragment's `</script>` comes through as it is, so in an inline script it would end the element, and the rest of the notice would be read as HTML. A script's `#!` line can't come after the comment, though the ticket says that the text can go at the top as it comes.

### What was tried

All of it went through the released crate, by the small caller or by a throwaway one.

- About 110 wordings of ranges, dates, addresses and clauses, each in two fragments.
- 1.5 million random sets of three fragments. No two paragraphs had the same text, every merged paragraph came back unchanged when read again, reversing the fragments gave the same paragraphs, and no comment ended early.
- 703 real Debian copyright files (0.3 s). I read the rewritten lines that aren't just years and a name, and saw none that was wrong.
- Twenty large inputs, made to slow the search for lists, with up to 400,000 repeats and in both layouts. Time grew about in step with size, and the slowest took 4.4 s.
- Links of each kind, pipes, odd names, a file cut inside a character, a file replaced or removed during the call, a bundle inside a bundle, a notice fed back in, bad options, and bad ranges from Rust.

Not tried: running a script under the comment, a minifier, and files that the user may not read.
