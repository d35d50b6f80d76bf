//! Calls the built library, on real folders.
mod common;

use common::Bundle;
use std::{fs, os::unix::fs::symlink, process::Command, thread};
use stet_notice_merger::*;

impl Bundle {
    fn merge(&self) -> Result<Notice, stet::Error<IoError>> {
        stet::block_on(merge_bundle(self.0.to_str().unwrap()))
    }

    fn assert_fails_at(&self, name: &str, reason: SystemFsError) {
        let Err(stet::Error::Failed(error)) = self.merge() else { panic!("it didn't fail") };
        assert!(error.path.ends_with(name), "{error:?}");
        assert_eq!(error.reason, reason);
    }
}

#[test]
fn years_are_read_merged_and_formatted() {
    let ranges = read_years("2020, 2015-2017, 2016, 2018").unwrap().unwrap();
    assert_eq!(format_years(&merge_years(&ranges).unwrap()).unwrap(), "2015-2018, 2020");
    assert_eq!(read_years("2015-present").unwrap(), None);
}

#[test]
fn a_range_that_is_backward_or_not_of_years_is_rejected() {
    assert!(merge_years(&[YearRange { first: 2018, last: 2015 }]).is_err());
    assert!(format_years(&[YearRange { first: 97, last: 98 }]).is_err());
}

#[test]
fn fragments_can_come_from_memory() {
    let fragment = |name: &str, text: &str| Fragment { component: name.into(), text: text.into() };
    let notice = merge(&[fragment("a", "© 2015 Åsa"), fragment("b", "© 2016 Åsa")]).unwrap();
    assert_eq!(notice.text, "Components: a, b\n© 2015-2016 Åsa\n");
    assert!(notice.left_out.is_empty());
}

#[test]
fn a_link_to_a_fragment_in_the_bundle_is_followed() {
    let bundle = Bundle::new("inner_link");
    bundle.add("a/LICENSE", "MIT");
    bundle.add("b/NOTICE", "");
    symlink("../a/LICENSE", bundle.0.join("b/LICENSE")).unwrap();
    assert_eq!(bundle.merge().unwrap().text, "Components: a, b\nMIT\n");
}

#[test]
fn a_link_by_an_absolute_path_is_followed_but_not_one_that_climbs_out_and_back() {
    let parent = Bundle::new("absolute_link");
    let bundle = Bundle(parent.0.join(".unpacked"));
    bundle.add("a/LICENSE", "MIT");
    fs::create_dir(bundle.0.join("c")).unwrap();
    let link = bundle.0.join("c/LICENSE");
    symlink(bundle.0.join("a/LICENSE"), &link).unwrap();
    let shortcut = Bundle(parent.0.join("shortcut"));
    symlink(&bundle.0, &shortcut.0).unwrap();
    for named in [&bundle, &shortcut] {
        let notice = named.merge().unwrap();
        assert_eq!(notice.text, "Components: a, c\nMIT\n");
        assert!(notice.left_out.is_empty());
    }

    fs::remove_file(&link).unwrap();
    symlink("../../.unpacked/a/LICENSE", &link).unwrap();
    bundle.assert_fails_at("c/LICENSE", SystemFsError::Denied);
}

#[test]
fn a_hard_link_to_a_hidden_file_is_read_and_what_is_empty_is_not_listed() {
    let bundle = Bundle::new("hard_link");
    bundle.add(".terms", "Use freely.");
    bundle.add("f/LICENSE", "");
    fs::create_dir(bundle.0.join("a")).unwrap();
    fs::create_dir(bundle.0.join("e")).unwrap();
    fs::hard_link(bundle.0.join(".terms"), bundle.0.join("a/LICENSE")).unwrap();
    let notice = bundle.merge().unwrap();
    assert_eq!(notice.text, "Components: a\nUse freely.\n");
    assert_eq!(notice.left_out, [".terms"]);
}

// Other systems refuse a name that isn't UTF-8.
#[cfg(target_os = "linux")]
#[test]
fn a_folder_whose_name_is_not_utf_8_is_a_component_apart_from_its_twin() {
    use std::{ffi::OsStr, os::unix::ffi::OsStrExt};

    let bundle = Bundle::new("twin_components");
    Bundle(bundle.0.join(OsStr::from_bytes(b"\xe9"))).add("LICENSE", "x");
    bundle.add("\u{10fee9}/LICENSE", "y");
    assert_eq!(
        bundle.merge().unwrap().text,
        "Components: \u{10fee9}\nx\n\nComponents: \u{10fef4}\u{10fe8f}\u{10febb}\u{10fea9}\ny\n"
    );
}

#[test]
fn a_link_that_leaves_the_bundle_fails_the_call() {
    let outside = Bundle::new("outside");
    outside.add("secret", "not for the notice");
    for target in [outside.0.join("secret"), "../outside/secret".into()] {
        let bundle = Bundle::new("outer_link");
        symlink(target, bundle.0.join("NOTICE")).unwrap();
        bundle.assert_fails_at("NOTICE", SystemFsError::Denied);
    }
}

#[test]
fn a_link_to_what_is_hidden_fails_the_call() {
    for target in ["../.env", "../.git/config", "../.shortcut", "../.folder/config"] {
        let bundle = Bundle::new("link_to_hidden");
        bundle.add(".env", "not for the notice");
        bundle.add(".git/config", "not for the notice");
        bundle.add("a/NOTICE", "MIT");
        symlink(".env", bundle.0.join(".shortcut")).unwrap();
        symlink(".git", bundle.0.join(".folder")).unwrap();
        symlink(target, bundle.0.join("a/LICENSE")).unwrap();
        bundle.assert_fails_at("a/LICENSE", SystemFsError::Denied);
    }
}

// Returns a file that can be read once the one at `path` has been opened.
#[cfg(target_os = "linux")]
fn watch_for_open(path: &std::path::Path) -> fs::File {
    use std::{ffi::c_char, ffi::CString, os::fd::FromRawFd};
    extern "C" {
        fn inotify_init() -> i32;
        fn inotify_add_watch(watcher: i32, path: *const c_char, events: u32) -> i32;
    }

    const IN_OPEN: u32 = 0x20;
    let path = CString::new(path.to_str().unwrap()).unwrap();
    unsafe {
        let watcher = inotify_init();
        assert!(inotify_add_watch(watcher, path.as_ptr(), IN_OPEN) >= 0);
        fs::File::from_raw_fd(watcher)
    }
}

#[cfg(target_os = "linux")]
#[test]
fn a_link_that_is_made_during_the_call_brings_in_nothing_hidden() {
    use std::io::Read;

    for (replaced, target) in [("z/LICENSE", "../.env"), ("z", ".git")] {
        let bundle = Bundle::new("changing");
        bundle.add(".env", "SECRET=1");
        bundle.add(".git/LICENSE", "SECRET=1");
        bundle.add("z/LICENSE", "old");
        for number in 0..20_000 {
            bundle.add(&format!("a/{number}"), "MIT");
        }

        let mut opened = watch_for_open(&bundle.0.join("a/0"));
        let folder = bundle.0.clone();
        let change = thread::spawn(move || {
            assert!(opened.read(&mut [0; 256]).unwrap() > 0);
            fs::rename(folder.join(replaced), folder.join(".old")).unwrap();
            symlink(target, folder.join(replaced)).unwrap();
        });

        match bundle.merge() {
            Ok(notice) => assert_eq!(notice.text, "Components: a\nMIT\n\nComponents: z\nold\n"),
            Err(stet::Error::Failed(error)) => {
                assert!(error.path.ends_with("z/LICENSE"), "{error:?}")
            }
            Err(other) => panic!("{other}"),
        }
        change.join().unwrap();
    }
}

#[test]
fn what_is_not_a_text_file_fails_the_call() {
    let bundle = Bundle::new("latin_1");
    bundle.add("a/NOTICE", b"\xa9 2015 Acme");
    bundle.assert_fails_at("a/NOTICE", SystemFsError::NotUtf8);

    let bundle = Bundle::new("pipe");
    assert!(Command::new("mkfifo").arg(bundle.0.join("NOTICE")).status().unwrap().success());
    bundle.assert_fails_at("NOTICE", SystemFsError::NotFile);

    let bundle = Bundle::new("broken_link");
    symlink("nowhere", bundle.0.join("NOTICE")).unwrap();
    bundle.assert_fails_at("NOTICE", SystemFsError::Missing);

    let bundle = Bundle::new("folder_link");
    bundle.add("a/NOTICE", "MIT");
    symlink("a", bundle.0.join("b")).unwrap();
    bundle.assert_fails_at("b", SystemFsError::NotFile);
}

#[test]
fn a_hidden_link_or_pipe_is_listed_and_does_not_fail_the_call() {
    let bundle = Bundle::new("hidden_link_and_pipe");
    symlink("..", bundle.0.join(".link")).unwrap();
    fs::create_dir(bundle.0.join("a")).unwrap();
    assert!(Command::new("mkfifo").arg(bundle.0.join("a/.pipe")).status().unwrap().success());
    let notice = bundle.merge().unwrap();
    assert_eq!(notice.text, "");
    assert_eq!(notice.left_out, [".link", "a/.pipe"]);
}

#[test]
fn calls_at_the_same_time_keep_their_own_years() {
    thread::scope(|scope| {
        for year in 2000..2008 {
            scope.spawn(move || {
                let bundle = Bundle::new(&format!("thread_{year}"));
                bundle.add("a/NOTICE", format!("© {year} Acme"));
                bundle.add("b/NOTICE", "© 2020 Acme");
                for _ in 0..50 {
                    let expected = format!("Components: a, b\n© {year}, 2020 Acme\n");
                    assert_eq!(bundle.merge().unwrap().text, expected);
                }
            });
        }
    });
}

#[test]
fn thousands_of_fragments_merge() {
    let bundle = Bundle::new("large");
    let terms = "Permission is hereby granted, free of charge.\n".repeat(200);
    for number in 0..3000 {
        let year = 1990 + number % 31;
        let text = format!("Copyright (c) {year} Holder {}\n\n{terms}", number % 10);
        bundle.add(&format!("component-{number:04}/LICENSE"), text);
    }

    let (credits, others): (Vec<_>, Vec<_>) = bundle
        .merge()
        .unwrap()
        .paragraphs
        .into_iter()
        .partition(|each| each.text.starts_with("Copyright"));
    assert_eq!((credits.len(), others.len(), others[0].components.len()), (10, 1, 3000));
    for (holder, credit) in credits.iter().enumerate() {
        assert_eq!(credit.text, format!("Copyright (c) 1990-2020 Holder {holder}"));
        assert_eq!(credit.components.len(), 300);
    }
}

#[test]
fn a_huge_paragraph_merges() {
    let text = "Copyright Acme 2016, 2015\n".repeat(100_000);
    let notice = merge(&[Fragment { component: "a".into(), text }]).unwrap();
    assert!(
        notice.text == format!("Components: a\n{}", "Copyright Acme 2015-2016\n".repeat(100_000))
    );
}

#[test]
fn a_huge_paragraph_with_no_break_spaces_merges() {
    let lines = |years: &str| format!("Copyright\u{a0}{years}\u{202f}Acme\n").repeat(100_000);
    let notice = merge(&[Fragment { component: "a".into(), text: lines("2016, 2015") }]).unwrap();
    assert!(notice.text == format!("Components: a\n{}", lines("2015-2016")));
}

// Each of these lines could begin a list, so reading on from every one of them would take hours.
#[test]
fn a_huge_run_of_numbers_that_is_not_a_list_is_kept() {
    let text = format!("Copyright Acme\n{}  1850", "  2015,\n".repeat(500_000));
    let notice = merge(&[Fragment { component: "a".into(), text: text.clone() }]).unwrap();
    assert!(notice.text == format!("Components: a\n{text}\n"));
}

// Each of these lines could begin a range that runs on through all the others.
#[test]
fn a_huge_chain_of_ranges_is_kept() {
    for link in ["Copyright Acme 2010 -\n", "2010 &ndash; ", "© 2010 - "] {
        let text = format!("Copyright Acme {}2020 Ann Lee", link.repeat(200_000));
        let notice = merge(&[Fragment { component: "a".into(), text: text.clone() }]).unwrap();
        assert!(notice.text == format!("Components: a\n{text}\n"));
    }
}

#[test]
fn thousands_of_fragments_are_laid_out_by_license() {
    let bundle = Bundle::new("large_by_license");
    let terms = "Permission is hereby granted, free of charge.\n\n".repeat(200);
    for number in 0..3000 {
        let year = 1990 + number % 31;
        let text = format!("License {}\n\nCopyright (c) {year} Acme\n\n{terms}", number % 10);
        bundle.add(&format!("component-{number:04}/LICENSE"), text);
    }

    let notice = stet::block_on(merge_bundle_by_license(bundle.0.to_str().unwrap())).unwrap();
    assert_eq!(notice.sections.len(), 10);
    for (number, section) in notice.sections.iter().enumerate() {
        assert_eq!((section.components.len(), section.paragraphs.len()), (300, 202));
        assert_eq!(section.paragraphs[0].text, format!("License {number}"));
        assert_eq!(section.paragraphs[1].text, "Copyright (c) 1990-2020 Acme");
        assert!(section.paragraphs[1].is_credit && !section.paragraphs[2].is_credit);
    }
}

// Comparing each section, block or credit with all the others would take many minutes.
#[test]
fn a_huge_number_of_sections_blocks_or_credits_is_laid_out() {
    let count = 100_000;
    let numbered = |start: &str| -> Vec<_> {
        let fragment = |n| Fragment { component: format!("c{n}"), text: format!("{start} {n}") };
        (0..count).map(fragment).collect()
    };
    assert_eq!(merge_by_license(&numbered("Terms")).unwrap().sections.len(), count);

    let notice = merge_by_license(&numbered("© 2015 Holder")).unwrap();
    assert_eq!((notice.sections.len(), notice.sections[0].paragraphs.len()), (1, count));

    let text = "© 2015 Acme\n\n".repeat(count) + &"Terms.\n\n".repeat(count);
    let notice = merge_by_license(&[Fragment { component: "a".into(), text: text.clone() }]);
    assert!(notice.unwrap().text == format!("=== Components: a\n\n{}\n", text.trim_end()));
}

#[test]
fn a_huge_notice_full_of_end_marks_becomes_line_comments() {
    let count = 2_000_000;
    let notice = merge(&[Fragment { component: "a".into(), text: "*/\n".repeat(count) }]).unwrap();
    let expected = format!("//! Components: a\n{}", "//! */\n".repeat(count));
    assert!(as_comment(&notice.text).unwrap() == expected);
}
