//! Runs the caller as README.md does.
mod common;

use common::Bundle;
use std::fs;
use std::process::{Command, Output};

fn run(arguments: &[&str]) -> Output {
    Command::new(env!("CARGO_BIN_EXE_merge-notices")).args(arguments).output().unwrap()
}

#[test]
fn it_prints_the_example_bundles_notice() {
    let output = run(&["../../examples/bundle"]);
    assert!(output.status.success());
    assert_eq!(
        String::from_utf8(output.stdout).unwrap(),
        "Components: alpha, beta\nCopyright (c) 2015-2018, 2020 Acme Ltd\n\n\
         Components: alpha, beta\nUse freely, with no warranty.\n\n\
         Components: gamma\nCopyright (c) 2015-present Acme Ltd\n"
    );
    assert_eq!(output.stderr, b"warning: kept \"2015-present\" as it is, in [\"gamma\"]\n");
}

#[test]
fn it_prints_no_notice_without_a_bundle() {
    let output = run(&["nowhere"]);
    assert_eq!(output.status.code(), Some(1));
    assert_eq!(output.stdout, b"");
    assert_eq!(output.stderr, b"error: \"nowhere\": no such file or folder\n");
    assert_eq!(run(&[]).status.code(), Some(2));
}

#[test]
fn an_empty_name_is_not_the_current_folder() {
    let output = run(&[""]);
    assert_eq!(output.status.code(), Some(1));
    assert_eq!(output.stdout, b"");
    assert_eq!(output.stderr, b"error: \"\": no such file or folder\n");
}

#[test]
fn it_prints_its_usage_if_the_folders_name_is_not_utf_8() {
    use std::{ffi::OsStr, os::unix::ffi::OsStrExt};

    let folder = OsStr::from_bytes(b"\xe9");
    let output = Command::new(env!("CARGO_BIN_EXE_merge-notices")).arg(folder).output().unwrap();
    assert_eq!(output.status.code(), Some(2));
    assert_eq!(output.stdout, b"");
    assert!(output.stderr.starts_with(b"usage: merge-notices [--by-license] [--comment] FOLDER"));
}

// Other systems refuse a name that isn't UTF-8.
#[cfg(target_os = "linux")]
#[test]
fn it_reads_the_folder_that_was_named_and_not_its_twin() {
    use std::{ffi::OsStr, os::unix::ffi::OsStrExt};

    let parent = Bundle::new("twins");
    parent.add("\u{10fee9}/a/LICENSE", "right");
    let named = parent.0.join("\u{10fee9}");
    let twin = Bundle(parent.0.join(OsStr::from_bytes(b"\xe9")));
    twin.add("a/LICENSE", "wrong");

    let assert_right = || {
        let folder = named.to_str().unwrap();
        assert_eq!(run(&[folder]).stdout, b"Components: a\nright\n");
        assert_eq!(run(&["--by-license", folder]).stdout, b"=== Components: a\n\nright\n");
    };
    assert_right();
    fs::remove_dir_all(&twin.0).unwrap();
    assert_right();
}

#[test]
fn it_warns_of_each_hidden_file_and_folder() {
    let bundle = Bundle::new("hidden");
    for name in [".NET Runtime/LICENSE", ".env", ".git/config", ".git/objects/.keep"] {
        bundle.add(name, "not for the notice");
    }
    bundle.add("zlib/.DS_Store", b"\xff\0");
    bundle.add("zlib/LICENSE", "Copyright 2015 Acme");

    let output = run(&[bundle.0.to_str().unwrap()]);
    assert_eq!(output.status.code(), Some(0));
    assert_eq!(output.stdout, b"Components: zlib\nCopyright 2015 Acme\n");
    assert_eq!(
        String::from_utf8(output.stderr).unwrap(),
        "warning: left out \".NET Runtime/\", which is hidden\n\
         warning: left out \".env\", which is hidden\n\
         warning: left out \".git/\", which is hidden\n\
         warning: left out \"zlib/.DS_Store\", which is hidden\n"
    );
}

#[test]
fn it_prints_no_notice_if_a_fragment_is_in_utf_16() {
    let bundle = Bundle::new("utf_16");
    let text: Vec<_> = "Copyright 2015 Acme".encode_utf16().flat_map(u16::to_le_bytes).collect();
    bundle.add("a/LICENSE", text);
    bundle.add("b/LICENSE", "Copyright 2016 Acme");
    let output = run(&[bundle.0.to_str().unwrap()]);
    assert_eq!(output.status.code(), Some(1));
    assert_eq!(output.stdout, b"");
    assert!(String::from_utf8(output.stderr).unwrap().contains("/a/LICENSE\": "));

    fs::rename(bundle.0.join("a/LICENSE"), bundle.0.join("a/.LICENSE")).unwrap();
    let output = run(&[bundle.0.to_str().unwrap()]);
    assert_eq!(output.status.code(), Some(0));
    assert_eq!(output.stdout, b"Components: b\nCopyright 2016 Acme\n");
    assert_eq!(output.stderr, b"warning: left out \"a/.LICENSE\", which is hidden\n");
}

#[test]
fn it_prints_the_example_bundles_notice_by_license() {
    let output = run(&["--by-license", "../../examples/bundle"]);
    assert!(output.status.success());
    assert_eq!(
        String::from_utf8(output.stdout).unwrap(),
        "=== Components: alpha, beta\n\nCopyright (c) 2015-2018, 2020 Acme Ltd\n\n\
         Use freely, with no warranty.\n\n\n\
         === Components: gamma\n\nCopyright (c) 2015-present Acme Ltd\n"
    );
    assert_eq!(output.stderr, b"warning: kept \"2015-present\" as it is, in [\"gamma\"]\n");
}

#[test]
fn by_license_it_warns_once_for_each_paragraph_with_an_unreadable_list() {
    let bundle = Bundle::new("unreadable_by_license");
    bundle.add("a/LICENSE", "(c) 2015-present Acme\n\nTerms.");
    bundle.add("b/LICENSE", "(c) 2016 Acme\n\nTerms.");
    bundle.add("c/LICENSE", "(c) 2015-present Acme\n\nTerms.");
    bundle.add("d/LICENSE", "(c) Acme\n\nTerms.");
    let warning = |names| format!("warning: kept \"2015-present\" as it is, in {names}\n");
    let output = run(&["--by-license", bundle.0.to_str().unwrap()]);
    assert_eq!(output.status.code(), Some(0));
    assert_eq!(String::from_utf8(output.stderr).unwrap(), warning(r#"["a", "c"]"#));

    bundle.add("e/LICENSE", "(c) 2015-present Acme\n\nOther terms.");
    let output = run(&["--by-license", bundle.0.to_str().unwrap()]);
    assert_eq!(
        String::from_utf8(output.stderr).unwrap(),
        warning(r#"["a", "c"]"#) + &warning(r#"["e"]"#)
    );
}

#[test]
fn by_license_it_warns_of_a_hidden_file_and_refuses_a_nul() {
    let bundle = Bundle::new("hidden_by_license");
    bundle.add(".env", "not for the notice");
    let output = run(&["--by-license", bundle.0.to_str().unwrap()]);
    assert_eq!(output.status.code(), Some(0));
    assert_eq!(output.stdout, b"");
    assert_eq!(output.stderr, b"warning: left out \".env\", which is hidden\n");

    bundle.add("a/LICENSE", "M\0IT");
    let output = run(&["--by-license", bundle.0.to_str().unwrap()]);
    assert_eq!(output.status.code(), Some(1));
    assert_eq!(output.stdout, b"");
    assert!(String::from_utf8(output.stderr).unwrap().contains("/a/LICENSE\": "));
}

#[test]
fn it_prints_the_notice_as_a_comment() {
    let bundle = Bundle::new("comment");
    bundle.add("a/LICENSE", "Copyright 2015 Ann\n\nUse freely.");
    bundle.add("b/LICENSE", "Copyright 2016 Ann\n\nUse freely.");
    let output = run(&["--comment", bundle.0.to_str().unwrap()]);
    assert_eq!(output.status.code(), Some(0));
    assert_eq!(
        String::from_utf8(output.stdout).unwrap(),
        "/*!\nComponents: a, b\nCopyright 2015-2016 Ann\n\nComponents: a, b\nUse freely.\n*/\n"
    );
    assert_eq!(output.stderr, b"");
}

#[test]
fn it_takes_its_options_in_either_order() {
    let bundle = Bundle::new("comment_by_license");
    bundle.add("a/LICENSE", "Copyright 2015 Ann\n\nUse freely.");
    bundle.add("b/LICENSE", "Keep this notice.");
    for [first, second] in [["--by-license", "--comment"], ["--comment", "--by-license"]] {
        let output = run(&[first, second, bundle.0.to_str().unwrap()]);
        assert_eq!(output.status.code(), Some(0));
        assert_eq!(
            String::from_utf8(output.stdout).unwrap(),
            "/*!\n=== Components: a\n\nCopyright 2015 Ann\n\nUse freely.\n\n\n\
             === Components: b\n\nKeep this notice.\n*/\n"
        );
    }
}

#[test]
fn warnings_stay_out_of_the_comment() {
    let bundle = Bundle::new("comment_with_warnings");
    bundle.add("a/LICENSE", "© 2015-present Acme");
    bundle.add(".env", "not for the notice");
    let output = run(&["--comment", bundle.0.to_str().unwrap()]);
    assert_eq!(output.status.code(), Some(0));
    assert_eq!(output.stdout, "/*!\nComponents: a\n© 2015-present Acme\n*/\n".as_bytes());
    assert_eq!(
        String::from_utf8(output.stderr).unwrap(),
        "warning: left out \".env\", which is hidden\n\
         warning: kept \"2015-present\" as it is, in [\"a\"]\n"
    );
}

#[test]
fn it_prints_no_marks_for_an_empty_notice_or_a_failed_call() {
    for options in [&["--comment"][..], &["--comment", "--by-license"]] {
        let bundle = Bundle::new("no_comment");
        let arguments = [options, &[bundle.0.to_str().unwrap()]].concat();
        bundle.add("a/LICENSE", "");
        let output = run(&arguments);
        assert_eq!(output.status.code(), Some(0));
        assert_eq!(output.stdout, b"");

        bundle.add("a/LICENSE", "Use freely.");
        bundle.add("b/LICENSE", "M\0IT");
        let output = run(&arguments);
        assert_eq!(output.status.code(), Some(1));
        assert_eq!(output.stdout, b"");
        assert!(String::from_utf8(output.stderr).unwrap().contains("/b/LICENSE\": "));
    }
}

#[test]
fn a_notice_with_an_end_mark_is_given_as_line_comments() {
    let bundle = Bundle::new("line_comments");
    bundle.add("a/LICENSE", "Files: src/*/x.c\nCopyright 2015 Ann");
    bundle.add("b/LICENSE", "Files: src/*/x.c\nCopyright 2016 Ann\n\nUse freely.");
    let output = run(&["--comment", bundle.0.to_str().unwrap()]);
    assert_eq!(output.status.code(), Some(0));
    assert_eq!(
        String::from_utf8(output.stdout).unwrap(),
        "//! Components: a, b\n//! Files: src/*/x.c\n//! Copyright 2015-2016 Ann\n//!\n\
         //! Components: b\n//! Use freely.\n"
    );
    assert_eq!(output.stderr, b"");
}

#[test]
fn warnings_stay_out_of_line_comments_by_license() {
    let bundle = Bundle::new("line_comments_with_warnings");
    bundle.add("a/LICENSE", "© 2015-present Ann\n© 2002, 2001 Bob\n\nSee src/*/x.c");
    bundle.add("b/LICENSE", "© 2015-present Ann\n© 2001-2002 Bob\n\nSee src/*/x.c");
    bundle.add("c/LICENSE", "See src/*/x.c");
    bundle.add(".env", "not for the notice");
    let output = run(&["--by-license", "--comment", bundle.0.to_str().unwrap()]);
    assert_eq!(output.status.code(), Some(0));
    assert_eq!(
        String::from_utf8(output.stdout).unwrap(),
        "//! === Components: a, b, c\n//!\n\
         //! Components: a, b\n//! © 2015-present Ann\n//! © 2001-2002 Bob\n//!\n\
         //! See src/*/x.c\n"
    );
    assert_eq!(
        String::from_utf8(output.stderr).unwrap(),
        "warning: left out \".env\", which is hidden\n\
         warning: kept \"2015-present\" as it is, in [\"a\", \"b\"]\n"
    );
}

#[test]
fn neither_a_file_nor_a_folders_path_can_end_the_comment() {
    for text in ["/* MIT */", "Use freely."] {
        let bundle = Bundle::new("end_marks");
        bundle.add("a*/b/LICENSE", text);
        let printed = |options: &[&str]| {
            let output = run(&[options, &[bundle.0.to_str().unwrap()]].concat());
            String::from_utf8(output.stdout).unwrap()
        };
        assert_eq!(printed(&["--comment"]), format!("//! Components: a*/b\n//! {text}\n"));
        assert_eq!(printed(&[]), format!("Components: a*/b\n{text}\n"));
        assert_eq!(
            printed(&["--by-license", "--comment"]),
            format!("//! === Components: a*/b\n//!\n//! {text}\n")
        );
        assert_eq!(printed(&["--by-license"]), format!("=== Components: a*/b\n\n{text}\n"));
    }
}

#[test]
fn it_prints_no_comment_if_neither_kind_can_hold_the_notice() {
    for (layout, heading) in
        [(&[][..], "Components: a\n"), (&["--by-license"], "=== Components: a\n\n")]
    {
        let bundle = Bundle::new("line_ends");
        let plain = [layout, &[bundle.0.to_str().unwrap()]].concat();
        let comment = [&["--comment"][..], &plain].concat();
        for line_end in ["\r", "\u{2028}", "\u{2029}"] {
            bundle.add("a/LICENSE", format!("x */ y{line_end}z"));
            let output = run(&comment);
            assert_eq!(output.status.code(), Some(1));
            assert_eq!(output.stdout, b"");
            assert!(String::from_utf8(output.stderr).unwrap().contains("would end a line comment"));

            let output = run(&plain);
            assert_eq!(output.status.code(), Some(0));
            assert_eq!(output.stdout, format!("{heading}x */ y{line_end}z\n").as_bytes());
        }

        bundle.add("a/LICENSE", "x */ y\r\nz");
        let output = run(&comment);
        assert_eq!(output.status.code(), Some(0));
        assert!(output.stdout.ends_with(b"\n//! x */ y\n//! z\n"));
    }
}

#[test]
fn it_prints_its_usage_unless_one_folder_follows_the_options() {
    let folder = "../../examples/bundle";
    for arguments in [
        &["--by-license"][..],
        &[folder, "--by-license"],
        &["--by-license", "a", "b"],
        &["--comment"],
        &["--comment", "--by-license"],
        &["--by-license", "--comment"],
        &[folder, "--comment"],
        &["--comment", "--comment", folder],
    ] {
        let output = run(arguments);
        assert_eq!(output.status.code(), Some(2));
        assert_eq!(output.stdout, b"");
        assert!(output
            .stderr
            .starts_with(b"usage: merge-notices [--by-license] [--comment] FOLDER"));
    }
}
