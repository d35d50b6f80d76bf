//! Runs the caller as README.md does.
mod common;

use common::Bundle;
use std::{ffi::OsStr, fs, os::unix::ffi::OsStrExt, process::Command};

const EXAMPLE: &str = "../../examples/bundle";

#[must_use]
struct Run {
    code: Option<i32>,
    stdout: String,
    stderr: String,
}

fn run(arguments: &[impl AsRef<OsStr>]) -> Run {
    let output =
        Command::new(env!("CARGO_BIN_EXE_merge-notices")).args(arguments).output().unwrap();
    Run {
        code: output.status.code(),
        stdout: String::from_utf8(output.stdout).unwrap(),
        stderr: String::from_utf8(output.stderr).unwrap(),
    }
}

impl Bundle {
    fn run(&self, options: &[&str]) -> Run {
        run(&[options, &[self.0.to_str().unwrap()]].concat())
    }
}

impl Run {
    /// It succeeded with exactly these warnings, whatever the notice was.
    #[track_caller]
    fn assert_warns(&self, warnings: &[&str]) {
        let lines: String = warnings.iter().map(|text| format!("warning: {text}\n")).collect();
        assert_eq!(self.stderr, lines);
        assert_eq!(self.code, Some(0));
    }

    #[track_caller]
    fn assert_prints(&self, notice: &str, warnings: &[&str]) {
        self.assert_warns(warnings);
        assert_eq!(self.stdout, notice);
    }

    #[track_caller]
    fn assert_prints_usage(&self) {
        assert_eq!((self.code, self.stdout.as_str()), (Some(2), ""));
        assert!(self.stderr.starts_with("usage: merge-notices [--by-license] [--comment] FOLDER"));
    }

    /// Returns what it said, after checking that it failed and printed no notice.
    #[track_caller]
    fn failure(&self) -> &str {
        assert_eq!((self.code, self.stdout.as_str()), (Some(1), ""));
        &self.stderr
    }

    #[track_caller]
    fn assert_fails_at(&self, name: &str) {
        assert!(self.failure().contains(&format!("/{name}\": ")), "{}", self.stderr);
    }
}

#[test]
fn it_prints_the_example_bundles_notice() {
    run(&[EXAMPLE]).assert_prints(
        "Components: alpha, beta\nCopyright (c) 2015-2018, 2020 Acme Ltd\n\n\
         Components: alpha, beta\nUse freely, with no warranty.\n\n\
         Components: gamma\nCopyright (c) 2015-present Acme Ltd\n",
        &[r#"kept "2015-present" as it is, in ["gamma"]"#],
    );
}

#[test]
fn it_prints_no_notice_without_a_bundle() {
    assert_eq!(run(&["nowhere"]).failure(), "error: \"nowhere\": no such file or folder\n");
    run(&[] as &[&str]).assert_prints_usage();
}

#[test]
fn an_empty_name_is_not_the_current_folder() {
    assert_eq!(run(&[""]).failure(), "error: \"\": no such file or folder\n");
}

#[test]
fn it_prints_its_usage_if_the_folders_name_is_not_utf_8() {
    run(&[OsStr::from_bytes(b"\xe9")]).assert_prints_usage();
}

// Other systems refuse a name that isn't UTF-8.
#[cfg(target_os = "linux")]
#[test]
fn it_reads_the_folder_that_was_named_and_not_its_twin() {
    let parent = Bundle::new("twins");
    let named = Bundle(parent.0.join("\u{10fee9}"));
    named.add("a/LICENSE", "right");
    let twin = Bundle(parent.0.join(OsStr::from_bytes(b"\xe9")));
    twin.add("a/LICENSE", "wrong");

    let assert_right = || {
        named.run(&[]).assert_prints("Components: a\nright\n", &[]);
        named.run(&["--by-license"]).assert_prints("=== Components: a\n\nright\n", &[]);
    };
    assert_right();
    fs::remove_dir_all(&twin.0).unwrap();
    assert_right();
}

#[test]
fn it_warns_of_each_hidden_file_and_folder() {
    let bundle = Bundle::new("hidden");
    for name in [".NET Runtime/LICENSE", ".env", ".git/config", ".git/objects/.keep"] {
        bundle.add(name, "not for the notice");
    }
    bundle.add("zlib/.DS_Store", b"\xff\0");
    bundle.add("zlib/LICENSE", "Copyright 2015 Acme");

    bundle.run(&[]).assert_prints(
        "Components: zlib\nCopyright 2015 Acme\n",
        &[
            r#"left out ".NET Runtime/", which is hidden"#,
            r#"left out ".env", which is hidden"#,
            r#"left out ".git/", which is hidden"#,
            r#"left out "zlib/.DS_Store", which is hidden"#,
        ],
    );
}

#[test]
fn it_prints_no_notice_if_a_fragment_is_in_utf_16() {
    let bundle = Bundle::new("utf_16");
    let text: Vec<_> = "Copyright 2015 Acme".encode_utf16().flat_map(u16::to_le_bytes).collect();
    bundle.add("a/LICENSE", text);
    bundle.add("b/LICENSE", "Copyright 2016 Acme");
    bundle.run(&[]).assert_fails_at("a/LICENSE");

    fs::rename(bundle.0.join("a/LICENSE"), bundle.0.join("a/.LICENSE")).unwrap();
    bundle.run(&[]).assert_prints(
        "Components: b\nCopyright 2016 Acme\n",
        &[r#"left out "a/.LICENSE", which is hidden"#],
    );
}

#[test]
fn it_prints_the_example_bundles_notice_by_license() {
    run(&["--by-license", EXAMPLE]).assert_prints(
        "=== Components: alpha, beta\n\nCopyright (c) 2015-2018, 2020 Acme Ltd\n\n\
         Use freely, with no warranty.\n\n\n\
         === Components: gamma\n\nCopyright (c) 2015-present Acme Ltd\n",
        &[r#"kept "2015-present" as it is, in ["gamma"]"#],
    );
}

#[test]
fn by_license_it_warns_once_for_each_paragraph_with_an_unreadable_list() {
    let bundle = Bundle::new("unreadable_by_license");
    bundle.add("a/LICENSE", "(c) 2015-present Acme\n\nTerms.");
    bundle.add("b/LICENSE", "(c) 2016 Acme\n\nTerms.");
    bundle.add("c/LICENSE", "(c) 2015-present Acme\n\nTerms.");
    bundle.add("d/LICENSE", "(c) Acme\n\nTerms.");
    let first = r#"kept "2015-present" as it is, in ["a", "c"]"#;
    bundle.run(&["--by-license"]).assert_warns(&[first]);

    bundle.add("e/LICENSE", "(c) 2015-present Acme\n\nOther terms.");
    let second = r#"kept "2015-present" as it is, in ["e"]"#;
    bundle.run(&["--by-license"]).assert_warns(&[first, second]);
}

#[test]
fn by_license_it_warns_of_a_hidden_file_and_refuses_a_nul() {
    let bundle = Bundle::new("hidden_by_license");
    bundle.add(".env", "not for the notice");
    bundle.run(&["--by-license"]).assert_prints("", &[r#"left out ".env", which is hidden"#]);

    bundle.add("a/LICENSE", "M\0IT");
    bundle.run(&["--by-license"]).assert_fails_at("a/LICENSE");
}

#[test]
fn it_prints_the_notice_as_a_comment() {
    let bundle = Bundle::new("comment");
    bundle.add("a/LICENSE", "Copyright 2015 Ann\n\nUse freely.");
    bundle.add("b/LICENSE", "Copyright 2016 Ann\n\nUse freely.");
    bundle.run(&["--comment"]).assert_prints(
        "/*!\nComponents: a, b\nCopyright 2015-2016 Ann\n\nComponents: a, b\nUse freely.\n*/\n",
        &[],
    );
}

#[test]
fn it_takes_its_options_in_either_order() {
    let bundle = Bundle::new("comment_by_license");
    bundle.add("a/LICENSE", "Copyright 2015 Ann\n\nUse freely.");
    bundle.add("b/LICENSE", "Keep this notice.");
    for options in [["--by-license", "--comment"], ["--comment", "--by-license"]] {
        bundle.run(&options).assert_prints(
            "/*!\n=== Components: a\n\nCopyright 2015 Ann\n\nUse freely.\n\n\n\
             === Components: b\n\nKeep this notice.\n*/\n",
            &[],
        );
    }
}

#[test]
fn warnings_stay_out_of_the_comment() {
    let bundle = Bundle::new("comment_with_warnings");
    bundle.add("a/LICENSE", "© 2015-present Acme");
    bundle.add(".env", "not for the notice");
    bundle.run(&["--comment"]).assert_prints(
        "/*!\nComponents: a\n© 2015-present Acme\n*/\n",
        &[r#"left out ".env", which is hidden"#, r#"kept "2015-present" as it is, in ["a"]"#],
    );
}

#[test]
fn it_prints_no_marks_for_an_empty_notice_or_a_failed_call() {
    for options in [&["--comment"][..], &["--comment", "--by-license"]] {
        let bundle = Bundle::new("no_comment");
        bundle.add("a/LICENSE", "");
        bundle.run(options).assert_prints("", &[]);

        bundle.add("a/LICENSE", "Use freely.");
        bundle.add("b/LICENSE", "M\0IT");
        bundle.run(options).assert_fails_at("b/LICENSE");
    }
}

#[test]
fn a_notice_with_an_end_mark_is_given_as_line_comments() {
    let bundle = Bundle::new("line_comments");
    bundle.add("a/LICENSE", "Files: src/*/x.c\nCopyright 2015 Ann");
    bundle.add("b/LICENSE", "Files: src/*/x.c\nCopyright 2016 Ann\n\nUse freely.");
    bundle.run(&["--comment"]).assert_prints(
        "//! Components: a, b\n//! Files: src/*/x.c\n//! Copyright 2015-2016 Ann\n//!\n\
         //! Components: b\n//! Use freely.\n",
        &[],
    );
}

#[test]
fn warnings_stay_out_of_line_comments_by_license() {
    let bundle = Bundle::new("line_comments_with_warnings");
    bundle.add("a/LICENSE", "© 2015-present Ann\n© 2002, 2001 Bob\n\nSee src/*/x.c");
    bundle.add("b/LICENSE", "© 2015-present Ann\n© 2001-2002 Bob\n\nSee src/*/x.c");
    bundle.add("c/LICENSE", "See src/*/x.c");
    bundle.add(".env", "not for the notice");
    bundle.run(&["--by-license", "--comment"]).assert_prints(
        "//! === Components: a, b, c\n//!\n\
         //! Components: a, b\n//! © 2015-present Ann\n//! © 2001-2002 Bob\n//!\n\
         //! See src/*/x.c\n",
        &[r#"left out ".env", which is hidden"#, r#"kept "2015-present" as it is, in ["a", "b"]"#],
    );
}

#[test]
fn neither_a_file_nor_a_folders_path_can_end_the_comment() {
    for text in ["/* MIT */", "Use freely."] {
        let bundle = Bundle::new("end_marks");
        bundle.add("a*/b/LICENSE", text);
        for (options, before_text) in [
            (&["--comment"][..], "//! Components: a*/b\n//! "),
            (&[], "Components: a*/b\n"),
            (&["--by-license", "--comment"], "//! === Components: a*/b\n//!\n//! "),
            (&["--by-license"], "=== Components: a*/b\n\n"),
        ] {
            bundle.run(options).assert_prints(&format!("{before_text}{text}\n"), &[]);
        }
    }
}

#[test]
fn it_prints_no_comment_if_neither_kind_can_hold_the_notice() {
    for (layout, heading, commented_heading) in [
        (&[][..], "Components: a\n", "//! Components: a\n"),
        (&["--by-license"], "=== Components: a\n\n", "//! === Components: a\n//!\n"),
    ] {
        let bundle = Bundle::new("line_ends");
        let comment = [&["--comment"], layout].concat();
        for line_end in ["\r", "\u{2028}", "\u{2029}"] {
            bundle.add("a/LICENSE", format!("x */ y{line_end}z"));
            assert!(bundle.run(&comment).failure().contains("would end a line comment"));
            bundle.run(layout).assert_prints(&format!("{heading}x */ y{line_end}z\n"), &[]);
        }

        bundle.add("a/LICENSE", "x */ y\r\nz");
        bundle.run(&comment).assert_prints(&format!("{commented_heading}//! x */ y\n//! z\n"), &[]);
    }
}

#[test]
fn it_prints_its_usage_unless_one_folder_follows_the_options() {
    for arguments in [
        &["--by-license"][..],
        &[EXAMPLE, "--by-license"],
        &["--by-license", "a", "b"],
        &["--comment"],
        &["--comment", "--by-license"],
        &["--by-license", "--comment"],
        &[EXAMPLE, "--comment"],
        &["--comment", "--comment", EXAMPLE],
    ] {
        run(arguments).assert_prints_usage();
    }
}
