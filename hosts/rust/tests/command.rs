//! Runs the caller as README.md does.
use std::process::{Command, Output};

fn run(arguments: &[&str]) -> Output {
    Command::new(env!("CARGO_BIN_EXE_merge-notices")).args(arguments).output().unwrap()
}

#[test]
fn it_prints_the_example_bundles_notice() {
    let output = run(&["../../examples/bundle"]);
    assert!(output.status.success());
    assert_eq!(
        String::from_utf8(output.stdout).unwrap(),
        "Components: alpha, beta\nCopyright (c) 2015-2018, 2020 Acme Ltd\n\n\
         Components: alpha, beta\nUse freely, with no warranty.\n\n\
         Components: gamma\nCopyright (c) 2015-present Acme Ltd\n"
    );
    assert_eq!(output.stderr, b"warning: kept \"2015-present\" as it is, in [\"gamma\"]\n");
}

#[test]
fn it_prints_no_notice_without_a_bundle() {
    let output = run(&["nowhere"]);
    assert_eq!(output.status.code(), Some(1));
    assert_eq!(output.stdout, b"");
    assert_eq!(output.stderr, b"error: \"nowhere\": no such file or folder\n");
    assert_eq!(run(&[]).status.code(), Some(2));
}
