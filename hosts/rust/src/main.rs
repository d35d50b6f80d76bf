//! Prints the merged notice of an unpacked bundle, and warns of what it left out or couldn't read.
use std::{env, error::Error, io, io::Write, process::ExitCode};
use stet_notice_merger::{as_comment, merge_bundle, merge_bundle_by_license, stet};

fn warn_of_left_out(paths: &[String]) {
    for path in paths {
        eprintln!("warning: left out {path:?}, which is hidden");
    }
}

fn warn_of_unreadable(lists: &[String], components: &[String]) {
    for years in lists {
        eprintln!("warning: kept {years:?} as it is, in {components:?}");
    }
}

#[derive(Default)]
struct Options {
    by_license: bool,
    comment: bool,
}

async fn print_notice(folder: &str, options: Options) -> Result<(), Box<dyn Error>> {
    let text = if options.by_license {
        let notice = merge_bundle_by_license(folder).await?;
        warn_of_left_out(&notice.left_out);
        for paragraph in notice.sections.iter().flat_map(|section| &section.paragraphs) {
            warn_of_unreadable(&paragraph.unreadable_years, &paragraph.components);
        }
        notice.text
    } else {
        let notice = merge_bundle(folder).await?;
        warn_of_left_out(&notice.left_out);
        for paragraph in &notice.paragraphs {
            warn_of_unreadable(&paragraph.unreadable_years, &paragraph.components);
        }
        notice.text
    };
    let text = if options.comment { as_comment(&text)? } else { text };

    let mut output = io::stdout().lock();
    output.write_all(text.as_bytes())?;
    Ok(output.flush()?)
}

fn main() -> ExitCode {
    let mut arguments = env::args_os().skip(1).peekable();
    let mut options = Options::default();
    while let Some(argument) = arguments.peek() {
        match argument.to_str() {
            Some("--by-license") if !options.by_license => options.by_license = true,
            Some("--comment") if !options.comment => options.comment = true,
            _ => break,
        }
        arguments.next();
    }

    let rest: Vec<_> = arguments.map(|argument| argument.into_string()).collect();
    let [Ok(folder)] = rest.as_slice() else {
        eprintln!(
            "usage: merge-notices [--by-license] [--comment] FOLDER, \
             where the folder's name is UTF-8"
        );
        return ExitCode::from(2);
    };

    // Any executor will do. The crate has this one for programs that have none.
    match stet::block_on(print_notice(folder, options)) {
        Ok(()) => ExitCode::SUCCESS,
        Err(error) => {
            eprintln!("error: {error}");
            ExitCode::FAILURE
        }
    }
}
