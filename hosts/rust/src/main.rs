//! Prints the merged notice of an unpacked bundle, and warns of what it left out or couldn't read.
use std::{env, error::Error, io, io::Write, process::ExitCode};
use stet_notice_merger::{merge_bundle, stet};

async fn print_notice(folder: &str) -> Result<(), Box<dyn Error>> {
    let notice = merge_bundle(folder).await?;
    for path in &notice.left_out {
        eprintln!("warning: left out {path:?}, which is hidden");
    }
    for paragraph in &notice.paragraphs {
        for years in &paragraph.unreadable_years {
            eprintln!("warning: kept {years:?} as it is, in {:?}", paragraph.components);
        }
    }

    let mut output = io::stdout().lock();
    output.write_all(notice.text.as_bytes())?;
    Ok(output.flush()?)
}

fn main() -> ExitCode {
    let arguments: Vec<_> = env::args_os().skip(1).map(|argument| argument.into_string()).collect();
    let [Ok(folder)] = arguments.as_slice() else {
        eprintln!("usage: merge-notices FOLDER, where the folder's name is UTF-8");
        return ExitCode::from(2);
    };

    // Any executor will do. The crate has this one for programs that have none.
    match stet::block_on(print_notice(folder)) {
        Ok(()) => ExitCode::SUCCESS,
        Err(error) => {
            eprintln!("error: {error}");
            ExitCode::FAILURE
        }
    }
}
