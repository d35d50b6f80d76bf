//! Makes bundles in real folders.
use std::{fs, path::PathBuf};

pub struct Bundle(pub PathBuf);

impl Bundle {
    pub fn new(name: &str) -> Bundle {
        let folder = PathBuf::from(env!("CARGO_TARGET_TMPDIR")).join(name);
        if folder.exists() {
            fs::remove_dir_all(&folder).unwrap();
        }
        fs::create_dir_all(&folder).unwrap();
        Bundle(folder)
    }

    pub fn add(&self, name: &str, contents: impl AsRef<[u8]>) {
        let path = self.0.join(name);
        fs::create_dir_all(path.parent().unwrap()).unwrap();
        fs::write(path, contents).unwrap();
    }
}
