//! Starts the case tool. A registry is written as text with a `;` for each new line, and arguments
//! with a space between them.
use std::process::{self, Command, Output};
use std::sync::atomic::{AtomicUsize, Ordering};
use std::{ffi::OsStr, fs, os::unix::ffi::OsStrExt, path::Path, path::PathBuf};

pub const SAMPLE: &str = include_str!("../../sample.txt");

/// Returns what's printed for these arguments, which are those after the registry's file.
pub fn printed(registry: &str, args: &str) -> String {
    ask(registry, args.as_bytes()).printed()
}

/// Returns the error for these arguments, which are those after the registry's file.
pub fn refusal(registry: &str, args: impl AsRef<[u8]>) -> String {
    ask(registry, args.as_ref()).refusal()
}

fn ask(registry: &str, args: &[u8]) -> Run {
    run_beside(b"r.txt", registry, &[b"r.txt ", args].concat())
}

/// Runs the tool with just these arguments, in a folder of its own where `file` has the registry.
pub fn run_beside(file: &[u8], registry: &str, args: &[u8]) -> Run {
    let folder = new_folder();
    fs::write(folder.join(OsStr::from_bytes(file)), registry.replace(';', "\n")).unwrap();

    let words = args.split(|&byte| byte == b' ').filter(|word| !word.is_empty());
    let mut command = Command::new(env!("CARGO_BIN_EXE_case-tool"));
    let output = command.current_dir(&folder).args(words.map(OsStr::from_bytes)).output().unwrap();
    fs::remove_dir_all(folder).unwrap();
    Run { args: args.escape_ascii().to_string(), output }
}

fn new_folder() -> PathBuf {
    static RUNS: AtomicUsize = AtomicUsize::new(0);
    let name = format!("run-{}-{}", process::id(), RUNS.fetch_add(1, Ordering::Relaxed));
    let folder = Path::new(env!("CARGO_TARGET_TMPDIR")).join(name);
    fs::create_dir_all(&folder).unwrap();
    folder
}

pub struct Run {
    args: String,
    output: Output,
}

impl Run {
    /// Expects that the tool succeeded, and returns its standard output.
    pub fn printed(self) -> String {
        let error = String::from_utf8_lossy(&self.output.stderr);
        assert!(self.output.status.success(), "{}: {error}", self.args);
        String::from_utf8(self.output.stdout).unwrap()
    }

    /// Expects that the tool exited with 1 and printed nothing but an error, and returns that.
    pub fn refusal(self) -> String {
        assert_eq!(self.output.status.code(), Some(1), "{}", self.args);
        assert!(self.output.stdout.is_empty(), "{}", self.args);
        String::from_utf8(self.output.stderr).unwrap()
    }
}
