//! Gives the case tool arguments that are stray, or aren't UTF-8.
use std::process::{Command, Output};
use std::{ffi::OsStr, fs, os::unix::ffi::OsStrExt, path::Path};

/// `args` are those after the registry, with a space between them.
fn case_tool(registry: impl AsRef<OsStr>, args: &[u8]) -> Output {
    let args = args.split(|&byte| byte == b' ').map(OsStr::from_bytes);
    Command::new(env!("CARGO_BIN_EXE_case-tool")).arg(registry).args(args).output().unwrap()
}

fn assert_gets_usage(args: &[u8]) {
    let output = case_tool("sample.txt", args);
    let args = args.escape_ascii();
    assert_eq!(output.status.code(), Some(1), "{args}");
    assert!(output.stdout.is_empty() && output.stderr.starts_with(b"usage: "), "{args}");
}

#[test]
fn a_stray_option_gets_the_usage_message() {
    assert_gets_usage(b"Bakery 1/2 10 --help");
    assert_gets_usage(b"Bakery 1/2 10 --person=Ann");
    assert_gets_usage(b"Bakery 1/2 10 Apex --person --all");
    assert_gets_usage(b"--help 1/2 10");
}

#[test]
fn a_parent_in_latin_1_gets_the_usage_message() {
    assert_gets_usage(b"Bakery 1/2 10 M\xfcller");
}

#[test]
fn so_does_any_such_word_in_any_place_of_any_kind_of_question() {
    let strays: [&[u8]; 8] =
        [b"--", b"---", b"--x", b"--Person", b"--company=Mills", b"\xff", b"A\xc3", b"--\xe9"];
    for parent in ["", " Apex"] {
        for related in ["", " --person Ann", " --company Freight --person Bo"] {
            let question = format!("Bakery 1/2 10{parent}{related}");
            assert!(case_tool("sample.txt", question.as_bytes()).status.success());

            let words: Vec<&[u8]> = question.split(' ').map(str::as_bytes).collect();
            for stray in strays {
                for at in 0..=words.len() {
                    // It comes before the word that's there, and then in its place.
                    for rest in [at, words.len().min(at + 1)] {
                        let args = [&words[..at], &[stray], &words[rest..]].concat();
                        assert_gets_usage(&args.join(&b' '));
                    }
                }
            }
        }
    }
}

#[test]
fn a_parent_may_have_an_accent_or_begin_with_one_hyphen() {
    for parent in ["Müller", "-A"] {
        let output = case_tool("sample.txt", format!("Bakery 1/2 10 {parent}").as_bytes());
        assert!(output.status.success());
        let text = String::from_utf8(output.stdout).unwrap();
        assert!(text.contains(&format!("\nParent\n  {parent}: 0.0000% to ")));
    }
}

#[test]
fn a_registry_is_read_though_its_name_is_in_latin_1() {
    let path = Path::new(env!("CARGO_TARGET_TMPDIR")).join(OsStr::from_bytes(b"r\xe9g.txt"));
    fs::copy("sample.txt", &path).unwrap();
    let output = case_tool(path, b"Bakery 1/2 10 Apex");
    assert!(output.status.success());
    assert_eq!(output.stdout, include_bytes!("parent.txt"));
}
