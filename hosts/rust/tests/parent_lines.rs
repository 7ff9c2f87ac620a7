//! Reads what the case tool prints about a parent, as an auditor would.
use std::{fs, path::Path, process::Command};

/// Asks whether the parent owns more than half of Bakery, and returns the lines under "Parent".
/// `file` has to be the test's own.
fn parent_lines(file: &str, parent: &str, registry: &[&str]) -> Vec<String> {
    let path = Path::new(env!("CARGO_TARGET_TMPDIR")).join(file);
    fs::write(&path, registry.join("\n")).unwrap();
    let mut command = Command::new(env!("CARGO_BIN_EXE_case-tool"));
    let output = command.arg(path).args(["Bakery", "1/2", "10", parent]).output().unwrap();
    assert!(output.status.success());

    let text = String::from_utf8(output.stdout).unwrap();
    let section = text.split_once("Parent\n").unwrap().1.split_once("Ultimate holders").unwrap().0;
    section.lines().map(String::from).collect()
}

#[test]
fn a_parent_whose_id_is_spelled_another_way_gets_a_warning() {
    let registry = [
        "register Bakery 100",
        "company APEX 80",
        "person Ann 20",
        "register APEX 1",
        "person Bo 1",
    ];
    assert_eq!(
        parent_lines("misspelled.txt", "Apex", &registry),
        [
            "  Apex: 0.0000% to 0.0000%, at or below the threshold",
            "    warning: no register read so far lists Apex, so check its id",
        ]
    );
}

#[test]
fn a_parent_that_is_listed_as_a_person_gets_a_warning() {
    let registry = ["register Bakery 100", "person Norway 80", "person Ann 20"];
    assert_eq!(
        parent_lines("state.txt", "Norway", &registry),
        [
            "  Norway: 0.0000% to 0.0000%, at or below the threshold",
            "    warning: Norway is listed only as a person, so ask without naming a parent",
        ]
    );
}

#[test]
fn a_parent_in_a_register_that_does_not_add_up_gets_no_warning() {
    let registry =
        ["register Bakery 9990", "company Apex 6667", "person Ann 1667", "person Bo 1667"];
    assert_eq!(
        parent_lines("excess.txt", "Apex", &registry),
        ["  Apex: 0.0000% to 100.0000%, undecided"]
    );
}

#[test]
fn a_parent_with_exactly_half_is_cleared() {
    let registry = [
        "register Bakery 100",
        "company Apex 50",
        "company Mills 50",
        "register Mills 3",
        "person Ann 1",
        "person Bo 1",
        "person Cy 1",
    ];
    assert_eq!(
        parent_lines("venture.txt", "Apex", &registry),
        [
            "  Apex: 50.0000% to 50.0000%, at or below the threshold",
            "    50.0000% by Apex > Bakery",
        ]
    );
}
