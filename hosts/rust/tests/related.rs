//! Asks the case tool what related parties own together.
use std::{fs, path::Path, process::Command};

/// Returns what's printed for the arguments after the registry. `file` has to be the test's own.
fn printed(file: &str, registry: &[&str], args: &str) -> String {
    let path = Path::new(env!("CARGO_TARGET_TMPDIR")).join(file);
    fs::write(&path, registry.join("\n")).unwrap();
    let mut command = Command::new(env!("CARGO_BIN_EXE_case-tool"));
    let output = command.arg(path).args(args.split(' ')).output().unwrap();
    assert!(output.status.success());
    String::from_utf8(output.stdout).unwrap()
}

/// Returns the error for a question about Bakery with these members.
fn refusal(members: &str) -> String {
    let mut command = Command::new(env!("CARGO_BIN_EXE_case-tool"));
    command.args(["sample.txt", "Bakery", "1/2", "10"]).args(members.split(' '));
    let output = command.output().unwrap();
    assert_eq!(output.status.code(), Some(1));
    assert!(output.stdout.is_empty());
    String::from_utf8(output.stderr).unwrap()
}

#[test]
fn the_report_begins_with_what_the_members_own_together() {
    let registry = [
        "register Bakery 100",
        "company Apex 30",
        "company Freight 15",
        "person Ann 55",
        "register Freight 1",
        "company Apex 1",
    ];
    assert_eq!(
        printed("associate.txt", &registry, "Bakery 1/2 10 Apex --company Freight"),
        "\
Looking up Bakery
Together: 45.0000% to 45.0000%, at or below the threshold
  company Apex: 30.0000%
    30.0000% by Apex > Bakery
  company Freight: 15.0000%
    15.0000% by Freight > Bakery
Parent
  Apex: 30.0000% to 45.0000%, at or below the threshold
    30.0000% by Apex > Bakery
Ultimate holders
  Ann: 55.0000% to 100.0000%, above the threshold
    55.0000% by Ann > Bakery
  anyone else: 0.0000% to 45.0000%, at or below the threshold
Attributed 100.0000%, unresolved 0.0000%, rounding 0.0000%
"
    );
}

#[test]
fn it_stops_once_there_is_a_joint_verdict() {
    let registry = [
        "register Bakery 1000",
        "person Ann 245",
        "person Bo 10",
        "person Cy 10",
        "company Mills 735",
    ];
    let text = printed("family.txt", &registry, "Bakery 1/4 10 --person Ann --person Bo");
    assert!(text.starts_with("Looking up Bakery\nTogether: 25.5000% to 99.0000%, above the"));
    assert!(text.contains("\n  Ann: 24.5000% to 98.0000%, undecided\n"));
    assert!(!text.contains("Parent"));
}

#[test]
fn the_members_shares_add_up_to_the_lower_bound_as_printed() {
    let registry = ["register Bakery 6", "person Ann 1", "person Bo 1", "person Cy 4"];
    let text = printed("sixths.txt", &registry, "Bakery 1/2 10 --person Ann --person Bo");
    assert!(text.contains("\nTogether: 33.3333% to 33.3334%, at or below the threshold\n"));
    assert!(text.contains("\n  person Ann: 16.6667%\n"));
    assert!(text.contains("\n  person Bo: 16.6666%\n"));
}

#[test]
fn each_member_that_is_not_listed_gets_a_warning() {
    let registry = ["register Bakery 100", "person Ann 60", "company Mills 40"];
    let args = "Bakery 1/2 10 --company Ann --person Mills --person Bo";
    assert!(printed("kinds.txt", &registry, args).starts_with(
        "\
Looking up Bakery
Together: 0.0000% to 40.0000%, at or below the threshold
  company Ann: 0.0000%
    warning: Ann is listed only as a person, so check its kind
  person Mills: 0.0000%
    warning: Mills is listed only as a company, so check its kind
  person Bo: 0.0000%
    warning: no register read so far lists Bo, so check its id
Ultimate holders
"
    ));
}

#[test]
fn a_parent_that_is_not_listed_gets_a_warning_in_both_places() {
    let registry = ["register Bakery 100", "person Norway 80", "person Ann 20"];
    let text = printed("both.txt", &registry, "Bakery 1/2 10 Norway --person Ann");
    let (together, parent) = text.split_once("Parent\n").unwrap();
    assert!(together.contains("Norway is listed only as a person, so check its kind\n"));
    assert!(parent.contains("Norway is listed only as a person, so ask without naming a parent\n"));
}

#[test]
fn a_refused_member_is_named_in_the_error() {
    assert_eq!(refusal("--person Ann --person Ann"), "the person Ann is named twice\n");
    assert_eq!(refusal("Apex --company Apex"), "the company Apex is named twice\n");
    assert_eq!(refusal("--company Bakery"), "Bakery can't be its own related party\n");
    assert_eq!(refusal("Bakery"), "Bakery can't be its own parent\n");
}

#[test]
fn a_flag_with_no_id_or_an_id_with_no_flag_gets_the_usage_message() {
    for members in [
        "--person",
        "Apex --company",
        "--person Ann --company",
        "--person --company",
        "--person --company Freight",
        "--person Ann Apex",
        "Apex Freight Mills",
    ] {
        assert!(refusal(members).starts_with("usage: "), "{members}");
    }
}
