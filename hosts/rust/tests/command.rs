use std::process::{Command, Output};

fn case_tool(args: &str) -> Output {
    Command::new(env!("CARGO_BIN_EXE_case-tool")).args(args.split(' ')).output().unwrap()
}

fn printed(args: &str) -> String {
    let output = case_tool(args);
    assert!(output.status.success());
    String::from_utf8(output.stdout).unwrap()
}

#[test]
fn it_stops_once_the_parent_has_a_verdict() {
    assert_eq!(printed("sample.txt Bakery 1/2 10 Apex"), include_str!("parent.txt"));
}

#[test]
fn it_finds_the_ultimate_holders_if_no_parent_is_named() {
    assert_eq!(printed("sample.txt Bakery 1/4 10"), include_str!("ultimate_holders.txt"));
}

#[test]
fn it_counts_related_parties_with_the_parent() {
    let args = "sample.txt Bakery 3/4 10 Apex --company Freight --person Ann";
    assert_eq!(printed(args), include_str!("together.txt"));
}

#[test]
fn a_bad_question_gets_no_report() {
    for args in ["sample.txt Bakery 50% 10", "sample.txt Bakery 1/2 10 Bakery", "sample.txt"] {
        let output = case_tool(args);
        assert_eq!(output.status.code(), Some(1));
        assert!(output.stdout.is_empty() && !output.stderr.is_empty());
    }
}
