//! Asks the case tool what related parties own together.
use crate::tool::printed;

#[test]
fn the_report_begins_with_what_the_members_own_together() {
    let registry = "register Bakery 100; company Apex 30; company Freight 15; person Ann 55;
        register Freight 1; company Apex 1";
    assert_eq!(
        printed(registry, "Bakery 1/2 10 Apex --company Freight"),
        "\
Looking up Bakery
Together: 45.0000% to 45.0000%, at or below the threshold
  company Apex: 30.0000%
    30.0000% by Apex > Bakery
  company Freight: 15.0000%
    15.0000% by Freight > Bakery
Parent
  Apex: 30.0000% to 45.0000%, at or below the threshold
    30.0000% by Apex > Bakery
Ultimate holders
  Ann: 55.0000% to 100.0000%, above the threshold
    55.0000% by Ann > Bakery
  anyone else: 0.0000% to 45.0000%, at or below the threshold
Attributed 100.0000%, unresolved 0.0000%, rounding 0.0000%
"
    );
}

#[test]
fn it_stops_once_there_is_a_joint_verdict() {
    let registry =
        "register Bakery 1000; person Ann 245; person Bo 10; person Cy 10; company Mills 735";
    let text = printed(registry, "Bakery 1/4 10 --person Ann --person Bo");
    assert!(text.starts_with("Looking up Bakery\nTogether: 25.5000% to 99.0000%, above the"));
    assert!(text.contains("\n  Ann: 24.5000% to 98.0000%, undecided\n"));
    assert!(!text.contains("Parent"));
}

#[test]
fn the_members_shares_add_up_to_the_lower_bound_as_printed() {
    let registry = "register Bakery 6; person Ann 1; person Bo 1; person Cy 4";
    let text = printed(registry, "Bakery 1/2 10 --person Ann --person Bo");
    assert!(text.contains("\nTogether: 33.3333% to 33.3334%, at or below the threshold\n"));
    assert!(text.contains("\n  person Ann: 16.6667%\n"));
    assert!(text.contains("\n  person Bo: 16.6666%\n"));
}

#[test]
fn each_member_that_is_not_listed_gets_a_warning() {
    let registry = "register Bakery 100; person Ann 60; company Mills 40";
    let args = "Bakery 1/2 10 --company Ann --person Mills --person Bo";
    assert!(printed(registry, args).starts_with(
        "\
Looking up Bakery
Together: 0.0000% to 40.0000%, at or below the threshold
  company Ann: 0.0000%
    warning: Ann is listed only as a person, so check its kind
  person Mills: 0.0000%
    warning: Mills is listed only as a company, so check its kind
  person Bo: 0.0000%
    warning: no register read so far lists Bo, so check its id
Ultimate holders
"
    ));
}

#[test]
fn a_parent_that_is_not_listed_gets_a_warning_in_both_places() {
    let registry = "register Bakery 100; person Norway 80; person Ann 20";
    let text = printed(registry, "Bakery 1/2 10 Norway --person Ann");
    let (together, parent) = text.split_once("Parent\n").unwrap();
    assert!(together.contains("Norway is listed only as a person, so check its kind\n"));
    assert!(parent.contains("Norway is listed only as a person, so ask without naming a parent\n"));
}
