//! Asks the questions in README.md about the sample registry.
use crate::tool::{printed, SAMPLE};

#[test]
fn it_stops_once_the_parent_has_a_verdict() {
    assert_eq!(printed(SAMPLE, "Bakery 1/2 10 Apex"), include_str!("parent.txt"));
}

#[test]
fn it_finds_the_ultimate_holders_if_no_parent_is_named() {
    assert_eq!(printed(SAMPLE, "Bakery 1/4 10"), include_str!("ultimate_holders.txt"));
}

#[test]
fn it_counts_related_parties_with_the_parent() {
    let args = "Bakery 3/4 10 Apex --company Freight --person Ann";
    assert_eq!(printed(SAMPLE, args), include_str!("together.txt"));
}
