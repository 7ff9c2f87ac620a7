//! Reads what the case tool prints about a parent, as an auditor would.
use crate::tool::printed;

/// Asks whether the parent owns more than half of Bakery, and returns the lines under "Parent".
fn parent_lines(registry: &str, parent: &str) -> Vec<String> {
    let text = printed(registry, &format!("Bakery 1/2 10 {parent}"));
    let section = text.split_once("Parent\n").unwrap().1.split_once("Ultimate holders").unwrap().0;
    section.lines().map(String::from).collect()
}

#[test]
fn a_parent_whose_id_is_spelled_another_way_gets_a_warning() {
    let registry = "register Bakery 100; company APEX 80; person Ann 20;
        register APEX 1; person Bo 1";
    assert_eq!(
        parent_lines(registry, "Apex"),
        [
            "  Apex: 0.0000% to 0.0000%, at or below the threshold",
            "    warning: no register read so far lists Apex, so check its id",
        ]
    );
}

#[test]
fn a_parent_that_is_listed_as_a_person_gets_a_warning() {
    let registry = "register Bakery 100; person Norway 80; person Ann 20";
    assert_eq!(
        parent_lines(registry, "Norway"),
        [
            "  Norway: 0.0000% to 0.0000%, at or below the threshold",
            "    warning: Norway is listed only as a person, so ask without naming a parent",
        ]
    );
}

#[test]
fn a_parent_in_a_register_that_does_not_add_up_gets_no_warning() {
    let registry = "register Bakery 9990; company Apex 6667; person Ann 1667; person Bo 1667";
    assert_eq!(parent_lines(registry, "Apex"), ["  Apex: 0.0000% to 100.0000%, undecided"]);
}

#[test]
fn a_parent_with_exactly_half_is_cleared() {
    let registry = "register Bakery 100; company Apex 50; company Mills 50;
        register Mills 3; person Ann 1; person Bo 1; person Cy 1";
    assert_eq!(
        parent_lines(registry, "Apex"),
        [
            "  Apex: 50.0000% to 50.0000%, at or below the threshold",
            "    50.0000% by Apex > Bakery",
        ]
    );
}

#[test]
fn a_repeated_line_is_added_up_with_no_sign_of_it() {
    let registry = "register Bakery 100; company Apex 30; company Apex 30; person Ann 40";
    assert_eq!(
        parent_lines(registry, "Apex"),
        ["  Apex: 60.0000% to 60.0000%, above the threshold", "    60.0000% by Apex > Bakery"]
    );

    let text = printed(registry, "Bakery 1/2 10 Apex");
    assert!(text.ends_with("\nAttributed 100.0000%, unresolved 0.0000%, rounding 0.0000%\n"));
    assert!(!text.to_lowercase().contains("warning"));
}

#[test]
fn a_line_of_no_shares_silences_the_warning_about_spelling() {
    let registry =
        "register Bakery 100; company Apex 0; company APEX 60; person Ann 40; ownerless APEX";
    assert_eq!(
        parent_lines(registry, "Apex"),
        ["  Apex: 0.0000% to 0.0000%, at or below the threshold"]
    );

    let text = printed(registry, "Bakery 1/2 10 Apex");
    assert!(text.contains("Ultimate holders\n  APEX: 60.0000% to 60.0000%, above the threshold\n"));
    assert!(!text.to_lowercase().contains("warning"));
}
