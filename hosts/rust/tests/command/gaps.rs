//! Reads what the case tool prints about the shares that it couldn't trace.
use crate::tool::{printed, SAMPLE};

#[test]
fn with_no_lookups_to_spend_the_whole_business_is_a_gap() {
    assert_eq!(
        printed(SAMPLE, "Bakery 1/2 0 Apex"),
        "\
Parent
  Apex: 0.0000% to 100.0000%, undecided
    warning: no register read so far lists Apex, so check its id
Ultimate holders
  anyone else: 0.0000% to 100.0000%, undecided
Attributed 0.0000%, unresolved 100.0000%, rounding 0.0000%
  100.0000% at Bakery: not looked up
"
    );
}

#[test]
fn a_closed_circle_and_a_register_that_does_not_add_up_each_give_their_reason() {
    let registry = "register Bakery 100; company Ring 30; company Mills 15; person Ann 45;
        company Freight 10;
        register Ring 1; company Ring 1;
        register Mills 10; person Bo 11;
        register Freight 1; person Ann 1";
    let text = printed(registry, "Bakery 1/2 10");
    let lookups: Vec<_> =
        text.lines().filter_map(|line| line.strip_prefix("Looking up ")).collect();
    assert_eq!(lookups, ["Bakery", "Ring", "Mills", "Freight"]);
    assert!(text.contains("\n  Ann: 55.0000% to 100.0000%, above the threshold\n"));
    assert!(!text.contains("Bo"));
    assert!(text.ends_with(
        "
Attributed 55.0000%, unresolved 45.0000%, rounding 0.0000%
  30.0000% at Ring: in a loop with no outside owner
  15.0000% at Mills: its register doesn't add up
"
    ));
}
