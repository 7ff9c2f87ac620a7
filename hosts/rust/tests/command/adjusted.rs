//! Reads what the case tool prints about registers that are off only by rounding.
use crate::tool::printed;

#[test]
fn rounded_percentages_get_a_verdict_and_a_line_that_says_so() {
    let registry = "register Bakery 10000; company Apex 6667; person Ann 1667; person Bo 1667";
    assert_eq!(
        printed(registry, "Bakery 1/2 10 Apex"),
        "\
Looking up Bakery
Parent
  Apex: 66.6633% to 66.6634%, above the threshold
    66.6633% by Apex > Bakery
Ultimate holders
  Ann: 16.6683% to 83.3317%, undecided
    16.6683% by Ann > Bakery
  Bo: 16.6683% to 83.3317%, undecided
    16.6683% by Bo > Bakery
  anyone else: 0.0000% to 66.6634%, undecided
Attributed 100.0000%, unresolved 0.0000%, rounding 0.0000%
Adjusted Bakery: 10001 shares listed, 10000 issued
"
    );
}

#[test]
fn the_adjusted_companies_come_after_the_gaps_in_the_order_recorded() {
    let registry = "register Bakery 10000; company Abbey 5005; company Apex 5005;
        register Abbey 20000; company Mills 20020;
        register Mills 10000; person Ann 9999";
    assert!(printed(registry, "Bakery 1/2 10 Apex").ends_with(
        "
Attributed 99.9950%, unresolved 0.0050%, rounding 0.0000%
  0.0050% at Mills: holders missing from its register
Adjusted Bakery: 10010 shares listed, 10000 issued
Adjusted Abbey: 20020 shares listed, 20000 issued
"
    ));
}
