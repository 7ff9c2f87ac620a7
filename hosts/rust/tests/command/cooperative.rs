//! Asks the case tool about a large cooperative that holds a stake in each of its firms.
use crate::tool::printed;
use std::time::Instant;

#[test]
fn a_cooperative_of_2000_firms_takes_seconds() {
    let mut registry = String::from("register Coop 2000;");
    registry.extend((0..2000).map(|firm| format!("company M{firm} 1;")));
    for firm in 0..2000 {
        registry += &format!("register M{firm} 100; company Coop 10;");
        registry.extend((0..30).map(|each| format!("person P{firm}-{each} 3;")));
    }

    let started = Instant::now();
    let text = printed(&registry, "Coop 1/4 2000");
    let elapsed = started.elapsed();

    assert_eq!(text.matches("Looking up").count(), 1540);
    let largest = text.lines().skip_while(|&line| line != "Ultimate holders").nth(1).unwrap();
    assert!(largest.ends_with(": 0.0016% to 24.9732%, at or below the threshold"));
    assert_eq!(text.matches("at or below the threshold").count(), 1539 * 30 + 1);
    assert!(!text.contains("undecided") && !text.contains("above"));
    assert!(text.contains(", unresolved 24.9716%, "));
    assert!(elapsed.as_secs() < 30, "it took {elapsed:.0?}");
}
