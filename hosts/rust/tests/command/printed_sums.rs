//! Adds up the percentages in a printed report, as an auditor would.
use crate::tool::printed;

/// 100%, in the units of the last printed digit.
const ALL: i64 = 1_000_000;

struct Figures {
    /// Attributed, unresolved and rounding.
    totals: Vec<i64>,
    gaps: Vec<i64>,
}

/// Reads the figures from the report on the company Shop after one lookup.
fn figures_for(registry: &str) -> Figures {
    let text = printed(registry, "Shop 1/2 1");
    let (totals, gaps) = text.split_once("Attributed").unwrap().1.split_once('\n').unwrap();
    Figures { totals: percentages(totals), gaps: percentages(gaps) }
}

fn percentages(text: &str) -> Vec<i64> {
    let numbers = text.split([' ', ',']).filter_map(|word| word.strip_suffix('%'));
    numbers.map(|number| number.replace('.', "").parse().unwrap()).collect()
}

#[test]
fn shares_that_are_both_halfway_between_two_digits_make_the_whole() {
    let figures = figures_for("register Shop 128; person Ann 127");
    assert_eq!(figures.totals.iter().sum::<i64>(), ALL);
}

#[test]
fn three_equal_gaps_make_the_unresolved_share() {
    let figures = figures_for("register Shop 3; company A 1; company B 1");
    assert_eq!(figures.gaps.iter().sum::<i64>(), figures.totals[1]);
}

#[test]
fn any_shares_add_up_as_printed_and_each_is_right_to_the_last_digit() {
    let mut seed: u64 = 1;
    let mut below = |limit: i64| {
        seed = seed.wrapping_mul(6_364_136_223_846_793_005).wrapping_add(1);
        (seed >> 33) as i64 % limit
    };

    // Shares of the first three often fall just halfway between two printed values.
    for issued in [128, 3_200, 2_000_000, 21, 999, 7_654_321].repeat(50) {
        let mut gaps: Vec<i64> = (0..1 + below(9)).map(|_| 1 + below(issued / 10)).collect();
        gaps.sort_by_key(|shares| -shares);
        let unresolved: i64 = gaps.iter().sum();
        let mut registry = format!("register Shop {issued}; person Ann {};", issued - unresolved);
        for (id, shares) in gaps.iter().enumerate() {
            registry += &format!("company {id} {shares};");
        }

        let figures = figures_for(&registry);
        assert_eq!(figures.totals.iter().sum::<i64>(), ALL, "{registry}");
        assert_eq!(figures.gaps.iter().sum::<i64>(), figures.totals[1], "{registry}");
        assert_eq!(figures.gaps.len(), gaps.len());
        assert!(figures.gaps.windows(2).all(|pair| pair[0] >= pair[1]), "{registry}");

        let exact = [issued - unresolved, unresolved, 0].into_iter().chain(gaps);
        for (shown, shares) in figures.totals.iter().chain(&figures.gaps).zip(exact) {
            assert!((shown * issued - shares * ALL).abs() < issued, "{registry}");
        }
    }
}
