//! Adds up the percentages in a printed report, as an auditor would.
use std::{fs, path::Path, process::Command};

/// 100%, in the units of the last printed digit.
const ALL: i64 = 1_000_000;

struct Printed {
    /// Attributed, unresolved and rounding.
    totals: Vec<i64>,
    gaps: Vec<i64>,
}

/// Prints the report on the company Shop after one lookup. `file` has to be the test's own.
fn print_shop(file: &str, registry: &str) -> Printed {
    let path = Path::new(env!("CARGO_TARGET_TMPDIR")).join(file);
    fs::write(&path, registry).unwrap();
    let mut command = Command::new(env!("CARGO_BIN_EXE_case-tool"));
    let output = command.arg(path).args(["Shop", "1/2", "1"]).output().unwrap();
    assert!(output.status.success());

    let text = String::from_utf8(output.stdout).unwrap();
    let (totals, gaps) = text.split_once("Attributed").unwrap().1.split_once('\n').unwrap();
    Printed { totals: percentages(totals), gaps: percentages(gaps) }
}

fn percentages(text: &str) -> Vec<i64> {
    let numbers = text.split([' ', ',']).filter_map(|word| word.strip_suffix('%'));
    numbers.map(|number| number.replace('.', "").parse().unwrap()).collect()
}

#[test]
fn shares_that_are_both_halfway_between_two_digits_make_the_whole() {
    let printed = print_shop("halfway.txt", "register Shop 128\nperson Ann 127");
    assert_eq!(printed.totals.iter().sum::<i64>(), ALL);
}

#[test]
fn three_equal_gaps_make_the_unresolved_share() {
    let printed = print_shop("thirds.txt", "register Shop 3\ncompany A 1\ncompany B 1");
    assert_eq!(printed.gaps.iter().sum::<i64>(), printed.totals[1]);
}

#[test]
fn any_shares_add_up_as_printed_and_each_is_right_to_the_last_digit() {
    let mut seed: u64 = 1;
    let mut below = |limit: i64| {
        seed = seed.wrapping_mul(6_364_136_223_846_793_005).wrapping_add(1);
        (seed >> 33) as i64 % limit
    };

    // Shares of the first three often fall just halfway between two printed values.
    for issued in [128, 3_200, 2_000_000, 21, 999, 7_654_321].repeat(50) {
        let mut gaps: Vec<i64> = (0..1 + below(9)).map(|_| 1 + below(issued / 10)).collect();
        gaps.sort_by_key(|shares| -shares);
        let unresolved: i64 = gaps.iter().sum();
        let mut registry = format!("register Shop {issued}\nperson Ann {}\n", issued - unresolved);
        for (id, shares) in gaps.iter().enumerate() {
            registry += &format!("company {id} {shares}\n");
        }

        let printed = print_shop("drawn.txt", &registry);
        assert_eq!(printed.totals.iter().sum::<i64>(), ALL, "{registry}");
        assert_eq!(printed.gaps.iter().sum::<i64>(), printed.totals[1], "{registry}");
        assert_eq!(printed.gaps.len(), gaps.len());
        assert!(printed.gaps.windows(2).all(|pair| pair[0] >= pair[1]), "{registry}");

        let exact = [issued - unresolved, unresolved, 0].into_iter().chain(gaps);
        for (shown, shares) in printed.totals.iter().chain(&printed.gaps).zip(exact) {
            assert!((shown * issued - shares * ALL).abs() < issued, "{registry}");
        }
    }
}
