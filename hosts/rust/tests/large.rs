//! Traces large groups to the end. To time them, pass `--release -- --nocapture` to cargo, and to
//! make them larger, set SCALE to a multiple.
use std::{collections::HashSet, env, time::Instant};
use stet_holdings::*;

fn scaled(size: usize) -> usize {
    size * env::var("SCALE").map_or(1, |scale| scale.parse().unwrap())
}

fn company(number: usize, shares: i64) -> Holding {
    Holding { holder: Party::Company(number.to_string()), shares }
}

fn person(number: usize, shares: i64) -> Holding {
    Holding { holder: Party::Person(number.to_string()), shares }
}

/// Traces company 0, whose group has complete registers, and expects that all of it is explained.
fn trace_all(name: &str, companies: usize, holdings_of: impl Fn(usize) -> Vec<Holding>) -> Report {
    trace_all_for(vec![], name, companies, holdings_of)
}

fn trace_all_for(
    related: Vec<Party>,
    name: &str,
    companies: usize,
    holdings_of: impl Fn(usize) -> Vec<Holding>,
) -> Report {
    let started = Instant::now();
    let threshold = Threshold { numerator: 1, denominator: 2 };
    let mut trace =
        Trace::new(&Question { business: "0".into(), parent: None, related, threshold }).unwrap();
    let mut fetched = HashSet::new();
    while let Some(next) = trace.next_lookup().unwrap() {
        assert!(fetched.insert(next.company.clone()));
        let holdings = holdings_of(next.company.parse().unwrap());
        let issued = holdings.iter().map(|holding| holding.shares).sum();
        trace.record(&next.company, &Answer::Register(Register { issued, holdings })).unwrap();
    }

    let report = trace.report(3).unwrap();
    println!("{name}: {companies} lookups in {:.2?}", started.elapsed());
    assert_eq!(fetched.len(), companies);
    assert_eq!(report.attributed + report.rounding, WHOLE);
    assert!(report.rounding < WHOLE / 1_000_000);
    report
}

#[test]
fn a_register_of_many_people() {
    let people = scaled(100_000);
    let report = trace_all("wide", 1, |_| (0..people).map(|each| person(each, 7)).collect());
    assert_eq!(report.holders.len(), people);
}

#[test]
fn a_register_of_many_related_parties() {
    let lines: Vec<Holding> =
        (1..=scaled(50_000)).flat_map(|each| [person(each, 7), company(each, 3)]).collect();
    let related = lines.iter().map(|line| line.holder.clone()).collect();
    let started = Instant::now();
    let report = trace_all_for(related, "related", 1, |_| lines.clone());
    let joint = report.joint.unwrap();
    assert_eq!(joint.members.len(), lines.len());
    assert_eq!(joint.bounds, Bounds { lower: report.attributed, upper: WHOLE });
    assert_eq!(report.filed_both_ways.len(), lines.len() / 2);

    // This is ample, unless each member is compared with every other, or with every line.
    assert!(started.elapsed().as_secs() < scaled(10) as u64);
}

#[test]
fn an_adjusted_register_of_many_people() {
    let people = scaled(100_000);
    let started = Instant::now();
    let threshold = Threshold { numerator: 1, denominator: 2 };
    let question = Question { business: "0".into(), parent: None, related: vec![], threshold };
    let mut trace = Trace::new(&question).unwrap();
    let holdings = (0..people).map(|each| person(each, 1001)).collect();
    let (listed, issued) = (people as i64 * 1001, people as i64 * 1000);
    trace.record("0", &Answer::Register(Register { issued, holdings })).unwrap();

    let report = trace.report(3).unwrap();
    println!("adjusted: 1 lookup in {:.2?}", started.elapsed());
    assert_eq!(report.holders.len(), people);
    assert_eq!(report.attributed + report.rounding, WHOLE);
    assert_eq!(report.adjusted, [Adjustment { company: "0".into(), listed, issued }]);
}

#[test]
fn a_broad_tree() {
    let size = scaled(2_000);
    trace_all("tree", size, |at| {
        let owners = (4 * at + 1..=4 * at + 4).filter(|&owner| owner < size);
        owners.map(|owner| company(owner, 3)).chain([person(at, 1)]).collect()
    });
}

#[test]
fn a_long_ring_that_hardly_leaks() {
    let size = scaled(2_000);
    let report = trace_all("ring", size, |at| match at + 1 {
        next if next < size => vec![company(next, 1)],
        _ => vec![company(0, 999_999_999), person(0, 1)],
    });
    assert_eq!(report.holders[0].bounds.lower, WHOLE);
    assert_eq!(report.holders[0].chains[0].companies.len(), size);
}

#[test]
fn a_group_that_is_all_one_tangle_of_loops() {
    let size = scaled(300);
    trace_all("tangle", size, |at| {
        let owners = [at + 1, at * 7 + 3, at * at + 11, at * 131 + 17];
        owners.iter().map(|owner| company(owner % size, 6)).chain([person(at, 1)]).collect()
    });
}

#[test]
fn a_listed_company_that_owns_part_of_each_of_its_corporate_holders() {
    let (affiliates, people) = (300, scaled(100_000));
    let started = Instant::now();
    trace_all("listed", 1 + affiliates, |at| match at {
        0 => (1..=affiliates)
            .map(|each| company(each, 2_000))
            .chain((0..people).map(|each| person(each, 7)))
            .collect(),
        _ => vec![company(0, 30), person(at, 70)],
    });

    // This is ample, unless each loop goes through all of the people.
    assert!(started.elapsed().as_secs() < scaled(10) as u64);
}
