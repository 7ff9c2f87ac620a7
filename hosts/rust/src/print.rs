//! Prints a report for an auditor.
use std::collections::HashSet;
use stet_holdings::{
    Adjustment, Bounds, Chain, Finding, Joint, Listing, Party, Reason, Report, Verdict, WHOLE,
};

/// The smallest share that's printed, which is 0.0001%.
const STEP: i64 = WHOLE / 1_000_000;

pub fn print_report(report: &Report) {
    if let Some(joint) = &report.joint {
        print_joint(joint);
    }

    if let (Some(parent), Some(listing)) = (&report.parent, report.parent_listing) {
        println!("Parent");
        print_finding(id_of(&parent.holder), parent);
        print_warning(&parent.holder, listing, "ask without naming a parent");
    }

    println!("Ultimate holders");
    let filed_both_ways: HashSet<&str> =
        report.filed_both_ways.iter().map(String::as_str).collect();
    for finding in &report.holders {
        match id_of(&finding.holder) {
            id if filed_both_ways.contains(id) => {
                print_finding(&with_kind(&finding.holder), finding)
            }
            id => print_finding(id, finding),
        }
    }
    println!("  anyone else: {}", range(report.unseen_bounds, report.unseen_verdict));

    let totals = apportion(WHOLE / STEP, &[report.attributed, report.unresolved, report.rounding]);
    let (attributed, unresolved, rounding) = (totals[0], totals[1], totals[2]);
    println!(
        "Attributed {}, unresolved {}, rounding {}",
        percent(attributed),
        percent(unresolved),
        percent(rounding)
    );
    let shares: Vec<i64> = report.gaps.iter().map(|gap| gap.share).collect();
    for (gap, steps) in report.gaps.iter().zip(apportion(unresolved, &shares)) {
        let why = match gap.reason {
            Reason::NotLookedUp => "not looked up",
            Reason::Unavailable => "not in the registry",
            Reason::UnlistedHolders => "holders missing from its register",
            Reason::ImpossibleRegister => "its register doesn't add up",
            Reason::ClosedLoop => "in a loop with no outside owner",
        };
        println!("  {} at {}: {why}", percent(steps), gap.company);
    }

    for id in &report.filed_both_ways {
        println!(
            "Warning: {id} is filed both as a person and as a company, which are counted apart"
        );
    }

    for Adjustment { company, listed, issued } in &report.adjusted {
        println!("Adjusted {company}: {listed} shares listed, {issued} issued");
    }
}

fn print_joint(joint: &Joint) {
    println!("Together: {}", range(joint.bounds, joint.verdict));
    let shares: Vec<i64> = joint.members.iter().map(|member| member.share).collect();
    for (member, steps) in joint.members.iter().zip(apportion(joint.bounds.lower / STEP, &shares)) {
        println!("  {}: {}", with_kind(&member.party), percent(steps));
        print_chains(&member.party, &member.chains);
        print_warning(&member.party, member.listing, "check its kind");
    }
}

fn print_finding(name: &str, finding: &Finding) {
    println!("  {name}: {}", range(finding.bounds, finding.verdict));
    print_chains(&finding.holder, &finding.chains);
}

fn print_chains(holder: &Party, chains: &[Chain]) {
    let name = id_of(holder);
    for chain in chains {
        let links: String = chain.companies.iter().map(|company| format!(" > {company}")).collect();
        println!("    {} by {name}{links}", nearest(chain.share));
    }
}

/// A party that isn't listed has no chains, so this comes just under its own line. `advice` is for
/// one that's listed only as the other kind of party.
fn print_warning(party: &Party, listing: Listing, advice: &str) {
    let name = id_of(party);
    let warning = match listing {
        Listing::Listed => return,
        Listing::OnlyAsPerson => format!("{name} is listed only as a person, so {advice}"),
        Listing::OnlyAsCompany => format!("{name} is listed only as a company, so {advice}"),
        Listing::NotListed => format!("no register read so far lists {name}, so check its id"),
    };
    println!("    warning: {warning}");
}

fn id_of(party: &Party) -> &str {
    let (Party::Person(id) | Party::Company(id)) = party;
    id
}

fn with_kind(party: &Party) -> String {
    match party {
        Party::Person(id) => format!("person {id}"),
        Party::Company(id) => format!("company {id}"),
    }
}

/// The bounds are rounded outward, so that they're still true as printed.
fn range(bounds: Bounds, verdict: Verdict) -> String {
    let verdict = match verdict {
        Verdict::Above => "above the threshold",
        Verdict::AtOrBelow => "at or below the threshold",
        Verdict::Undecided => "undecided",
    };
    let (lower, upper) = (bounds.lower / STEP, (bounds.upper + STEP - 1) / STEP);
    format!("{} to {}, {verdict}", percent(lower), percent(upper))
}

/// Rounds each share up or down to a number of steps, so that they come to `total`, which is their
/// sum rounded one way or the other. Those with the largest remainders go up.
fn apportion(total: i64, shares: &[i64]) -> Vec<i64> {
    let mut steps: Vec<i64> = shares.iter().map(|share| share / STEP).collect();
    let short = total - steps.iter().sum::<i64>();
    let mut order: Vec<usize> = (0..shares.len()).collect();
    order.sort_by_key(|&at| -(shares[at] % STEP));
    for &at in &order[..short as usize] {
        steps[at] += 1;
    }
    steps
}

fn nearest(share: i64) -> String {
    percent((share + STEP / 2) / STEP)
}

fn percent(steps: i64) -> String {
    format!("{}.{:04}%", steps / 10_000, steps % 10_000)
}
