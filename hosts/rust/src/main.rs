use case_tool::{investigate, print::print_report, registry::Registry, Result};
use std::{env, fs, process::ExitCode};
use stet_holdings::{Question, Threshold, Trace};

const USAGE: &str = "usage: case-tool REGISTRY BUSINESS THRESHOLD MAX_LOOKUPS [PARENT]
THRESHOLD is a fraction, such as 1/2 or 25/100.";

fn main() -> ExitCode {
    match run(&env::args().skip(1).collect::<Vec<_>>()) {
        Ok(()) => ExitCode::SUCCESS,
        Err(error) => {
            eprintln!("{error}");
            ExitCode::FAILURE
        }
    }
}

fn run(args: &[String]) -> Result<()> {
    let (path, business, threshold, budget, parent) = match args {
        [path, business, threshold, budget, parent @ ..] if parent.len() <= 1 => {
            (path, business, threshold, budget, parent.first())
        }
        _ => return Err(USAGE.into()),
    };
    let threshold = parse_fraction(threshold).ok_or(USAGE)?;
    let budget = budget.parse().map_err(|_| USAGE)?;
    let text = fs::read_to_string(path).map_err(|why| format!("{path}: {why}"))?;
    let registry = Registry::parse(&text).map_err(|why| format!("{path}: {why}"))?;

    let question = Question {
        business: business.clone(),
        parent: parent.cloned(),
        related: vec![],
        threshold,
    };
    let mut trace = Trace::new(&question)?;
    investigate(&mut trace, budget, |company| {
        println!("Looking up {company}");
        Ok(registry.look_up(company))
    })?;
    print_report(&trace.report(3)?);
    Ok(())
}

fn parse_fraction(text: &str) -> Option<Threshold> {
    let (numerator, denominator) = text.split_once('/')?;
    Some(Threshold { numerator: numerator.parse().ok()?, denominator: denominator.parse().ok()? })
}
