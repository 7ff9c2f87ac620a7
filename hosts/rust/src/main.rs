use case_tool::{investigate, print::print_report, registry::Registry, Result};
use std::{env, fs, process::ExitCode};
use stet_holdings::{Party, Question, Threshold, Trace};

const USAGE: &str = "usage: case-tool REGISTRY BUSINESS THRESHOLD MAX_LOOKUPS [PARENT] [RELATED]...
THRESHOLD is a fraction, such as 1/2 or 25/100.
RELATED is --person ID or --company ID. They and any parent are counted together.";

fn main() -> ExitCode {
    match run(&env::args().skip(1).collect::<Vec<_>>()) {
        Ok(()) => ExitCode::SUCCESS,
        Err(error) => {
            eprintln!("{error}");
            ExitCode::FAILURE
        }
    }
}

fn run(args: &[String]) -> Result<()> {
    let [path, business, threshold, budget, members @ ..] = args else {
        return Err(USAGE.into());
    };
    let (parent, flags) = match members {
        [parent, flags @ ..] if !is_flag(parent) => (Some(parent), flags),
        flags => (None, flags),
    };
    let related = flags.chunks(2).map(parse_party).collect::<Option<_>>().ok_or(USAGE)?;
    let threshold = parse_fraction(threshold).ok_or(USAGE)?;
    let budget = budget.parse().map_err(|_| USAGE)?;
    let text = fs::read_to_string(path).map_err(|why| format!("{path}: {why}"))?;
    let registry = Registry::parse(&text).map_err(|why| format!("{path}: {why}"))?;

    let question =
        Question { business: business.clone(), parent: parent.cloned(), related, threshold };
    let mut trace = Trace::new(&question)?;
    investigate(&mut trace, budget, |company| {
        println!("Looking up {company}");
        Ok(registry.look_up(company))
    })?;
    print_report(&trace.report(3)?);
    Ok(())
}

fn is_flag(arg: &str) -> bool {
    matches!(arg, "--person" | "--company")
}

fn parse_party(args: &[String]) -> Option<Party> {
    match args {
        [_, id] if is_flag(id) => None,
        [flag, id] if flag == "--person" => Some(Party::Person(id.clone())),
        [flag, id] if flag == "--company" => Some(Party::Company(id.clone())),
        _ => None,
    }
}

fn parse_fraction(text: &str) -> Option<Threshold> {
    let (numerator, denominator) = text.split_once('/')?;
    Some(Threshold { numerator: numerator.parse().ok()?, denominator: denominator.parse().ok()? })
}
