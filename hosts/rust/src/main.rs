use case_tool::{investigate, print::print_report, registry::Registry, Result};
use std::{env, ffi::OsString, fs, path::Path, process::ExitCode};
use stet_holdings::{Party, Question, Threshold, Trace};

const USAGE: &str = "usage: case-tool REGISTRY BUSINESS THRESHOLD MAX_LOOKUPS [PARENT] [RELATED]...
THRESHOLD is a fraction, such as 1/2 or 25/100.
RELATED is --person ID or --company ID. They and any parent are counted together.";

fn main() -> ExitCode {
    match run(&env::args_os().skip(1).collect::<Vec<_>>()) {
        Ok(()) => ExitCode::SUCCESS,
        Err(error) => {
            eprintln!("{error}");
            ExitCode::FAILURE
        }
    }
}

fn run(args: &[OsString]) -> Result<()> {
    // Only the file's name needn't be UTF-8.
    let (path, words) = args.split_first().ok_or(USAGE)?;
    let words: Vec<&str> =
        words.iter().map(|word| word.to_str()).collect::<Option<_>>().ok_or(USAGE)?;
    let [business, threshold, budget, ref members @ ..] = words[..] else {
        return Err(USAGE.into());
    };
    let (parent, flags) = match members {
        [first, flags @ ..] if !is_flag(first) => (Some(first.to_string()), flags),
        flags => (None, flags),
    };
    let business = parse_id(business).ok_or(USAGE)?;
    let related = flags.chunks(2).map(parse_party).collect::<Option<_>>().ok_or(USAGE)?;
    let threshold = parse_fraction(threshold).ok_or(USAGE)?;
    let budget = budget.parse().map_err(|_| USAGE)?;
    let file = Path::new(path).display();
    let text = fs::read_to_string(path).map_err(|why| format!("{file}: {why}"))?;
    let registry = Registry::parse(&text).map_err(|why| format!("{file}: {why}"))?;

    let question = Question { business, parent, related, threshold };
    let mut trace = Trace::new(&question)?;
    investigate(&mut trace, budget, |company| {
        println!("Looking up {company}");
        Ok(registry.look_up(company))
    })?;
    print_report(&trace.report(3)?);
    Ok(())
}

/// An unknown flag counts too, so that it's never taken for an id.
fn is_flag(word: &str) -> bool {
    word.starts_with("--")
}

fn parse_id(word: &str) -> Option<String> {
    (!is_flag(word)).then(|| word.into())
}

fn parse_party(words: &[&str]) -> Option<Party> {
    match words {
        ["--person", id] => parse_id(id).map(Party::Person),
        ["--company", id] => parse_id(id).map(Party::Company),
        _ => None,
    }
}

fn parse_fraction(text: &str) -> Option<Threshold> {
    let (numerator, denominator) = text.split_once('/')?;
    Some(Threshold { numerator: numerator.parse().ok()?, denominator: denominator.parse().ok()? })
}
