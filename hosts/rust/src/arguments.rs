//! Reads the command line.
use std::{ffi::OsString, path::PathBuf};
use stet_holdings::{Party, Question, Threshold};

pub const USAGE: &str = "\
usage: case-tool REGISTRY BUSINESS THRESHOLD MAX_LOOKUPS [PARENT] [RELATED]...
THRESHOLD is a fraction, such as 1/2 or 25/100.
RELATED is --person ID or --company ID. They and any parent are counted together.";

pub struct Arguments {
    pub registry: PathBuf,
    pub question: Question,
    pub max_lookups: usize,
}

impl Arguments {
    /// Returns `None` unless the arguments are as `USAGE` says.
    pub fn parse(args: &[OsString]) -> Option<Arguments> {
        // Only the file's name needn't be UTF-8.
        let (registry, words) = args.split_first()?;
        let words: Vec<&str> = words.iter().map(|word| word.to_str()).collect::<Option<_>>()?;
        let [business, threshold, max_lookups, ref members @ ..] = words[..] else {
            return None;
        };
        let (parent, flags) = match members {
            [first, flags @ ..] if !is_flag(first) => (Some(first.to_string()), flags),
            flags => (None, flags),
        };
        let question = Question {
            business: parse_id(business)?,
            parent,
            related: flags.chunks(2).map(parse_party).collect::<Option<_>>()?,
            threshold: parse_fraction(threshold)?,
        };
        let max_lookups = max_lookups.parse().ok()?;
        Some(Arguments { registry: registry.into(), question, max_lookups })
    }
}

/// An unknown flag counts too, so that it's never taken for an id.
fn is_flag(word: &str) -> bool {
    word.starts_with("--")
}

fn parse_id(word: &str) -> Option<String> {
    (!is_flag(word)).then(|| word.into())
}

fn parse_party(words: &[&str]) -> Option<Party> {
    match words {
        ["--person", id] => parse_id(id).map(Party::Person),
        ["--company", id] => parse_id(id).map(Party::Company),
        _ => None,
    }
}

fn parse_fraction(text: &str) -> Option<Threshold> {
    let (numerator, denominator) = text.split_once('/')?;
    Some(Threshold { numerator: numerator.parse().ok()?, denominator: denominator.parse().ok()? })
}
