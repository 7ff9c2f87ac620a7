//! A small case tool, which keeps the access to the registry and lets the library direct it.
pub mod print;
pub mod registry;

use std::error::Error;
use stet_holdings::{Answer, Trace};

pub type Result<T> = std::result::Result<T, Box<dyn Error>>;

/// Looks companies up until the question is settled or `budget` lookups have been made, and returns
/// how many were. If one fails, the trace keeps the earlier answers, and can be passed in again.
pub fn investigate(
    trace: &mut Trace,
    budget: usize,
    mut look_up: impl FnMut(&str) -> Result<Answer>,
) -> Result<usize> {
    let mut spent = 0;
    while spent < budget && !trace.is_settled()? {
        let Some(next) = trace.next_lookup()? else {
            break;
        };
        trace.record(&next.company, &look_up(&next.company)?)?;
        spent += 1;
    }
    Ok(spent)
}

// Runs the README's example as a test.
#[cfg(doctest)]
#[doc = include_str!("../../../README.md")]
struct Readme;
