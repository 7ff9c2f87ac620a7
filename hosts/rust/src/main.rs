mod arguments;

use arguments::{Arguments, USAGE};
use case_tool::{investigate, print::print_report, registry::Registry, Result};
use std::{env, fs, path::Path, process::ExitCode};
use stet_holdings::Trace;

fn main() -> ExitCode {
    let outcome = match Arguments::parse(&env::args_os().skip(1).collect::<Vec<_>>()) {
        Some(arguments) => run(&arguments),
        None => Err(USAGE.into()),
    };
    match outcome {
        Ok(()) => ExitCode::SUCCESS,
        Err(error) => {
            eprintln!("{error}");
            ExitCode::FAILURE
        }
    }
}

fn run(arguments: &Arguments) -> Result<()> {
    let registry = read_registry(&arguments.registry)?;
    let mut trace = Trace::new(&arguments.question)?;
    investigate(&mut trace, arguments.max_lookups, |company| {
        println!("Looking up {company}");
        Ok(registry.look_up(company))
    })?;
    print_report(&trace.report(3)?);
    Ok(())
}

fn read_registry(path: &Path) -> Result<Registry> {
    let file = path.display();
    let text = fs::read_to_string(path).map_err(|why| format!("{file}: {why}"))?;
    Ok(Registry::parse(&text).map_err(|why| format!("{file}: {why}"))?)
}
