//! Runs the case tool as an auditor would, and reads what it prints.
mod tool;

mod adjusted;
mod arguments;
mod both_ways;
mod cooperative;
mod gaps;
mod parent_lines;
mod printed_sums;
mod registry_file;
mod related;
mod sample;
