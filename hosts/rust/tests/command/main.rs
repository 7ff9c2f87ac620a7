//! Runs the case tool as an auditor would, and reads what it prints.
mod tool;

mod adjusted;
mod arguments;
mod both_ways;
mod cooperative;
mod parent_lines;
mod printed_sums;
mod related;
mod sample;
