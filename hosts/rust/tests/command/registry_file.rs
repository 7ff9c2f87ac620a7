//! Gives the case tool a registry file that's wrong, missing or from another system.
use crate::tool::{printed, run_beside, SAMPLE};

#[test]
fn a_bad_line_is_reported_with_the_file_as_it_was_given() {
    for file in ["r.txt", "./r.txt"] {
        let args = format!("{file} Bakery 1/2 10");
        assert_eq!(
            run_beside(b"r.txt", "register Bakery 100; person Ann", args.as_bytes()).refusal(),
            format!("{file}: line 2: expected a register, an ownerless company or a holding\n")
        );
    }
}

#[test]
fn a_file_that_does_not_exist_is_named_in_the_error() {
    let error = run_beside(b"r.txt", SAMPLE, b"missing.txt Bakery 1/2 10").refusal();
    assert!(error.starts_with("missing.txt: "), "{error}");
}

#[test]
fn lines_may_end_with_crlf() {
    let registry = SAMPLE.replace('\n', "\r\n");
    assert_eq!(printed(&registry, "Bakery 1/4 10"), printed(SAMPLE, "Bakery 1/4 10"));
}
