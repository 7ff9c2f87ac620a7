//! Gives the case tool arguments that are wrong, stray or unusual.
use crate::tool::{printed, refusal, run_beside, SAMPLE};

fn assert_gets_usage(args: &[u8]) {
    assert!(refusal(SAMPLE, args).starts_with("usage: "), "{}", args.escape_ascii());
}

#[test]
fn a_registry_with_no_question_gets_the_usage_message() {
    assert_gets_usage(b"");
}

#[test]
fn a_threshold_that_is_not_a_fraction_gets_the_usage_message() {
    assert_gets_usage(b"Bakery 50% 10");
}

#[test]
fn a_threshold_that_is_no_share_is_named_in_the_error() {
    for args in ["Bakery 3/2 10", "Bakery 1/0 10"] {
        assert!(refusal(SAMPLE, args).contains("threshold"), "{args}");
    }
}

#[test]
fn a_negative_number_of_lookups_gets_the_usage_message() {
    assert_gets_usage(b"Bakery 1/2 -1");
}

#[test]
fn a_refused_member_is_named_in_the_error() {
    let error = |members| refusal(SAMPLE, format!("Bakery 1/2 10 {members}"));
    assert_eq!(error("--person Ann --person Ann"), "the person Ann is named twice\n");
    assert_eq!(error("Apex --company Apex"), "the company Apex is named twice\n");
    assert_eq!(error("--company Bakery"), "Bakery can't be its own related party\n");
    assert_eq!(error("Bakery"), "Bakery can't be its own parent\n");
}

#[test]
fn a_flag_with_no_id_or_an_id_with_no_flag_gets_the_usage_message() {
    for members in [
        "--person",
        "Apex --company",
        "--person Ann --company",
        "--person --company",
        "--person --company Freight",
        "--person Ann Apex",
        "Apex Freight Mills",
    ] {
        assert_gets_usage(format!("Bakery 1/2 10 {members}").as_bytes());
    }
}

#[test]
fn a_stray_option_gets_the_usage_message() {
    assert_gets_usage(b"Bakery 1/2 10 --help");
    assert_gets_usage(b"Bakery 1/2 10 --person=Ann");
    assert_gets_usage(b"Bakery 1/2 10 Apex --person --all");
    assert_gets_usage(b"--help 1/2 10");
}

#[test]
fn a_parent_in_latin_1_gets_the_usage_message() {
    assert_gets_usage(b"Bakery 1/2 10 M\xfcller");
}

#[test]
fn a_stray_word_in_any_place_of_any_kind_of_question_gets_the_usage_message() {
    let strays: [&[u8]; 8] =
        [b"--", b"---", b"--x", b"--Person", b"--company=Mills", b"\xff", b"A\xc3", b"--\xe9"];
    for parent in ["", " Apex"] {
        for related in ["", " --person Ann", " --company Freight --person Bo"] {
            let question = format!("Bakery 1/2 10{parent}{related}");
            assert!(printed(SAMPLE, &question).starts_with("Looking up Bakery\n"));

            let words: Vec<&[u8]> = question.split(' ').map(str::as_bytes).collect();
            for stray in strays {
                for at in 0..=words.len() {
                    // It comes before the word that's there, and then in its place.
                    for rest in [at, words.len().min(at + 1)] {
                        let args = [&words[..at], &[stray], &words[rest..]].concat();
                        assert_gets_usage(&args.join(&b' '));
                    }
                }
            }
        }
    }
}

#[test]
fn a_parent_may_have_an_accent_or_begin_with_one_hyphen() {
    for parent in ["Müller", "-A"] {
        let text = printed(SAMPLE, &format!("Bakery 1/2 10 {parent}"));
        assert!(text.contains(&format!("\nParent\n  {parent}: 0.0000% to ")));
    }
}

#[test]
fn a_registry_is_read_though_its_name_is_in_latin_1() {
    let run = run_beside(b"r\xe9g.txt", SAMPLE, b"r\xe9g.txt Bakery 1/2 10 Apex");
    assert_eq!(run.printed(), include_str!("parent.txt"));
}
