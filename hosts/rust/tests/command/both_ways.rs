//! Reads what the case tool prints about an id that's filed both as a person and as a company.
use crate::tool::printed;

fn warning(id: &str) -> String {
    format!("Warning: {id} is filed both as a person and as a company, which are counted apart\n")
}

#[test]
fn a_parent_gets_a_warning_once_a_register_names_a_person_with_its_id() {
    let registry = "register Bakery 100; company Apex 30; company Mills 40; person Ann 30;
        register Mills 1; person Apex 1";
    assert_eq!(
        printed(registry, "Bakery 1/2 10 Apex"),
        "\
Looking up Bakery
Looking up Mills
Parent
  Apex: 30.0000% to 30.0000%, at or below the threshold
    30.0000% by Apex > Bakery
Ultimate holders
  person Apex: 40.0000% to 70.0000%, undecided
    40.0000% by Apex > Mills > Bakery
  Ann: 30.0000% to 60.0000%, undecided
    30.0000% by Ann > Bakery
  anyone else: 0.0000% to 30.0000%, at or below the threshold
Attributed 100.0000%, unresolved 0.0000%, rounding 0.0000%
Warning: Apex is filed both as a person and as a company, which are counted apart
"
    );

    let earlier = printed(registry, "Bakery 1/2 1 Apex");
    assert!(!earlier.contains("Looking up Mills") && !earlier.contains("Warning"));
}

#[test]
fn two_holders_with_one_id_are_told_apart_by_their_kinds() {
    let registry = "register Bakery 100; company Trust 35; company Mills 25; person Ann 40;
        register Mills 1; person Trust 1; ownerless Trust";
    assert_eq!(
        printed(registry, "Bakery 1/2 10"),
        "\
Looking up Bakery
Looking up Trust
Looking up Mills
Ultimate holders
  Ann: 40.0000% to 40.0000%, at or below the threshold
    40.0000% by Ann > Bakery
  company Trust: 35.0000% to 35.0000%, at or below the threshold
    35.0000% by Trust > Bakery
  person Trust: 25.0000% to 25.0000%, at or below the threshold
    25.0000% by Trust > Mills > Bakery
  anyone else: 0.0000% to 0.0000%, at or below the threshold
Attributed 100.0000%, unresolved 0.0000%, rounding 0.0000%
Warning: Trust is filed both as a person and as a company, which are counted apart
"
    );
}

#[test]
fn a_person_with_the_id_of_the_business_gets_a_warning() {
    let registry = "register Bakery 100; company Mills 50; company Apex 45; person Ann 5;
        register Mills 10; person Bakery 4; person Ann 6";
    let text = printed(registry, "Bakery 1/2 10 Apex");
    assert!(text.contains("\n  Apex: 45.0000% to 45.0000%, at or below the threshold\n"));
    assert!(text.contains("\n  person Bakery: 20.0000% to "));
    assert!(text.ends_with(&warning("Bakery")));

    let in_a_loop = registry.replace("person Bakery", "company Bakery");
    let text = printed(&in_a_loop, "Bakery 1/2 10 Apex");
    assert!(text.contains("\n  Apex: 56.2500% to 56.2500%, above the threshold\n"));
    assert!(!text.contains("Warning"));
}

#[test]
fn the_warnings_come_after_the_gaps_and_before_the_adjusted_companies() {
    let registry = "register Bakery 1000; person Abbey 0; person Mills 0; company Mills 1001;
        company Abbey 0";
    let text = printed(registry, "Bakery 1/2 10 Apex --person Ann");
    let gap = "  100.0000% at Mills: not in the registry\n";
    let adjusted = "Adjusted Bakery: 1001 shares listed, 1000 issued\n";
    assert!(text.ends_with(&[gap, &warning("Mills"), &warning("Abbey"), adjusted].concat()));
}

#[test]
fn naming_a_member_does_not_file_its_id_either_way() {
    let registry = "register Bakery 100; person Apex 60; person Ann 40";
    let text = printed(registry, "Bakery 1/2 10 Apex --person Bakery");
    assert!(text.contains(
        "
Together: 0.0000% to 0.0000%, at or below the threshold
  company Apex: 0.0000%
    warning: Apex is listed only as a person, so check its kind
  person Bakery: 0.0000%
    warning: no register read so far lists Bakery, so check its id
Parent
"
    ));
    assert!(text.contains("\nUltimate holders\n  Apex: 60.0000%"));
    assert!(!text.contains("Warning"));
}
