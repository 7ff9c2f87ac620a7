use case_tool::{investigate, Result};
use stet_holdings::*;

fn question(numerator: i64, denominator: i64) -> Question {
    Question {
        business: "Shop".into(),
        parent: Some("Top".into()),
        related: vec![],
        threshold: Threshold { numerator, denominator },
    }
}

/// Top has 45% of Shop directly, and 56.25% once the loop through A and B is counted.
fn look_up(company: &str) -> Result<Answer> {
    let of_company = |id: &str, shares| Holding { holder: Party::Company(id.into()), shares };
    let of_ann = |shares| Holding { holder: Party::Person("Ann".into()), shares };
    let holdings = match company {
        "Shop" => {
            vec![of_company("Top", 45), of_company("A", 40), of_company("Small", 1), of_ann(14)]
        }
        "A" => vec![of_company("B", 50), of_ann(50)],
        "B" => vec![of_company("Shop", 100)],
        _ => return Ok(Answer::Unavailable),
    };
    Ok(Answer::Register(Register { issued: 100, holdings }))
}

fn parent_verdict(trace: &Trace) -> Verdict {
    trace.report(0).unwrap().parent.unwrap().verdict
}

#[test]
fn a_loop_takes_the_parent_over_the_threshold() -> Result<()> {
    let mut trace = Trace::new(&question(1, 2))?;
    assert_eq!(investigate(&mut trace, 100, look_up)?, 3);

    let report = trace.report(3)?;
    assert_eq!(report.attributed + report.unresolved + report.rounding, WHOLE);
    let parent = report.parent.unwrap();
    assert_eq!(parent.verdict, Verdict::Above);
    assert_eq!(
        parent.bounds,
        Bounds { lower: WHOLE / 10_000 * 5625, upper: WHOLE / 10_000 * 5750 }
    );
    assert_eq!(parent.chains, [Chain { companies: vec!["Shop".into()], share: WHOLE / 100 * 45 }]);
    Ok(())
}

#[test]
fn a_trace_goes_on_after_its_budget_or_an_outage_without_fetching_twice() -> Result<()> {
    let mut trace = Trace::new(&question(1, 2))?;
    let mut fetched = Vec::new();
    let mut registry = |company: &str| {
        fetched.push(company.to_string());
        look_up(company)
    };

    assert_eq!(investigate(&mut trace, 1, &mut registry)?, 1);
    assert!(investigate(&mut trace, 100, |_| Err("the registry is down".into())).is_err());
    assert_eq!(parent_verdict(&trace), Verdict::Undecided);

    investigate(&mut trace, 100, &mut registry)?;
    assert_eq!(parent_verdict(&trace), Verdict::Above);
    assert_eq!(fetched, ["Shop", "A", "B"]);
    Ok(())
}

#[test]
fn a_second_answer_is_refused_and_the_trace_stays_open() -> Result<()> {
    let mut trace = Trace::new(&question(1, 2))?;
    trace.record("Shop", &look_up("Shop")?)?;
    let before = trace.report(3)?;

    let second = trace.record("Shop", &Answer::Ownerless);
    assert!(matches!(second, Err(stet::Error::Failed(Unwanted::AlreadyAnswered(_)))));
    assert_eq!(trace.report(3)?, before);
    Ok(())
}

#[test]
fn a_threshold_that_is_no_share_is_refused() {
    for (numerator, denominator) in [(0, 0), (-1, 2), (3, 2)] {
        let trace = Trace::new(&question(numerator, denominator));
        assert!(matches!(trace, Err(stet::Error::Call(_))));
    }
}
