# holdings
A library, written in Stet and called from Rust, that traces who owns a business through layers of companies, even when they own each other in circles.

Your program keeps its access to the registry. The library names the company where the most is still unexplained, and you record that company's shareholders. At any point it can report a lower and an upper bound for each holder, a verdict against your threshold, the main chains, and where the rest is stuck.

## Try it
```sh
stet release holdings.stet --lib rust -o dist/rust
cd hosts/rust
cargo run -- sample.txt Bakery 1/2 10 Apex   # Does Apex own more than half? Spend at most 10 lookups.
cargo run -- sample.txt Bakery 1/4 10        # Who, at the very top, owns more than a quarter?
```
Apex's chains add up to 42.5% of Bakery. But Bakery owns part of its own shareholder, Mills, and that loop takes Apex over half:
```text
Looking up Bakery
Looking up Mills
Parent
  Apex: 53.1250% to 83.1250%, above the threshold
    22.5000% by Apex > Mills > Bakery
    20.0000% by Apex > Bakery
…
```

## Use it
Add `stet_holdings = { path = "dist/rust" }` to your dependencies. `cargo doc` describes each type.
```rust
use stet_holdings::*;

// Your own call to the registry goes here.
fn look_up(company: &str) -> Answer {
    let holding = |id: &str, shares| Holding { holder: Party::Company(id.into()), shares };
    let holdings = match company {
        "Bakery" => vec![holding("Mills", 80), holding("Freight", 20)],
        "Mills" => vec![holding("Apex", 60), holding("Bakery", 25)], // 15 are missing.
        _ => return Answer::Unavailable,
    };
    Answer::Register(Register { issued: 100, holdings })
}

fn main() -> Result<(), Box<dyn std::error::Error>> {
    let mut trace = Trace::new(&Question {
        business: "Bakery".into(),
        parent: Some("Apex".into()),
        threshold: Threshold { numerator: 1, denominator: 2 },
    })?;

    while !trace.is_settled()? {
        let Some(next) = trace.next_lookup()? else { break };
        trace.record(&next.company, &look_up(&next.company))?;
    }

    let apex = trace.report(3)?.parent.unwrap(); // With up to 3 chains for each holder.
    assert_eq!(apex.bounds, Bounds { lower: WHOLE / 100 * 60, upper: WHOLE });
    assert_eq!(apex.verdict, Verdict::Above);
    Ok(())
}
```
- Shares of the business are whole numbers, out of `WHOLE`, which is 10^18.
- `is_settled` says that no lookup could change the verdict. To tighten the bounds further, go on until `next_lookup` returns `None`. You can also stop early, and go on later.
- If a request fails, try it again, or record `Unavailable`, which is final.
- A company is an ultimate holder only if you answer `Ownerless`. An empty register means that its shareholders are missing.

## What's proved
For any registers, recorded in any order:
- A report's attributed, unresolved and rounding shares add up to exactly the whole.
- Each holder's true share is within its bounds, loops included, whoever turns out to hold the shares that are missing or not yet looked up. That covers the parent, and ultimate holders who haven't been found. It takes the registers that add up to be correct.
- A holder is declared above the threshold, or at or below it, exactly when both bounds agree.
- Once a company's answer is recorded, that trace never asks for the company again, and refuses a second answer.
- Shares that a register leaves out become a gap, which never turns into a holder.
- Of the companies that are waiting for a lookup, the next is one that holds the largest share so far.

## What's only tested
- That the bounds are tight and never widen, and that each waiting company has all the share that leads to it. Every step of 4,000 generated groups is compared with exact arithmetic.
- That a report lists every holder and gap, in order, that they add up to its totals, and the reasons for the gaps.
- The chains, which are compared with a search of every chain.
- That no verdict changes after `is_settled`.
- The Rust caller in hosts/rust.

Indexes and overflow are checked at run time. If a bug tripped a check, the call would return an error, and could close the trace.

## Speed
Loops are summed at once and not lap by lap, so one that hardly leaks costs no more than any other. On one core, 10,000 lookups in a tree or a ring take under half a second in all, and 100,000 in a tree take 70 s. The slow case is a group that's all one tangle of loops: 300 companies take 0.1 s, 1,500 take 12 s, and 2,400 take a minute and 130 MB. hosts/rust/tests/large.rs has these cases.
