# holdings
A library, written in Stet and called from Rust, that traces who owns a business through layers of companies, even when they own each other in circles.

Your program keeps its access to the registry. The library names the company where the most is still unexplained, and you record that company's shareholders. At any point it can report a lower and an upper bound for each holder, a verdict against your threshold, the main chains, and where the rest is stuck.

## Try it
```sh
stet release holdings.stet --lib rust -o dist/rust
cd hosts/rust
cargo run -- sample.txt Bakery 1/2 10 Apex   # Does Apex own more than half? Spend at most 10 lookups.
cargo run -- sample.txt Bakery 1/4 10        # Who, at the very top, owns more than a quarter?
```
Apex's chains add up to 42.5% of Bakery. But Bakery owns part of its own shareholder, Mills, and that loop takes Apex over half:
```text
Looking up Bakery
Looking up Mills
Parent
  Apex: 53.1250% to 83.1250%, above the threshold
    22.5000% by Apex > Mills > Bakery
    20.0000% by Apex > Bakery
…
```

To ask what a parent owns with its associates, or what a family owns, name each related party with `--person` or `--company`. The parent is optional.
```sh
cargo run -- sample.txt Bakery 3/4 10 Apex --company Freight --person Ann
```
```text
Looking up Bakery
Looking up Mills
Together: 95.0000% to 100.0000%, above the threshold
  company Apex: 53.1250%
    22.5000% by Apex > Mills > Bakery
    20.0000% by Apex > Bakery
  company Freight: 25.0000%
    20.0000% by Freight > Bakery
  person Ann: 16.8750%
…
```

## Use it
Add `stet_holdings = { path = "dist/rust" }` to your dependencies. `cargo doc` describes each type.
```rust
use stet_holdings::*;

// Your own call to the registry goes here.
fn look_up(company: &str) -> Answer {
    let holding = |id: &str, shares| Holding { holder: Party::Company(id.into()), shares };
    let holdings = match company {
        "Bakery" => vec![holding("Mills", 80), holding("Freight", 20)],
        "Mills" => vec![holding("Apex", 60), holding("Bakery", 25)], // 15 are missing.
        _ => return Answer::Unavailable,
    };
    Answer::Register(Register { issued: 100, holdings })
}

fn main() -> Result<(), Box<dyn std::error::Error>> {
    let mut trace = Trace::new(&Question {
        business: "Bakery".into(),
        parent: Some("Apex".into()),
        related: vec![], // Any parties to count together with it, as below.
        threshold: Threshold { numerator: 1, denominator: 2 },
    })?;

    while !trace.is_settled()? {
        let Some(next) = trace.next_lookup()? else { break };
        trace.record(&next.company, &look_up(&next.company))?;
    }

    let report = trace.report(3)?; // With up to 3 chains for each holder.
    assert_eq!(report.parent_listing, Some(Listing::Listed)); // If it isn't, warn the auditor.
    let apex = report.parent.unwrap();
    assert_eq!(apex.bounds, Bounds { lower: WHOLE / 100 * 60, upper: WHOLE });
    assert_eq!(apex.verdict, Verdict::Above);
    Ok(())
}
```
- Shares of the business are whole numbers, out of `WHOLE`, which is 10^18.
- `is_settled` says that no lookup could change the verdict. To tighten the bounds further, go on until `next_lookup` returns `None`. You can also stop early, and go on later. Stop at `None` even if the question isn't settled, as it may hang on a company whose share rounds to nothing, which isn't asked for.
- If a request fails, try it again, or record `Unavailable`, which is final.
- The parent has to be a `Party::Company` in the registers, with exactly the id that you name. Otherwise it's found to own nothing, so look at the report's `parent_listing` before you trust a verdict. It's `Listed`, `OnlyAsPerson` or `NotListed`, by the registers recorded so far, and the case tool prints a warning for the last two.
- A company is an ultimate holder only if you answer `Ownerless`. An empty register means that its shareholders are missing.

### Rounded registers
Stakes of 66.67%, 16.67% and 16.67% come to 10,001 shares of 10,000. When a register's lines exceed the shares issued by a thousandth of those or less, the difference is put down to rounding, and the register is *adjusted*: it's followed as if its total were the number issued, and the stakes that result are taken to be correct.
- **A verdict very near the threshold is only as good as the registry's figures.** The bounds don't allow for the registry's own rounding, whether or not a register was adjusted.
- The report's `adjusted` has each such company once, in the order recorded, with the total `listed` and the number `issued`. The case tool ends with a line for each, such as `Adjusted Bakery: 10001 shares listed, 10000 issued`.
- A register that lists fewer shares than were issued is never adjusted, since a small holder may be missing. The shortfall stays unresolved, such as the 0.01% that three stakes of 33.33% leave.
- A register is wholly unresolved if it has a larger excess, a negative number, no issued shares, or a total that doesn't fit in an `i64`.

### An id that's filed both ways
A person and a company with one id are counted as two parties, since the registers can't settle whether they're one. If they are, a verdict can mislead: with 30% as a company and 40% as a person, Apex is declared at or below a half.
- For any question, the report's `filed_both_ways` has each id that the recorded registers name both as a person and as a company. Each comes once, in the order of the lines that first made that so. It changes no bound, verdict, chain or lookup, so **show it to the auditor.**
- Every line of a recorded register counts, even one of no shares, or one in a register that doesn't add up. A refused answer doesn't. The business counts as named as a company.
- The case tool prints a warning for each such id. Under "Ultimate holders", such a holder's line begins with its kind, as in `person Apex: 40.0000% to 70.0000%`.
- **Two spellings of one party aren't noticed,** such as Apex and APEX. Nor is a line in a register that hasn't been looked up.

### Related parties
Adding up separate answers counts some shares twice. So name the parties in one question, as in `related: vec![Party::Company("Freight".into()), Party::Person("Ann".into())]`. They and any parent are its *members*.
- **You decide who is related.** The library doesn't check that, or look for relations. All of a member company's share counts, whoever owns the company.
- The trace stops at each member company, so a share is credited to the first member that it reaches on its way up. Anybody may own that company, so its share stays in every other holder's upper bound, the parent's too.
- The report's `joint` has the joint bounds, their verdict and the members, or is `None` if nobody is related. Look at each member's `listing`, as you would the parent's. A person's may be `OnlyAsCompany`.
- `is_settled` is then about the joint verdict alone. More lookups may still decide the parent's own, or a holder's.
- `Trace::new` fails with a `BadMember` if a member is named twice, or is the business. A person and a company with one id are different parties.

### When a share is exact
Rounding that can't be a holder's is left out of its upper bound, once no company is unanswered. So a partner in a plain 50/50 venture is cleared, however unevenly the other side divides. The parent's two bounds, or any ultimate holder's if no parent is named, are both its exact share when all of these hold:
- Every company that has been met, apart from the members, is answered as ownerless or with a complete register, adjusted or not, and there's no closed circle.
- None of the holder's chains passes through a company in a loop. Loops elsewhere don't matter.
- Along each of its chains, from the business upward, every step comes to a whole number of the 10^18 units.
- It isn't a person with 1% or less of some register.

With related parties, the promise is about the joint bounds instead. Both are the exact share when all four hold for every member.

A holder whose own share is rounded on the way may stay undecided, as 75% of a third does against a threshold of 1/4.

## What's proved
These rules hold for any registers, recorded in any order. A register is *followed* unless it's wholly unresolved, as "Rounded registers" describes.

They show that the bounds are true, but not that they're close together. It's proved that no holder, gap or waiting company is given too much. That each is given all of its share, with little lost to rounding, is only tested.

**Bounds and verdicts**
- Each holder's true share is within its bounds, loops included, whoever holds the shares that are missing or not yet looked up. That covers the parent, and ultimate holders who haven't been found.
- A *true share* is one that solves the ownership equations of the followed registers, whose stakes are taken to be correct. There's always such a share, however the gaps are filled.
- What the members truly own together is within the joint bounds. They're taken to own all of each member company.
- Bounds never widen, and nor do joint ones. A holder who has just been found is within the earlier bounds for unseen holders.
- A holder is declared above the threshold, or at or below it, exactly when both bounds agree. So are the members together.
- Once `is_settled` is true, no answer changes the verdict that was asked for, which may be `Undecided`. That's the joint verdict if there are related parties, or else the parent's, or every holder's if nobody was named.
- `is_settled` is false just when such a verdict is undecided, and enough is waiting for lookups to decide it. Rounding that could still be left out of the upper bound counts toward that.

**Reports**
- The attributed, unresolved and rounding shares add up to exactly the whole. Attributed is the sum of the parent's and the ultimate holders' lower bounds, and the related companies' shares. Unresolved is the sum of the listed gaps.
- A report lists each ultimate holder that has been found, once, and each gap that holds a share. It has a parent just if the question named one, and it's that company.
- It has joint bounds just if the question named a related party. The lower is exactly the sum of the members' shares, and nothing counts twice. The upper is the whole, less the shares of ultimate holders who aren't members, and less the rounding if it's left out for every member.
- A member is `Listed` exactly when a recorded register names it, even with no shares, or in a register that isn't followed. Otherwise it's `OnlyAsPerson` or `OnlyAsCompany` just if a register names the other kind of party with its id.
- A report lists an id as filed both ways exactly when it is: once, and in the order of the lines that first made that so.
- A report lists a company as adjusted exactly when its register was: once, in the order recorded, and with the right total and number issued.

**Lookups and answers**
- A question is refused just when it names a member twice, or the business as a member. A trace never asks for a member company, and refuses its answer.
- Each new company with shares in a followed register waits for a lookup. The next lookup is a waiting company with the largest share so far. One whose share rounds to nothing isn't asked for.
- Once a company's answer is recorded, that trace never asks for the company again, and refuses a second answer.
- Shares that a followed register leaves out, however few, become a gap, which never shrinks or turns into a holder.
- A register is adjusted just when "Rounded registers" says so. Recording it leaves the trace exactly as it would with its total as the number issued, apart from the list of adjusted companies.
- No call panics, so no bad index or overflow can close a trace, and `record` and `report` always come to an end. Running out of memory isn't covered.

## What's only tested
Every step of 11,000 generated groups of up to five companies, 3,500 of them with related parties, is compared with exact arithmetic, both in the order of `next_lookup` and in a shuffled one. Their registers include some that can't be true, some that are adjusted, and some with lines of no shares.
- That the bounds are tight: each holder, gap and waiting company has all the share that leads to it, apart from rounding. With ordinary stakes little is lost to rounding, but a loop that hardly leaks can lose much more.
- That the same holds of groups with up to three cooperatives and 200 firms, which are compared with passing shares on lap by lap, and that the work for those stays in proportion to their registers.
- That rounding is left out when it should be, so that both bounds are the exact share under the four conditions above.
- That a real group's ownership, worked out separately, is one of the solutions that the proof covers. This uses 600 groups with small stakes, both for each holder and for some members together.
- That when `is_settled` is false, some real answers do change a verdict.
- That the list of adjusted companies affects nothing else, so that every report and lookup from then on is the same as with those totals as the numbers issued.
- That an id that's filed both ways changes no bound, verdict, chain or lookup, which are compared with those for the same registers with the people renamed.
- That the reason for refusing an answer is true.
- That naming people changes nobody's own bounds, nor the next lookup.
- That a report lists every member, in the order named, and that a refused question's error gives the right id.
- That a report's holders and gaps come largest first, and that unlisted shares are reported under the right company.
- The chains, which are compared with a search of every chain, and followed through the registers. Where there are loops, only a holder's first chain is sure to be its largest, and others may be missed.
- The Rust caller in hosts/rust.

The proofs stop at the library's edge. What Rust passes in, such as a threshold from 0 to 1, is checked at run time, and the call returns an error if it's wrong.

## Speed
Loops are summed at once and not lap by lap, so one that hardly leaks costs no more than any other. On one core, 10,000 lookups in a tree or a ring take under half a second in all, and 100,000 in a tree take 60 to 90 s. A company with 100,000 people in its register and 300 cross-holdings takes about half a second. The slow case is a group that's all one tangle of loops: 300 companies take 0.05 s, 1,500 take 6 s, and 2,400 take 30 s and 85 MB. hosts/rust/tests/large.rs has these cases. Every company that holds shares in a tangle adds to its cost, even before it's looked up, but people with 1% or less add little.

Loops that all go through a few companies aren't a tangle. A cooperative of 2,000 firms that holds a stake in each, where each firm also has 30 other holders of any size, takes 2 to 3 s and 55 MB for 1,540 lookups (hosts/rust/tests/cooperative.rs). Each lookup costs in proportion to the holders found so far, so 6,000 firms take about 30 s and 160 MB. Eight such cooperatives that share the 2,000 firms take about 45 s, and more than eight on the same loops cost what a tangle does, which is minutes at that size.

A question with 100,000 related parties in one register takes about a quarter of a second. Each call of `is_settled` looks at them all, so 10,000 lookups with 40,000 related people take the case tool about 11 s.
