# holdings
Tax auditors need to know whether one company, the *parent*, owns more than a given share of a business. It may own that through layers of other companies, which may own each other in circles, and each company's shareholders cost a lookup in a registry. This library answers the question, and spends the lookups where they explain the most. It can also find the *ultimate holders*, who are the people and ownerless companies at the very top, or what a family or a group owns together.

The library is written in Stet, for the authors of the auditors' *case tool*, a Rust program that has the access to the registry. The library names the company to look up next, and the tool records that company's *register*, which lists its shareholders. hosts/rust has a small case tool that reads its registry from a file.

At any point, the library can report a lower and an upper bound on each holder's share, and the main *chains* of companies through which it's held. Its *verdict* says that a holder is above the threshold, or at or below it, only when both bounds agree. The report also lists each *gap*, which is a share that hasn't been traced above some company, as when that company hasn't been looked up or its register is incomplete. Before you rely on a verdict, read [When a firm verdict can mislead](#when-a-firm-verdict-can-mislead).

## Try it
You need `stet` and `cargo`. From the top of a clone, these commands build the library, which takes a few minutes the first time, and ask the case tool about the business Bakery in the sample registry.
```sh
stet release holdings.stet --lib rust -o dist/rust
cd hosts/rust
cargo run -- sample.txt Bakery 1/2 10 Apex   # Does Apex own more than half? Spend at most 10 lookups.
cargo run -- sample.txt Bakery 1/4 10        # Who, at the very top, owns more than a quarter?
```
The arguments are the registry's file, the business, the threshold as a fraction, the most lookups to spend, and the parent, if there is one.

Apex's chains add up to 42.5% of Bakery. But Bakery owns part of its own shareholder, Mills, and that loop takes Apex over half:
```text
Looking up Bakery
Looking up Mills
Parent
  Apex: 53.1250% to 83.1250%, above the threshold
    22.5000% by Apex > Mills > Bakery
    20.0000% by Apex > Bakery
…
```

To ask what a parent owns with its associates, or what a family owns, name each related party with `--person` or `--company`. The parent is optional.
```sh
cargo run -- sample.txt Bakery 3/4 10 Apex --company Freight --person Ann
```
```text
Looking up Bakery
Looking up Mills
Together: 95.0000% to 100.0000%, above the threshold
  company Apex: 53.1250%
    22.5000% by Apex > Mills > Bakery
    20.0000% by Apex > Bakery
  company Freight: 25.0000%
    20.0000% by Freight > Bakery
  person Ann: 16.8750%
…
```

### Write your own registry
A registry is a text file in UTF-8, with four kinds of line.

| Line | What it says |
|-|-|
| `register COMPANY ISSUED` | The company has issued this many shares, and its holders are on the lines that follow. |
| `person ID SHARES` | A person holds this many of them. A person is anybody who can't be owned, such as a state. |
| `company ID SHARES` | A company holds this many of them. |
| `ownerless COMPANY` | The company has no owners, as with a foundation. |

An id is one word, and shares are whole numbers, so write 25.5% as 2550 of 10000. A company may have only one `register` or `ownerless` line, and one that has neither is reported as not in the registry. Indentation, blank lines and lines that begin with `#` are ignored. If the tool can't read a line, it gives the line's number, and exits with 1.
```sh
cat > shop.txt <<END
register Shop 100
  company Holding 80
  person Ann 15

register Holding 4
  company Top 3
  company Trust 1

ownerless Trust
END
cargo run -- shop.txt Shop 1/2 10 Top
```
Shop's register leaves out five shares. They're a gap, and Top may own them too:
```text
Looking up Shop
Looking up Holding
Parent
  Top: 60.0000% to 85.0000%, above the threshold
    60.0000% by Top > Holding > Shop
…
Attributed 75.0000%, unresolved 25.0000%, rounding 0.0000%
  20.0000% at Trust: not looked up
  5.0000% at Shop: holders missing from its register
```
The *attributed* share has reached the parent, a related party or an ultimate holder. The *unresolved* share is in the gaps, and *rounding* is what was lost by rounding each part down.

## When a firm verdict can mislead
The bounds are true of the registers as they were recorded, and of the question as it was asked. So a verdict can be firm, and still not be the answer that the auditor needs.

**The registers are taken as correct.**
- **A holder's repeated lines are added up, with no sign of it.** If Apex's line of 30% is there twice by mistake, and the register still adds up, Apex is declared above a half, with 60% and no warning.
- **A verdict very near the threshold is only as good as the registry's figures.** The bounds don't allow for the registry's own rounding. A register with a slight excess is [adjusted](#rounded-registers), which can reverse a verdict. The report lists that company, but doesn't say whether a verdict turned on it.

**Ids are compared exactly.**
- **Two spellings of one party count as two parties,** such as Apex and APEX. A parent or a related party is found to own nothing if the registers spell it another way, or give it the wrong kind, as when they call the parent a person. The case tool warns when no register read so far lists such a party as it was named, though that may only mean that it hasn't been reached.
- **Any line with the right id and kind silences that warning, even a line of no shares.** If a register has `company Apex 0` and `company APEX 60`, Apex can be cleared with 0%, and no warning.
- **A person and a company with one id count as two parties.** With 30% as a company and 40% as a person, Apex is declared at or below a half. The case tool warns of [an id that's filed both ways](#an-id-thats-filed-both-ways), but only once it has looked up both lines.

**The question is only about shares.**
- **Votes and control aren't considered.** Ownership is a share of the capital, multiplied along each chain.
- **You decide who is related.** The library doesn't check that, or look for relations. All of a related company's share counts, whoever owns the company, even if that's the business itself.

## Call it from Rust
Add `stet_holdings = { path = "dist/rust" }` to your dependencies. `cargo doc` describes each type.
```rust
use stet_holdings::*;

// Your own call to the registry goes here.
fn look_up(company: &str) -> Answer {
    let holding = |id: &str, shares| Holding { holder: Party::Company(id.into()), shares };
    let holdings = match company {
        "Bakery" => vec![holding("Mills", 80), holding("Freight", 20)],
        "Mills" => vec![holding("Apex", 60), holding("Bakery", 25)], // 15 are missing.
        _ => return Answer::Unavailable,
    };
    Answer::Register(Register { issued: 100, holdings })
}

fn main() -> Result<(), Box<dyn std::error::Error>> {
    let mut trace = Trace::new(&Question {
        business: "Bakery".into(),
        parent: Some("Apex".into()),
        related: vec![], // Any parties to count together with it, as below.
        threshold: Threshold { numerator: 1, denominator: 2 },
    })?;

    while !trace.is_settled()? {
        let Some(next) = trace.next_lookup()? else { break };
        trace.record(&next.company, &look_up(&next.company))?;
    }

    let report = trace.report(3)?; // With up to 3 chains for each holder.
    assert_eq!(report.parent_listing, Some(Listing::Listed)); // If it isn't, warn the auditor.
    let apex = report.parent.unwrap();
    assert_eq!(apex.bounds, Bounds { lower: WHOLE / 100 * 60, upper: WHOLE });
    assert_eq!(apex.verdict, Verdict::Above);
    Ok(())
}
```
- Shares of the business are whole numbers, out of `WHOLE`, which is 10^18.
- `is_settled` says that no lookup could change the verdict. To tighten the bounds further, go on until `next_lookup` returns `None`. You can also stop early, and go on later. Stop at `None` even if the question isn't settled, as it may hang on a company whose share rounds to nothing, which isn't asked for.
- If a request fails, try it again, or record `Unavailable`, which is final.
- A trace answers one question, and isn't saved. To ask another without paying again, keep the registry's answers, and give them to a new trace as it asks for them.
- The parent has to be a `Party::Company` in the registers, with exactly the id that you name. Otherwise it's found to own nothing, so look at the report's `parent_listing` before you trust a verdict. It's `Listed`, `OnlyAsPerson` or `NotListed`, by the registers recorded so far, and the case tool prints a warning for the last two.
- A company is an ultimate holder only if you answer `Ownerless`. An empty register means that its shareholders are missing.

### Rounded registers
Stakes of 66.67%, 16.67% and 16.67% come to 10,001 shares of 10,000. When a register's lines exceed the shares issued by a thousandth of those or less, the difference is put down to rounding, and the register is *adjusted*: it's followed as if its total were the number issued, and the stakes that result are taken to be correct.
- The report's `adjusted` has each such company once, in the order recorded, with the total `listed` and the number `issued`. The case tool ends with a line for each, such as `Adjusted Bakery: 10001 shares listed, 10000 issued`.
- A register that lists fewer shares than were issued is never adjusted, since a small holder may be missing. The shortfall stays unresolved, such as the 0.01% that three stakes of 33.33% leave.
- A register is wholly unresolved if it has a larger excess, a negative number, no issued shares, or a total that doesn't fit in an `i64`.

### An id that's filed both ways
A person and a company with one id are counted as two parties, since the registers can't settle whether they're one.
- For any question, the report's `filed_both_ways` has each id that the recorded registers name both as a person and as a company. Each comes once, in the order of the lines that first made that so. It changes no bound, verdict, chain or lookup, so **show it to the auditor.**
- Every line of a recorded register counts, even one of no shares, or one in a register that doesn't add up. A refused answer doesn't. The business counts as named as a company.
- The case tool prints a warning for each such id. Under "Ultimate holders", such a holder's line begins with its kind, as in `person Apex: 40.0000% to 70.0000%`.

### Related parties
Adding up separate answers counts some shares twice. So name the parties in one question, as in `related: vec![Party::Company("Freight".into()), Party::Person("Ann".into())]`. They and any parent are its *members*.
- The trace stops at each member company, so a share is credited to the first member that it reaches on its way up. Anybody may own that company, so its share stays in every other holder's upper bound, the parent's too.
- The report's `joint` has the joint bounds, their verdict and the members, or is `None` if nobody is related. Look at each member's `listing`, as you would the parent's. A person's may be `OnlyAsCompany`.
- `is_settled` is then about the joint verdict alone. More lookups may still decide the parent's own, or a holder's.
- `Trace::new` fails with a `BadMember` if a member is named twice, or is the business. A person and a company with one id are different parties.

### When a share is exact
Rounding that can't be a holder's is left out of its upper bound, once no company is unanswered. So a partner in a plain 50/50 venture is cleared, however unevenly the other side divides. The parent's two bounds, or any ultimate holder's if no parent is named, are both its exact share when all of these hold:
- Every company that has been met, apart from the members, is answered as ownerless or with a complete register, adjusted or not, and there's no closed circle. A circle is *closed* if its companies have no outside owner. One that leaks so little that it's reported as closed counts as closed too, which can happen if less than 10^-18 leaves it on each lap.
- None of the holder's chains passes through a company in a loop. Loops elsewhere don't matter.
- Along each of its chains, from the business upward, every step comes to a whole number of the 10^18 units.
- It isn't a person with 1% or less of some register.

With related parties, the promise is about the joint bounds instead. Both are the exact share when all four hold for every member.

A holder whose own share is rounded on the way may stay undecided, as 75% of a third does against a threshold of 1/4.

## What's proved
Stet's compiler proves that these rules hold for any registers, recorded in any order. A register is *followed* unless it's wholly unresolved, as "Rounded registers" describes.

They show that the bounds are true, but not that they're close together. It's proved that no holder, gap or waiting company is given too much. That each is given all of its share, with little lost to rounding, is only tested.

**Bounds and verdicts**
- Each holder's true share is within its bounds, loops included, whoever holds the shares that are missing or not yet looked up. That covers the parent, and ultimate holders who haven't been found.
- A *true share* is one that solves the ownership equations of the followed registers, whose stakes are taken to be correct. There's always such a share, however the gaps are filled.
- What the members truly own together is within the joint bounds. They're taken to own all of each member company.
- Bounds never widen, and nor do joint ones. A holder who has just been found is within the earlier bounds for unseen holders.
- A holder is declared above the threshold, or at or below it, exactly when both bounds agree. So are the members together.
- Once `is_settled` is true, no answer changes the verdict that was asked for, which may be `Undecided`. That's the joint verdict if there are related parties, or else the parent's, or every holder's if nobody was named.
- `is_settled` is false just when such a verdict is undecided, and enough is waiting for lookups to decide it. Rounding that could still be left out of the upper bound counts toward that.

**Reports**
- The attributed, unresolved and rounding shares add up to exactly the whole. Attributed is the sum of the parent's and the ultimate holders' lower bounds, and the related companies' shares. Unresolved is the sum of the listed gaps.
- A report lists each ultimate holder that has been found, once, and each gap that holds a share. It has a parent just if the question named one, and it's that company.
- It has joint bounds just if the question named a related party. The lower is exactly the sum of the members' shares, and nothing counts twice. The upper is the whole, less the shares of ultimate holders who aren't members, and less the rounding if it's left out for every member.
- A member is `Listed` exactly when a recorded register names it, even with no shares, or in a register that isn't followed. Otherwise it's `OnlyAsPerson` or `OnlyAsCompany` just if a register names the other kind of party with its id.
- A report lists an id as filed both ways exactly when it is: once, and in the order of the lines that first made that so.
- A report lists a company as adjusted exactly when its register was: once, in the order recorded, and with the right total and number issued.

**Lookups and answers**
- A question is refused just when it names a member twice, or the business as a member. A trace never asks for a member company, and refuses its answer.
- Each new company with shares in a followed register waits for a lookup. The next lookup is a waiting company with the largest share so far. One whose share rounds to nothing isn't asked for.
- Once a company's answer is recorded, that trace never asks for the company again, and refuses a second answer.
- Shares that a followed register leaves out, however few, become a gap, which never shrinks or turns into a holder.
- A register is adjusted just when "Rounded registers" says so. Recording it leaves the trace exactly as it would with its total as the number issued, apart from the list of adjusted companies.
- No call panics, so no bad index or overflow can close a trace, and `record` and `report` always come to an end. Running out of memory isn't covered.

## What's only tested
Every step of 11,000 generated groups of up to five companies, 3,500 of them with related parties, is compared with exact arithmetic, both in the order of `next_lookup` and in a shuffled one. Their registers include some that can't be true, some that are adjusted, and some with lines of no shares. Those and the other tests check what follows, which isn't proved.
- The bounds are tight: each holder, gap and waiting company has all the share that leads to it, apart from rounding. With ordinary stakes little is lost to rounding, but a loop that hardly leaks can lose much more.
- The bounds are also tight in groups with up to three cooperatives and 200 firms, which are compared with passing shares on lap by lap. The work for those stays in proportion to their registers.
- Rounding is left out when it should be, so that both bounds are the exact share under the four conditions above.
- A real group's ownership, worked out separately, is one of the solutions that the proof covers. This uses 600 groups with small stakes, both for each holder and for some members together.
- When `is_settled` is false, some real answers do change a verdict.
- The list of adjusted companies affects nothing else, so that every report and lookup from then on is the same as with those totals as the numbers issued.
- An id that's filed both ways changes no bound, verdict, chain or lookup, which are compared with those for the same registers with the people renamed.
- The reason for refusing an answer is true.
- Naming people changes nobody's own bounds, nor the next lookup.
- A report lists every member, in the order named, and a refused question's error gives the right id.
- A report's holders and gaps come largest first, and unlisted shares are reported under the right company.
- The chains agree with a search of every chain, and can be followed through the registers. Where there are loops, only a holder's first chain is sure to be its largest, and others may be missed.
- The case tool reads its arguments and its registry, and prints its report, as this page describes.

The proofs stop at the library's edge. What Rust passes in, such as a threshold from 0 to 1, is checked at run time, and the call returns an error if it's wrong.

## Speed
These times are for a release on one core. Most of the cases are in hosts/rust/tests/large.rs, and the cooperative is in hosts/rust/tests/command/cooperative.rs.

| Group | Size | Time | Memory, if measured |
|-|-|-|-|
| A tree or a ring | 10,000 lookups | under 0.5 s | |
| A tree | 100,000 lookups | 60 to 90 s | |
| A company with 300 cross-holdings | 100,000 people | 0.5 s | |
| A tangle of loops | 300 companies | 0.05 s | |
| | 1,500 companies | 6 s | |
| | 2,400 companies | 30 s | 85 MB |
| A cooperative | 2,000 firms, 1,540 lookups | 2 to 3 s | 55 MB |
| | 6,000 firms | 30 s | 160 MB |
| Eight cooperatives that share their firms | 2,000 firms | 45 s | |
| Related parties in one register | 100,000 parties | 0.25 s | |
| Related people, over 10,000 lookups | 40,000 people | 11 s | |

- Each lookup costs in proportion to the holders found so far, and each call of `is_settled` looks at all of the related parties.
- Loops are summed at once and not lap by lap, so one that hardly leaks costs no more than any other.
- The slow case is a *tangle*, where most companies are on many loops. Every company that holds shares in a tangle adds to its cost, even before it's looked up, but people with 1% or less add little.
- Loops that all go through a few companies aren't a tangle. Each cooperative above is owned by its firms and holds a stake in each, and each firm has 30 other holders of any size. More than eight cooperatives on the same loops cost what a tangle does, which is minutes for 2,000 firms.
