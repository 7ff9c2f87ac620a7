# Reviews

## 2027-01-08, at ef3562b
No bound, verdict or total was found wrong. But the library can't be released for Rust.

Registries below are in the case tool's format, with `;` for a new line.

### Bugs
1. **README.md's first command fails, so there's no release for Rust.**
   - Input: `stet release holdings.stet --lib rust -o dist/rust`, in a clean clone, with stet 20270105-b000e3838.
   - Right answer: it writes the crate. "Try it" and "Use it" both depend on that, and SPEC.md asks for a library that Rust calls.
   - What it did: it exited with 1 after a minute and a half and wrote no dist/, so the case tool didn't build either. `--fresh` gives the same.
     ```text
     NOT BUILT: The claim at meaning.stet:164 isn't proved. Fix the code or the proof.
     release: FAILED at meaning.stet:164 (unproved).
     ```
   - The command passes at 5d740c0, and fails at the next commit, d8491cf. The gate doesn't show it: `stet prove` proves all 212 claims, that one included, and test/hosts.sh uses `stet build`. This review used `stet build --lib rust` too, which says that it isn't for shipping.
2. **Minor: an error says that no register lists a company when one does.**
   - Input: record the business with 100 issued and a line of 0 shares for the company Z, and then record any answer for Z. Or record M with 10 issued and 20 for the company Q, and then any answer for Q.
   - Right answer: a refusal with a true reason. A recorded register names each of them, and the report would call such a member `Listed`.
   - What it did: it failed with "no register in this trace lists the company Z", and the same for Q. That sends the caller looking for a misspelled id. Nothing is lost.

### Known gaps, for the owner to decide
README.md or NOTES.md allows each of these. The first four can give an auditor a firm verdict that misleads.
- **A parent that's filed in two ways is cleared with no warning.** `register Bakery 100; company Apex 30; company Mills 40; person Ann 30; register Mills 1; person Apex 1`, with `Bakery 1/2 10 Apex`, gives 30% to 30%, at or below. If both lines mean the same Apex, it owns 70%. One listing as a company is enough to silence the warning about a person with its id.
- **A line of no shares silences the warning about spelling.** `register Bakery 100; company Apex 0; company APEX 60; person Ann 40; ownerless APEX`, with the same question, gives Apex 0% to 0%, at or below, and no warning.
- **Adjusting can reverse a verdict.** In `register Bakery 10000; company Apex 5001; person Ann 4990; person Bo 9; person Bo 9`, Bo's line is there twice by mistake. Apex was filed above a half, and is declared at or below, with 49.965%. The "Adjusted" line is printed, but doesn't say that the verdict turned on it.
- **A related company counts in full, even if the business owns it.** `register Bakery 100; company Sub 40; person Ann 20; person Bo 40; register Sub 1; company Bakery 1`, with `Bakery 1/2 10 --company Sub --person Ann`, gives 60%, above. Sub is never looked up, so nothing shows that Bo owns two thirds of it.
- **A shortfall isn't adjusted,** though the ticket says "within a thousandth". Three stakes of 3,333 in 10,000 leave 0.01% unresolved. This is the open question in NOTES.md, and SPEC.md supports the choice.
- **A share that's exactly the threshold may stay undecided.** `register Bakery 3; company Mills 1; person Ann 2; register Mills 4; company Apex 3; person Bo 1`, against 1/4, gives Apex 24.9999% to 25.0001% with nothing left to look up.
- **Loops inside loops can lose nearly everything to rounding.** Apex owns all of Bakery in `register Bakery 3000000; company A 2999999; company B 1; register A 1; company Bakery 1; register B 3000000; company Bakery 2999999; company C 1; register C 3000000; company Bakery 2999999; company Apex 1`. It gets 3.5714% to 100%, undecided, and no chain. Such a group is far-fetched, and the bounds are still true.
- **A main chain can be missed in a loop.** In 40,000 small groups full of loops, 110 holders lacked one of their three largest chains. The largest that was missed carried 4.48%, and one of 1.12% was shown in its place. The first chain was always right.

### What was tried
- 120,000 random groups of up to 14 companies, through a Rust caller, with every step compared with a separate solver in exact fractions. They had loops, closed circles, gaps, repeated lines, registers on both sides of the edge for adjusting, parents, related parties and shuffled lookups. Shares, gaps, verdicts, the next lookup and the adjusted list all agreed, and no settled verdict of a parent or of the members changed.
- README.md's three questions, most of the ticket's cases, and the case tool with bad arguments, cut lines, and ids that look like its keywords.
- Thresholds and chain limits out of range, the extreme `i64`s, ids that are empty or have a NUL or accents, and a chain of 20,000 companies on a 64 KiB stack. Each gave an error or the right answer, and no trace was closed.
- Large groups. 300 cross-holdings with 20,000 corporate holders took 11 s, and a million people with 5,000 corporate holders took 30 s. 2,000 layers of tied chains took 0.04 s.
