# Reviews

## 2027-01-08, at ef3562b
No bound, verdict or total was found wrong. But the library can't be released for Rust.

Registries below are in the case tool's format, with `;` for a new line.

### Bugs
1. **README.md's first command fails, so there's no release for Rust.**
   - Input: `stet release holdings.stet --lib rust -o dist/rust`, in a clean clone, with stet 20270105-b000e3838.
   - Right answer: it writes the crate. "Try it" and "Use it" both depend on that, and SPEC.md asks for a library that Rust calls.
   - What it did: it exited with 1 after a minute and a half and wrote no dist/, so the case tool didn't build either. `--fresh` gives the same.
     ```text
     NOT BUILT: The claim at meaning.stet:164 isn't proved. Fix the code or the proof.
     release: FAILED at meaning.stet:164 (unproved).
     ```
   - The command passes at 5d740c0, and fails at the next commit, d8491cf. The gate doesn't show it: `stet prove` proves all 212 claims, that one included, and test/hosts.sh uses `stet build`. This review used `stet build --lib rust` too, which says that it isn't for shipping.
2. **Minor: an error says that no register lists a company when one does.**
   - Input: record the business with 100 issued and a line of 0 shares for the company Z, and then record any answer for Z. Or record M with 10 issued and 20 for the company Q, and then any answer for Q.
   - Right answer: a refusal with a true reason. A recorded register names each of them, and the report would call such a member `Listed`.
   - What it did: it failed with "no register in this trace lists the company Z", and the same for Q. That sends the caller looking for a misspelled id. Nothing is lost.

### Known gaps, for the owner to decide
README.md or NOTES.md allows each of these. The first four can give an auditor a firm verdict that misleads.
- **A parent that's filed in two ways is cleared with no warning.** `register Bakery 100; company Apex 30; company Mills 40; person Ann 30; register Mills 1; person Apex 1`, with `Bakery 1/2 10 Apex`, gives 30% to 30%, at or below. If both lines mean the same Apex, it owns 70%. One listing as a company is enough to silence the warning about a person with its id.
- **A line of no shares silences the warning about spelling.** `register Bakery 100; company Apex 0; company APEX 60; person Ann 40; ownerless APEX`, with the same question, gives Apex 0% to 0%, at or below, and no warning.
- **Adjusting can reverse a verdict.** In `register Bakery 10000; company Apex 5001; person Ann 4990; person Bo 9; person Bo 9`, Bo's line is there twice by mistake. Apex was filed above a half, and is declared at or below, with 49.965%. The "Adjusted" line is printed, but doesn't say that the verdict turned on it.
- **A related company counts in full, even if the business owns it.** `register Bakery 100; company Sub 40; person Ann 20; person Bo 40; register Sub 1; company Bakery 1`, with `Bakery 1/2 10 --company Sub --person Ann`, gives 60%, above. Sub is never looked up, so nothing shows that Bo owns two thirds of it.
- **A shortfall isn't adjusted,** though the ticket says "within a thousandth". Three stakes of 3,333 in 10,000 leave 0.01% unresolved. This is the open question in NOTES.md, and SPEC.md supports the choice.
- **A share that's exactly the threshold may stay undecided.** `register Bakery 3; company Mills 1; person Ann 2; register Mills 4; company Apex 3; person Bo 1`, against 1/4, gives Apex 24.9999% to 25.0001% with nothing left to look up.
- **Loops inside loops can lose nearly everything to rounding.** Apex owns all of Bakery in `register Bakery 3000000; company A 2999999; company B 1; register A 1; company Bakery 1; register B 3000000; company Bakery 2999999; company C 1; register C 3000000; company Bakery 2999999; company Apex 1`. It gets 3.5714% to 100%, undecided, and no chain. Such a group is far-fetched, and the bounds are still true.
- **A main chain can be missed in a loop.** In 40,000 small groups full of loops, 110 holders lacked one of their three largest chains. The largest that was missed carried 4.48%, and one of 1.12% was shown in its place. The first chain was always right.

### What was tried
- 120,000 random groups of up to 14 companies, through a Rust caller, with every step compared with a separate solver in exact fractions. They had loops, closed circles, gaps, repeated lines, registers on both sides of the edge for adjusting, parents, related parties and shuffled lookups. Shares, gaps, verdicts, the next lookup and the adjusted list all agreed, and no settled verdict of a parent or of the members changed.
- README.md's three questions, most of the ticket's cases, and the case tool with bad arguments, cut lines, and ids that look like its keywords.
- Thresholds and chain limits out of range, the extreme `i64`s, ids that are empty or have a NUL or accents, and a chain of 20,000 companies on a 64 KiB stack. Each gave an error or the right answer, and no trace was closed.
- Large groups. 300 cross-holdings with 20,000 corporate holders took 11 s, and a million people with 5,000 corporate holders took 30 s. 2,000 layers of tied chains took 0.04 s.

## 2027-01-08, second review, at f4bbe73
Again no bound, verdict or total was found wrong. The code hasn't changed, so both bugs above are still open. The release failed at the same claim in a clean clone, and this review too used `stet build --lib rust`, with `cargo build --release`.

### Bugs
1. **A cooperative that holds a stake in each of its members takes minutes.**
   - Input: Coop has 2,000 equal member firms. Each is held 10% by Coop, and 3% each by 30 people. Ask `case-tool coop.txt Coop 1/4 2000`.
     ```sh
     awk 'BEGIN { n = 2000; print "register Coop", n; for (i = 0; i < n; i++) print "company M" i, 1
       for (i = 0; i < n; i++) { print "register M" i, 100; print "company Coop 10"
         for (j = 0; j < 30; j++) print "person P" i "-" j, 3 } }' > coop.txt
     ```
   - Right answer: a report in seconds. The group has two layers, and every loop has just two companies. README.md does warn of tangles, but its slowest has 2,400 companies, and takes 30 s and 85 MB. It gives no cost for people with more than 1%.
   - What it did: its 1,540 lookups took 244 s and 767 MB. With `person Coop` for `company Coop`, so that there's no loop, it takes 0.4 s.
   - With 1,500 members it takes 110 s, but only 15 s if each has 90 people with 1%, which is three times as many. README.md's own tangle of 1,500 took 10 s on the same machine.
2. **Minor: asking for more chains can give fewer.**
   - Input: `register Bakery 100; company M 92; company X 8; register M 100; company X 60; company Y 20; company Apex 20; register X 100; company Y 35; company Z 35; company M 30; register Z 1; company Y 1; register Y 2; company X 1; company W 1; register W 1; company X 1`. With Apex as the parent, record every company, and call `report(2)` and `report(3)`.
   - Right answer: `report(3)` has both of the chains that `report(2)` has. A chain may be missed in a loop, but NOTES.md says "Asking for more chains finds more of the others."
   - What it did: `report(2)` gives 18.4% by Apex > M > Bakery, and 0.48% by Apex > M > X > Bakery. `report(3)` gives only the first, and `report(4)` both again. It's rare: a larger limit lost a chain in one of 150,000 random groups.
3. **Minor: the case tool panics on an argument that isn't UTF-8.**
   - Input: copy sample.txt to a name in Latin-1, and run `case-tool $'r\xe9g.txt' Bakery 1/2 10 Apex` in bash. A parent of `$'M\xfcller'` does the same.
   - Right answer: it reads the file, or exits with 1 and a message, as it does for any other bad argument.
   - What it did: it panicked with "called `Result::unwrap()` on an `Err` value", and exited with 101. The library isn't involved.

### More known gaps, for the owner to decide
README.md, NOTES.md or the ticket allows each of these. The first two can give an auditor a firm verdict that misleads.
- **An ultimate holder that's filed in two ways is cleared twice.** `register Bakery 100; company Trust 30; company Mills 30; person Ann 40; register Mills 1; person Trust 1; ownerless Trust`, with `Bakery 1/2 10`, prints "Trust: 30.0000% to 30.0000%, at or below the threshold" twice, with no kind and no warning. If both mean one foundation, it owns 60%. The library's own comments suit either kind to a foundation.
- **A line that's repeated by mistake can fill a gap.** `register Bakery 100; company Apex 30; company Apex 30; person Ann 40` declares Apex above a half, with 60% and nothing unresolved. The ticket's case 5 wants lines added up, but the report doesn't show that any were.
- **Naming the parent's own subsidiary as related costs the parent its verdict.** `register Bakery 100; company Apex 30; company Sub 40; person Ann 30; register Sub 1; company Apex 1`, with `Bakery 1/2 10 Apex --company Sub`, gives Apex 30% to 70%, undecided, though it owns 70%. The joint verdict is right.
- **A stranger's small stake can leave a family undecided.** In `register Bakery 300; person Ann 147; person Bo 3; person Cy 1; person Di 149`, Ann and Bo have 49% and 1%. Together they get 49.9999% to 50.0001%, undecided against 1/2. If Cy has 4 and Di 146, they get exactly 50%, and are cleared.
- **A company that's too small to ask for can keep a 50/50 partner undecided, and isn't named.** `register Bakery 2; company Apex 1; company A 1; register A 3000000000; person Ann 2999999999; company B 1; register B 3000000000; person Bo 2999999999; company C 1; ownerless C` gives Apex 50% to 50.0001%. Nothing in the report points to C.
- **The warning about spelling also comes when the id is right.** `register Bakery 100; person Ann 60; company Mills 40; register Mills 1; company Apex 1` is settled against 1/2 by one lookup, and says to check Apex's id. That's an ordinary case, so auditors may learn to ignore the warning.
- **Running out of memory in `record` loses the lookups that were paid for.** With 100,000 people recorded and a `Limits` of 24 MiB, a register of 200,000 more closed the trace. A `report` that hit the limit left it open.

### What was tried
- README.md's four conditions for an exact share, in 200,000 groups of up to 16 companies, with loops, parents and related parties. All 241,682 shares that had to be exact were, 45,773 of them with rounding elsewhere in the group.
- The same groups with each register scaled by up to 2^50, each line split in two, and the lines and lookups shuffled. No ultimate holder's lower bound moved by more than the rounding.
- Chain limits from 0 to 6 in 150,000 groups with many ties. Only the chains changed. A report of a million chains took 4 s.
- Four threads that raced to answer and report on one trace, 2,000 times. Each ended with the report that one thread gives. Memory stayed flat over 200,000 traces.
- sample.txt cut at every byte, with CRLF, through a pipe, and with a byte order mark, which is refused. Every pair of bounds that Apex was given held its true share.
- 300 companies that all hold each other (0.2 s), a ring of 2,000 with a person at each (0.2 s), and 2,000 member firms with 500 people each and no loops (7 s).
