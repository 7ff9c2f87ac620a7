# Notes

## Open questions
SPEC.md doesn't settle these. Each says what the library does today.
- **May rounding keep a holder from a verdict?** If it leaves the bounds on both sides of the threshold, as when the other half of a 50/50 venture is split in thirds, the verdict stays `undecided`, even with every register complete. One register anywhere that doesn't divide evenly is enough, so that's the usual result for such a venture. Clearing it would take exact fractions.

## What must always hold
1. Attributed, unresolved and rounding shares add up to exactly the whole.
2. What a holder really owns is never outside its bounds, even through circular holdings.
3. A holder is declared above or below the threshold only when both bounds agree.
4. No company is fetched twice.
5. Shares whose holders are missing stay unresolved. They are never shared out among the known holders.
6. The next lookup is the company where the most remains unexplained.
7. Bounds never widen, and once a question is settled, no lookup changes its verdicts.
8. No answer, however wrong, can close a trace and lose the lookups that were paid for.
9. A report calls the parent listed exactly when a recorded register names that company.

## Other rules
- Ownership is a share of the capital, multiplied along each chain. Votes and control aren't considered.
- The trace stops at a named parent, which is credited with all that reaches it and is never looked up. Any other holder may own the parent, so their upper bounds include its share.
- A holder exactly at the threshold is at or below it.
- A register that lists more than was issued is wholly unresolved, however small the excess.
- Where there are loops, only a holder's first chain is sure to be its largest. Asking for more chains finds more of the others. Chains don't affect the bounds.
- Shares that a company holds in itself are left out of its total, like any other loop.
- A share that ends in a circle of companies with no outside owner is unresolved. It may be anybody's, so it stays in every upper bound. It's reported at the company whose register closed the circle. A circle that leaks less than 10^-18 a lap may be reported that way too.
- Rounding is always down, and what it loses may belong to anybody, so it's in every upper bound. A loop that hardly leaks multiplies it.
- A company whose share rounds to nothing isn't asked for.
- Ids are compared exactly, so the caller has to give each party one spelling.
- Every line of a recorded register counts toward the parent's listing, even one of no shares, or one in a register that doesn't add up. A refused answer counts for nothing. The listing changes no bound, verdict or lookup, so a question can be settled before the parent is listed.
- A business can't be named as its own parent.
- A trace answers one question, and isn't saved. To ask another without paying again, the caller keeps the registry's answers, and gives them to a new trace as it asks for them.
- The case tool prints percentages to four places. It rounds bounds outward, and rounds the totals and the gaps so that they add up as printed. So two equal gaps may differ in their last digit.
