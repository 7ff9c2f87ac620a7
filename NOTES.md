# Notes

## Open questions
- **Should a company whose share rounds to nothing be asked for, if its answer could clear a holder?** It isn't, but the caller may still record it. So in that case `next_lookup` returns none while `is_settled` is false, since a settled verdict must never change. The report doesn't name the company.

## What must always hold
1. Attributed, unresolved and rounding shares add up to exactly the whole.
2. What a holder really owns is never outside its bounds, even through circular holdings.
3. A holder is declared above or below the threshold only when both bounds agree.
4. No company is fetched twice.
5. Shares whose holders are missing stay unresolved. They are never shared out among the known holders.
6. The next lookup is the company where the most remains unexplained.
7. Bounds never widen, and once a question is settled, no lookup changes its verdicts.
8. No answer, however wrong, can close a trace and lose the lookups that were paid for.
9. A report calls the parent listed exactly when a recorded register names that company.

## Other rules
- Ownership is a share of the capital, multiplied along each chain. Votes and control aren't considered.
- The trace stops at a named parent, which is credited with all that reaches it and is never looked up. Any other holder may own the parent, so their upper bounds include its share.
- A holder exactly at the threshold is at or below it.
- A register that lists more than was issued is wholly unresolved, however small the excess.
- Where there are loops, only a holder's first chain is sure to be its largest. Asking for more chains finds more of the others. Chains don't affect the bounds.
- Shares that a company holds in itself are left out of its total, like any other loop.
- A share that ends in a circle of companies with no outside owner is unresolved. It may be anybody's, so it stays in every upper bound. It's reported at the company whose register closed the circle. A circle that leaks less than 10^-18 a lap may be reported that way too.
- Rounding is always down, and a loop that hardly leaks multiplies it. It's in every upper bound while any company is unanswered. After that it's left out for each holder who can own no part of a share that was rounded, or of a loop whose sum was. Anybody may own a gap or the parent, so if one of their shares was rounded, it stays in for all.
- The parent's bounds, or an ultimate holder's if no parent is named, are both its exact share under the four conditions in README.md.
- A company whose share rounds to nothing isn't asked for.
- Ids are compared exactly, so the caller has to give each party one spelling.
- Every line of a recorded register counts toward the parent's listing, even one of no shares, or one in a register that doesn't add up. A refused answer counts for nothing. The listing changes no bound, verdict or lookup, so a question can be settled before the parent is listed.
- A business can't be named as its own parent.
- A trace answers one question, and isn't saved. To ask another without paying again, the caller keeps the registry's answers, and gives them to a new trace as it asks for them.
- The case tool prints percentages to four places. It rounds bounds outward, and rounds the totals and the gaps so that they add up as printed. So two equal gaps may differ in their last digit.
