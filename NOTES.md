# Notes

## Open questions
None.

## What must always hold
1. Attributed, unresolved and rounding shares add up to exactly the whole.
2. What a holder really owns is never outside its bounds, even through circular holdings.
3. A holder is declared above or below the threshold only when both bounds agree.
4. No company is fetched twice.
5. Shares whose holders are missing stay unresolved. They are never shared out among the known holders.
6. The next lookup is the company where the most remains unexplained.
7. Bounds never widen, joint ones included, and once a question is settled, no lookup changes the verdicts that it asks for. With related parties, that's the joint verdict alone.
8. No answer, however wrong, can close a trace and lose the lookups that were paid for.
9. A report calls a member (the parent or a related party) listed exactly when a recorded register names that party.
10. No part of the business counts twice. The joint lower bound is exactly the sum of the members' credited shares.
11. What the members really own together is never outside the joint bounds, loops included, whoever holds the shares that are missing.
12. An adjusted register gives just the bounds, verdicts, chains and lookups that it would give with its total as the number issued. The stakes that result are taken to be correct, in rules 2 and 11 too.
13. The report lists a company as adjusted exactly when its register was.
14. A register that falls short is never adjusted, however small the shortfall, since it can't be told from a holder who is missing.
15. README.md's commands run as shown in a clean clone.
16. The report lists an id as filed both ways exactly when it was, and that changes no bound, verdict, chain or lookup.

## Other rules
- Ownership is a share of the capital, multiplied along each chain. Votes and control aren't considered.
- The trace stops at each member company, which is credited with all that reaches it, is never looked up, and has its answer refused. Its share is attributed. Anybody may own it, so every other holder's upper bound includes that share, the parent's too.
- People who are members are still ultimate holders. Naming them changes nobody's own bounds, nor the next lookup.
- The joint upper bound is the whole, less what's credited to ultimate holders who aren't members, and less the rounding if it's left out for every member.
- A report has joint bounds and a list of members only if the question names a related party. A parent alone gets neither.
- A holder exactly at the threshold is at or below it.
- An adjusted company is listed even if no share has reached it, or its register closes a circle.
- After the gaps, the case tool prints a warning for each id that's filed both ways, and then the adjusted companies.
- Where there are loops, only a holder's first chain is sure to be its largest. Asking for more chains nearly always finds more of the others, but can lose one. Chains don't affect the bounds.
- Shares that a company holds in itself are left out of its total, like any other loop.
- A share that ends in a circle of companies with no outside owner is unresolved. It may be anybody's, so it stays in every upper bound. It's reported at the company whose register closed the circle. A circle that leaks less than 10^-18 a lap may be reported that way too.
- Rounding is always down, and a loop that hardly leaks multiplies it. It's in every upper bound while any company is unanswered. After that it's left out for each holder who can own no part of a share that was rounded, or of a loop whose sum was. Anybody may own a gap or a member company, so if one of their shares was rounded, it stays in for all.
- The bounds that a question asks about are both the exact share under the four conditions in README.md. With related parties those are the joint bounds, and every member has to meet the conditions.
- A company whose share rounds to nothing isn't asked for, even if the question is then unsettled. The report doesn't name it, but the caller may still record it.
- Ids are compared exactly, so the caller has to give each party one spelling.
- Every line of a recorded register counts toward a member's listing, even one of no shares, or one in a register that doesn't add up. A refused answer counts for nothing. The listing changes no bound, verdict or lookup, so a question can be settled before a member is listed.
- Naming a member in the question doesn't file its id either way. The business counts as a company toward being filed both ways, but not toward the listing of a related person with its id.
- A question that names a member twice, or the business as a member, is refused with an error that gives the id. A person and a company with one id are different parties.
- A trace answers one question, and isn't saved. To ask another without paying again, the caller keeps the registry's answers, and gives them to a new trace as it asks for them.
- The case tool prints percentages to four places. It rounds bounds outward, and rounds the totals, the gaps and the members' shares so that they add up as printed. So two equal shares may differ in their last digit.
- The case tool takes no id that begins with two hyphens or isn't UTF-8, for the business or a member. It prints the usage message, looks nothing up, and exits with 1. The registry's file may have any name, and the library takes any id.
- With related parties, a parent that isn't listed gets a member's warning under "Together", and its usual one under "Parent".
