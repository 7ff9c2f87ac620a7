# Notes

## Open questions
None.

## What must always hold
A question's *members* are its parent and its related parties, and the *joint* bounds are on what they own together.

1. Attributed, unresolved and rounding shares add up to exactly the whole, and no part counts twice. The joint lower bound is exactly the sum of the members' credited shares.
2. What a holder really owns is never outside its bounds, nor what the members own outside the joint bounds. That holds through circular holdings, and whoever has the shares that are missing.
3. A holder, or the members together, are declared above or below the threshold only when both bounds agree.
4. No company is fetched twice.
5. Shares whose holders are missing stay unresolved, and are never shared out among the known holders. So a register that falls short is never adjusted, however small the shortfall.
6. The next lookup is the company where the most remains unexplained.
7. Bounds never widen, joint ones included, and once a question is settled, no lookup changes the verdicts that it asks for. With related parties, that's the joint verdict alone.
8. No answer, however wrong, can close a trace and lose the lookups that were paid for.
9. An adjusted register gives just the bounds, verdicts, chains and lookups that it would give with its total as the number issued. The stakes that result are taken to be correct, in rule 2 too.
10. A report is true to the recorded registers. It calls a member listed exactly when one of them names that party, lists a company as adjusted exactly when its register was, and lists an id as filed both ways exactly when it was.
11. README.md's commands run as shown in a clean clone.

## Other rules
### Shares and bounds
- A holder exactly at the threshold is at or below it.
- Shares that a company holds in itself are left out of its total, like any other loop.
- A share that ends in a closed circle is unresolved. It may be anybody's, so it stays in every upper bound. It's reported at the company whose register closed the circle.
- Rounding is always down, and a loop that hardly leaks multiplies it. It's in every upper bound while any company is unanswered. After that it's left out for each holder who can own no part of a share that was rounded, or of a loop whose sum was. Anybody may own a gap or a member company, so if one of their shares was rounded, it stays in for all.

### Reports
- People who are members are still reported as ultimate holders.
- A report doesn't name a waiting company whose share rounds to nothing, but the caller may still record its answer.
- Where there are loops, asking for more chains nearly always finds more, but can lose one. Chains don't affect the bounds.
- An adjusted company is listed even if no share has reached it, or its register closes a circle.
- A member's listing affects no bound, verdict or lookup. So a question can be settled before a member is listed, and the warning about its id may come though the id is right.
- Naming a member in the question doesn't file its id either way. The business counts as a company toward being filed both ways, but not toward the listing of a related person with its id.

### The case tool
- It takes no id that begins with two hyphens or isn't UTF-8, for the business or a member. It prints the usage message, looks nothing up, and exits with 1. The registry's file may have any name, and the library takes any id.
- It prints percentages to four places. It rounds bounds outward, and rounds the totals, the gaps and the members' shares so that they add up as printed. So two equal shares may differ in their last digit.
- With related parties, a parent that isn't listed gets a warning both under "Together" and under "Parent".
- After the gaps, it prints a warning for each id that's filed both ways, and then the adjusted companies.
