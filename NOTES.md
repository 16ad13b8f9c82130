# Notes

## Open questions about the spec
- **Which value comes back when the most specific rules are equal but not identical,** such as "EU" and "eu" under an equality that ignores case? The order of declaration can't decide, so every rule has a name of its own, and the value is that of the first name in byte order.
- **What if the equality function isn't an equivalence,** as a tolerance isn't? Two rules agree only if the function says so both ways round, and a lookup is ambiguous if any two of its most specific rules disagree. That keeps lookups and the audit in step for any function.
- **"No matching rule is more specific than either"** is read as "than the one, or than the other". So a pair is reported only where both are among the most specific matches.
- **Is a rule with an empty subset a mistake?** It's accepted, and matches nothing, since a list such as "the regions in the trial" may well be empty.
- **Should an audit be able to give up?** It runs until it has the exact answer, which on a hard puzzle may be longer than anyone would wait. A limit on its work would add a third outcome, "undecided", that every caller had to handle.

## Rules that must always hold
1. I get the value of the most specific rules that match my context, and am told which they are. A rule is more specific only if it matches a strict subset of the other's contexts, however either is written.
2. I never get a value when the most specific matches disagree, or when nothing matches.
3. Shuffling my rules never changes an answer, a report or an error.
4. The audit reports a pair of rules exactly when they disagree in some context where both are among the most specific matches.
5. The context that comes with a reported pair shows that conflict when I look it up.
6. If the audit is clean, no lookup is ambiguous.
7. A misspelled dimension or value is refused, and never quietly matches or fails to match.
8. An audit at startup always ends, and no call panics, unless my own equality function is at fault.
9. A lookup names each rule once, and an audit each pair once, in order of name.
10. A lookup compares only the rules that match. Neither a lookup nor an audit lists every context.
11. An audit isn't held up by rules that don't overlap, or by combinations of rules that have no bearing on a conflict.

## Other rules that a user would notice
- Names are compared byte for byte, so "EU" and "eu" are different values.
- A value that's listed twice, in a dimension or in a subset, counts once.
- A rule is never compared with itself, so a lone match gives its value even if that isn't equal to itself, as NaN isn't.
- If the rules have several mistakes, the repeated name that comes first is reported, and if there's none, the mistake in the rule whose name comes first.
- A conflict's context lists the dimensions in the order that they were declared.
