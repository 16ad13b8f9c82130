# Notes

## Open questions about the spec
None.

## Rules that must always hold
The *winners* in a context are the matching rules that no matching rule beats. With no precedence, or an empty one, they're the most specific matches. In all of these rules, the *contexts* include those that leave optional dimensions out.

1. **Matching.** A rule with a condition on a dimension never matches a context that leaves that dimension out, even if the condition lists every value. Only a dimension that I marked as optional can be left out. An empty text is a value like any other, and doesn't leave one out.
2. **Beating.** A more specific rule beats a broader one, and a rule is more specific only if it matches a strict subset of the other's contexts, however either is written. If neither of two rules is more specific, only the first dimension of the precedence in which they allow different values counts, and one beats the other if it allows a strict subset of the other's values there. So a precedence only chooses among the most specific matches, always leaves at least one, and never makes a lookup that had a value ambiguous or unmatched.
3. **Lookups.** I get the value of the winners in my context, and am told which they are. I never get a value when they disagree, or when nothing matches.
4. **Explanations.** An explanation has the lookup's answer or its error, and every matching rule that isn't a winner. Each comes with the first winner by name that beats it, and the true reason.
5. **Audits.** The audit reports a pair of rules exactly when they disagree in some context where both are winners, and gives a context that shows the conflict when I look it up. So if the audit is clean, no lookup is ambiguous.
6. **Rules that never win.** A rule is reported as never winning exactly when no lookup names it.
7. **Order.** Shuffling my rules never changes an answer, a report, an explanation or an error. A lookup, an explanation and the list of rules that never win name each rule once, and an audit each pair once, in order of name.
8. **Mistakes.** A misspelled dimension or value is refused, and never quietly matches or fails to match. A precedence is refused for its first entry that's undeclared or repeated, and a list of optional dimensions for its first that's undeclared. A program that doesn't use a precedence or optional dimensions needn't handle any error for them.
9. **Messages.** An error's message is one line with no control characters, whatever text it was given. The error itself holds the exact text.
10. **Ending.** An audit, or a search for rules that never win, always ends and never gives up. No call panics, unless my own equality function is at fault. A program that may not panic can use a precedence and optional dimensions, and look up and explain contexts.
11. **The cost of a lookup.** A lookup or an explanation compares only the rules that match. A dimension that no rule mentions doesn't multiply its time, and only has to be read from the context.
12. **The cost of a search.** No call lists every context. An audit and a search for rules that never win each come within ten seconds, however the rules are named and the dimensions are ordered, for these settings with no precedence:
    - a few thousand tenants' rules that settle two defaults, beside a few thousand rules for single users
    - a decision tree of a thousand rules over two defaults
    - two allow lists of 20,000 rules that agree, if the equality function is as quick as `==` on numbers

## Other rules that a user would notice
- Names are compared byte for byte, so "EU" and "eu" are different values, and the order of names is "10", "9", "B", "a", "é".
- A value that's listed twice, in a dimension or in a subset, counts once.
- A rule with an empty subset is accepted, and matches nothing.
- If the winners are equal but not identical, such as "EU" and "eu" under an equality that ignores case, a precedence that beats the first of them changes which value comes back.
- A rule is never compared with itself, so a lone match gives its value even if that isn't equal to itself, as NaN isn't.
- Giving a setting a precedence may change the example context of a pair that's still reported.
- A conflict's context may leave out optional dimensions, even if the two rules also conflict where those are given.
- In an error's message, Unicode's line and paragraph separators and its marks that change the direction of text count as control characters.
- A conflict's line and a loser's line aren't errors, and print my own names and values unescaped.
