# Notes

## Open questions about the spec
None.

## Rules that must always hold
The *winners* in a context are the matching rules that no matching rule beats. With no precedence, or an empty one, they're the most specific matches. In all of these rules, the *contexts* include those that leave optional dimensions out.

1. I get the value of the winners in my context, and am told which they are. A rule is more specific only if it matches a strict subset of the other's contexts, however either is written.
2. I never get a value when the winners disagree, or when nothing matches.
3. Shuffling my rules never changes an answer, a report, an explanation or an error.
4. The audit reports a pair of rules exactly when they disagree in some context where both are winners.
5. The context that comes with a reported pair shows that conflict when I look it up.
6. If the audit is clean, no lookup is ambiguous.
7. A misspelled dimension or value is refused, and never quietly matches or fails to match. A precedence is refused for its first entry that's undeclared or repeated, and a list of optional dimensions for its first that's undeclared.
8. An audit, or a search for rules that never win, always ends and never gives up. No call panics, unless my own equality function is at fault.
9. A lookup, an explanation and the list of rules that never win name each rule once, and an audit each pair once, in order of name.
10. A lookup or an explanation compares only the rules that match. No call lists every context.
11. An audit and a search for rules that never win each come within ten seconds, however the rules are named and the dimensions are ordered, for these settings with no precedence: a few thousand tenants' rules that settle two defaults, beside a few thousand rules for single users; a decision tree of a thousand rules over two defaults; and two allow lists of 20,000 rules that agree, if the equality function is as quick as `==` on numbers. No search is quick on every setting, and README.md lists the kinds that are known to be slow.
12. A more specific rule beats a broader one. If neither of two rules is more specific, only the first dimension of the precedence in which they allow different values counts, and one beats the other if it allows a strict subset of the other's values there.
13. A precedence only chooses among the most specific matches, and always leaves at least one. So it never makes a lookup that had a value ambiguous or unmatched.
14. An explanation has the lookup's answer or its error, and every matching rule that isn't a winner. Each comes with the first winner by name that beats it, and the true reason.
15. A rule is reported as never winning exactly when no lookup names it.
16. A program that doesn't use a precedence or optional dimensions needn't handle any error for them. A program that may not panic can use both, and look up and explain contexts.
17. A rule with a condition on a dimension never matches a context that leaves that dimension out, even if the condition lists every value.
18. Only a dimension that I marked as optional can be left out. An empty text is a value like any other, and doesn't leave one out.
19. An error's message is one line with no control characters, whatever text it was given. The error itself holds the exact text.
20. A dimension that no rule mentions doesn't multiply the time of a lookup or an explanation. It only has to be read from the context.

## Other rules that a user would notice
- Names are compared byte for byte, so "EU" and "eu" are different values.
- A value that's listed twice, in a dimension or in a subset, counts once.
- A rule with an empty subset is accepted, and matches nothing.
- Two rules agree only if the equality function says so both ways round, and a lookup is ambiguous if any two of its winners disagree.
- If the winners are equal but not identical, such as "EU" and "eu" under an equality that ignores case, the value is that of the first name in byte order. So a precedence that beats that rule changes which of them comes back.
- A rule is never compared with itself, so a lone match gives its value even if that isn't equal to itself, as NaN isn't.
- If the rules have several mistakes, the repeated name that comes first is reported, and if there's none, the mistake in the rule whose name comes first.
- Giving a setting a precedence may change the example context of a pair that's still reported.
- A conflict's context lists its dimensions in the order that they were declared. It may leave out optional ones, even if the two rules also conflict where those are given.
- A rule that lists every value of an optional dimension is more specific than one that's the same but doesn't mention it. Being left out isn't a value, so under a precedence the two are level in that dimension.
- Where an error's message quotes text, it writes `\"`, `\\` and `\n`, and any other control character as in `\u{1b}`. Unicode's line and paragraph separators and its marks that change the direction of text count as control characters.
- A conflict's line and a loser's line aren't errors, and print my own names and values unescaped.
