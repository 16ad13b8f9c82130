# Reviews

## 2027-01-06, at c7efbd7 (after optional dimensions)

I found no wrong answer and no panic. I found two bugs, both of which are searches that take minutes where a moment would do.

### What I tried
- 6,000 random settings, in every context, against a model of my own written from the spec and the tickets. They had optional dimensions, precedences, empty and full subsets, empty and non-ASCII values, and dimensions of 15 to 128 values. Every lookup, explanation, audit, printed line and list of rules that never win agreed.
- An importer with record values that says `must not panic`, marks a dimension and audits in a test. It releases. A `cpu` limit stops a long audit, as README.md says.
- Lookups against the package as it was before the ticket (0012e6f). They take about as long, and up to a fifth longer with a precedence.
- 20,000 tenants with region and tier rules, with and without marks and precedences: at most 3 s.
- The ticket's case 7 with optional dimensions, groups of tenants, regions, and other rules beside it, which found bug 1.

The times below are from `stet build`, with four runs at once on four cores. "Before" is 0012e6f.

### Bug 1. A few hundred rules for single users stall an audit that they have no bearing on
**Input.** This is a small case 7, with some users added. Nothing is optional, and there's no precedence. The dimensions are f0 to f29 (on, off), tenant (t0 to t99) and user (u0 to u999). There are 502 rules:
- "a" gives 1 everywhere, and "b" gives 2 everywhere.
- For each i below 100, "t{i} on" and "t{i} off" give 3 for tenant t{i}, when f{i % 30} is on and off.
- For each i below 300, "user u{i}" gives 3 for user u{i}, when f{i % 30} is on.

**Right answer.** A clean audit, in a moment, and `never_winning` gives "a" and "b". The tenants' rules settle those two everywhere, and the users' rules agree with the tenants'. Without the users' rules the audit takes 3 ms. NOTES.md's rule 11 says that rules with no bearing on the answer don't hold up either call.

**What it did.** Neither `audit` nor `never_winning` had finished after 7 minutes, when I stopped them. With the precedence tenant, user, neither had after a minute. With 200 users' rules the audit takes 0.09 s, and with 250 or 400 it hadn't finished after 20 s, so a quick audit can stall as users are added. It was slow before the ticket too.

The ticket's own case 7 shows it as well. After its dimensions, declare tier (free, pro) and user (u0 to u4999), and for each i below 4,000 add "u{i}", which gives 3 for tier pro and user u{i}. The audit goes from 0.05 s to 54 s, and `never_winning` takes 101 s.

### Bug 2. Other rules with no bearing make an audit 6 to 35 times slower than before the ticket
The owner accepted that hard puzzles take twice as long. In both inputs nothing is optional, there's no precedence, "a" gives 1 and "b" gives 2 everywhere, and every other rule gives 3.

**Input A.** Take `pigeons(8)` from bench/main.stet. Declare tier (free, pro) and tenant (t0 to t2000) after its dimensions, and for each i below 2,000 add a rule for tier pro and tenant t{i}.

**Input B,** which is no puzzle. The dimensions are f0 to f29 (on, off), three regions and three tiers. Nine rules, one for each region and tier, settle "a" and "b" everywhere. Another 20,000 rules each give a random value to 18 random flags.

**Right answer.** A clean audit, in at most about twice the time that it took before. By rule 11, the added rules shouldn't multiply the time at all.

**What it did.** The audits were clean, but slow:

| Input | Before | Now |
|-|-:|-:|
| A, without the tenants' rules | 0.25 s | 0.5 s |
| A | 23 s | 135 s |
| B, with 10,000 rules for flags | 0.35 s | 11 s |
| B | 1 s | 37 s |

### For the owner to decide
- **Marking a dimension can take a value away from a request that gives it.** This is NOTES.md's open question. Take tier (free, pro), tenant (acme, bolt), "pro" with 600 for tier pro, and "all" with 100 for acme and bolt. (pro, bolt) gives 600. Once tenant is marked as optional it's ambiguous, with the precedence tenant too. The audit does report it. The ticket only asks for a change where a dimension is left out.
- **A conflict's line doesn't say that a dimension is left out.** With those dimensions and tenant optional, take "a" and "b" and a rule for each tenant. The audit prints `"a" gives 1 but "b" gives 2 when tier=free`, which reads as if it held for any tenant. It holds for none, so someone who tries it with a tenant sees no conflict. The conflict's `context` does reproduce it.
