# Reviews

## 2027-01-06, at c7efbd7 (after optional dimensions)

I found no wrong answer and no panic. I found two bugs, both of which are searches that take minutes where a moment would do.

### What I tried
- 6,000 random settings, in every context, against a model of my own written from the spec and the tickets. They had optional dimensions, precedences, empty and full subsets, empty and non-ASCII values, and dimensions of 15 to 128 values. Every lookup, explanation, audit, printed line and list of rules that never win agreed.
- An importer with record values that says `must not panic`, marks a dimension and audits in a test. It releases. A `cpu` limit stops a long audit, as README.md says.
- Lookups against the package as it was before the ticket (0012e6f). They take about as long, and up to a fifth longer with a precedence.
- 20,000 tenants with region and tier rules, with and without marks and precedences: at most 3 s.
- The ticket's case 7 with optional dimensions, groups of tenants, regions, and other rules beside it, which found bug 1.

The times below are from `stet build`, with four runs at once on four cores. "Before" is 0012e6f.

### Bug 1. A few hundred rules for single users stall an audit that they have no bearing on
**Input.** This is a small case 7, with some users added. Nothing is optional, and there's no precedence. The dimensions are f0 to f29 (on, off), tenant (t0 to t99) and user (u0 to u999). There are 502 rules:
- "a" gives 1 everywhere, and "b" gives 2 everywhere.
- For each i below 100, "t{i} on" and "t{i} off" give 3 for tenant t{i}, when f{i % 30} is on and off.
- For each i below 300, "user u{i}" gives 3 for user u{i}, when f{i % 30} is on.

**Right answer.** A clean audit, in a moment, and `never_winning` gives "a" and "b". The tenants' rules settle those two everywhere, and the users' rules agree with the tenants'. Without the users' rules the audit takes 3 ms. NOTES.md's rule 11 says that rules with no bearing on the answer don't hold up either call.

**What it did.** Neither `audit` nor `never_winning` had finished after 7 minutes, when I stopped them. With the precedence tenant, user, neither had after a minute. With 200 users' rules the audit takes 0.09 s, and with 250 or 400 it hadn't finished after 20 s, so a quick audit can stall as users are added. It was slow before the ticket too.

The ticket's own case 7 shows it as well. After its dimensions, declare tier (free, pro) and user (u0 to u4999), and for each i below 4,000 add "u{i}", which gives 3 for tier pro and user u{i}. The audit goes from 0.05 s to 54 s, and `never_winning` takes 101 s.

### Bug 2. Other rules with no bearing make an audit 6 to 35 times slower than before the ticket
The owner accepted that hard puzzles take twice as long. In both inputs nothing is optional, there's no precedence, "a" gives 1 and "b" gives 2 everywhere, and every other rule gives 3.

**Input A.** Take `pigeons(8)` from bench/main.stet. Declare tier (free, pro) and tenant (t0 to t2000) after its dimensions, and for each i below 2,000 add a rule for tier pro and tenant t{i}.

**Input B,** which is no puzzle. The dimensions are f0 to f29 (on, off), three regions and three tiers. Nine rules, one for each region and tier, settle "a" and "b" everywhere. Another 20,000 rules each give a random value to 18 random flags.

**Right answer.** A clean audit, in at most about twice the time that it took before. By rule 11, the added rules shouldn't multiply the time at all.

**What it did.** The audits were clean, but slow:

| Input | Before | Now |
|-|-:|-:|
| A, without the tenants' rules | 0.25 s | 0.5 s |
| A | 23 s | 135 s |
| B, with 10,000 rules for flags | 0.35 s | 11 s |
| B | 1 s | 37 s |

### For the owner to decide
- **Marking a dimension can take a value away from a request that gives it.** This is NOTES.md's open question. Take tier (free, pro), tenant (acme, bolt), "pro" with 600 for tier pro, and "all" with 100 for acme and bolt. (pro, bolt) gives 600. Once tenant is marked as optional it's ambiguous, with the precedence tenant too. The audit does report it. The ticket only asks for a change where a dimension is left out.
- **A conflict's line doesn't say that a dimension is left out.** With those dimensions and tenant optional, take "a" and "b" and a rule for each tenant. The audit prints `"a" gives 1 but "b" gives 2 when tier=free`, which reads as if it held for any tenant. It holds for none, so someone who tries it with a tenant sees no conflict. The conflict's `context` does reproduce it.

## 2027-01-06, at e285ac5 (the same code, where the first review didn't look)

I found no wrong answer and no panic. I found two more bugs, both of speed, and numbered them after those above.

### What I tried
- Other types of value: `Bool`, optionals, lists, maps, tuples, durations, an empty record, a recursive variant, `Frozen`, a stored function, NaN and -0, and an equality that only holds one way round. The answers were right, and the importer releases. With five of those types it also releases under `must not panic`.
- A setting as a `const`, one that 1,000 tasks share, a precedence that's given and then taken away, and names that are empty or hold a NUL, a comma or an `=`. The answers were right.
- Decision trees and tables, whose answers are known from how they're built, with the dimensions reordered and the rules renamed. That found bug 3.
- Many ties: 3,000 identical rules, and two long lists of rules that cross, which found bug 4.
- Case 7 with overlapping ranges in place of tenants, with several dimensions in their place, with flags of up to 50 values, and with a small tree for each tenant. Each took at most 0.3 s.
- A large dimension that no rule mentions, the memory of a long report, and odd text in messages. Those are listed for the owner below.

The times are from `stet build`, with up to four runs at once on four cores.

### Bug 3. A thousand rules that don't overlap one another take minutes to audit
**Input.** The rules are the leaves of a decision tree over ranges. Nothing is optional, and there's no precedence. The dimensions are d0 to d29, in that order, and each has the values v0 to v29.
- Begin with cell 1, which has no conditions.
- For each n from 1 to 1023, see whether cell n exists and allows k ≥ 2 values of d{n % 30}. If so, replace it by cell 2n, which allows the first 1 + n % (k - 1) of them, and cell 2n + 1, which allows the rest. Both keep its other conditions.
- Each of the 982 cells that are left is a rule "r{n}" that gives 3. "a" gives 1 everywhere, and "b" gives 2 everywhere.

I checked separately that no two cells overlap, and that they cover every context.

**Right answer.** A clean audit, and "a" and "b" from `never_winning`, each within seconds. SPEC.md lets an audit be exponential, but NOTES.md's rule 11 says that rules that don't overlap hold up neither call, and the precedence ticket (c5acb23) asks that both be "quick on thousands of rules of which few overlap". README.md does name a covered default as costly, but puts it at 0.03 s for 4,000 rules. Unlike in bugs 1 and 2, every rule here bears on the answer.

**What it did.** The answers that came were right.

| Input | `audit` | `never_winning` |
|-|-:|-:|
| As above | 385 s | stopped after 420 s |
| With the names padded, as "r{n.zero_pad(4)}" | 44 s | stopped after 60 s |
| With the dimensions declared from d29 down | 1.6 s | 3 s |
| Without "a" and "b" | 0.02 s | 0.02 s |

It isn't only this tree. Under a single default, `never_winning` took 70 s for a random tree of 5,000 leaves over just 5 dimensions of 200 values, and 51 s for one of 20,000 leaves over 30 flags. The input above was slow before the last ticket too, where I stopped both calls after 40 s.

### Bug 4. An audit takes minutes on two allow lists in which every rule agrees
**Input.** Nothing is optional, and there's no precedence. The dimensions are tenant (t0 to t19999) and user (u0 to u19999). For each i, "t{i}" gives 1 for tenant t{i}, and "u{i}" gives 1 for user u{i}. There are no other rules.

**Right answer.** A clean audit, within seconds. No two rules disagree, so no combination of them has any bearing on the answer (NOTES.md's rule 11). README.md warns only of rules that "all overlap and disagree". The tenants' rules alone take 0.1 s.

**What it did.** The audit was clean after 254 s, and `never_winning` gave its empty list after 91 s. With 5,000 tenants, 20,000 users and a default of 0, they took 32 s and 11 s.

### For the owner to decide
- **A dimension that no rule mentions can make a lookup 200 times slower.** README.md says to make every setting from the same `Dimensions`. Take level and difficulty (0 to 49), and a rule "{x} {y}" with a value of its own for each "level at least x and difficulty at least y". A lookup takes 1 ms. Declare 20,000 tenants before those two, and it takes 190 ms, or after them, 3 ms. README.md's 1,000 nested ranges go from 1 ms to 75 ms in the same way. It doesn't say that the order matters.
- **A long report takes gigabytes.** README.md's setting with a rule for each of 500 flags, each with a value of its own, has 124,750 conflicts. Its audit takes 10 s and 5.9 GB, and with 200 flags, 445 MB. README.md gives only that setting's lookup time, and suggests auditing at startup, where a service could run out of memory.
- **An error repeats a context's text unescaped.** If a request's value has a quote, a line break or a terminal escape, `"{e}"` has it too, so printing it as README.md's third example does lets the sender forge a line. `Log.line` escapes it.
