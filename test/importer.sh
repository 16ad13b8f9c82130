#!/bin/sh
# Uses the package as a new user would: adds it to an empty program, and releases that.
set -eu

package=$PWD
program=$(mktemp -d)
trap 'rm -rf "$program"' EXIT
cd "$program"

# Prints the code that README.md marks as being in this language.
block() { awk -v mark="\`\`\`$1" '/^```/ { inside = ($0 == mark); next } inside' "$package/README.md"; }

# A plain build would skip the proofs that a user's release asks of the package.
release_and_compare() {
  test -s expected
  stet release
  out/main > printed
  diff expected printed
}

stet new . tool empty
stet add "$package" local/specificity

# README.md's example prints what README.md shows.
block stet > src/main.stet
block text > expected
release_and_compare

sed 's|^import specificity|import local/specificity|' "$package/tests/other_types/main.stet" > src/main.stet
cat > expected <<'END'
found, 0 conflicts
not found, 1 conflict
not found, 1 conflict
found, 0 conflicts
END
release_and_compare

# The package's `must not panic` doesn't bind a caller's equality function, and this one can overflow.
cat > src/main.stet <<'END'
import local/specificity { Dimensions, Rule, Setting }

fn is_near(a: Int, b: Int) -> Bool { (a - b).abs() <= 1 }

fn main() {
  rules: List<Rule<Int>> = [Rule { name: "a", value: 60 }, Rule { name: "b", value: 61 }]
  Console.print("{Setting(Dimensions([]), rules, is_near).audit().size}")
}
END
echo 0 > expected
release_and_compare

# A program that says it can't panic or loop forever can still look its settings up. The lookup is
# given any setting and any context, so nothing here rests on what they are.
cat > src/main.stet <<'END'
must not panic
must terminate

import local/specificity { Context, Dimensions, Rule, Setting, equal }

fn print_lookup(limit: Setting<Int>, context: Context) {
  answer = limit.lookup(context) catch e { return Console.print("{e}") }
  if answer is :found(value, _) { Console.print("{value}") }
}

fn main() {
  rules: List<Rule<Int>> = [Rule { name: "pro", when: [("tier", ["pro"])], value: 600 }]
  limit = Setting(Dimensions([("tier", ["free", "pro"])]), rules, equal)
  print_lookup(limit, [("tier", "pro")])
  print_lookup(limit, [])
}
END
cat > expected <<'END'
600
the dimension "tier" needs a value
END
release_and_compare
