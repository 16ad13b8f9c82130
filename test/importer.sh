#!/bin/sh
# Uses the package as a new user would: adds it to an empty program, and releases that.
set -eu

package=$PWD
program=$(mktemp -d)
trap 'rm -rf "$program"' EXIT
cd "$program"

# Prints the code that README.md marks as being in this language.
block() { awk -v mark="\`\`\`$1" '/^```/ { inside = ($0 == mark); next } inside' "$package/README.md"; }

# A plain build would skip the proofs that a user's release asks of the package.
release_and_compare() {
  test -s expected
  stet release
  out/main > printed
  diff expected printed
}

stet new . tool empty
stet add "$package" local/specificity

# README.md's example prints what README.md shows.
block stet > src/main.stet
block text > expected
release_and_compare

sed 's|^import specificity|import local/specificity|' "$package/tests/other_types/main.stet" > src/main.stet
cat > expected <<'END'
found, 0 conflicts
not found, 1 conflict
not found, 1 conflict
found, 0 conflicts
END
release_and_compare

# The package's `must not panic` doesn't bind a caller's equality function, and this one can overflow.
cat > src/main.stet <<'END'
import local/specificity { Dimensions, Rule, Setting }

fn is_near(a: Int, b: Int) -> Bool { (a - b).abs() <= 1 }

fn main() {
  rules: List<Rule<Int>> = [Rule { name: "a", value: 60 }, Rule { name: "b", value: 61 }]
  Console.print("{Setting(Dimensions([]), rules, is_near).audit().size}")
}
END
echo 0 > expected
release_and_compare
