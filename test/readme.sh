#!/bin/sh
# Uses the package as a new user would: adds it to an empty program, and releases that.
set -eu

package=$PWD
program=$(mktemp -d)
trap 'rm -rf "$program"' EXIT
cd "$program"

# Prints the nth block that README.md marks as being in this language, as in `block stet 2`.
block() {
  awk -v mark="\`\`\`$1" -v n="$2" \
    '/^```/ { inside = ($0 == mark && ++seen == n); next } inside' "$package/README.md"
}

# A plain build would skip the proofs that a user's release asks of the package.
release_and_compare() {
  test -s expected
  stet release
  out/main > printed
  diff expected printed
}

stet new . tool empty
stet add "$package" local/specificity

# README.md's examples print what README.md shows.
for example in 1 2 3; do
  block stet $example > src/main.stet
  block text $example > expected
  release_and_compare
done
