#!/bin/sh
# Uses the package as a new user would: adds it to an empty program, and releases that.
set -eu
. test/shared/new_importer.sh

# Prints the nth block that README.md marks as being in this language, as in `block stet 2`.
block() {
  awk -v mark="\`\`\`$1" -v n="$2" \
    '/^```/ { inside = ($0 == mark && ++seen == n); next } inside' "$package/README.md"
}

# README.md's examples print what README.md shows.
for example in 1 2 3; do
  block stet $example > src/main.stet
  block text $example > expected
  release_and_compare
done
