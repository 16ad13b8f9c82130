#!/bin/sh
# Follows README.md as a new user would: adds the package to an empty program, and releases the
# example. It has to print what README.md shows.
set -eu

package=$PWD
program=$(mktemp -d)
trap 'rm -rf "$program"' EXIT
cd "$program"

# Prints the code that README.md marks as being in this language.
block() { awk -v mark="\`\`\`$1" '/^```/ { inside = ($0 == mark); next } inside' "$package/README.md"; }

stet new . tool empty
stet add "$package" local/specificity
block stet > src/main.stet
block text > shown
test -s shown

# A plain build would skip the proofs that a user's release asks of the package.
stet release
out/main > printed
diff shown printed
