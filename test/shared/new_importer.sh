# A script sources this to move into an empty program that has added the package, as a user's would.

package=$PWD
program=$(mktemp -d)
trap 'rm -rf "$program"' EXIT
cd "$program"

stet new . tool empty
stet add "$package" local/specificity

# Releases src/main.stet, and compares what it prints with the file `expected`. A plain build would
# skip the proofs that a user's release asks of the package.
release_and_compare() {
  test -s expected
  stet release
  out/main > printed
  diff expected printed
}
