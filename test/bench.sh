#!/bin/sh
# Runs each program in bench/ in an optimized build. They check their own answers and times, which a
# test can't do, since its clock is simulated. Together they take about half a minute, and the limit
# leaves room for a slow machine.
set -eu

folder=$(mktemp -d)
trap 'rm -rf "$folder"' EXIT

for source in bench/*.stet; do
  program="$folder/$(basename "$source" .stet)"
  stet build "$source" -o "$program"
  timeout 240 "$program"
done
