#!/bin/sh
# Runs the largest settings that README.md mentions, in an optimized build. The benchmark checks how
# many conflicts each audit finds, and how many rules never win. It takes under half a minute, and
# the limit leaves room for a slow machine.
set -eu

folder=$(mktemp -d)
trap 'rm -rf "$folder"' EXIT

stet build bench/main.stet -o "$folder/bench"
timeout 240 "$folder/bench"
