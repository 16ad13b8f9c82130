#!/bin/sh
# Gives each audit, and each search for rules that never win, ten seconds in an optimized build.
set -eu

folder=$(mktemp -d)
trap 'rm -rf "$folder"' EXIT

stet build bench/stalls.stet -o "$folder/stalls"
timeout 240 "$folder/stalls"
