#!/bin/sh
# Times lookups with and without dimensions that no rule mentions. A test can't, since its clock is
# simulated.
set -eu

folder=$(mktemp -d)
trap 'rm -rf "$folder"' EXIT

stet build bench/unmentioned.stet -o "$folder/unmentioned"
timeout 240 "$folder/unmentioned"
