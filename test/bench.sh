#!/bin/sh
# Runs each program in bench/ in an optimized build. They check their own answers and times, which a
# test can't do, since its clock is simulated. Side by side they take about half a minute, and the
# limit leaves room for a slow machine.
set -eu

folder=$(mktemp -d)
trap 'rm -rf "$folder"' EXIT

started=
for source in bench/*.stet; do
  program="$folder/$(basename "$source" .stet)"
  (stet build "$source" -o "$program" && timeout 240 "$program") > "$program.log" 2>&1 &
  started="$started $!"
done

status=0
for job in $started; do wait "$job" || status=1; done
cat "$folder"/*.log
exit $status
