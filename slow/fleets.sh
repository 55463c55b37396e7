#!/bin/sh
# Runs 40 mirrors and 2,000 files for 90 days, and allows each run a minute. The gate doesn't run
# this, as it needs an optimized build: stet build && PROGRAM=tmp/main slow/fleets.sh
set -eu

work=$(mktemp -d)
trap 'rm -r "$work"' EXIT

# Takes each mirror's allowance, each file's downloads a day, the report's totals, and any options.
expect_in_a_minute() {
  awk -v mirrors=40 -v files=2000 -v days=90 -v allowance="$1" -v per_day="$2" \
    -f "$(dirname "$0")/../test/fleet.awk" > "$work/fleet.json"
  totals=$3
  shift 3
  timeout 60 "$PROGRAM" "$work/fleet.json" "$@" > "$work/out" ||
    { echo "a run failed, or took over a minute"; exit 1; }
  grep -F "Downloads turned away: $totals" "$work/out"
}

expect_in_a_minute 5TB 5 '222,901 of 900,191. Without handovers it would be 229,823.'

none='0 of 179,993. Without handovers it would be 0.'
expect_in_a_minute 20TB 1 "$none" --mirrors-per-file 40
expect_in_a_minute 20TB 1 "$none" --mirrors-per-file 40 --report-delay 1d
