#!/bin/sh
# A fleet shouldn't take much longer for weighing moves that can't be made. Each run's CPU time is
# compared with that of a fleet of the same size, so that the machine's speed doesn't matter.
set -eu

# Takes each mirror's allowance, each file's downloads a day, and any options.
cpu_seconds() (
  awk -v mirrors=30 -v files=600 -v days=25 -v allowance="$1" -v per_day="$2" \
    -f "$(dirname "$0")/fleet.awk" > fleet.json
  shift 2
  "$PROGRAM" fleet.json "$@" > out || exit 1
  times > times
  awk 'NR == 2 { split($1, user, "[ms]"); print user[1] * 60 + user[2] }' times
)

# Takes the same. The run may be seven times as long as `ample`.
expect_quick() {
  taken=$(cpu_seconds "$@")
  echo "$*: $taken s, against $ample s"
  awk "BEGIN { exit !($taken <= 7 * $ample) }"
}

# Short by a third, by nearly all that's asked for, and with most reports lost or out of date.
ample=$(cpu_seconds 20TB 5)
expect_quick 1200GB 5
expect_quick 300GB 5
expect_quick 1200GB 5 --report-delay 7d --loss 30 --crashes 50

# Each mirror has 30 times as many files, but none can move, even if it's short, or none is busy.
ample=$(cpu_seconds 20TB 1)
expect_quick 20TB 1 --mirrors-per-file 30
expect_quick 300GB 1 --mirrors-per-file 30 --report-delay 1d --loss 30 --crashes 50
expect_quick 20TB 1 --mirrors-per-file 29
