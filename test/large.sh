#!/bin/sh
# Runs a large fleet for a quarter of a year, with late reports, loss and many crashes.
set -e

# Takes a scenario and any more options, and leaves the report in the file out. An overdrawn
# allowance would show there as a negative size.
run_within_allowances() {
  "$PROGRAM" "$@" --report-delay 6h --loss 20 --crashes 100 > out
  if grep -E ' -[0-9.]+ [kMGTP]?B' out; then exit 1; fi
}

awk 'BEGIN {
  printf "{\"start\": \"2027-01-01\", \"days\": 90, \"mirrors\": ["
  for (m = 0; m < 20; m++)
    printf "%s{\"name\": \"m%d\", \"allowance\": \"%dTB\", \"reset_day\": %d}",
      m ? "," : "", m, 1 + m % 7, 1 + m * 3 % 31
  printf "], \"files\": ["
  for (f = 0; f < 200; f++) {
    printf "%s{\"name\": \"f%d\", \"size\": \"%dMB\", \"mirror\": \"m%d\", \"per_day\": %d",
      f ? "," : "", f, 20 + f * 37 % 900, f % 20, f * 13 % 50
    if (f % 25 == 24)
      printf ", \"release\": {\"at\": \"2027-02-%02dT12:00:00Z\", \"downloads\": 8000, \"half_life\": \"6h\"}",
        1 + f % 28
    printf "}"
  }
  print "]}"
}' > large.json

# Handovers should save most of the downloads that would be turned away without them.
run_within_allowances large.json
grep '^Downloads turned away: ' out | tr -d ',.' |
  awk '{ print; saved_most = $4 * 2 < $NF } END { exit !saved_most }'

# With three mirrors for each file, none is overdrawn, and every file ends up on three or more.
run_within_allowances large.json --mirrors-per-file 3
[ "$(grep -cE '^  f[0-9]+ .* m[0-9]+(, m[0-9]+){2,}$' out)" = 200 ]

# Every donor changes its allowance every few hours, often to less than it has used. Each change
# has its row, and none leaves a month overdrawn.
awk '{
  printf "{\"allowance_changes\": ["
  for (c = 0; c < 13440; c++)
    printf "%s{\"mirror\": \"m%d\", \"at\": \"2027-%02d-%02dT%02d:00:00Z\", \"allowance\": \"%dGB\"}",
      c ? "," : "", c % 20, 1 + int(c / 20) % 3, 1 + int(c / 60) % 28, 3 * int(c / 1680), c * 37 % 11 * 500
  print "], " substr($0, 2)
}' large.json > changing.json

run_within_allowances changing.json
[ "$(grep -c 'allowance changes to' out)" = 13440 ]
