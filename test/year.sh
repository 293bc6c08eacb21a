#!/bin/sh
# Plans a year for 12 recorders, with close to the most blocks allowed, and checks the spec's rules
# against the printed report.
set -eu

# Prints a plan for recorders of about this capacity, and saves its count of blocks in "produced".
generate() {
  awk -v capacity="$1" '
    function below(n) { seed = (seed * 16807) % 2147483647; return seed % n }
    BEGIN {
      seed = 1
      printf "{\"block_bits\": 96, \"recorders\": ["
      for (r = 0; r < 12; r++) {
        printf "%s{\"name\": \"r%d\", \"capacity\": %d}", r ? "," : "", r, capacity + below(capacity)
      }
      printf "], \"observations\": ["
      for (i = 0; i < 365 * 12; i++) {
        start = int(i / 12) * 86400 + below(80000); seconds = 600 + below(5400); rate = below(55000)
        produced += int((seconds * rate + 95) / 96)
        printf "%s{\"recorder\": \"r%d\", \"start\": %d, \"end\": %d, \"rate\": %d}",
          i ? "," : "", i % 12, start, start + seconds, rate
      }
      printf "], \"windows\": ["
      for (i = 0; i < 365 * 2; i++) {
        printf "%s{\"start\": %d, \"end\": %d, \"rate\": %d}",
          i ? "," : "", i * 43200, i * 43200 + 3600, 70000 + below(140000)
      }
      print "]}"
      printf "%.0f\n", produced > "produced"
    }'
}

check_report() {
  awk -v produced="$(cat produced)" '
    function expect(holds, what) { if (!holds) { print what ": " $0; failed = 1 } }
    /^ *[0-9]/ {
      in_period = 0
      for (i = 5; i <= NF; i++) in_period += $i
      expect(in_period <= $4, "beyond the window")
      transmitted += in_period
    }
    /%$/ { expect($2 == $3 + $4 + $5, "not counted exactly once") }
    /^\(all\)/ {
      expect($2 == produced, "not what the plan produces")
      plans++; sent[plans] = $3; lost[plans] = $5
    }
    END {
      expect(plans == 2, "a replay is missing")
      expect(sent[1] == transmitted, "the amounts differ from the replay")
      expect(lost[1] <= lost[2], "the new plan loses more")
      exit failed
    }' report
}

# Usage: try CAPACITY CODE
try() {
  generate "$1" > plan.json
  code=0
  "$PROGRAM" plan.json > report || code=$?
  [ "$code" = "$2" ] || { echo "capacity $1: expected exit code $2, but got $code"; exit 1; }
  check_report
}

try 50000000 0
try 5000000 1
