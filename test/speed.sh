#!/bin/sh
# A plan's time should follow its periods times its recorders, whatever its shape. That product is
# at most about 125,000 here, which takes about a second. The limit is far above that, and counts
# only processor time, so that a slow or busy machine still passes.
set -eu
max_seconds=10

# Usage: generate RECORDERS DAYS HOURS LOAD CAPACITY [PRIORITIES]
# Each day has an observation for each recorder, and two windows of HOURS. The observations produce
# about LOAD percent of what the windows carry. After the last window, 500,000 more blocks arrive.
# PRIORITIES has a digit for each recorder.
generate() {
  awk -v recorders="$1" -v days="$2" -v hours="$3" -v percent="$4" -v capacity="$5" \
    -v priorities="${6-}" '
    function below(n) { seed = (seed * 16807) % 2147483647; return seed % n }
    function span(start, seconds, rate) {
      return sprintf("\"start\": %d, \"end\": %d, \"rate\": %d", start, start + seconds, rate)
    }
    BEGIN {
      seed = 1
      printf "{\"block_bits\": 8000, \"recorders\": ["
      for (r = 0; r < recorders; r++) {
        printf "%s{\"name\": \"r%d\", \"capacity\": %d", r ? "," : "", r, capacity + below(capacity)
        printf "%s}", priorities ? ", \"priority\": " substr(priorities, r + 1, 1) : ""
      }
      printf "], \"observations\": ["
      for (i = 0; i < days * recorders; i++) {
        start = int(i / recorders) * 86400 + below(80000)
        seconds = 600 + below(5400); rate = below(55000); bits += seconds * rate
        printf "{\"recorder\": \"r%d\", %s},", i % recorders, span(start, seconds, rate)
      }
      printf "{\"recorder\": \"r0\", %s}], \"windows\": [", span(days * 86400, 8000, 500000)
      mean_rate = bits / (days * 2 * hours * 3600) * 100 / percent
      for (i = 0; i < days * 2; i++) {
        rate = mean_rate * (50 + below(101)) / 100
        printf "%s{%s}", i ? "," : "", span(i * 43200, hours * 3600, rate)
      }
      print "]}"
    }'
}

# Usage: try CODE RECORDERS DAYS HOURS LOAD CAPACITY [PRIORITIES]
try() {
  expected=$1
  shift
  generate "$@" > plan.json
  code=0
  (ulimit -t "$max_seconds" && exec "$PROGRAM" plan.json) > report || code=$?
  if [ "$code" != "$expected" ]; then
    echo "generate $*: expected exit code $expected within $max_seconds s, but got $code"
    exit 1
  fi
}

try 1 12 365 8 105 200000

# These run from long and narrow to short and wide, and from brief contact to unbroken contact. The
# link is too fast, just enough or too slow. The large recorders can hold all that's recorded, and
# the small ones can't even hold the last observation.
for size in "1 10000" "4 2000" "12 365" "60 16"; do
  for hours in 1 12; do
    for load in 70 100 110; do
      try 0 $size $hours $load 500000000
      try 1 $size $hours $load 200000
    done
  done
done

# One window for 100,000 periods. Its first half is one command, with a highest fill of 25 blocks.
# That leaves room to gather the other 25,000 observations, of 10 blocks each, three at a time.
awk 'BEGIN {
  printf "{\"block_bits\": 8, \"windows\": [{\"start\": 0, \"end\": 1000000, \"rate\": 20}],"
  printf "\"recorders\": [{\"name\": \"r0\", \"capacity\": 100}], \"observations\": ["
  for (i = 0; i < 50000; i++) {
    printf "%s{\"recorder\": \"r0\", \"start\": %d, \"end\": %d, \"rate\": %d}",
      i ? "," : "", 20 * i, 20 * i + 10, i < 25000 ? 40 : 8
  }
  print "]}"
}' > plan.json
(ulimit -t "$max_seconds" && exec "$PROGRAM" --playback plan.json) > report
commands=$(sed '1,/^Playback commands$/d' report | grep -c r0)
[ "$commands" = 8335 ] || { echo "expected 8335 commands, but got $commands"; exit 1; }

# In each of a year's windows, a recorder that holds one block would need far too many commands.
# That has to be found out without trying them.
generate 12 365 8 10 500000000 | sed '
  s/"recorders": \[/&{"name": "tiny", "capacity": 1},/
  s/"observations": \[/&{"recorder": "tiny", "start": 0, "end": 31536000, "rate": 16000},/' > plan.json
(ulimit -t 3 && exec "$PROGRAM" --playback plan.json) > report || [ $? = 1 ]
warnings=$(grep -c '^Warning' report)
[ "$warnings" = 730 ] || { echo "expected 730 warnings, but got $warnings"; exit 1; }

# A year with all nine priorities takes up to about 3 s.
max_seconds=15
for hours in 1 12; do
  for load in 70 100 150; do
    try 0 12 365 $hours $load 500000000 123456789123
    try 1 12 365 $hours $load 200000 987654321987
  done
done
