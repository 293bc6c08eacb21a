#!/bin/sh
# A plan's time should follow its periods times its recorders, whatever its shape. That product is
# at most about 125,000 here, which takes about a second, or up to about 5 with all nine priorities.
# The limits are far above that, and count only processor time, so that a slow or busy machine still
# passes.
set -eu
. "$(dirname "$0")/plans.sh"

usual_seconds=10
seconds_with_priorities=15
seconds_to_give_up=3

# The arguments are those of draw_parts. After the last window, 500,000 more blocks arrive.
draw_mission() {
  draw_parts "$@"
  last_day_ends=$(($2 * 86400))
  echo "observation $last_day_ends $((last_day_ends + 8000)) 500000 r0"
}

# Usage: run_within SECONDS CODE DESCRIPTION [OPTION]
# Runs the program on plan.json, saves its output in "report", and expects this exit code.
run_within() {
  code=0
  (ulimit -t "$1" && exec "$PROGRAM" ${4-} plan.json) > report || code=$?
  [ "$code" = "$2" ] || { echo "$3: expected exit code $2 within $1 s, but got $code"; exit 1; }
}

# Usage: try_planner SECONDS CODE RECORDERS DAYS HOURS LOAD CAPACITY [PRIORITIES]
try_planner() {
  seconds=$1 expected_code=$2
  shift 2
  draw_mission "$@" | parts_to_json 8000 > plan.json
  run_within "$seconds" "$expected_code" "draw_mission $*"
}

# These run from long and narrow to short and wide, and from brief contact to unbroken contact. The
# link is too fast, just enough or too slow. The large recorders can hold all that's recorded, and
# the small ones can't even hold the last observation.
plan_every_shape() {
  try_planner $usual_seconds 1 12 365 8 105 200000
  for size in "1 10000" "4 2000" "12 365" "60 16"; do
    for hours in 1 12; do
      for load in 70 100 110; do
        try_planner $usual_seconds 0 $size $hours $load 500000000
        try_planner $usual_seconds 1 $size $hours $load 200000
      done
    done
  done
}

plan_with_nine_priorities() {
  for hours in 1 12; do
    for load in 70 100 150; do
      try_planner $seconds_with_priorities 0 12 365 $hours $load 500000000 123456789123
      try_planner $seconds_with_priorities 1 12 365 $hours $load 200000 987654321987
    done
  done
}

# One window for 100,000 periods. Its first half is one command, with a highest fill of 25 blocks.
# That leaves room to gather the other 25,000 observations, of 10 blocks each, three at a time.
play_back_a_long_window() {
  awk 'BEGIN {
    print "recorder r0 100"
    print "window 0 1000000 20"
    for (i = 0; i < 50000; i++) print "observation", 20 * i, 20 * i + 10, (i < 25000 ? 40 : 8), "r0"
  }' | parts_to_json 8 > plan.json

  run_within $usual_seconds 0 "a long window" --playback
  commands=$(sed '1,/^Playback commands$/d' report | grep -c r0)
  [ "$commands" = 8335 ] || { echo "expected 8335 commands, but got $commands"; exit 1; }
}

# In each of a year's windows, a recorder that holds one block would need far too many commands.
# That has to be found out without trying them.
play_back_a_tiny_recorder() {
  {
    echo "recorder tiny 1"
    echo "observation 0 31536000 16000 tiny"
    draw_mission 12 365 8 10 500000000
  } | parts_to_json 8000 > plan.json

  run_within $seconds_to_give_up 1 "a tiny recorder" --playback
  warnings=$(grep -c '^Warning' report)
  [ "$warnings" = 730 ] || { echo "expected 730 warnings, but got $warnings"; exit 1; }
}

plan_every_shape
plan_with_nine_priorities
play_back_a_long_window
play_back_a_tiny_recorder
