#!/bin/sh
# Tries each exit code of the built program, with the real C module.
set -eu

# Usage: check CODE TEXT ARGUMENTS...
check() {
  expected_code=$1 expected_text=$2
  shift 2
  code=0
  "$PROGRAM" "$@" > output 2>&1 || code=$?
  if [ "$code" != "$expected_code" ] || ! grep -qF -- "$expected_text" output; then
    echo "$*: expected $expected_code and '$expected_text', but got $code: $(cat output)"
    exit 1
  fi
}

# The camera records 20 blocks while a window sends 10.
plan_with_capacity() {
  echo '{"block_bits": 8, "recorders": [{"name": "camera", "capacity": '"$1"'}],
    "observations": [{"recorder": "camera", "start": 0, "end": 10, "rate": 16}],
    "windows": [{"start": 0, "end": 10, "rate": 8}]}'
}

plan_with_capacity 10 > plan.json
check 0 'The new plan loses nothing.' plan.json
plan_with_capacity 9 | check 1 'Loss cannot be avoided in period 1, from 0 s to 10 s.' -
plan_with_capacity 0 | check 2 'recorders[0].capacity' -
echo '{"block_bits": 8, "recorders": [], "observations": [], "windows": []}' | check 0 'nothing' -
check 2 'no such file or folder' missing.json
check 0 usage --help

code=0
"$PROGRAM" plan.json > /dev/full 2> output || code=$?
[ "$code" = 3 ] || { echo "expected 3 for lost output, but got $code"; exit 1; }
