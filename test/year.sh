#!/bin/sh
# Plans a year for 12 recorders, with close to the most blocks allowed, and checks the spec's rules
# against the printed report.
set -eu

# Prints a plan for recorders of about this capacity, and saves its count of blocks in "produced".
# It also lists the recorders, observations and windows in "parts", and their times in "times".
# The second argument has a digit for each recorder's priority, or is empty.
generate() {
  awk -v capacity="$1" -v priorities="$2" '
    function below(n) { seed = (seed * 16807) % 2147483647; return seed % n }
    function list_span(kind, from, to, bits, owner) {
      print kind, from, to, bits, owner > "parts"
      print from "\n" to > "times"
    }
    BEGIN {
      seed = 1
      printf "{\"block_bits\": 96, \"recorders\": ["
      for (r = 0; r < 12; r++) {
        blocks = capacity + below(capacity)
        printf "%s{\"name\": \"r%d\", \"capacity\": %d", r ? "," : "", r, blocks
        printf "%s}", priorities ? ", \"priority\": " substr(priorities, r + 1, 1) : ""
        print "recorder", r, blocks > "parts"
      }
      printf "], \"observations\": ["
      for (i = 0; i < 365 * 12; i++) {
        start = int(i / 12) * 86400 + below(80000); seconds = 600 + below(5400); rate = below(55000)
        produced += int((seconds * rate + 95) / 96)
        printf "%s{\"recorder\": \"r%d\", \"start\": %d, \"end\": %d, \"rate\": %d}",
          i ? "," : "", i % 12, start, start + seconds, rate
        list_span("observation", start, start + seconds, rate, i % 12)
      }
      printf "], \"windows\": ["
      for (i = 0; i < 365 * 2; i++) {
        start = i * 43200; rate = 70000 + below(140000)
        printf "%s{\"start\": %d, \"end\": %d, \"rate\": %d}",
          i ? "," : "", start, start + 3600, rate
        list_span("window", start, start + 3600, rate)
      }
      print "]}"
      printf "%.0f\n", produced > "produced"
    }'
}

check_report() {
  awk -v produced="$(cat produced)" '
    function expect(holds, what) { if (!holds) { print what ": " $0; failed = 1 } }
    /^[A-Z]/ { title = $0 }
    title == "Blocks to transmit" && /^ *[0-9]/ {
      in_period = 0
      for (i = 5; i <= NF; i++) in_period += $i
      expect(in_period <= $4, "beyond the window")
      transmitted += in_period
    }
    title ~ /^Replay/ && /%$/ { expect($2 == $3 + $4 + $5, "not counted exactly once") }
    /^\(all\)/ {
      expect($2 == produced, "not what the plan produces")
      plans++; sent[plans] = $3; lost[plans] = $5
    }
    END {
      expect(plans == 2, "a replay is missing")
      expect(sent[1] == transmitted, "the amounts differ from the replay")
      expect(lost[1] <= lost[2], "the new plan loses more")
      exit failed
    }' report
}

# Carries out the printed amounts, recorder by recorder, on the plan as it was generated.
replay_report() {
  sort -nu times > cuts
  awk '
    function expect(holds, what) { if (!holds) { print what; failed = 1 } }
    FILENAME == "cuts" { cut[FNR] = $1; period_at[$1] = FNR; periods = FNR - 1 }
    FILENAME == "parts" && $1 == "recorder" { capacity[$2] = $3 }
    FILENAME == "parts" && $1 == "observation" {
      before = 0
      for (p = period_at[$2]; cut[p] < $3; p++) {
        finished = int(((cut[p + 1] - $2) * $4 + (cut[p + 1] == $3 ? 95 : 0)) / 96)
        recorded[p, $5] += finished - before
        before = finished
      }
    }
    FILENAME == "parts" && $1 == "window" {
      for (p = period_at[$2]; cut[p] < $3; p++) downlink[p] = int((cut[p + 1] - cut[p]) * $4 / 96)
    }
    FILENAME != "report" { next }
    /^Loss cannot be avoided in period/ { named = $7 + 0 }
    /^To save more important data/ {
      expect($13 + 0 < named, "not sooner: " $0)
      named = $13 + 0
    }
    /^[A-Z]/ { title = $0 }
    title == "Blocks that the new plan loses" && /^ *[0-9]/ {
      expect($2 == cut[$1] && $3 == cut[$1 + 1], "not a period: " $0)
      for (r = 0; r < 12; r++) listed_loss[$1, r] = $(4 + r)
    }
    title == "Blocks to transmit" && /^ *[0-9]/ {
      expect($2 == cut[$1] && $3 == cut[$1 + 1] && $4 == downlink[$1], "not a period: " $0)
      for (r = 0; r < 12; r++) amount[$1, r] = $(5 + r)
    }
    /%$/ && !($1 in new_account) { new_account[$1] = $3 " " $4 " " $5 }
    END {
      for (p = 1; p <= periods; p++) {
        spare = downlink[p]
        for (r = 0; r < 12; r++) {
          spare -= amount[p, r]; sent[r] += amount[p, r]; held[r] += recorded[p, r] - amount[p, r]
          expect(held[r] >= 0, "r" r " sends more than it has in period " p)
          overflow = held[r] > capacity[r] ? held[r] - capacity[r] : 0
          expect(listed_loss[p, r] == overflow, "r" r " really loses " overflow " in period " p)
          if (!overflow) continue
          lost[r] += overflow; held[r] = capacity[r]
          if (!first_loss) first_loss = p
        }
        expect(spare >= 0, "period " p " sends more than it can carry")
      }
      for (r = 0; r < 12; r++) {
        account = sprintf("%.0f %.0f %.0f", sent[r], held[r], lost[r])
        expect(account == new_account["r" r], "r" r " really sends, stores and loses " account)
      }
      expect(first_loss + 0 == named + 0, "the first loss is really in period " first_loss)
      exit failed
    }' cuts parts report
}

# With --playback, the same report is followed by commands that send each window's amounts inside it.
# No window needs a warning.
check_commands() {
  sed '/^Playback commands$/,$d' with_commands | sed '$d' | cmp - report
  awk '
    function expect(holds, what) { if (!holds) { print what ": " $0; failed = 1 } }
    FILENAME == "parts" && $1 == "window" { n++; opens[n] = $2; closes[n] = $3; rate[n] = $4 }
    /^[A-Z]/ { title = $0; expect(!/^Warning/, "no safe commands") }
    !/^ *[0-9]/ { next }
    title == "Blocks to transmit" {
      while (closes[w] < $3) w++
      for (r = 0; r < 12; r++) unsent[w " r" r] += $(5 + r)
    }
    title == "Playback commands" {
      expect(opens[$1] <= $2 && $3 <= closes[$1], "outside its window")
      expect(free_from <= $2, "overlaps the command before")
      expect(($3 - $2 - $5 * 96 / rate[$1]) ^ 2 < 0.001 ^ 2, "not at the rate of its window")
      unsent[$1 " " $4] -= $5
      free_from = $3
    }
    END {
      for (key in unsent) expect(unsent[key] == 0, "the wrong amount in window " key)
      exit failed
    }' parts with_commands
}

# Usage: try CAPACITY CODE [PRIORITIES]
try() {
  generate "$1" "${3-}" > plan.json
  code=0
  "$PROGRAM" plan.json > report || code=$?
  [ "$code" = "$2" ] || { echo "capacity $1: expected exit code $2, but got $code"; exit 1; }
  check_report
  replay_report

  code=0
  "$PROGRAM" --playback plan.json > with_commands || code=$?
  [ "$code" = "$2" ] || { echo "capacity $1: --playback changed the exit code to $code"; exit 1; }
  check_commands
}

try 50000000 0
try 5000000 1
try 50000000 0 314159265878
try 5000000 1 314159265878
grep -q '^To save more important data' report
