#!/bin/sh
# Plans a year for 12 recorders, with close to the most blocks allowed, and checks the spec's rules
# against the printed report.
set -eu
. "$(dirname "$0")/plans.sh"

recorders=12
block_bits=96

# Usage: check RULES FILE...
# Runs awk's rules on the files, and fails if any `expect` does. In a report, `title` is the title
# of the current table, and `is_row` says whether the line begins with a number.
check() {
  rules=$1
  shift
  awk -v recorders=$recorders -v block_bits=$block_bits '
    function expect(holds, what) { if (!holds) { print what; failed = 1 } }
    /^[A-Z]/ { title = $0 }
    { is_row = /^ *[0-9]/ }
    '"$rules"'
    END { exit failed }' "$@"
}

# Works out the plan's volumes from its parts, carries out the printed amounts on them recorder by
# recorder, and compares the outcome with the rest of the report.
check_report() {
  awk '$1 != "recorder" { print $2; print $3 }' parts | sort -nu > cuts
  check '
    FILENAME == "cuts" { cut[FNR] = $1; period_at[$1] = FNR; periods = FNR - 1 }
    FILENAME == "parts" && $1 == "recorder" { capacity[substr($2, 2)] = $3 }
    FILENAME == "parts" && $1 == "observation" {
      before = 0
      for (p = period_at[$2]; cut[p] < $3; p++) {
        padding = cut[p + 1] == $3 ? block_bits - 1 : 0
        finished = int(((cut[p + 1] - $2) * $4 + padding) / block_bits)
        recorded[p, substr($5, 2)] += finished - before
        before = finished
      }
      produced += finished
    }
    FILENAME == "parts" && $1 == "window" {
      for (p = period_at[$2]; cut[p] < $3; p++) {
        downlink[p] = int((cut[p + 1] - cut[p]) * $4 / block_bits)
      }
    }
    FILENAME != "report" { next }

    /^Loss cannot be avoided in period/ { named = $7 + 0 }
    /^To save more important data/ {
      expect($13 + 0 < named, "not sooner: " $0)
      named = $13 + 0
    }
    title == "Blocks to transmit" && is_row {
      expect($2 == cut[$1] && $3 == cut[$1 + 1] && $4 == downlink[$1], "not a period: " $0)
      for (r = 0; 5 + r <= NF; r++) { amount[$1, r] = $(5 + r); transmitted += $(5 + r) }
    }
    title ~ /^Replay/ && /%$/ {
      expect($2 == $3 + $4 + $5, "not counted exactly once: " $0)
      if (title == "Replay of the new plan") new_account[$1] = $3 " " $4 " " $5
    }
    /^\(all\)/ {
      expect($2 == produced, "not what the plan produces: " $0)
      replays++; total_sent[replays] = $3; total_lost[replays] = $5
    }
    title == "Blocks that the new plan loses" && is_row {
      expect($2 == cut[$1] && $3 == cut[$1 + 1], "not a period: " $0)
      for (r = 0; r < recorders; r++) listed_loss[$1, r] = $(4 + r)
    }

    END {
      for (p = 1; p <= periods; p++) {
        spare = downlink[p]
        for (r = 0; r < recorders; r++) {
          spare -= amount[p, r]; sent[r] += amount[p, r]; held[r] += recorded[p, r] - amount[p, r]
          expect(held[r] >= 0, "r" r " sends more than it has in period " p)
          overflow = held[r] > capacity[r] ? held[r] - capacity[r] : 0
          expect(listed_loss[p, r] == overflow, "r" r " really loses " overflow " in period " p)
          if (!overflow) continue
          lost[r] += overflow; held[r] = capacity[r]
          if (!first_loss) first_loss = p
        }
        expect(spare >= 0, "period " p " sends more than it can carry")
      }
      for (r = 0; r < recorders; r++) {
        account = sprintf("%.0f %.0f %.0f", sent[r], held[r], lost[r])
        expect(account == new_account["r" r], "r" r " really sends, stores and loses " account)
      }
      expect(first_loss + 0 == named + 0, "the first loss is really in period " first_loss)
      expect(replays == 2, "a replay is missing")
      expect(total_sent[1] == transmitted, "the amounts differ from the replay")
      expect(total_lost[1] <= total_lost[2], "the new plan loses more")
    }' cuts parts report
}

# With --playback, the same report is followed by commands that send each window's amounts inside it.
# No window needs a warning.
check_commands() {
  sed '/^Playback commands$/,$d' with_commands | sed '$d' | cmp - report
  check '
    FILENAME == "parts" && $1 == "window" { n++; opens[n] = $2; closes[n] = $3; rate[n] = $4 }
    { expect(!/^Warning/, "no safe commands: " $0) }
    title == "Blocks to transmit" && is_row {
      while (closes[w] < $3) w++
      for (r = 0; r < recorders; r++) unsent[w " r" r] += $(5 + r)
    }
    title == "Playback commands" && is_row {
      expect(opens[$1] <= $2 && $3 <= closes[$1], "outside its window: " $0)
      expect(free_from <= $2, "overlaps the command before: " $0)
      error = $3 - $2 - $5 * block_bits / rate[$1]
      expect(error ^ 2 < 0.001 ^ 2, "not at the rate of its window: " $0)
      unsent[$1 " " $4] -= $5
      free_from = $3
    }
    END {
      for (key in unsent) expect(unsent[key] == 0, "the wrong amount in window " key)
    }' parts with_commands
}

# Usage: try CAPACITY CODE [PRIORITIES]
try() {
  draw_parts $recorders 365 1 any "$1" "${3-}" > parts
  parts_to_json $block_bits < parts > plan.json
  code=0
  "$PROGRAM" plan.json > report || code=$?
  [ "$code" = "$2" ] || { echo "capacity $1: expected exit code $2, but got $code"; exit 1; }
  check_report

  code=0
  "$PROGRAM" --playback plan.json > with_commands || code=$?
  [ "$code" = "$2" ] || { echo "capacity $1: --playback changed the exit code to $code"; exit 1; }
  check_commands
}

try 50000000 0
try 5000000 1
try 50000000 0 314159265878
try 5000000 1 314159265878
grep -q '^To save more important data' report
