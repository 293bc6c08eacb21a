# Makes large observation plans for speed.sh and year.sh, which read this file in.
#
# A plan is first a list of its parts, which is easy to add to and to check a report against:
#   recorder NAME CAPACITY [PRIORITY]
#   observation START END RATE RECORDER
#   window START END RATE

# Usage: draw_parts RECORDERS DAYS HOURS LOAD CAPACITY [PRIORITIES]
# The recorders are r0, r1 and so on, and each holds from CAPACITY to twice that. PRIORITIES has a
# digit for each. Every day has an observation for each recorder, and two windows of HOURS.
# The observations produce about LOAD percent of what the windows carry. With a LOAD of "any", the
# windows have rates from 70,000 to 210,000, whatever is produced.
draw_parts() {
  awk -v recorders="$1" -v days="$2" -v hours="$3" -v percent="$4" -v capacity="$5" \
    -v priorities="${6-}" '
    function below(n) { seed = (seed * 16807) % 2147483647; return seed % n }
    function window_rate() {
      if (percent == "any") return 70000 + below(140000)
      mean_rate = bits / (days * 2 * hours * 3600) * 100 / percent
      return mean_rate * (50 + below(101)) / 100
    }
    BEGIN {
      seed = 1
      for (r = 0; r < recorders; r++) {
        printf "recorder r%d %d %s\n", r, capacity + below(capacity), substr(priorities, r + 1, 1)
      }
      for (i = 0; i < days * recorders; i++) {
        start = int(i / recorders) * 86400 + below(80000)
        seconds = 600 + below(5400); rate = below(55000); bits += seconds * rate
        printf "observation %d %d %d r%d\n", start, start + seconds, rate, i % recorders
      }
      for (i = 0; i < days * 2; i++) {
        printf "window %d %d %d\n", i * 43200, i * 43200 + hours * 3600, window_rate()
      }
    }'
}

# Usage: parts_to_json BLOCK_BITS < PARTS
parts_to_json() {
  awk -v block_bits="$1" '
    function add(fields) { items[$1, ++count[$1]] = fields }
    function span() { return sprintf("\"start\": %s, \"end\": %s, \"rate\": %s", $2, $3, $4) }
    function print_list(kind) {
      printf ", \"%ss\": [", kind
      for (i = 1; i <= count[kind]; i++) printf "%s{%s}", (i > 1 ? "," : ""), items[kind, i]
      printf "]"
    }
    $1 == "recorder" {
      add(sprintf("\"name\": \"%s\", \"capacity\": %s", $2, $3) ($4 ? ", \"priority\": " $4 : ""))
    }
    $1 == "observation" { add(sprintf("\"recorder\": \"%s\", %s", $5, span())) }
    $1 == "window" { add(span()) }
    END {
      printf "{\"block_bits\": %s", block_bits
      print_list("recorder"); print_list("observation"); print_list("window")
      print "}"
    }'
}
