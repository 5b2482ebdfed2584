# Functions for the scripts that count what a call of workloads.stet costs. `stet eval` runs one
# pass of a parallel loop at a time, so it counts all the threads together, and gets the same
# numbers on any machine.

# Prints the costs of the call $1, and fails unless it returns $2.
costs() {
  report=$(stet eval test_support/workloads.stet --cost "$1")
  echo "$report" | grep -qw "=> $2" || { echo "$report" >&2; return 1; }
  echo "$report"
}

# Prints the most bytes that the call $1 holds at once. It has to return $2.
peak_bytes() {
  report=$(costs "$1" "$2") || return 1
  echo "$report" | sed -n 's/.* and \([0-9]*\) bytes of heap.*/\1/p'
}

# Prints the work of the Drawing $1, without that of making its scene and its memory. It has to draw
# $2 splats.
frame_work() {
  report=$(costs "$1.run(is_dry_run: each(true, false))" "$2") || return 1
  set -- $(echo "$report" | sed -n 's/.*: \([0-9]*\) units of work.*/\1/p')
  echo $(($2 - $1))
}
