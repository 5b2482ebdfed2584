#!/bin/sh
# To a proof or a test, a parallel loop is a plain `for`. So this looks in the machine code, to see
# that each step of a sort and of a drawing order hands its passes to the runtime's threads.
set -e
mkdir -p tmp

# In the program $1, each of the other arguments has to start a parallel loop.
has_parallel_loops() {
  stet build "$1" --listing -o tmp/listed
  shift
  for function; do
    stet asm $function tmp/listed | grep -q 'calls .*loop_of_worker' || {
      echo "$function doesn't start a parallel loop" >&2
      exit 1
    }
  done
}

has_parallel_loops demo/main.stet sort_runs merge_shared
has_parallel_loops bench/frames/main.stet tally_sections examine_shares join_shares write_numbers
