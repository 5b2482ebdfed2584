#!/bin/sh
# To a proof or a test, a parallel loop is a plain `for`. So this looks in the machine code, to see
# that both phases of the sort hand their passes to the runtime's threads.
set -e
mkdir -p tmp
stet build demo/main.stet --listing -o tmp/listed

for function in sort_runs merge_shared; do
  stet asm $function tmp/listed | grep -q 'calls .*loop_of_worker' || {
    echo "$function doesn't start a parallel loop" >&2
    exit 1
  }
done
