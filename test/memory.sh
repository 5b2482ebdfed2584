#!/bin/sh
# A sort needs one scratch buffer the size of its input, and little else. The claims only cover its
# parts, so this has `stet eval` count the whole. That runs one pass at a time, and gets the same
# number on any machine.
set -e
size=2000000
buffers=$((2 * 8 * size))

for threads in 1 3 20; do
  for is_scratch_kept in false true; do
    report=$(stet eval splatsort.stet --cost "sorts_a_frame($size, $threads, $is_scratch_kept)")
    echo "$report" | grep -q '=> true'
    peak=$(echo "$report" | sed -n 's/.* and \([0-9]*\) bytes of heap.*/\1/p')
    echo "$threads threads: $((peak - buffers)) bytes besides the two buffers"
    test "$peak" -ge $buffers
    test "$peak" -le $((buffers + 1000000))
  done
done
