#!/bin/sh
# A sort needs one scratch buffer the size of its input, and little else. The claims only cover its
# parts, so this has `stet eval` count the whole. That runs one pass at a time, and gets the same
# number on any machine.
set -e
size=2000000
buffers=$((2 * 8 * size))

for threads in 1 3 20; do
  for is_scratch_kept in false true; do
    report=$(stet eval splatsort.stet --cost "sorts_a_frame($size, $threads, $is_scratch_kept)")
    echo "$report" | grep -q '=> true'
    peak=$(echo "$report" | sed -n 's/.* and \([0-9]*\) bytes of heap.*/\1/p')
    echo "$threads threads: $((peak - buffers)) bytes besides the two buffers"
    test "$peak" -ge $buffers
    test "$peak" -le $((buffers + 1000000))
  done
done

# A drawing order needs two such buffers besides the scene and the answer. The arguments are the
# number of tiles, the spacing of the visible splats, the threads, and whether the memory is kept.
size=1000000
draws_within_limit() {
  report=$(stet eval splatsort.stet --cost "draws_a_frame($1, $((size / $1)), $2, $3, $4)")
  echo "$report" | grep -qw "=> $((size / $2))"
  peak=$(echo "$report" | sed -n 's/.* and \([0-9]*\) bytes of heap.*/\1/p')
  if $4; then answer=$((4 * size)); else answer=$((4 * size / $2)); fi
  extra=$((peak - (48 * $1 + 16 * size) - answer - 16 * size))
  echo "$*: $extra bytes besides the scene, the answer and the two buffers"
  test $extra -le 1000000

  # The count has to include both buffers, but one may be freed before the answer is made.
  test $((extra + answer)) -ge 0
}

draws_within_limit 1 1 1 true
draws_within_limit 1 4 3 false
draws_within_limit 250000 4 20 true
draws_within_limit 1000000 1 1 true

# A pick is never copied, however long it is. Without kept memory, only its splats need the buffers.
# The arguments are how many of the tiles are picked, and whether the memory is kept.
tiles=250000
pick_size=500000
picks_within_limit() {
  pick="List.filled_by($pick_size, k => $tiles - 1 - k % $1)"
  report=$(stet eval splatsort.stet --cost "draws_a_frame($tiles, 4, 4, 20, $2, $pick)")
  echo "$report" | grep -qw "=> $1"
  peak=$(echo "$report" | sed -n 's/.* and \([0-9]*\) bytes of heap.*/\1/p')
  if $2; then needed=$((20 * size)); else needed=$((16 * 4 * $1 + 4 * $1)); fi
  extra=$((peak - (48 * tiles + 16 * size) - 8 * pick_size - needed))
  echo "$*: $extra bytes besides the scene, the pick, the answer and the two buffers"
  test $extra -le 1000000
  test $((extra + 4 * $1)) -ge 0
}

picks_within_limit 250000 true
picks_within_limit 10000 false
