#!/bin/sh
# The splats of tiles that aren't picked mustn't be read. So a pick of one tile in a hundred has to
# be about as much work as a scene of those tiles alone. `stet eval` counts the work, and gets the
# same number on any machine.
set -e

# Prints the work of making a scene of $2 tiles, and drawing it $1 times with the pick $3.
work() {
  report=$(stet eval splatsort.stet --cost "draws_frames($1, $2, 5000, $3)")
  echo "$report" | grep -qw "=> $(($1 * 5000))" || return 1
  echo "$report" | sed -n 's/.*cost: \([0-9]*\) units of work.*/\1/p'
}

# Prints the work of one frame, without that of making the scene and the memory.
frame_work() {
  with=$(work 1 "$@") && without=$(work 0 "$@") && echo $((with - without))
}

alone=$(frame_work 4 none)
picked=$(frame_work 400 "[399, 0, 250, 100]")
echo "a pick takes $picked units of work, and its tiles alone take $alone"
test "$alone" -ge 20000
test "$picked" -le $((alone + alone / 20))
