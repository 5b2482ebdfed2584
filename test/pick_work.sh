#!/bin/sh
# The splats of tiles that aren't picked mustn't be read. So a pick of one tile in a hundred has to
# be about as much work as a scene of those tiles alone.
set -e
. test_support/cost.sh

# Prints the work of drawing the pick $2 from a scene of $1 tiles.
pick_work() {
  frame_work "Drawing { scene: spaced_scene($1, 5000, spacing: 4), threads: 4, pick: $2 }" 5000
}

alone=$(pick_work 4 none)
picked=$(pick_work 400 "[399, 0, 250, 100]")
echo "a pick takes $picked units of work, and its tiles alone take $alone"
test "$alone" -ge 20000
test "$picked" -le $((alone + alone / 20))
