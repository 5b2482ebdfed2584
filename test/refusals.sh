#!/bin/sh
# The proofs start from what a call requires. A call that doesn't meet it has to panic at once.
set -e

is_refused() {
  stet eval splatsort.stet "{ var splats = new_scratch(3), short = new_scratch(2); $1 }" \
    | grep -F "PANIC: Requires ($2"
}

is_refused "sort(edit splats, 0); _ = short" "sort: require threads >= 1"
is_refused "sort_with_scratch(edit short, edit splats, -1)" "sort_with_scratch: require threads >= 1"
is_refused "sort_with_scratch(edit splats, edit short, 1)" "sort_with_scratch: require scratch.size"
