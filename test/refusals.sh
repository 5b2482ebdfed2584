#!/bin/sh
# The proofs start from what a call requires. A call that doesn't meet it has to panic at once.
set -e

# The statements $1 have to panic at the requirement that begins with $2.
panics_at() {
  scenes="import ./test_support/sample_scenes { eight_splats, plain_view, small_scene }"
  stet eval splatsort.stet "$scenes" "{ $1 }" | grep -F "PANIC: Requires ($2"
}

is_refused() { panics_at "var splats = new_scratch(3), short = new_scratch(2); $1" "$2"; }

is_refused "sort(edit splats, 0); _ = short" "sort: require threads >= 1"
is_refused "sort_with_scratch(edit short, edit splats, -1)" "sort_with_scratch: require threads >= 1"
is_refused "sort_with_scratch(edit splats, edit short, 1)" "sort_with_scratch: require scratch.size"

order_is_refused() { panics_at "$1(eight_splats(), plain_view(), $2)" "$3"; }

order_is_refused drawing_order 0 "drawing_order: require threads >= 1"
order_is_refused "var frame = Frame(8); frame.update" 0 "Frame.update: require threads >= 1"
order_is_refused "var frame = Frame(7); frame.update" 1 "Frame.update: require splat_count(scene)"

pick_is_refused() { panics_at "$1(small_scene(), plain_view(), $2, $3)" "$4"; }

for pick in "[0, 4]" "[-1]" "[Int.max_value()]"; do
  pick_is_refused drawing_order 1 "$pick" "drawing_order: require is_pick_of"
  pick_is_refused "var frame = Frame(8); frame.update" 1 "$pick" "Frame.update: require is_pick_of"
done

pick_is_refused drawing_order 0 "[3]" "drawing_order: require threads >= 1"
pick_is_refused "var frame = Frame(8); frame.update" 0 "[3]" "Frame.update: require threads >= 1"
pick_is_refused "var frame = Frame(7); frame.update" 1 "[3]" "Frame.update: require splat_count"

# A scene with too many splats to number takes 64 GB, so this tries a copy whose limit is lower.
folder=$(mktemp -d)
trap 'rm -rf "$folder"' EXIT
cp -R proofs test_support *.stet *.tests "$folder"
cd "$folder"
sed -i 's/max_splats = 1 << 32$/max_splats = 7/' scenes.stet
order_is_refused drawing_order 1 "drawing_order: require splat_count(scene)"
order_is_refused "var frame = Frame(8); frame.update" 1 "Frame.update: require splat_count(scene)"
pick_is_refused drawing_order 1 "[0]" "drawing_order: require splat_count(scene)"
