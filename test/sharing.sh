#!/bin/sh
# Checks that jobs hand their runs and slices to parallel loops (test_support/sharing/main.stet). No
# claim can name such a loop, and its passes can't report anything. So this builds a copy of the
# package with stand-ins for the loops, which record what they're handed.
#
# Two kinds of slip get past this, no_way_around.sh and parallel_loops.sh. One touches only jobs
# that aren't tried, and adds no call outside a loop, as when one pass does several runs. The other
# is in Stet's runtime, which decides what thread takes each pass.
set -e
folder=$(mktemp -d)
trap 'rm -rf "$folder"' EXIT
cp -R proofs test_support "$folder"

# Where a pass does its work, a report replaces the last claim, which it would break. The copy
# is no longer a public module, whose functions would have to list the port that takes the reports.
for file in *.stet; do
  sed -e '/^pub module$/d' \
    -e 's|^import parallel$|import ./test_support/sharing/watch|' \
    -e 's|parallel\.\([a-z_]*(\)|watch.\1|' \
    -e '/fn sort_run(/,/^}/ s|claim never allocates$|watch.report(:run(input.size))|' \
    -e '/fn fill_slice(/,/^}/ s|claim never allocates$|watch.report(:slice(slice.size))|' \
    -e '/fn tally_share(/,/^}/ s|claim never allocates$|watch.report(:tallying(share.size))|' \
    -e '/fn examine_share(/,/^}/ s|claim never allocates$|watch.report(:examining(share.size))|' \
    -e '/fn join_slice(/,/^}/ s|claim never allocates$|watch.report(:joining(slice.size))|' \
    -e '/fn write_slice(/,/^}/ s|claim never allocates$|watch.report(:writing(slice.size))|' \
    "$file" >"$folder/$file"
done

cd "$folder"
sed -i '1i import ./test_support/sharing/watch' runs.stet
stet build test_support/sharing/main.stet -o tmp/sharing
tmp/sharing
