#!/bin/sh
# test/sharing.sh can't try every job. So this reads the source, to see that no size or number of
# threads has a path of its own to a run, a share or a slice: each call has to be in a parallel loop.
set -e

awk -v names='sort_run|fill_slice|tally_share|examine_share|join_slice|write_slice' '
  { sub(/\/\/.*/, "") }

  # The formatter ends a block at the depth where it began. A lone run has nobody to share with.
  /^  parallel\.[a-z_]+\(.*\{$/ || /^  if run_count == 1 \{$/ { is_allowed = 1 }
  /^  \}/ { is_allowed = 0 }

  $0 !~ "fn (" names ")[(]" && match($0, "[ .](" names ")[(]") {
    is_called[substr($0, RSTART + 1, RLENGTH - 2)] = 1
    if (!is_allowed) {
      print FILENAME ":" FNR ": this call is outside the parallel loop:" $0
      has_failed = 1
    }
  }

  END {
    for (k = split(names, name, "|"); k > 0; k--) {
      if (!is_called[name[k]]) {
        print "the call of " name[k] " is missing"
        has_failed = 1
      }
    }

    exit has_failed
  }
' *.stet >&2
