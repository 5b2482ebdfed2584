#!/bin/sh
# test/sharing.sh can't try every job. So this reads the source, to see that no size or number of
# threads has a path of its own to a run or a slice: each call has to be inside a parallel loop.
set -e

awk '
  { sub(/\/\/.*/, "") }

  # The formatter ends a block at the depth where it began. A lone run has nobody to share with.
  /^  parallel\.[a-z_]+\(.*\{$/ || /^  if run_count == 1 \{$/ { is_allowed = 1 }
  /^  \}/ { is_allowed = 0 }

  /[ .](sort_run|fill_slice)\(/ && !/fn (sort_run|fill_slice)\(/ {
    calls += 1
    if (!is_allowed) {
      print FILENAME ":" FNR ": this call is outside the parallel loop:" $0
      has_failed = 1
    }
  }

  END {
    if (calls < 2) print "the call of sort_run or of fill_slice is missing"
    exit has_failed || calls < 2
  }
' *.stet >&2
