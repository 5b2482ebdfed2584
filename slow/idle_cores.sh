#!/bin/sh
# Plants slips that leave cores idle, each in a copy of the project, and sees that the gate's
# scripts catch them. It takes a few minutes. Run it from the project's top after changing those.
set -e
project=$PWD
folder=$(mktemp -d)
trap 'rm -rf "$folder"' EXIT
cp -R proofs test test_support "$folder"
cd "$folder"

# Starts again from the project's code, and edits the file $1 by the sed script $2.
plant() {
  cp "$project"/*.stet .
  sed -i "$2" "$1"
}

# These two do the work in a plain loop when $1 holds, and return before the parallel one.
plant_serial_runs() {
  plant splatsort.stet "/^  parallel.each_index(/i\\
  if $1 {\\
    for k in 0..run_count {\\
      var work = Workspace(splats.chunk_up_to(k, run_size).size)\\
      edit input = splats.chunk_up_to(k, run_size)\\
      sort_run(edit input, edit scratch.chunk_up_to(k, run_size), into, edit work)\\
    }\\
    return\\
  }"
}

plant_serial_slices() {
  plant merging.stet "/^  parallel.parts(/i\\
  if $1 {\\
    for k in 0..threads {\\
      fill_slice(left, right, diagonals[k], edit out[diagonals[k]..diagonals[k + 1]], threads)\\
    }\\
    return\\
  }"
}

# The script $1 has to fail, and to say each of the other arguments.
is_caught_by() {
  if "$1" >report 2>&1; then
    echo "$1 missed a slip" >&2
    exit 1
  fi

  shift
  for words; do grep -F "$words" report || { cat report >&2; exit 1; }; done
}

plant_serial_runs "splats.size < 8_000_000"
is_caught_by test/sharing.sh "size: 5000000, threads: 4," "size: 16384, threads: 4,"
is_caught_by test/no_way_around.sh "sort_run("

# On 8 threads, this touches only the last merge of five million splats.
plant_serial_slices "out.size > 4_000_000"
is_caught_by test/sharing.sh "size: 100000000, threads: 4," "size: 5000000, threads: 8,"
is_caught_by test/no_way_around.sh "fill_slice("

# No job that's tried meets these two.
plant_serial_runs "splats.size == 7_654_321"
is_caught_by test/no_way_around.sh "sort_run("
plant_serial_slices "threads == 99"
is_caught_by test/no_way_around.sh "fill_slice("

# The parallel loop is still there, but one pass sorts every run.
plant splatsort.stet 's/each_index(run_count, k => {/each_index(1, _ => { for k in 0..run_count {/
  s/^  })$/  } })/'
is_caught_by test/sharing.sh "size: 5000000, threads: 4,"

# Each of a drawing order's own steps is left to one thread.
plant drawing.stet 's/useful_threads(scene.size, threads)/1/'
is_caught_by test/sharing.sh "the sparse pick" "tallying(4096)"
plant drawing.stet 's/useful_threads(scratch.size, threads)/1/'
is_caught_by test/sharing.sh "the worked frame" "examining(5000000)"
plant drawing.stet '/^  join_shares(/ s/useful_threads(count, threads)/1/'
is_caught_by test/sharing.sh "the worked frame" "joining(2500000)"
plant drawing.stet '/^  write_numbers(/ s/useful_threads(count, threads)/1/'
is_caught_by test/sharing.sh "the worked frame" "writing(2500000)"

# A pick is examined on the threads that the whole scene would get.
plant drawing.stet 's/useful_threads(scratch.size, /useful_threads(Size(splat_count(scene)), /'
is_caught_by test/sharing.sh "picks_every: some(400)"

# One odd number of threads writes the answer without the parallel loop.
plant drawing.stet '/^  parallel.parts(/i\
  if threads == 99 { return write_slice(splats, 0, edit numbers, 1) }'
is_caught_by test/no_way_around.sh "write_slice("
