// Sorts scenes that send the sort as deep as it can go, and exits with 1 if one comes out wrong.

import splatsort { Splat }

const run_size = 100_000
const levels = 18

// These two copy runs.stet's, which are private. runs.tests fails if those change.
const sample_size = 1024

fn sampled(i: Int, size: Int) -> Int {
  stride = size / sample_size
  i * stride + (i * i) % stride
}

// Makes a run whose sample only ever finds the lowest key that's left. Nearly all of its splats
// then land in one bucket, which has to be split again.
fn hidden_from_the_sample() -> List<u32> {
  var keys = List.filled_by(run_size, i => u32(levels + i % 2))
  var hidden = List.filled_by(run_size, i => i)
  for level in 0..levels {
    for i in 0..sample_size { keys[hidden[sampled(i, hidden.size)]] = u32(level) }
    hidden.retain(at => keys[at] >= levels)
  }

  keys
}

// Gives each thread a run of these keys.
fn is_sorted_right(run: [u32], threads: Int) -> Bool {
  var splats =
    List.filled_by(threads * run.size, i => Splat { key: run[i % run.size], number: u32(i) })
  expected = splats.sorted_by(splat => splat.key)
  splatsort.sort(edit splats, threads)
  splats == expected
}

fn main() -> u8 {
  if is_sorted_right(hidden_from_the_sample(), threads: 1) { 0 } else { 1 }
}
