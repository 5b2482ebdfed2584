// Sorts scenes that send the sort's two recursions as deep as they go, on the caller's thread and
// on others. It exits with 1 if one comes out wrong.

import random
import splatsort { Splat }

const run_size = 100_000
const levels = 16

// These two copy runs.stet's, which are private. runs.tests fails if those change.
const sample_size = 1024

fn sampled(i: Int, size: Int) -> Int {
  stride = size / sample_size
  i * stride + (i * i) % stride
}

// Makes a run of two neighboring keys, whose sample only ever finds a decoy at the low end of the
// keys that are left. Nearly all of its splats then land in one bucket, which is split again.
fn hidden_from_the_sample(near: u32) -> List<u32> {
  target = (near & ~u32(63)) + 62
  var keys = List.filled_by(run_size, i => target + u32(i % 2))
  var hidden = List.filled_by(run_size, i => i)
  for level in 0..levels {
    width = max(1 << (32 - 2 * level), 64)
    decoy = u32(Int(target) / width * width + level)
    for i in 0..sample_size { keys[hidden[sampled(i, hidden.size)]] = decoy }
    hidden.retain(at => keys[at] >= target)
  }

  keys
}

// Makes a run with a cluster for each width of key. The narrow ones lie inside the wide ones.
fn nested_clusters(near: u32, edit rng: random.Rng) -> List<u32> {
  List.filled_by(1 + rng.below(run_size), _ => near ^ u32(rng.below(1 << rng.below(33))))
}

// Gives each thread a run of these keys.
fn is_sorted_right(run: [u32], threads: Int) -> Bool {
  keys = run.repeat(threads)
  var splats = List.filled_by(keys.size, i => Splat { key: keys[i], number: u32(i) })
  expected = splats.sorted_by(splat => splat.key)
  splatsort.sort(edit splats, threads)
  splats == expected
}

fn main() -> u8 {
  var rng = random.new(1)
  for near in [u32(0), u32.max_value()][..] + List.filled_by(20, _ => u32.wrap(rng.next())) {
    hidden = hidden_from_the_sample(near)
    for run in [hidden.map(key => ~key), hidden, nested_clusters(near, edit rng)] {
      if not [1, 4].all(threads => is_sorted_right(run, threads)) {
        Log.line("a scene around the key {near} differs from the plain sort")
        return 1
      }
    }
  }

  0
}
