// What the benchmarks and the demo use to time a call, and to compare its answers.

import splatsort { Frame, Splat, Tile, View }

pub fn timed_update(
  edit frame: Frame,
  scene: [Tile],
  view: View,
  threads: Int,
  pick: [Int]? = none,
) -> Duration {
  start = Clock.monotonic()

  // allow(slow-guard): the checks only go through the tiles and the pick.
  frame.update(scene, view, threads, pick)
  Clock.monotonic() - start
}

pub fn median_ms(times: [Duration]) -> Text {
  (1000.0 * times.sorted()[times.size / 2].float_seconds()).to_fixed(1)
}

// Returns a number that changes if any two splats trade places.
pub fn fingerprint(splats: [Splat]) -> u64 {
  var hash: u64 = 0
  for splat in splats { hash = (hash +% u64(splat.number)) *% 0x9e37_79b9_7f4a_7c15 }
  hash
}
