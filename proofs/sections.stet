// What a scene's sections have to say of it.

part of sections

pub spec fn Sections.are_of(self, scene: [Tile]) -> Bool {
  are_starts(@starts, scene)
    and every s in 0..@starts.size { is_tally(@before[s], scene, @pick(), 0, @starts[s]) }
}

spec fn are_starts(starts: [Int], scene: [Tile]) -> Bool {
  starts.size >= 2
    and starts[0] == 0
    and starts[starts.size - 1] == scene.size
    and every s in 1..starts.size { 0 <= starts[s - 1] <= starts[s] <= scene.size }
}

// Says that this is the tally of the tiles from `start` up to `end`.
spec fn is_tally(tally: Tally, scene: [Tile], pick: [Int]?, start: Int, end: Int) -> Bool {
  0 <= start <= end <= scene.size
    and tally.size == scene_size(scene[..end]) - scene_size(scene[..start])
    and tally.picked_size == picked_size(scene[..end], pick) - picked_size(scene[..start], pick)
}

pub proof fn sizes_rise(scene: [Tile], pick: [Int]?, start: Int, end: Int) {
  require 0 <= start <= end <= scene.size
  decreases end

  claim scene_size(scene[..start]) <= scene_size(scene[..end])
  claim picked_size(scene[..start], pick) <= picked_size(scene[..end], pick)

  if start < end { sizes_rise(scene, pick, start, end - 1) }
}
