// Why each share ends up with the visible splats in its range of ranks.

part of examining

// Says that each share has its own visible splats at its front.
pub spec fn have_found(
  found: [Splat],
  shares: [Int],
  counts: [Size],
  scene: [Tile],
  pick: [Int]?,
  view: View,
) -> Bool {
  found.size == picked_size(scene, pick)
    and shares.size == counts.size + 1
    and are_filled(found, shares, scene, pick, view, counts.size)
    and every k in 0..counts.size {
      counts[k] == keyed_between(scene, pick, view, shares[k], shares[k + 1]).size
    }
}

// Says the same of the first `n` shares, without their counts.
spec fn are_filled(
  found: [Splat],
  shares: [Int],
  scene: [Tile],
  pick: [Int]?,
  view: View,
  n: Int,
) -> Bool {
  0 <= n < shares.size and every k in 0..n {
    own = keyed_between(scene, pick, view, shares[k], shares[k + 1])
    0 <= shares[k]
      and shares[k] + own.size <= shares[k + 1] <= shares[n] <= found.size
      and found[shares[k]..shares[k] + own.size] == own
  }
}

// The visible splats with ranks from `start` up to `end`.
pub spec fn keyed_between(
  scene: [Tile],
  pick: [Int]?,
  view: View,
  start: Int,
  end: Int,
) -> [Splat] {
  decreases scene.size

  if scene.size == 0 { return [] }
  last = scene.size - 1
  earlier = keyed_between(scene[..last], pick, view, start, end)
  if not is_picked(last, pick) { return earlier }

  (number, rank) = (scene_size(scene[..last]), picked_size(scene[..last], pick))
  earlier + keyed_in_tile(scene[last], view, number, start - rank, end - rank)
}

// The same for a range of one tile's splats, which may reach past either end of it.
spec fn keyed_in_tile(tile: Tile, view: View, number: Int, start: Int, end: Int) -> [Splat] {
  (low, high) = (max(start, 0), min(end, tile.splats.size))
  if low >= high { return [] }
  offset = plain_offset(tile.origin, view.eye)
  keyed(placed_splats(tile.splats[low..high], offset), view, number + low)
}

// No splat has a rank in an empty range, or in one that starts past the last picked splat.
pub proof fn none_are_between(scene: [Tile], pick: [Int]?, view: View, start: Int, end: Int) {
  require start >= min(end, picked_size(scene, pick))
  decreases scene.size

  claim keyed_between(scene, pick, view, start, end) == []

  if scene.size > 0 {
    none_are_between(scene[..scene.size - 1], pick, view, start, end)
  }
}

// Once the first `t` tiles have all the ranks up to `end`, or all that there are, the others
// needn't be looked at.
proof fn later_tiles_add_nothing(
  scene: [Tile],
  pick: [Int]?,
  view: View,
  start: Int,
  end: Int,
  t: Int,
) {
  require 0 <= t <= scene.size, min(end, picked_size(scene, pick)) <= picked_size(scene[..t], pick)
  decreases scene.size

  claim picked_size(scene[..t], pick) <= picked_size(scene, pick)
  claim keyed_between(scene, pick, view, start, end)
    == keyed_between(scene[..t], pick, view, start, end)

  if t < scene.size {
    later_tiles_add_nothing(scene[..scene.size - 1], pick, view, start, end, t)
  }
}

proof fn ranges_join_in_tile(tile: Tile, view: View, number: Int, start: Int, cut: Int, end: Int) {
  require start <= cut <= end

  claim keyed_in_tile(tile, view, number, start, end)
    == keyed_in_tile(tile, view, number, start, cut) + keyed_in_tile(tile, view, number, cut, end)
}

pub proof fn ranges_join(scene: [Tile], pick: [Int]?, view: View, start: Int, cut: Int, end: Int) {
  require start <= cut <= end
  decreases scene.size

  claim keyed_between(scene, pick, view, start, end)
    == keyed_between(scene, pick, view, start, cut) + keyed_between(scene, pick, view, cut, end)

  if scene.size > 0 {
    last = scene.size - 1
    (number, rank) = (scene_size(scene[..last]), picked_size(scene[..last], pick))
    ranges_join(scene[..last], pick, view, start, cut, end)
    ranges_join_in_tile(scene[last], view, number, start - rank, cut - rank, end - rank)

    // The cut is in the last tile or before it, so one side of it has nothing from the other part.
    if cut >= rank { none_are_between(scene[..last], pick, view, cut, end) }
  }
}

// A range that has every rank has all of the scene's visible splats.
pub proof fn all_ranks_are_keyed(scene: [Tile], pick: [Int]?, view: View, end: Int) {
  require end >= picked_size(scene, pick)
  decreases scene.size

  spec placed = placed_scene(scene, view.eye, pick)
  claim keyed_between(scene, pick, view, 0, end) == keyed(placed, view, 0)

  if scene.size > 0 {
    last = scene.size - 1
    earlier = placed_scene(scene[..last], view.eye, pick)
    own = placed_tile(scene[last], view.eye, is_picked(last, pick))
    all_ranks_are_keyed(scene[..last], pick, view, end)
    keyed_joins(placed, earlier, own, view, 0)
    if not is_picked(last, pick) { none_are_keyed(own, view, earlier.size) }
  }
}
