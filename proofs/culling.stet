// Why the shares, once they're joined, hold the whole scene's visible splats.

part of culling

pub spec fn are_equal_shares(shares: [Int], size: Int) -> Bool {
  count = shares.size - 1
  count >= 1
    and shares[0] == 0
    and shares[count] == size
    and every k in 0..count { is_equal_share(shares[k + 1] - shares[k], size, count) }
}

// Says that each share has its own visible splats at its front.
pub spec fn have_found(
  found: [Splat],
  shares: [Int],
  counts: [Size],
  placed: [Placed],
  view: View,
) -> Bool {
  found.size == placed.size
    and shares.size == counts.size + 1
    and are_filled(found, shares, placed, view, counts.size)
    and every k in 0..counts.size {
      counts[k] == keyed_between(placed, view, shares[k], shares[k + 1]).size
    }
}

// Says the same of the first `n` shares, without their counts.
spec fn are_filled(found: [Splat], shares: [Int], placed: [Placed], view: View, n: Int) -> Bool {
  0 <= n < shares.size and every k in 0..n {
    own = keyed_between(placed, view, shares[k], shares[k + 1])
    0 <= shares[k]
      and shares[k] + own.size <= shares[k + 1] <= shares[n] <= found.size
      and found[shares[k]..shares[k] + own.size] == own
  }
}

spec fn keyed_between(placed: [Placed], view: View, start: Int, end: Int) -> [Splat] {
  if 0 <= start <= end <= placed.size { keyed(placed[start..end], view, start) } else { [] }
}

pub spec fn are_inside(found: [Splat], shares: [Int], counts: [Size]) -> Bool {
  counts.size <= shares.size
    and every k in 0..counts.size { 0 <= shares[k] <= found.size - counts[k] }
}

// What the first `n` shares found.
pub spec fn joined(found: [Splat], shares: [Int], counts: [Size], n: Int) -> [Splat] {
  require are_inside(found, shares, counts), 0 <= n <= counts.size
  decreases n

  claim result.size == counts[..n].sum()

  if n == 0 { return [] }
  joined(found, shares, counts, n - 1) + found[shares[n - 1]..shares[n - 1] + counts[n - 1]]
}

proof fn share_is_in_joined(found: [Splat], shares: [Int], counts: [Size], k: Int, n: Int) {
  require are_inside(found, shares, counts), 0 <= k < n <= counts.size
  decreases n

  spec whole = joined(found, shares, counts, n)
  spec first = counts[..k].sum()
  claim 0 <= first <= whole.size - counts[k]
  claim whole[first..first + counts[k]] == found[shares[k]..shares[k] + counts[k]]

  if k < n - 1 { share_is_in_joined(found, shares, counts, k, n - 1) }
}

pub proof fn scene_has_its_splats(scene: [Tile], eye: Position) {
  claim placed_scene(scene, eye).size == scene.sum(tile => tile.splats.size)
}

proof fn tile_is_in_scene(scene: [Tile], eye: Position, t: Int) {
  require 0 <= t < scene.size

  spec first = placed_scene(scene[..t], eye).size
  spec own = placed_splats(scene[t].splats, plain_offset(scene[t].origin, eye))
  claim placed_scene(scene[..t + 1], eye).size == first + own.size
  claim first + own.size <= placed_scene(scene, eye).size
  claim identical(placed_scene(scene, eye)[first..first + own.size], own)
}

pub proof fn joined_is_keyed(
  found: [Splat],
  shares: [Int],
  counts: [Size],
  placed: [Placed],
  view: View,
  n: Int,
) {
  require have_found(found, shares, counts, placed, view), shares[0] == 0, 0 <= n <= counts.size
  decreases n

  claim are_inside(found, shares, counts) and 0 <= shares[n] <= placed.size
  claim joined(found, shares, counts, n) == keyed(placed[..shares[n]], view, 0)

  if n > 0 {
    joined_is_keyed(found, shares, counts, placed, view, n - 1)
    (start, end) = (shares[n - 1], shares[n])
    keyed_joins(placed[..end], placed[..start], placed[start..end], view, 0)
  }
}
