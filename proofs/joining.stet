// Why the shares, once they're joined, hold the whole scene's visible splats.

part of joining

pub spec fn are_inside(found: [Splat], shares: [Int], counts: [Size]) -> Bool {
  counts.size <= shares.size
    and every k in 0..counts.size { 0 <= shares[k] <= found.size - counts[k] }
}

// What the first `n` shares found.
pub spec fn joined(found: [Splat], shares: [Int], counts: [Size], n: Int) -> [Splat] {
  require are_inside(found, shares, counts), 0 <= n <= counts.size
  decreases n

  claim result.size == counts[..n].sum()

  if n == 0 { return [] }
  joined(found, shares, counts, n - 1) + found[shares[n - 1]..shares[n - 1] + counts[n - 1]]
}

proof fn share_is_in_joined(found: [Splat], shares: [Int], counts: [Size], k: Int, n: Int) {
  require are_inside(found, shares, counts), 0 <= k < n <= counts.size
  decreases n

  spec whole = joined(found, shares, counts, n)
  spec first = counts[..k].sum()
  claim 0 <= first <= whole.size - counts[k]
  claim whole[first..first + counts[k]] == found[shares[k]..shares[k] + counts[k]]

  if k < n - 1 { share_is_in_joined(found, shares, counts, k, n - 1) }
}

pub proof fn joined_is_keyed(
  found: [Splat],
  shares: [Int],
  counts: [Size],
  scene: [Tile],
  pick: [Int]?,
  view: View,
  n: Int,
) {
  require have_found(found, shares, counts, scene, pick, view), shares[0] == 0
  require 0 <= n <= counts.size
  decreases n

  claim are_inside(found, shares, counts) and 0 <= counts[..n].sum() <= shares[n] <= found.size
  claim joined(found, shares, counts, n) == keyed_between(scene, pick, view, 0, shares[n])

  if n == 0 {
    none_are_between(scene, pick, view, 0, 0)
  } else {
    joined_is_keyed(found, shares, counts, scene, pick, view, n - 1)
    ranges_join(scene, pick, view, 0, shares[n - 1], shares[n])
  }
}
