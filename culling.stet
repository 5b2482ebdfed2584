// Finds a scene's visible splats, and gives each its key.
//
// The splats are cut into equal shares by number, wherever that falls among the tiles. Each thread
// packs what it finds at the front of its share of a buffer.

part proofs/culling

import parallel
import ./examining { examine }
import ./keying { keyed, keyed_joins }
import ./scenes { Position, Tile, View, max_splats }
import ./slices { bounds, is_equal_share }
import ./splat { Splat }
import ./view_model { Placed, placed_scene, placed_splats, plain_offset }

// Examines each share on a thread of its own, and returns how many visible splats each has.
pub fn examine_shares(scene: [Tile], view: View, shares: [Int], edit found: [Splat]) -> List<Size> {
  spec placed = placed_scene(scene, view.eye)
  proved require every k in 1..shares.size { 0 <= shares[k - 1] <= shares[k] <= found.size }
  proved require found.size == placed.size,
    found.size <= max_splats,
    are_equal_shares(shares, found.size)

  claim have_found(found, shares, result, placed, view)
  claim never panics
  claim terminates

  parallel.map_parts(edit found, shares, (k, edit share) => {
    // The earlier shares keep what they found. An importer's proof needs to be told this.
    invariant are_filled(found, shares, placed, view, k)

    examine_share(scene, view, shares[k], edit share, shares.size - 1)
  })
}

// Examines `share.size` splats, from number `start` on. Puts the visible ones at the front of
// `share`, and returns how many there are.
fn examine_share(
  scene: [Tile],
  view: View,
  start: Size,
  edit share: [Splat],
  threads: Size,
) -> Size {
  spec placed = placed_scene(scene, view.eye)
  proved require start + share.size <= placed.size <= max_splats
  proved require is_equal_share(share.size, placed.size, threads)

  spec visible = keyed_between(placed, view, start, start + (old share).size)
  claim result == visible.size and result <= share.size
  claim share[..result] == visible
  claim never panics
  claim terminates
  claim never allocates

  end = start + share.size
  var first: Size = 0, count: Size = 0
  for t, tile in scene {
    invariant first == placed_scene(scene[..t], view.eye).size
    invariant count <= first.clamp(start, end) - start
    invariant share[..count] == keyed(placed[start..first.clamp(start, end)], view, start)

    if first >= end { break }

    proof tile_is_in_scene(scene, view.eye, t)
    (low, high) = (max(first, start), min(first + tile.splats.size, end))
    if low < high {
      (splats, offset) = (tile.splats[low - first..high - first], tile.offset(view.eye))
      count += examine(splats, offset, view, low, edit share[count..])
      proof keyed_joins(
        placed[start..high],
        placed[start..low],
        placed_splats(splats, offset),
        view,
        start,
      )
    }

    first += tile.splats.size
  }

  count
}

// Joins what the shares found into `out`. One share may have found all of it, so the copying is cut
// into equal slices of its own.
pub fn join_shares(
  found: [Splat],
  shares: [Int],
  counts: [Size],
  edit out: [Splat],
  threads: Size,
) {
  require threads >= 1
  proved require are_inside(found, shares, counts), out.size == counts.sum()

  claim out == joined(found, shares, counts, counts.size)
  claim never panics
  claim terminates

  starts = bounds(out.size, threads)
  parallel.parts(edit out, starts, (k, edit slice) => {
    join_slice(found, shares, counts, starts[k], edit slice, threads)
  })
}

// Fills one thread's slice of the joined splats, which begins `start` splats into them.
fn join_slice(
  found: [Splat],
  shares: [Int],
  counts: [Size],
  start: Size,
  edit slice: [Splat],
  threads: Size,
) {
  proved require are_inside(found, shares, counts), start + slice.size <= counts.sum()
  proved require is_equal_share(slice.size, counts.sum(), threads), counts.sum() <= Size.max_items()

  spec whole = joined(found, shares, counts, counts.size)
  claim slice == whole[start..start + slice.size]
  claim never panics
  claim terminates
  claim never allocates

  var first: Size = 0
  for k, count in counts {
    invariant first == counts[..k].sum()
    invariant every i in 0..min(first - start, slice.size) { slice[i] == whole[start + i] }

    proof share_is_in_joined(found, shares, counts, k, counts.size)
    (low, high) = (max(first, start), min(first + count, start + slice.size))
    if low < high {
      splats = found[shares[k]..shares[k] + count]
      slice[low - start..high - start].copy_from(splats[low - first..high - first])
    }

    first += count
  }
}
