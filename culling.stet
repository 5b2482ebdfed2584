// Finds a scene's visible splats, and gives each its key.
//
// The splats are cut into equal shares by number, wherever that falls among the tiles. Each thread
// packs what it finds at the front of its share of a buffer.

import parallel
import ./examining { examine }
import ./scenes { Tile, View }
import ./slices { bounds }
import ./splat { Splat }

// Examines each share on a thread of its own, and returns how many visible splats each has.
pub fn examine_shares(scene: [Tile], view: View, shares: [Int], edit found: [Splat]) -> List<Size> {
  parallel.map_parts(edit found, shares, (k, edit share) => {
    examine_share(scene, view, shares[k], edit share)
  })
}

// Examines `share.size` splats, from number `start` on. Puts the visible ones at the front of
// `share`, and returns how many there are.
fn examine_share(scene: [Tile], view: View, start: Size, edit share: [Splat]) -> Size {
  claim never allocates

  end = start + share.size
  var first: Size = 0, count: Size = 0
  for tile in scene {
    if first >= end { break }

    (low, high) = (max(first, start), min(first + tile.splats.size, end))
    if low < high {
      splats = tile.splats[low - first..high - first]
      count += examine(splats, tile.offset(view.eye), view, low, edit share[count..])
    }

    first += tile.splats.size
  }

  count
}

// Joins what the shares found into `out`. One share may have found all of it, so the copying is cut
// into equal slices of its own.
pub fn join_shares(
  found: [Splat],
  shares: [Int],
  counts: [Size],
  edit out: [Splat],
  threads: Size,
) {
  require threads >= 1

  starts = bounds(out.size, threads)
  parallel.parts(edit out, starts, (k, edit slice) => {
    join_slice(found, shares, counts, starts[k], edit slice)
  })
}

// Fills one thread's slice of the joined splats, which begins `start` splats into them.
fn join_slice(found: [Splat], shares: [Int], counts: [Size], start: Size, edit slice: [Splat]) {
  claim never allocates

  var first: Size = 0
  for k, count in counts {
    (low, high) = (max(first, start), min(first + count, start + slice.size))
    if low < high {
      splats = found[shares[k]..shares[k] + count]
      slice[low - start..high - start].copy_from(splats[low - first..high - first])
    }

    first += count
  }
}
