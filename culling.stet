// Finds a scene's visible splats, and gives each its key.
//
// A picked splat's rank is how many picked splats have a lower number. They're cut into equal
// shares by rank, wherever that falls among the tiles. Each thread packs what it finds at the front
// of its share of a buffer. So they're found in order of number, which the sort then keeps for
// ties.

part proofs/culling

import parallel
import ./examining { examine }
import ./keying { keyed, keyed_joins, none_are_keyed }
import ./scenes { Tile, View, max_splats }
import ./sections { Sections, sizes_rise }
import ./slices { bounds, is_equal_share }
import ./splat { Splat }
import ./view_model {
  is_picked, picked_size, placed_scene, placed_splats, placed_tile, plain_offset,
}

// Examines each share on a thread of its own, and returns how many visible splats each has.
pub fn examine_shares(
  scene: [Tile],
  sections: Sections,
  view: View,
  shares: [Int],
  edit found: [Splat],
) -> List<Size> {
  proved require sections.are_of(scene)
  proved require every k in 1..shares.size { 0 <= shares[k - 1] <= shares[k] <= found.size }
  proved require found.size == picked_size(scene, sections.picked.pick),
    scene.sum(tile => tile.splats.size) <= max_splats,
    are_equal_shares(shares, found.size)

  claim have_found(found, shares, result, scene, sections.picked.pick, view)
  claim never panics
  claim terminates

  parallel.map_parts(edit found, shares, (k, edit share) => {
    // The earlier shares keep what they found. An importer's proof needs to be told this.
    invariant are_filled(found, shares, scene, sections.picked.pick, view, k)

    examine_share(scene, sections, view, shares[k], edit share, shares.size - 1)
  })
}

// Examines `share.size` of the picked splats, from rank `start` on. Puts the visible ones at the
// front of `share`, and returns how many there are.
fn examine_share(
  scene: [Tile],
  sections: Sections,
  view: View,
  start: Size,
  edit share: [Splat],
  threads: Size,
) -> Size {
  spec size = picked_size(scene, sections.picked.pick)
  proved require start + share.size <= size, scene.sum(tile => tile.splats.size) <= max_splats
  proved require is_equal_share(share.size, size, threads), sections.are_of(scene)

  spec visible = keyed_between(scene, sections.picked.pick, view, start, start + (old share).size)
  claim result == visible.size and result <= share.size
  claim share[..result] == visible
  claim never panics
  claim terminates
  claim never allocates

  end = start + share.size
  first = sections.first_after(start)
  spec pick = sections.picked.pick
  proof none_are_between(scene[..sections.starts[first]], pick, view, start, end)

  var count: Size = 0
  for s in first..sections.count() {
    invariant count <= sections.before[s].picked.clamp(start, end) - start
    invariant share[..count] == keyed_between(scene[..sections.starts[s]], pick, view, start, end)
    invariant s == first or start < sections.before[s].picked

    rank = sections.before[s].picked
    if rank >= end {
      proof later_tiles_add_nothing(scene, pick, view, start, end, sections.starts[s])
      break
    }

    if rank < sections.before[s + 1].picked {
      count += examine_section(scene, sections, s, view, start, end, edit share[count..])
    } else {
      spec so_far = scene[..sections.starts[s + 1]]
      proof later_tiles_add_nothing(so_far, pick, view, start, end, sections.starts[s])
    }
  }

  count
}

// Examines the splats of section `s` that have ranks from `start` up to `end`. Puts the visible
// ones at the front of `out`, and returns how many there are.
fn examine_section(
  scene: [Tile],
  sections: Sections,
  s: Size,
  view: View,
  start: Size,
  end: Size,
  edit out: [Splat],
) -> Size {
  proved require sections.are_of(scene), s < sections.count(), start <= end
  proved require scene.sum(tile => tile.splats.size) <= max_splats

  // A thread goes through no section that's outside its share, or that has no picked splat.
  spec first_rank = sections.before[s].picked
  spec end_rank = sections.before[s + 1].picked
  proved require first_rank < end, start < end_rank, first_rank < end_rank

  spec own = min(end_rank, end) - max(first_rank, start)
  proved require own <= out.size

  spec pick = sections.picked.pick
  spec earlier = keyed_between(scene[..sections.starts[s]], pick, view, start, end)
  claim result <= own
  claim earlier + out[..result]
    == keyed_between(scene[..sections.starts[s + 1]], pick, view, start, end)
  claim never panics
  claim terminates

  // The number and the rank are those of the tile's first splat.
  var number = sections.before[s].all, rank = sections.before[s].picked, count: Size = 0
  for t in sections.starts[s]..sections.starts[s + 1] {
    invariant number == scene[..t].sum(tile => tile.splats.size)
    invariant rank == picked_size(scene[..t], pick)
    invariant count <= rank.clamp(start, end) - max(first_rank, start)
    invariant earlier + out[..count] == keyed_between(scene[..t], pick, view, start, end)

    proof sizes_rise(scene, pick, t + 1, sections.starts[s + 1])  // So `out` has room.
    tile = scene[t]
    if sections.picked.has(t) {
      (low, high) = (max(start - rank, 0), min(end - rank, tile.splats.size))
      if low < high {
        offset = tile.offset(view.eye)
        count += examine(tile.splats[low..high], offset, view, number + low, edit out[count..])
      }

      rank += tile.splats.size
    }

    number += tile.splats.size
  }

  count
}

// Joins what the shares found into `out`. One share may have found all of it, so the copying is cut
// into equal slices of its own.
pub fn join_shares(
  found: [Splat],
  shares: [Int],
  counts: [Size],
  edit out: [Splat],
  threads: Size,
) {
  require threads >= 1
  proved require are_inside(found, shares, counts), out.size == counts.sum()

  claim out == joined(found, shares, counts, counts.size)
  claim never panics
  claim terminates

  starts = bounds(out.size, threads)
  parallel.parts(edit out, starts, (k, edit slice) => {
    join_slice(found, shares, counts, starts[k], edit slice, threads)
  })
}

// Fills one thread's slice of the joined splats, which begins `start` splats into them.
fn join_slice(
  found: [Splat],
  shares: [Int],
  counts: [Size],
  start: Size,
  edit slice: [Splat],
  threads: Size,
) {
  proved require are_inside(found, shares, counts), start + slice.size <= counts.sum()
  proved require is_equal_share(slice.size, counts.sum(), threads), counts.sum() <= Size.max_items()

  spec whole = joined(found, shares, counts, counts.size)
  claim slice == whole[start..start + slice.size]
  claim never panics
  claim terminates
  claim never allocates

  var first: Size = 0
  for k, count in counts {
    invariant first == counts[..k].sum()
    invariant every i in 0..min(first - start, slice.size) { slice[i] == whole[start + i] }

    proof share_is_in_joined(found, shares, counts, k, counts.size)
    (low, high) = (max(first, start), min(first + count, start + slice.size))
    if low < high {
      splats = found[shares[k]..shares[k] + count]
      slice[low - start..high - start].copy_from(splats[low - first..high - first])
    }

    first += count
  }
}
