// Finds a scene's visible splats, and gives each its key.
//
// A picked splat's rank is how many picked splats have a lower number. They're cut into equal
// shares by rank, wherever that falls among the tiles. Each thread packs what it finds at the front
// of its share of a buffer. So they're found in order of number, which the sort then keeps for
// ties.

part proofs/examining

import masks { Lane16, bitmask_x16 }
import parallel
import ./keying { key_of, keyed, keyed_joins, none_are_keyed }
import ./networks { Row, lanes, row }
import ./prefetching { prefetch_distance }
import ./scenes { SceneSplat, Tile, Vector, View, is_inside, max_splats }
import ./sections { Sections, sizes_rise }
import ./shares { are_equal_shares, is_equal_share }
import ./splat { Splat }
import ./view_model {
  Placed, is_picked, picked_size, placed_scene, placed_splats, placed_tile, plain_offset,
  scene_size,
}

// A SceneSplat is 16 bytes, which is twice a Splat.
const scene_splats_per_cache_line = 4

// Examines each share on a thread of its own, and returns how many visible splats each has.
pub fn examine_shares(
  scene: [Tile],
  sections: Sections,
  view: View,
  shares: [Int],
  edit found: [Splat],
) -> List<Size> {
  proved require sections.are_of(scene)
  proved require every k in 1..shares.size { 0 <= shares[k - 1] <= shares[k] <= found.size }
  proved require found.size == picked_size(scene, sections.pick()),
    scene_size(scene) <= max_splats,
    are_equal_shares(shares, found.size)

  claim have_found(found, shares, result, scene, sections.pick(), view)
  claim never panics
  claim terminates

  parallel.map_parts(edit found, shares, (k, edit share) => {
    // The earlier shares keep what they found. An importer's proof needs to be told this.
    invariant are_filled(found, shares, scene, sections.pick(), view, k)

    examine_share(scene, sections, view, shares[k], edit share, shares.size - 1)
  })
}

// Examines `share.size` of the picked splats, from rank `start` on. Puts the visible ones at the
// front of `share`, and returns how many there are.
fn examine_share(
  scene: [Tile],
  sections: Sections,
  view: View,
  start: Size,
  edit share: [Splat],
  threads: Size,
) -> Size {
  spec size = picked_size(scene, sections.pick())
  proved require start + share.size <= size, scene_size(scene) <= max_splats
  proved require is_equal_share(share.size, size, threads), sections.are_of(scene)

  spec visible = keyed_between(scene, sections.pick(), view, start, start + (old share).size)
  claim result == visible.size and result <= share.size
  claim share[..result] == visible
  claim never panics
  claim terminates
  claim never allocates

  end = start + share.size
  first = sections.first_after(start)
  spec pick = sections.pick()
  proof none_are_between(scene[..sections.starts[first]], pick, view, start, end)

  var count: Size = 0
  for s in first..sections.count() {
    invariant count <= sections.before[s].picked_size.clamp(start, end) - start
    invariant share[..count] == keyed_between(scene[..sections.starts[s]], pick, view, start, end)
    invariant s == first or start < sections.before[s].picked_size

    rank = sections.before[s].picked_size
    if rank >= end {
      proof later_tiles_add_nothing(scene, pick, view, start, end, sections.starts[s])
      break
    }

    if rank < sections.before[s + 1].picked_size {
      count += examine_section(scene, sections, s, view, start, end, edit share[count..])
    } else {
      spec so_far = scene[..sections.starts[s + 1]]
      proof later_tiles_add_nothing(so_far, pick, view, start, end, sections.starts[s])
    }
  }

  count
}

// Examines the splats of section `s` that have ranks from `start` up to `end`. Puts the visible
// ones at the front of `out`, and returns how many there are.
fn examine_section(
  scene: [Tile],
  sections: Sections,
  s: Size,
  view: View,
  start: Size,
  end: Size,
  edit out: [Splat],
) -> Size {
  proved require sections.are_of(scene), s < sections.count(), start <= end
  proved require scene_size(scene) <= max_splats

  // A thread goes through no section that's outside its share, or that has no picked splat.
  spec first_rank = sections.before[s].picked_size
  spec end_rank = sections.before[s + 1].picked_size
  proved require first_rank < end, start < end_rank, first_rank < end_rank

  spec own = min(end_rank, end) - max(first_rank, start)
  proved require own <= out.size

  spec pick = sections.pick()
  spec earlier = keyed_between(scene[..sections.starts[s]], pick, view, start, end)
  claim result <= own
  claim earlier + out[..result]
    == keyed_between(scene[..sections.starts[s + 1]], pick, view, start, end)
  claim never panics
  claim terminates

  // The number and the rank are those of the tile's first splat.
  var number = sections.before[s].size, rank = sections.before[s].picked_size, count: Size = 0
  for t in sections.starts[s]..sections.starts[s + 1] {
    invariant number == scene_size(scene[..t])
    invariant rank == picked_size(scene[..t], pick)
    invariant count <= rank.clamp(start, end) - max(first_rank, start)
    invariant earlier + out[..count] == keyed_between(scene[..t], pick, view, start, end)

    proof sizes_rise(scene, pick, t + 1, sections.starts[s + 1])  // So `out` has room.
    tile = scene[t]
    if sections.picked_tiles.has(t) {
      (low, high) = (max(start - rank, 0), min(end - rank, tile.splats.size))
      if low < high {
        offset = tile.offset(view.eye)
        count += examine(tile.splats[low..high], offset, view, number + low, edit out[count..])
      }

      rank += tile.splats.size
    }

    number += tile.splats.size
  }

  count
}

// Examines splats of one tile, a vector of them at a time. Puts the visible ones at the front of
// `out` with their keys, and returns how many there are. The splats are numbered from `first`, and
// `offset` is their tile's.
simd fn examine(
  splats: [SceneSplat],
  offset: Vector,
  view: View,
  first: Size,
  edit out: [Splat],
) -> Size {
  require splats.size <= out.size, first + splats.size <= max_splats

  spec placed = placed_splats(splats, offset)
  claim result <= splats.size
  claim out[..result] == keyed(placed, view, first)
  claim never panics
  claim terminates

  var at: Size = 0, count: Size = 0
  while at + lanes <= splats.size {
    invariant out[..count] == keyed(placed[..at], view, first)

    for line in 0..lanes / scene_splats_per_cache_line {
      splats.prefetch(at + prefetch_distance + line * scene_splats_per_cache_line)
    }

    edit room = out[count..count + lanes]
    count += examine_row(splats[at..at + lanes], offset, view, first + at, edit room)
    spec added = placed_splats(splats[at..at + lanes], offset)
    proof keyed_joins(placed[..at + lanes], placed[..at], added, view, first)
    at += lanes
  }

  for i in at..splats.size {
    invariant out[..count] == keyed(placed[..i], view, first)

    place = splats[i].place(offset)
    if view.sees(place, splats[i].radius) {
      out[count] = Splat.at_depth(view.farness(place), u32(first + i))
      count += 1
    }
  }

  count
}

// Does the same for one vector's worth of splats.
inline fn examine_row(
  splats: [SceneSplat],
  offset: Vector,
  view: View,
  first: Size,
  edit out: [Splat],
) -> Size {
  require splats.size == lanes, out.size == lanes, first + lanes <= max_splats

  spec placed = placed_splats(splats, offset)
  claim result <= lanes
  claim out[..result] == keyed(placed, view, first)

  xs = float_row(k => splats[k].place(offset).x)
  ys = float_row(k => splats[k].place(offset).y)
  zs = float_row(k => splats[k].place(offset).z)
  seen = seen_lanes(xs, ys, zs, float_row(k => splats[k].radius), view)
  prove every k in 0..lanes { has_bit(seen, k) == placed[k].is_visible(view) }
  if seen == 0 {
    proof none_are_keyed(placed, view, first)
    return 0
  }

  keys = keys_of(xs, ys, zs, view)

  // Every splat is written, and the next one overwrites it unless it's seen. A branch would often
  // be guessed wrong.
  var count: Size = 0
  for k in 0..lanes {
    invariant out[..count] == keyed(placed[..k], view, first)

    out[count] = Splat { key: keys[k], number: u32(first + k) }
    count += Int((seen >> k) & 1)
  }

  count
}

// Returns a bit for each lane, which is set if its splat is visible.
inline fn seen_lanes(xs: FloatRow, ys: FloatRow, zs: FloatRow, radii: FloatRow, view: View) -> u16 {
  claim every k in 0..lanes {
    has_bit(result, k)
      == Placed { place: place_at(xs, ys, zs, k), radius: radii[k] }.is_visible(view)
  }

  var seen = bitmask_x16(k => view.is_in_range(place_at(xs, ys, zs, k)))
  for side in view.sides {
    seen &= bitmask_x16(k => is_inside(side, place_at(xs, ys, zs, k), radii[k]))
  }

  seen
}

inline fn keys_of(xs: FloatRow, ys: FloatRow, zs: FloatRow, view: View) -> Row {
  claim every k in 0..lanes { result[k] == key_of(place_at(xs, ys, zs, k), view) }

  row(k => Splat.at_depth(view.farness(place_at(xs, ys, zs, k)), 0).key)
}

type FloatRow = [F32; lanes]

inline fn float_row(lane: fn(Lane16) -> F32) -> FloatRow {
  var made = [F32(0); lanes]
  for k in 0..lanes { made[k] = lane(k) }
  made
}

inline fn place_at(xs: FloatRow, ys: FloatRow, zs: FloatRow, k: Lane16) -> Vector {
  Vector { x: xs[k], y: ys[k], z: zs[k] }
}
