// Picks out the visible splats of one tile, a vector of them at a time.

import masks { Lane16, bitmask_x16 }
import ./keying { key_of, keyed, keyed_joins, none_are_keyed }
import ./networks { Row, lanes, row }
import ./prefetching { prefetch_distance }
import ./scenes { SceneSplat, Vector, View, is_inside, max_splats }
import ./splat { Splat }
import ./view_model { Placed, placed_splats }

// A SceneSplat is 16 bytes, which is twice a Splat.
const scene_splats_per_cache_line = 4

// Puts the visible splats at the front of `out` with their keys, and returns how many there are.
// The splats are numbered from `first`, and `offset` is their tile's.
pub simd fn examine(
  splats: [SceneSplat],
  offset: Vector,
  view: View,
  first: Size,
  edit out: [Splat],
) -> Size {
  require splats.size <= out.size, first + splats.size <= max_splats

  spec placed = placed_splats(splats, offset)
  claim result <= splats.size
  claim out[..result] == keyed(placed, view, first)
  claim never panics
  claim terminates

  var at: Size = 0, count: Size = 0
  while at + lanes <= splats.size {
    invariant out[..count] == keyed(placed[..at], view, first)

    for line in 0..lanes / scene_splats_per_cache_line {
      splats.prefetch(at + prefetch_distance + line * scene_splats_per_cache_line)
    }

    edit room = out[count..count + lanes]
    count += examine_row(splats[at..at + lanes], offset, view, first + at, edit room)
    spec added = placed_splats(splats[at..at + lanes], offset)
    proof keyed_joins(placed[..at + lanes], placed[..at], added, view, first)
    at += lanes
  }

  for i in at..splats.size {
    invariant out[..count] == keyed(placed[..i], view, first)

    place = splats[i].place(offset)
    if view.sees(place, splats[i].radius) {
      out[count] = Splat.at_depth(view.farness(place), u32(first + i))
      count += 1
    }
  }

  count
}

// Does the same for one vector's worth of splats.
inline fn examine_row(
  splats: [SceneSplat],
  offset: Vector,
  view: View,
  first: Size,
  edit out: [Splat],
) -> Size {
  require splats.size == lanes, out.size == lanes, first + lanes <= max_splats

  spec placed = placed_splats(splats, offset)
  claim result <= lanes
  claim out[..result] == keyed(placed, view, first)

  xs = float_row(k => splats[k].place(offset).x)
  ys = float_row(k => splats[k].place(offset).y)
  zs = float_row(k => splats[k].place(offset).z)
  seen = seen_lanes(xs, ys, zs, float_row(k => splats[k].radius), view)
  prove every k in 0..lanes { has_bit(seen, k) == placed[k].is_visible(view) }
  if seen == 0 {
    proof none_are_keyed(placed, view, first)
    return 0
  }

  keys = keys_of(xs, ys, zs, view)

  // Every splat is written, and the next one overwrites it unless it's seen. A branch would often
  // be guessed wrong.
  var count: Size = 0
  for k in 0..lanes {
    invariant out[..count] == keyed(placed[..k], view, first)

    out[count] = Splat { key: keys[k], number: u32(first + k) }
    count += Int((seen >> k) & 1)
  }

  count
}

// Returns a bit for each lane, which is set if its splat is visible.
inline fn seen_lanes(xs: FloatRow, ys: FloatRow, zs: FloatRow, radii: FloatRow, view: View) -> u16 {
  claim every k in 0..lanes {
    has_bit(result, k)
      == Placed { place: place_at(xs, ys, zs, k), radius: radii[k] }.is_visible(view)
  }

  var seen = bitmask_x16(k => view.is_in_range(place_at(xs, ys, zs, k)))
  for side in view.sides {
    seen &= bitmask_x16(k => is_inside(side, place_at(xs, ys, zs, k), radii[k]))
  }

  seen
}

inline fn keys_of(xs: FloatRow, ys: FloatRow, zs: FloatRow, view: View) -> Row {
  claim every k in 0..lanes { result[k] == key_of(place_at(xs, ys, zs, k), view) }

  row(k => Splat.at_depth(view.farness(place_at(xs, ys, zs, k)), 0).key)
}

type FloatRow = [F32; lanes]

inline fn float_row(lane: fn(Lane16) -> F32) -> FloatRow {
  var made = [F32(0); lanes]
  for k in 0..lanes { made[k] = lane(k) }
  made
}

inline fn place_at(xs: FloatRow, ys: FloatRow, zs: FloatRow, k: Lane16) -> Vector {
  Vector { x: xs[k], y: ys[k], z: zs[k] }
}
