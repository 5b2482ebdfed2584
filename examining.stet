// Picks out the visible splats of one tile, a vector of them at a time.

import masks { Lane16, bitmask_x16 }
import ./networks { lanes, row }
import ./scenes { SceneSplat, Vector, View, is_inside, max_splats }
import ./splat { Splat }

// How many splats ahead the loop asks for the memory that it will read.
const prefetch_distance = 256
const splats_per_cache_line = 4

// Puts the visible splats at the front of `out` with their keys, and returns how many there are.
// The splats are numbered from `first`, and `offset` is their tile's.
pub simd fn examine(
  splats: [SceneSplat],
  offset: Vector,
  view: View,
  first: Size,
  edit out: [Splat],
) -> Size {
  require splats.size <= out.size, first + splats.size <= max_splats

  var at: Size = 0, count: Size = 0
  while at + lanes <= splats.size {
    for line in 0..lanes / splats_per_cache_line {
      splats.prefetch(at + prefetch_distance + line * splats_per_cache_line)
    }

    edit room = out[count..count + lanes]
    count += examine_row(splats[at..at + lanes], offset, view, first + at, edit room)
    at += lanes
  }

  for i in at..splats.size {
    place = splats[i].place(offset)
    if view.sees(place, splats[i].radius) {
      out[count] = Splat.at_depth(view.farness(place), u32(first + i))
      count += 1
    }
  }

  count
}

// Does the same for one vector's worth of splats.
inline fn examine_row(
  splats: [SceneSplat],
  offset: Vector,
  view: View,
  first: Size,
  edit out: [Splat],
) -> Size {
  require splats.size == lanes, out.size == lanes, first + lanes <= max_splats

  claim result <= lanes

  xs = float_row(k => splats[k].place(offset).x)
  ys = float_row(k => splats[k].place(offset).y)
  zs = float_row(k => splats[k].place(offset).z)
  radii = float_row(k => splats[k].radius)
  var seen = bitmask_x16(k => view.is_in_range(place_at(xs, ys, zs, k)))
  for side in view.sides {
    seen &= bitmask_x16(k => is_inside(side, place_at(xs, ys, zs, k), radii[k]))
  }

  if seen == 0 { return 0 }
  keys = row(k => Splat.at_depth(view.farness(place_at(xs, ys, zs, k)), 0).key)
  pack(keys, seen, first, edit out)
}

// Every splat is written, and the next one overwrites it unless it's seen. A branch would often be
// guessed wrong.
inline fn pack(keys: [u32; lanes], seen: u16, first: Size, edit out: [Splat]) -> Size {
  require out.size == lanes, first + lanes <= max_splats

  claim result <= lanes

  var count: Size = 0
  for k in 0..lanes {
    out[count] = Splat { key: keys[k], number: u32(first + k) }
    count += Int((seen >> k) & 1)
  }

  count
}

type FloatRow = [F32; lanes]

inline fn float_row(lane: fn(Lane16) -> F32) -> FloatRow {
  var made = [F32(0); lanes]
  for k in 0..lanes { made[k] = lane(k) }
  made
}

inline fn place_at(xs: FloatRow, ys: FloatRow, zs: FloatRow, k: Lane16) -> Vector {
  Vector { x: xs[k], y: ys[k], z: zs[k] }
}
