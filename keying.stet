// What the sort is given for a view. Only claims and proofs use this file.

import ./scenes { Vector, View }
import ./splat { Splat }
import ./view_model { Placed, plain_farness }

pub spec fn key_of(place: Vector, view: View) -> u32 {
  Splat.at_depth(plain_farness(place, view), 0).key
}

// The visible splats with their keys, in order of number. The numbers start from `first`.
pub spec fn keyed(splats: [Placed], view: View, first: Int) -> [Splat] {
  decreases splats.size

  claim result.size <= splats.size

  if splats.size == 0 { return [] }
  last = splats.size - 1
  earlier = keyed(splats[..last], view, first)
  if not splats[last].is_visible(view) { return earlier }
  earlier + [Splat { key: key_of(splats[last].place, view), number: u32.wrap(first + last) }]
}

pub proof fn keyed_joins(whole: [Placed], a: [Placed], b: [Placed], view: View, first: Int) {
  require identical(whole, a + b)
  decreases b.size

  claim keyed(whole, view, first) == keyed(a, view, first) + keyed(b, view, first + a.size)

  if b.size > 0 {
    keyed_joins(whole[..whole.size - 1], a, b[..b.size - 1], view, first)
  }
}

pub proof fn none_are_keyed(splats: [Placed], view: View, first: Int) {
  require every splat in splats { not splat.is_visible(view) }
  decreases splats.size

  claim keyed(splats, view, first) == []

  if splats.size > 0 { none_are_keyed(splats[..splats.size - 1], view, first) }
}
