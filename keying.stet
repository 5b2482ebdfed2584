// What the sort is given for a view. Only claims and proofs use this file.

part proofs/keying

import ./order { has_rising_numbers, is_stable_sort, ties_go_by_number, ties_have_same_splats }
import ./scenes { Vector, View }
import ./splat { Splat, keys_follow_depths }
import ./view_model { Placed, is_drawing_order, is_drawn_before, plain_farness }

pub spec fn key_of(place: Vector, view: View) -> u32 {
  Splat.at_depth(plain_farness(place, view), 0).key
}

// The visible splats with their keys, in order of number. The numbers start from `first`.
pub spec fn keyed(splats: [Placed], view: View, first: Int) -> [Splat] {
  decreases splats.size

  claim result.size <= splats.size

  if splats.size == 0 { return [] }
  last = splats.size - 1
  earlier = keyed(splats[..last], view, first)
  if not splats[last].is_visible(view) { return earlier }
  earlier + [Splat { key: key_of(splats[last].place, view), number: u32.wrap(first + last) }]
}
