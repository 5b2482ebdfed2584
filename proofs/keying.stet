// Why a stable sort of the keyed splats gives the drawing order.

part of keying

pub proof fn keyed_joins(whole: [Placed], a: [Placed], b: [Placed], view: View, first: Int) {
  require identical(whole, a + b)
  decreases b.size

  claim keyed(whole, view, first) == keyed(a, view, first) + keyed(b, view, first + a.size)

  if b.size > 0 {
    keyed_joins(whole[..whole.size - 1], a, b[..b.size - 1], view, first)
  }
}

pub proof fn none_are_keyed(splats: [Placed], view: View, first: Int) {
  require every splat in splats { not splat.is_visible(view) }
  decreases splats.size

  claim keyed(splats, view, first) == []

  if splats.size > 0 { none_are_keyed(splats[..splats.size - 1], view, first) }
}

proof fn keyed_has_the_visible(splats: [Placed], view: View) {
  require splats.size <= 1 << 32
  decreases splats.size

  spec found = keyed(splats, view, 0)
  claim has_rising_numbers(found)
  claim every splat in found {
    splat.number < splats.size
      and splats[splat.number].is_visible(view)
      and splat.key == key_of(splats[splat.number].place, view)
  }

  claim every n in 0..splats.size {
    if splats[n].is_visible(view) {
      found.has(Splat { key: key_of(splats[n].place, view), number: u32(n) })
    }
  }

  if splats.size > 0 { keyed_has_the_visible(splats[..splats.size - 1], view) }
}

// A NaN in a place spoils the depth as well, so a visible splat's squared distance is never NaN.
proof fn visible_is_comparable(splat: Placed, view: View) {
  require splat.is_visible(view)

  claim not plain_farness(splat.place, view).is_nan()
}

proof fn keys_follow_farness(a: Placed, b: Placed, view: View) {
  require a.is_visible(view), b.is_visible(view)

  spec a_farness = plain_farness(a.place, view)
  spec b_farness = plain_farness(b.place, view)
  claim if key_of(a.place, view) < key_of(b.place, view) { a_farness > b_farness }
  claim if key_of(a.place, view) == key_of(b.place, view) { a_farness == b_farness }

  visible_is_comparable(a, view)
  visible_is_comparable(b, view)  // So neither is NaN, whose key wouldn't follow a comparison.
  keys_follow_depths(a_farness, b_farness, 0, 0)
}

pub proof fn sorting_gives_drawing_order(
  numbers: [u32],
  sorted: [Splat],
  splats: [Placed],
  view: View,
) {
  require splats.size <= 1 << 32, is_stable_sort(sorted, keyed(splats, view, 0))
  require numbers.size == sorted.size, every i in 0..numbers.size { numbers[i] == sorted[i].number }

  claim is_drawing_order(numbers, splats, view)

  found = keyed(splats, view, 0)
  keyed_has_the_visible(splats, view)
  prove every splat in sorted {
    splat.number < splats.size
      and splats[splat.number].is_visible(view)
      and splat.key == key_of(splats[splat.number].place, view)
  } by {
    ties_have_same_splats(sorted, found)
  }

  prove every n in 0..splats.size {
    if splats[n].is_visible(view) {
      any number in numbers { number == n }
    }
  } by {
    ties_have_same_splats(found, sorted)
  }

  ties_go_by_number(sorted, found)
  prove every i in 0..numbers.size, j in i + 1..numbers.size {
    is_drawn_before(numbers[i], numbers[j], splats, view)
  } by {
    keys_follow_farness(splats[numbers[i]], splats[numbers[j]], view)
  }
}
