// Lemmas about stable order.

part of order

pub proof fn with_key_joins(a: [Splat], b: [Splat]) {
  claim every key: u32 { with_key(a + b, key) == with_key(a, key) + with_key(b, key) }
}

pub proof fn ties_join(a: [Splat], b: [Splat], c: [Splat], d: [Splat]) {
  require has_same_ties(a, c), has_same_ties(b, d)

  claim has_same_ties(a + b, c + d)
}

pub proof fn ties_have_same_splats(a: [Splat], b: [Splat]) {
  require has_same_ties(a, b)

  claim every splat in a { b.has(splat) }

  prove every splat in a { b.has(splat) } by { prove with_key(a, splat.key).has(splat) }
}

pub proof fn only_one_stable_sort(a: [Splat], b: [Splat]) {
  require is_in_order(a), is_in_order(b), has_same_ties(a, b)
  decreases a.size

  claim a == b

  if a.size > 0 {
    ties_have_same_splats(a, b)
    ties_have_same_splats(b, a)
    prove a == [a[0]] + a[1..] and b == [b[0]] + b[1..]
    prove with_key(a, a[0].key)[0] == a[0]

    only_one_stable_sort(a[1..], b[1..])
  }
}

// Says that `places` has where each of `sorted` is in `original`, and that they rise by key and
// then by place.
pub spec fn is_ranked(sorted: [Splat], original: [Splat], places: [Int]) -> Bool {
  places.size == sorted.size
    and (every i in 0..sorted.size {
      0 <= places[i] < original.size and sorted[i] == original[places[i]]
    })
    and every i in 0..sorted.size, j in i + 1..sorted.size {
      sorted[i].key < sorted[j].key or (sorted[i].key == sorted[j].key and places[i] < places[j])
    }
}

// No place can be used twice, so a ranked list that's as long as the original has all of it.
pub proof fn ranked_is_stable(sorted: [Splat], original: [Splat], places: [Int]) {
  require is_ranked(sorted, original, places)
  decreases original.size

  claim sorted.size <= original.size
  claim if sorted.size == original.size { is_stable_sort(sorted, original) }

  last = original.size - 1
  if original.size == 0 {
    // A splat would have no place to come from.
    prove if sorted.size > 0 { places[0] < 0 }
  } else if places.find(last) is some(at) {
    (before, after) = (sorted[..at], sorted[at + 1..])
    ranked_is_stable(before + after, original[..last], places[..at] + places[at + 1..])
    if sorted.size == original.size {
      moves_past_other_keys(before, sorted[at], after)
      ties_join(before + after, [sorted[at]], original[..last], [original[last]])
    }
  } else {
    ranked_is_stable(sorted, original[..last], places)
  }
}

pub proof fn moves_past_other_keys(before: [Splat], moved: Splat, after: [Splat]) {
  require every splat in after { splat.key != moved.key }

  claim has_same_ties(before + [moved] + after, before + after + [moved])

  prove with_key(after, moved.key) == []
}

proof fn standard_sort_is_stable(original: [Splat]) {
  require original.size <= Size.max_items()

  claim is_stable_sort(original.sorted_by(splat => splat.key), original)

  places = places_in_order(original)
  ranked = places.map(place => original[place])
  ranking_sorts(original)
  keeps_ties_by_indexes(ranked, original, places, (a, b) => a.key < b.key)
  stable_sorts_agree(
    ranked,
    original.sorted_by(splat => splat.key),
    original,
    (a, b) => a.key < b.key,
  )
}

proof fn ranking_sorts(original: [Splat]) {
  spec places = places_in_order(original)
  spec ranked = places.map(place => original[place])
  claim is_ranked(ranked, original, places) and is_stable_sort(ranked, original)

  ranked_is_stable(ranked, original, places)
}

// The splats' places, in the order of their keys and then of the places themselves.
spec fn places_in_order(splats: [Splat]) -> [Int] {
  decreases splats.size

  claim result.size == splats.size
  claim every place in result { 0 <= place < splats.size }
  claim every place in 0..splats.size { result.count_of(place) == 1 }
  claim every i in 0..result.size, j in i + 1..result.size {
    splats[result[i]].key < splats[result[j]].key
      or (splats[result[i]].key == splats[result[j]].key and result[i] < result[j])
  }

  if splats.size == 0 { return [] }
  last = splats.size - 1
  earlier = places_in_order(splats[..last])
  at = earlier.find_where(place => splats[place].key > splats[last].key) else last
  earlier[..at] + [last] + earlier[at..]
}

// Says that each of the first splats is farther than each of the second.
pub spec fn is_behind(far: [Splat], near: [Splat]) -> Bool {
  every i in 0..far.size, j in 0..near.size { far[i].key < near[j].key }
}

pub proof fn sorts_join(a: [Splat], b: [Splat], far: [Splat], near: [Splat]) {
  require is_stable_sort(a, far), is_stable_sort(b, near), is_behind(far, near)

  claim is_stable_sort(a + b, far + near)

  ties_have_same_splats(a, far)
  ties_have_same_splats(b, near)
}

pub proof fn sort_splits(sorted: [Splat], far: [Splat], near: [Splat]) {
  require is_stable_sort(sorted, far + near), is_behind(far, near)

  claim is_stable_sort(sorted[..far.size], far)

  a = places_in_order(far).map(place => far[place])
  b = places_in_order(near).map(place => near[place])

  // Sorting the two parts apart gives a stable sort of the whole, and there is only one.
  ranking_sorts(far)
  ranking_sorts(near)
  sorts_join(a, b, far, near)
  only_one_stable_sort(sorted, a + b)
}

pub spec fn has_rising_numbers(splats: [Splat]) -> Bool {
  every i in 0..splats.size, j in i + 1..splats.size { splats[i].number < splats[j].number }
}

pub proof fn ties_go_by_number(sorted: [Splat], original: [Splat]) {
  require is_stable_sort(sorted, original), has_rising_numbers(original)

  claim every i in 0..sorted.size, j in i + 1..sorted.size {
    if sorted[i].key == sorted[j].key { sorted[i].number < sorted[j].number }
  }

  ranking_sorts(original)
  only_one_stable_sort(sorted, places_in_order(original).map(place => original[place]))
}
