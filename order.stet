// What it means to be sorted stably. Only claims and proofs use this file.

part proofs/order

import ./splat { Splat }

pub spec fn is_in_order(run: [Splat]) -> Bool {
  every i in 0..run.size, j in i..run.size { run[i].key <= run[j].key }
}

// The splats at one depth, in the order that they have.
pub spec fn with_key(splats: [Splat], key: u32) -> [Splat] {
  splats.filter(splat => splat.key == key)
}

// Says that at each depth, both lists have the same splats in the same order. So none has been
// lost, repeated or changed, and no two that tie have traded places.
pub spec fn has_same_ties(a: [Splat], b: [Splat]) -> Bool {
  a.size == b.size and every key: u32 { with_key(a, key) == with_key(b, key) }
}

pub spec fn is_stable_sort(sorted: [Splat], original: [Splat]) -> Bool {
  is_in_order(sorted) and has_same_ties(sorted, original)
}

// Only one list fits that description, and it's what the standard library's stable sort gives.
pub proof fn stable_sort_is_standard(sorted: [Splat], original: [Splat]) {
  require is_stable_sort(sorted, original), original.size <= Size.max_items()

  claim sorted == original.sorted_by(splat => splat.key)

  standard_sort_is_stable(original)
  only_one_stable_sort(sorted, original.sorted_by(splat => splat.key))
}
