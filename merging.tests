import ./helpers { FewKeys, plain_sorted, random_splats, two_runs }

type Threads = Int where 1 <= it <= 20

fn merges_like_a_plain_sort(left_keys: [u32], right_keys: [u32], threads: Threads) -> Bool {
  (left, right) = two_runs(left_keys, right_keys)

  // No real splat has this number, so a gap between slices would show.
  var out = List.filled(left.size + right.size, Splat { key: 0, number: u32.max_value() })
  merge_shared(left, right, edit out, threads)
  out == plain_sorted(left + right)
}

test "any two runs merge" (left: List<u32>, right: List<u32>, threads: Threads) {
  expect merges_like_a_plain_sort(left, right, threads)
}

test "runs full of ties merge" (left: List<FewKeys>, right: List<FewKeys>, threads: Threads) {
  expect merges_like_a_plain_sort(left.map(key => u32(key)), right.map(key => u32(key)), threads)
}

test "every pair of short runs with two depths merges" {
  runs = List.filled_by(25, n => List.filled(n / 5, u32(0)) + List.filled(n % 5, u32(1)))
  for left in runs {
    for right in runs {
      for threads in 1..=5 { expect merges_like_a_plain_sort(left, right, threads) }
    }
  }
}

test "long runs merge when one is before, tied with or after the other" {
  left = List.filled(each(1, 100), u32(1))
  right = List.filled(each(1, 77), u32(each(0, 1, 2)))
  expect merges_like_a_plain_sort(left, right, each(1, 3, 20))
}

test "runs of many windows merge, with ties and across the keys' top bits" (seed: u16) {
  bits = each(2, 12, 28, 32)
  keys = random_splats(700, bits, seed: seed).map(splat => splat.key)
  middle = each(20, 350, 600)
  expect merges_like_a_plain_sort(keys[..middle], keys[middle..], each(1, 3))
}
