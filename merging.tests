import ./helpers { FewKeys, four_runs, plain_sorted, random_splats, two_runs }

type Threads = Int where 1 <= it <= 20

fn merges_like_a_plain_sort(left_keys: [u32], right_keys: [u32], threads: Threads) -> Bool {
  (left, right) = two_runs(left_keys, right_keys)
  four_merge_like_a_plain_sort([copy left, copy right, [], []], threads)
    and four_merge_like_a_plain_sort([[], left, right, []], threads)
}

fn four_merge_like_a_plain_sort(runs: [List<Splat>], threads: Threads) -> Bool {
  all = runs.flatten()

  // No real splat has this number, so a gap between slices would show.
  var out = List.filled(all.size, Splat { key: 0, number: u32.max_value() })
  (left, right) = (Pair { left: runs[0], right: runs[1] }, Pair { left: runs[2], right: runs[3] })
  merge_shared(left, right, edit out, threads)
  out == plain_sorted(all)
}

test "any two runs merge" (left: List<u32>, right: List<u32>, threads: Threads) {
  expect merges_like_a_plain_sort(left, right, threads)
}

test "runs full of ties merge" (left: List<FewKeys>, right: List<FewKeys>, threads: Threads) {
  expect merges_like_a_plain_sort(left.map(key => u32(key)), right.map(key => u32(key)), threads)
}

test "every pair of short runs with two depths merges" {
  runs = List.filled_by(25, n => List.filled(n / 5, u32(0)) + List.filled(n % 5, u32(1)))
  for left in runs {
    for right in runs {
      for threads in 1..=5 { expect merges_like_a_plain_sort(left, right, threads) }
    }
  }
}

test "long runs merge when one is before, tied with or after the other" {
  left = List.filled(each(1, 100), u32(1))
  right = List.filled(each(1, 77), u32(each(0, 1, 2)))
  expect merges_like_a_plain_sort(left, right, each(1, 3, 20))
}

test "runs of many windows merge, with ties and across the keys' top bits" (seed: u16) {
  bits = each(2, 12, 28, 32)
  keys = random_splats(700, bits, seed: seed).map(splat => splat.key)
  middle = each(20, 350, 600)
  expect merges_like_a_plain_sort(keys[..middle], keys[middle..], each(1, 3))
}

test "any four runs merge" (keys: List<u32>, cuts: [u16; 3], threads: Threads) {
  expect four_merge_like_a_plain_sort(four_runs(keys.repeat(3), cuts), threads)
}

test "four runs merge when their queues have to be refilled" {
  keys = random_splats(4000, each(0, 3, 14, 32)).map(splat => splat.key)
  cuts: [u16; 3] = each([1000, 2000, 3000], [5, 3100, 3990], [0, 10, 1500])
  expect four_merge_like_a_plain_sort(four_runs(keys, cuts), each(1, 3))
}
