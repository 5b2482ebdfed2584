import ./helpers { numbered, plain_sorted, random_splats, shuffled_clusters }

fn sorts_like_a_plain_sort(splats: [Splat]) -> Bool {
  var sorted = copy splats, spare = copy splats
  var counts = List.filled(counts_needed(splats.size), u32(7))
  sort_cached(edit sorted, edit spare, edit counts)
  sorted == plain_sorted(splats)
}

test "any splats are sorted" (keys: List<u32>) {
  expect sorts_like_a_plain_sort(numbered(keys.repeat(each(1, 9))))
}

test "every size up to a few windows is sorted" {
  bits = each(2, 20, 32)
  for size in 0..=3 * window + 3 {
    expect sorts_like_a_plain_sort(random_splats(size, bits, seed: size))
  }
}

test "keys of every width are sorted, at both ends and in the middle of the keys' range" {
  bits = each(0..33)
  room = (1 << 32) - (1 << bits)
  expect sorts_like_a_plain_sort(random_splats(500, bits, lowest: u32(each(0, room / 2, room))))
}

test "groups that are too large for the network are sorted again" (seed: u16) {
  expect sorts_like_a_plain_sort(shuffled_clusters([32, 24, 16, 9, 3, 0], 40, seed))
}

test "there are counts enough for the widest digits, one inside another" {
  wide = numbered([1 << 31, 1 << 18])
  expect sorts_like_a_plain_sort(wide + random_splats(1 << 15, 6))
}
