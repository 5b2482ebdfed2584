import ./helpers { plain_sorted, random_splats, two_runs }

fn merges_like_a_plain_sort(left_keys: [u32], right_keys: [u32]) -> Bool {
  (left, right) = two_runs(left_keys, right_keys)
  var out = copy left
  from_left = merge_windows(left, right, edit out)
  out == plain_sorted(left + right)[..window]
    and from_left == out.count(splat => splat.number < window)
}

// A network that merges every input of two values merges every input.
test "every two windows of two depths merge" {
  keys = List.filled_by(window + 1, n => List.filled(n, u32(0)) + List.filled(window - n, u32(1)))
  for left in keys {
    for right in keys { expect merges_like_a_plain_sort(left, right) }
  }
}

test "windows merge, whatever their keys' top bits are" (top: u8, seed: u16) {
  bits = each(3, tag_key_bits)
  lowest = u32(top >> 2) << tag_key_bits
  keys = random_splats(2 * window, bits, lowest, seed).map(splat => splat.key)
  expect merges_like_a_plain_sort(keys[..window], keys[window..])
}

test "a window is sorted, with ties in their original order" (top: u8, seed: u16) {
  splats = random_splats(window, each(1, 4, tag_key_bits), u32(top >> 2) << tag_key_bits, seed)
  var out = copy splats
  sort_window(splats, edit out)
  expect out == plain_sorted(splats)
}

expect can_tag(0, (1 << tag_key_bits) - 1)
expect not can_tag((1 << tag_key_bits) - 1, 1 << tag_key_bits)
