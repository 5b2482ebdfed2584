// Lemmas about the merges' steps.

part of merging

proof fn ends_decide_tagging(a: [Splat], b: [Splat]) {
  require a.size == window, b.size == window, is_in_order(a), is_in_order(b)
  require top_bits(min(a[0].key, b[0].key)) == top_bits(max(a[window - 1].key, b[window - 1].key))

  claim share_top_bits(a + b)

  (lowest, highest) = (min(a[0].key, b[0].key), max(a[window - 1].key, b[window - 1].key))
  prove every splat in a + b { top_bits(splat.key) == top_bits(lowest) } by {
    top_bits_rise(lowest, splat.key)
    top_bits_rise(splat.key, highest)
  }
}

proof fn window_goes_on(
  left: [Splat],
  right: [Splat],
  i: Int,
  j: Int,
  taken: Int,
  done: [Splat],
  more: [Splat],
) {
  require is_in_order(left), is_in_order(right), is_front(left, right, i, j, done)
  require 0 <= i <= left.size - window, 0 <= j <= right.size - window, 0 <= taken <= window
  require is_on_path(left[i..i + window], right[j..j + window], taken, window - taken)
  require is_stable_sort(
    more,
    left[i..i + window][..taken] + right[j..j + window][..window - taken],
  )

  claim is_front(left, right, i + taken, j + window - taken, done + more)

  (a, b) = (left[i..i + window], right[j..j + window])
  stable_sort_is_merge(a[..taken], b[..window - taken], more)
  prove left[i..][..window] == a and right[j..][..window] == b
  front_is_local(left[i..], right[j..], window, window, taken, window - taken, more)
  front_goes_on(left, right, i, j, taken, window - taken, done, more)
}
