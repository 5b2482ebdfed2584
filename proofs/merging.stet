// Lemmas about the merges' steps.

part of merging

proof fn window_goes_on(
  left: [Splat],
  right: [Splat],
  i: Int,
  j: Int,
  taken: Int,
  done: [Splat],
  more: [Splat],
) {
  require is_in_order(left), is_in_order(right), is_front(left, right, i, j, done)
  require 0 <= i <= left.size - window, 0 <= j <= right.size - window, 0 <= taken <= window
  require is_on_path(left[i..i + window], right[j..j + window], taken, window - taken)
  require is_stable_sort(
    more,
    left[i..i + window][..taken] + right[j..j + window][..window - taken],
  )

  claim is_front(left, right, i + taken, j + window - taken, done + more)

  (a, b) = (left[i..i + window], right[j..j + window])
  stable_sort_is_merge(a[..taken], b[..window - taken], more)
  front_goes_on(left, right, i, j, taken, window - taken, done, more)
}

spec fn merge_of_pairs(left: Pair, right: Pair) -> [Splat] {
  plain_merge(left.merged(), right.merged())
}

proof fn front_of_rest(pair: Pair, from: Cut, taken: Cut, out: [Splat]) {
  require pair.is_sorted(), pair.passes(from)
  require is_front(pair.left[from.left..], pair.right[from.right..], taken.left, taken.right, out)

  spec i = from.left + taken.left
  spec j = from.right + taken.right
  claim is_on_path(pair.left, pair.right, i, j) and out == pair.merged()[from.taken()..i + j]

  merge_between(pair.left, pair.right, from.left, from.right, i, j)
}

proof fn batch_goes_on(
  left: Pair,
  right: Pair,
  lefts: Queue,
  rights: Queue,
  taken: Cut,
  done: [Splat],
  more: [Splat],
) {
  require left.is_sorted(), right.is_sorted(), lefts.follows(left), rights.follows(right)
  require is_front(left.merged(), right.merged(), lefts.used(), rights.used(), done)
  require lefts.end - lefts.start >= min(taken.taken(), left.size() - lefts.used())
  require rights.end - rights.start >= min(taken.taken(), right.size() - rights.used())
  require if is_in_order(lefts.waiting()) and is_in_order(rights.waiting()) {
    is_front(lefts.waiting(), rights.waiting(), taken.left, taken.right, more)
  }

  claim is_front(
    left.merged(),
    right.merged(),
    lefts.used() + taken.left,
    rights.used() + taken.right,
    done + more,
  )

  // Each pair's merge is itself a sorted run, along one side of the larger grid.
  merge_is_stable(left.left, left.right)
  merge_is_stable(right.left, right.right)
  front_goes_on(
    left.merged(),
    right.merged(),
    lefts.used(),
    rights.used(),
    taken.left,
    taken.right,
    done,
    more,
  )
}

// Merging what lies between two cuts gives that stretch of the whole merge.
proof fn slice_is_merged(
  left: Pair,
  right: Pair,
  left_start: Cut,
  right_start: Cut,
  left_end: Cut,
  right_end: Cut,
) {
  spec start = left_start.taken() + right_start.taken()
  spec end = left_end.taken() + right_end.taken()

  require left.is_sorted(), right.is_sorted(), start <= end
  require left.passes(left_start),
    left.passes(left_end),
    right.passes(right_start),
    right.passes(right_end)
  require is_on_path(left.merged(), right.merged(), left_start.taken(), right_start.taken())
  require is_on_path(left.merged(), right.merged(), left_end.taken(), right_end.taken())

  claim left_start.left <= left_end.left and left_start.right <= left_end.right
  claim right_start.left <= right_end.left and right_start.right <= right_end.right
  claim left.between(left_start, left_end).is_sorted()
    and right.between(right_start, right_end).is_sorted()
  claim merge_of_pairs(left.between(left_start, left_end), right.between(right_start, right_end))
    == merge_of_pairs(left, right)[start..end]

  // Each pair's merge is itself a sorted run, along one side of the larger grid.
  merge_is_stable(left.left, left.right)
  merge_is_stable(right.left, right.right)
  merge_between(
    left.merged(),
    right.merged(),
    left_start.taken(),
    right_start.taken(),
    left_end.taken(),
    right_end.taken(),
  )
  merge_between(
    left.left, left.right, left_start.left, left_start.right, left_end.left, left_end.right,
  )
  merge_between(
    right.left, right.right, right_start.left, right_start.right, right_end.left, right_end.right,
  )
}
