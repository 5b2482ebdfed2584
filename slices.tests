import ./helpers { FewKeys, plain_sorted, two_runs }

expect bounds(10, 4) == [0, 3, 6, 8, 10]
expect bounds(2, 4) == [0, 1, 2, 2, 2]
expect bounds(0, 1) == [0, 0]

test "a cut counts what a plain sort takes from each run" (a: List<FewKeys>, b: List<FewKeys>) {
  (left, right) = two_runs(a.map(key => u32(key)), b.map(key => u32(key)))
  all = plain_sorted(left + right)
  for diagonal in 0..=all.size {
    from_left = all[..diagonal].count(splat => splat.number < left.size)
    expect cut_at(left, right, diagonal) == Cut { left: from_left, right: diagonal - from_left }
  }
}

test "when every depth is the same, the left run is used up first" {
  (left, right) = two_runs([7; 5], [7; 7])
  cuts = bounds(12, 4).map(diagonal => cut_at(left, right, diagonal))
  expect cuts.map(cut => (cut.left, cut.right)) == [(0, 0), (3, 0), (5, 1), (5, 4), (5, 7)]
}
