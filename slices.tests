import ./helpers { FewKeys, four_runs, plain_sorted, two_runs }
import ./shares { bounds }

test "a cut counts what a plain sort takes from each run" (a: List<FewKeys>, b: List<FewKeys>) {
  (left, right) = two_runs(a.map(key => u32(key)), b.map(key => u32(key)))
  all = plain_sorted(left + right)
  for diagonal in 0..=all.size {
    from_left = all[..diagonal].count(splat => splat.number < left.size)
    expect cut_at(left, right, diagonal) == Cut { left: from_left, right: diagonal - from_left }
  }
}

test "so do the cuts through four runs" (keys: List<FewKeys>, cuts: [u16; 3]) {
  runs = four_runs(keys.map(key => u32(key)), cuts)
  all = plain_sorted(runs.flatten())
  (left, right) = (Pair { left: runs[0], right: runs[1] }, Pair { left: runs[2], right: runs[3] })
  for diagonal in 0..=all.size {
    (a, b) = pair_cuts_at(left, right, diagonal)
    taken = runs.map(run => run.count(splat => all[..diagonal].has(splat)))
    expect taken == [a.left, a.right, b.left, b.right]
  }
}

test "when every depth is the same, the left run is used up first" {
  (left, right) = two_runs([7; 5], [7; 7])
  cuts = bounds(12, 4).map(diagonal => cut_at(left, right, diagonal))
  expect cuts.map(cut => (cut.left, cut.right)) == [(0, 0), (3, 0), (5, 1), (5, 4), (5, 7)]
}
