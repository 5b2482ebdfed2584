// Why merging neighboring runs in rounds leaves one sorted run.

part of splatsort

// Where run `k` starts, or the end if there are fewer runs than that.
spec fn run_start(k: Int, run_size: Int, size: Int) -> Int {
  require 0 <= size

  claim 0 <= result <= size

  (k * run_size).clamp(0, size)
}

spec fn run(splats: [Splat], run_size: Int, k: Int) -> [Splat] {
  start = run_start(k, run_size, splats.size)
  splats[start..max(start, run_start(k + 1, run_size, splats.size))]
}

// Says that the splats are in sorted runs of this size, apart from a shorter last one.
spec fn has_runs(splats: [Splat], run_size: Int) -> Bool {
  opaque

  every k in 0..splats.size { is_in_order(run(splats, run_size, k)) }
}

// Says that the first `count` runs are each the stable sort of what `original` had there.
spec fn has_done(splats: [Splat], original: [Splat], run_size: Int, count: Int) -> Bool {
  end = run_start(count, run_size, splats.size)
  splats.size == original.size
    and has_same_ties(splats[..end], original[..end])
    and every k in 0..count {
      is_stable_sort(run(splats, run_size, k), run(original, run_size, k))
    }
}

proof fn one_more_run(before: [Splat], after: [Splat], original: [Splat], run_size: Int, k: Int) {
  spec start = run_start(k, run_size, original.size)

  require run_size >= 1, k >= 0, has_done(before, original, run_size, k), after.size == before.size
  require after[..start] == before[..start],
    is_stable_sort(run(after, run_size, k), run(original, run_size, k))

  claim has_done(after, original, run_size, k + 1)

  end = run_start(k + 1, run_size, original.size)
  ties_join(after[..start], after[start..end], original[..start], original[start..end])
}

proof fn all_runs_are_done(splats: [Splat], original: [Splat], run_size: Int, count: Int) {
  require run_size >= 1,
    count * run_size >= splats.size,
    has_done(splats, original, run_size, count)

  claim has_same_ties(splats, original) and has_runs(splats, run_size)
}

proof fn any_run_is_sorted(splats: [Splat], run_size: Int, k: Int) {
  require run_size >= 1, k >= 0, has_runs(splats, run_size)

  claim is_in_order(run(splats, run_size, k))
}

proof fn four_runs_are_sorted(splats: [Splat], run_size: Int, k: Int) {
  require run_size >= 1, k >= 0, has_runs(splats, run_size)

  claim is_in_order(run(splats, run_size, 4 * k)) and is_in_order(run(splats, run_size, 4 * k + 1))
  claim is_in_order(run(splats, run_size, 4 * k + 2))
    and is_in_order(run(splats, run_size, 4 * k + 3))
}

proof fn four_runs_merge(left: Pair, right: Pair) {
  require left.is_sorted(), right.is_sorted()

  claim is_stable_sort(
    plain_merge(left.merged(), right.merged()),
    left.left + left.right + (right.left + right.right),
  )

  merge_is_stable(left.left, left.right)
  ties_join(left.merged(), right.merged(), left.left + left.right, right.left + right.right)
}

proof fn rounds_are_enough(splats: [Splat], run_size: Size, run_count: Int, rounds: Int) {
  require run_size >= 1, 1 <= run_count <= 1 << 56, run_count * run_size >= splats.size
  require 0 <= rounds <= 32,
    2 * rounds >= (run_count - 1).bit_width(),
    has_runs(splats, run_size << (2 * rounds))

  claim is_in_order(splats)

  any_run_is_sorted(splats, run_size << (2 * rounds), 0)
}
