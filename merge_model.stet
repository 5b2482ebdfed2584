// What a merge has to produce. Only proofs use this file.

part proofs/merge_model

import ./order { is_in_order, is_stable_sort, only_one_stable_sort, with_key }
import ./slices { is_on_path }
import ./splat { Splat }

// The textbook stable merge, in which a tie goes to the left run.
pub spec fn plain_merge(left: [Splat], right: [Splat]) -> [Splat] {
  decreases left.size + right.size

  claim result.size == left.size + right.size

  if left.size == 0 { return right }
  if right.size == 0 { return left }
  if left[0].key <= right[0].key {
    [left[0]] + plain_merge(left[1..], right)
  } else {
    [right[0]] + plain_merge(left, right[1..])
  }
}

// Says that `out` is how the merge starts, and that it takes `i` and `j` splats from the two runs.
pub spec fn is_front(left: [Splat], right: [Splat], i: Int, j: Int, out: [Splat]) -> Bool {
  is_on_path(left, right, i, j) and out == plain_merge(left[..i], right[..j])
}

// Says that each position in `from..to` holds the splat that's next where the merge's path crosses
// that diagonal. Unlike `plain_merge`, it can describe one slice without those before it.
pub spec fn follows_path(left: [Splat], right: [Splat], out: [Splat], from: Int, to: Int) -> Bool {
  out.size == left.size + right.size and every i in 0..=left.size, j in 0..=right.size {
    if from <= i + j < min(to, out.size) and is_on_path(left, right, i, j) {
      out[i + j] == if is_left_next(left, right, i, j) { left[i] } else { right[j] }
    }
  }
}

spec fn is_left_next(left: [Splat], right: [Splat], i: Int, j: Int) -> Bool {
  0 <= i < left.size and 0 <= j and (j >= right.size or left[i].key <= right[j].key)
}
