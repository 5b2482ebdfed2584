// Stable merges of sorted runs.

part proofs/merging

import parallel
import ./merge_model {
  follows_path, front_goes_on, is_front, merge_between, merge_is_stable, path_gives_plain_merge,
  plain_merge, stable_sort_is_merge,
}
import ./networks { can_tag, merge_windows, share_top_bits, window }
import ./order { is_in_order, is_stable_sort }
import ./prefetching { prefetch_distance, prefetch_lines }
import ./shares { bounds, is_equal_share }
import ./slices { Cut, Pair, cut_at, is_on_path, pair_cuts_at }
import ./splat { Splat }

// A merge of four runs writes this many splats between looks at its two queues, and refills a queue
// with this many. Both queues then stay in a core's fastest cache.
const batch_size = 256
const refill_size = 768

// Merges four sorted runs into `out`, which is cut into one slice for each thread. Any of the runs
// may be empty.
//
// Merging is limited by the speed of memory, and four runs at once cross it half as often as two.
pub fn merge_shared(left: Pair, right: Pair, edit out: [Splat], threads: Size) {
  require out.size == left.size() + right.size(), threads >= 1
  proved require left.is_sorted(), right.is_sorted()

  claim out == plain_merge(plain_merge(left.left, left.right), plain_merge(right.left, right.right))
  claim never panics
  claim terminates
  claim never uses merge_front except [fill_slice]

  // Every merge is cut for all of these threads, and never for fewer.
  claim bounds called
  claim before bounds(size, count) { size == (old out).size and count == threads }

  diagonals = bounds(out.size, threads)
  parallel.parts(edit out, diagonals, (k, edit slice) => {
    fill_slice(left, right, diagonals[k], edit slice, threads)
  })
}

// Fills one thread's slice of a merge, which begins `start` splats into it.
fn fill_slice(left: Pair, right: Pair, start: Int, edit slice: [Splat], threads: Size) {
  require 0 <= start <= left.size() + right.size() - slice.size, threads >= 1
  proved require left.is_sorted(), right.is_sorted()

  // No thread is left with more than its share, or with less.
  proved require is_equal_share(slice.size, left.size() + right.size(), threads)

  claim slice == merge_of_pairs(left, right)[start..start + slice.size]
  claim never panics
  claim terminates
  claim never allocates

  (left_start, right_start) = pair_cuts_at(left, right, start)
  (left_end, right_end) = pair_cuts_at(left, right, start + slice.size)
  proof slice_is_merged(left, right, left_start, right_start, left_end, right_end)
  merge_pairs(left.between(left_start, left_end), right.between(right_start, right_end), edit slice)
}

// Merges four runs on one thread. Each pair is merged a little at a time into a queue, and the two
// queues are merged into `out`.
fn merge_pairs(left: Pair, right: Pair, edit out: [Splat]) {
  require out.size == left.size() + right.size()
  proved require left.is_sorted(), right.is_sorted()

  claim out == merge_of_pairs(left, right)
  claim never panics
  claim terminates
  claim never allocates

  if left.size() == 0 or right.size() == 0 {
    only = if left.size() == 0 { right } else { left }
    _ = merge_front(only.left, only.right, edit out)
    return
  }

  var lefts = Queue {}, rights = Queue {}
  var start: Size = 0
  while start < out.size {
    invariant is_front(left.merged(), right.merged(), lefts.used(), rights.used(), out[..start])

    lefts.refill(left)
    rights.refill(right)
    end = min(start + batch_size, out.size)
    spec done = out[..start]
    taken = merge_front(lefts.waiting(), rights.waiting(), edit out[start..end])
    proof batch_goes_on(left, right, lefts, rights, taken, done, out[start..end])

    lefts.start += taken.left
    rights.start += taken.right
    start = end
  }
}

// The next splats of a pair's merge.
type Queue {
  splats: [Splat; batch_size + refill_size] =
    [Splat { key: 0, number: 0 }; batch_size + refill_size],
  start: Size = 0,
  end: Size = 0,
  merged: Cut = Cut { left: 0, right: 0 },
}

fn Queue.waiting(self) -> [Splat] { @splats[@start..@end] }

// How many splats have left the queue.
spec fn Queue.used(self) -> Int { @merged.taken() - (@end - @start) }

// Says that the waiting splats are the next ones of the pair's merge.
spec fn Queue.follows(self, pair: Pair) -> Bool {
  @start <= @end <= @splats.size
    and 0 <= @used()
    and pair.passes(@merged)
    and @splats[@start..@end] == pair.merged()[@used()..@merged.taken()]
}

// Sees that a batch of splats is waiting, or else all that the pair has left.
fn Queue.refill(edit self, pair: Pair) {
  proved require pair.is_sorted(), @follows(pair)

  claim @follows(pair) and @used() == (old self).used()
  claim @end - @start >= min(batch_size, pair.size() - @used())
  claim never panics

  waiting = @end - @start
  if waiting >= batch_size { return }

  rest = pair.between(@merged, pair.end())
  @splats.copy_items(@start, 0, waiting)
  (@start, @end) = (0, waiting + min(refill_size, rest.size()))
  taken = merge_front(rest.left, rest.right, edit @splats[waiting..@end])
  proof front_of_rest(pair, @merged, taken, @splats[waiting..@end])

  @merged = Cut { left: @merged.left + taken.left, right: @merged.right + taken.right }
}

// Fills `out` with the first splats of a merge, and returns how many came from each run.
fn merge_front(left: [Splat], right: [Splat], edit out: [Splat]) -> Cut {
  require out.size <= left.size + right.size

  spec is_sorted = is_in_order(left) and is_in_order(right)
  claim result.taken() == out.size and result.left <= left.size and result.right <= right.size
  claim if is_sorted { is_front(left, right, result.left, result.right, out) }
  claim never panics
  claim terminates

  var i: Size = 0, j: Size = 0
  while i + j < out.size {
    decreases out.size - i - j
    invariant if is_sorted { is_front(left, right, i, j, out[..i + j]) }

    spec before = out[..i + j]
    fast = merge_by_windows(left[i..], right[j..], edit out[i + j..])
    prove if is_sorted {
      is_front(left, right, i + fast.left, j + fast.right, before + out[i + j..][..fast.taken()])
    } by {
      front_goes_on(left, right, i, j, fast.left, fast.right, before, out[i + j..][..fast.taken()])
    }

    (i, j) = (i + fast.left, j + fast.right)

    // One window is merged plainly, to get past whatever stopped the network.
    size = min(window, out.size - i - j)
    spec done = out[..i + j]
    slow = merge_plainly(left[i..], right[j..], edit out[i + j..i + j + size])
    prove if is_sorted {
      is_front(left, right, i + slow.left, j + slow.right, done + out[i + j..i + j + size])
    } by {
      front_goes_on(left, right, i, j, slow.left, slow.right, done, out[i + j..i + j + size])
    }

    (i, j) = (i + slow.left, j + slow.right)
  }

  Cut { left: i, right: j }
}

// Does what `merge_front` does, without the network.
inline fn merge_plainly(left: [Splat], right: [Splat], edit out: [Splat]) -> Cut {
  require out.size <= left.size + right.size

  spec is_sorted = is_in_order(left) and is_in_order(right)
  claim result.taken() == out.size and result.left <= left.size and result.right <= right.size
  claim if is_sorted { is_front(left, right, result.left, result.right, out) }

  cut = cut_at(left, right, out.size)
  (a, b) = (left[..cut.left], right[..cut.right])
  merge(a, b, edit out)
  prove if is_sorted { out == plain_merge(a, b) } by { path_gives_plain_merge(a, b, out, 0, 0) }
  cut
}

// Starts a merge, and goes on for as long as there are whole windows that the network can take.
simd fn merge_by_windows(left: [Splat], right: [Splat], edit out: [Splat]) -> Cut {
  spec is_sorted = is_in_order(left) and is_in_order(right)
  claim result.left <= left.size and result.right <= right.size
  claim result.left + result.right <= out.size
  claim if is_sorted {
    is_front(left, right, result.left, result.right, out[..result.taken()])
  }

  claim never panics

  var i: Size = 0, j: Size = 0
  while i + window <= left.size and j + window <= right.size and i + j + window <= out.size {
    (a, b) = (left[i..i + window], right[j..j + window])
    if not can_tag(min(a[0].key, b[0].key), max(a[window - 1].key, b[window - 1].key)) { break }

    // The windows are sorted, so every key in them lies between the two that were tested.
    prove if is_sorted { share_top_bits(a + b) }

    prefetch_lines(left, i + prefetch_distance, window)
    prefetch_lines(right, j + prefetch_distance, window)
    prefetch_lines(out, i + j + prefetch_distance, window)
    spec before = out[..i + j]
    taken = merge_windows(a, b, edit out[i + j..i + j + window])
    prove if is_sorted {
      is_front(left, right, i + taken, j + window - taken, before + out[i + j..i + j + window])
    } by {
      window_goes_on(left, right, i, j, taken, before, out[i + j..i + j + window])
    }

    (i, j) = (i + taken, j + window - taken)
  }

  Cut { left: i, right: j }
}

// Merges on one thread, from both ends at once. Each step has to wait for the comparison before it,
// so two independent chains of steps keep a core busier than one does.
fn merge(left: [Splat], right: [Splat], edit out: [Splat]) {
  require out.size == left.size + right.size

  spec is_sorted = is_in_order(left) and is_in_order(right)
  claim if is_sorted { follows_path(left, right, out, 0, out.size) }
  claim never panics
  claim never allocates

  // What remains to be merged is left[i..i_end] and right[j..j_end].
  var i = 0, j = 0, i_end = left.size, j_end = right.size
  loop {
    decreases i_end - i + j_end - j
    invariant 0 <= i <= i_end <= left.size, 0 <= j <= j_end <= right.size
    invariant if is_sorted { has_merged_ends(left, right, out, i, j, i_end, j_end) }

    // Neither run can be used up in this many steps, so the steps don't test for it.
    steps = min(i_end - i, j_end - j) / 2
    if steps == 0 { break }

    spec remaining = i_end - i + j_end - j
    for step in 0..steps {
      invariant i_end - i + j_end - j == remaining - 2 * step
      invariant if is_sorted { has_merged_ends(left, right, out, i, j, i_end, j_end) }

      place_first(left, right, edit out, edit i, edit j)
      place_last(left, right, edit out, edit i_end, edit j_end)
    }
  }

  while i < i_end and j < j_end {
    invariant if is_sorted { has_merged_ends(left, right, out, i, j, i_end, j_end) }

    place_first(left, right, edit out, edit i, edit j)
  }

  out[i + j..i_end + j].copy_from(left[i..i_end])
  out[i_end + j..i_end + j_end].copy_from(right[j..j_end])
}

// Says that both ends of a merge are on its path, and have filled `out` correctly so far.
spec fn has_merged_ends(
  left: [Splat],
  right: [Splat],
  out: [Splat],
  i: Int,
  j: Int,
  i_end: Int,
  j_end: Int,
) -> Bool {
  is_on_path(left, right, i, j)
    and is_on_path(left, right, i_end, j_end)
    and follows_path(left, right, out, 0, i + j)
    and follows_path(left, right, out, i_end + j_end, out.size)
}

// Places the first of the splats that remain, which on a tie is the left run's. The comparison is
// unpredictable, so it's used as a number and not for a branch.
inline fn place_first(left: [Splat], right: [Splat], edit out: [Splat], edit i: Int, edit j: Int) {
  a = left[i]
  b = right[j]
  is_right_first = b.key < a.key
  out[i + j] = if is_right_first { b } else { a }
  i += Int(not is_right_first)
  j += Int(is_right_first)
}

// Places the last of the splats that remain, which on a tie is the right run's.
inline fn place_last(
  left: [Splat],
  right: [Splat],
  edit out: [Splat],
  edit i_end: Int,
  edit j_end: Int,
) {
  a = left[i_end - 1]
  b = right[j_end - 1]
  is_left_last = b.key < a.key
  out[i_end + j_end - 1] = if is_left_last { a } else { b }
  i_end -= Int(is_left_last)
  j_end -= Int(not is_left_last)
}
