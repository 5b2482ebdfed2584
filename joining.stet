// Joins the visible splats that the threads found, so that they can be sorted as one list.

part proofs/joining

import parallel
import ./examining { have_found, keyed_between, none_are_between, ranges_join }
import ./scenes { Tile, View }
import ./shares { bounds, is_equal_share }
import ./splat { Splat }

// Joins what the shares found into `out`. One share may have found all of it, so the copying is cut
// into equal slices of its own.
pub fn join_shares(
  found: [Splat],
  shares: [Int],
  counts: [Size],
  edit out: [Splat],
  threads: Size,
) {
  require threads >= 1
  proved require are_inside(found, shares, counts), out.size == counts.sum()

  claim out == joined(found, shares, counts, counts.size)
  claim never panics
  claim terminates

  starts = bounds(out.size, threads)
  parallel.parts(edit out, starts, (k, edit slice) => {
    join_slice(found, shares, counts, starts[k], edit slice, threads)
  })
}

// Fills one thread's slice of the joined splats, which begins `start` splats into them.
fn join_slice(
  found: [Splat],
  shares: [Int],
  counts: [Size],
  start: Size,
  edit slice: [Splat],
  threads: Size,
) {
  proved require are_inside(found, shares, counts), start + slice.size <= counts.sum()
  proved require is_equal_share(slice.size, counts.sum(), threads), counts.sum() <= Size.max_items()

  spec whole = joined(found, shares, counts, counts.size)
  claim slice == whole[start..start + slice.size]
  claim never panics
  claim terminates
  claim never allocates

  var first: Size = 0
  for k, count in counts {
    invariant first == counts[..k].sum()
    invariant every i in 0..min(first - start, slice.size) { slice[i] == whole[start + i] }

    proof share_is_in_joined(found, shares, counts, k, counts.size)
    (low, high) = (max(first, start), min(first + count, start + slice.size))
    if low < high {
      splats = found[shares[k]..shares[k] + count]
      slice[low - start..high - start].copy_from(splats[low - first..high - first])
    }

    first += count
  }
}
