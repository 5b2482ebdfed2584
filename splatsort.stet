// A stable parallel merge sort that puts translucent splats in back-to-front order.
//
//     var splats = List.filled_by(depths.size, i => Splat.at_depth(depths[i], u32(i)))
//     splatsort.sort(edit splats, threads: cores.count())
//
// It can also start from a scene, and give the numbers of the splats that a camera sees.
//
//     numbers = splatsort.drawing_order(scene, view, threads: cores.count())
//
// A sort goes like this, and drawing.stet puts its own steps around one.
// 1. Each thread sorts one run (runs.stet). A sample of its keys divides it into buckets that fit
//    in the cache (buckets.stet), and one pass deals the splats into them (blocks.stet). A counting
//    pass cuts each bucket into small groups (cached.stet), which a sorting network finishes
//    (networks.stet).
// 2. Neighboring runs are merged four at a time, in rounds, back and forth between two buffers.
// 3. Every merge is cut into one equal slice for each thread. A binary search finds where a slice
//    starts in each run (slices.stet), and its thread then fills it alone (merging.stet).
//
// The run sort's two recursions each drop a bit of the key at every level, so neither is more than
// 33 levels deep. Stet doesn't take that as a limit on the stack, which is why the claims allow a
// panic for "deep recursion".

pub module

part drawing, proofs/rounds

import parallel
import ./buffers { Buffer }
import ./examining { all_ranks_are_keyed, examine_shares }
import ./joining { join_shares, joined_is_keyed }
import ./keying { keyed, sorting_gives_drawing_order }
import ./merge_model { merge_is_stable, plain_merge }
import ./merging { merge_shared }
import ./order { has_same_ties, is_in_order, is_stable_sort, stable_sort_is_standard, ties_join }
import ./picking { is_pick_of }
import ./runs { Workspace, sort_run }
import ./scenes { max_splats, splat_count }
import ./sections { Sections }
import ./shares { bounds, is_equal_share }
import ./slices { Pair }
import ./splat
import ./view_model {
  is_drawing_order, is_in_tiles, only_picked_are_drawn, picked_size, placed_scene, scene_size,
}

// A depth key and a splat's number, in eight bytes. Make one with `Splat.at_depth(depth, number)`,
// or as `Splat { key, number }` with a key of your own that's smallest for the farthest splat.
pub type Splat = splat.Splat

// A slice with fewer splats than this takes about as long to hand to a thread as to fill.
const min_slice_size = 8192

// Sorts the splats back to front, and keeps those at equal depth in their original order. It uses
// up to `threads` threads, and gives the same result for any number of them.
pub fn sort(edit splats: [Splat], threads: Int) {
  require threads >= 1

  claim splats == (old splats).sorted_by(item => item.key)
  claim is_stable_sort(splats, old splats)
  claim never panics except ["deep recursion"]
  claim terminates

  // It leaves the work to `sort_with_scratch`, with all the threads, so that's how it's shared.
  claim sort_with_scratch called
  claim before sort_with_scratch(threads: passed) { passed == threads }
  claim before merge_shared(threads: sharing) { is_fair_use(sharing, (old splats).size, threads) }

  // It makes one scratch buffer, of the input's size.
  claim new_scratch.calls.size <= 1
  claim before new_scratch(size) { size == (old splats).size }

  var scratch = new_scratch(splats.size)
  sort_with_scratch(edit splats, edit scratch, threads)
}

// Makes a buffer with which `sort_with_scratch` can sort up to `size` splats.
pub fn new_scratch(size: Size) -> List<Splat> {
  claim result.size == size

  List.filled(size, Splat { key: 0, number: 0 })
}

// Sorts as `sort` does, but with the caller's buffer, so that one can serve every frame. What the
// buffer holds doesn't matter, and its first `splats.size` items may be overwritten.
pub fn sort_with_scratch(edit splats: [Splat], edit scratch: [Splat], threads: Int) {
  require threads >= 1, scratch.size >= splats.size

  claim splats == (old splats).sorted_by(item => item.key)
  claim is_stable_sort(splats, old splats)
  claim never panics except ["deep recursion"]
  claim terminates
  claim scratch[splats.size..] == (old scratch)[splats.size..]
  claim never uses new_scratch

  // Each thread gets one run, and has a share in every merge.
  spec size = (old splats).size
  claim before sort_runs(run_size: each_run) {
    each_run == size.ceil_div(useful_threads(size, threads))
  }

  claim before merge_shared(threads: sharing) { is_fair_use(sharing, size, threads) }
  claim if size >= 16_384 and threads >= 2 { merge_shared called }
  claim never uses merging.merge_front except [merge_shared]
  claim never uses sort_run except [sort_runs]

  sort_on(edit splats, edit scratch[..splats.size], useful_threads(splats.size, threads))
  proof stable_sort_is_standard(splats, old splats)
}

// Says that a job has all the threads that were asked for, or else the most that its size allows.
spec fn is_fair_use(used: Int, size: Int, threads: Int) -> Bool {
  1 <= used <= threads
    and (used == 1 or 4096 * used * used <= size)
    and (used == threads or size < 4096 * (used + 1) * (used + 1))
}

// Returns how many of the threads are worth using. The smallest slices are those of the first
// merges, which join two or more of t runs and are cut t ways, so they hold about 2 * size / t^2
// splats or more.
fn useful_threads(size: Size, threads: Int) -> Size {
  require threads >= 1

  claim is_fair_use(result, size, threads)

  (2 * size / min_slice_size).isqrt().clamp(1, threads)
}

// Sorts a run on each thread, and then merges neighboring runs in rounds until one is left.
fn sort_on(edit splats: [Splat], edit scratch: [Splat], threads: Size) {
  require scratch.size == splats.size, threads >= 1

  claim is_stable_sort(splats, old splats)
  claim never panics except ["deep recursion"]
  claim terminates

  if splats.is_empty() { return }
  run_size = splats.size.ceil_div(threads)
  run_count = splats.size.ceil_div(run_size)

  // Merging in twos would take log2 of `run_count` rounds, rounded up, which is the bit width of
  // one less. A round of fours does the work of two of those.
  rounds = (run_count - 1).bit_width().ceil_div(2)

  // Each round moves the splats to the other buffer, and the last has to leave them in `splats`.
  var holder: Buffer = if rounds % 2 == 0 { :input } else { :scratch }
  sort_runs(edit splats, edit scratch, run_size, holder)
  for round in 0..rounds {
    invariant (holder is :input) == ((rounds - round) % 2 == 0)
    invariant has_same_ties(holder.contents(splats, scratch), old splats)
    invariant has_runs(holder.contents(splats, scratch), run_size << (2 * round))

    match holder {
      :input => merge_fours(splats, edit scratch, run_size << (2 * round), threads)
      :scratch => merge_fours(scratch, edit splats, run_size << (2 * round), threads)
    }

    prove run_size << (2 * (round + 1)) == 4 * (run_size << (2 * round))
    holder = holder.other()
  }

  proof rounds_are_enough(splats, run_size, run_count, rounds)
}

// Sorts each run on a thread of its own, and leaves them all in the buffer that `into` names.
fn sort_runs(edit splats: [Splat], edit scratch: [Splat], run_size: Size, into: Buffer) {
  require scratch.size == splats.size, run_size >= 1

  spec size = (old splats).size
  claim has_same_ties(into.contents(splats, scratch), old splats)
  claim has_runs(into.contents(splats, scratch), run_size)

  // No splat leaves its run, so the work can't be done in fewer and longer ones.
  claim every k in 0..size.ceil_div(run_size) {
    is_stable_sort(run(into.contents(splats, scratch), run_size, k), run(old splats, run_size, k))
  }

  claim never panics except ["deep recursion"]
  claim terminates

  run_count = splats.size.ceil_div(run_size)
  parallel.each_index(run_count, k => {
    // The later runs are untouched,
    invariant splats[run_start(k, run_size, size)..] == (old splats)[run_start(k, run_size, size)..]

    // and the earlier ones are sorted.
    invariant has_done(into.contents(splats, scratch), old splats, run_size, k)

    spec before = into.contents(splats, scratch)
    var work = Workspace(splats.chunk_up_to(k, run_size).size)
    sort_run(
      edit splats.chunk_up_to(k, run_size),
      edit scratch.chunk_up_to(k, run_size),
      into,
      edit work,
    )
    proof one_more_run(before, into.contents(splats, scratch), old splats, run_size, k)
  })
}

// Merges each four neighboring runs into one, with all the threads sharing each merge. Missing runs
// at the end count as empty, so that even copying a last run that's alone is shared.
fn merge_fours(from: [Splat], edit to: [Splat], run_size: Size, threads: Size) {
  require to.size == from.size, run_size >= 1, threads >= 1
  proved require has_runs(from, run_size)

  claim has_same_ties(to, from) and has_runs(to, 4 * run_size)
  claim never panics
  claim terminates

  merges = from.size.ceil_div(4 * run_size)
  for k in 0..merges {
    invariant has_done(to, from, 4 * run_size, k)

    start = k * 4 * run_size
    middle = min(start + 2 * run_size, from.size)
    end = min(middle + 2 * run_size, from.size)
    (left, right) = (pair_of(from[start..middle], run_size), pair_of(from[middle..end], run_size))
    spec before = to[..]
    proof four_runs_are_sorted(from, run_size, k)
    prove left.is_sorted() and right.is_sorted()
    prove from[start..end] == left.left + left.right + (right.left + right.right)
    merge_shared(left, right, edit to[start..end], threads)
    proof four_runs_merge(left, right)
    prove is_stable_sort(to[start..end], from[start..end])
    proof one_more_run(before, to, from, 4 * run_size, k)
  }

  proof all_runs_are_done(to, from, 4 * run_size, merges)
}

fn pair_of(runs: [Splat], run_size: Size) -> Pair {
  middle = min(run_size, runs.size)
  Pair { left: runs[..middle], right: runs[middle..] }
}
