// Sorts one run on one thread. A long run is dealt into buckets that fit in the core's cache, and
// each of those is then sorted there, so that the run only crosses memory twice.

part proofs/runs

import ./blocks { Chain, are_dealt, block_size, deal }
import ./buckets { Buckets, Span, every_key, max_buckets, span_is_bucket, span_is_narrower }
import ./buffers { Buffer }
import ./cached {
  Digit, are_enough_counts, count, counts_needed, counts_to_starts, digit_leaves_enough,
  digit_suits_all, distribute, distributed_is_ready, key_width, less_needs_fewer,
  nothing_is_distributed, sort_cached, sort_groups,
}
import ./networks { window }
import ./order {
  has_same_ties, is_behind, is_in_order, is_stable_sort, sorts_join, ties_have_same_splats,
  with_key, with_key_joins,
}
import ./splat { Splat }

// Up to this size, a run and its scratch space stay in a core's cache.
const max_cached_size = 1 << 16

// A run gets a bucket for about this many splats, as far as the limits on buckets allow.
const bucket_size_goal = 4096
const min_buckets = 128

const sample_size = 1024

// The little memory that sorting a run needs, besides the two buffers. For a long run, `splats`
// holds the sample, then the open blocks, and then each bucket as it's sorted. A run that fits in
// the cache only needs the counts.
pub type Workspace { splats: List<Splat>, counts: List<u32>, links: List<Size> }

// Tests lower `max_cached`, so that short runs are split too.
pub fn Workspace.new(run_size: Size, max_cached: Size = max_cached_size) -> Workspace {
  require max_cached <= max_cached_size

  claim result.is_for(run_size)
  claim result.bytes() <= 1_200_000 + 8 * run_size / 128
  claim never panics

  if run_size <= max_cached {
    return Workspace { splats: [], counts: List.filled(counts_needed(run_size), 0), links: [] }
  }

  room = bucket_count(run_size) * block_size
  Workspace {
    splats: List.filled(room, Splat { key: 0, number: 0 }),
    counts: List.filled(counts_needed(room), 0),
    links: List.filled(run_size / block_size, 0),
  }
}

pub spec fn Workspace.bytes(self) -> Int { 8 * @splats.size + 4 * @counts.size + 8 * @links.size }

fn bucket_count(run_size: Size) -> Int {
  claim min_buckets <= result <= max_buckets

  (1 << (run_size / bucket_size_goal).bit_width()).clamp(min_buckets, max_buckets)
}

// Sorts the splats of `input`, and leaves them in the buffer that `into` names. What the other
// buffer then holds is unspecified.
pub fn sort_run(edit input: [Splat], edit scratch: [Splat], into: Buffer, edit work: Workspace) {
  require scratch.size == input.size
  proved require work.is_for(input.size)

  // Every thread has a workspace, so none may be made for more than its own run.
  proved require work.bytes() <= 1_200_000 + 8 * input.size / 128

  claim is_stable_sort(into.contents(input, scratch), old input)
  claim never panics except ["deep recursion"]
  claim terminates
  claim never allocates

  if not input.is_sorted_by(splat => splat.key) {
    if not work.splats.is_empty() {
      return sort_by_buckets(edit input, edit scratch, into, every_key, edit work)
    }

    sort_cached(edit input, edit scratch, edit work.counts)
  }

  if into is :scratch { scratch.copy_from(input) }
}

// Sorts a long run whose keys are all in `span`.
// allow(deep-input): its `decreases` is proved, and is at most 65.
fn sort_by_buckets(
  edit input: [Splat],
  edit scratch: [Splat],
  into: Buffer,
  span: Span,
  edit work: Workspace,
) {
  require scratch.size == input.size
  proved require span.has_all(input), input.size >= 1, work.serves(input.size)
  decreases 2 * span.width() + 1

  claim is_stable_sort(into.contents(input, scratch), old input)
  claim work.sizes() == old work.sizes()
  claim never panics except ["deep recursion"]
  claim terminates
  claim never allocates

  spec whole = input[..]
  buckets = choose_buckets(input, span, edit work)
  is_sorted = deal_and_place(edit input, edit scratch, into, buckets, edit work, span)
  if is_sorted { return }

  match into {
    :input =>
      split_large_buckets(edit input, edit scratch, buckets, edit work, proof_only(whole), span)
    :scratch =>
      split_large_buckets(edit scratch, edit input, buckets, edit work, proof_only(whole), span)
  }
}

fn choose_buckets(splats: [Splat], span: Span, edit work: Workspace) -> Buckets {
  proved require span.has_all(splats), splats.size >= 1, work.serves(splats.size)

  claim result.divides(span) and result.count() <= bucket_count(splats.size)
  claim work.sizes() == old work.sizes()
  claim never panics except ["deep recursion"]

  size = min(sample_size, splats.size)
  for i in 0..size {
    invariant span.has_all(work.splats[..i])

    work.splats[i] = splats[sampled(i, splats.size)]
  }

  spec sample = work.splats[..size]
  proof less_needs_fewer(work.counts.size, work.splats.size, 32, size, key_width(sample))
  sort_cached(edit work.splats[..size], edit work.splats[size..2 * size], edit work.counts)
  proof ties_have_same_splats(work.splats[..size], sample)
  Buckets(work.splats[..size], span, bucket_count(splats.size))
}

// Returns where a sample's item comes from. The steps are uneven, so as not to fall in with a
// grid's.
fn sampled(i: Size, run_size: Size) -> Int {
  require i < min(sample_size, run_size)

  claim 0 <= result < run_size
  claim never panics

  stride = max(run_size / sample_size, 1)
  i * stride + (i * i) % stride
}

// Deals the splats into buckets, and puts those in their places in the buffer that `into` names.
// Returns what `place_buckets` does. This is kept out of the recursion, since the chains take 40 KB
// of stack.
fn deal_and_place(
  edit input: [Splat],
  edit scratch: [Splat],
  into: Buffer,
  buckets: Buckets,
  edit work: Workspace,
  keys: Span,
) -> Bool {
  proved require buckets.divides(keys), keys.has_all(input), scratch.size == input.size
  proved require buckets.count() <= bucket_count(input.size), work.serves(input.size)

  spec whole = old input
  spec layout = Layout { buckets, keys, whole, room: old work.splats.size }
  claim layout.has_placed(keys.highest + 1, into.contents(input, scratch))
  claim if result { is_stable_sort(into.contents(input, scratch), whole) }
  claim work.sizes() == old work.sizes()
  claim never panics except ["deep recursion"]

  var chains = [Chain {}; max_buckets]
  deal(
    edit input,
    edit scratch,
    into.other(),
    buckets,
    edit work.splats,
    edit work.links,
    edit chains,
  )
  match into {
    :input =>
      place_buckets(scratch, buckets, chains, edit input, edit work, proof_only(whole), keys)
    :scratch =>
      place_buckets(input, buckets, chains, edit scratch, edit work, proof_only(whole), keys)
  }
}

// Sorts the buckets of `out` that were too large for the workspace, by splitting them again. All
// the buckets are in their places, and hold `whole`, whose keys are all in `keys`.
fn split_large_buckets(
  edit out: [Splat],
  edit spare: [Splat],
  buckets: Buckets,
  edit work: Workspace,
  whole: ProofOnly<[Splat]>,
  keys: Span,
) {
  spec layout = Layout { buckets, keys, whole, room: old work.splats.size }
  proved require buckets.divides(keys), keys.has_all(whole), out.size == whole.size
  proved require layout.has_placed(keys.highest + 1, out)
  proved require spare.size == out.size, work.serves(out.size)
  decreases 2 * keys.width()

  claim is_stable_sort(out, whole)
  claim work.sizes() == old work.sizes()
  claim never panics except ["deep recursion"]

  spec placed = out[..]
  proof nothing_is_placed(layout)
  var next = Int(keys.lowest), start = 0
  while next <= keys.highest {
    decreases keys.highest + 1 - next

    // The buckets below `next` are sorted, and fill `out` up to `start`. The rest are untouched.
    invariant layout.is_start(next, start), work.sizes() == old work.sizes()
    invariant is_stable_sort(out[..start], below(whole, next)), out[start..] == placed[start..]

    (_, span) = buckets.around(u32(next))
    proof next_bucket(layout, next, start)
    proof bucket_was_placed(layout, next, start, placed)
    proof rest_is_not_below(layout, span.highest + 1, start + layout.share(u32(next)).size, placed)
    end = start + out[start..].partition_point(splat => splat.key <= span.highest)
    prove end == start + layout.share(u32(next)).size
    spec done = out[..start]
    prove out[start..end] == placed[start..end]
    if span.lowest < span.highest and end - start > work.splats.size {
      proof shorter_has_fewer_buckets(end - start, out.size)
      sort_by_buckets(edit out[start..end], edit spare[start..end], :input, span, edit work)
    }

    proof bucket_is_sorted(layout, next, done, out[start..end])
    (next, start) = (Int(span.highest) + 1, end)
  }

  proof all_are_below(layout)
}

// Moves each bucket to its place in `out`, and sorts it unless it's too large for the workspace.
// Returns whether they're all sorted.
fn place_buckets(
  store: [Splat],
  buckets: Buckets,
  chains: [Chain],
  edit out: [Splat],
  edit work: Workspace,
  whole: ProofOnly<[Splat]>,
  keys: Span,
) -> Bool {
  proved require buckets.divides(keys), keys.has_all(whole), out.size == whole.size
  proved require are_dealt(buckets, whole, chains, store, work.links)
  proved require store.size == out.size, work.serves(out.size)

  spec layout = Layout { buckets, keys, whole, room: old work.splats.size }
  claim layout.has_placed(keys.highest + 1, out)
  claim if result { is_stable_sort(out, whole) }
  claim work.sizes() == old work.sizes()
  claim never panics except ["deep recursion"]

  proof nothing_is_placed(layout)
  var next = Int(keys.lowest), start = 0, is_sorted = true
  while next <= keys.highest {
    decreases keys.highest + 1 - next

    // The buckets below `next` fill `out` up to `start`.
    invariant layout.is_start(next, start), layout.has_placed(next, out[..start])
    invariant if is_sorted { is_stable_sort(out[..start], below(whole, next)) }

    (bucket, span) = buckets.around(u32(next))
    proof next_bucket(layout, next, start)
    chain = chains[bucket]
    end = start + chain.size()
    spec done = out[..start]
    if span.lowest == span.highest or end - start > work.splats.size {
      gather(store, chain, work.links, edit out[start..end])
      if span.lowest < span.highest { is_sorted = false }
    } else if end > start {
      proof shorter_has_fewer_buckets(end - start, out.size)
      sort_chain(store, chain, span, edit out[start..end], edit work)
    }

    proof bucket_is_placed(layout, next, done, out[start..end])
    proof {
      if is_sorted { bucket_is_sorted(layout, next, done, out[start..end]) }
    }

    (next, start) = (Int(span.highest) + 1, end)
  }

  proof all_are_below(layout)
  is_sorted
}

fn gather(store: [Splat], chain: Chain, links: [Size], edit out: [Splat]) {
  proved require chain.is_stored(store, links), out.size == chain.splats.size

  claim out == chain.splats
  claim never panics

  chain.each_piece(store, links, (at, piece, _) => { out[at..at + piece.size].copy_from(piece) })
}

fn sort_chain(store: [Splat], chain: Chain, span: Span, edit out: [Splat], edit work: Workspace) {
  proved require chain.is_stored(store, work.links),
    out.size == chain.splats.size,
    span.has_all(chain.splats)
  proved require span.lowest < span.highest, out.size <= work.splats.size, work.serves(out.size)

  claim is_stable_sort(out, chain.splats)
  claim work.sizes() == old work.sizes() and work.links == old work.links
  claim never panics except ["deep recursion"]

  digit = Digit(out.size, span.lowest, span.highest)
  proof {
    digit_suits_all(digit, chain.splats, span.lowest, span.highest)
    less_needs_fewer(work.counts.size, work.splats.size, 32, out.size, 32)
    digit_leaves_enough(digit, work.counts.size, out.size, 32)
  }

  work.counts[..digit.groups()].fill(0)
  count_chain(store, chain, work.links, digit, edit work.counts)
  spec sizes = work.counts[..digit.groups()]
  counts_to_starts(edit work.counts[..digit.groups()])

  edit grouped = work.splats[..out.size]
  proof nothing_is_distributed(digit, chain.splats, sizes, work.counts, grouped)
  distribute_chain(store, chain, work.links, digit, edit work.counts, edit grouped)
  proof distributed_is_ready(digit, chain.splats, work.counts, grouped)
  sort_groups(edit grouped, digit, edit work.counts, edit out)
}

// These two aren't vectorized, but `simd` lets them use the newer shift instructions.
simd fn count_chain(store: [Splat], chain: Chain, links: [Size], digit: Digit, edit counts: [u32]) {
  require digit.mask < counts.size
  proved require chain.is_stored(store, links), chain.splats.size <= u32.max_value()
  proved require every g in 0..digit.groups() { counts[g] == 0 }

  claim every g in 0..digit.groups() { counts[g] == digit.group(chain.splats, g).size }
  claim never panics

  chain.each_piece(store, links, (at, piece, upcoming) => {
    invariant every g in 0..digit.groups() { counts[g] == digit.group(chain.splats[..at], g).size }

    count(piece, digit, edit counts, upcoming)
  })
}

simd fn distribute_chain(
  store: [Splat],
  chain: Chain,
  links: [Size],
  digit: Digit,
  edit next: [u32],
  edit to: [Splat],
) {
  require digit.mask < next.size
  proved require chain.is_stored(store, links), to.size <= u32.max_value()
  proved require digit.has_distributed(chain.splats, 0, next, to)

  claim digit.has_distributed(chain.splats, chain.splats.size, next, to)
  claim never panics

  chain.each_piece(store, links, (at, piece, _) => {
    distribute(piece, digit, edit next, edit to, chain.splats, at)
  })
}
