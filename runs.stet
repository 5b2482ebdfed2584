// Sorts one run on one thread. A long run is dealt into buckets that fit in the core's cache, and
// each of those is then sorted there, so that the run only crosses memory twice.

import ./blocks { Chain, block_size, deal }
import ./buckets { Buckets, Span, every_key, max_buckets }
import ./cached {
  Digit, count, counts_needed, counts_to_starts, distribute, sort_cached, sort_groups,
}
import ./splat { Buffer, Splat }

// Up to this size, a run and its scratch space stay in a core's cache.
const max_cached_size = 1 << 16

// A run gets a bucket for about this many splats, as far as the limits on buckets allow.
const bucket_size_goal = 4096
const min_buckets = 128

const sample_size = 1024

// The little memory that sorting a run needs, besides the two buffers.
// `splats` holds the sample, then the open blocks, and then each bucket as it's sorted.
type Workspace { splats: List<Splat>, counts: List<u32>, links: List<Size> }

fn Workspace.new(run_size: Size) -> Workspace {
  room = bucket_count(run_size) * block_size
  Workspace {
    splats: List.filled(room, Splat { key: 0, number: 0 }),
    counts: List.filled(counts_needed(room), 0),
    links: List.filled(run_size / block_size, 0),
  }
}

fn bucket_count(run_size: Size) -> Int {
  (1 << (run_size / bucket_size_goal).bit_width()).clamp(min_buckets, max_buckets)
}

// Sorts the splats of `input`, and leaves them in the buffer that `into` names. What the other
// buffer then holds is unspecified. Tests lower `max_cached`, so that short runs are split too.
pub fn sort_run(
  edit input: [Splat],
  edit scratch: [Splat],
  into: Buffer,
  max_cached: Size = max_cached_size,
) {
  require scratch.size == input.size

  spec expected = (old input).sorted_by(splat => splat.key)
  tested claim if into is :input { input == expected } else { scratch == expected }

  if not input.is_sorted_by(splat => splat.key) {
    if input.size > max_cached {
      var work = Workspace(input.size)
      return sort_by_buckets(edit input, edit scratch, into, every_key, edit work)
    }

    var counts = List.filled(counts_needed(input.size), u32(0))
    sort_cached(edit input, edit scratch, edit counts)
  }

  if into is :scratch { scratch.copy_from(input) }
}

// Sorts a long run whose keys are all in `span`.
fn sort_by_buckets(
  edit input: [Splat],
  edit scratch: [Splat],
  into: Buffer,
  span: Span,
  edit work: Workspace,
) {
  claim never allocates

  buckets = choose_buckets(input, span, edit work)
  var chains = [Chain {}; max_buckets]
  deal(
    edit input,
    edit scratch,
    into.other(),
    buckets,
    edit work.splats,
    edit work.links,
    edit chains,
  )
  match into {
    :input => sort_chains(edit scratch, buckets, chains, edit input, edit work)
    :scratch => sort_chains(edit input, buckets, chains, edit scratch, edit work)
  }
}

fn choose_buckets(splats: [Splat], span: Span, edit work: Workspace) -> Buckets {
  size = min(sample_size, splats.size)
  for i in 0..size { work.splats[i] = splats[sampled(i, splats.size)] }
  sort_cached(edit work.splats[..size], edit work.splats[size..2 * size], edit work.counts)
  Buckets(work.splats[..size], span, bucket_count(splats.size))
}

// Returns where a sample's item comes from. The steps are uneven, so as not to fall in with a
// grid's.
fn sampled(i: Size, run_size: Size) -> Int {
  stride = max(run_size / sample_size, 1)
  i * stride + (i * i) % stride
}

// Sorts each bucket of `store` into its place in `out`.
fn sort_chains(
  edit store: [Splat],
  buckets: Buckets,
  chains: [Chain],
  edit out: [Splat],
  edit work: Workspace,
) {
  var start = 0
  buckets.each((bucket, span) => {
    chain = chains[bucket]
    edit part = out[start..start + chain.size()]
    if span.lowest == span.highest or part.size > work.splats.size {
      gather(store, chain, work.links, edit part)
    } else if part.size > 0 {
      sort_chain(store, chain, span, edit part, edit work)
    }

    start += chain.size()
  })

  // Now that the store is free, a bucket that was too large for the workspace can be split again.
  start = 0
  buckets.each((bucket, span) => {
    end = start + chains[bucket].size()
    if span.lowest < span.highest and end - start > work.splats.size {
      // allow(may-not-terminate): a bucket has at most two thirds of the span's keys.
      sort_by_buckets(edit out[start..end], edit store[start..end], :input, span, edit work)
    }

    start = end
  })
}

fn gather(store: [Splat], chain: Chain, links: [Size], edit out: [Splat]) {
  chain.each_piece(store, links, (at, piece, _) => out[at..at + piece.size].copy_from(piece))
}

fn sort_chain(store: [Splat], chain: Chain, span: Span, edit out: [Splat], edit work: Workspace) {
  digit = Digit(out.size, span.lowest, span.highest)
  work.counts[..digit.groups()].fill(0)
  count_chain(store, chain, work.links, digit, edit work.counts)
  counts_to_starts(edit work.counts[..digit.groups()])
  distribute_chain(store, chain, work.links, digit, edit work.counts, edit work.splats[..out.size])
  sort_groups(edit work.splats[..out.size], digit, edit work.counts, edit out)
}

// These two aren't vectorized, but `simd` lets them use the newer shift instructions.
simd fn count_chain(store: [Splat], chain: Chain, links: [Size], digit: Digit, edit counts: [u32]) {
  require digit.mask < counts.size

  claim if chain.is_stored(store, links) {
    every g in 0..digit.groups() {
      counts[g] == old counts[g] + digit.group(chain.splats, g).size
    }
  }

  chain.each_piece(store, links, (at, piece, upcoming) => {
    invariant if chain.is_stored(store, links) and at <= chain.splats.size {
      every g in 0..digit.groups() {
        counts[g] == old counts[g] + digit.group(chain.splats[..at], g).size
      }
    }

    prove if chain.is_stored(store, links) {
      chain.splats[..at + piece.size] == chain.splats[..at] + piece
    }

    count(piece, digit, edit counts, upcoming)
  })
}

simd fn distribute_chain(
  store: [Splat],
  chain: Chain,
  links: [Size],
  digit: Digit,
  edit next: [u32],
  edit to: [Splat],
) {
  spec is_ready =
    chain.is_stored(store, links) and digit.has_distributed(chain.splats, 0, old next, old to)
  claim if is_ready {
    digit.has_distributed(chain.splats, chain.splats.size, next, to)
  }

  chain.each_piece(store, links, (at, piece, _) => {
    invariant if is_ready { digit.has_distributed(chain.splats, at, next, to) }

    distribute(piece, digit, edit next, edit to, chain.splats, at)
  })
}
