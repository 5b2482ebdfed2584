// Sorts one run on one thread. A long run is dealt into buckets that fit in the core's cache, and
// each of those is then sorted there, so that the run only crosses memory twice.

import ./blocks { Chain, block_size, deal }
import ./buckets { Buckets, Span, every_key, max_buckets }
import ./cached { Digit, count, counts_to_starts, distribute, max_counts, sort_cached, sort_groups }
import ./splat { Buffer, Splat, prefetch_lines }

// Up to this size, a run and its scratch space stay in a core's cache.
const max_cached_size = 1 << 16

const min_buckets = 128
const bucket_size_goal = 4096
const sample_size = 1024

// The little memory that sorting a run needs, besides the two buffers.
pub type Workspace { splats: List<Splat>, counts: List<u32>, links: List<u32> }

pub fn Workspace.new(run_size: Size) -> Workspace {
  Workspace {
    splats: List.filled(bucket_count(run_size) * block_size, Splat { key: 0, number: 0 }),
    counts: List.filled(max_counts, 0),
    links: List.filled(run_size / block_size, 0),
  }
}

fn bucket_count(run_size: Size) -> Int {
  (1 << (run_size / bucket_size_goal).bit_width()).clamp(min_buckets, max_buckets)
}

// Sorts the splats of `input`, and leaves them in the buffer that `into` names. What the other
// buffer then holds is unspecified. Tests lower `max_cached`, so that short runs are split too.
pub fn sort_run(
  edit input: [Splat],
  edit scratch: [Splat],
  into: Buffer,
  max_cached: Size = max_cached_size,
) {
  require scratch.size == input.size

  spec expected = (old input).sorted_by(splat => splat.key)
  tested claim if into is :input { input == expected } else { scratch == expected }

  if not input.is_sorted_by(splat => splat.key) {
    var work = Workspace(input.size)
    if input.size > max_cached {
      return sort_by_buckets(edit input, edit scratch, into, every_key, edit work)
    }

    sort_cached(edit input, edit scratch, edit work.counts)
  }

  if into is :scratch { scratch.copy_from(input) }
}

fn sort_by_buckets(
  edit input: [Splat],
  edit scratch: [Splat],
  into: Buffer,
  span: Span,
  edit work: Workspace,
) {
  buckets = choose_buckets(input, span, edit work)
  var chains = [Chain {}; max_buckets]
  deal(
    edit input,
    edit scratch,
    into.other(),
    buckets,
    edit work.splats,
    edit work.links,
    edit chains,
  )
  match into {
    :input => sort_chains(edit scratch, buckets, chains, edit input, edit work)
    :scratch => sort_chains(edit input, buckets, chains, edit scratch, edit work)
  }
}

fn choose_buckets(splats: [Splat], span: Span, edit work: Workspace) -> Buckets {
  size = min(sample_size, splats.size)
  for i in 0..size { work.splats[i] = splats[sampled(i, splats.size)] }
  sort_cached(edit work.splats[..size], edit work.splats[size..2 * size], edit work.counts)
  Buckets(work.splats[..size], span, bucket_count(splats.size))
}

// Returns where a sample's item comes from. The steps are uneven, so as not to fall in with a
// grid's.
fn sampled(i: Size, run_size: Size) -> Int {
  stride = max(run_size / sample_size, 1)
  i * stride + (i * i) % stride
}

fn sort_chains(
  edit store: [Splat],
  buckets: Buckets,
  chains: [Chain],
  edit out: [Splat],
  edit work: Workspace,
) {
  var start = 0
  buckets.each((bucket, span) => {
    chain = chains[bucket]
    edit part = out[start..start + chain.size()]
    if span.lowest == span.highest or part.size > work.splats.size {
      gather(store, chain, work.links, edit part)
    } else if part.size > 0 {
      sort_chain(store, chain, span, edit part, edit work)
    }

    start += chain.size()
  })

  start = 0
  buckets.each((bucket, span) => {
    end = start + chains[bucket].size()
    if span.lowest < span.highest and end - start > work.splats.size {
      // allow(may-not-terminate): a bucket has at most half of the span's keys.
      sort_by_buckets(edit out[start..end], edit store[start..end], :input, span, edit work)
    }

    start = end
  })
}

fn gather(store: [Splat], chain: Chain, links: [u32], edit out: [Splat]) {
  var at = 0
  chain.each_piece(store, links, (piece, _) => {
    out[at..at + piece.size].copy_from(piece)
    at += piece.size
  })
}

fn sort_chain(store: [Splat], chain: Chain, span: Span, edit out: [Splat], edit work: Workspace) {
  digit = Digit(out.size, span.lowest, span.highest)
  work.counts[..digit.groups()].fill(0)
  count_chain(store, chain, work.links, digit, edit work.counts)
  counts_to_starts(edit work.counts[..digit.groups()])
  distribute_chain(store, chain, work.links, digit, edit work.counts, edit work.splats[..out.size])
  sort_groups(edit work.splats[..out.size], digit, edit work.counts, edit out)
}

simd fn count_chain(store: [Splat], chain: Chain, links: [u32], digit: Digit, edit counts: [u32]) {
  chain.each_piece(store, links, (piece, ahead) => {
    prefetch_lines(store, ahead, block_size)
    count(piece, digit, edit counts)
  })
}

simd fn distribute_chain(
  store: [Splat],
  chain: Chain,
  links: [u32],
  digit: Digit,
  edit next: [u32],
  edit to: [Splat],
) {
  chain.each_piece(store, links, (piece, _) => distribute(piece, digit, edit next, edit to))
}
