// Deals a run's splats into buckets in one pass, without counting them first.
//
// Each bucket fills an open block, which stays in the cache. A full block is moved to the next free
// place in a store, and chained to the bucket's last one. There are never more splats in the store
// than have been read, so the store can be the run's own buffer.

part proofs/blocks

import ./buckets { Buckets, max_buckets }
import ./buffers { Buffer }
import ./networks { lanes, row }
import ./splat { Splat }

pub const block_size = 128

// The buckets of this many splats are worked out together, on vectors.
const batch_size = 256

type BucketId = u32 where it < max_buckets

// Where a bucket's splats are in the store: some whole blocks, and then the rest.
pub data Chain {
  first: Size = 0,
  last: Size = 0,
  blocks: Size = 0,
  rest_start: Size = 0,
  rest: Size = 0,

  // For proofs, the splats that the chain holds, and the numbers of its blocks.
  splats: ProofOnly<List<Splat>> = proof_only([]),
  path: ProofOnly<List<Int>> = proof_only([]),
}

pub fn Chain.size(self) -> Int { @blocks * block_size + @rest }

// Calls `visit` with each piece of the bucket in order, after the number of splats that came before
// it, and before a later piece to prefetch. `links` has the block after each block, and a chain's
// last block links to itself.
pub inline fn Chain.each_piece(
  self,
  store: [Splat],
  links: [Size],
  visit: fn(Int, [Splat], [Splat]),
) {
  proved require @is_stored(store, links)

  var block = @first
  for n in 0..@blocks {
    invariant if n < @blocks { block == @path[n] }

    next = links[block]
    upcoming = links[next]
    links.prefetch(upcoming)
    visit(n * block_size, store.chunk(block, block_size), store.chunk(upcoming, block_size))
    block = next
  }

  rest = store[@rest_start..@rest_start + @rest]
  visit(@blocks * block_size, rest, rest)
}

// Deals `input` into the buffer that `store` names, and fills in each bucket's chain. `open` needs
// a block for each bucket, and `links` an item for each block of the input.
pub fn deal(
  edit input: [Splat],
  edit scratch: [Splat],
  store: Buffer,
  buckets: Buckets,
  edit open: [Splat],
  edit links: [Size],
  edit chains: [Chain],
) {
  require buckets.count() * block_size <= open.size <= max_buckets * block_size
  require scratch.size == input.size, buckets.count() <= chains.size
  require input.size / block_size <= links.size
  proved require every chain in chains { chain.is_new() }

  spec whole = old input
  claim are_dealt(buckets, whole, chains, store.contents(input, scratch), links)
  claim never panics

  var next = [u32(0); max_buckets], ids = [BucketId(0); batch_size], used: Size = 0
  for bucket in 0..buckets.count() { next[bucket] = u32(bucket * block_size) }

  var start: Size = 0
  while start < input.size {
    invariant start <= input.size, used * block_size <= start, input[start..] == whole[start..]
    invariant Progress { buckets, whole, chains, used }.has_dealt(start, next, open, none)
    invariant are_chained(
      buckets,
      chains,
      store.contents(input, scratch)[..used * block_size],
      links,
    )

    size = min(batch_size, input.size - start)
    find_buckets(input[start..start + size], buckets, edit ids)
    var done: Size = 0
    loop {
      decreases size - done
      invariant done <= size,
        used * block_size <= start + done,
        input[start + done..] == whole[start + done..]
      invariant are_chained(
        buckets,
        chains,
        store.contents(input, scratch)[..used * block_size],
        links,
      )

      spec progress = Progress { buckets, whole, chains, used }
      done += fill_blocks(
        input[start + done..start + size],
        ids[done..size],
        edit next,
        edit open,
        proof_only(progress),
        proof_only(start + done),
      )
      if done == size { break }

      proof full_block_was_read(progress, start + done + 1, next, open, ids[done])
      edit to = if store is :input { input } else { scratch }
      close_block(
        ids[done],
        used,
        edit next,
        open,
        edit to,
        edit links,
        edit chains,
        proof_only(progress),
        proof_only(start + done + 1),
      )
      (used, done) = (used + 1, done + 1)
    }

    start += size
  }

  spec progress = Progress { buckets, whole, chains, used }
  edit to = if store is :input { input } else { scratch }
  store_rests(
    buckets,
    used,
    next,
    open,
    edit to,
    edit chains,
    proof_only(progress),
    proof_only(links),
  )
}

// Moves a bucket's full block to the store's block number `used`.
inline fn close_block(
  bucket: BucketId,
  used: Size,
  edit next: [u32; max_buckets],
  open: [Splat],
  edit store: [Splat],
  edit links: [Size],
  edit chains: [Chain],
  progress: ProofOnly<Progress>,
  dealt: ProofOnly<Int>,
) {
  proved require identical(progress.chains, chains),
    progress.used == used,
    (used + 1) * block_size <= store.size
  proved require used < links.size
  proved require progress.has_dealt(dealt, next, open, Int(bucket))
  proved require are_chained(progress.buckets, chains, store[..used * block_size], links)

  claim Progress { ..progress, chains, used: used + 1 }.has_dealt(dealt, next, open, none)
  claim are_chained(progress.buckets, chains, store[..(used + 1) * block_size], links)
  claim store[(used + 1) * block_size..] == (old store)[(used + 1) * block_size..]
  claim never panics

  proof full_block_was_read(progress, dealt, next, open, bucket)

  next[bucket] -= block_size
  full = open.chunk(bucket, block_size)
  store.chunk(used, block_size).copy_from(full)
  chains[bucket].add(used, edit links, proof_only(full))

  proof block_is_emptied(progress, dealt, old next, open, bucket, chains[bucket])
}

// Moves what's left in each open block to the store, after its `used` whole blocks.
inline fn store_rests(
  buckets: Buckets,
  used: Size,
  next: [u32; max_buckets],
  open: [Splat],
  edit store: [Splat],
  edit chains: [Chain],
  progress: ProofOnly<Progress>,
  links: ProofOnly<[Size]>,
) {
  proved require identical(progress.buckets, buckets),
    identical(progress.chains, chains),
    used * block_size <= store.size
  proved require progress.used == used, progress.whole.size == store.size
  proved require progress.has_dealt(progress.whole.size, next, open, none)
  proved require are_chained(buckets, chains, store[..used * block_size], links)

  claim are_dealt(buckets, progress.whole, chains, store, links)
  claim never panics

  var at = used * block_size
  for bucket in 0..buckets.count() {
    invariant 0 <= at <= store.size,
      every b in 0..buckets.count() { chains[b].is_stored(store[..at], links) }
    invariant at == used * block_size + waiting(next, bucket)

    proof waiting_rises(next, bucket + 1, buckets.count())
    rest = open[bucket * block_size..next[bucket]]
    store[at..at + rest.size].copy_from(rest)
    chains[bucket] = Chain {
      ..chains[bucket],
      rest_start: at,
      rest: rest.size,
      splats: proof_only(chains[bucket].splats + rest),
    }

    at += rest.size
  }
}

// Puts the store's block number `block`, which holds `full`, at the end of this chain.
fn Chain.add(edit self, block: Size, edit links: [Size], full: ProofOnly<[Splat]>) {
  claim is_added(old self, old links, block, full, self, links)

  if @blocks == 0 { @first = block } else { links[@last] = block }
  links[block] = block
  @last = block
  @blocks += 1
  @splats = proof_only(@splats + full)
  @path = proof_only(@path + [Int(block)])
}

simd fn find_buckets(splats: [Splat], buckets: Buckets, edit ids: [BucketId; batch_size]) {
  require splats.size <= batch_size

  claim every i in 0..splats.size { ids[i] == buckets.of(splats[i].key) }
  claim never panics

  var at: Size = 0
  while at + lanes <= splats.size {
    found = buckets.of_row(row(k => splats[at + k].key))
    for k in 0..lanes { ids[at + k] = found[k] }
    at += lanes
  }

  for i in at..splats.size { ids[i] = buckets.of_row([splats[i].key; lanes])[0] }
}

// Adds splats to their buckets' open blocks. Returns the index of the first that filled its block,
// or else how many there were. Leaving the loop for that keeps its variables in registers.
inline fn fill_blocks(
  splats: [Splat],
  ids: [BucketId],
  edit next: [u32; max_buckets],
  edit open: [Splat],
  progress: ProofOnly<Progress>,
  dealt: ProofOnly<Int>,
) -> Size {
  require ids.size == splats.size, open.size <= max_buckets * block_size
  proved require progress.are_next(dealt, splats, ids), progress.has_dealt(dealt, next, open, none)

  claim result <= splats.size
  claim if result == splats.size {
    progress.has_dealt(dealt + result, next, open, none)
  } else {
    progress.has_dealt(dealt + result + 1, next, open, Int(ids[result]))
  }

  claim never panics

  var i: Size = 0
  while i + 4 <= splats.size {
    invariant i <= splats.size, progress.has_dealt(dealt + i, next, open, none)

    splats.prefetch(i + 2 * batch_size)

    // Each of the four is the same step of the proof.
    proof one_more_is_placed(progress, dealt + i, next, open)
    if place(splats[i], ids[i], edit next, edit open) { return i }
    proof one_more_is_placed(progress, dealt + i + 1, next, open)
    if place(splats[i + 1], ids[i + 1], edit next, edit open) { return i + 1 }
    proof one_more_is_placed(progress, dealt + i + 2, next, open)
    if place(splats[i + 2], ids[i + 2], edit next, edit open) { return i + 2 }
    proof one_more_is_placed(progress, dealt + i + 3, next, open)
    if place(splats[i + 3], ids[i + 3], edit next, edit open) { return i + 3 }
    i += 4
  }

  for j in i..splats.size {
    invariant progress.has_dealt(dealt + j, next, open, none)

    if place(splats[j], ids[j], edit next, edit open) { return j }
  }

  splats.size
}

// Returns whether the splat filled its block.
inline fn place(
  splat: Splat,
  bucket: BucketId,
  edit next: [u32; max_buckets],
  edit open: [Splat],
) -> Bool {
  at = next[bucket]

  // Stores wait for their cache lines one after another, but prefetches overlap.
  open.prefetch(at)
  open[at] = splat
  next[bucket] = at + 1
  (at + 1) & (block_size - 1) == 0
}
