// Deals a run's splats into buckets in one pass, without counting them first.
//
// Each bucket fills an open block, which stays in the cache. A full block is moved to the next free
// place in a store, and chained to the bucket's last one. There are never more splats in the store
// than have been read, so the store can be the run's own buffer.

import ./buckets { Buckets, max_buckets }
import ./networks { lanes, row }
import ./splat { Buffer, Splat }

pub const block_size = 128

// The buckets of this many splats are worked out together, on vectors.
const batch_size = 256

type BucketId = u32 where it < max_buckets

// Where a bucket's splats are in the store: some whole blocks, and then the rest.
pub data Chain {
  first: Size = 0,
  last: Size = 0,
  blocks: Size = 0,
  rest_start: Size = 0,
  rest: Size = 0,
}

pub fn Chain.size(self) -> Int { @blocks * block_size + @rest }

// Calls `visit` with each piece of the bucket in order, and with a later piece for it to prefetch.
// `links` has the block after each block, and a chain's last block links to itself.
pub inline fn Chain.each_piece(self, store: [Splat], links: [Size], visit: fn([Splat], [Splat])) {
  var block = @first
  for _ in 0..@blocks {
    next = links[block]
    upcoming = links[next]
    links.prefetch(upcoming)
    visit(store.chunk(block, block_size), store.chunk(upcoming, block_size))
    block = next
  }

  rest = store[@rest_start..@rest_start + @rest]
  visit(rest, rest)
}

// Deals `input` into the buffer that `store` names, and fills in each bucket's chain. `open` needs
// a block for each bucket, and `links` an item for each block of the input.
pub fn deal(
  edit input: [Splat],
  edit scratch: [Splat],
  store: Buffer,
  buckets: Buckets,
  edit open: [Splat],
  edit links: [Size],
  edit chains: [Chain],
) {
  require open.size <= max_buckets * block_size

  var next = [u32(0); max_buckets], ids = [BucketId(0); batch_size], used: Size = 0
  for bucket in 0..buckets.count() { next[bucket] = u32(bucket * block_size) }

  for start in 0..input.size by batch_size {
    size = min(batch_size, input.size - start)
    find_buckets(input[start..start + size], buckets, edit ids)
    var done: Size = 0
    loop {
      done += fill_blocks(input[start + done..start + size], ids[done..size], edit next, edit open)
      if done == size { break }

      bucket = ids[done]
      next[bucket] -= block_size
      edit to = if store is :input { input } else { scratch }
      chains[bucket].add(open.chunk(bucket, block_size), used, edit to, edit links)
      (used, done) = (used + 1, done + 1)
    }
  }

  edit to = if store is :input { input } else { scratch }
  var at = used * block_size
  for bucket in 0..buckets.count() {
    rest = open[bucket * block_size..next[bucket]]
    to[at..at + rest.size].copy_from(rest)
    (chains[bucket].rest_start, chains[bucket].rest) = (at, rest.size)
    at += rest.size
  }
}

// Stores a full block as the store's block number `block`, at the end of this chain.
fn Chain.add(edit self, full: [Splat], block: Size, edit store: [Splat], edit links: [Size]) {
  store.chunk(block, block_size).copy_from(full)
  if @blocks == 0 { @first = block } else { links[@last] = block }
  links[block] = block
  @last = block
  @blocks += 1
}

simd fn find_buckets(splats: [Splat], buckets: Buckets, edit ids: [BucketId; batch_size]) {
  require splats.size <= batch_size

  var at: Size = 0
  while at + lanes <= splats.size {
    found = buckets.of_row(row(k => splats[at + k].key))
    for k in 0..lanes { ids[at + k] = found[k] }
    at += lanes
  }

  for i in at..splats.size { ids[i] = buckets.of_row([splats[i].key; lanes])[0] }
}

// Adds splats to their buckets' open blocks. Returns the index of the first that filled its block,
// or else how many there were. Leaving the loop for that keeps its variables in registers.
inline fn fill_blocks(
  splats: [Splat],
  ids: [BucketId],
  edit next: [u32; max_buckets],
  edit open: [Splat],
) -> Size {
  require ids.size == splats.size, open.size <= max_buckets * block_size

  var i: Size = 0
  while i + 4 <= splats.size {
    splats.prefetch(i + 2 * batch_size)
    if place(splats[i], ids[i], edit next, edit open) { return i }
    if place(splats[i + 1], ids[i + 1], edit next, edit open) { return i + 1 }
    if place(splats[i + 2], ids[i + 2], edit next, edit open) { return i + 2 }
    if place(splats[i + 3], ids[i + 3], edit next, edit open) { return i + 3 }
    i += 4
  }

  for j in i..splats.size {
    if place(splats[j], ids[j], edit next, edit open) { return j }
  }

  splats.size
}

// Returns whether the splat filled its block.
inline fn place(
  splat: Splat,
  bucket: BucketId,
  edit next: [u32; max_buckets],
  edit open: [Splat],
) -> Bool {
  at = next[bucket]

  // Stores wait for their cache lines one after another, but prefetches overlap.
  open.prefetch(at)
  open[at] = splat
  next[bucket] = at + 1
  (at + 1) & (block_size - 1) == 0
}
