// Deals a run's splats into buckets in one pass, without counting them first.
//
// Each bucket fills a block that stays in the cache. A full block is moved to the next free place
// in a store, and chained to the bucket's last one. There are never more splats in the store than
// have been read, so the store can be the run's own buffer.

import ./buckets { Bucket, Buckets, max_buckets }
import ./networks { lanes, row }
import ./splat { Buffer, Splat, prefetch_lines }

pub const block_size = 128

// The buckets of this many splats are worked out together, on vectors.
const batch_size = 256

// Where a bucket's splats are in the store: some whole blocks, and then the rest.
pub data Chain {
  first: Size = 0,
  last: Size = 0,
  blocks: Size = 0,
  rest_start: Size = 0,
  rest: Size = 0,
}

pub fn Chain.size(self) -> Int { @blocks * block_size + @rest }

// Calls `visit` with each piece of the bucket, in order. `links` has the block after each block.
pub inline fn Chain.each_piece(self, store: [Splat], links: [u32], visit: fn([Splat], Int)) {
  var block = @first
  for _ in 0..@blocks {
    next = links[block]
    visit(store.chunk(block, block_size), Int(links[next]) * block_size)
    block = next
  }

  visit(store[@rest_start..@rest_start + @rest], 0)
}

// Deals `input` into the buffer that `store` names, and fills in each bucket's chain. `open` needs
// a block for each bucket, and `links` an item for each block of the input.
pub fn deal(
  edit input: [Splat],
  edit scratch: [Splat],
  store: Buffer,
  buckets: Buckets,
  edit open: [Splat],
  edit links: [u32],
  edit chains: [Chain],
) {
  var next = [u32(0); max_buckets], ids = [u32(0); batch_size], used = 0
  for bucket in 0..buckets.count() { next[bucket] = u32(bucket * block_size) }

  for start in 0..input.size by batch_size {
    size = min(batch_size, input.size - start)
    find_buckets(input[start..start + size], buckets, edit ids)
    prefetch_lines(input, start + 2 * batch_size, batch_size)
    var done = 0
    loop {
      done += fill_blocks(input[start + done..start + size], ids[done..size], edit next, edit open)
      if done == size { break }

      bucket = ids[done]
      done += 1
      next[bucket] -= block_size - 1
      edit to = if store is :input { input } else { scratch }
      to.chunk(used, block_size).copy_from(open.chunk(bucket, block_size))
      edit chain = chains[bucket]
      if chain.blocks == 0 { chain.first = used } else { links[chain.last] = u32(used) }
      chain.last = used
      chain.blocks += 1
      used += 1
    }
  }

  edit to = if store is :input { input } else { scratch }
  var at = used * block_size
  for bucket in 0..buckets.count() {
    rest = open[bucket * block_size..next[bucket]]
    to[at..at + rest.size].copy_from(rest)
    (chains[bucket].rest_start, chains[bucket].rest) = (at, rest.size)
    at += rest.size
  }
}

simd fn find_buckets(splats: [Splat], buckets: Buckets, edit ids: [u32; batch_size]) {
  require splats.size <= batch_size

  var at: Size = 0
  while at + lanes <= splats.size {
    found = buckets.of_row(row(k => splats[at + k].key))
    for k in 0..lanes { ids[at + k] = found[k] }
    at += lanes
  }

  for i in at..splats.size { ids[i] = buckets.of_row([splats[i].key; lanes])[0] }
}

// Adds splats to their buckets' open blocks. Returns the index of one that filled its block, or
// else how many there were.
inline fn fill_blocks(
  splats: [Splat],
  ids: [u32],
  edit next: [u32; max_buckets],
  edit open: [Splat],
) -> Size {
  require ids.size == splats.size

  for i, splat in splats {
    bucket = ids[i]
    at = next[bucket]
    open.prefetch(at)
    open[at] = splat
    if at % block_size == block_size - 1 { return i }
    next[bucket] = at + 1
  }

  splats.size
}
