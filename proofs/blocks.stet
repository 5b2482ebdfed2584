// Why each chain ends up with its bucket's splats, in their original order.

part of blocks

pub spec fn Chain.is_new(self) -> Bool {
  @blocks == 0 and @rest == 0 and @rest_start == 0 and @splats == [] and @path == []
}

// Says that following the chain through the store gives its splats.
pub spec fn Chain.is_stored(self, store: [Splat], links: [Size]) -> Bool {
  @path.size == @blocks
    and @splats.size == @blocks * block_size + @rest
    and @rest_start + @rest <= store.size
    and store[@rest_start..@rest_start + @rest] == @splats[@blocks * block_size..]
    and (@blocks == 0 or (@first == @path[0] and @last == @path[@blocks - 1]))
    and every n in 0..@blocks {
      0 <= @path[n] < links.size
        and (@path[n] + 1) * block_size <= store.size
        and store[@path[n] * block_size..(@path[n] + 1) * block_size]
          == @splats[n * block_size..(n + 1) * block_size]
        and (n == @blocks - 1 or @path[n] < @last)
        and links[@path[n]] == @path[min(n + 1, @blocks - 1)]
    }
}

// Says that each bucket's chain holds its share of `whole`.
pub spec fn are_dealt(
  buckets: Buckets,
  whole: [Splat],
  chains: [Chain],
  store: [Splat],
  links: [Size],
) -> Bool {
  buckets.count() <= chains.size and every b in 0..buckets.count() {
    chains[b].is_stored(store, links) and chains[b].splats == buckets.splats_in(whole, b)
  }
}

// Says that the chains have only whole blocks so far. No two share one, as a block's first splat
// tells whose it is.
spec fn are_chained(buckets: Buckets, chains: [Chain], store: [Splat], links: [Size]) -> Bool {
  opaque

  buckets.count() <= chains.size
    and every b in 0..buckets.count() { chains[b].is_own(buckets, b, store, links) }
}

spec fn Chain.is_own(self, buckets: Buckets, bucket: Int, store: [Splat], links: [Size]) -> Bool {
  @rest == 0
    and @is_stored(store, links)
    and every n in 0..@blocks { buckets.of(store[@path[n] * block_size].key) == bucket }
}

// What stays the same while the open blocks fill.
spec data Progress { buckets: Buckets, whole: [Splat], chains: [Chain], used: Int }

// Says that each of the first `dealt` splats is in its bucket's chain or open block, and that no
// open block is full, apart from that of the bucket `full`.
spec fn Progress.has_dealt(self, dealt: Int, next: [u32], open: [Splat], full: Int?) -> Bool {
  opaque

  count = @buckets.count()
  0 <= dealt <= @whole.size
    and count <= next.size
    and count <= @chains.size
    and count * block_size <= open.size
    and (if full is some(b) { 0 <= b < count })
    and @used * block_size + waiting(next, count) == dealt
    and every b in 0..count {
      b * block_size <= next[b] <= (b + 1) * block_size
        and (next[b] == (b + 1) * block_size) == (full == b)
        and @chains[b].splats + open[b * block_size..next[b]]
          == @buckets.splats_in(@whole[..dealt], b)
    }
}

spec fn Progress.are_next(self, dealt: Int, splats: [Splat], ids: [BucketId]) -> Bool {
  0 <= dealt <= @whole.size - splats.size
    and ids.size == splats.size
    and every i in 0..splats.size {
      splats[i] == @whole[dealt + i] and ids[i] == @buckets.of(splats[i].key)
    }
}

// How many splats are in the first `count` open blocks.
spec fn waiting(next: [u32], count: Int) -> Int {
  require 0 <= count <= next.size
  decreases count

  if count == 0 {
    0
  } else {
    waiting(next, count - 1) + next[count - 1] - (count - 1) * block_size
  }
}

proof fn waiting_changes(next: [u32], count: Int, b: Int, to: u32) {
  require 0 <= count <= next.size, 0 <= b < next.size
  decreases count

  claim waiting(next.with_item_at(b, to), count)
    == waiting(next, count) + if b < count { Int(to) - next[b] } else { 0 }

  if count > 0 { waiting_changes(next, count - 1, b, to) }
}

proof fn waiting_rises(next: [u32], fewer: Int, count: Int) {
  require 0 <= fewer <= count <= next.size, every b in 0..count { b * block_size <= next[b] }
  decreases count

  claim waiting(next, fewer) <= waiting(next, count)

  if fewer < count { waiting_rises(next, fewer, count - 1) }
}

proof fn one_more_is_placed(progress: Progress, dealt: Int, next: [u32], open: [Splat]) {
  require 0 <= dealt < progress.whole.size, next.size == max_buckets
  require progress.has_dealt(dealt, next, open, none)

  spec splat = progress.whole[dealt]
  spec bucket = progress.buckets.of(splat.key)
  spec at = next[bucket]
  claim at < open.size
    and at < max_buckets * block_size
    and progress.has_dealt(
      dealt + 1,
      next.with_item_at(bucket, at + 1),
      open.with_item_at(at, splat),
      if (at + 1) & (block_size - 1) == 0 { bucket } else { none },
    )

  count = progress.buckets.count()
  waiting_changes(next, count, bucket, at + 1)
}

// The store never overtakes the splats that have been read, so it can be their own buffer.
proof fn full_block_was_read(
  progress: Progress,
  dealt: Int,
  next: [u32],
  open: [Splat],
  bucket: Int,
) {
  require progress.has_dealt(dealt, next, open, bucket)

  claim (progress.used + 1) * block_size <= dealt <= progress.whole.size
  claim 0 <= bucket < progress.buckets.count()
    and (bucket + 1) * block_size <= open.size
    and progress.buckets.of(open[bucket * block_size].key) == bucket

  prove next[bucket] == (bucket + 1) * block_size
}

proof fn block_is_emptied(
  progress: Progress,
  dealt: Int,
  next: [u32],
  open: [Splat],
  bucket: Int,
  chain: Chain,
) {
  require progress.has_dealt(dealt, next, open, bucket), 0 <= bucket < progress.chains.size
  require bucket < next.size, bucket < max_buckets, (bucket + 1) * block_size <= open.size
  require chain.splats
    == progress.chains[bucket].splats + open[bucket * block_size..(bucket + 1) * block_size]

  spec after = Progress {
    ..progress,
    chains: progress.chains.with_item_at(bucket, chain),
    used: progress.used + 1,
  }

  claim next[bucket] == (bucket + 1) * block_size
  claim after.has_dealt(dealt, next.with_item_at(bucket, u32(bucket * block_size)), open, none)
}

// Says what adding a block does to a chain and to the links.
spec fn is_added(
  before: Chain,
  old_links: [Size],
  block: Int,
  full: [Splat],
  after: Chain,
  links: [Size],
) -> Bool {
  after.first == (if before.blocks == 0 { block } else { before.first })
    and after.last == block
    and after.blocks == before.blocks + 1
    and after.rest == before.rest
    and after.rest_start == before.rest_start
    and after.splats == before.splats + full
    and after.path == before.path + [block]
    and links.size == old_links.size
    and 0 <= block < links.size
    and links[block] == block
    and every i in 0..links.size {
      i == block
        or links[i] == if before.blocks > 0 and i == before.last { block } else { old_links[i] }
    }
}
