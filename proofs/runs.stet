// Why sorting the buckets one after another sorts the run.

part of runs

spec fn below(splats: [Splat], limit: Int) -> [Splat] { splats.filter(splat => splat.key < limit) }

// A run, the buckets that it was dealt into, and the most splats that fit in the workspace.
spec data Layout { buckets: Buckets, keys: Span, whole: [Splat], room: Int }

// The splats in a key's bucket.
spec fn Layout.share(self, key: u32) -> [Splat] { @buckets.splats_in(@whole, @buckets.of(key)) }

// Says that `next` is a bucket's lowest key or is past them all, and that `start` splats are below
// it.
spec fn Layout.is_start(self, next: Int, start: Int) -> Bool {
  @buckets.divides(@keys)
    and @keys.has_all(@whole)
    and @keys.lowest <= next <= @keys.highest + 1
    and (next > @keys.highest or @buckets.span_of(u32(next)).lowest == next)
    and start == below(@whole, next).size
}

// Says that `part` has the splats of a key's bucket, and has them sorted unless they were too many.
spec fn Layout.is_part(self, key: u32, part: [Splat]) -> Bool {
  span = @buckets.span_of(key)
  has_same_ties(part, @share(key))
    and (is_in_order(part) or (span.lowest < span.highest and part.size > @room))
}

spec fn Layout.is_placed(self, key: u32, done: [Splat]) -> Bool {
  start = below(@whole, key).size
  end = start + @share(key).size
  end <= done.size and @is_part(key, done[start..end])
}

// Says that each bucket below `next` is in its place in `done`.
spec fn Layout.has_placed(self, next: Int, done: [Splat]) -> Bool {
  opaque

  every key: u32 {
    if @keys.lowest <= key < next and @buckets.span_of(key).lowest == key { @is_placed(key, done) }
  }
}

proof fn nothing_is_placed(layout: Layout) {
  require layout.buckets.divides(layout.keys), layout.keys.has_all(layout.whole)

  claim layout.buckets.lowest() == layout.keys.lowest
  claim layout.is_start(layout.keys.lowest, 0) and layout.has_placed(layout.keys.lowest, [])
}

proof fn all_are_below(layout: Layout) {
  require layout.keys.has_all(layout.whole)

  claim below(layout.whole, layout.keys.highest + 1) == layout.whole
}

proof fn share_is_span(layout: Layout, key: u32) {
  require layout.buckets.divides(layout.keys),
    layout.keys.has_all(layout.whole),
    layout.keys.has(key)

  claim layout.share(key) == within(layout.whole, layout.buckets.span_of(key))

  prove every splat in layout.whole {
    layout.buckets.span_of(key).has(splat.key)
      == (layout.buckets.of(splat.key) == layout.buckets.of(key))
  } by {
    span_is_bucket(layout.buckets, layout.keys, key, splat.key)
  }
}

spec fn within(splats: [Splat], span: Span) -> [Splat] {
  splats.filter(splat => span.has(splat.key))
}

proof fn span_follows_below(splats: [Splat], span: Span) {
  require span.lowest <= span.highest

  claim has_same_ties(
    below(splats, span.lowest) + within(splats, span),
    below(splats, span.highest + 1),
  )
  claim is_behind(below(splats, span.lowest), within(splats, span))
    and span.has_all(within(splats, span))

  with_key_joins(below(splats, span.lowest), within(splats, span))
  prove every key: u32 {
    with_key(below(splats, span.lowest) + within(splats, span), key)
      == with_key(below(splats, span.highest + 1), key)
  } by {
    below_keeps_ties(splats, span.lowest, key)
    below_keeps_ties(splats, span.highest + 1, key)
    within_keeps_ties(splats, span, key)
  }
}

proof fn below_keeps_ties(splats: [Splat], limit: Int, key: u32) {
  claim with_key(below(splats, limit), key) == if key < limit { with_key(splats, key) } else { [] }
}

proof fn within_keeps_ties(splats: [Splat], span: Span, key: u32) {
  claim with_key(within(splats, span), key)
    == if span.has(key) { with_key(splats, key) } else { [] }
}

proof fn next_bucket(layout: Layout, next: Int, start: Int) {
  require layout.is_start(next, start), layout.keys.has(next)

  spec span = layout.buckets.span_of(u32(next))
  spec share = layout.share(u32(next))
  claim layout.is_start(span.highest + 1, start + share.size)
    and start + share.size <= layout.whole.size
  claim span.has_all(share) and (span.lowest == span.highest or span.width() < layout.keys.width())
  claim span.lowest <= span.highest and (span.lowest < span.highest or is_in_order(share))

  span_is_narrower(layout.buckets, layout.keys, u32(next))
  share_is_span(layout, u32(next))
  span_follows_below(layout.whole, span)
  if span.highest < layout.keys.highest {
    after = span.highest + 1
    span_is_narrower(layout.buckets, layout.keys, after)
    span_is_bucket(layout.buckets, layout.keys, after, span.highest)
    span_is_bucket(layout.buckets, layout.keys, u32(next), span.highest)
  }
}

proof fn bucket_is_placed(layout: Layout, next: Int, done: [Splat], part: [Splat]) {
  require layout.is_start(next, done.size), layout.keys.has(next), layout.has_placed(next, done)
  require layout.is_part(u32(next), part)

  spec span = layout.buckets.span_of(u32(next))
  claim layout.has_placed(span.highest + 1, done + part)

  prove every key: u32 {
    if layout.keys.lowest <= key <= span.highest and layout.buckets.span_of(key).lowest == key {
      layout.is_placed(key, done + part)
    }
  } by {
    if key >= next { span_is_bucket(layout.buckets, layout.keys, u32(next), key) }
  }
}

proof fn bucket_was_placed(layout: Layout, next: Int, start: Int, placed: [Splat]) {
  require layout.is_start(next, start),
    layout.keys.has(next),
    layout.has_placed(layout.keys.highest + 1, placed)

  spec end = start + layout.share(u32(next)).size
  claim end <= placed.size
    and layout.is_part(u32(next), placed[start..end])
    and layout.buckets.span_of(u32(next)).has_all(placed[start..end])

  next_bucket(layout, next, start)
  ties_have_same_splats(placed[start..end], layout.share(u32(next)))
}

// The buckets from `next` on hold no lower key, so a search can find where the one before ends.
proof fn rest_is_not_below(layout: Layout, next: Int, start: Int, placed: [Splat]) {
  require layout.is_start(next, start), placed.size == layout.whole.size
  require layout.has_placed(layout.keys.highest + 1, placed)
  decreases layout.keys.highest + 1 - next

  claim every i in start..placed.size { placed[i].key >= next }

  if next <= layout.keys.highest {
    after = layout.buckets.span_of(u32(next)).highest + 1
    next_bucket(layout, next, start)
    bucket_was_placed(layout, next, start, placed)
    rest_is_not_below(layout, after, start + layout.share(u32(next)).size, placed)
  }
}

proof fn bucket_is_sorted(layout: Layout, next: Int, done: [Splat], part: [Splat]) {
  require layout.is_start(next, done.size), layout.keys.has(next)
  require is_stable_sort(done, below(layout.whole, next)),
    is_stable_sort(part, layout.share(u32(next)))

  spec span = layout.buckets.span_of(u32(next))
  claim is_stable_sort(done + part, below(layout.whole, span.highest + 1))

  share_is_span(layout, u32(next))
  span_follows_below(layout.whole, span)
  sorts_join(done, part, below(layout.whole, next), layout.share(u32(next)))
}

// Says that the workspace is large enough for a run of this size, or for a shorter one.
spec fn Workspace.serves(self, run_size: Size) -> Bool {
  bucket_count(run_size) * block_size <= @splats.size <= max_buckets * block_size
    and run_size / block_size <= @links.size
    and are_enough_counts(@counts.size, @splats.size, 32)
}

// Says that the workspace has either what a long run needs, or just a short run's counts.
pub spec fn Workspace.is_for(self, run_size: Size) -> Bool {
  if @splats.size > 0 { return @serves(run_size) }
  run_size <= max_cached_size
    and (run_size < window or are_enough_counts(@counts.size, run_size, 32))
}

spec fn Workspace.sizes(self) -> (Int, Int, Int) { (@splats.size, @counts.size, @links.size) }

proof fn shorter_has_fewer_buckets(shorter: Size, run_size: Size) {
  require shorter <= run_size

  claim bucket_count(shorter) <= bucket_count(run_size)
}
