// Helps the inner loops ask for memory before they need it.

import ./splat { Splat }

// A cache line is 64 bytes, and a Splat is 8.
const splats_per_cache_line = 8

// How many splats ahead a loop asks for the memory that it will read and write.
pub const prefetch_distance = 256

// Asks for `count` splats to be brought into the cache. They needn't be inside the slice.
pub inline fn prefetch_lines(splats: [Splat], start: Int, count: Int) {
  for line in 0..count / splats_per_cache_line {
    splats.prefetch(start + line * splats_per_cache_line)
  }
}

// Calls `visit` with each index up to `count`, and tells it once in each cache line's worth.
// Prefetches that are spread out like this overlap with the work, where a burst of them stalls.
pub inline fn each_unrolled(count: Size, visit: fn(Int, Bool)) {
  var at: Size = 0
  while at + splats_per_cache_line <= count {
    visit(at, true)
    visit(at + 1, false)
    visit(at + 2, false)
    visit(at + 3, false)
    visit(at + 4, false)
    visit(at + 5, false)
    visit(at + 6, false)
    visit(at + 7, false)
    at += splats_per_cache_line
  }

  for i in at..count { visit(i, false) }
}
