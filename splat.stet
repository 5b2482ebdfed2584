// The record that's sorted, and how a depth becomes its key.

// Splats are put in ascending order of `key`, so the farthest has the smallest. The sort only
// carries `number` along, and never compares it.
pub data Splat { key: u32, number: u32 }

// Makes a splat that's `depth` away from the camera.
pub fn Splat.at_depth(depth: F32, number: u32) -> Splat {
  claim result.number == number

  Splat { key: depth_key(depth), number }
}

// A greater depth gets a smaller key, and only equal depths get the same one. A NaN counts as
// farther than any number.
fn depth_key(depth: F32) -> u32 {
  if depth.is_nan() { return 0 }

  // Zero and minus zero are the same depth, so they have to tie although their bits differ.
  ~(if depth == 0.0 { F32(0) } else { depth }).ordered_bits()
}

pub proof fn keys_follow_depths(a: F32, b: F32, a_number: u32, b_number: u32) {
  require not a.is_nan(), not b.is_nan()

  claim (a > b) == (Splat.at_depth(a, a_number).key < Splat.at_depth(b, b_number).key)
  claim (a == b) == (Splat.at_depth(a, a_number).key == Splat.at_depth(b, b_number).key)
}

// A NaN of any sign or payload ties with every other, and is drawn before every number.
pub proof fn nans_are_farthest(nan: F32, other: F32, nan_number: u32, other_number: u32) {
  require nan.is_nan()

  spec nan_key = Splat.at_depth(nan, nan_number).key
  spec other_key = Splat.at_depth(other, other_number).key
  claim if other.is_nan() { nan_key == other_key } else { nan_key < other_key }
}

const splats_per_cache_line = 8

// How many splats ahead a loop over windows asks for the memory that it will read and write.
pub const prefetch_distance = 256

// Asks for `count` splats to be brought into the cache. They needn't be inside the slice.
pub inline fn prefetch_lines(splats: [Splat], start: Int, count: Int) {
  for line in 0..count / splats_per_cache_line {
    splats.prefetch(start + line * splats_per_cache_line)
  }
}

// Calls `visit` with each index up to `count`, and tells it once in each cache line's worth.
// Prefetches that are spread out like this overlap with the work, where a burst of them stalls.
pub inline fn each_unrolled(count: Size, visit: fn(Int, Bool)) {
  var at: Size = 0
  while at + splats_per_cache_line <= count {
    visit(at, true)
    visit(at + 1, false)
    visit(at + 2, false)
    visit(at + 3, false)
    visit(at + 4, false)
    visit(at + 5, false)
    visit(at + 6, false)
    visit(at + 7, false)
    at += splats_per_cache_line
  }

  for i in at..count { visit(i, false) }
}

// The two buffers that a sort moves its splats between.
pub type Buffer = input | scratch

pub fn Buffer.other(self) -> Buffer {
  if self is :input { :scratch } else { :input }
}

pub spec fn Buffer.contents(self, input: [Splat], scratch: [Splat]) -> [Splat] {
  if self is :input { input } else { scratch }
}
