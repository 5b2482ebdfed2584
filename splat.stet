// The record that's sorted, and how a depth becomes its key.

// Splats are put in ascending order of `key`, so the farthest has the smallest. The sort only
// carries `number` along, and never compares it.
pub data Splat { key: u32, number: u32 }

// Makes a splat that's `depth` away from the camera.
pub fn Splat.at_depth(depth: F32, number: u32) -> Splat {
  claim result.number == number

  Splat { key: depth_key(depth), number }
}

// A greater depth gets a smaller key, and only equal depths get the same one. A NaN counts as
// farther than any number.
fn depth_key(depth: F32) -> u32 {
  if depth.is_nan() { return 0 }

  // Zero and minus zero are the same depth, so they have to tie although their bits differ.
  ~(if depth == 0.0 { F32(0) } else { depth }).ordered_bits()
}

pub proof fn keys_follow_depths(a: F32, b: F32, a_number: u32, b_number: u32) {
  require not a.is_nan(), not b.is_nan()

  claim (a > b) == (Splat.at_depth(a, a_number).key < Splat.at_depth(b, b_number).key)
  claim (a == b) == (Splat.at_depth(a, a_number).key == Splat.at_depth(b, b_number).key)
}

// A NaN of any sign or payload ties with every other, and is drawn before every number.
pub proof fn nans_are_farthest(nan: F32, other: F32, nan_number: u32, other_number: u32) {
  require nan.is_nan()

  spec nan_key = Splat.at_depth(nan, nan_number).key
  spec other_key = Splat.at_depth(other, other_number).key
  claim if other.is_nan() { nan_key == other_key } else { nan_key < other_key }
}
