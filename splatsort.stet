// A stable parallel merge sort that puts translucent splats in back-to-front order.

pub module

import ./splat

// A depth key and a splat's number, in eight bytes. Make one with `Splat.at_depth(depth, number)`,
// or as `Splat { key, number }` with a key of your own that's smallest for the farthest splat.
pub type Splat = splat.Splat
