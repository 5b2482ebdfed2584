// Divides the keys among buckets that should each get about the same number of splats.
//
// Depths crowd into small parts of the keys' range, so a sample first cuts it into ranges of equal
// population. Each range is then cut into buckets of equal width. A poor sample only costs time.

import ./networks { Row, lanes, row }
import ./splat { Splat }

const range_count = 32
pub const max_bucket_bits = 5
pub const max_buckets = range_count << max_bucket_bits

pub type Bucket = Int where 0 <= it < max_buckets

// The keys from `lowest` to `highest`, and both of those.
pub data Span { lowest: u32, highest: u32 }

pub const every_key = Span { lowest: 0, highest: u32.max_value() }

// Range r starts at `starts[r]`, and is empty if the next one starts there too. Its buckets are
// `1 << shifts[r]` keys wide, and there's room for `1 << bits` of them.
pub type Buckets {
  starts: [u32; range_count],
  shifts: [u32; range_count],
  bits: Int where 2 <= it <= max_bucket_bits,
  highest: u32,
}

// Chooses `count` buckets for the keys in a span, from a sorted sample of them.
pub fn Buckets.new(sample: [Splat], span: Span, count: Int) -> Buckets {
  require sample.size >= 1

  var buckets = Buckets {
    starts: [span.lowest; range_count],
    shifts: [0; range_count],
    bits: (count / range_count).bit_width() - 1,
    highest: span.highest,
  }

  // The first and last ranges take what lies outside the sample, so that they don't widen the rest.
  var previous: u32? = none
  for r in 1..range_count {
    key = sample[(r - 1) * (sample.size - 1) / (range_count - 2)].key

    // A key that's chosen twice is a common one, and gets a range to itself.
    is_common = previous == key and key < span.highest
    buckets.starts[r] = if is_common { key + 1 } else { key }
    previous = key
  }

  for r in 0..range_count {
    Span { lowest, highest } = buckets.range(r) else continue
    var shift = 0
    while (highest >> shift) - (lowest >> shift) >= 1 << buckets.bits { shift += 1 }
    buckets.shifts[r] = u32(shift)
  }

  buckets
}

pub fn Buckets.count(self) -> Int { range_count << @bits }

fn Buckets.range(self, r: Int) -> Span? {
  lowest = @starts[r]
  if r == range_count - 1 { return Span { lowest, highest: @highest } }
  if @starts[r + 1] == lowest { none } else { Span { lowest, highest: @starts[r + 1] - 1 } }
}

// Returns the bucket of each of a row of keys. A range's buckets are numbered by the key's own
// bits, so they may start in the middle and go around.
pub inline fn Buckets.of_row(self, keys: Row) -> Row {
  (starts, shifts) = (@starts, @shifts)
  var ranges = row(k => if starts[16] <= keys[k] { u32(16) } else { 0 })
  for level in 0..4 {
    tried = row(k => ranges[k] | (u32(8) >> level))
    tried_starts = row(k => starts[Int(tried[k] & 31)])
    ranges = row(k => if tried_starts[k] <= keys[k] { tried[k] } else { ranges[k] })
  }

  shift = row(k => shifts[Int(ranges[k] & 31)])
  row(
    k => ((ranges[k] & 31) << @bits) | ((keys[k] >> Int(shift[k] & 31)) & ((u32(1) << @bits) - 1))
  )
}

// Visits each bucket that has any keys, from the lowest keys up.
pub inline fn Buckets.each(self, visit: fn(Bucket, Span)) {
  for r in 0..range_count {
    Span { lowest, highest } = @range(r) else continue
    shift = Int(@shifts[r])
    for step in Int(lowest >> shift)..=Int(highest >> shift) {
      span = Span {
        lowest: u32(max(step << shift, lowest)),
        highest: u32(min(((step + 1) << shift) - 1, highest)),
      }

      visit((r << @bits) | (step & ((1 << @bits) - 1)), span)
    }
  }
}
