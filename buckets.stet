// Divides the keys among buckets that should each get about the same number of splats.
//
// Depths crowd into small parts of the keys' range, so a sample first cuts it into ranges of equal
// population. Each range is then cut into buckets of equal width. A poor sample only costs time.

part proofs/buckets

import ./networks { Row, lanes, row }
import ./order { is_in_order }
import ./splat { Splat }

const range_count = 32
pub const max_bucket_bits = 5
pub const max_buckets = range_count << max_bucket_bits

// A key's range is the last that starts at or before it, which a binary search of the `range_count`
// starts finds. The search tries the middle range, and then moves up by a step or stays, with the
// step halving at each level until it's 1. A step is a single bit, so `|` adds it.
const middle_range = range_count / 2
const first_step = range_count / 4
const search_levels = 4

// These masks change no value. They show the compiler that an index or a shift needs no guard,
// which would keep a row off the vectors.
const range_mask = range_count - 1
const shift_mask = 31

pub type Bucket = Int where 0 <= it < max_buckets

// The keys from `lowest` to `highest`, and both of those.
pub data Span { lowest: u32, highest: u32 }

pub spec fn Span.has(self, key: Int) -> Bool { @lowest <= key <= @highest }

// How many bits it takes to tell its keys apart.
pub spec fn Span.width(self) -> Int { u32(max(@highest - @lowest, 0)).bit_width() }

pub spec fn Span.has_all(self, splats: [Splat]) -> Bool {
  every splat in splats { @has(splat.key) }
}

pub const every_key = Span { lowest: 0, highest: u32.max_value() }

// Range r starts at `starts[r]`, and is empty if the next one starts there too. Its buckets are
// `1 << shifts[r]` keys wide, and there's room for `1 << bits` of them.
pub type Buckets {
  starts: [u32; range_count],
  shifts: [u32; range_count],
  bits: Int where 2 <= it <= max_bucket_bits,
  highest: u32,
}

// Chooses `count` buckets for the keys in a span, from a sorted sample of them.
pub fn Buckets.new(sample: [Splat], span: Span, count: Int) -> Buckets {
  require sample.size >= 1, 4 * range_count <= count <= max_buckets
  proved require is_in_order(sample), span.has_all(sample)

  claim result.divides(span)
  claim result.count() <= count
  claim never panics

  var buckets = Buckets {
    starts: [span.lowest; range_count],
    shifts: [0; range_count],
    bits: (count / range_count).bit_width() - 1,
    highest: span.highest,
  }

  // The first and last ranges take what lies outside the sample, so that they don't widen the rest.
  var previous: u32? = none
  for r in 1..range_count {
    invariant buckets.starts[0] == span.lowest
    invariant every i in 0..r, j in i..r { buckets.starts[i] <= buckets.starts[j] <= span.highest }
    invariant if previous is some(last) {
      r >= 2
        and last == sample[chosen(r - 1, sample.size)].key
        and buckets.starts[r - 1] <= last + 1
    } else {
      r == 1
    }

    key = sample[(r - 1) * (sample.size - 1) / (range_count - 2)].key

    // A key that's chosen twice is a common one, and gets a range to itself.
    is_common = previous == key and key < span.highest
    buckets.starts[r] = if is_common { key + 1 } else { key }
    previous = key
  }

  for r in 0..range_count {
    invariant every done in 0..r { buckets.is_cut(done) }

    range = buckets.range(r) else continue
    buckets.shifts[r] = u32(narrowest_shift(range, buckets.bits))
  }

  buckets
}

// Returns the least shift that cuts a range into at most `1 << bits` buckets.
fn narrowest_shift(range: Span, bits: Int) -> Int {
  require 2 <= bits <= max_bucket_bits, range.lowest <= range.highest

  claim cuts_well(range, bits, result)
  claim terminates

  var shift = 0
  while (range.highest >> shift) - (range.lowest >> shift) >= 1 << bits {
    decreases 32 - shift

    shift += 1
  }

  shift
}

pub spec fn Buckets.lowest(self) -> u32 { @starts[0] }

pub fn Buckets.count(self) -> Int { range_count << @bits }

// The splats that belong in a bucket, in the order that they have.
pub spec fn Buckets.splats_in(self, splats: [Splat], bucket: Int) -> [Splat] {
  splats.filter(splat => @of(splat.key) == bucket)
}

fn Buckets.range(self, r: Int) -> Span? {
  lowest = @starts[r]
  if r == range_count - 1 { return Span { lowest, highest: @highest } }
  if @starts[r + 1] == lowest { none } else { Span { lowest, highest: @starts[r + 1] - 1 } }
}

// Returns the bucket of each of a row of keys, with a binary search for its range in every lane. A
// range's buckets are numbered by the key's own bits, so they may start in the middle and go
// around.
pub inline fn Buckets.of_row(self, keys: Row) -> Row {
  claim every k in 0..lanes { result[k] == @of(keys[k]) }

  (starts, shifts) = (@starts, @shifts)
  var ranges = row(k => if starts[middle_range] <= keys[k] { u32(middle_range) } else { 0 })
  for level in 0..search_levels {
    invariant every k in 0..lanes { ranges[k] == @searched(keys[k], level) }

    tried = row(k => ranges[k] | (u32(first_step) >> level))
    tried_starts = row(k => starts[Int(tried[k] & range_mask)])
    ranges = row(k => if tried_starts[k] <= keys[k] { tried[k] } else { ranges[k] })
  }

  shift = row(k => shifts[Int(ranges[k] & range_mask)])
  row(k => {
    first_bucket = (ranges[k] & range_mask) << @bits
    first_bucket | ((keys[k] >> Int(shift[k] & shift_mask)) & ((u32(1) << @bits) - 1))
  })
}

// Returns a key's bucket, and all the keys that share it. It does `of_row`'s search for one key.
pub fn Buckets.around(self, key: u32) -> (Bucket, Span) {
  proved require @lowest() <= key

  claim result.0 == @of(key) and result.1 == @span_of(key)
  claim never panics

  var r: u32 = if @starts[middle_range] <= key { middle_range } else { 0 }
  for level in 0..search_levels {
    invariant r == @searched(key, level)

    tried = r | (u32(first_step) >> level)
    if @starts[Int(tried & range_mask)] <= key { r = tried }
  }

  proof search_narrows(self, key, search_levels)
  range = @range(Int(r & range_mask))
    else panic("the last range that starts at or before a key isn't empty")
  shift = Int(@shifts[Int(r & range_mask)] & shift_mask)
  (
    ((r & range_mask) << @bits) | ((key >> shift) & ((u32(1) << @bits) - 1)),
    block_around(key, shift, range),
  )
}

// Returns the keys of a range that agree with `key` above their lowest `shift` bits.
fn block_around(key: u32, shift: Int, range: Span) -> Span {
  require 0 <= shift < 32

  low_bits = (u32(1) << shift) - 1
  Span { lowest: max(key & ~low_bits, range.lowest), highest: min(key | low_bits, range.highest) }
}
