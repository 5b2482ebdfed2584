// Why each key has one bucket, and each bucket one unbroken span of keys.

part of buckets

// Which item of a sample starts range `r`.
spec fn chosen(r: Int, sample_size: Int) -> Int { (r - 1) * (sample_size - 1) / (range_count - 2) }

// Says that a range has room for its buckets, and is wider than one unless that's a single key.
spec fn cuts_well(range: Span, bits: Int, shift: Int) -> Bool {
  0 <= shift < 32
    and 2 <= bits <= max_bucket_bits
    and (range.highest >> shift) - (range.lowest >> shift) < 1 << bits
    and (shift == 0 or 1 << shift <= range.highest - range.lowest)
}

spec fn Buckets.is_cut(self, r: Int) -> Bool {
  require 0 <= r < range_count

  @is_empty(r) or cuts_well(@keys(r), @bits, @shifts[r])
}

spec fn Buckets.is_empty(self, r: Int) -> Bool {
  require 0 <= r < range_count

  r < range_count - 1 and @starts[r + 1] <= @starts[r]
}

spec fn Buckets.keys(self, r: Int) -> Span {
  require 0 <= r < range_count

  Span {
    lowest: @starts[r],
    highest: if r == range_count - 1 { @highest } else { u32(max(Int(@starts[r + 1]) - 1, 0)) },
  }
}

// Says that the buckets were made for the keys in a span.
pub spec fn Buckets.divides(self, span: Span) -> Bool {
  opaque

  @starts[0] == span.lowest
    and @highest == span.highest
    and (every i in 0..range_count, j in i..range_count { @starts[i] <= @starts[j] <= @highest })
    and every r in 0..range_count { @is_cut(r) }
}

// Where the binary search for a key's range has got to, after its first step and `levels` more.
spec fn Buckets.searched(self, key: u32, levels: Int) -> u32 {
  require 0 <= levels <= 4
  decreases levels

  if levels == 0 {
    return if @starts[16] <= key { 16 } else { 0 }
  }

  before = @searched(key, levels - 1)
  tried = before | (u32(8) >> (levels - 1))
  if @starts[Int(tried & 31)] <= key { tried } else { before }
}

spec fn Buckets.range_of(self, key: u32) -> Int {
  opaque

  claim 0 <= result < range_count

  Int(@searched(key, 4) & 31)
}

spec fn bucket_number(r: Int, bits: Int, step: u32) -> Int {
  require 0 <= r < range_count, 2 <= bits <= max_bucket_bits

  Int((u32(r) << bits) | (step & ((u32(1) << bits) - 1)))
}

pub spec fn Buckets.of(self, key: u32) -> Int {
  opaque

  claim 0 <= result < range_count << @bits

  r = @range_of(key)
  bucket_number(r, @bits, key >> Int(@shifts[r] & 31))
}

pub spec fn Buckets.span_of(self, key: u32) -> Span {
  opaque

  r = @range_of(key)
  block_around(key, Int(@shifts[r] & 31), @keys(r))
}

proof fn search_narrows(buckets: Buckets, key: u32, levels: Int) {
  require 0 <= levels <= 4, buckets.starts[0] <= key
  decreases levels

  spec r = Int(buckets.searched(key, levels))
  spec width = 16 >> levels
  claim r + width <= range_count
    and r % width == 0
    and buckets.starts[r] <= key
    and (r + width == range_count or key < buckets.starts[r + width])

  if levels > 0 { search_narrows(buckets, key, levels - 1) }
}

proof fn range_has_key(buckets: Buckets, whole: Span, key: u32) {
  require buckets.divides(whole), whole.has(key)

  spec r = buckets.range_of(key)
  claim buckets.keys(r).has(key) and cuts_well(buckets.keys(r), buckets.bits, buckets.shifts[r])
  claim whole.lowest <= buckets.keys(r).lowest and buckets.keys(r).highest <= whole.highest
  claim not buckets.is_empty(r)

  search_narrows(buckets, key, 4)
}

proof fn block_has_same_step(key: u32, other: u32, shift: Int) {
  require 0 <= shift < 32

  spec low_bits = (u32(1) << shift) - 1
  claim (key & ~low_bits <= other and other <= key | low_bits) == (key >> shift == other >> shift)
}

proof fn shifts_rise(a: u32, b: u32, shift: Int) {
  require 0 <= shift < 32, a <= b

  claim a >> shift <= b >> shift
}

proof fn numbers_differ(r: Int, s: Int, bits: Int, step: u32, other: u32) {
  require 0 <= r < range_count, 0 <= s < range_count, 2 <= bits <= max_bucket_bits
  require bucket_number(r, bits, step) == bucket_number(s, bits, other)

  claim r == s and (step == other or (Int(step) - other).abs() >= 1 << bits)
}

// A key's span has just the keys that share its bucket.
pub proof fn span_is_bucket(buckets: Buckets, whole: Span, key: u32, other: u32) {
  require buckets.divides(whole), whole.has(key), whole.has(other)

  claim buckets.span_of(key).has(other) == (buckets.of(other) == buckets.of(key))
  claim if buckets.span_of(key).has(other) { buckets.span_of(other) == buckets.span_of(key) }

  range_has_key(buckets, whole, other)
  (r, s) = (buckets.range_of(key), buckets.range_of(other))
  (shift, range) = (Int(buckets.shifts[r] & 31), buckets.keys(r))
  block_has_same_step(key, other, shift)
  if buckets.of(other) == buckets.of(key) {
    numbers_differ(r, s, buckets.bits, key >> shift, other >> Int(buckets.shifts[s] & 31))
    shifts_rise(range.lowest, other, shift)
    shifts_rise(key, range.highest, shift)
    shifts_rise(other, range.highest, shift)
    same_step_same_block(key, other, shift, range)
  }
}

proof fn same_step_same_block(key: u32, other: u32, shift: Int, range: Span) {
  require 0 <= shift < 32, key >> shift == other >> shift

  claim block_around(key, shift, range) == block_around(other, shift, range)
}

// A bucket of two or more keys is narrower than the whole span, however poor the sample was.
pub proof fn span_is_narrower(buckets: Buckets, whole: Span, key: u32) {
  require buckets.divides(whole), whole.has(key)

  spec span = buckets.span_of(key)
  claim whole.lowest <= span.lowest <= key <= span.highest <= whole.highest
  claim span.lowest == span.highest or span.width() < whole.width()

  range_has_key(buckets, whole, key)
  r = buckets.range_of(key)
  (shift, range) = (Int(buckets.shifts[r] & 31), buckets.keys(r))
  block_has_same_step(key, key, shift)
  block_is_narrow(key, shift, range)
}

proof fn block_is_narrow(key: u32, shift: Int, range: Span) {
  require 0 <= shift < 32

  claim block_around(key, shift, range).highest - block_around(key, shift, range).lowest
    < 1 << shift
}
