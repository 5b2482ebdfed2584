// Sorts one run on one thread, by a stable radix sort.

import ./splat { Splat }

// A pass looks at up to this many bits of each key. Three passes then cover a key, and the counts
// of a pass fit in a core's fastest cache.
const max_digit_bits = 11
const max_buckets = 1 << max_digit_bits

// Up to this size, setting up the counts costs more than an insertion sort does.
const max_insertion_size = 48

// Up to this size, a run and its scratch space stay in the processor's caches between passes.
const max_cached_size = 1 << 19

const splats_per_cache_line = 8

// The two buffers that a sort moves its splats between.
pub type Buffer = input | scratch

pub fn Buffer.other(self) -> Buffer {
  if self is :input { :scratch } else { :input }
}

// Some bits of a key's distance above the run's lowest key. Real depths span a small part of the
// keys' range, so that distance often needs fewer passes than the key itself would.
data Digit { lowest_key: u32, shift: Int where 0 <= it < 32, mask: u32 where it < max_buckets }

fn Digit.new(lowest_key: u32, shift: Int, bits: Int) -> Digit {
  Digit { lowest_key, shift, mask: (u32(1) << bits) - 1 }
}

fn Digit.buckets(self) -> Int { Int(@mask) + 1 }

fn Digit.of(self, splat: Splat) -> Int { ((splat.key - @lowest_key) >> @shift) & @mask }

// Sorts the splats of `input`, and leaves them in the buffer that `into` names. What the other
// buffer then holds is unspecified. Tests lower `max_cached`, so that short runs are split too.
pub fn sort_run(
  edit input: [Splat],
  edit scratch: [Splat],
  into: Buffer,
  max_cached: Size = max_cached_size,
) {
  require scratch.size == input.size

  spec expected = (old input).sorted_by(splat => splat.key)
  tested claim if into is :input { input == expected } else { scratch == expected }
  claim never allocates

  var holder = Buffer.input
  if input.size <= max_insertion_size {
    insertion_sort(edit input)
  } else if not input.is_sorted_by(splat => splat.key) {
    (lowest_key, highest_key) = key_range(input)
    key_bits = (highest_key - lowest_key).bit_width()
    if input.size > max_cached and key_bits > max_digit_bits {
      top_digit = Digit.new(lowest_key, key_bits - max_digit_bits, max_digit_bits)

      // allow(may-not-terminate): a bucket's keys span one digit less, so this nests at most twice.
      split_and_sort(edit input, edit scratch, top_digit, into, max_cached)
      return
    }

    holder = sort_by_digits(edit input, edit scratch, lowest_key, key_bits)
  }

  if holder == into { return }
  if into is :scratch { scratch.copy_from(input) } else { input.copy_from(scratch) }
}

// Splits a long run by its top digit, and sorts each bucket as a run of its own.
fn split_and_sort(
  edit input: [Splat],
  edit scratch: [Splat],
  top_digit: Digit,
  into: Buffer,
  max_cached: Size,
) {
  ends = distribute(input, edit scratch, top_digit)

  // The splats are now in `scratch`, so the two buffers trade roles.
  var start = 0
  for end in ends[..top_digit.buckets()] {
    sort_run(edit scratch[start..end], edit input[start..end], into.other(), max_cached)
    start = end
  }
}

fn insertion_sort(edit splats: [Splat]) {
  for i in 1..splats.size {
    splat = splats[i]
    var at = i
    while at > 0 and splat.key < splats[at - 1].key {
      splats[at] = splats[at - 1]
      at -= 1
    }

    splats[at] = splat
  }
}

// Sorts by each digit in turn, from the lowest, and returns the buffer that the splats end up in.
fn sort_by_digits(
  edit input: [Splat],
  edit scratch: [Splat],
  lowest_key: u32,
  key_bits: Int,
) -> Buffer {
  require 1 <= key_bits <= 32

  digit_bits = key_bits.ceil_div(key_bits.ceil_div(max_digit_bits))
  var holder = Buffer.input
  for shift in 0..key_bits by digit_bits {
    digit = Digit.new(lowest_key, shift, digit_bits)
    _ = match holder {
      :input => distribute(input, edit scratch, digit)
      :scratch => distribute(scratch, edit input, digit)
    }

    holder = holder.other()
  }

  holder
}

simd fn key_range(splats: [Splat]) -> (u32, u32) {
  var lowest = u32.max_value(), highest = u32(0)
  for splat in splats {
    lowest = min(lowest, splat.key)
    highest = max(highest, splat.key)
  }

  (lowest, highest)
}

// Copies the splats into a bucket for each value of the digit, keeping their order within a bucket.
// Returns where each bucket ends.
fn distribute(from: [Splat], edit to: [Splat], digit: Digit) -> [Int; max_buckets] {
  var next = [0; max_buckets]
  for splat in from { next[digit.of(splat)] += 1 }

  var start = 0
  for bucket in 0..digit.buckets() { start += replace(edit next[bucket], start) }

  for splat in from {
    bucket = digit.of(splat)
    to[next[bucket]] = splat
    next[bucket] += 1

    // The processor can't follow this many streams of writes by itself.
    to.prefetch(next[bucket] + splats_per_cache_line)
  }

  next
}
