// Why sorting the groups one after another sorts all the splats.

part of cached

spec fn agree_above(a: u32, b: u32, bits: Int) -> Bool { (a ^ b).bit_width() <= bits }

// How many of their low bits the keys differ in. It falls each time that a group is sorted again.
pub spec fn key_width(splats: [Splat]) -> Int { least_width(splats, 32) }

spec fn all_agree_above(splats: [Splat], bits: Int) -> Bool {
  every i in 0..splats.size, j in 0..splats.size { agree_above(splats[i].key, splats[j].key, bits) }
}

spec fn least_width(splats: [Splat], most: Int) -> Int {
  require 0 <= most
  decreases most

  claim 0 <= result <= most
  claim if all_agree_above(splats, most) { all_agree_above(splats, result) }
  claim every bits in 0..result { not all_agree_above(splats, bits) }

  if most > 0 and all_agree_above(splats, most - 1) { least_width(splats, most - 1) } else { most }
}

proof fn width_covers_ends(splats: [Splat], lowest: u32, highest: u32) {
  require splats.any(splat => splat.key == lowest), splats.any(splat => splat.key == highest)

  claim (lowest ^ highest).bit_width() <= key_width(splats)
}

// Says that the digit has all the bits in which two keys differ, apart from its `shift` lowest, and
// that a tag has room for those.
pub spec fn Digit.covers(self, lowest: u32, highest: u32) -> Bool {
  @shift <= tag_key_bits
    and ((lowest ^ highest) >> @shift) & ~@mask == 0
    and (@mask + 1) & @mask == 0
}

// Says that a lower group has lower keys, and that within a group only the lowest bits differ.
spec fn Digit.suits(self, a: Splat, b: Splat) -> Bool {
  @shift <= tag_key_bits
    and (@of(a) >= @of(b) or a.key < b.key)
    and (@of(a) != @of(b) or agree_above(a.key, b.key, @shift))
}

pub spec fn Digit.suits_all(self, splats: [Splat]) -> Bool {
  every i in 0..splats.size, j in 0..splats.size { @suits(splats[i], splats[j]) }
}

proof fn between_is_covered(digit: Digit, lowest: u32, highest: u32, key: u32) {
  require digit.covers(lowest, highest), lowest <= key <= highest

  claim (key >> digit.shift) & ~digit.mask == (lowest >> digit.shift) & ~digit.mask
}

proof fn digit_suits(digit: Digit, a: Splat, b: Splat) {
  require digit.shift <= tag_key_bits, (digit.mask + 1) & digit.mask == 0
  require (a.key >> digit.shift) & ~digit.mask == (b.key >> digit.shift) & ~digit.mask

  claim digit.suits(a, b)
}

pub proof fn digit_suits_all(digit: Digit, splats: [Splat], lowest: u32, highest: u32) {
  require digit.covers(lowest, highest), every splat in splats { lowest <= splat.key <= highest }

  claim digit.suits_all(splats)

  prove every i in 0..splats.size, j in 0..splats.size { digit.suits(splats[i], splats[j]) } by {
    between_is_covered(digit, lowest, highest, splats[i].key)
    between_is_covered(digit, lowest, highest, splats[j].key)
    digit_suits(digit, splats[i], splats[j])
  }
}

// Says that only the order within each group is left to be settled.
pub spec fn Digit.is_ready(self, grouped: [Splat], ends: [u32]) -> Bool {
  opaque

  @has_grouped(grouped, ends) and @suits_all(grouped)
}

pub proof fn distributed_is_ready(digit: Digit, whole: [Splat], ends: [u32], to: [Splat]) {
  require digit.has_distributed(whole, whole.size, ends, to), digit.suits_all(whole)

  claim digit.groups() <= ends.size
    and digit.is_ready(to, ends[..digit.groups()])
    and has_same_ties(to, whole)

  distributed_is_grouped(digit, whole, ends, to)
  ties_have_same_splats(to, whole)
}

// Says that `done` is the result for some whole groups at the start.
spec fn Digit.has_sorted(self, grouped: [Splat], done: [Splat]) -> Bool {
  opaque

  done.size <= grouped.size
    and is_stable_sort(done, grouped[..done.size])
    and @is_boundary(grouped, done.size)
}

spec fn Digit.is_boundary(self, grouped: [Splat], at: Int) -> Bool {
  0 <= at <= grouped.size
    and every i in 0..at, j in at..grouped.size { @of(grouped[i]) < @of(grouped[j]) }
}

proof fn groups_rise(digit: Digit, grouped: [Splat], ends: [u32], i: Int, j: Int) {
  require digit.is_ready(grouped, ends), 0 <= i <= j < grouped.size

  claim digit.of(grouped[i]) <= digit.of(grouped[j])
  claim top_bits(grouped[i].key) <= top_bits(grouped[j].key)
  claim if digit.shift == 0 { grouped[i].key <= grouped[j].key }

  prove j < ends[digit.of(grouped[j])]

  close_keys_share_top_bits(grouped[i].key, grouped[j].key, digit.shift)
}

proof fn close_keys_share_top_bits(a: u32, b: u32, bits: Int) {
  require 0 <= bits <= tag_key_bits

  claim if agree_above(a, b, bits) { top_bits(a) == top_bits(b) and (bits > 0 or a == b) }
}

proof fn nothing_is_sorted(digit: Digit, grouped: [Splat], ends: [u32]) {
  require digit.is_ready(grouped, ends)

  claim digit.has_sorted(grouped, [])
  claim if digit.shift == 0 { is_in_order(grouped) }

  prove every i in 0..grouped.size, j in i..grouped.size {
    digit.shift > 0 or grouped[i].key <= grouped[j].key
  } by {
    groups_rise(digit, grouped, ends, i, j)
  }
}

proof fn next_group(digit: Digit, grouped: [Splat], ends: [u32], done: [Splat]) {
  require digit.is_ready(grouped, ends), digit.has_sorted(grouped, done), done.size < grouped.size
  require ends.size == digit.groups()

  spec start = done.size
  spec end = ends[digit.of(grouped[start])]
  claim start < end <= grouped.size
    and digit.is_boundary(grouped, end)
    and key_width(grouped[start..end]) <= digit.shift

  prove every i in start..end { digit.of(grouped[i]) == digit.of(grouped[start]) } by {
    groups_rise(digit, grouped, ends, start, i)
  }

  prove every i in start..end, j in start..end {
    agree_above(grouped[i].key, grouped[j].key, digit.shift)
  }
}

proof fn groups_are_sorted(
  digit: Digit,
  grouped: [Splat],
  ends: [u32],
  done: [Splat],
  more: [Splat],
) {
  spec end = done.size + more.size

  require digit.is_ready(grouped, ends),
    digit.has_sorted(grouped, done),
    digit.is_boundary(grouped, end)
  require is_stable_sort(more, grouped[done.size..end])

  claim digit.has_sorted(grouped, done + more)

  sorts_join(done, more, grouped[..done.size], grouped[done.size..end])
}

// A sorted window has the result for the whole groups in it, before the one that it cuts short.
proof fn window_is_sorted(
  digit: Digit,
  grouped: [Splat],
  ends: [u32],
  done: [Splat],
  sorted: [Splat],
) {
  spec start = done.size

  require digit.is_ready(grouped, ends),
    digit.has_sorted(grouped, done),
    ends.size == digit.groups()
  require start + window < grouped.size, sorted.size == window
  require digit.of(grouped[start]) != digit.of(grouped[start + window])
  require top_bits(grouped[start].key) == top_bits(grouped[start + window - 1].key)
  require if share_top_bits(grouped[start..start + window]) {
    is_stable_sort(sorted, grouped[start..start + window])
  }

  spec cut_group = digit.of(grouped[start + window])
  claim cut_group > 0
    and start < ends[cut_group - 1] <= start + window
    and digit.has_sorted(grouped, done + sorted[..ends[cut_group - 1] - start])

  prove every i in start..start + window {
    top_bits(grouped[i].key) == top_bits(grouped[start].key)
  } by {
    groups_rise(digit, grouped, ends, start, i)
    groups_rise(digit, grouped, ends, i, start + window - 1)
  }

  groups_rise(digit, grouped, ends, start, start + window)
  end = Int(ends[cut_group - 1])

  sort_splits(sorted, grouped[start..end], grouped[end..start + window])
  groups_are_sorted(digit, grouped, ends, done, sorted[..end - start])
}

proof fn sorted_is_behind_rest(digit: Digit, grouped: [Splat], ends: [u32], done: [Splat]) {
  require digit.is_ready(grouped, ends), digit.has_sorted(grouped, done)

  claim done.size <= grouped.size and is_in_order(done) and is_behind(done, grouped[done.size..])

  ties_have_same_splats(done, grouped[..done.size])
}

proof fn last_window_can_be_tagged(
  digit: Digit,
  grouped: [Splat],
  ends: [u32],
  done: [Splat],
  last: [Splat],
) {
  spec first = grouped.size - window

  require digit.is_ready(grouped, ends),
    digit.has_sorted(grouped, done),
    0 <= first <= done.size < grouped.size
  require last == done[first..] + grouped[done.size..],
    top_bits(last[0].key) == top_bits(last[window - 1].key)

  claim share_top_bits(last) and is_behind(done, grouped[done.size..])

  sorted_is_behind_rest(digit, grouped, ends, done)
  prove every i in 0..window, j in i..window { top_bits(last[i].key) <= top_bits(last[j].key) } by {
    if first + i >= done.size { groups_rise(digit, grouped, ends, first + i, first + j) }
  }
}

proof fn last_window_is_sorted(
  digit: Digit,
  grouped: [Splat],
  done: [Splat],
  first: Int,
  sorted: [Splat],
) {
  require digit.has_sorted(grouped, done), 0 <= first <= done.size <= grouped.size
  require is_behind(done, grouped[done.size..]),
    is_stable_sort(sorted, done[first..] + grouped[done.size..])

  claim is_stable_sort(done[..first] + sorted, grouped)

  rest = grouped[done.size..]
  last = done[first..] + rest
  ties_have_same_splats(sorted, last)
}

proof fn inserting_keeps_ties(before: [Splat], after: [Splat], at: Int, i: Int) {
  require 0 <= at <= i < before.size,
    after.size == before.size,
    every k in at..i { before[i].key < before[k].key }
  require after[at] == before[i],
    every k in 0..before.size {
      k == at or after[k] == if at < k <= i { before[k - 1] } else { before[k] }
    }

  claim has_same_ties(after, before)

  (moved, rest) = (before[..at] + [before[i]] + before[at..i], before[i + 1..])
  moves_past_other_keys(before[..at], before[i], before[at..i])
  ties_join(moved, rest, before[..at] + before[at..i] + [before[i]], rest)
}

spec fn widest_digit(size: Size) -> Int {
  claim 32 - tag_key_bits <= result <= max_digit_bits

  max(wanted_bits(size), 32 - tag_key_bits)
}

// Says that there are counts enough for `size` splats whose keys differ in `width` bits. The widest
// digit takes the most counts for each bit that it settles.
pub spec fn are_enough_counts(counts: Int, size: Size, width: Int) -> Bool {
  counts * widest_digit(size) >= width * (1 << widest_digit(size))
}

pub spec fn Digit.bits(self) -> Int { @mask.bit_width() }

pub spec fn Digit.is_narrow(self, size: Size) -> Bool {
  @bits() <= widest_digit(size) and @groups() == 1 << @bits()
}

pub proof fn digit_leaves_enough(digit: Digit, counts: Int, size: Size, width: Int) {
  require are_enough_counts(counts, size, width), digit.is_narrow(size)
  require 1 <= digit.bits(), digit.bits() + digit.shift <= width

  claim digit.groups() <= counts and are_enough_counts(counts - digit.groups(), size, digit.shift)

  wider_takes_more(digit.bits(), widest_digit(size))
}

proof fn wider_takes_more(narrow: Int, wide: Int) {
  require 1 <= narrow <= wide <= max_digit_bits

  claim (1 << narrow) * wide <= (1 << wide) * narrow
}

pub proof fn less_needs_fewer(
  counts: Int,
  size: Size,
  width: Int,
  less_size: Size,
  less_width: Int,
) {
  require are_enough_counts(counts, size, width), less_size <= size, 0 <= less_width <= width

  claim are_enough_counts(counts, less_size, less_width)
}
