// Sorts splats that fit in a core's cache. One counting pass by the keys' top digit leaves them in
// groups of a few, and a sorting network then finishes several groups at a time.

part proofs/digits, proofs/groups

import ./networks { can_tag, share_top_bits, sort_window, tag_key_bits, top_bits, window }
import ./order {
  has_same_ties, is_behind, is_in_order, is_stable_sort, moves_past_other_keys, sort_splits,
  sorts_join, ties_have_same_splats, ties_join, with_key,
}
import ./prefetching { each_unrolled, prefetch_distance, prefetch_lines }
import ./splat { Splat }

// A digit has up to this many bits, so that its counts fit in a core's fastest cache.
const max_digit_bits = 13

// Past this many bits, a wider digit costs more in cache misses than its smaller groups save.
const cheap_digit_bits = 11

// Some bits of a key, above which all the keys that are being sorted agree.
pub data Digit { shift: Int where 0 <= it < 32, mask: u32 where it < 1 << max_digit_bits }

// Chooses the digit for `size` splats whose keys are from `lowest` to `highest`.
pub fn Digit.new(size: Size, lowest: u32, highest: u32) -> Digit {
  claim result.covers(lowest, highest)
  claim lowest == highest or result.shift < (lowest ^ highest).bit_width()
  claim result.bits() + result.shift == (lowest ^ highest).bit_width() and result.is_narrow(size)
  claim never panics

  key_bits = (lowest ^ highest).bit_width()

  // The network needs a digit to cover the bits that its tags drop.
  bits = min(max(wanted_bits(size), key_bits - tag_key_bits), key_bits)
  Digit { shift: key_bits - bits, mask: (u32(1) << bits) - 1 }
}

// Aims at groups of 4 to 8 splats, or 8 to 16 if there would be too many of those.
fn wanted_bits(size: Size) -> Int {
  bits = size.bit_width() - 3
  (if bits > cheap_digit_bits { bits - 1 } else { bits }).clamp(1, max_digit_bits)
}

pub fn Digit.groups(self) -> Int { Int(@mask) + 1 }

fn Digit.of(self, splat: Splat) -> Int { (splat.key >> @shift) & @mask }

// Returns how many counts it takes to sort up to `size` splats. A large group is sorted by a digit
// of its own while the outer digits' counts are still in use, and all those digits have at most 32
// bits between them. A digit of b bits takes 2^b counts, so the widest takes the most for each bit.
// The worst case is then as many of the widest digit as it takes to cover 32 bits.
pub fn counts_needed(size: Size) -> Size {
  claim result <= 3 << max_digit_bits
  claim size < window or are_enough_counts(result, size, 32)
  claim never panics

  if size < window { return 0 }  // The insertion sort counts nothing.

  // `Digit.new` takes the bits that it wants, or those that a tag drops if they're more.
  widest = max(wanted_bits(size), 32 - tag_key_bits)
  Int(32).ceil_div(widest) << widest
}

// Sorts `splats` in place, with the help of `spare` and `counts`.
// allow(deep-input): its `decreases` is proved, and is at most 64.
pub fn sort_cached(edit splats: [Splat], edit spare: [Splat], edit counts: [u32]) {
  require spare.size == splats.size
  proved require splats.size <= u32.max_value()
  proved require splats.size < window
    or are_enough_counts(counts.size, splats.size, key_width(splats))
  decreases 2 * key_width(splats)

  claim is_stable_sort(splats, old splats)
  claim never panics except ["deep recursion"]
  claim terminates

  if splats.size < window { return insertion_sort(edit splats) }
  (lowest, highest) = key_range(splats)
  if lowest == highest { return }

  digit = Digit(splats.size, lowest, highest)
  proof {
    digit_suits_all(digit, splats, lowest, highest)
    width_covers_ends(splats, lowest, highest)
    digit_leaves_enough(digit, counts.size, splats.size, key_width(splats))
  }

  counts[..digit.groups()].fill(0)
  count(splats, digit, edit counts, upcoming: spare)
  spec sizes = counts[..digit.groups()]
  proof sizes_add_up(digit, splats, sizes, sizes.size)
  counts_to_starts(edit counts[..digit.groups()])
  proof nothing_is_distributed(digit, splats, sizes, counts, spare)
  distribute(splats, digit, edit counts, edit spare, proof_only(splats), done: 0)
  proof distributed_is_ready(digit, splats, counts, spare)
  sort_groups(edit spare, digit, edit counts, edit splats)
}

// Adds up the sizes of the groups, and meanwhile fetches as many of the `upcoming` splats.
pub inline fn count(splats: [Splat], digit: Digit, edit counts: [u32], upcoming: [Splat]) {
  require digit.mask < counts.size
  proved require every g in 0..digit.groups() { counts[g] + splats.size <= u32.max_value() }

  claim every g in 0..digit.groups() { counts[g] == old counts[g] + digit.group(splats, g).size }

  each_unrolled(splats.size, (i, starts_line) => {
    invariant every g in 0..digit.groups() {
      counts[g] == old counts[g] + digit.group(splats[..i], g).size
    }

    proof one_more_in_group(digit, splats, i)
    if starts_line { upcoming.prefetch(i) }
    counts[digit.of(splats[i])] += 1
  })
}

pub fn counts_to_starts(edit counts: [u32]) {
  proved require counts.sum() <= u32.max_value()

  claim every g in 0..counts.size { counts[g] == (old counts)[..g].sum() }
  claim never panics

  var start: u32 = 0
  for g in 0..counts.size {
    // Pruning would drop this, but an importer's proof needs it (slow/importer.sh).
    invariant start == (old counts)[..g].sum(), counts[g..] == (old counts)[g..]

    start += replace(edit counts[g], start)
  }
}

// Copies each splat to the next place in its group, so that `next` ends up as the groups' ends.
// These splats are a piece of `whole`, and `done` of those come before them.
pub inline fn distribute(
  splats: [Splat],
  digit: Digit,
  edit next: [u32],
  edit to: [Splat],
  whole: ProofOnly<List<Splat>>,
  done: Int,
) {
  require digit.mask < next.size
  proved require 0 <= done <= whole.size - splats.size, splats == whole[done..done + splats.size]
  proved require digit.has_distributed(whole, done, next, to), to.size <= u32.max_value()

  claim digit.has_distributed(whole, done + splats.size, next, to)

  each_unrolled(splats.size, (i, _) => {
    invariant digit.has_distributed(whole, done + i, next, to)

    proof one_more_is_distributed(digit, whole, done + i, next, to)
    splat = splats[i]
    group = digit.of(splat)
    at = next[group]

    // Stores wait for their cache lines one after another, but prefetches overlap.
    to.prefetch(at)
    to[at] = splat
    next[group] = at + 1
  })
}

// Sorts the groups that `distribute` made into `out`. `counts` starts with the groups' ends.
pub fn sort_groups(edit grouped: [Splat], digit: Digit, edit counts: [u32], edit out: [Splat]) {
  require out.size == grouped.size, digit.mask < counts.size
  proved require digit.is_ready(grouped, counts[..digit.groups()]), out.size <= u32.max_value()
  proved require are_enough_counts(counts.size - digit.groups(), out.size, digit.shift)
  decreases 2 * digit.shift + 1

  spec original = old grouped
  spec ends = (old counts)[..digit.groups()]
  claim is_stable_sort(out, original)
  claim never panics except ["deep recursion"]

  proof nothing_is_sorted(digit, original, ends)
  if digit.shift == 0 { return out.copy_from(grouped) }

  var start: Size = 0
  while start < out.size {
    decreases out.size - start
    invariant grouped[start..] == original[start..], counts[..digit.groups()] == ends

    start = sort_small_groups(grouped, digit, counts, start, edit out, proof_only(original))
    if finish_last_window(
      edit grouped,
      start,
      edit out,
      proof_only(digit),
      proof_only(original),
      proof_only(ends),
    ) {
      return
    }

    // The next group is too large for the network, or isn't in a window that it can take.
    proof next_group(digit, original, ends, out[..start])
    end = counts[digit.of(grouped[start])]
    prove end == ends[digit.of(original[start])]
    out[start..end].copy_from(grouped[start..end])
    prove out[start..end] == original[start..end]
    spec done = out[..start]
    proof less_needs_fewer(
      counts.size - digit.groups(),
      out.size,
      digit.shift,
      end - start,
      key_width(out[start..end]),
    )
    sort_cached(edit out[start..end], edit grouped[start..end], edit counts[digit.groups()..])
    proof groups_are_sorted(digit, original, ends, done, out[start..end])
    start = end
  }
}

// Sorts the groups from `first` on, a window at a time, and returns the start of the first that it
// didn't. A window's last group may be cut short, so the next window starts with that one again.
simd fn sort_small_groups(
  grouped: [Splat],
  digit: Digit,
  ends: [u32],
  first: Size,
  edit out: [Splat],
  original: ProofOnly<[Splat]>,
) -> Size {
  require out.size == grouped.size, digit.mask < ends.size
  proved require first < out.size, original.size == out.size, grouped[first..] == original[first..]
  proved require digit.is_ready(original, ends[..digit.groups()]),
    digit.has_sorted(original, out[..first])

  claim first <= result < out.size and digit.has_sorted(original, out[..result])
  claim never panics

  var start = first
  while start + window < grouped.size {
    decreases out.size - start
    invariant first <= start < out.size, digit.has_sorted(original, out[..start])

    splats = grouped[start..start + window]
    cut_group = digit.of(grouped[start + window])
    if cut_group == digit.of(splats[0]) or not can_tag(splats[0].key, splats[window - 1].key) {
      break
    }

    prefetch_lines(out, start + prefetch_distance, window)
    spec done = out[..start]
    sort_window(splats, edit out[start..start + window])
    proof window_is_sorted(
      digit,
      original,
      ends[..digit.groups()],
      done,
      out[start..start + window],
    )
    start = ends[cut_group - 1]
  }

  start
}

// If the groups from `start` on fit in the last window, sorts them along with the sorted splats
// that fill it up, and returns true.
simd fn finish_last_window(
  edit grouped: [Splat],
  start: Size,
  edit out: [Splat],
  digit: ProofOnly<Digit>,
  original: ProofOnly<[Splat]>,
  ends: ProofOnly<[u32]>,
) -> Bool {
  require out.size == grouped.size, start <= out.size
  proved require start < out.size, original.size == out.size, grouped[start..] == original[start..]
  proved require digit.is_ready(original, ends), digit.has_sorted(original, out[..start])

  claim if result {
    is_stable_sort(out, original)
  } else {
    out == old out and grouped[start..] == original[start..]
  }

  claim never panics

  first = out.size - window
  if not 0 <= first <= start { return false }

  grouped[first..start].copy_from(out[first..start])
  if not can_tag(grouped[first].key, grouped[out.size - 1].key) { return false }

  spec done = out[..start]
  proof last_window_can_be_tagged(digit, original, ends, done, grouped[first..])
  sort_window(grouped[first..], edit out[first..])
  proof last_window_is_sorted(digit, original, done, first, out[first..])
  true
}

fn insertion_sort(edit splats: [Splat]) {
  claim is_stable_sort(splats, old splats)

  for i in 1..splats.size {
    spec before = splats[..]
    splat = splats[i]
    var at = i
    while at > 0 and splat.key < splats[at - 1].key {
      splats[at] = splats[at - 1]
      at -= 1
    }

    splats[at] = splat
    proof inserting_keeps_ties(before, splats, at, i)
  }
}

simd fn key_range(splats: [Splat]) -> (u32, u32) {
  claim every splat in splats { result.0 <= splat.key <= result.1 }
  claim if splats.size > 0 {
    splats.any(splat => splat.key == result.0) and splats.any(splat => splat.key == result.1)
  }

  var lowest = u32.max_value(), highest = u32(0)
  for i, splat in splats {
    invariant if i == 0 {
      lowest == u32.max_value() and highest == 0
    } else {
      splats.any(seen => seen.key == lowest) and splats.any(seen => seen.key == highest)
    }

    lowest = min(lowest, splat.key)
    highest = max(highest, splat.key)
  }

  (lowest, highest)
}
