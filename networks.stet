// Puts a window of 32 splats in order with a bitonic network, which runs on vectors and has no
// branches.
//
// A network isn't stable by itself, so it works on tags. A tag is a key's low bits followed by the
// splat's place in the input, so no two are equal. That only orders keys whose top bits agree.

part proofs/networks

import masks { Lane16, bitmask_x16 }
import ./order { is_in_order, is_stable_sort, ranked_is_stable }
import ./slices { is_on_path }
import ./splat { Splat }

pub const lanes = 16
pub const window = 2 * lanes

// A tag has room for a place in either of two windows.
const place_bits = 6
pub const tag_key_bits = 32 - place_bits

// One vector. The compiler keeps it in a register as long as its helpers are `inline`.
pub type Row = [u32; lanes]

// Says that two keys, and so all those between them, can be told apart by their tags.
pub fn can_tag(a: u32, b: u32) -> Bool {
  claim result == (top_bits(a) == top_bits(b))

  (a ^ b) >> tag_key_bits == 0
}

pub spec fn share_top_bits(splats: [Splat]) -> Bool {
  every splat in splats { top_bits(splat.key) == top_bits(splats[0].key) }
}

pub spec fn top_bits(key: u32) -> u32 { key >> tag_key_bits }

// Fills `out` with the first splats of the stable merge of two sorted windows, and returns how many
// of them came from the left one. `can_tag` has to hold for all of their keys.
pub inline fn merge_windows(left: [Splat], right: [Splat], edit out: [Splat]) -> Int {
  require left.size == window, right.size == window, out.size == window

  spec can_merge = is_in_order(left) and is_in_order(right) and share_top_bits(left + right)
  claim 0 <= result <= window
  claim if can_merge { is_on_path(left, right, result, window - result) }
  claim if can_merge {
    is_stable_sort(out, left[..result] + right[..window - result])
  }

  // Pairing one window with the other's reverse, and keeping the lesser of each pair, leaves the
  // first half of the merge, in an order that rises and then falls.
  (a, b) = (row(k => left[k].key), row(k => left[lanes + k].key))
  (c, d) = (row(k => right[window - 1 - k].key), row(k => right[lanes - 1 - k].key))
  (low_wins, high_wins) = (bitmask_x16(k => a[k] <= c[k]), bitmask_x16(k => b[k] <= d[k]))
  from_left = low_wins.count_ones() + high_wins.count_ones()
  prove if can_merge { is_won_up_to(left, right, from_left) } by {
    wins_come_first(left, right, low_wins, high_wins)
  }

  var low = row(k => min(tag(a[k], k), tag(c[k], 2 * window - 1 - k)))
  var high = row(k => min(tag(b[k], lanes + k), tag(d[k], window + lanes - 1 - k)))
  spec unsorted = joined(low, high)
  sort_bitonic(edit low, edit high)

  (lefts, rights) = (numbers_of(left), numbers_of(right))
  neighbor = left[0].key
  put(low, neighbor, numbers_at_either(low, lefts, rights), edit out[..lanes])
  put(high, neighbor, numbers_at_either(high, lefts, rights), edit out[lanes..])
  prove if can_merge {
    is_stable_sort(out, left[..from_left] + right[..window - from_left])
  } by {
    tags_merge_windows(left, right, from_left, unsorted, joined(low, high), out)
  }

  from_left
}

// Sorts a window into `out`, stably. `can_tag` has to hold for all of its keys.
pub inline fn sort_window(splats: [Splat], edit out: [Splat]) {
  require splats.size == window, out.size == window

  claim if share_top_bits(splats) { is_stable_sort(out, splats) }

  var low = row(k => tag(splats[k].key, k))
  var high = row(k => tag(splats[lanes + k].key, lanes + k))
  spec unsorted = joined(low, high)
  sort_tags(edit low, edit high)

  numbers = numbers_of(splats)
  neighbor = splats[0].key
  put(low, neighbor, numbers_at(low, numbers), edit out[..lanes])
  put(high, neighbor, numbers_at(high, numbers), edit out[lanes..])
  prove if share_top_bits(splats) { is_stable_sort(out, splats) } by {
    tags_sort_window(splats, unsorted, joined(low, high), out)
  }
}

inline fn sort_tags(edit low: Row, edit high: Row) {
  spec first = joined(old low, old high)
  claim is_run_of(:sorting, sorting_stages, first, joined(low, high))

  for stage in 0..sorting_stages {
    spec before = joined(low, high)
    both = exchanged(low, high)
    low = row(k => both[Int(sorting_shuffles[stage][k])])
    high = row(k => both[Int(sorting_shuffles[stage][lanes + k])])
    proof run_goes_on(:sorting, stage, first, before, joined(low, high))
  }
}

// In each stage of the sorting network, position `p` is compared with position `p ^ partner`.
const partners = [1, 3, 1, 7, 2, 1, 15, 4, 2, 1, 31, 8, 4, 2, 1]
const sorting_stages = 15
const merging_stages = 5

type Place = u8 where it < window

// For each stage, where each lane of the next one finds its tag. The last leaves them in order.
const sorting_shuffles: [[Place; window]; sorting_stages] = shuffles_between_stages()

fn shuffles_between_stages() -> [[Place; window]; sorting_stages] {
  var shuffles = [[Place(0); window]; sorting_stages]
  for stage in 0..sorting_stages {
    now = layout(partners[stage])
    next = if partners.get(stage + 1) is some(partner) {
      layout(partner)
    } else {
      List.filled_by(window, p => p)
    }

    for k in 0..window {
      shuffles[stage][k] = Place(now.find(next[k]) else panic("a layout has every position"))
    }
  }

  shuffles
}

// Returns the position that's in each lane of the two rows, so that partners face each other.
fn layout(partner: Int) -> List<Int> {
  lesser = List.filled_by(window, p => p).filter(p => p < (p ^ partner))
  lesser + lesser.map(p => p ^ partner)
}

// Sorts 32 tags that rise and then fall.
inline fn sort_bitonic(edit low: Row, edit high: Row) {
  spec first = joined(old low, old high)
  claim is_run_of(:merging, merging_stages, first, joined(low, high))

  for stage in 0..merging_stages {
    spec before = joined(low, high)
    both = exchanged(low, high)
    low = row(k => both[(k >> 1) + lanes * (k & 1)])
    high = row(k => both[lanes / 2 + (k >> 1) + lanes * (k & 1)])
    proof run_goes_on(:merging, stage, first, before, joined(low, high))
  }
}

// Returns the lesser tag of each lane, followed by the greater ones.
inline fn exchanged(low: Row, high: Row) -> [u32; window] {
  claim every k in 0..window { result[k] == exchanged_at(joined(low, high), k) }

  var both = [u32(0); window]
  for k in 0..lanes { both[k] = min(low[k], high[k]) }
  for k in 0..lanes { both[lanes + k] = max(low[k], high[k]) }
  both
}

pub inline fn row(lane: fn(Lane16) -> u32) -> Row {
  var made = [u32(0); lanes]
  for k in 0..lanes { made[k] = lane(k) }
  made
}

// The key's top bits are dropped on purpose, and `put` restores them.
inline fn tag(key: u32, place: Int) -> u32 { (key <<% place_bits) | u32(place) }

inline fn numbers_of(splats: [Splat]) -> [u32; window] {
  require splats.size == window

  claim every k in 0..window { result[k] == splats[k].number }

  var numbers = [u32(0); window]
  for k in 0..window { numbers[k] = splats[k].number }
  numbers
}

// Returns the number that's at each tag's place in a window.
inline fn numbers_at(tags: Row, numbers: [u32; window]) -> Row {
  row(k => numbers[Int(tags[k] & (window - 1))])
}

inline fn numbers_at_either(tags: Row, lefts: [u32; window], rights: [u32; window]) -> Row {
  claim every k in 0..lanes {
    result[k] == (if tags[k] & window == 0 { lefts } else { rights })[Int(tags[k] & (window - 1))]
  }

  (a, b) = (numbers_at(tags, lefts), numbers_at(tags, rights))
  row(k => if tags[k] & window == 0 { a[k] } else { b[k] })
}

// Writes a row of splats, whose keys have the same top bits as `neighbor`.
inline fn put(tags: Row, neighbor: u32, numbers: Row, edit out: [Splat]) {
  require out.size == lanes

  claim every k in 0..lanes {
    out[k] == Splat { key: untagged(tags[k], neighbor), number: numbers[k] }
  }

  keys = row(k => (tags[k] >> place_bits) | ((neighbor >> tag_key_bits) << tag_key_bits))

  // These become vector stores, which assigning whole records doesn't.
  for k in 0..lanes {
    out[k].key = keys[k]
    out[k].number = numbers[k]
  }
}
