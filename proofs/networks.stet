// Why the networks sort. Mark each tag that's at least some limit. The lesser of two tags is marked
// if both are, and the greater if either is, so a stage acts on the marks alone. There are only 32
// of those, and the prover can check for all their values that they end up in the last lanes. As
// that's so for every limit, the tags end up in order.

part of networks

spec type Network = sorting | merging

spec fn joined(low: Row, high: Row) -> [u32] {
  claim result.size == window
  claim every k in 0..window {
    result[k] == if k < lanes { low[k] } else { high[k - lanes] }
  }

  low[..] + high[..]
}

spec fn exchanged_at(tags: [u32], k: Int) -> u32 {
  require tags.size == window, 0 <= k < window

  if k < lanes { min(tags[k], tags[k + lanes]) } else { max(tags[k - lanes], tags[k]) }
}

// Where lane `k` finds its tag after a stage's exchange.
spec fn source(network: Network, stage: Int, k: Int) -> Int {
  require 0 <= stage < sorting_stages, 0 <= k < window

  claim 0 <= result < window

  if network is :sorting { Int(sorting_shuffles[stage][k]) } else { (k >> 1) + lanes * (k & 1) }
}

proof fn sources_differ(network: Network, stage: Int, j: Int, k: Int) {
  require 0 <= stage < sorting_stages, 0 <= j < k < window

  claim source(network, stage, j) != source(network, stage, k)
}

spec fn are_marks_of(tags: [u32], limit: u32, marks: u32) -> Bool {
  tags.size == window and every k in 0..window { has_bit32(marks, k) == (tags[k] >= limit) }
}

spec fn with_mark(marks: u32, k: Int, is_set: Bool) -> u32 {
  require 0 <= k < window

  claim every j in 0..window {
    has_bit32(result, j) == (has_bit32(marks, j) or (is_set and j == k))
  }

  marks | if is_set { u32(1) <<% k } else { 0 }
}

spec fn marks_of(tags: [u32], limit: u32) -> u32 {
  opaque

  require tags.size == window

  claim are_marks_of(tags, limit, result)

  var marks: u32 = 0
  for k in 0..window {
    invariant every j in 0..window { has_bit32(marks, j) == (j < k and tags[j] >= limit) }

    marks = with_mark(marks, k, tags[k] >= limit)
  }

  marks
}

spec fn exchanged_marks(marks: u32) -> u32 {
  (low, high) = (marks & 0xffff, marks >> lanes)
  (low & high) | ((low | high) <<% lanes)
}

spec fn marks_after_stage(network: Network, stage: Int, marks: u32) -> u32 {
  require 0 <= stage < sorting_stages

  claim every k in 0..window {
    has_bit32(result, k) == has_bit32(exchanged_marks(marks), source(network, stage, k))
  }

  both = exchanged_marks(marks)
  var after: u32 = 0
  for k in 0..window {
    invariant every j in 0..window {
      has_bit32(after, j) == (j < k and has_bit32(both, source(network, stage, j)))
    }

    after = with_mark(after, k, has_bit32(both, source(network, stage, k)))
  }

  after
}

spec fn marks_after(network: Network, stages: Int, first: u32) -> u32 {
  require 0 <= stages <= sorting_stages
  decreases stages

  if stages == 0 { return first }
  marks_after_stage(network, stages - 1, marks_after(network, stages - 1, first))
}

// The same as a loop, since a proof by bits can follow a loop but not a recursion.
spec fn marks_by_loop(network: Network, stages: Int, first: u32) -> u32 {
  require 0 <= stages <= sorting_stages

  claim result == marks_after(network, stages, first)

  var marks = first
  for stage in 0..stages {
    invariant marks == marks_after(network, stage, first)

    marks = marks_after_stage(network, stage, marks)
  }

  marks
}

spec fn are_last(marks: u32) -> Bool { (marks <<% 1) & ~marks == 0 }

proof fn any_marks_are_sorted(marks: u32) {
  claim are_last(marks_after(:sorting, sorting_stages, marks))

  prove are_last(marks_by_loop(:sorting, sorting_stages, marks)) by bits
}

spec fn are_distinct(tags: [u32]) -> Bool {
  every i in 0..tags.size, j in i + 1..tags.size { tags[i] != tags[j] }
}

// Says what's true of the tags that some stages of a network have made out of `first`.
spec fn is_run_of(network: Network, stages: Int, first: [u32], tags: [u32]) -> Bool {
  opaque

  0 <= stages <= sorting_stages
    and first.size == window
    and tags.size == window
    and (every k in 0..window { first.has(tags[k]) })
    and (not are_distinct(first) or are_distinct(tags))
    and every limit: u32 {
      are_marks_of(tags, limit, marks_after(network, stages, marks_of(first, limit)))
    }
}

proof fn run_goes_on(network: Network, stage: Int, first: [u32], before: [u32], after: [u32]) {
  require is_run_of(network, stage, first, before), stage < sorting_stages
  require 0 <= stage, before.size == window, after.size == window
  require every k in 0..window { after[k] == exchanged_at(before, source(network, stage, k)) }

  claim is_run_of(network, stage + 1, first, after)

  prove every j in 0..window, k in j + 1..window {
    not are_distinct(before) or after[j] != after[k]
  } by {
    sources_differ(network, stage, j, k)
  }

  prove every limit: u32 {
    are_marks_of(after, limit, marks_after(network, stage + 1, marks_of(first, limit)))
  }
}

spec fn is_rising(tags: [u32]) -> Bool {
  every i in 0..tags.size, j in i + 1..tags.size { tags[i] < tags[j] }
}

proof fn last_marks_go_on(marks: u32, i: Int, j: Int) {
  require are_last(marks), 0 <= i < j < window

  claim if has_bit32(marks, i) { has_bit32(marks, j) } by bits
}

proof fn sorted_marks_sort_tags(network: Network, stages: Int, first: [u32], tags: [u32]) {
  require is_run_of(network, stages, first, tags), are_distinct(first)
  require 0 <= stages <= sorting_stages, first.size == window
  require every limit: u32 {
    are_last(marks_after(network, stages, marks_of(first, limit)))
  }

  claim tags.size == window and is_rising(tags)
  claim every k in 0..window { first.has(tags[k]) }

  prove every i in 0..window, j in i + 1..window { tags[i] < tags[j] } by {
    last_marks_go_on(marks_after(network, stages, marks_of(first, tags[i])), i, j)
  }
}

spec fn untagged(tag: u32, neighbor: u32) -> u32 {
  (tag >> place_bits) | ((neighbor >> tag_key_bits) <<% tag_key_bits)
}

spec fn place_of(tag: u32) -> Int { Int(tag & (2 * window - 1)) }

proof fn tag_reads_back(key: u32, place: Int, neighbor: u32) {
  require 0 <= place < 2 * window

  claim place_of(tag(key, place)) == place
  claim Int(tag(key, place) & (window - 1)) == if place < window { place } else { place - window }
  claim (tag(key, place) & window == 0) == (place < window)
  claim if top_bits(key) == top_bits(neighbor) { untagged(tag(key, place), neighbor) == key }
}

proof fn tags_compare(a: u32, a_place: Int, b: u32, b_place: Int) {
  require 0 <= a_place < 2 * window, 0 <= b_place < 2 * window, top_bits(a) == top_bits(b)

  claim (tag(a, a_place) < tag(b, b_place)) == (a < b or (a == b and a_place < b_place))
}

proof fn tags_sort_window(splats: [Splat], first: [u32], tags: [u32], out: [Splat]) {
  require splats.size == window, first.size == window, tags.size == window, out.size == window
  require share_top_bits(splats), is_run_of(:sorting, sorting_stages, first, tags)
  require every k in 0..window { first[k] == tag(splats[k].key, k) }
  require every k in 0..window {
    out[k].key == untagged(tags[k], splats[0].key)
      and out[k].number == splats[Int(tags[k] & (window - 1))].number
  }

  claim is_stable_sort(out, splats)

  prove every k in 0..window { place_of(first[k]) == k }
  prove every limit: u32 {
    are_last(marks_after(:sorting, sorting_stages, marks_of(first, limit)))
  } by {
    any_marks_are_sorted(marks_of(first, limit))
  }

  sorted_marks_sort_tags(:sorting, sorting_stages, first, tags)

  places = tags.map(tag => place_of(tag))

  ranked_is_stable(out, splats, places)
}

// Says that the left window's first `count` splats, and no others, come before the ones that they
// face in the right window's reverse.
spec fn is_won_up_to(left: [Splat], right: [Splat], count: Int) -> Bool {
  left.size == window
    and right.size == window
    and 0 <= count <= window
    and every k in 0..window { (left[k].key <= right[window - 1 - k].key) == (k < count) }
}

proof fn wins_come_first(left: [Splat], right: [Splat], low: u16, high: u16) {
  require left.size == window, right.size == window, is_in_order(left), is_in_order(right)
  require every k in 0..lanes {
    has_bit(u64(low), k) == (left[k].key <= right[window - 1 - k].key)
  }

  require every k in 0..lanes {
    has_bit(u64(high), k) == (left[lanes + k].key <= right[lanes - 1 - k].key)
  }

  claim is_won_up_to(left, right, low.count_ones() + high.count_ones())

  prove every k in 0..window {
    is_won(low, high, k) == (k < low.count_ones() + high.count_ones())
  } by {
    first_bits_are_counted(low, high, k)
  }
}

spec fn is_won(low: u16, high: u16, k: Int) -> Bool {
  require 0 <= k < window

  if k < lanes { has_bit(u64(low), k) } else { has_bit(u64(high), k - lanes) }
}

proof fn first_bits_are_counted(low: u16, high: u16, k: Int) {
  require 0 <= k < window
  require every j in 1..32 { not is_won(low, high, j) or is_won(low, high, j - 1) }

  claim is_won(low, high, k) == (k < low.count_ones() + high.count_ones()) by bits
}

spec fn lesser_tag(left: [Splat], right: [Splat], k: Int) -> u32 {
  require left.size == window, right.size == window, 0 <= k < window

  min(tag(left[k].key, k), tag(right[window - 1 - k].key, 2 * window - 1 - k))
}

proof fn bitonic_marks_are_together(marks: u32, peak: Int) {
  require 0 <= peak <= window
  require every k in 1..32 {
    (k >= peak or not has_bit32(marks, k - 1) or has_bit32(marks, k))
      and (k <= peak or not has_bit32(marks, k) or has_bit32(marks, k - 1))
  }

  claim marks == marks_inside(gap_before(marks), gap_after(marks)) by bits
}

// One unbroken run of marks. Two small numbers are far easier to check bit by bit than 32 marks.
spec fn marks_inside(before: u8, after: u8) -> u32 {
  (u32(0xffff_ffff) <<% Int(before & 31)) & (u32(0xffff_ffff) >> Int(after & 31))
}

spec fn gap_before(marks: u32) -> u8 { u8(min(marks.trailing_zeros(), 31)) }

spec fn gap_after(marks: u32) -> u8 { u8(min(marks.leading_zeros(), 31)) }

proof fn bitonic_marks_are_sorted(before: u8, after: u8) {
  claim are_last(marks_after(:merging, merging_stages, marks_inside(before, after)))

  prove are_last(marks_by_loop(:merging, merging_stages, marks_inside(before, after))) by bits
}

proof fn bitonic_tags_are_sorted(first: [u32], peak: Int, tags: [u32]) {
  require first.size == window, are_distinct(first), 0 <= peak <= window
  require every k in 1..window {
    (k >= peak or first[k - 1] < first[k]) and (k <= peak or first[k] < first[k - 1])
  }

  require is_run_of(:merging, merging_stages, first, tags)

  claim tags.size == window and is_rising(tags)
  claim every k in 0..window { first.has(tags[k]) }

  prove every limit: u32 {
    are_last(marks_after(:merging, merging_stages, marks_of(first, limit)))
  } by {
    marks = marks_of(first, limit)
    bitonic_marks_are_together(marks, peak)
    bitonic_marks_are_sorted(gap_before(marks), gap_after(marks))
  }

  sorted_marks_sort_tags(:merging, merging_stages, first, tags)
}

// Says that a tag stands for one of the first `count` splats of the left window, or of the first
// `window - count` of the right one. `both` has one window after the other.
spec fn is_taken(both: [Splat], count: Int, lane_tag: u32) -> Bool {
  place = place_of(lane_tag)
  both.size == 2 * window
    and (place < count or window <= place < 2 * window - count)
    and lane_tag == tag(both[place].key, place)
}

proof fn lesser_tags_are_bitonic(left: [Splat], right: [Splat], count: Int, first: [u32]) {
  require is_in_order(left), is_in_order(right), share_top_bits(left + right)
  require is_won_up_to(left, right, count), first.size == window
  require every k in 0..window { first[k] == lesser_tag(left, right, k) }

  claim every k in 0..window { is_taken(left + right, count, first[k]) }
  claim are_distinct(first)
  claim every k in 1..window {
    (k >= count or first[k - 1] < first[k]) and (k <= count or first[k] < first[k - 1])
  }

  both = left + right
  prove every k in 0..window {
    place_of(first[k]) == (if k < count { k } else { 2 * window - 1 - k })
      and is_taken(both, count, first[k])
  } by {
    facing = 2 * window - 1 - k
    tags_compare(both[facing].key, facing, both[k].key, k)
    tag_reads_back(both[k].key, k, 0)
    tag_reads_back(both[facing].key, facing, 0)
  }

  prove every k in 1..window {
    (k >= count or first[k - 1] < first[k]) and (k <= count or first[k] < first[k - 1])
  } by {
    (p, q) = (place_of(first[k - 1]), place_of(first[k]))
    tags_compare(both[p].key, p, both[q].key, q)
  }
}

proof fn tags_merge_windows(
  left: [Splat],
  right: [Splat],
  count: Int,
  first: [u32],
  tags: [u32],
  out: [Splat],
) {
  require is_in_order(left), is_in_order(right), share_top_bits(left + right)
  require is_won_up_to(left, right, count),
    first.size == window,
    tags.size == window,
    out.size == window
  require every k in 0..window { first[k] == lesser_tag(left, right, k) }
  require is_run_of(:merging, merging_stages, first, tags)
  require every k in 0..window {
    out[k].key == untagged(tags[k], left[0].key)
      and out[k].number
        == (if tags[k] & window == 0 { left } else { right })[Int(tags[k] & (window - 1))].number
  }

  claim is_stable_sort(out, left[..count] + right[..window - count])

  lesser_tags_are_bitonic(left, right, count, first)
  bitonic_tags_are_sorted(first, count, tags)
  both = left + right
  prove every k in 0..window { out[k] == both[place_of(tags[k])] } by {
    tag_reads_back(both[place_of(tags[k])].key, place_of(tags[k]), left[0].key)
  }

  taken_tags_merge(left, right, count, tags, out)
}

proof fn taken_tags_merge(left: [Splat], right: [Splat], count: Int, tags: [u32], out: [Splat]) {
  require left.size == window, right.size == window, tags.size == window, out.size == window
  require 0 <= count <= window, share_top_bits(left + right), is_rising(tags)
  require every k in 0..window {
    is_taken(left + right, count, tags[k]) and out[k] == (left + right)[place_of(tags[k])]
  }

  claim is_stable_sort(out, left[..count] + right[..window - count])

  taken = left[..count] + right[..window - count]
  places = tags.map(tag => if place_of(tag) < window {
    place_of(tag)
  } else {
    place_of(tag) - window + count
  })

  prove every i in 0..window, j in i + 1..window {
    out[i].key < out[j].key or (out[i].key == out[j].key and places[i] < places[j])
  }

  ranked_is_stable(out, taken, places)
}

pub proof fn top_bits_rise(a: u32, b: u32) {
  about top_bits(a), top_bits(b)
  claim if a <= b { top_bits(a) <= top_bits(b) }
}
