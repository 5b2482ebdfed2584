// Why the networks sort. Mark each tag that's at least some limit. The lesser of two tags is marked
// if both are, and the greater if either is, so a stage acts on the marks alone. There are only 32
// of those, and the prover can check for all their values that they end up in the last lanes. As
// that's so for every limit, the tags end up in order.

part of networks

spec type Network = sorting | merging

spec fn joined(low: Row, high: Row) -> [u32] {
  claim result.size == window
  claim every k in 0..window {
    result[k] == if k < lanes { low[k] } else { high[k - lanes] }
  }

  low[..] + high[..]
}

spec fn exchanged_at(tags: [u32], k: Int) -> u32 {
  require tags.size == window, 0 <= k < window

  if k < lanes { min(tags[k], tags[k + lanes]) } else { max(tags[k - lanes], tags[k]) }
}

// Where lane `k` finds its tag after a stage's exchange.
spec fn source(network: Network, stage: Int, k: Int) -> Int {
  require 0 <= stage < sorting_stages, 0 <= k < window

  claim 0 <= result < window

  if network is :sorting { Int(sorting_shuffles[stage][k]) } else { (k >> 1) + lanes * (k & 1) }
}

proof fn sources_differ(network: Network, stage: Int, j: Int, k: Int) {
  require 0 <= stage < sorting_stages, 0 <= j < k < window

  claim source(network, stage, j) != source(network, stage, k)
}

spec fn are_marks_of(tags: [u32], limit: u32, marks: u32) -> Bool {
  tags.size == window and every k in 0..window { has_bit32(marks, k) == (tags[k] >= limit) }
}

spec fn with_mark(marks: u32, k: Int, is_set: Bool) -> u32 {
  require 0 <= k < window

  claim every j in 0..window {
    has_bit32(result, j) == (has_bit32(marks, j) or (is_set and j == k))
  }

  marks | if is_set { u32(1) <<% k } else { 0 }
}

spec fn marks_of(tags: [u32], limit: u32) -> u32 {
  opaque

  require tags.size == window

  claim are_marks_of(tags, limit, result)

  var marks: u32 = 0
  for k in 0..window {
    invariant every j in 0..window { has_bit32(marks, j) == (j < k and tags[j] >= limit) }

    marks = with_mark(marks, k, tags[k] >= limit)
  }

  marks
}

spec fn exchanged_marks(marks: u32) -> u32 {
  (low, high) = (marks & 0xffff, marks >> lanes)
  (low & high) | ((low | high) <<% lanes)
}

proof fn exchange_acts_on_marks(marks: u32, k: Int) {
  require 0 <= k < window

  claim has_bit32(exchanged_marks(marks), k)
    == if k < lanes {
      has_bit32(marks, k) and has_bit32(marks, k + lanes)
    } else {
      has_bit32(marks, k - lanes) or has_bit32(marks, k)
    }
}

spec fn marks_after_stage(network: Network, stage: Int, marks: u32) -> u32 {
  require 0 <= stage < sorting_stages

  claim every k in 0..window {
    has_bit32(result, k) == has_bit32(exchanged_marks(marks), source(network, stage, k))
  }

  both = exchanged_marks(marks)
  var after: u32 = 0
  for k in 0..window {
    invariant every j in 0..window {
      has_bit32(after, j) == (j < k and has_bit32(both, source(network, stage, j)))
    }

    after = with_mark(after, k, has_bit32(both, source(network, stage, k)))
  }

  after
}

spec fn marks_after(network: Network, stages: Int, first: u32) -> u32 {
  require 0 <= stages <= sorting_stages

  var marks = first
  for stage in 0..stages { marks = marks_after_stage(network, stage, marks) }
  marks
}

proof fn one_more_stage(network: Network, stage: Int, first: u32) {
  require 0 <= stage < sorting_stages

  claim marks_after(network, stage + 1, first)
    == marks_after_stage(network, stage, marks_after(network, stage, first))
}

spec fn are_last(marks: u32) -> Bool { (marks <<% 1) & ~marks == 0 }

proof fn any_marks_are_sorted(marks: u32) {
  claim are_last(marks_after(:sorting, sorting_stages, marks)) by bits
}

spec fn are_distinct(tags: [u32]) -> Bool {
  every i in 0..tags.size, j in i + 1..tags.size { tags[i] != tags[j] }
}

// Says what's true of the tags that some stages of a network have made out of `first`.
spec fn is_run_of(network: Network, stages: Int, first: [u32], tags: [u32]) -> Bool {
  opaque

  0 <= stages <= sorting_stages
    and first.size == window
    and tags.size == window
    and (every k in 0..window { first.has(tags[k]) })
    and (not are_distinct(first) or are_distinct(tags))
    and every limit: u32 {
      are_marks_of(tags, limit, marks_after(network, stages, marks_of(first, limit)))
    }
}

proof fn run_starts(network: Network, first: [u32]) {
  require first.size == window

  claim is_run_of(network, 0, first, first)
}

proof fn run_goes_on(network: Network, stage: Int, first: [u32], before: [u32], after: [u32]) {
  require is_run_of(network, stage, first, before), stage < sorting_stages
  require 0 <= stage, before.size == window, after.size == window
  require every k in 0..window { after[k] == exchanged_at(before, source(network, stage, k)) }

  claim is_run_of(network, stage + 1, first, after)

  unfold is_run_of(network, stage, first, before)
  prove every k in 0..window { first.has(after[k]) }
  prove every j in 0..window, k in j + 1..window {
    not are_distinct(before) or after[j] != after[k]
  } by {
    sources_differ(network, stage, j, k)
    exchange_keeps_distinct(before, source(network, stage, j), source(network, stage, k))
  }

  prove every limit: u32 {
    are_marks_of(after, limit, marks_after(network, stage + 1, marks_of(first, limit)))
  } by {
    marks = marks_after(network, stage, marks_of(first, limit))
    one_more_stage(network, stage, marks_of(first, limit))
    prove are_marks_of(before, limit, marks)
    prove every k in 0..window {
      has_bit32(marks_after_stage(network, stage, marks), k) == (after[k] >= limit)
    } by {
      exchange_acts_on_marks(marks, source(network, stage, k))
    }
  }
}

proof fn exchange_keeps_distinct(tags: [u32], j: Int, k: Int) {
  require tags.size == window, 0 <= j < window, 0 <= k < window, j != k

  claim if are_distinct(tags) { exchanged_at(tags, j) != exchanged_at(tags, k) }
}

spec fn is_rising(tags: [u32]) -> Bool {
  every i in 0..tags.size, j in i + 1..tags.size { tags[i] < tags[j] }
}

proof fn last_marks_go_on(marks: u32, i: Int, j: Int) {
  require are_last(marks), 0 <= i < j < window

  claim if has_bit32(marks, i) { has_bit32(marks, j) } by bits
}

proof fn sorted_marks_sort_tags(network: Network, stages: Int, first: [u32], tags: [u32]) {
  require is_run_of(network, stages, first, tags), are_distinct(first)
  require 0 <= stages <= sorting_stages, first.size == window
  require every limit: u32 {
    are_last(marks_after(network, stages, marks_of(first, limit)))
  }

  claim tags.size == window and is_rising(tags)
  claim every k in 0..window { first.has(tags[k]) }

  unfold is_run_of(network, stages, first, tags)
  prove every i in 0..window, j in i + 1..window { tags[i] < tags[j] } by {
    last_marks_go_on(marks_after(network, stages, marks_of(first, tags[i])), i, j)
  }
}

spec fn untagged(tag: u32, neighbor: u32) -> u32 {
  (tag >> place_bits) | ((neighbor >> tag_key_bits) <<% tag_key_bits)
}

spec fn place_of(tag: u32) -> Int { Int(tag & (2 * window - 1)) }

proof fn tag_reads_back(key: u32, place: Int, neighbor: u32) {
  require 0 <= place < 2 * window

  claim place_of(tag(key, place)) == place
  claim Int(tag(key, place) & (window - 1)) == if place < window { place } else { place - window }
  claim (tag(key, place) & window == 0) == (place < window)
  claim if top_bits(key) == top_bits(neighbor) { untagged(tag(key, place), neighbor) == key }
}

proof fn tags_compare(a: u32, a_place: Int, b: u32, b_place: Int) {
  require 0 <= a_place < 2 * window, 0 <= b_place < 2 * window, top_bits(a) == top_bits(b)

  claim (tag(a, a_place) < tag(b, b_place)) == (a < b or (a == b and a_place < b_place))
}

proof fn tags_sort_window(splats: [Splat], first: [u32], tags: [u32], out: [Splat]) {
  require splats.size == window, first.size == window, tags.size == window, out.size == window
  require share_top_bits(splats), is_run_of(:sorting, sorting_stages, first, tags)
  require every k in 0..window { first[k] == tag(splats[k].key, k) }
  require every k in 0..window {
    out[k].key == untagged(tags[k], splats[0].key)
      and out[k].number == splats[Int(tags[k] & (window - 1))].number
  }

  claim is_stable_sort(out, splats)

  prove every k in 0..window { place_of(first[k]) == k } by { tag_reads_back(splats[k].key, k, 0) }
  prove every limit: u32 {
    are_last(marks_after(:sorting, sorting_stages, marks_of(first, limit)))
  } by {
    any_marks_are_sorted(marks_of(first, limit))
  }

  sorted_marks_sort_tags(:sorting, sorting_stages, first, tags)

  places = tags.map(tag => place_of(tag))
  prove every k in 0..window { 0 <= places[k] < window and tags[k] == first[places[k]] }
  prove every k in 0..window { out[k] == splats[places[k]] } by {
    tag_reads_back(splats[places[k]].key, places[k], splats[0].key)
  }

  prove every i in 0..window, j in i + 1..window {
    out[i].key < out[j].key or (out[i].key == out[j].key and places[i] < places[j])
  } by {
    tags_compare(out[i].key, places[i], out[j].key, places[j])
  }

  ranked_is_stable(out, splats, places)
}
