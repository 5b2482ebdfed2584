import random
import sim
import ./helpers { numbered, plain_sorted, random_splats, shuffled_clusters }

fn sorted_run(splats: [Splat], into: Buffer, max_cached: Size = max_cached_size) -> List<Splat> {
  var input = copy splats, scratch = List.filled(splats.size, Splat { key: 0, number: 0 })
  var work = Workspace(splats.size, max_cached)
  sort_run(edit input, edit scratch, into, edit work)
  if into is :input { input } else { scratch }
}

test "any run is sorted into either buffer" (keys: List<u32>, into: Buffer) {
  // Repeating the keys makes ties, and runs that are too long for the insertion sort.
  for splats in [numbered(keys), numbered(keys.repeat(9))] {
    expect sorted_run(splats, into) == plain_sorted(splats)
  }
}

test "keys of every width are sorted, at both ends of the keys' range" {
  bits = each(0..33)
  splats = random_splats(300, bits, lowest: each(0, u32((1 << 32) - (1 << bits))))
  max_cached = each(0, max_cached_size)
  for into in Buffer.all {
    expect sorted_run(splats, into, max_cached) == plain_sorted(splats)
  }
}

test "runs on both sides of the insertion sort's limit are sorted" {
  splats = random_splats(each(0..window + 19), 4)
  for into in Buffer.all { expect sorted_run(splats, into) == plain_sorted(splats) }
}

test "a run that's too long for the cache is split into buckets" {
  splats = shuffled_clusters([32, 20, 9, 3], 150)
  max_cached = each(0, 200, 500)
  for into in Buffer.all {
    expect sorted_run(splats, into, max_cached) == plain_sorted(splats)
  }
}

test "any run can be split" (keys: List<u32>, into: Buffer) {
  splats = numbered(keys.repeat(9))
  expect sorted_run(splats, into, max_cached: 0) == plain_sorted(splats)
}

test "a run that's in order, or is but for its last splat, is sorted" {
  var splats = plain_sorted(random_splats(100, 5, lowest: 1))
  if each(false, true) { splats.push(Splat { key: 0, number: 100 }) }
  for into in Buffer.all { expect sorted_run(splats, into) == plain_sorted(splats) }
}

test "buckets of many blocks are sorted, and so is one of a single depth" {
  splats = shuffled_clusters([0, 1, 30, 30], 4000)
  expect sorted_run(splats, each(Buffer.all), max_cached: 0) == plain_sorted(splats)
}

test "a run whose sample misses most of its depths is split again" {
  var splats = random_splats(20_000, each(3, 12), lowest: each(1 << 20, u32.max_value() - 4095))
  for i in 0..sample_size { splats[sampled(i, splats.size)].key = 7 }
  expect sorted_run(splats, each(Buffer.all), max_cached: 0) == plain_sorted(splats)
}

// test_support/stack/main.stet hides splats from the sample, so it has to change along with these.
expect sample_size == 1024 and sampled(5, 100_000) == 510 and sampled(1023, 90_000) == 89_007

// Makes a few objects, each with its own size, spread and spacing of keys, and often near a power
// of two. They're stored one after another, or else shuffled.
fn any_scene() -> List<Splat> {
  var keys = List<u32>(), rng = random.new(Sim.below(1 << 30))
  for _ in 0..1 + Sim.below(6) {
    spread = 1 << Sim.below(33)
    step = 1 << sim.one_of([0, 0, 3, 13])
    middle = sim.one_of([Sim.below(1 << 32), 1 << Sim.below(33)])
    lowest = (middle - spread / 2).clamp(0, (1 << 32) - spread)
    for _ in 0..Sim.below(sim.one_of([3, 70, 700])) {
      keys.push(u32(lowest + rng.below(spread) / step * step))
    }
  }

  if Sim.below(2) == 0 { rng.shuffle(edit keys) }
  numbered(keys)
}

test "generated scenes are sorted, with and without buckets" (into: Buffer, _variety: u8) {
  splats = any_scene()
  expected = plain_sorted(splats)
  expect sorted_run(splats, into) == expected
  expect sorted_run(splats, into, max_cached: 0) == expected
}
