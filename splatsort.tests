import ./helpers { FewKeys, numbered, plain_sorted, random_splats }

type Threads = Int where 1 <= it <= 40

// Uses all the threads however few the splats are, which the public functions wouldn't.
fn sorted_on(splats: [Splat], threads: Threads) -> List<Splat> {
  var sorted = copy splats, scratch = new_scratch(splats.size)
  sort_on(edit sorted, edit scratch, threads)
  sorted
}

test "splats come out back to front, with ties in their original order" {
  depths: List<F32> = [2.5, 90.0, 2.5, 0.1, 90.0]
  var splats = List.filled_by(depths.size, i => Splat.at_depth(depths[i], u32(i)))
  sort(edit splats, threads: each(1, 4, Int.max_value()))
  expect splats.map(splat => splat.number) == [1, 4, 0, 2, 3]
}

test "depths that aren't numbers are kept, tie, and come before infinity" {
  depths: List<F32> = [1.0, F32.nan(), F32.infinity(), F32.from_bits(0xffc0_0000), 1.0]
  var splats = List.filled_by(depths.size, i => Splat.at_depth(depths[i], u32(i)))
  threads = each(1..=8)
  expect sorted_on(splats, threads).map(splat => splat.number) == [1, 3, 2, 0, 4]

  sort(edit splats, threads)
  expect splats.map(splat => splat.number) == [1, 3, 2, 0, 4]
}

test "a caller's own keys are sorted, and their numbers are never compared" {
  pairs: List<(u32, u32)> = [(4_294_967_295, 9), (0, 9), (7, 3), (0, 1), (7, 3)]
  var splats = pairs.map(((key, number)) => Splat { key, number })
  sort(edit splats, threads: each(1, 4))
  expect splats.map(splat => (splat.key, splat.number))
    == [(0, 9), (0, 1), (7, 3), (7, 3), (4_294_967_295, 9)]
}

test "any splats are sorted as a plain stable sort would" (splats: List<Splat>, threads: Threads) {
  expect sorted_on(splats, threads) == plain_sorted(splats)
}

test "ties keep their order, whatever their numbers" (keys: List<FewKeys>, threads: Threads) {
  splats = numbered(keys.map(key => u32(key))).reversed()
  expect sorted_on(splats, threads) == plain_sorted(splats)
}

test "every small size is sorted on every small number of threads" {
  for size in 0..=40 {
    splats = random_splats(size, 3, seed: size)
    for threads in 1..=18 { expect sorted_on(splats, threads) == plain_sorted(splats) }
  }
}

test "nothing moves when every depth is the same" (threads: Threads) {
  splats = numbered(List.filled(500, u32(9)))
  expect sorted_on(splats, threads) == splats
}

test "a job that's large enough to split is sorted" {
  original = random_splats(40_001, each(5, 32))
  expect useful_threads(original.size, 8) == 3

  var splats = copy original
  sort(edit splats, threads: 8)
  expect splats == plain_sorted(original)
}

test "a used scratch buffer serves a smaller frame, and its far end is left alone" {
  stale = random_splats(300, 32, seed: 2)
  original = random_splats(200, 20)
  var splats = copy original, scratch = copy stale
  sort_with_scratch(edit splats, edit scratch, threads: 2)
  expect splats == plain_sorted(original)
  expect scratch[200..] == stale[200..]
}

expect useful_threads(0, 8) == 1
expect useful_threads(16_383, 8) == 1
expect useful_threads(16_384, 8) == 2
expect useful_threads(100_000_000, 128) == 128
