import random
import ./helpers { FewKeys, numbered, plain_sorted, random_splats }
import ./test_support/sample_scenes {
  eight_splats, on_axis, plain_view, repeating_scene, small_scene, splat_at, tile_on_axis,
}

type Threads = Int where 1 <= it <= 40

// Uses all the threads however few the splats are, which the public functions wouldn't.
fn sorted_on(splats: [Splat], threads: Threads) -> List<Splat> {
  var sorted = copy splats, scratch = new_scratch(splats.size)
  sort_on(edit sorted, edit scratch, threads)
  sorted
}

test "splats come out back to front, with ties in their original order" {
  depths: List<F32> = [2.5, 90.0, 2.5, 0.1, 90.0]
  var splats = List.filled_by(depths.size, i => Splat.at_depth(depths[i], u32(i)))
  sort(edit splats, threads: each(1, 4, Int.max_value()))
  expect splats.map(splat => splat.number) == [1, 4, 0, 2, 3]
}

test "depths that aren't numbers are kept, tie, and come before infinity" {
  depths: List<F32> = [1.0, F32.nan(), F32.infinity(), F32.from_bits(0xffc0_0000), 1.0]
  var splats = List.filled_by(depths.size, i => Splat.at_depth(depths[i], u32(i)))
  threads = each(1..=8)
  expect sorted_on(splats, threads).map(splat => splat.number) == [1, 3, 2, 0, 4]

  sort(edit splats, threads)
  expect splats.map(splat => splat.number) == [1, 3, 2, 0, 4]
}

test "a caller's own keys are sorted, and their numbers are never compared" {
  pairs: List<(u32, u32)> = [(4_294_967_295, 9), (0, 9), (7, 3), (0, 1), (7, 3)]
  var splats = pairs.map(((key, number)) => Splat { key, number })
  sort(edit splats, threads: each(1, 4))
  expect splats.map(splat => (splat.key, splat.number))
    == [(0, 9), (0, 1), (7, 3), (7, 3), (4_294_967_295, 9)]
}

test "any splats are sorted as a plain stable sort would" (splats: List<Splat>, threads: Threads) {
  expect sorted_on(splats, threads) == plain_sorted(splats)
}

test "ties keep their order, whatever their numbers" (keys: List<FewKeys>, threads: Threads) {
  splats = numbered(keys.map(key => u32(key))).reversed()
  expect sorted_on(splats, threads) == plain_sorted(splats)
}

test "every small size is sorted on every small number of threads" {
  for size in 0..=40 {
    splats = random_splats(size, 3, seed: size)
    for threads in 1..=18 { expect sorted_on(splats, threads) == plain_sorted(splats) }
  }
}

test "nothing moves when every depth is the same" (threads: Threads) {
  splats = numbered(List.filled(500, u32(9)))
  expect sorted_on(splats, threads) == splats
}

test "a job that's large enough to split is sorted" {
  original = random_splats(40_001, each(5, 32))
  expect useful_threads(original.size, 8) == 3

  var splats = copy original
  sort(edit splats, threads: 8)
  expect splats == plain_sorted(original)
}

test "a used scratch buffer serves a smaller frame, and its far end is left alone" {
  stale = random_splats(300, 32, seed: 2)
  original = random_splats(200, 20)
  var splats = copy original, scratch = copy stale
  sort_with_scratch(edit splats, edit scratch, threads: 2)
  expect splats == plain_sorted(original)
  expect scratch[200..] == stale[200..]
}

expect useful_threads(0, 8) == 1
expect useful_threads(16_383, 8) == 1
expect useful_threads(16_384, 8) == 2
expect useful_threads(100_000_000, 128) == 128

// Sorts made-up splats, and allocates nothing else. test/memory.sh measures it.
fn sorts_a_frame(size: Size, threads: Int, is_scratch_kept: Bool) -> Bool {
  var splats = List.filled_by(size, i => Splat { key: u32.wrap(i * 2_654_435_761), number: u32(i) })
  if is_scratch_kept {
    var scratch = new_scratch(size)
    sort_with_scratch(edit splats, edit scratch, threads)
  } else {
    sort(edit splats, threads)
  }

  splats.is_sorted_by(splat => splat.key)
}

expect sorts_a_frame(1000, 2, each(false, true))

// One splat of every `spacing` is visible.
fn spaced_scene(tiles: Size, tile_size: Size, spacing: Int) -> List<Tile> {
  List.filled_by(tiles, t => {
    splats = List.filled_by(tile_size, i => {
      number = t * tile_size + i
      depth = if number % spacing == 0 { 1.0 + F32(number * 7919 % 99_000) / 1000.0 } else { 0.0 }
      splat_at(0.0, 0.0, depth)
    })

    Tile { origin: on_axis(0.0), splats }
  })
}

// Makes such a scene, and returns how many splats are drawn. It allocates nothing else.
// test/memory.sh measures it.
fn draws_a_frame(
  tiles: Size,
  tile_size: Size,
  spacing: Int,
  threads: Int,
  is_kept: Bool,
  pick: [Int]? = none,
) -> Int {
  scene = spaced_scene(tiles, tile_size, spacing)
  if not is_kept {
    return drawing_order(scene, plain_view(), threads, pick).size
  }

  var frame = Frame(tiles * tile_size)
  frame.update(scene, plain_view(), threads, pick)
  frame.drawing_order().size
}

expect draws_a_frame(10, 100, 4, 2, each(false, true)) == 250
expect draws_a_frame(10, 100, 4, 2, each(false, true), [7, 2]) == 50

// Draws the same frame again and again in kept memory, and returns how many splats that was in all.
// test/pick_work.sh measures it.
fn draws_frames(frames: Size, tiles: Size, tile_size: Size, pick: [Int]?) -> Int {
  scene = spaced_scene(tiles, tile_size, spacing: 4)
  var frame = Frame(tiles * tile_size), drawn = 0
  for _ in 0..frames {
    frame.update(scene, plain_view(), threads: 4, pick)
    drawn += frame.drawing_order().size
  }

  drawn
}

expect draws_frames(3, 10, 100, [7, 2]) == 150

// Makes a repeating scene and its memory, and returns how many splats are drawn, if it draws them
// at all. test/tile_work.sh measures the difference.
fn draws_tiles(is_drawn: Bool, tile_sizes: [Int], threads: Int, pick: [Int]? = none) -> Int {
  scene = repeating_scene(tile_sizes)
  var frame = Frame(tile_sizes.sum())
  if is_drawn { frame.update(scene, plain_view(), threads, pick) }
  frame.drawing_order().size
}

fn neighbors(first: Int, count: Size) -> List<Int> { List.filled_by(count, k => first + k) }

fn with_empty_tiles(tile_sizes: [Int], after_each: Size) -> List<Int> {
  tile_sizes.flat_map(size => List.filled(1, size) + List.filled(after_each, 0))
}

expect draws_tiles(true, with_empty_tiles([200, 400], 3), 4, neighbors(2, 3)) == 200

// Runs of empty, tiny and larger tiles, in any order. Each run has at most 100,000 splats.
fn random_tile_sizes(tiles: Size, edit rng: random.Rng) -> List<Int> {
  var sizes = List<Int>()
  while sizes.size < tiles {
    size = [0, 0, 0, 1, 3, 40, 5000][rng.below(7)]
    longest = min(tiles - sizes.size, 100_000 / max(size, 1))
    sizes.grow_by(1 + rng.below(longest), size)
  }

  sizes
}

// Does what `draws_tiles` does with nothing in view, so that there's no sort to hide the tiles'
// work.
fn examines_tiles(
  is_drawn: Bool,
  tile_sizes: [Int],
  threads: Int,
  is_kept: Bool,
  pick: [Int]?,
) -> Int {
  (scene, view) = (repeating_scene(tile_sizes), View { ..plain_view(), far: 0.0 })
  var frame = Frame(tile_sizes.sum())
  if not is_drawn { return 0 }
  if not is_kept { return drawing_order(scene, view, threads, pick).size }
  frame.update(scene, view, threads, pick)
  frame.drawing_order().size
}

// The seed chooses the scene, the call, and whether to pick all, scattered or neighboring tiles.
fn examines_any_pick(is_drawn: Bool, seed: Int, tiles: Size, threads: Int) -> Int {
  var rng = random.new(seed)
  sizes = random_tile_sizes(tiles, edit rng)
  pick: List<Int>? = match seed % 3 {
    0 => none
    1 => List.filled_by(tiles / 2, _ => rng.below(tiles))
    else => neighbors(rng.below(tiles / 2), tiles / 2)
  }

  examines_tiles(is_drawn, sizes, threads, is_kept: seed % 2 == 0, pick)
}

// Picks some neighboring tiles that are put `at` tiles into a scene. The seed chooses the rest.
fn examines_pick_at(is_drawn: Bool, seed: Int, tiles: Size, at: Size) -> Int {
  var rng = random.new(seed)
  others = random_tile_sizes(tiles, edit rng)
  own = List.filled_by(1 + rng.below(tiles / 50), _ => rng.below(40))
  (sizes, threads) = (others[..at] + own + others[at..], [1, 4, 64][seed % 3])
  examines_tiles(is_drawn, sizes, threads, is_kept: seed % 2 == 0, neighbors(at, own.size))
}

expect examines_any_pick(true, each(0..6), 100, threads: 4) == 0
expect examines_pick_at(true, each(0..6), 100, at: 50) == 0

// test/refusals.sh makes these calls on no threads.
expect drawing_order(eight_splats(), plain_view(), threads: 1) == [2, 0, 3, 5]
expect drawing_order(small_scene(), plain_view(), threads: 1, pick: [3]) == [5, 7]
