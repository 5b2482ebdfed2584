import random
import ./scene_helpers { plain_drawing_order, random_pick, random_scene, random_view }
import ./test_support/sample_scenes {
  eight_splats, on_axis, plain_view, small_scene, splat_at, tile_on_axis, vector,
}

fn one_tile(splats: [SceneSplat]) -> List<Tile> { [Tile { origin: on_axis(0.0), splats }] }

fn drawn(scene: [Tile], view: View) -> List<u32> { drawing_order(scene, view, threads: 4) }

test "only the splats from near to far are drawn" {
  (scene, view) = (eight_splats(), plain_view())
  expect drawn(scene, view) == [2, 0, 3, 5]
  expect drawn(scene, View { ..view, near: 5.0, far: 5.0 }) == [0, 3]
  expect drawn(scene, View { ..view, near: 6.0, far: 5.0 }) == []

  endless = View { ..view, near: -F32.infinity(), far: F32.infinity() }
  expect drawn(scene, endless) == [6, 2, 0, 3, 5, 4, 1]
}

test "a radius counts only for the sides" {
  scene = one_tile([
    splat_at(-2.0, 0.0, 10.0, radius: 2.0),
    splat_at(-2.0, 0.0, 20.0, radius: 1.5),
    splat_at(0.0, 0.0, 30.0, radius: 0.0),
    splat_at(3.0, -4.0, 40.0, radius: 3.0),
    splat_at(3.0, 3.0, 50.0, radius: F32.nan()),
    splat_at(0.0, 0.0, 0.5, radius: 9.0),
  ])
  view = View { ..plain_view(), sides: [vector(1.0, 0.0, 0.0), vector(0.0, 1.0, 0.0)] }
  expect drawn(scene, view) == [2, 0]
  expect drawn(scene, plain_view()) == [4, 3, 2, 1, 0]
}

test "by distance, the same splats come in another order" {
  scene = one_tile([
    splat_at(0.0, 0.0, 5.0),
    splat_at(4.0, 0.0, 4.0),
    splat_at(3.0, 0.0, 4.0),
    splat_at(0.0, 0.0, 6.0),
    splat_at(200.0, 0.0, 2.0),
    splat_at(50.0, 0.0, 0.5),
  ])
  expect drawn(scene, plain_view()) == [3, 0, 1, 2, 4]
  expect drawn(scene, View { ..plain_view(), order: :by_distance }) == [4, 3, 1, 0, 2]
}

test "splats a centimeter apart are told apart at the Earth's radius" {
  scene = [
    tile_on_axis(6_378_139.01, [0.0, 0.02]),
    tile_on_axis(0.0, []),
    tile_on_axis(6_378_139.02, [0.0]),
  ]
  expect drawn(scene, View { ..plain_view(), eye: on_axis(6_378_137.0) }) == [1, 2, 0]
}

test "ties come in order of number, across tiles too" {
  scene = [
    tile_on_axis(10.0, [-2.0, 3.0]),
    tile_on_axis(0.0, [13.0, 8.0, 200.0]),
    tile_on_axis(8.0, [0.0]),
  ]
  expect drawn(scene, plain_view()) == [1, 2, 0, 3, 5]
}

test "the order of a dot product's sums decides what's drawn" {
  scene = one_tile([
    splat_at(16_777_216.0, 1.0, -16_777_216.0),
    splat_at(16_777_216.0, -16_777_216.0, 1.0),
    splat_at(1.0, 1.0, 1.0),
  ])
  view = View { ..plain_view(), forward: vector(1.0, 1.0, 1.0) }
  expect scene[0].splats.map(splat => view.farness(splat.center)) == [0.0, 1.0, 3.0]
  expect drawn(scene, view) == [2, 1]
}

test "forward isn't rescaled" {
  scene = [tile_on_axis(0.0, [0.5, 50.0, 51.0, 0.25])]
  view = View { ..plain_view(), forward: vector(0.0, 0.0, 2.0) }
  expect drawing_order(scene, view, threads: each(1, 4)) == [1, 0]
}

test "squared distances that overflow are both infinity, and tie" {
  (scene, threads) = ([tile_on_axis(0.0, [2e19, 5.0, 3e19, 1e19])], each(1, 4))
  view = View { ..plain_view(), far: F32.infinity() }
  expect drawing_order(scene, view, threads) == [2, 0, 3, 1]
  expect drawing_order(scene, View { ..view, order: :by_distance }, threads) == [0, 2, 3, 1]
}

fn around_the_eye() -> List<Tile> { [tile_on_axis(0.0, [-3.0, 2.0, 3.0, 0.0, -11.0])] }

test "a splat behind the eye is drawn if near is negative" {
  (scene, view, threads) = (around_the_eye(), View { ..plain_view(), near: -10.0 }, each(1, 4))
  expect drawing_order(scene, view, threads) == [2, 1, 3, 0]
  expect drawing_order(scene, View { ..view, order: :by_distance }, threads) == [0, 2, 1, 3]
}

test "a tile whose origin is NaN or huge isn't drawn, and still uses up its numbers" {
  scene = [
    tile_on_axis(0.0, [5.0]),
    tile_on_axis(F64.nan(), [5.0, 6.0]),
    tile_on_axis(1e300, [5.0]),
    tile_on_axis(0.0, [7.0]),
  ]
  threads = each(1, 4)
  expect drawing_order(scene, plain_view(), threads) == [4, 0]
  expect drawing_order(scene, plain_view(), threads, pick: [1, 2]) == []
}

// test/refusals.sh makes these calls on no threads.
expect drawing_order(eight_splats(), plain_view(), threads: 1) == [2, 0, 3, 5]
expect drawing_order(small_scene(), plain_view(), threads: 1, pick: [3]) == [5, 7]

test "a scene with no splats gives an empty answer" {
  expect drawn(List.filled(each(0, 1, 3), tile_on_axis(5.0, [])), plain_view()) == []
}

test "any scene is drawn in the model's order" (sizes: List<u8>, seed: u32) {
  var rng = random.new(seed)
  (scene, view) = (random_scene(sizes.map(size => Int(size)), edit rng), random_view(edit rng))
  expect drawn(scene, view) == plain_drawing_order(scene, view)
}

test "a scene that's large enough to share every step is drawn in the model's order" {
  var rng = random.new(1)
  scene = random_scene([3, 0, 39_000, 0, 900, 98], edit rng)
  view = View { ..plain_view(), eye: on_axis(6.4e6), near: -1.0, order: each(Order.all) }
  numbers = drawn(scene, view)
  expect useful_threads(Size(splat_count(scene)), 4) == 3 and useful_threads(numbers.size, 4) == 2
  expect numbers == plain_drawing_order(scene, view)
}

test "kept memory gives each frame's own answer" (frames: List<[u8; 3]>, seed: u32) {
  var rng = random.new(seed), frame = Frame(3 * 255)
  for sizes in frames {
    (scene, view) = (random_scene(sizes.map(size => Int(size)), edit rng), random_view(edit rng))
    frame.update(scene, view, threads: 4)
    expect frame.drawing_order() == plain_drawing_order(scene, view)
  }
}

test "kept memory may be just the size of the scene" {
  var frame = Frame(8), empty = Frame(0)
  threads = each(1, Int.max_value())
  frame.update(eight_splats(), plain_view(), threads)
  empty.update([], plain_view(), threads)
  expect frame.drawing_order() == [2, 0, 3, 5] and empty.drawing_order().is_empty()
}

test "kept memory starts empty, and keeps its capacity through an empty frame" {
  var frame = Frame(5)
  expect frame.drawing_order().is_empty()

  threads = each(1, 4)
  steps: List<(F32, List<u32>)> = [(100.0, [2, 1]), (1.5, []), (100.0, [2, 1])]
  for (far, expected) in steps {
    frame.update(around_the_eye(), View { ..plain_view(), far }, threads)
    expect frame.drawing_order() == expected and frame.capacity() == 5
  }
}

fn drawn_of_small(pick: [Int]) -> List<u32> {
  drawing_order(small_scene(), plain_view(), threads: 4, pick)
}

test "only the picked tiles are drawn, and their splats keep their numbers" {
  expect drawn_of_small([1, 3]) == [5, 2, 4, 7]
  expect drawn_of_small([3, 0]) == [5, 1, 7, 0]
}

test "picking every tile gives what no pick does" {
  expect drawn_of_small([0, 1, 2, 3]) == [5, 1, 2, 4, 7, 0]
  expect drawn(small_scene(), plain_view()) == [5, 1, 2, 4, 7, 0]
}

test "a pick with no splats gives an empty answer" {
  expect drawn_of_small([]) == [] and drawn_of_small([2]) == []
  expect drawing_order([], plain_view(), threads: 4, pick: []) == []
}

test "picked tiles are ordered together, by depth or by distance" {
  scene = one_tile([splat_at(0.0, 0.0, 9.0)])
    + one_tile([splat_at(0.0, 0.0, 5.0), splat_at(4.0, 0.0, 4.0)])
    + one_tile([splat_at(-3.0, 0.0, 8.0), splat_at(0.0, 0.0, 6.0)])
  view = View { ..plain_view(), sides: [vector(1.0, 0.0, 0.0)] }
  by_distance = View { ..view, order: :by_distance }
  expect drawing_order(scene, view, threads: 4, pick: [2, 1]) == [4, 1, 2]
  expect drawing_order(scene, by_distance, threads: 4, pick: [2, 1]) == [4, 2, 1]
}

test "ties come in order of number, whatever the order of the pick" {
  scene = List.filled(4, tile_on_axis(0.0, [5.0, 9.0]))
  expect drawing_order(scene, plain_view(), threads: 4, pick: [3, 0, 2]) == [1, 5, 7, 0, 4, 6]
}

test "a tile that's picked again is drawn once" {
  pick = [3, 1, 3, 3, 2, 1, 2, 3, 1]
  var frame = Frame(8)
  frame.update(small_scene(), plain_view(), threads: 4, pick)
  expect frame.drawing_order() == [5, 2, 4, 7] and drawn_of_small(pick) == [5, 2, 4, 7]
}

test "kept memory forgets the last frame's pick" {
  var frame = Frame(8)
  frame.update(small_scene(), plain_view(), threads: 4, pick: [0, 1])
  expect frame.drawing_order() == [1, 2, 4, 0]
  frame.update(small_scene(), plain_view(), threads: 4, pick: [3])
  expect frame.drawing_order() == [5, 7]
  frame.update(small_scene(), plain_view(), threads: 4)
  expect frame.drawing_order() == [5, 1, 2, 4, 7, 0]
}

test "any picks are drawn in the model's order" (sizes: List<u8>, seed: u32) {
  var rng = random.new(seed), frame = Frame(sizes.sum(size => Int(size)))
  scene = random_scene(sizes.map(size => Int(size)), edit rng)
  for _ in 0..3 {
    (view, pick) = (random_view(edit rng), random_pick(scene, edit rng))
    expected = plain_drawing_order(scene, view, pick)
    expect drawing_order(scene, view, threads: 4, pick) == expected
    frame.update(scene, view, threads: 4, pick)
    expect frame.drawing_order() == expected
  }
}

test "a pick that's large enough to share every step is drawn in the model's order" {
  var rng = random.new(1)
  (scene, pick) = (random_scene([70, 21_000, 0, 500, 19_000, 98], edit rng), [4, 2, 1, 4])
  view = View { ..plain_view(), eye: on_axis(6.4e6), near: -1.0, order: each(Order.all) }
  numbers = drawing_order(scene, view, threads: 4, pick)
  expect useful_threads(numbers.size, 4) == 2
  expect numbers == plain_drawing_order(scene, view, pick)
}

test "a scene whose tiles are counted on several threads is drawn in the model's order" {
  var rng = random.new(1)
  sizes = List.filled_by(40_001, t => if t / 500 % 3 == 1 { 0 } else { rng.below(4) })
  scene = random_scene(sizes, edit rng)
  pick = List.filled_by(300, k => 39_701 + k) + List.filled_by(100, _ => rng.below(scene.size))
  view = View { ..plain_view(), eye: on_axis(6.4e6), near: -1.0 }
  expect useful_threads(scene.size, 4) == 3
  expect drawn(scene, view) == plain_drawing_order(scene, view)
  expect drawing_order(scene, view, threads: 4, pick) == plain_drawing_order(scene, view, pick)
}
