import random
import ./scene_helpers { random_pick, random_scene }
import ./test_support/sample_scenes { small_scene, tile_on_axis }

type Few = Int where 1 <= it <= 12

fn picked_size_of_small(pick: [Int]?) -> Size {
  Sections(small_scene(), pick, threads: 1).picked_size()
}

test "no pick takes every tile, and an empty one takes none" {
  expect picked_size_of_small(none) == 8
  expect picked_size_of_small([]) == 0
}

test "a tile that's picked twice counts once" { expect picked_size_of_small([3, 0, 2, 3]) == 5 }

test "any sections count the splats before them" (
  sizes: List<Few>,
  threads: Few,
  at_most: Few,
  seed: u32,
) {
  var rng = random.new(seed)
  scene = random_scene(sizes.map(size => size - 1), edit rng)
  pick = random_pick(scene, edit rng)
  sections = Sections(scene, pick, threads, at_most)
  expect sections.starts[0] == 0 and sections.starts.last() == scene.size
  for s, start in sections.starts {
    size = scene[..start].sum(tile => tile.splats.size)
    picked = Set.of(pick).keys().filter(t => t < start).sum(t => scene[t].splats.size)
    expect sections.before[s] == Tally { size, picked_size: picked }
  }
}

test "a search passes over sections that have no picked splat" {
  sections = Sections(small_scene(), [1, 2, 3], threads: 1)
  expect List.filled_by(7, skipped => sections.first_after(skipped)) == [1, 1, 1, 3, 3, 3, 4]
}

test "more tiles make longer sections, and no more of them" {
  scene = List.filled(each(max_sections, 5 * max_sections + 1), tile_on_axis(0.0, []))
  expect Sections(scene, none, threads: 3).count() == max_sections
}
