import random
import ./joining { join_shares }
import ./scene_helpers { plain_visible, random_pick, random_scene, random_view }
import ./shares { bounds }
import ./test_support/sample_scenes { plain_view, tile_on_axis }

type Threads = Int where 1 <= it <= 40
type SectionCount = Int where 1 <= it <= 20
type TileSize = Int where 0 <= it <= 70

// Uses all the threads however few the splats are, in buffers that hold stale splats.
fn visible_on(
  scene: [Tile],
  view: View,
  examining: Threads,
  joining: Threads,
  most_sections: SectionCount,
  pick: [Int]? = none,
) -> List<Splat> {
  stale = Splat { key: 7, number: 7 }
  sections = Sections(scene, pick, examining, most_sections)
  var found = List.filled(sections.picked_size(), stale)
  shares = bounds(found.size, examining)
  counts = examine_shares(scene, sections, view, shares, edit found)
  var joined = List.filled(counts.sum(), stale)
  join_shares(found, shares, counts, edit joined, joining)
  joined
}

fn plain_keyed(scene: [Tile], view: View, pick: [Int]? = none) -> List<Splat> {
  plain_visible(scene, view, pick).map(((number, farness)) => Splat.at_depth(farness, number))
}

test "any shares find what the model does" (
  sizes: List<TileSize>,
  threads: [Threads; 2],
  sections: SectionCount,
  seed: u32,
) {
  var rng = random.new(seed)
  scene = random_scene(sizes.map(size => Int(size)), edit rng)
  for _ in 0..4 {
    view = random_view(edit rng)
    expect visible_on(scene, view, threads[0], threads[1], sections) == plain_keyed(scene, view)

    pick = random_pick(scene, edit rng)
    visible = visible_on(scene, view, threads[0], threads[1], sections, pick)
    expect visible == plain_keyed(scene, view, pick)
  }
}

test "one share may hold every visible splat" {
  var scene = List.filled(4, tile_on_axis(0.0, List.filled(50, F32(0))))
  scene[each(0..4)].origin.z = 5.0
  visible = visible_on(scene, plain_view(), examining: 4, joining: 4, most_sections: each(1..=4))
  expect visible.size == 50 and visible == plain_keyed(scene, plain_view())
}

test "the last splat that 32 bits can number is found" {
  tile = tile_on_axis(0.0, List.filled(each(1, 32, 35), F32(5)))
  (view, size) = (plain_view(), tile.splats.size)
  var out = List.filled(size, Splat { key: 0, number: 0 })
  expect examine(tile.splats, tile.offset(view.eye), view, max_splats - size, edit out) == size
  expect out[size - 1] == Splat.at_depth(5.0, u32.max_value())
}
