// The calls whose memory and work the scripts count, by way of cost.sh. They allocate nothing but
// their input and what the package asks for, since the count can't tell whose memory is whose.

import random
import ../splatsort { Frame, Splat, Tile, View }
import ./sample_scenes { on_axis, plain_view, repeating_scene, splat_at }

// Sorts made-up splats, and returns whether they came out in order.
fn sorts(size: Size, threads: Int, is_scratch_kept: Bool) -> Bool {
  var splats = List.filled_by(size, i => Splat { key: u32.wrap(i * 2_654_435_761), number: u32(i) })
  if is_scratch_kept {
    var scratch = splatsort.new_scratch(size)
    splatsort.sort_with_scratch(edit splats, edit scratch, threads)
  } else {
    splatsort.sort(edit splats, threads)
  }

  splats.is_sorted_by(splat => splat.key)
}

// One frame, which is drawn in kept memory by `Frame.update`, or else by `drawing_order`.
data Drawing {
  scene: List<Tile>,
  threads: Int,
  pick: List<Int>? = none,
  is_kept: Bool = true,
  view: View = plain_view(),
}

// Returns how many splats are drawn. A dry run stops just before the call, so what it costs is what
// has to be subtracted to leave the call's own work.
fn Drawing.run(self, is_dry_run: Bool = false) -> Int {
  var frame = Frame(if @is_kept { @scene.sum(tile => tile.splats.size) } else { 0 })
  if is_dry_run { return 0 }

  if not @is_kept {
    // allow(slow-guard): the checks only go through the tiles and the pick.
    return splatsort.drawing_order(@scene, @view, @threads, @pick).size
  }

  // allow(slow-guard): the checks only go through the tiles and the pick.
  frame.update(@scene, @view, @threads, @pick)
  frame.drawing_order().size
}

// One splat of every `spacing` is visible.
fn spaced_scene(tiles: Size, tile_size: Size, spacing: Int) -> List<Tile> {
  List.filled_by(tiles, t => {
    splats = List.filled_by(tile_size, i => {
      number = t * tile_size + i
      depth = if number % spacing == 0 { 1.0 + F32(number * 7919 % 99_000) / 1000.0 } else { 0.0 }
      splat_at(0.0, 0.0, depth)
    })

    Tile { origin: on_axis(0.0), splats }
  })
}

fn neighbors(first: Int, count: Size) -> List<Int> { List.filled_by(count, k => first + k) }

fn with_empty_tiles(tile_sizes: [Int], after_each: Size) -> List<Int> {
  tile_sizes.flat_map(size => List.filled(1, size) + List.filled(after_each, 0))
}

// Runs of empty, tiny and larger tiles, in any order. Each run has at most 100,000 splats.
fn random_tile_sizes(tiles: Size, edit rng: random.Rng) -> List<Int> {
  var sizes = List<Int>()
  while sizes.size < tiles {
    size = [0, 0, 0, 1, 3, 40, 5000][rng.below(7)]
    longest = min(tiles - sizes.size, 100_000 / max(size, 1))
    sizes.grow_by(1 + rng.below(longest), size)
  }

  sizes
}

// Nothing is in view, so that there's no sort to hide the tiles' work. The seed chooses the call.
fn unseen(tile_sizes: [Int], threads: Int, pick: List<Int>?, seed: Int) -> Drawing {
  view = View { ..plain_view(), far: 0.0 }
  Drawing { scene: repeating_scene(tile_sizes), threads, pick, is_kept: seed % 2 == 0, view }
}

// The seed chooses the scene, and whether to pick all, scattered or neighboring tiles.
fn any_pick(seed: Int, tiles: Size, threads: Int) -> Drawing {
  var rng = random.new(seed)
  sizes = random_tile_sizes(tiles, edit rng)
  pick: List<Int>? = match seed % 3 {
    0 => none
    1 => List.filled_by(tiles / 2, _ => rng.below(tiles))
    else => neighbors(rng.below(tiles / 2), tiles / 2)
  }

  unseen(sizes, threads, pick, seed)
}

// Picks some neighboring tiles that are put `at` tiles into a scene. The seed chooses the rest.
fn pick_at(seed: Int, tiles: Size, at: Size) -> Drawing {
  var rng = random.new(seed)
  others = random_tile_sizes(tiles, edit rng)
  own = List.filled_by(1 + rng.below(tiles / 50), _ => rng.below(40))
  unseen(others[..at] + own + others[at..], [1, 4, 64][seed % 3], neighbors(at, own.size), seed)
}
