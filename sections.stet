// Lets a thread find its share of the picked splats without going through the tiles before it.
//
// The scene is cut into sections of neighboring tiles, and the threads count each section's splats
// once. They count them all, whatever the pick, so that where it is makes no difference to the
// time.

part proofs/sections

import parallel
import ./picking { PickedTiles, is_pick_of }
import ./scenes { Tile, max_splats }
import ./shares { bounds, is_equal_share }
import ./view_model { picked_size, scene_size }

// This limits the memory, however many tiles there are. Two threads both go through the section
// where their shares meet, so it's also well above the 1,024 threads that a scene can use.
const max_sections = 4096

// How many splats some tiles have, and how many of those are picked.
pub data Tally { size: Size, picked_size: Size }

// Section s has the tiles from `starts[s]` up to `starts[s + 1]`, and `before[s]` counts the splats
// that come before it. Both lists have a last item for the end of the scene.
pub type Sections {
  pub readonly picked_tiles: PickedTiles,
  pub readonly starts: List<Int>,
  pub readonly before: List<Tally>,
} where starts.size >= 2 and before.size == starts.size

pub fn Sections.new(
  scene: [Tile],
  pick: [Int]?,
  threads: Size,
  at_most: Size = max_sections,
) -> Sections {
  require threads >= 1, at_most >= 1
  proved require scene_size(scene) <= max_splats, is_pick_of(pick, scene)

  claim identical(result.pick(), pick) and result.are_of(scene)
  claim result.count() == scene.size.clamp(1, at_most)
  claim every s in 0..result.count() {
    is_equal_share(result.starts[s + 1] - result.starts[s], scene.size, result.count())
  }

  claim never panics
  claim terminates
  claim before tally_sections(threads: passed) { passed == threads }

  picked_tiles = PickedTiles(pick)
  starts = bounds(scene.size, scene.size.clamp(1, at_most))

  // Each section's own tally goes in the next one's place, and then they're added up.
  var before = List.filled(starts.size, Tally { size: 0, picked_size: 0 })
  tally_sections(scene, picked_tiles, starts, edit before[1..], threads)
  for s in 1..before.size {
    invariant every i in 0..s { is_tally(before[i], scene, pick, 0, starts[i]) }
    invariant every i in s..before.size {
      is_tally(before[i], scene, pick, starts[i - 1], starts[i])
    }

    proof sizes_rise(scene, pick, starts[s], scene.size)
    before[s].size += before[s - 1].size
    before[s].picked_size += before[s - 1].picked_size
  }

  Sections { picked_tiles, starts, before }
}

pub fn Sections.count(self) -> Size { @starts.size - 1 }

pub spec fn Sections.pick(self) -> [Int]? { @picked_tiles.pick }

pub fn Sections.picked_size(self) -> Size { @before[@count()].picked_size }

// Returns the first section that has a picked splat besides the scene's first `skipped` ones, or
// else the number of sections.
pub fn Sections.first_after(self, skipped: Size) -> Size {
  claim result <= @count()
  claim result == 0 or @before[result].picked_size <= skipped
  claim result == @count() or @before[result + 1].picked_size > skipped

  @before[1..].partition_point(tally => tally.picked_size <= skipped)
}

fn tally_sections(
  scene: [Tile],
  picked_tiles: PickedTiles,
  starts: [Int],
  edit tallies: [Tally],
  threads: Size,
) {
  require threads >= 1
  proved require are_starts(starts, scene), tallies.size == starts.size - 1
  proved require scene_size(scene) <= max_splats

  claim every s in 0..tallies.size {
    is_tally(tallies[s], scene, picked_tiles.pick, starts[s], starts[s + 1])
  }

  claim never panics
  claim terminates

  shares = bounds(tallies.size, threads)
  parallel.parts(edit tallies, shares, (k, edit share) => {
    tally_share(scene, picked_tiles, starts, shares[k], edit share, threads)
  })
}

// Tallies `share.size` sections, from section `first` on.
fn tally_share(
  scene: [Tile],
  picked_tiles: PickedTiles,
  starts: [Int],
  first: Size,
  edit share: [Tally],
  threads: Size,
) {
  proved require are_starts(starts, scene), first + share.size < starts.size
  proved require scene_size(scene) <= max_splats
  proved require is_equal_share(share.size, starts.size - 1, threads)

  claim every i in 0..share.size {
    is_tally(share[i], scene, picked_tiles.pick, starts[first + i], starts[first + i + 1])
  }

  claim never panics
  claim terminates
  claim never allocates

  for i in 0..share.size {
    share[i] = tally_tiles(scene, picked_tiles, starts[first + i], starts[first + i + 1])
  }
}

fn tally_tiles(scene: [Tile], picked_tiles: PickedTiles, start: Int, end: Int) -> Tally {
  proved require 0 <= start <= end <= scene.size, scene_size(scene) <= max_splats

  claim is_tally(result, scene, picked_tiles.pick, start, end)
  claim never panics

  var tally = Tally { size: 0, picked_size: 0 }
  for t in start..end {
    invariant is_tally(tally, scene, picked_tiles.pick, start, t)

    tally.size += scene[t].splats.size
    if picked_tiles.has(t) { tally.picked_size += scene[t].splats.size }
  }

  tally
}
