// Which of a scene's tiles a frame draws.

import bitset { BitSet }
import ./scenes { Tile }

pub fn is_pick_of(pick: [Int]?, scene: [Tile]) -> Bool {
  tiles = pick else return true
  tiles.all(t => 0 <= t < scene.size)
}

// A pick may name its tiles in any order, and more than once. A bit for each tile settles both,
// where a sorted copy of a long pick would break the limit on memory. With no pick, every tile
// counts as picked.
pub type Picked { pub readonly pick: [Int]?, marks: BitSet }

pub fn Picked.new(pick: [Int]?) -> Picked {
  var marks = BitSet()
  if pick is some(tiles) {
    for t in tiles { marks.add(t) }
  }

  Picked { pick, marks }
}

pub inline fn Picked.has(self, t: Int) -> Bool { @pick is none or @marks.has(t) }

// The count is wide enough that no scene can overflow it.
pub fn Picked.splat_count(self, scene: [Tile]) -> i128 {
  var count: i128 = 0
  for t, tile in scene {
    if @has(t) { count += tile.splats.size }
  }

  count
}
