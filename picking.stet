// Which of a scene's tiles a frame draws. A pick is the caller's own list of their indexes.

import bitset { BitSet }
import ./scenes { Tile }
import ./view_model { is_picked }

pub fn is_pick_of(pick: [Int]?, scene: [Tile]) -> Bool {
  tiles = pick else return true
  tiles.all(t => 0 <= t < scene.size)
}

// A pick may name its tiles in any order, and more than once. A bit for each tile settles both,
// where a sorted copy of a long pick would break the limit on memory. With no pick, every tile
// counts as picked.
pub type PickedTiles { pub readonly pick: [Int]?, marks: BitSet }
  claim if @pick is some(tiles) {
    every t: Int { @marks.has(t) == tiles.has(t) }
  }

pub fn PickedTiles.new(pick: [Int]?) -> PickedTiles {
  claim identical(result.pick, pick)

  var marks = BitSet()
  if pick is some(tiles) {
    for k, t in tiles {
      invariant every other: Int { marks.has(other) == tiles[..k].has(other) }

      marks.add(t)
    }
  }

  PickedTiles { pick, marks }
}

pub inline fn PickedTiles.has(self, t: Int) -> Bool {
  claim result == is_picked(t, @pick)

  @pick is none or @marks.has(t)
}
