// Scenes and views that the tests, the scripts' programs and the benchmarks share.

import ../scenes { Position, SceneSplat, Tile, Vector, View }

pub fn vector(x: F32, y: F32, z: F32) -> Vector { Vector { x, y, z } }

pub fn on_axis(z: F64) -> Position { Position { x: 0.0, y: 0.0, z } }

// Looks along z from the world's origin, at the depths from 1 to 100.
pub fn plain_view() -> View {
  View {
    eye: on_axis(0.0),
    forward: vector(0.0, 0.0, 1.0),
    near: 1.0,
    far: 100.0,
    sides: [],
    order: :by_depth,
  }
}

pub fn splat_at(x: F32, y: F32, z: F32, radius: F32 = 0.0) -> SceneSplat {
  SceneSplat { center: vector(x, y, z), radius }
}

// Makes a tile whose origin and centers are all on the z axis.
pub fn tile_on_axis(origin: F64, centers: [F32]) -> Tile {
  Tile { origin: on_axis(origin), splats: centers.map(z => splat_at(0.0, 0.0, z)) }
}

// Half of these are in the plain view.
pub fn eight_splats() -> List<Tile> {
  [tile_on_axis(0.0, [5.0, -3.0, 100.0, 5.0, 0.5, 1.0, 100.5, F32.nan()])]
}

// These four tiles have eight splats, of which all but numbers 3 and 6 are in the plain view.
pub fn small_scene() -> List<Tile> {
  [
    tile_on_axis(0.0, [5.0, 30.0]),
    tile_on_axis(10.0, [10.0, -9.5, 2.0]),
    tile_on_axis(0.0, []),
    tile_on_axis(50.0, [0.0, 60.0, -43.0]),
  ]
}

// Splat number i is at the depth i mod `period`.
pub fn repeating_scene(tile_sizes: [Int], period: Int = 200) -> List<Tile> {
  var scene = List<Tile>(), first = 0
  for size in tile_sizes {
    splats = List.filled_by(size, i => splat_at(0.0, 0.0, F32((first + i) % period)))
    scene.push(Tile { origin: on_axis(0.0), splats })
    first += size
  }

  scene
}

// What's checked of a drawing order that's too long to write out: its size, its first three numbers
// and its last two.
pub data Outline { size: Size, ends: List<u32> }

pub fn outline_of(numbers: [u32]) -> Outline {
  Outline { size: numbers.size, ends: numbers.first_items(3) + numbers.last_items(2) }
}
