import ./scenes { Position, SceneSplat, Tile, Vector, View }

pub fn vector(x: F32, y: F32, z: F32) -> Vector { Vector { x, y, z } }

pub fn on_axis(z: F64) -> Position { Position { x: 0.0, y: 0.0, z } }

// Looks along z from the world's origin, at the depths from 1 to 100.
pub fn plain_view() -> View {
  View {
    eye: on_axis(0.0),
    forward: vector(0.0, 0.0, 1.0),
    near: 1.0,
    far: 100.0,
    sides: [],
    order: :by_depth,
  }
}

pub fn splat_at(x: F32, y: F32, z: F32, radius: F32 = 0.0) -> SceneSplat {
  SceneSplat { center: vector(x, y, z), radius }
}

// Makes a tile whose origin and centers are all on the z axis.
pub fn tile_on_axis(origin: F64, centers: [F32]) -> Tile {
  Tile { origin: on_axis(origin), splats: centers.map(z => splat_at(0.0, 0.0, z)) }
}
