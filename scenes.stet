// A scene, a camera's view of it, and the arithmetic that decides what's drawn. A picture has to be
// reproducible, so no product here may be fused with a sum, and no sum may be reordered.

import ./view_model { scene_size }

// A point in the world. It takes 64 bits to tell close points apart at a planet's radius.
pub data Position { x: F64, y: F64, z: F64 }

pub data Vector { x: F32, y: F32, z: F32 }

pub data SceneSplat { center: Vector, radius: F32 }

// The splats' centers are relative to the origin.
pub data Tile { origin: Position, splats: List<SceneSplat> }

// Splats are numbered from 0, in 32 bits.
pub const max_splats = 1 << 32

// The count is wide enough that no scene can overflow it.
pub fn splat_count(scene: [Tile]) -> i128 {
  claim result == scene_size(scene) and result >= 0
  claim never panics

  var count: i128 = 0
  for tile in scene { count += tile.splats.size }
  count
}

pub type Order = by_depth | by_distance

// Each side is a plane through the eye, given by its inward normal. No direction is rescaled.
pub data View {
  eye: Position,
  forward: Vector,
  near: F32,
  far: F32,
  sides: List<Vector>,
  order: Order,
}

inline fn dot(a: Vector, b: Vector) -> F32 { (a.x * b.x + a.y * b.y) + a.z * b.z }

// Returns where the tile's origin is, relative to the eye.
pub fn Tile.offset(self, eye: Position) -> Vector {
  Vector { x: F32(@origin.x - eye.x), y: F32(@origin.y - eye.y), z: F32(@origin.z - eye.z) }
}

// Returns where the splat is relative to the eye, given its tile's offset.
pub inline fn SceneSplat.place(self, offset: Vector) -> Vector {
  Vector { x: @center.x + offset.x, y: @center.y + offset.y, z: @center.z + offset.z }
}

pub inline fn View.is_in_range(self, place: Vector) -> Bool {
  depth = dot(place, @forward)
  (depth >= @near) & (depth <= @far)
}

pub inline fn is_inside(side: Vector, place: Vector, radius: F32) -> Bool {
  dot(place, side) >= -radius
}

pub fn View.sees(self, place: Vector, radius: F32) -> Bool {
  @is_in_range(place) and @sides.all(side => is_inside(side, place, radius))
}

// Returns the depth or the squared distance, whichever the view orders by.
pub inline fn View.farness(self, place: Vector) -> F32 {
  match @order {
    :by_depth => dot(place, @forward)
    :by_distance => dot(place, place)
  }
}
