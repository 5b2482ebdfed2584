// The tests' model of a drawing order, and random scenes to try it on.

import random
import ./scenes { Position, SceneSplat, Tile, Vector, View }
import ./test_support/sample_scenes { vector }

// The model: each visible splat's number, with its depth or squared distance. It uses none of the
// package's code.
pub fn plain_visible(scene: [Tile], view: View, pick: [Int]? = none) -> List<(u32, F32)> {
  var visible = List<(u32, F32)>(), number: u32 = 0
  for t, tile in scene {
    is_picked = if pick is some(tiles) { tiles.has(t) } else { true }
    for splat in tile.splats {
      x = splat.center.x + F32(tile.origin.x - view.eye.x)
      y = splat.center.y + F32(tile.origin.y - view.eye.y)
      z = splat.center.z + F32(tile.origin.z - view.eye.z)
      depth = x * view.forward.x + y * view.forward.y + z * view.forward.z
      is_inside = view.sides.all(side => x * side.x + y * side.y + z * side.z >= -splat.radius)
      if is_picked and view.near <= depth <= view.far and is_inside {
        visible.push((number, if view.order is :by_depth { depth } else { x * x + y * y + z * z }))
      }

      number += 1
    }
  }

  visible
}

pub fn plain_drawing_order(scene: [Tile], view: View, pick: [Int]? = none) -> List<u32> {
  var visible = plain_visible(scene, view, pick)
  visible.sort_with((a, b) => a.1 > b.1)
  visible.map(((number, _)) => number)
}

// Half of these are whole, so that splats tie and touch planes, and a few are extreme.
fn random_float(edit rng: random.Rng) -> F32 {
  extremes = [F32.nan(), F32.infinity(), F32.max_value(), F32.from_bits(1), 0.0, 16_777_216.0]
  size = match rng.below(40) {
    0 => extremes[rng.below(extremes.size)]
    1..=20 => F32(rng.below(4))
    else => F32(4.0 * rng.float())
  }

  if rng.below(3) == 0 { -size } else { size }
}

fn random_vector(edit rng: random.Rng) -> Vector {
  vector(random_float(edit rng), random_float(edit rng), random_float(edit rng))
}

fn random_position(edit rng: random.Rng) -> Position {
  Position { x: F64(rng.below(2)), y: -0.1 * F64(rng.below(3)), z: 6.4e6 + 0.3 * F64(rng.below(3)) }
}

pub fn random_scene(tile_sizes: [Int], edit rng: random.Rng) -> List<Tile> {
  tile_sizes.map(size => {
    splats = List.filled_by(size, _ => {
      SceneSplat { center: random_vector(edit rng), radius: random_float(edit rng) }
    })

    Tile { origin: random_position(edit rng), splats }
  })
}

// Most of these are out of order, leave tiles out and name others twice.
pub fn random_pick(scene: [Tile], edit rng: random.Rng) -> List<Int> {
  List.filled_by(rng.below(2 * scene.size + 1), _ => rng.below(scene.size))
}

pub fn random_view(edit rng: random.Rng) -> View {
  View {
    eye: random_position(edit rng),
    forward: random_vector(edit rng),
    near: if rng.below(4) == 0 { -F32.infinity() } else { random_float(edit rng) - 3.0 },
    far: if rng.below(4) == 0 { F32.infinity() } else { random_float(edit rng) + 3.0 },
    sides: List.filled_by(rng.below(7), _ => random_vector(edit rng)),
    order: if rng.below(2) == 0 { :by_depth } else { :by_distance },
  }
}
