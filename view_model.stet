// What a drawing order is. Only claims and proofs use this file, and it uses none of the package's
// arithmetic, so that a slip there can't change both.

part proofs/view_model

import ./scenes { Position, SceneSplat, Tile, Vector, View }

// A splat as the eye finds it.
pub data Placed { place: Vector, radius: F32, is_picked: Bool = true }

pub spec fn plain_offset(origin: Position, eye: Position) -> Vector {
  Vector { x: F32(origin.x - eye.x), y: F32(origin.y - eye.y), z: F32(origin.z - eye.z) }
}

pub spec fn placed_splat(splat: SceneSplat, offset: Vector) -> Placed {
  center = splat.center
  place = Vector { x: center.x + offset.x, y: center.y + offset.y, z: center.z + offset.z }
  Placed { place, radius: splat.radius }
}

pub spec fn placed_splats(splats: [SceneSplat], offset: Vector) -> List<Placed> {
  splats.map(splat => placed_splat(splat, offset))
}

pub spec fn is_picked(t: Int, pick: [Int]?) -> Bool {
  if pick is some(tiles) { tiles.has(t) } else { true }
}

pub spec fn placed_tile(tile: Tile, eye: Position, is_in_pick: Bool) -> [Placed] {
  splats = placed_splats(tile.splats, plain_offset(tile.origin, eye))
  if is_in_pick { splats } else { splats.map(splat => Placed { ..splat, is_picked: false }) }
}

// How many splats a scene has, picked or not. Code that runs gets this from `splat_count`.
pub spec fn scene_size(scene: [Tile]) -> Int { scene.sum(tile => tile.splats.size) }

// All of a scene's splats, picked or not, so that each one's index is its number.
pub spec fn placed_scene(scene: [Tile], eye: Position, pick: [Int]?) -> [Placed] {
  decreases scene.size

  claim result.size == scene_size(scene)

  if scene.size == 0 { return [] }
  last = scene.size - 1
  placed_scene(scene[..last], eye, pick) + placed_tile(scene[last], eye, is_picked(last, pick))
}

// How many of a scene's splats are in the picked tiles.
pub spec fn picked_size(scene: [Tile], pick: [Int]?) -> Int {
  decreases scene.size

  claim 0 <= result <= scene_size(scene)
  claim if pick is none { result == scene_size(scene) }

  if scene.size == 0 { return 0 }
  last = scene.size - 1
  picked_size(scene[..last], pick) + if is_picked(last, pick) { scene[last].splats.size } else { 0 }
}

spec fn plain_dot(a: Vector, b: Vector) -> F32 { (a.x * b.x + a.y * b.y) + a.z * b.z }

pub spec fn Placed.is_visible(self, view: View) -> Bool {
  @is_picked
    and view.near <= plain_dot(@place, view.forward) <= view.far
    and every side in view.sides { plain_dot(@place, side) >= -@radius }
}

pub spec fn plain_farness(place: Vector, view: View) -> F32 {
  if view.order is :by_depth { plain_dot(place, view.forward) } else { plain_dot(place, place) }
}

pub spec fn is_drawn_before(a: u32, b: u32, splats: [Placed], view: View) -> Bool {
  if a >= splats.size or b >= splats.size { return false }

  a_farness = plain_farness(splats[a].place, view)
  b_farness = plain_farness(splats[b].place, view)
  a_farness > b_farness or (a_farness == b_farness and a < b)
}

// Says that the numbers are those of the visible splats and no others, back to front, with ties in
// order of number. That order is strict, so no number can come twice.
pub spec fn is_drawing_order(numbers: [u32], splats: [Placed], view: View) -> Bool {
  (every number in numbers { number < splats.size and splats[number].is_visible(view) })
    and (every n in 0..splats.size {
      if splats[n].is_visible(view) {
        any number in numbers { number == n }
      }
    })
    and every i in 0..numbers.size, j in i + 1..numbers.size {
      is_drawn_before(numbers[i], numbers[j], splats, view)
    }
}

// Says that the splat with this number is in one of these tiles. It goes only by the tiles' sizes.
pub spec fn is_in_tiles(number: Int, scene: [Tile], tiles: [Int]) -> Bool {
  any t in 0..scene.size {
    first = scene_size(scene[..t])
    tiles.has(t) and first <= number < first + scene[t].splats.size
  }
}

// The rest of this file is what those definitions promise.

pub proof fn nothing_is_drawn_twice(numbers: [u32], splats: [Placed], view: View) {
  require is_drawing_order(numbers, splats, view)

  claim every i in 0..numbers.size, j in i + 1..numbers.size { numbers[i] != numbers[j] }
}

// A view has only one drawing order, so neither the threads nor earlier frames can change a
// picture.
pub proof fn only_one_drawing_order(a: [u32], b: [u32], splats: [Placed], view: View) {
  require is_drawing_order(a, splats, view), is_drawing_order(b, splats, view)

  claim a == b

  orders_agree(a, b, splats, view, a.size)  // So b begins with a,
  orders_agree(b, a, splats, view, b.size)  // and a begins with b.
}

// A pick only leaves splats out, so each of the others has the number and the turn that it has with
// no pick.
pub proof fn pick_only_leaves_out(
  drawn: [u32],
  whole: [u32],
  scene: [Tile],
  pick: [Int],
  view: View,
) {
  require is_drawing_order(drawn, placed_scene(scene, view.eye, pick), view)
  require is_drawing_order(whole, placed_scene(scene, view.eye, none), view)

  claim drawn == whole.filter(number => is_in_tiles(number, scene, pick))

  filtering_agrees(drawn, whole, scene, pick, view)
}
