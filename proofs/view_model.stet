// Why a view has only one drawing order, and why a pick only leaves splats out of it.

part of view_model

// Where two orders first differed, each one's number would have to be drawn before the other's.
proof fn orders_agree(a: [u32], b: [u32], splats: [Placed], view: View, n: Int) {
  require is_drawing_order(a, splats, view), is_drawing_order(b, splats, view), 0 <= n <= a.size
  decreases n

  claim n <= b.size and every i in 0..n { a[i] == b[i] }

  if n > 0 {
    orders_agree(a, b, splats, view, n - 1)
    prove b.has(a[n - 1])  // That splat is visible,
    prove n <= b.size      // and isn't among the earlier ones, so b goes on.
    prove a.has(b[n - 1])  // The splat that b has there is visible too.
  }
}

pub proof fn only_picked_are_drawn(numbers: [u32], scene: [Tile], pick: [Int]?, view: View) {
  require is_drawing_order(numbers, placed_scene(scene, view.eye, pick), view)

  claim if pick is some(tiles) {
    every number in numbers { is_in_tiles(number, scene, tiles) }
  }

  if pick is some(tiles) { pick_moves_nothing(scene, view.eye, tiles) }
}

// The whole order, less the other tiles' splats, is a drawing order of the pick, and there's only
// one of those.
proof fn filtering_agrees(drawn: [u32], whole: [u32], scene: [Tile], pick: [Int], view: View) {
  spec splats = placed_scene(scene, view.eye, pick)

  require is_drawing_order(drawn, splats, view)
  require is_drawing_order(whole, placed_scene(scene, view.eye, none), view)

  spec kept = whole.filter(number => is_in_tiles(number, scene, pick))
  claim drawn == kept

  pick_moves_nothing(scene, view.eye, pick)
  prove is_drawing_order(kept, splats, view)
  only_one_drawing_order(drawn, kept, splats, view)
}

proof fn pick_moves_nothing(scene: [Tile], eye: Position, pick: [Int]) {
  decreases scene.size

  spec splats = placed_scene(scene, eye, pick)
  spec whole = placed_scene(scene, eye, none)
  claim every n in 0..splats.size { splats[n].is_picked == is_in_tiles(n, scene, pick) }
  claim every n in 0..splats.size { identical(whole[n], Placed { ..splats[n], is_picked: true }) }

  if scene.size > 0 { pick_moves_nothing(scene[..scene.size - 1], eye, pick) }
}
