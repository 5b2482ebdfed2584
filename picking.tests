import ./scene_helpers { small_scene }

test "just the tiles that a pick names are picked" (indexes: List<u8>) {
  pick = indexes.map(t => Int(t))
  picked = Picked(pick)
  for t in 0..300 { expect picked.has(t) == pick.has(t) }
}

test "no pick takes every tile, and an empty one takes none" {
  expect Picked(none).splat_count(small_scene()) == 8
  expect Picked([]).splat_count(small_scene()) == 0
}

test "a tile that's picked twice counts once" {
  expect Picked([3, 0, 2, 3]).splat_count(small_scene()) == 5
}
