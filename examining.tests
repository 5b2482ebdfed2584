import ./test_support/sample_scenes { plain_view, tile_on_axis }

test "the last splat that 32 bits can number is found" {
  tile = tile_on_axis(0.0, List.filled(each(1, 32, 35), F32(5)))
  (view, size) = (plain_view(), tile.splats.size)
  var out = List.filled(size, Splat { key: 0, number: 0 })
  expect examine(tile.splats, tile.offset(view.eye), view, max_splats - size, edit out) == size
  expect out[size - 1] == Splat.at_depth(5.0, u32.max_value())
}
