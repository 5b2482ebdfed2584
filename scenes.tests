import ./test_support/sample_scenes { on_axis, plain_view, tile_on_axis, vector }

test "an offset is worked out in 64 bits before it's rounded" {
  expect tile_on_axis(6_378_139.01, []).offset(on_axis(6_378_137.0)) == vector(0.0, 0.0, 2.01)
}

test "a dot product adds the z product last" {
  ones = vector(1.0, 1.0, 1.0)
  expect dot(vector(16_777_216.0, 1.0, -16_777_216.0), ones) == 0.0
  expect dot(vector(16_777_216.0, -16_777_216.0, 1.0), ones) == 1.0
}

test "each product is rounded before it's added" {
  // 4097 squared is 16,785,409, which rounds down by 1. A fused sum would keep that 1.
  rounded: F32 = 16_785_408.0
  expect dot(vector(4097.0, rounded, 0.0), vector(4097.0, -1.0, 0.0)) == 0.0
  expect dot(vector(rounded, 4097.0, 0.0), vector(-1.0, 4097.0, 0.0)) == 0.0
  expect dot(vector(rounded, 0.0, 4097.0), vector(-1.0, 0.0, 4097.0)) == 0.0
}

test "near and far are in view, and a radius doesn't reach past them" {
  view = plain_view()
  expect view.sees(vector(0.0, 0.0, each(1.0, 100.0)), radius: each(0.0, F32.nan()))
  expect not view.sees(vector(0.0, 0.0, each(0.5, 100.5, F32.nan())), radius: 9.0)
}

test "a splat may touch a side from outside, whose normal isn't rescaled" {
  view = View { ..plain_view(), sides: [vector(2.0, 0.0, 0.0)] }
  place = vector(-1.0, 0.0, 10.0)
  expect view.sees(place, radius: 2.0)
  expect not view.sees(place, radius: each(1.5, -2.0, F32.nan()))
}

test "a view orders by depth or by squared distance" {
  place = vector(3.0, 0.0, 4.0)
  expect plain_view().farness(place) == 4.0
  expect View { ..plain_view(), order: :by_distance }.farness(place) == 25.0
}
