expect sorts(1000, 2, each(false, true))

test "a spaced scene is drawn by either call, but not in a dry run" {
  drawing = Drawing { scene: spaced_scene(10, 100, 4), threads: 2, is_kept: each(false, true) }
  expect drawing.run() == 250 and drawing.run(is_dry_run: true) == 0
  expect Drawing { ..drawing, pick: [7, 2] }.run() == 50
}

test "a pick of neighbors reaches past the empty tiles" {
  scene = repeating_scene(with_empty_tiles([200, 400], 3))
  expect Drawing { scene, threads: 4, pick: neighbors(2, 3) }.run() == 200
}

expect any_pick(each(0..6), 100, threads: 4).run() == 0
expect pick_at(each(0..6), 100, at: 50).run() == 0
