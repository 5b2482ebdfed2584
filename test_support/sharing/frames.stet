// Checks the same of a drawing order: each of its steps has to go through one parallel loop, with a
// pass for each thread's equal share.

part of main

// Splat number i is at the depth i mod `period`, and the depths from 1 to `far` are in view.
data FrameJob {
  tiling: Tiling,
  size: Size,
  threads: Int,
  period: Int = 200,
  far: Int = 100,
  order: Order = :by_depth,
  is_memory_kept: Bool = true,
  picks_every: Int? = none,  // With 3, the pick has tiles 0, 3, 6 and so on.
}

// The last of these has empty tiles and tiny ones between tiles that keep doubling.
type Tiling = one_tile | small_tiles | doubling

// One large tile is followed by a thousand small ones. This checks the answers too, since the scene
// is too large for a plain test.
fn passes_worked_frame() -> Bool {
  (scene, view) = (repeating_scene([4_900_000] + List.filled(1000, 100)), plain_view())
  var frame = Frame(5_000_000)
  for threads in [1, 4, 8] {
    events = recorded_update(edit frame, scene, view, threads)
    numbers = frame.drawing_order()
    found = (numbers.size, numbers.first_items(3) + numbers.last_items(2))
    if found != (2_500_000, [100, 300, 500, 4_999_601, 4_999_801]) {
      Log.line("on {threads} threads, the worked frame's size and ends are {found}")
      return false
    }

    expected = on_four_threads(tiles: 1001, examined: 1_250_000, visible: 625_000)
    if threads == 4 and not are_same_events("the worked frame", events, expected) { return false }
  }

  _ = recorded_update(edit frame, eight_splats(), view, threads: 4)
  if frame.drawing_order() == [2, 0, 3, 5] { return true }

  Log.line("after the worked frame, a small one begins {frame.drawing_order().first_items(9)}")
  false
}

// A fifth of the tiles are picked, so a share of the whole scene would hold nearly all of them.
fn passes_worked_pick() -> Bool {
  (scene, view) = (repeating_scene(List.filled(2000, 2500)), plain_view())
  pick = List.filled_by(400, k => 100 + k)
  var frame = Frame(5_000_000)
  for threads in [1, 4, 8] {
    events = recorded_update(edit frame, scene, view, threads, pick)
    numbers = frame.drawing_order()
    found = (numbers.size, numbers.first_items(3) + numbers.last_items(2))
    if found != (500_000, [250_100, 250_300, 250_500, 1_249_601, 1_249_801]) {
      Log.line("on {threads} threads, the worked pick's size and ends are {found}")
      return false
    }

    expected = on_four_threads(tiles: 2000, examined: 250_000, visible: 125_000)
    if threads == 4 and not are_same_events("the worked pick", events, expected) { return false }
  }

  true
}

// Nearly all of the tiles are empty, and one that isn't lies unpicked between the two picked ones.
fn passes_sparse_pick() -> Bool {
  var sizes = List.filled(300_003, 0)
  (sizes[100_000], sizes[200_001], sizes[300_002]) = (50_000, 30_000, 50_000)
  (scene, view) = (repeating_scene(sizes), plain_view())
  var frame = Frame(130_000)
  for threads in [1, 4] {
    events = recorded_update(edit frame, scene, view, threads, pick: [300_002, 5, 100_000, 300_002])
    numbers = frame.drawing_order()
    found = (numbers.size, numbers.first_items(3) + numbers.last_items(2), numbers.get(250))
    if found != (50_000, [100, 300, 500, 129_601, 129_801], 80_100) {
      Log.line("on {threads} threads, the sparse pick's size, ends and 251st number are {found}")
      return false
    }

    expected = events_of(List.filled(threads, Work.tallying(4096 / threads)))
      + events_of(List.filled(threads, Work.examining(100_000 / threads)))

    if not are_same_events("the sparse pick", events.first_items(expected.size), expected) {
      return false
    }
  }

  true
}

// The tiles are too few to share. The other sizes are those of one thread's share.
fn on_four_threads(tiles: Int, examined: Int, visible: Int) -> List<Event> {
  handouts = [
    List.filled(1, Work.tallying(tiles)),
    List.filled(4, Work.examining(examined)),
    List.filled(4, Work.joining(visible)),
    runs(4, visible),
    slices(4, visible),
    List.filled(4, Work.writing(visible)),
  ]
  handouts.flat_map(events_of)
}

fn other_frames() -> List<FrameJob> {
  var jobs = List<FrameJob>()
  for tiling in Tiling.all {
    // These sizes are around where examining is first shared, and then where the other steps are.
    for size in [16_383, 16_384, 32_684, 32_685, 300_007, 5_000_003] {
      for threads in [3, 4, Int.max_value()] {
        jobs.push(FrameJob { tiling, size, threads })
        jobs.push(FrameJob { tiling, size, threads, order: :by_distance, is_memory_kept: false })
      }
    }

    // The first thread finds all of the visible splats, which are few or many.
    for far in [1, 400_001] {
      jobs.push(FrameJob { tiling, size: 2_000_000, threads: 4, period: 2_000_000, far })
    }
  }

  jobs.push(FrameJob { tiling: :doubling, size: 100_000_000, threads: 4 })
  jobs
}

// The sparsest of these picks are too small to share, or have no splats at all.
fn picked_frames() -> List<FrameJob> {
  var jobs = List<FrameJob>()
  for tiling in [Tiling.small_tiles, Tiling.doubling] {
    for picks_every in [1, 2, 7, 400] {
      for threads in [3, Int.max_value()] {
        job = FrameJob { tiling, size: 5_000_003, threads, picks_every }
        jobs.extend([job, FrameJob { ..job, is_memory_kept: false }])
      }
    }
  }

  jobs
}

// The pick names its tiles backward, and then again.
fn FrameJob.pick(self) -> List<Int>? {
  spacing = try @picks_every
  tiles = List.filled_by(@tile_sizes().size.ceil_div(spacing), k => k * spacing)
  tiles.reversed() + tiles
}

fn FrameJob.tile_sizes(self) -> List<Int> {
  var sizes = List<Int>(), left = Int(@size)
  while left > 0 {
    wanted = match @tiling {
      :one_tile => left
      :small_tiles => 100
      :doubling => [0, 3, 1 << (sizes.size / 3)][sizes.size % 3]
    }

    sizes.push(min(wanted, left))
    left -= min(wanted, left)
  }

  sizes
}

// The model: how NOTES.md says that a drawing order is shared.
fn FrameJob.planned(self) -> List<Handout> {
  var first = 0, picked = 0, visible = 0
  for t, size in @tile_sizes() {
    if t % (@picks_every else 1) == 0 {
      picked += size
      for i in first..first + size { visible += Int(1 <= i % @period <= @far) }
    }

    first += size
  }

  tiles = @tile_sizes().size
  of_sections = equal_shares(min(tiles, 4096), allowed_threads(tiles, @threads))
  of_picked = equal_shares(picked, allowed_threads(picked, @threads))
  of_visible = equal_shares(visible, allowed_threads(visible, @threads))
  var handouts: List<Handout> = [of_sections.map(size => Work.tallying(size))]
  handouts.push(of_picked.map(size => Work.examining(size)))
  handouts.push(of_visible.map(size => Work.joining(size)))
  if visible > 0 {
    handouts.append(Job { size: visible, threads: @threads }.planned())
  }

  handouts.push(of_visible.map(size => Work.writing(size)))
  handouts
}

fn recorded_update(
  edit frame: Frame,
  scene: [Tile],
  view: View,
  threads: Int,
  pick: [Int]? = none,
) -> List<Event> {
  var recorder = Recorder {}

  // allow(slow-guard): the checks only go through the tiles and the pick.
  with Watch = edit recorder { frame.update(scene, view, threads, pick) }
  recorder.events
}

fn FrameJob.recorded(self) -> List<Event> {
  scene = repeating_scene(@tile_sizes(), @period)
  view = View { ..plain_view(), far: F32(@far), order: @order }
  pick = @pick()
  if @is_memory_kept {
    var frame = Frame(@size + 100_000)
    return recorded_update(edit frame, scene, view, @threads, pick)
  }

  var recorder = Recorder {}

  // allow(slow-guard): the checks only go through the tiles and the pick.
  with Watch = edit recorder { _ = splatsort.drawing_order(scene, view, @threads, pick) }
  recorder.events
}

fn frame_failures() -> Int {
  failures = (other_frames() + picked_frames()).count(job => {
    not are_same_events("{job}", job.recorded(), job.planned().flat_map(events_of))
  })

  worked = [passes_worked_frame(), passes_worked_pick(), passes_sparse_pick()]
  failures + worked.count(has_passed => not has_passed)
}
