// Checks the same of a drawing order: each of its steps has to go through one parallel loop, with a
// pass for each thread's equal share.

part of main

// Splat number i is at the depth i mod `period`, and the depths from 1 to `far` are in view.
data FrameJob {
  tiling: Tiling,
  size: Size,
  threads: Int,
  period: Int = 200,
  far: Int = 100,
  order: Order = :by_depth,
  is_memory_kept: Bool = true,
}

// The last of these has empty tiles and tiny ones between tiles that keep doubling.
type Tiling = one_tile | small_tiles | doubling

const world_origin = Position { x: 0.0, y: 0.0, z: 0.0 }

fn view_up_to(far: Int, order: Order = :by_depth) -> View {
  forward = Vector { x: 0.0, y: 0.0, z: 1.0 }
  View { eye: world_origin, forward, near: 1.0, far: F32(far), sides: [], order }
}

fn tile_at(depths: [F32]) -> Tile {
  splats = depths.map(z => SceneSplat { center: Vector { x: 0.0, y: 0.0, z }, radius: 0.0 })
  Tile { origin: world_origin, splats }
}

fn repeating_scene(tile_sizes: [Int], period: Int) -> List<Tile> {
  var scene = List<Tile>(), first = 0
  for size in tile_sizes {
    scene.push(tile_at(List.filled_by(size, i => F32((first + i) % period))))
    first += size
  }

  scene
}

// One large tile is followed by a thousand small ones. This checks the answers too, since the scene
// is too large for a plain test.
fn passes_worked_frame() -> Bool {
  (scene, view) = (repeating_scene([4_900_000] + List.filled(1000, 100), 200), view_up_to(100))
  var frame = Frame(5_000_000)
  for threads in [1, 4, 8] {
    events = recorded_update(edit frame, scene, view, threads)
    numbers = frame.drawing_order()
    found = (numbers.size, numbers.first_items(3) + numbers.last_items(2))
    if found != (2_500_000, [100, 300, 500, 4_999_601, 4_999_801]) {
      Log.line("on {threads} threads, the worked frame's size and ends are {found}")
      return false
    }

    if threads == 4 and not are_same_events("the worked frame", events, on_four_threads()) {
      return false
    }
  }

  small = tile_at([5.0, -3.0, 100.0, 5.0, 0.5, 1.0, 100.5, F32.nan()])
  _ = recorded_update(edit frame, [small], view, threads: 4)
  if frame.drawing_order() == [2, 0, 3, 5] { return true }

  Log.line("after the worked frame, a small one begins {frame.drawing_order().first_items(9)}")
  false
}

fn on_four_threads() -> List<Event> {
  handouts = [
    List.filled(4, Work.examining(1_250_000)),
    List.filled(4, Work.joining(625_000)),
    runs(4, 625_000),
    slices(4, 625_000),
    List.filled(4, Work.writing(625_000)),
  ]
  handouts.flat_map(events_of)
}

fn other_frames() -> List<FrameJob> {
  var jobs = List<FrameJob>()
  for tiling in Tiling.all {
    // These sizes are around where examining is first shared, and then where the other steps are.
    for size in [16_383, 16_384, 32_684, 32_685, 300_007, 5_000_003] {
      for threads in [3, 4, Int.max_value()] {
        jobs.push(FrameJob { tiling, size, threads })
        jobs.push(FrameJob { tiling, size, threads, order: :by_distance, is_memory_kept: false })
      }
    }

    // The first thread finds all of the visible splats, which are few or many.
    for far in [1, 400_001] {
      jobs.push(FrameJob { tiling, size: 2_000_000, threads: 4, period: 2_000_000, far })
    }
  }

  jobs.push(FrameJob { tiling: :doubling, size: 100_000_000, threads: 4 })
  jobs
}

fn FrameJob.tile_sizes(self) -> List<Int> {
  var sizes = List<Int>(), left = Int(@size)
  while left > 0 {
    wanted = match @tiling {
      :one_tile => left
      :small_tiles => 100
      :doubling => [0, 3, 1 << (sizes.size / 3)][sizes.size % 3]
    }

    sizes.push(min(wanted, left))
    left -= min(wanted, left)
  }

  sizes
}

// The model: how NOTES.md says that a drawing order is shared.
fn FrameJob.planned(self) -> List<Handout> {
  var visible = 0
  for i in 0..@size { visible += Int(1 <= i % @period <= @far) }

  of_scene = equal_shares(@size, allowed_threads(@size, @threads))
  of_visible = equal_shares(visible, allowed_threads(visible, @threads))
  var handouts: List<Handout> = [of_scene.map(size => Work.examining(size))]
  handouts.push(of_visible.map(size => Work.joining(size)))
  handouts.append(Job { size: visible, threads: @threads }.planned())
  handouts.push(of_visible.map(size => Work.writing(size)))
  handouts
}

fn recorded_update(edit frame: Frame, scene: [Tile], view: View, threads: Int) -> List<Event> {
  var recorder = Recorder {}

  // allow(slow-guard): the check only adds up the sizes of the tiles.
  with Watch = edit recorder { frame.update(scene, view, threads) }
  recorder.events
}

fn FrameJob.recorded(self) -> List<Event> {
  (scene, view) = (repeating_scene(@tile_sizes(), @period), view_up_to(@far, @order))
  if @is_memory_kept {
    var frame = Frame(@size + 100_000)
    return recorded_update(edit frame, scene, view, @threads)
  }

  var recorder = Recorder {}

  // allow(slow-guard): the check only adds up the sizes of the tiles.
  with Watch = edit recorder { _ = splatsort.drawing_order(scene, view, @threads) }
  recorder.events
}

fn frame_failures() -> Int {
  failures = other_frames().count(job => {
    not are_same_events("{job}", job.recorded(), job.planned().flat_map(events_of))
  })

  failures + Int(not passes_worked_frame())
}
