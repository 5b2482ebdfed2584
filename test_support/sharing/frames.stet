// Checks the same of a drawing order: each of its steps has to go through one parallel loop, with a
// pass for each thread's equal share.

part of main

// Splat number i is at the depth i mod `period`, and the depths from 1 to `far` are in view.
data FrameJob {
  tiling: Tiling,
  size: Size,
  threads: Int,
  period: Int = 200,
  far: Int = 100,
  order: Order = :by_depth,
  is_memory_kept: Bool = true,
  picks_every: Int? = none,  // With 3, the pick has tiles 0, 3, 6 and so on.
}

// The last of these has empty tiles and tiny ones between tiles that keep doubling.
type Tiling = one_tile | small_tiles | doubling

fn other_frames() -> List<FrameJob> {
  var jobs = List<FrameJob>()
  for tiling in Tiling.all {
    // These sizes are around where examining is first shared, and then where the other steps are.
    for size in [16_383, 16_384, 32_684, 32_685, 300_007, 5_000_003] {
      for threads in [3, 4, Int.max_value()] {
        jobs.push(FrameJob { tiling, size, threads })
        jobs.push(FrameJob { tiling, size, threads, order: :by_distance, is_memory_kept: false })
      }
    }

    // The first thread finds all of the visible splats, which are few or many.
    for far in [1, 400_001] {
      jobs.push(FrameJob { tiling, size: 2_000_000, threads: 4, period: 2_000_000, far })
    }
  }

  jobs.push(FrameJob { tiling: :doubling, size: 100_000_000, threads: 4 })
  jobs
}

// The sparsest of these picks are too small to share, or have no splats at all.
fn picked_frames() -> List<FrameJob> {
  var jobs = List<FrameJob>()
  for tiling in [Tiling.small_tiles, Tiling.doubling] {
    for picks_every in [1, 2, 7, 400] {
      for threads in [3, Int.max_value()] {
        job = FrameJob { tiling, size: 5_000_003, threads, picks_every }
        jobs.extend([job, FrameJob { ..job, is_memory_kept: false }])
      }
    }
  }

  jobs
}

// The pick names its tiles backward, and then again.
fn FrameJob.pick(self) -> List<Int>? {
  spacing = try @picks_every
  tiles = List.filled_by(@tile_sizes().size.ceil_div(spacing), k => k * spacing)
  tiles.reversed() + tiles
}

fn FrameJob.tile_sizes(self) -> List<Int> {
  var sizes = List<Int>(), left = Int(@size)
  while left > 0 {
    wanted = match @tiling {
      :one_tile => left
      :small_tiles => 100
      :doubling => [0, 3, 1 << (sizes.size / 3)][sizes.size % 3]
    }

    sizes.push(min(wanted, left))
    left -= min(wanted, left)
  }

  sizes
}

// The model: how NOTES.md says that a drawing order is shared.
fn FrameJob.planned(self) -> List<Handout> {
  var first = 0, picked = 0, visible = 0
  for t, size in @tile_sizes() {
    if t % (@picks_every else 1) == 0 {
      picked += size
      for i in first..first + size { visible += Int(1 <= i % @period <= @far) }
    }

    first += size
  }

  tiles = @tile_sizes().size
  of_sections = equal_shares(min(tiles, 4096), allowed_threads(tiles, @threads))
  of_picked = equal_shares(picked, allowed_threads(picked, @threads))
  of_visible = equal_shares(visible, allowed_threads(visible, @threads))
  var handouts: List<Handout> = [of_sections.map(size => Work.tallying(size))]
  handouts.push(of_picked.map(size => Work.examining(size)))
  handouts.push(of_visible.map(size => Work.joining(size)))
  if visible > 0 {
    handouts.append(Job { size: visible, threads: @threads }.planned())
  }

  handouts.push(of_visible.map(size => Work.writing(size)))
  handouts
}

fn recorded_update(
  edit frame: Frame,
  scene: [Tile],
  view: View,
  threads: Int,
  pick: [Int]? = none,
) -> List<Event> {
  var recorder = Recorder {}

  // allow(slow-guard): the checks only go through the tiles and the pick.
  with Watch = edit recorder { frame.update(scene, view, threads, pick) }
  recorder.events
}

fn FrameJob.recorded(self) -> List<Event> {
  scene = repeating_scene(@tile_sizes(), @period)
  view = View { ..plain_view(), far: F32(@far), order: @order }
  pick = @pick()
  if @is_memory_kept {
    var frame = Frame(@size + 100_000)
    return recorded_update(edit frame, scene, view, @threads, pick)
  }

  var recorder = Recorder {}

  // allow(slow-guard): the checks only go through the tiles and the pick.
  with Watch = edit recorder { _ = splatsort.drawing_order(scene, view, @threads, pick) }
  recorder.events
}

fn frame_failures() -> Int {
  (other_frames() + picked_frames()).count(job => {
    not are_same_events("{job}", job.recorded(), job.planned().flat_map(events_of))
  })
}
