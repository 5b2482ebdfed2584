// Checks that a job's first runs go through one parallel loop, and each merge's slices through
// another, with a pass for each of them. It exits with 1 if they don't. Run it by test/sharing.sh,
// since only the copy of the package that's made there reports its work.

part frames, worked_frames

import random
import ../../splatsort { Frame, Order, Splat, Tile, View }
import ../sample_scenes { Outline, eight_splats, outline_of, plain_view, repeating_scene }
import ./watch { Event, Recorder, Watch, Work }

type Scene = scattered | same_depth | back_to_front | front_to_back

data Job { size: Size, threads: Int, scene: Scene = :scattered, is_scratch_kept: Bool = false }

// The work that one parallel loop hands to the threads.
type Handout = List<Work>

fn runs(count: Size, size: Int) -> Handout { List.filled(count, Work.run(size)) }

fn slices(count: Size, size: Int) -> Handout { List.filled(count, Work.slice(size)) }

fn worked_examples() -> List<(Job, List<Handout>)> {
  [
    (Job { size: 16_383, threads: 4 }, [runs(1, 16_383)]),
    (Job { size: 16_384, threads: 4 }, [runs(2, 8192), slices(2, 8192)]),
    (Job { size: 5_000_000, threads: 4 }, [runs(4, 1_250_000), slices(4, 1_250_000)]),
    (
      Job { size: 5_000_000, threads: 8 },
      [runs(8, 625_000), slices(8, 312_500), slices(8, 312_500), slices(8, 625_000)],
    ),
    (Job { size: 100_000_000, threads: 4 }, [runs(4, 25_000_000), slices(4, 25_000_000)]),
  ]
}

fn other_jobs() -> List<Job> {
  var jobs = List<Job>()

  // From a hundred million splats down by halves, as far as jobs are shared.
  for halvings in 0..=12 {
    for threads in [2, 3, 4, 8, Int.max_value()] {
      jobs.push(Job { size: 100_000_000 >> halvings, threads })
    }
  }

  // The smallest job for each number of threads, and the one just too small for it.
  for threads in 2..=32 {
    for fewer in 0..=1 {
      jobs.push(Job { size: 4096 * threads * threads - fewer, threads })
    }
  }

  for scene in Scene.all {
    for is_scratch_kept in [false, true] {
      jobs.push(Job { size: 5_000_003, threads: 6, scene, is_scratch_kept })
    }
  }

  jobs
}

fn allowed_threads(size: Int, asked: Int) -> Int {
  var threads = 1
  while threads < asked and 4096 * (threads + 1) * (threads + 1) <= size { threads += 1 }
  threads
}

// The model: how NOTES.md says that a job is shared. It uses none of the package's code.
fn Job.planned(self) -> List<Handout> {
  threads = allowed_threads(@size, @threads)
  share = @size.ceil_div(threads)
  var sizes = List.filled_by(threads, k => min(share, @size - k * share))
  var handouts: List<Handout> = [sizes.map(size => Work.run(size))]
  while sizes.size > 1 {
    sizes = sizes.chunks(4).map(four => four.sum())
    for size in sizes { handouts.push(equal_slices(size, threads)) }
  }

  handouts
}

fn equal_slices(size: Int, threads: Int) -> Handout {
  equal_shares(size, threads).map(share => Work.slice(share))
}

fn equal_shares(size: Int, threads: Int) -> List<Int> {
  List.filled_by(threads, k => size / threads + Int(k < size % threads))
}

fn Job.splats(self) -> List<Splat> {
  var rng = random.new(1)
  List.filled_by(@size, i => {
    depth = match @scene {
      :scattered => rng.float() * 1e7
      :same_depth => 1.0
      :back_to_front => F64(@size - i)
      :front_to_back => F64(i)
    }

    Splat.at_depth(F32(depth), u32(i))
  })
}

// Does the job, and returns what the sort reported.
fn Job.recorded(self) -> List<Event> {
  var splats = @splats(), recorder = Recorder {}
  with Watch = edit recorder {
    if @is_scratch_kept {
      var scratch = splatsort.new_scratch(2 * @size)
      splatsort.sort_with_scratch(edit splats, edit scratch, @threads)
    } else {
      splatsort.sort(edit splats, @threads)
    }
  }

  recorder.events
}

fn events_of(handout: Handout) -> List<Event> {
  var events: List<Event> = [:loop_begins]
  for work in handout { events.extend([:pass_begins, :does(work)]) }
  events.push(:loop_ends)
  events
}

// Returns whether the sort hands out exactly this work, and logs the first difference if not.
fn Job.hands_out(self, handouts: [Handout]) -> Bool {
  var expected = handouts.flat_map(events_of), found = @recorded()

  // A job that's too small to share may sort its one run in a loop or outside one.
  if handouts.flatten().size == 1 {
    expected.retain(event => event is :does(_))
    found.retain(event => event is :does(_))
  }

  are_same_events("{self}", found, expected)
}

fn are_same_events(job: Str, found: [Event], expected: [Event]) -> Bool {
  if found == expected { return true }

  var at = 0
  while found.get(at) == expected.get(at) { at += 1 }
  Log.line("{job} isn't shared as it should be, from event {at}:")
  Log.line("  expected {expected[at..].first_items(5)}")
  Log.line("  found    {found[at..].first_items(5)}")
  false
}

fn main() -> u8 {
  failures = worked_examples().count(((job, handouts)) => not job.hands_out(handouts))
    + other_jobs().count(job => not job.hands_out(job.planned()))
    + [worked_frame(), worked_pick(), sparse_pick()].count(frame => not frame.passes())
    + frame_failures()

  if failures == 0 { 0 } else { 1 }
}
