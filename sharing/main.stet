// Checks that a job's first runs go through one parallel loop, and each merge's slices through
// another, with a pass for each of them. It exits with 1 if they don't. Run it by test/sharing.sh,
// since only the copy of the package that's made there reports its work.

import random
import ../splatsort { Splat }
import ./watch { Event, Recorder, Watch, Work }

data Job { size: Size, threads: Int }

// The work that one parallel loop hands to the threads.
type Handout = List<Work>

fn runs(count: Size, size: Int) -> Handout { List.filled(count, Work.run(size)) }

fn slices(count: Size, size: Int) -> Handout { List.filled(count, Work.slice(size)) }

fn worked_examples() -> List<(Job, List<Handout>)> {
  [
    (Job { size: 16_383, threads: 4 }, [runs(1, 16_383)]),
    (Job { size: 16_384, threads: 4 }, [runs(2, 8192), slices(2, 8192)]),
    (Job { size: 5_000_000, threads: 4 }, [runs(4, 1_250_000), slices(4, 1_250_000)]),
    (
      Job { size: 5_000_000, threads: 8 },
      [runs(8, 625_000), slices(8, 312_500), slices(8, 312_500), slices(8, 625_000)],
    ),
    (Job { size: 100_000_000, threads: 4 }, [runs(4, 25_000_000), slices(4, 25_000_000)]),
  ]
}

// Sorts made-up splats, and returns what the sort reported.
fn Job.recorded(self) -> List<Event> {
  var rng = random.new(1), recorder = Recorder {}
  var splats = List.filled_by(@size, i => Splat.at_depth(F32(rng.float() * 1e7), u32(i)))
  with Watch = edit recorder { splatsort.sort(edit splats, @threads) }
  recorder.events
}

fn events_of(handout: Handout) -> List<Event> {
  var events: List<Event> = [:loop_begins]
  for work in handout { events.extend([:pass_begins, :does(work)]) }
  events.push(:loop_ends)
  events
}

// Returns whether the sort hands out exactly this work, and logs the first difference if not.
fn Job.hands_out(self, handouts: [Handout]) -> Bool {
  var expected = handouts.flat_map(events_of), found = @recorded()

  // A job that's too small to share may sort its one run in a loop or outside one.
  if handouts.flatten().size == 1 {
    expected.retain(event => event is :does(_))
    found.retain(event => event is :does(_))
  }

  if found == expected { return true }

  var at = 0
  while found.get(at) == expected.get(at) { at += 1 }
  Log.line("{@size} splats on {@threads} threads aren't shared as they should be, from event {at}:")
  Log.line("  expected {expected[at..].first_items(5)}")
  Log.line("  found    {found[at..].first_items(5)}")
  false
}

fn main() -> u8 {
  failures = worked_examples().count(((job, handouts)) => not job.hands_out(handouts))
  if failures == 0 { 0 } else { 1 }
}
