// Times frames of scenes that have very many tiles. It exits with 1 if an answer is wrong.
//
//     tiles FRAMES

import splatsort { Frame, Tile }
import ../../test_support/sample_scenes { Outline, outline_of, plain_view, repeating_scene }
import ../measuring { median_ms, timed_update }

const thread_counts = [1, 4, 64]

data Bench { frames: Size, frame: Frame, failures: Int = 0 }

// Prints the median time on each number of threads.
fn Bench.measure(edit self, name: Str, scene: [Tile], expected: Outline, pick: [Int]? = none) {
  // If the compiler saw that the scene stays the same, it would check it once, outside the time.
  scenes = List.filled(@frames, scene)
  var line = name.pad_end(28)
  for threads in thread_counts {
    times = scenes.map(tiles => timed_update(edit @frame, tiles, plain_view(), threads, pick))
    line.add(median_ms(times).pad_start(8))
    found = outline_of(@frame.drawing_order())
    if found != expected {
      Log.line("{name}, on {threads} threads: expected {expected}, and found {found}")
      @failures += 1
    }
  }

  Console.print(line)
}

// These pick 10,000 of a million tiles.
fn Bench.measure_picks(edit self) {
  scene = repeating_scene(List.filled(1_000_000, 100))
  first = Outline { size: 500_000, ends: [100, 300, 500, 999_601, 999_801] }
  @measure("the first tiles alone", scene[..10_000], first)
  @measure("a pick of the first", scene, first, List.filled_by(10_000, k => Int(k)))

  ends: List<u32> = [99_000_100, 99_000_300, 99_000_500, 99_999_601, 99_999_801]
  last = Outline { size: 500_000, ends }
  @measure("a pick of the last", scene, last, List.filled_by(10_000, k => 990_000 + k))

  scattered = Outline { size: 990_000, ends: [99, 10_099, 20_099, 99_980_001, 99_990_001] }
  @measure("a pick of every hundredth", scene, scattered, List.filled_by(10_000, k => 100 * k))
}

// These all have the same five million splats.
fn Bench.measure_tilings(edit self) {
  expected = Outline { size: 2_500_000, ends: [100, 300, 500, 4_999_601, 4_999_801] }
  @measure("100 tiles", repeating_scene(List.filled(100, 50_000)), expected)

  sizes = List.filled_by(100 * 10_001, t => if t % 10_001 == 0 { 50_000 } else { 0 })
  @measure("those and a million empty", repeating_scene(sizes), expected)
  @measure("tiles of one splat", repeating_scene(List.filled(5_000_000, 1)), expected)
}

fn main() -> u8 {
  [some(frames)] = Env.args().map(arg => u32.of(try arg.to_int())) else return usage()
  if frames == 0 { return usage() }

  headings = thread_counts.map(threads => "{threads}".pad_start(8))
  Console.print("{"Milliseconds, by threads".pad_end(28)}{headings.join("")}")
  var bench = Bench { frames, frame: Frame(100_000_000) }
  bench.measure_picks()
  bench.measure_tilings()
  if bench.failures == 0 { 0 } else { 1 }
}

fn usage() -> u8 {
  Log.line("usage: tiles FRAMES, with FRAMES over 0")
  2
}
