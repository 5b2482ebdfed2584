// Times the sort on real threads, for depths of several shapes, and exits with 1 if any result
// differs from a plain stable sort's.
//
//     sort SPLATS [SHAPE]

import random
import splatsort { Splat }

const thread_counts = [1, 2, 3, 4, 7, 16, 64]

type Shape =
  | scattered
  | any_key
  | few_depths
  | same_depth
  | in_order
  | reversed
  | clustered
  | objects

fn made_up(shape: Shape, size: u32) -> List<Splat> {
  var rng = random.new(1)
  List.filled_by(size, i => {
    number = u32(i)
    match shape {
      :scattered => Splat.at_depth(F32(rng.float() * 1e7), number)
      :any_key => Splat { key: u32.wrap(rng.next()), number }
      :few_depths => Splat.at_depth(F32(rng.below(16)), number)
      :same_depth => Splat.at_depth(1.0, number)
      :in_order => Splat { key: number, number }
      :reversed => Splat { key: size - number, number }

      // Nearly all of the splats are in one object, and a few are in the sky far behind it.
      :clustered => {
        depth = if rng.below(1000) == 0 { rng.float() * 1e12 } else { 1000.0 + rng.float() * 50.0 }
        Splat.at_depth(F32(depth), number)
      }

      // Each object of 5,000 splats has a width of key of its own, and starts at a power of two.
      :objects => {
        object = i / 5000
        key = (1 << (object * 7 % 31)) + rng.below(1 << (object % 32))
        Splat { key: u32(key), number }
      }
    }
  })
}

// Prints a row of times in milliseconds, and returns whether every result was the plain sort's.
fn measure(shape: Shape, size: u32) -> Bool {
  original = made_up(shape, size)
  var expected = copy original
  plain_start = Clock.monotonic()
  expected.sort_by(splat => splat.key)
  var row = shape.name.pad_end(12) + cell((Clock.monotonic() - plain_start).ms())

  var splats = copy original
  for threads in thread_counts {
    splats.copy_from(original)
    start = Clock.monotonic()
    splatsort.sort(edit splats, threads)
    row.add(cell((Clock.monotonic() - start).ms()))
    if splats != expected {
      Log.line("{shape.name} on {threads} threads differs from the plain sort")
      return false
    }
  }

  Console.print(row)
  true
}

fn cell(number: Int) -> Text { "{number}".pad_start(7) }

fn usage() -> u8 {
  Log.line("usage: sort SPLATS [SHAPE], where SHAPE is one of {Shape.all}")
  2
}

fn main() -> u8 {
  args = Env.args()
  if not 1 <= args.size <= 2 { return usage() }
  size = u32.of(args[0].to_int() else return usage()) else return usage()
  var shapes = Shape.all.list()
  if args.size == 2 { shapes = [Shape.from_name(args[1]) else return usage()] }

  Console.print("ms, threads:  plain{thread_counts.map(threads => cell(threads)).join("")}")
  if shapes.all(shape => measure(shape, size)) { 0 } else { 1 }
}
