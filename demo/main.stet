// Scatters made-up splats over a planet, and sorts them as seen from low orbit.
//
//     demo [SPLATS [THREADS]]

import cores
import random
import splatsort { Splat }
import ../bench/measuring { fingerprint }

const planet_radius = 6_371_000.0
const camera_height = 400_000.0

// Makes splats at random places on the planet's surface, numbered in order.
fn planet(size: u32) -> List<Splat> {
  var rng = random.new(1)
  orbit = planet_radius + camera_height
  List.filled_by(size, number => {
    // The cosine of the angle from the point below the camera is spread evenly over a sphere.
    cosine = 2.0 * rng.float() - 1.0
    squared = orbit * orbit + planet_radius * planet_radius - 2.0 * orbit * planet_radius * cosine
    Splat.at_depth(F32(squared.sqrt()), u32(number))
  })
}

fn usage() -> u8 {
  Log.line("usage: demo [SPLATS [THREADS]], with 0 to 4294967295 splats and at least 1 thread")
  2
}

fn main() -> u8 {
  args = Env.args()
  if args.size > 2 { return usage() }
  count = (if args.size > 0 { args[0].to_int() } else { 10_000_000 }) else return usage()
  threads = (if args.size > 1 { args[1].to_int() } else { cores.count() }) else return usage()
  size = u32.of(count) else return usage()
  if threads < 1 { return usage() }

  var splats = planet(size)
  start = Clock.monotonic()
  splatsort.sort(edit splats, threads)
  elapsed = Clock.monotonic() - start

  Console.print(
    "Sorted {count.with_commas()} splats on up to {threads.with_noun("thread", "threads")} in {elapsed.ms()} ms"
  )
  Console.print("Drawn first: {splats.first_items(3).map(splat => splat.number)}")
  Console.print("Fingerprint of the order: {fingerprint(splats).hex(16)}")
  0
}
