// Times a renderer that sorts its splats again for every frame of a moving camera, on all cores and
// with one scratch buffer. It exits with 1 if a frame is out of order.
//
//     load [planet | street] [SPLATS FRAMES]

import cores
import math { tau }
import random
import splatsort { Splat }
import ../measuring { fingerprint }

table Scene | splats: u32 | frames: Int {
  planet    | 100_000_000 | 10
  street    | 5_000_000   | 200
}

data Point { x: F32, y: F32, z: F32 }

fn point(x: F64, y: F64, z: F64) -> Point { Point { x: F32(x), y: F32(y), z: F32(z) } }

const planet_radius = 6_371_000.0
const orbit_radius = planet_radius + 400_000.0

// Scatters points evenly over a planet's surface.
fn planet(size: u32) -> List<Point> {
  var rng = random.new(1)
  List.filled_by(size, _ => {
    height = 2.0 * rng.float() - 1.0
    ring = planet_radius * (1.0 - height * height).sqrt()
    angle = tau * rng.float()
    point(ring * angle.cos(), ring * angle.sin(), planet_radius * height)
  })
}

// Lays out a street that runs 200 m along z, one object after another. A tenth of the points are a
// wall across it, and one in a thousand is in the sky.
fn street(size: u32) -> List<Point> {
  var rng = random.new(2), points = List<Point>()
  points.reserve_exact(size)
  add_objects(edit points, size / 3, edit rng)
  for _ in 0..size / 10 {
    points.push(point(rng.float() * 30.0, rng.float() * 15.0, 150.0))
  }

  add_objects(edit points, size - size / 1000, edit rng)
  while points.size < size { points.push(point(0.0, 5000.0, 1e4 + rng.float() * 1e6)) }

  points
}

fn add_objects(edit points: List<Point>, until: Int, edit rng: random.Rng) {
  while points.size < until {
    (x, z) = (rng.float() * 30.0, rng.float() * 200.0)
    width = 0.5 + 8.0 * rng.float() * rng.float()
    for _ in 0..min(500 + rng.below(20_000), until - points.size) {
      points.push(point(x + width * rng.float(), width * rng.float(), z + width * rng.float()))
    }
  }
}

// Gives each splat its depth in this frame. In orbit that's its distance from the camera, and in
// the street it's how far ahead it is, which is negative behind the camera.
fn project(scene: Scene, frame: Int, points: [Point], edit splats: [Splat]) {
  angle = 0.001 * F64(frame)
  camera = match scene {
    :planet => point(orbit_radius * angle.cos(), orbit_radius * angle.sin(), 0.0)
    :street => point(15.0, 1.7, 30.0 + 0.1 * F64(frame))
  }

  splats.parallel_each((i, edit splat) => {
    (x, y, z) = (points[i].x - camera.x, points[i].y - camera.y, points[i].z - camera.z)
    depth = if scene is :planet { (x * x + y * y + z * z).sqrt() } else { z }
    splat = Splat.at_depth(depth, u32(i))
  })
}

// Prints the time spent in sorting, and returns whether every frame was in order.
fn render(scene: Scene, size: u32, frames: Int) -> Bool {
  points = if scene is :planet { planet(size) } else { street(size) }
  var splats = List.filled(size, Splat { key: 0, number: 0 })
  var scratch = splatsort.new_scratch(size)
  var total = 0s, best = 24h, hash: u64 = 0
  for frame in 0..frames {
    project(scene, frame, points, edit splats)
    start = Clock.monotonic()
    splatsort.sort_with_scratch(edit splats, edit scratch, cores.count())
    elapsed = Clock.monotonic() - start

    total += elapsed
    best = min(best, elapsed)
    if not splats.is_sorted_by(splat => (splat.key, splat.number)) { return false }
    hash = hash.rotate_left(1) ^ fingerprint(splats)
  }

  Console.print("{scene.name}: fingerprint {hash.hex(16)}")
  Log.line("{scene}: {total.ms()} ms in {frames} sorts, the best in {best.micros()} us")
  true
}

fn usage() -> u8 {
  Log.line("usage: load [planet | street] [SPLATS FRAMES]")
  2
}

fn main() -> u8 {
  args = Env.args()
  if args.size > 3 { return usage() }
  var scenes = Scene.all.list()
  if args.size % 2 == 1 { scenes = [Scene.from_name(args[0]) else return usage()] }

  for scene in scenes {
    var size = scene.splats, frames = scene.frames
    if args.size >= 2 {
      size = u32.of(args[args.size - 2].to_int() else return usage()) else return usage()
      frames = args[args.size - 1].to_int() else return usage()
    }

    if not render(scene, size, frames) {
      Log.line("{scene}: a frame is out of order")
      return 1
    }
  }

  0
}
