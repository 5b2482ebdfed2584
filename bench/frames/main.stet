// Times whole frames of a moving camera, beside a renderer that does the work around the sort by
// hand. It exits with 1 if their drawing orders differ on any number of threads.
//
//     frames SPLATS TILE_SIZE FRAMES [PICKED_TILES]

part picks

import cores
import random
import splatsort { Frame, Order, Position, SceneSplat, Splat, Tile, Vector, View }
import ../measuring { median_ms, timed_update }

const thread_counts = [1, 2, 3, 4, 7, 64]
const earth_radius = 6_378_137.0

fn vector(x: F64, y: F64, z: F64) -> Vector { Vector { x: F32(x), y: F32(y), z: F32(z) } }

fn dot(a: Vector, b: Vector) -> F32 { a.x * b.x + a.y * b.y + a.z * b.z }

fn up_to(reach: F64, edit rng: random.Rng) -> F64 { reach * (2.0 * rng.float() - 1.0) }

// Plain tests run vector code a lane at a time, so this is where odd floats meet the real thing.
fn spoiled(take splat: SceneSplat, edit rng: random.Rng) -> SceneSplat {
  odd = [F32.nan(), F32.infinity(), -F32.infinity(), F32.max_value()][rng.below(4)]
  match rng.below(3) {
    0 => splat.center.z = odd
    1 => splat.radius = odd
    else => (splat.center.y, splat.radius) = (odd, odd)
  }

  splat
}

// Scatters each tile's splats all around a spot on the Earth's surface.
fn made_up(size: Size, tile_size: Size) -> List<Tile> {
  var rng = random.new(1)
  List.filled_by(size.ceil_div(tile_size), k => {
    origin = Position { x: up_to(50.0, edit rng), y: earth_radius, z: up_to(50.0, edit rng) }
    splats = List.filled_by(min(tile_size, size - k * tile_size), _ => {
      center = vector(up_to(1000.0, edit rng), up_to(20.0, edit rng), up_to(1000.0, edit rng))
      splat = SceneSplat { center, radius: F32(rng.float()) }
      if rng.below(10_000) == 0 { spoiled(splat, edit rng) } else { splat }
    })

    Tile { origin, splats }
  })
}

// The camera walks and turns near that spot, and sees about a quarter of the splats.
fn view_at(step: Int) -> View {
  angle = 0.1 * F64(step + 1)
  (x, z) = (angle.sin(), angle.cos())
  s = (0.5).sqrt()
  View {
    eye: Position { x: 0.3 * F64(step), y: earth_radius + 1.7, z: 0.0 },
    forward: vector(x, 0.0, z),
    near: 0.1,
    far: 1200.0,
    sides: [
      vector(s * (x + z), 0.0, s * (z - x)),
      vector(s * (x - z), 0.0, s * (z + x)),
      vector(s * x, s, s * z),
      vector(s * x, -s, s * z),
    ],
    order: Order.all[step % 2],
  }
}

// What a renderer keeps between frames when it only has the sort.
data ByHand { splats: List<Splat> = [], scratch: List<Splat>, numbers: List<u32> = [] }

fn ByHand.update(edit self, scene: [Tile], view: View) {
  @splats.clear()
  var number = 0
  for tile in scene {
    (origin, eye) = (tile.origin, view.eye)
    offset = vector(origin.x - eye.x, origin.y - eye.y, origin.z - eye.z)
    for splat in tile.splats {
      center = splat.center
      place = Vector { x: center.x + offset.x, y: center.y + offset.y, z: center.z + offset.z }
      depth = dot(place, view.forward)
      is_in_range = view.near <= depth <= view.far
      if is_in_range and view.sides.all(side => dot(place, side) >= -splat.radius) {
        farness = if view.order is :by_depth { depth } else { dot(place, place) }
        @splats.push(Splat.at_depth(farness, u32(number)))
      }

      number += 1
    }
  }

  splatsort.sort_with_scratch(edit @splats, edit @scratch, cores.count())
  @numbers.clear()
  for splat in @splats { @numbers.push(splat.number) }
}

// Prints the median times, and returns whether every order was the one that's made by hand.
fn measure(size: Size, tile_size: Size, frames: Size) -> Bool {
  scene = made_up(size, tile_size)
  var by_hand = ByHand { scratch: splatsort.new_scratch(size) }, frame = Frame(size)
  var hand_times = List<Duration>(), times = thread_counts.map(_ => List<Duration>())
  for step in 0..frames {
    view = view_at(step)
    hand_start = Clock.monotonic()
    by_hand.update(scene, view)
    hand_times.push(Clock.monotonic() - hand_start)

    for k, threads in thread_counts {
      times[k].push(timed_update(edit frame, scene, view, threads))
      if frame.drawing_order() != by_hand.numbers { return false }
    }

    if splatsort.drawing_order(scene, view, cores.count()) != by_hand.numbers { return false }
  }

  Console.print("{by_hand.numbers.size.with_commas()} of {size.with_commas()} splats are in view")
  Console.print("by hand: {median_ms(hand_times)} ms")
  for k, threads in thread_counts {
    Console.print("{threads.with_noun("thread", "threads")}: {median_ms(times[k])} ms")
  }

  true
}

fn main() -> u8 {
  numbers = Env.args().map(arg => u32.of(try arg.to_int()))
  [some(size), some(tile_size), some(frames), ..] = numbers else return usage()
  if tile_size == 0 or frames == 0 { return usage() }
  is_same = match numbers[3..] {
    [] => measure(size, tile_size, frames)
    [some(picked_tiles)] => measure_pick(size, tile_size, frames, picked_tiles)
    else => return usage()
  }

  if is_same { return 0 }

  Log.line("a drawing order differs from the one that's made by hand")
  1
}

fn usage() -> u8 {
  Log.line("usage: frames SPLATS TILE_SIZE FRAMES [PICKED_TILES], with TILE_SIZE and FRAMES over 0")
  2
}
