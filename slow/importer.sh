#!/bin/sh
# A program that relies on the package's claims has to prove them again, without proofs/found/, so
# this releases one. It takes two minutes. Run it from the project's top after changing a proof.
set -e
package=$PWD
folder=$(mktemp -d)
trap 'rm -rf "$folder"' EXIT
cd "$folder"
stet new renderer tool empty >/dev/null
cd renderer
stet add "$package" render/splatsort

cat >src/main.stet <<'END'
import render/splatsort { Frame, Position, SceneSplat, Splat, Tile, Vector, View }

fn back_to_front(depths: [F32]) -> List<Splat> {
  claim result.is_sorted_by(splat => splat.key)

  var splats = List.filled_by(depths.size, i => Splat.at_depth(depths[i], u32(i)))
  splatsort.sort(edit splats, threads: 4)
  splats
}

// The rest repeat what the package claims of each of its functions' results and endings.
pub fn sort(edit splats: [Splat], threads: Int) {
  require threads >= 1

  claim splats == (old splats).sorted_by(splat => splat.key)
  claim never panics except ["deep recursion"]
  claim terminates

  splatsort.sort(edit splats, threads)
}

pub fn sort_with_scratch(edit splats: [Splat], edit scratch: [Splat], threads: Int) {
  require threads >= 1, scratch.size >= splats.size

  claim splats == (old splats).sorted_by(splat => splat.key)
  claim scratch[splats.size..] == (old scratch)[splats.size..]
  claim never panics except ["deep recursion"]
  claim terminates

  splatsort.sort_with_scratch(edit splats, edit scratch, threads)
}

pub fn new_scratch(size: Size) -> List<Splat> {
  claim result.size == size

  splatsort.new_scratch(size)
}

pub proof fn farther_is_first(far: F32, near: F32, number: u32) {
  require far > near

  claim Splat.at_depth(far, number).key < Splat.at_depth(near, number).key
  claim Splat.at_depth(far, number).number == number
}

pub fn drawing_order(scene: [Tile], view: View, threads: Int) -> List<u32> {
  require threads >= 1, scene.sum(tile => tile.splats.size) <= 1 << 32

  claim every number in result { number < scene.sum(tile => tile.splats.size) }
  claim every i in 0..result.size, j in i + 1..result.size { result[i] != result[j] }
  claim never panics except ["deep recursion"]
  claim terminates

  splatsort.drawing_order(scene, view, threads)
}

pub fn update(edit frame: Frame, scene: [Tile], view: View, threads: Int) {
  require threads >= 1, scene.sum(tile => tile.splats.size) <= frame.capacity() <= 1 << 32

  claim every number in frame.drawing_order() { number < scene.sum(tile => tile.splats.size) }
  claim frame.capacity() == (old frame).capacity()
  claim never panics except ["deep recursion"]
  claim terminates

  frame.update(scene, view, threads)
}

pub fn first_tile_alone(edit frame: Frame, scene: [Tile], view: View) -> List<u32> {
  require scene.size >= 1, scene.sum(tile => tile.splats.size) <= frame.capacity() <= 1 << 32

  claim every number in result { number < scene[0].splats.size }
  claim every number in frame.drawing_order() { number < scene[0].splats.size }
  claim never panics except ["deep recursion"]
  claim terminates

  frame.update(scene, view, threads: 4, pick: [0])
  splatsort.drawing_order(scene, view, threads: 4, pick: [0])
}

fn print_a_frame() {
  depths: List<F32> = [5.0, -3.0, 9.0]
  eye = Position { x: 0.0, y: 0.0, z: 0.0 }
  splats = depths.map(z => SceneSplat { center: Vector { x: 0.0, y: 0.0, z }, radius: 0.0 })
  forward = Vector { x: 0.0, y: 0.0, z: 1.0 }
  view = View { eye, forward, near: 1.0, far: 100.0, sides: [], order: :by_depth }
  scene = [Tile { origin: eye, splats }]
  var frame = Frame(3)
  update(edit frame, scene, view, threads: 4)
  Console.print("{frame.drawing_order()} {drawing_order(scene, view, threads: 4)}")

  var larger = Frame(6)
  Console.print("{first_tile_alone(edit larger, scene[..] + scene, view)} {larger.drawing_order()}")
}

fn main() {
  Console.print("{back_to_front([2.5, 90.0, 2.5, 0.1]).map(splat => splat.number)}")
  print_a_frame()
}
END

stet release
test "$(out/main)" = "[1, 0, 2, 3]
[2, 0] [2, 0]
[2, 0] [2, 0]"
