// A camera's drawing order, straight from the scene.

part of splatsort

// A scene is a list of tiles. Its splats are numbered from 0, straight through the tiles in order.
pub type Tile = scenes.Tile
pub type SceneSplat = scenes.SceneSplat
pub type Position = scenes.Position
pub type Vector = scenes.Vector

// What a camera sees, and whether it's ordered `:by_depth` or `:by_distance`.
pub type View = scenes.View
pub type Order = scenes.Order

// Returns the numbers of the splats that are in view, back to front, with ties in order of number.
// It uses up to `threads` threads, and gives the same result for any number of them.
pub fn drawing_order(scene: [Tile], view: View, threads: Int) -> List<u32> {
  require threads >= 1, splat_count(scene) <= max_splats

  size = splat_count(scene)
  var splats = new_scratch(size), scratch = new_scratch(size)
  count = sort_visible(scene, view, edit splats, edit scratch, threads)
  var numbers = List.filled(count, u32(0))
  write_numbers(splats[..count], edit numbers, useful_threads(count, threads))
  numbers
}

// A drawing order and the memory for working it out, to keep from one frame to the next.
pub type Frame { splats: List<Splat>, scratch: List<Splat>, numbers: List<u32>, count: Size }
  where splats.size == numbers.size and scratch.size == numbers.size and count <= numbers.size

// Makes the memory for any scene of up to `capacity` splats, visible or not.
pub fn Frame.new(capacity: Size) -> Frame {
  claim result.capacity() == capacity and result.drawing_order().is_empty()

  numbers = List.filled(capacity, u32(0))
  Frame { splats: new_scratch(capacity), scratch: new_scratch(capacity), numbers, count: 0 }
}

pub fn Frame.capacity(self) -> Size { @numbers.size }

// Returns the numbers that the last `update` gave.
pub fn Frame.drawing_order(self) -> [u32] { @numbers[..@count] }

// Works out what `drawing_order` would give, in the frame's own memory.
pub fn Frame.update(edit self, scene: [Tile], view: View, threads: Int) {
  require threads >= 1, splat_count(scene) <= min(@capacity(), max_splats)

  size = splat_count(scene)
  @count = sort_visible(scene, view, edit @splats[..size], edit @scratch[..size], threads)
  write_numbers(@splats[..@count], edit @numbers[..@count], useful_threads(@count, threads))
}

// Leaves the visible splats at the front of `splats` in drawing order, and returns how many there
// are. Each buffer is the size of the scene.
fn sort_visible(
  scene: [Tile],
  view: View,
  edit splats: [Splat],
  edit scratch: [Splat],
  threads: Int,
) -> Size {
  require threads >= 1, scratch.size == splats.size
  proved require splats.size == scene.sum(tile => tile.splats.size), splats.size <= max_splats

  spec placed = placed_scene(scene, view.eye)
  claim result <= splats.size
  claim is_stable_sort(splats[..result], keyed(placed, view, 0))
  claim never panics except ["deep recursion"]
  claim terminates

  proof scene_has_its_splats(scene, view.eye)
  shares = bounds(scratch.size, useful_threads(scratch.size, threads))
  counts = examine_shares(scene, view, shares, edit scratch)
  proof joined_is_keyed(scratch, shares, counts, placed, view, counts.size)
  count = counts.sum()
  join_shares(scratch, shares, counts, edit splats[..count], useful_threads(count, threads))
  sort_with_scratch(edit splats[..count], edit scratch, threads)
  count
}

fn write_numbers(splats: [Splat], edit numbers: [u32], threads: Size) {
  require numbers.size == splats.size, threads >= 1

  starts = bounds(numbers.size, threads)
  parallel.parts(edit numbers, starts, (k, edit slice) => {
    write_slice(splats[starts[k]..starts[k + 1]], edit slice)
  })
}

simd fn write_slice(splats: [Splat], edit slice: [u32]) {
  require slice.size == splats.size

  claim never allocates

  for i in 0..slice.size { slice[i] = splats[i].number }
}
