// A camera's drawing order, straight from the scene. The threads share each of its steps equally.
// 1. The tiles are cut into sections, whose splats and picked splats are counted (sections.stet).
// 2. Each thread examines a range of the picked splats, and keeps the visible ones with their keys
//    (examining.stet).
// 3. What the threads found is joined in the other buffer (joining.stet), and sorted.
// 4. The numbers are copied out.

part of splatsort

// A scene is a list of tiles. Its splats are numbered from 0, straight through the tiles in order.
pub type Tile = scenes.Tile
pub type SceneSplat = scenes.SceneSplat
pub type Position = scenes.Position
pub type Vector = scenes.Vector

// What a camera sees, and whether it's ordered `:by_depth` or `:by_distance`.
pub type View = scenes.View
pub type Order = scenes.Order

// Returns the numbers of the splats that are in view, back to front, with ties in order of number.
// It uses up to `threads` threads, and gives the same result for any number of them.
//
// A pick lists the indexes of the tiles to draw, in any order, and one that's repeated counts once.
// The other tiles count as out of view, and every splat keeps its number in the whole scene.
pub fn drawing_order(scene: [Tile], view: View, threads: Int, pick: [Int]? = none) -> List<u32> {
  require threads >= 1, splat_count(scene) <= max_splats, is_pick_of(pick, scene)

  claim is_drawing_order(result, placed_scene(scene, view.eye, pick), view)
  claim if pick is some(tiles) {
    every number in result { is_in_tiles(number, scene, tiles) }
  }

  claim never panics except ["deep recursion"]
  claim terminates

  // Every step has all the threads that its size allows.
  claim before Sections.new(threads: sharing) { is_fair_use(sharing, scene.size, threads) }
  claim before sort_visible(threads: passed) { passed == threads }
  claim before write_numbers(sorted, _, sharing) { is_fair_use(sharing, sorted.size, threads) }

  var splats = List<Splat>(), scratch = List<Splat>(), numbers = List<u32>()
  _ = work_out(scene, view, threads, pick, edit splats, edit scratch, edit numbers)
  numbers
}

// A drawing order and the memory for working it out, to keep from one frame to the next.
pub type Frame { splats: List<Splat>, scratch: List<Splat>, numbers: List<u32>, count: Size }
  where splats.size == numbers.size and scratch.size == numbers.size and count <= numbers.size

// Makes the memory for any scene of up to `capacity` splats, visible or not.
pub fn Frame.new(capacity: Size) -> Frame {
  claim result.capacity() == capacity and result.drawing_order().is_empty()

  numbers = List.filled(capacity, u32(0))
  Frame { splats: new_scratch(capacity), scratch: new_scratch(capacity), numbers, count: 0 }
}

pub fn Frame.capacity(self) -> Size { @numbers.size }

// Returns the numbers that the last `update` gave.
pub fn Frame.drawing_order(self) -> [u32] { @numbers[..@count] }

// Works out what `drawing_order` would give, in the frame's own memory.
pub fn Frame.update(edit self, scene: [Tile], view: View, threads: Int, pick: [Int]? = none) {
  require threads >= 1, splat_count(scene) <= min(@capacity(), max_splats), is_pick_of(pick, scene)

  claim is_drawing_order(@drawing_order(), placed_scene(scene, view.eye, pick), view)
  claim if pick is some(tiles) {
    every number in @drawing_order() { is_in_tiles(number, scene, tiles) }
  }

  claim @capacity() == (old self).capacity()
  claim never panics except ["deep recursion"]
  claim terminates
  claim new_scratch never called

  // Every step has all the threads that its size allows.
  claim before Sections.new(threads: sharing) { is_fair_use(sharing, scene.size, threads) }
  claim before sort_visible(threads: passed) { passed == threads }
  claim before write_numbers(sorted, _, sharing) { is_fair_use(sharing, sorted.size, threads) }

  @count = work_out(scene, view, threads, pick, edit @splats, edit @scratch, edit @numbers)
}

// Puts the drawing order at the front of `numbers`, and returns its size. A list that's too short
// is replaced by one of just the size that's needed, which never happens to a frame's.
fn work_out(
  scene: [Tile],
  view: View,
  threads: Int,
  pick: [Int]?,
  edit splats: List<Splat>,
  edit scratch: List<Splat>,
  edit numbers: List<u32>,
) -> Size {
  require threads >= 1, scratch.size == splats.size
  proved require scene_size(scene) <= max_splats, is_pick_of(pick, scene)

  spec placed = placed_scene(scene, view.eye, pick)
  claim numbers.size == max((old numbers).size, result)
  claim is_drawing_order(numbers[..result], placed, view)
  claim if pick is some(tiles) {
    every number in numbers[..result] { is_in_tiles(number, scene, tiles) }
  }

  claim never panics except ["deep recursion"]
  claim terminates

  spec has_room = min((old splats).size, (old numbers).size) >= picked_size(scene, pick)
  claim if has_room { new_scratch never called }
  claim if has_room {
    splats.size == (old splats).size
      and scratch.size == (old scratch).size
      and numbers.size == (old numbers).size
  }

  sections = Sections(scene, pick, useful_threads(scene.size, threads))
  size = sections.picked_size()
  if splats.size < size { (splats, scratch) = (new_scratch(size), new_scratch(size)) }
  count = sort_visible(scene, sections, view, edit splats[..size], edit scratch[..size], threads)
  if numbers.size < count {
    scratch = []  // Freeing this first keeps the answer from adding to the peak.
    numbers = List.filled(count, u32(0))
  }

  write_numbers(splats[..count], edit numbers[..count], useful_threads(count, threads))
  proof sorting_gives_drawing_order(numbers[..count], splats[..count], placed, view)
  proof only_picked_are_drawn(numbers[..count], scene, pick, view)
  count
}

// Leaves the visible splats at the front of `splats` in drawing order, and returns how many there
// are. Each buffer has room for just the picked splats.
fn sort_visible(
  scene: [Tile],
  sections: Sections,
  view: View,
  edit splats: [Splat],
  edit scratch: [Splat],
  threads: Int,
) -> Size {
  require threads >= 1, scratch.size == splats.size
  spec size = picked_size(scene, sections.pick())
  proved require sections.are_of(scene)
  proved require splats.size == size, scene_size(scene) <= max_splats

  spec placed = placed_scene(scene, view.eye, sections.pick())
  claim result <= splats.size and size == splats.size
  claim is_stable_sort(splats[..result], keyed(placed, view, 0))
  claim never panics except ["deep recursion"]
  claim terminates

  // Every step has all the threads that its size allows, and only visible splats are sorted.
  spec visible = keyed(placed, view, 0).size
  claim before examine_shares(shares: cuts) { is_fair_use(cuts.size - 1, size, threads) }
  claim before join_shares(threads: sharing) { is_fair_use(sharing, visible, threads) }
  claim before sort_with_scratch(given, _, passed) { given.size == visible and passed == threads }

  shares = bounds(scratch.size, useful_threads(scratch.size, threads))
  counts = examine_shares(scene, sections, view, shares, edit scratch)
  proof joined_is_keyed(scratch, shares, counts, scene, sections.pick(), view, counts.size)
  proof all_ranks_are_keyed(scene, sections.pick(), view, size)
  count = counts.sum()
  join_shares(scratch, shares, counts, edit splats[..count], useful_threads(count, threads))
  sort_with_scratch(edit splats[..count], edit scratch, threads)
  count
}

fn write_numbers(splats: [Splat], edit numbers: [u32], threads: Size) {
  require numbers.size == splats.size, threads >= 1

  claim every i in 0..numbers.size { numbers[i] == splats[i].number }
  claim never panics
  claim terminates

  starts = bounds(numbers.size, threads)
  parallel.parts(edit numbers, starts, (k, edit slice) => {
    write_slice(splats, starts[k], edit slice, threads)
  })
}

// Fills one thread's slice of the answer, which begins `start` numbers into it.
simd fn write_slice(splats: [Splat], start: Size, edit slice: [u32], threads: Size) {
  require start + slice.size <= splats.size
  proved require is_equal_share(slice.size, splats.size, threads)

  claim every i in 0..slice.size { slice[i] == splats[start + i].number }
  claim never allocates

  for i in 0..slice.size { slice[i] = splats[start + i].number }
}
