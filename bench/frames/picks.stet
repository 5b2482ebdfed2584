// Times a pick beside a new scene of just the picked tiles, whose splats are numbered back by hand.

part of main

// Scatters the pick over the scene, out of order, and names every other tile a second time.
fn made_up_pick(scene: [Tile], tiles: Size) -> List<Int> {
  var rng = random.new(2), pick = List.filled_by(scene.size, t => Int(t))
  rng.shuffle(edit pick)
  pick.truncate(tiles)
  pick + pick.chunks(2).map(pair => pair[0])
}

// Returns a scene of the picked tiles, and the number that each of its splats had before.
fn picked_alone(scene: [Tile], pick: [Int]) -> (List<Tile>, List<u32>) {
  picked = Set.of(pick)
  var alone = List<Tile>(), numbers = List<u32>(), first = 0
  for t, tile in scene {
    if picked.has(t) {
      alone.push(tile)
      for i in 0..tile.splats.size { numbers.push(u32(first + i)) }
    }

    first += tile.splats.size
  }

  (alone, numbers)
}

// Prints the median times, and returns whether the two always gave the same order.
fn measure_pick(size: Size, tile_size: Size, frames: Size, picked_tiles: Size) -> Bool {
  scene = made_up(size, tile_size)
  pick = made_up_pick(scene, picked_tiles)
  (alone, numbers) = picked_alone(scene, pick)
  Console.print("{numbers.size.with_commas()} of {size.with_commas()} splats are picked")

  var frame = Frame(size), alone_frame = Frame(numbers.size)
  for threads in thread_counts {
    var times = List<Duration>(), alone_times = List<Duration>()
    for step in 0..frames {
      view = view_at(step)
      alone_times.push(timed_update(edit alone_frame, alone, view, threads))
      times.push(timed_update(edit frame, scene, view, threads, pick))
      expected = alone_frame.drawing_order().map(number => numbers[number])
      if frame.drawing_order() != expected { return false }

      // allow(slow-guard): the checks only go through the tiles and the pick.
      if splatsort.drawing_order(scene, view, threads, pick) != expected { return false }
    }

    label = threads.with_noun("thread", "threads")
    Console.print("{label}: {median_ms(times)} ms, and {median_ms(alone_times)} ms alone")
  }

  true
}
