// Frames whose answers and shares were worked out by hand. The answers are checked here too, since
// the scenes are too large for a plain test.

part of main

// Each is a repeating scene, in the plain view.
data WorkedFrame {
  name: Text,
  tile_sizes: List<Int>,
  pick: List<Int>? = none,
  outline: Outline,
  number_at_250: u32,
  handouts_by_threads: Map<Int, List<Handout>>,
}

// One large tile is followed by a thousand small ones.
fn worked_frame() -> WorkedFrame {
  handouts = frame_handouts(sections: [1001], picked: [1_250_000; 4], visible: [625_000; 4])
  WorkedFrame {
    name: "the worked frame",
    tile_sizes: [4_900_000] + List.filled(1000, 100),
    outline: Outline { size: 2_500_000, ends: [100, 300, 500, 4_999_601, 4_999_801] },
    number_at_250: 50_100,
    handouts_by_threads: Map.of_pairs([(4, handouts)]),
  }
}

// A fifth of the tiles are picked, so a share of the whole scene would hold nearly all of them.
fn worked_pick() -> WorkedFrame {
  handouts = frame_handouts(sections: [2000], picked: [250_000; 4], visible: [125_000; 4])
  WorkedFrame {
    name: "the worked pick",
    tile_sizes: List.filled(2000, 2500),
    pick: List.filled_by(400, k => 100 + k),
    outline: Outline { size: 500_000, ends: [250_100, 250_300, 250_500, 1_249_601, 1_249_801] },
    number_at_250: 300_100,
    handouts_by_threads: Map.of_pairs([(4, handouts)]),
  }
}

// Nearly all of the tiles are empty, and one that isn't lies unpicked between the two picked ones.
fn sparse_pick() -> WorkedFrame {
  var tile_sizes = List.filled(300_003, 0)
  (tile_sizes[100_000], tile_sizes[200_001], tile_sizes[300_002]) = (50_000, 30_000, 50_000)
  on_one = frame_handouts([4096], [100_000], [50_000])
  on_four = frame_handouts([1024; 4], [25_000; 4], [16_667, 16_667, 16_666])
  WorkedFrame {
    name: "the sparse pick",
    tile_sizes,
    pick: [300_002, 5, 100_000, 300_002],
    outline: Outline { size: 50_000, ends: [100, 300, 500, 129_601, 129_801] },
    number_at_250: 80_100,
    handouts_by_threads: Map.of_pairs([(1, on_one), (4, on_four)]),
  }
}

// Takes each thread's share of the sections, of the picked splats and of the visible ones. Up to
// four runs need just one merge, and a lone run needs none.
fn frame_handouts(sections: [Int], picked: [Int], visible: [Int]) -> List<Handout> {
  var handouts: List<Handout> = [
    sections.map(size => Work.tallying(size)),
    picked.map(size => Work.examining(size)),
    visible.map(size => Work.joining(size)),
    visible.map(size => Work.run(size)),
  ]
  if visible.size > 1 { handouts.push(visible.map(size => Work.slice(size))) }
  handouts.push(visible.map(size => Work.writing(size)))
  handouts
}

fn WorkedFrame.passes(self) -> Bool {
  scene = repeating_scene(@tile_sizes)
  var frame = Frame(@tile_sizes.sum())
  for threads in [1, 4, 8] {
    events = recorded_update(edit frame, scene, plain_view(), threads, @pick)
    numbers = frame.drawing_order()
    if outline_of(numbers) != @outline or numbers[250] != @number_at_250 {
      found = (outline_of(numbers), numbers.get(250))
      Log.line("on {threads} threads, {@name}'s outline and number at 250 are {found}")
      return false
    }

    handouts = @handouts_by_threads.get(threads) else continue
    if not are_same_events(@name, events, handouts.flat_map(events_of)) { return false }
  }

  _ = recorded_update(edit frame, eight_splats(), plain_view(), threads: 4)
  if frame.drawing_order() == [2, 0, 3, 5] { return true }

  Log.line("after {@name}, a small frame begins {frame.drawing_order().first_items(9)}")
  false
}
