# Reviews

## 2027-01-07, at 43928cc
**No bug was found.**

### What was tried
The calls came from a separate program that added the package with `stet add`, on four real cores.
- **Drawing orders.** 18,000 views of 6,000 random scenes, of up to two million splats, matched a
  model that rounds each product and sum by itself. Half ran without AVX-512. They had NaNs,
  infinities, both zeros, denormals, many ties, empty and uneven tiles, up to nine sides, and picks
  that were unordered, repeated or empty. One `Frame` served each run's scenes.
- **Sorts.** 6,000 inputs of 14 shapes matched the standard stable sort, with sizes on each side of
  the limits where the method changes. Thread counts went from 1 to the largest Int, here and above.
- **The largest inputs.** Thirteen awkward shapes of 100 million keys came out right, in 1.6 s at
  worst on one thread and 0.5 s on four. The demo's peak was 1,612 MB. A pick of the last tile in a
  scene of exactly 2^32 splats gave the numbers up to 4,294,967,295, and one more splat was a panic.
- **Several callers at once,** under `cores.map` and `tasks.map`, and one in `tasks.isolated`.
- **Refusals.** A bad index in a pick of up to a million, and a frame that's one splat too small,
  were panics in both plain and development builds.
- **Existing callers.** Programs that pass or store `drawing_order` or `Frame.update` as a function
  build as they did before picks. The README's three examples print what it says, and
  slow/importer.sh passes.
- **The ticket's speed.** A million picked from 100 million, in tiles of 50,000, took 2.1 ms, and
  2.3 ms as a scene alone.

### For the owner to decide
README.md names both of these. The answers are right, and only the time suffers.
1. **Should a pick's time depend on the tiles that it leaves out?** In tiles of 100, a million picked
   from 100 million took 17 ms, which is a whole frame at 60 a second, and 2.7 ms alone. It also
   matters where the tiles are: of ten million one-splat tiles, the first 1% took 10 ms, and the last
   1% took 132 ms.
2. **Do scenes of tiny tiles have to beat the handwork?** Five million one-splat tiles took 112 ms on
   four threads, 241 ms on 64, and 105 ms by hand. Tiles of ten already win, by 40 ms to 96.

### What's called proved
The claims about the order, the picks and the depths say what README.md does. Four slips were planted
together in a copy, and every claim was still proved. The tests caught each one, and README.md now
says that these things are only tested.

| The slip | What caught it |
|-|-|
| Over a million visible splats are sorted on one thread, by calling `sort_on` directly | test/sharing.sh |
| `Frame.update` makes a new buffer on each call, without `new_scratch` | test/memory.sh |
| A pick that's longer than the scene is refused | drawing.tests |
| A scene may have only 2^30 splats | examining.tests |

## 2027-01-07, a second review, at a7d5288
**No bug was found.** It looked where the first one didn't, and left "What's proved" as it was.

### What was tried
- **A host in C,** through a small wrapper. 6,500 sorts and 6,500 views matched a model in C.
  - Many splats were exactly on a side's edge, or one float to either side, and some were exactly at
    `near` or `far`. Scenes had scales from 1e-43 to 1e38.
  - Buffers lay against unreadable pages, the scene was read-only, and the splats of unpicked tiles
    were unreadable. Nothing touched them, and valgrind found nothing in a shorter run.
  - The host flushed denormals, rounded in other directions, trapped on float exceptions, called
    from eight threads at once with 256 KB stacks, and forked. No answer changed.
- **Every F32 depth** gets a key in the right order, and every NaN gets the first one.
- **Other targets.** All 90 tests pass as Wasm and as JavaScript. The wrapper builds for arm64 Linux,
  macOS and Windows, but none of those was run. Neither the x86-64 nor the arm64 Linux code fuses a
  product with a sum.
- **Real memory.** A sort of 100 million splats needed at most 8 MB besides its two buffers, and a
  frame of that size 12 MB besides its 20 bytes a splat. Over 40,000 frames with changing picks, the
  process grew by 1 MB after the first 5,000.
- **Real cores.** In a profile of 100 million splats on 2, 3 and 4 threads, every thread worked
  through the last merge, and they finished within 10 ms of each other.
- **Inputs against the sample.** Grids, voxels, a period equal to the sample's stride and six other
  shapes of 100 million keys took at most 0.7 s on four threads. Keys that were built to hide from
  the sample at every level took 1.3 s, and 4 s on one thread. All came out right.
- **Interruptions.** After a call was stopped midway by a limit on CPU time, the next one was right.
  A call in a task that's past its deadline gives the whole answer.
- **Callers with no pick keep their speed.** README.md's time for one-splat tiles went from 56 to
  134 ms when picks came, but that's from a change in the benchmark. One caller took about 143 ms
  both before and after, and larger tiles agreed within a tenth.
- **Strict callers.** A program under `must only panic explicitly` can be released. One under
  `must not panic` is refused, as README.md says.

### For the owner to decide
The answers are right, and only the time suffers.
1. **Should a sort in the background get its threads?** A renderer may well sort in `cores.compute`,
   so that it can go on drawing. There, and in `tasks.isolated`, Stet runs it on one core, whatever
   `threads` says. Copying and sorting five million splats took 52 ms, against 26 in `main`.
   NOTES.md allows this, but it and README.md name only a server's request as such a place.
2. **Should empty tiles cost time?** This is the first review's second question, for a scene that
   keeps an empty tile for each one that isn't loaded. Five million splats in 100 tiles took 12 ms,
   and 36 ms when those were among a million empty ones.
