# Reviews

## 2027-01-07, at 43928cc
**No bug was found.**

### What was tried
The calls came from a separate program that added the package with `stet add`, on four real cores.
- **Drawing orders.** 18,000 views of 6,000 random scenes, of up to two million splats, matched a
  model that rounds each product and sum by itself. Half ran without AVX-512. They had NaNs,
  infinities, both zeros, denormals, many ties, empty and uneven tiles, up to nine sides, and picks
  that were unordered, repeated or empty. One `Frame` served each run's scenes.
- **Sorts.** 6,000 inputs of 14 shapes matched the standard stable sort, with sizes on each side of
  the limits where the method changes. Thread counts went from 1 to the largest Int, here and above.
- **The largest inputs.** Thirteen awkward shapes of 100 million keys came out right, in 1.6 s at
  worst on one thread and 0.5 s on four. The demo's peak was 1,612 MB. A pick of the last tile in a
  scene of exactly 2^32 splats gave the numbers up to 4,294,967,295, and one more splat was a panic.
- **Several callers at once,** under `cores.map` and `tasks.map`, and one in `tasks.isolated`.
- **Refusals.** A bad index in a pick of up to a million, and a frame that's one splat too small,
  were panics in both plain and development builds.
- **Existing callers.** Programs that pass or store `drawing_order` or `Frame.update` as a function
  build as they did before picks. The README's three examples print what it says, and
  slow/importer.sh passes.
- **The ticket's speed.** A million picked from 100 million, in tiles of 50,000, took 2.1 ms, and
  2.3 ms as a scene alone.

### For the owner to decide
README.md names both of these. The answers are right, and only the time suffers.
1. **Should a pick's time depend on the tiles that it leaves out?** In tiles of 100, a million picked
   from 100 million took 17 ms, which is a whole frame at 60 a second, and 2.7 ms alone. It also
   matters where the tiles are: of ten million one-splat tiles, the first 1% took 10 ms, and the last
   1% took 132 ms.
2. **Do scenes of tiny tiles have to beat the handwork?** Five million one-splat tiles took 112 ms on
   four threads, 241 ms on 64, and 105 ms by hand. Tiles of ten already win, by 40 ms to 96.

### What's called proved
The claims about the order, the picks and the depths say what README.md does. Four slips were planted
together in a copy, and every claim was still proved. The tests caught each one, and README.md now
says that these things are only tested.

| The slip | What caught it |
|-|-|
| Over a million visible splats are sorted on one thread, by calling `sort_on` directly | test/sharing.sh |
| `Frame.update` makes a new buffer on each call, without `new_scratch` | test/memory.sh |
| A pick that's longer than the scene is refused | drawing.tests |
| A scene may have only 2^30 splats | examining.tests |
