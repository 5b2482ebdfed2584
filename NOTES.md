# Notes

## Rules that must always hold
1. A sort gives what a plain stable sort does, on any number of threads. Splats come out back to
   front, those at equal depth never trade places, and none is lost, repeated or changed.
2. A merge's slices never overlap and leave no gaps, even when every depth is the same. They differ
   in size by one splat at most, in the last merge too.
3. When a job is large enough to share, it's shared evenly, and really is handed to the threads. That
   goes for a sort's first runs and every one of its merges. It also goes for examining a scene's
   splats, sorting the visible ones and writing their numbers, however uneven the tiles are.
4. A sort needs one scratch buffer the size of the input, and little else.
5. A drawing order has every visible splat exactly once, and no other. A tile that a pick leaves out
   counts as out of view, and its splats aren't read. A tile that's picked more than once counts once.
6. A drawing order is back to front with ties in order of number, whatever the number of threads, the
   order of the pick, and the frames that came before. A splat's number never depends on the pick.
7. A view's arithmetic is fixed, as README.md gives it. No product is fused with a sum, and no sum is
   reordered.
8. A drawing order neither changes nor copies the scene. Besides the scene and the answer, it needs
   at most 16 bytes for each of the scene's splats, and little else.
9. What a scene's tiles add to a frame's work doesn't grow with the number of threads, and a pick of
   neighboring tiles is about as much work wherever in the scene they are.

## Other rules
- Zero and minus zero are the same depth. A negative depth is nearer than zero, and a sort keeps it.
- A job of fewer than 16,384 splats runs on one thread. A larger one uses at most
  sqrt(splats / 4096) threads, which is 15 for a million and 156 for a hundred million. Each of its
  merges joins up to four runs, and has a slice for every one of those threads.
- Each step of a drawing order is a job of its own. Counting the tiles' splats goes by the number of
  tiles. Examining goes by the picked splats, which are all of the scene's if there's no pick, and
  sorting and writing go by the visible ones.
