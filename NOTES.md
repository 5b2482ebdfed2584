# Notes

## Open questions
None.

## Rules that must always hold
1. Splats come out back to front: none is drawn before one that's farther away.
2. Splats at equal depth never trade places.
3. No splat is lost, repeated or changed.
4. The order is the same for any number of threads, and is what a plain stable sort gives.
5. The slices of a merge never overlap and leave no gaps, even when every depth is the same.
6. Every merge is shared evenly, the last one too: its slices differ in size by one splat at most.
7. A sort needs one scratch buffer the size of the input, and little else.
8. When a job is large enough to share, its first runs and every one of its merges really are handed
   to the threads.
9. A drawing order has every visible splat exactly once, and no other. With a pick, a tile that isn't
   in it counts as out of view.
10. It's back to front with ties in order of number, whatever the number of threads, the order of the
    pick, and the frames that came before.
11. A view's arithmetic is fixed, as README.md gives it. No product is fused with a sum, and no sum is
    reordered.
12. Examining a scene's splats, sorting the visible ones and writing their numbers are each shared
    evenly, however uneven the tiles are, and really are handed to the threads.
13. A drawing order neither changes nor copies the scene. Besides the scene and the answer, it needs
    at most 16 bytes for each of the scene's splats, and little else.
14. No splat is drawn from a tile that wasn't picked, and such a tile's splats aren't read.
15. A splat's number never depends on the pick.
16. What a scene's tiles add to a frame's work doesn't grow with the number of threads.
17. A pick of neighboring tiles is about as much work wherever in the scene they are.
18. A pick may name a tile more than once, and the tile counts once.

## Other rules
- A sort keeps a depth that isn't a number. All such depths tie, and count as farther than any number.
  A drawing order leaves them out.
- Zero and minus zero are the same depth. A negative depth is nearer than zero, and a sort keeps it.
- A splat's number is never compared, so numbers may repeat or be out of order.
- A job of fewer than 16,384 splats runs on one thread. A larger one uses at most
  sqrt(splats / 4096) threads, which is 15 for a million and 156 for a hundred million.
- Each step of a drawing order is a job of its own. Counting the tiles' splats goes by the number of
  tiles. Examining goes by the picked splats, which are all of the scene's if there's no pick, and
  sorting and writing go by the visible ones.
- A scene may have up to 4,294,967,296 splats, since 32 bits number that many from 0.
- One merge may join up to four runs, so long as it's cut into equal slices for all the job's threads.
- The number of threads is the caller's choice, and isn't capped at the cores. Asking for more threads
  than there are cores makes more runs and slices, and no more real threads.
- Where the runtime runs parallel loops in order, a sort or a drawing order uses one core, with no
  warning. It does so in a background computation (`cores.compute`), an isolated task
  (`tasks.isolated`), an item of `tasks.workers`, and a server's request or background work.
- Code under `must not panic` needn't be able to call the sort.
- Running out of memory stops the program. There's no fallback sort.
