import random
import ./buckets { Buckets, Span }
import ./splat { Splat }

// With so few keys, most splats tie with another.
pub type FewKeys = u32 where it < 4

// Numbers the splats in order from `first`, so that a test can tell tied ones apart.
pub fn numbered(keys: [u32], first: Int = 0) -> List<Splat> {
  List.filled_by(keys.size, i => Splat { key: keys[i], number: u32(first + i) })
}

// The model: the standard library's stable sort, on one thread.
pub fn plain_sorted(splats: [Splat]) -> List<Splat> { splats.sorted_by(splat => splat.key) }

// Returns two sorted runs. The left one's splats have the lower numbers.
pub fn two_runs(left_keys: [u32], right_keys: [u32]) -> (List<Splat>, List<Splat>) {
  (plain_sorted(numbered(left_keys)), plain_sorted(numbered(right_keys, left_keys.size)))
}

// Cuts the keys into four runs at three places, which wrap around, and sorts each run.
pub fn four_runs(keys: [u32], cuts: [u16; 3]) -> List<List<Splat>> {
  bounds = [0] + cuts.map(cut => Int(cut) % (keys.size + 1)).sorted() + [keys.size]
  List.filled_by(4, k => plain_sorted(numbered(keys[bounds[k]..bounds[k + 1]], bounds[k])))
}

// Makes splats whose keys are `lowest` plus a random number of `bits` bits.
pub fn random_splats(size: Int, bits: Int, lowest: u32 = 0, seed: Int = 1) -> List<Splat> {
  var rng = random.new(seed)
  numbered(List.filled_by(size, _ => lowest + u32(rng.below(1 << bits))))
}

// Makes a cluster of `size` splats for each width of key. The narrow ones lie inside the wide ones.
pub fn shuffled_clusters(widths: [Int], size: Int, seed: Int = 1) -> List<Splat> {
  var rng = random.new(seed)
  var keys = widths.flat_map(bits => List.filled_by(size, _ => u32(rng.below(1 << bits))))
  rng.shuffle(edit keys)
  numbered(keys)
}

// Lists each bucket that has any of these keys, from the lowest keys up.
pub fn spans_of(buckets: Buckets, keys: Span) -> List<(Int, Span)> {
  var spans = List<(Int, Span)>(), next = Int(keys.lowest)
  while next <= keys.highest {
    (bucket, span) = buckets.around(u32(next))
    spans.push((bucket, span))
    next = Int(span.highest) + 1
  }

  spans
}
