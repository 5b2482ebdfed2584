// Cuts a merge into equal slices that can be filled independently.
//
// Picture a grid with the left run down one side and the right run along the other. A merge is a
// path from one corner to the opposite one, and after d splats it's somewhere on the diagonal where
// the counts taken from the two runs add up to d. A binary search finds that point without merging.

import ./merge_model { merge_is_stable, merge_splits, plain_merge }
import ./order { is_in_order }
import ./splat { Splat }

// A point of the grid: how many splats have been taken from each run.
pub data Cut { left: Size, right: Size }

pub spec fn Cut.taken(self) -> Int { @left + @right }

// Says that a stable merge passes through a point. Nothing that's been taken belongs after
// something that remains, and a tie goes to the left run.
pub spec fn is_on_path(left: [Splat], right: [Splat], i: Int, j: Int) -> Bool {
  0 <= i <= left.size
    and 0 <= j <= right.size
    and (i == 0 or j == right.size or left[i - 1].key <= right[j].key)
    and (j == 0 or i == left.size or right[j - 1].key < left[i].key)
}

// Returns the point that a stable merge has reached when it has written `diagonal` splats.
pub fn cut_at(left: [Splat], right: [Splat], diagonal: Int) -> Cut {
  require 0 <= diagonal <= left.size + right.size

  claim result.left + result.right == diagonal
  claim is_on_path(left, right, result.left, result.right)
  claim terminates

  var low = max(0, diagonal - right.size), high = min(diagonal, left.size)
  while low < high {
    // `low` never takes too many from the left run, and `high` never takes too few.
    invariant low == 0
      or diagonal - low == right.size
      or left[low - 1].key <= right[diagonal - low].key

    // So where they meet, both halves of `is_on_path` hold.
    invariant high == diagonal
      or high == left.size
      or right[diagonal - high - 1].key < left[high].key

    middle = (low + high) / 2
    if left[middle].key <= right[diagonal - middle - 1].key {
      low = middle + 1
    } else {
      high = middle
    }
  }

  Cut { left: low, right: diagonal - low }
}

// The cuts start at the front of both runs, end at the back of both, and never go backward in
// either. So each splat is read by exactly one slice.
pub proof fn cuts_never_cross(left: [Splat], right: [Splat], earlier: Size, later: Size) {
  require is_in_order(left), is_in_order(right), earlier <= later <= left.size + right.size

  claim cut_at(left, right, 0) == Cut { left: 0, right: 0 }
  claim cut_at(left, right, left.size + right.size) == Cut { left: left.size, right: right.size }
  claim cut_at(left, right, earlier).left <= cut_at(left, right, later).left
  claim cut_at(left, right, earlier).right <= cut_at(left, right, later).right
}

// Two neighboring runs, which stand for their merge along one side of a larger grid.
pub data Pair { left: [Splat], right: [Splat] }

pub fn Pair.size(self) -> Int { @left.size + @right.size }

pub fn Pair.end(self) -> Cut { Cut { left: @left.size, right: @right.size } }

pub spec fn Pair.is_sorted(self) -> Bool { is_in_order(@left) and is_in_order(@right) }

pub spec fn Pair.merged(self) -> [Splat] { plain_merge(@left, @right) }

// Says that the pair's merge passes through a cut.
pub spec fn Pair.passes(self, cut: Cut) -> Bool { is_on_path(@left, @right, cut.left, cut.right) }

pub fn Pair.between(self, start: Cut, end: Cut) -> Pair {
  Pair { left: @left[start.left..end.left], right: @right[start.right..end.right] }
}

// Returns the key that the pair's merge would have at a position, without merging.
fn Pair.key_at(self, position: Int) -> u32 {
  require 0 <= position < @size()

  claim if @is_sorted() { result == @merged()[position].key }

  cut = cut_at(@left, @right, position)
  prove if @is_sorted() {
    @merged()[position] == plain_merge(@left[cut.left..], @right[cut.right..])[0]
  } by {
    merge_splits(@left, @right, cut.left, cut.right)
  }

  if cut.left == @left.size { return @right[cut.right].key }
  if cut.right == @right.size { return @left[cut.left].key }
  min(@left[cut.left].key, @right[cut.right].key)
}

// Like `cut_at`, for the merge of two pairs. Returns how far it has got in each of them.
pub fn pair_cuts_at(left: Pair, right: Pair, diagonal: Int) -> (Cut, Cut) {
  require 0 <= diagonal <= left.size() + right.size()

  spec is_sorted = left.is_sorted() and right.is_sorted()
  claim result.0.taken() + result.1.taken() == diagonal
  claim left.passes(result.0) and right.passes(result.1)
  claim if is_sorted {
    is_on_path(left.merged(), right.merged(), result.0.taken(), result.1.taken())
  }

  var low = max(0, diagonal - right.size()), high = min(diagonal, left.size())
  while low < high {
    // These are `cut_at`'s invariants, on the grid of the two pairs' merges.
    invariant if is_sorted and low > 0 and diagonal - low < right.size() {
      left.merged()[low - 1].key <= right.merged()[diagonal - low].key
    }

    invariant if is_sorted and high < diagonal and high < left.size() {
      right.merged()[diagonal - high - 1].key < left.merged()[high].key
    }

    middle = (low + high) / 2
    if left.key_at(middle) <= right.key_at(diagonal - middle - 1) {
      low = middle + 1
    } else {
      high = middle
    }
  }

  (cut_at(left.left, left.right, low), cut_at(right.left, right.right, diagonal - low))
}

// The cuts through four runs start at the front of each, end at the back of each, and never go
// backward in any. So each splat is read by exactly one slice, however many depths are the same.
pub proof fn pair_cuts_never_cross(left: Pair, right: Pair, earlier: Size, later: Size) {
  require left.is_sorted(), right.is_sorted(), earlier <= later <= left.size() + right.size()

  spec front = Cut { left: 0, right: 0 }
  spec a = pair_cuts_at(left, right, earlier)
  spec b = pair_cuts_at(left, right, later)
  claim pair_cuts_at(left, right, 0) == (front, front)
  claim pair_cuts_at(left, right, left.size() + right.size()) == (left.end(), right.end())
  claim a.0.left <= b.0.left and a.0.right <= b.0.right
  claim a.1.left <= b.1.left and a.1.right <= b.1.right

  merge_is_stable(left.left, left.right)
  merge_is_stable(right.left, right.right)
}
