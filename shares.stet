// Cuts work into equal shares, for a merge and for each step of a drawing order.

// Says that a share is one of `count` that differ by one item at most, and have `size` in all.
pub spec fn is_equal_share(share: Int, size: Int, count: Int) -> Bool {
  count >= 1 and size / count <= share <= size / count + 1
}

// Says that these bounds cut all of `size` items into such shares.
pub spec fn are_equal_shares(shares: [Int], size: Int) -> Bool {
  count = shares.size - 1
  count >= 1
    and shares[0] == 0
    and shares[count] == size
    and every k in 0..count { is_equal_share(shares[k + 1] - shares[k], size, count) }
}

// Returns where each of `count` shares of `size` items starts, followed by where the last one ends.
pub fn bounds(size: Size, count: Size) -> List<Int> {
  require count >= 1

  claim result.size == count + 1 and result[0] == 0 and result[count] == size
  claim every k in 0..count { 0 <= result[k] <= result[k + 1] <= size }
  claim every k in 0..count { is_equal_share(result[k + 1] - result[k], size, count) }

  List.filled_by(count + 1, k => k * (size / count) + min(k, size % count))
}
