// Lemmas about the textbook merge, and the path that it takes through its grid.

part of merge_model

// Merging two sorted runs sorts them stably, as if the right one followed the left.
pub proof fn merge_is_stable(left: [Splat], right: [Splat]) {
  require is_in_order(left), is_in_order(right)

  claim is_stable_sort(plain_merge(left, right), left + right)

  merge_is_in_order(left, right)
  with_key_joins(left, right)
  prove every key: u32 {
    with_key(plain_merge(left, right), key) == with_key(left + right, key)
  } by {
    merge_keeps_ties(left, right, key)
  }
}

proof fn merge_is_in_order(left: [Splat], right: [Splat]) {
  require is_in_order(left), is_in_order(right)
  decreases left.size + right.size

  claim is_in_order(plain_merge(left, right))

  if left.size > 0 and right.size > 0 {
    if left[0].key <= right[0].key {
      merge_is_in_order(left[1..], right)
      prove left[0].key <= plain_merge(left[1..], right)[0].key
    } else {
      merge_is_in_order(left, right[1..])
      prove right[0].key <= plain_merge(left, right[1..])[0].key
    }
  }
}

proof fn merge_keeps_ties(left: [Splat], right: [Splat], key: u32) {
  require is_in_order(left)
  decreases left.size + right.size

  claim with_key(plain_merge(left, right), key) == with_key(left, key) + with_key(right, key)

  if left.size > 0 and right.size > 0 {
    if left[0].key <= right[0].key {
      merge_keeps_ties(left[1..], right, key)
      prove with_key(left, key) == with_key([left[0]], key) + with_key(left[1..], key)
    } else {
      merge_keeps_ties(left, right[1..], key)
      prove with_key(right, key) == with_key([right[0]], key) + with_key(right[1..], key)
      prove if right[0].key == key { with_key(left, key) == [] }
    }
  }
}

// At any point of its path, a merge falls into two that have nothing to do with each other.
pub proof fn merge_splits(left: [Splat], right: [Splat], i: Int, j: Int) {
  require is_in_order(left), is_in_order(right), is_on_path(left, right, i, j)
  decreases i + j

  claim plain_merge(left, right)
    == plain_merge(left[..i], right[..j]) + plain_merge(left[i..], right[j..])

  if left.size > 0 and right.size > 0 and i + j > 0 {
    if left[0].key <= right[0].key {
      prove i > 0
      merge_splits(left[1..], right, i - 1, j)
      prove left[1..][..i - 1] == left[..i][1..] and left[1..][i - 1..] == left[i..]
      prove plain_merge(left[..i], right[..j])
        == [left[0]] + plain_merge(left[..i][1..], right[..j])
    } else {
      prove j > 0
      merge_splits(left, right[1..], i, j - 1)
      prove right[1..][..j - 1] == right[..j][1..] and right[1..][j - 1..] == right[j..]
      prove plain_merge(left[..i], right[..j])
        == [right[0]] + plain_merge(left[..i], right[..j][1..])
    }
  }
}

pub proof fn path_never_turns_back(left: [Splat], right: [Splat], i: Int, j: Int, m: Int, n: Int) {
  require is_in_order(left), is_in_order(right), i + j <= m + n
  require is_on_path(left, right, i, j), is_on_path(left, right, m, n)

  claim i <= m and j <= n
}

// Between two points of its path, a merge only depends on the splats between them.
pub proof fn merge_between(left: [Splat], right: [Splat], i: Int, j: Int, m: Int, n: Int) {
  require is_in_order(left), is_in_order(right), i + j <= m + n
  require is_on_path(left, right, i, j), is_on_path(left, right, m, n)

  claim i <= m
    and j <= n
    and plain_merge(left[i..m], right[j..n]) == plain_merge(left, right)[i + j..m + n]

  path_never_turns_back(left, right, i, j, m, n)
  merge_splits(left, right, m, n)
  merge_splits(left[..m], right[..n], i, j)
  prove left[..m][i..] == left[i..m] and right[..n][j..] == right[j..n]
}

// A merge can stop anywhere, and go on as a merge of what remains.
pub proof fn front_goes_on(
  left: [Splat],
  right: [Splat],
  i: Int,
  j: Int,
  m: Int,
  n: Int,
  done: [Splat],
  more: [Splat],
) {
  require is_in_order(left), is_in_order(right), 0 <= i <= left.size, 0 <= j <= right.size
  require is_front(left, right, i, j, done), is_front(left[i..], right[j..], m, n, more)

  claim is_front(left, right, i + m, j + n, done + more)

  prove is_on_path(left, right, i + m, j + n)

  merge_splits(left[..i + m], right[..j + n], i, j)
  prove left[..i + m][..i] == left[..i] and right[..j + n][..j] == right[..j]
  prove left[..i + m][i..] == left[i..][..m] and right[..j + n][j..] == right[j..][..n]
}

// The first splats of a merge only depend on as many splats of each run.
pub proof fn front_is_local(
  left: [Splat],
  right: [Splat],
  a: Int,
  b: Int,
  i: Int,
  j: Int,
  out: [Splat],
) {
  require min(i + j, left.size) <= a <= left.size, min(i + j, right.size) <= b <= right.size
  require 0 <= a, 0 <= b, is_front(left[..a], right[..b], i, j, out)

  claim is_front(left, right, i, j, out)

  prove left[..a][..i] == left[..i] and right[..b][..j] == right[..j]
}

pub proof fn stable_sort_is_merge(left: [Splat], right: [Splat], out: [Splat]) {
  require is_in_order(left), is_in_order(right), is_stable_sort(out, left + right)

  claim out == plain_merge(left, right)

  merge_is_stable(left, right)
  only_one_stable_sort(out, plain_merge(left, right))
}
