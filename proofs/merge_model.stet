// Lemmas about the textbook merge, and the path that it takes through its grid.

part of merge_model

// Merging two sorted runs sorts them stably, as if the right one followed the left.
pub proof fn merge_is_stable(left: [Splat], right: [Splat]) {
  require is_in_order(left), is_in_order(right)

  claim is_stable_sort(plain_merge(left, right), left + right)

  prove every key: u32 {
    with_key(plain_merge(left, right), key) == with_key(left + right, key)
  } by {
    merge_keeps_ties(left, right, key)
  }
}

proof fn merge_keeps_ties(left: [Splat], right: [Splat], key: u32) {
  require is_in_order(left)
  decreases left.size + right.size

  claim with_key(plain_merge(left, right), key) == with_key(left, key) + with_key(right, key)

  if left.size > 0 and right.size > 0 {
    if left[0].key <= right[0].key {
      merge_keeps_ties(left[1..], right, key)
    } else {
      merge_keeps_ties(left, right[1..], key)
      prove if right[0].key == key { with_key(left, key) == [] }
    }
  }
}

// At any point of its path, a merge falls into two that have nothing to do with each other.
pub proof fn merge_splits(left: [Splat], right: [Splat], i: Int, j: Int) {
  require is_in_order(left), is_in_order(right), is_on_path(left, right, i, j)
  decreases i + j

  claim plain_merge(left, right)
    == plain_merge(left[..i], right[..j]) + plain_merge(left[i..], right[j..])

  if left.size > 0 and right.size > 0 and i + j > 0 {
    if left[0].key <= right[0].key {
      merge_splits(left[1..], right, i - 1, j)
    } else {
      merge_splits(left, right[1..], i, j - 1)
    }
  }
}

pub proof fn path_never_turns_back(left: [Splat], right: [Splat], i: Int, j: Int, m: Int, n: Int) {
  require is_in_order(left), is_in_order(right), i + j <= m + n
  require is_on_path(left, right, i, j), is_on_path(left, right, m, n)

  claim i <= m and j <= n
}

// Between two points of its path, a merge only depends on the splats between them.
pub proof fn merge_between(left: [Splat], right: [Splat], i: Int, j: Int, m: Int, n: Int) {
  require is_in_order(left), is_in_order(right), i + j <= m + n
  require is_on_path(left, right, i, j), is_on_path(left, right, m, n)

  claim i <= m
    and j <= n
    and plain_merge(left[i..m], right[j..n]) == plain_merge(left, right)[i + j..m + n]
}

// A merge can stop anywhere, and go on as a merge of what remains.
pub proof fn front_goes_on(
  left: [Splat],
  right: [Splat],
  i: Int,
  j: Int,
  m: Int,
  n: Int,
  done: [Splat],
  more: [Splat],
) {
  require is_in_order(left), is_in_order(right), 0 <= i <= left.size, 0 <= j <= right.size
  require is_front(left, right, i, j, done), is_front(left[i..], right[j..], m, n, more)

  claim is_front(left, right, i + m, j + n, done + more)

  merge_splits(left[..i + m], right[..j + n], i, j)
}

pub proof fn stable_sort_is_merge(left: [Splat], right: [Splat], out: [Splat]) {
  require is_in_order(left), is_in_order(right), is_stable_sort(out, left + right)

  claim out == plain_merge(left, right)

  merge_is_stable(left, right)
  only_one_stable_sort(out, plain_merge(left, right))
}

// From any point of the path onward, following it gives the textbook merge of what remains.
pub proof fn path_gives_plain_merge(left: [Splat], right: [Splat], out: [Splat], i: Int, j: Int) {
  require is_in_order(left), is_in_order(right)
  require follows_path(left, right, out, 0, out.size), is_on_path(left, right, i, j)
  decreases out.size - i - j

  claim out[i + j..] == plain_merge(left[i..], right[j..])

  if is_left_next(left, right, i, j) {
    path_gives_plain_merge(left, right, out, i + 1, j)
  } else if j < right.size {
    path_gives_plain_merge(left, right, out, i, j + 1)
  }
}
