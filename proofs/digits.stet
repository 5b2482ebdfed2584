// Why a counting pass leaves the splats in groups, with ties in their original order.

part of cached

// The splats that have one value of the digit, in the order that they have.
pub spec fn Digit.group(self, splats: [Splat], g: Int) -> [Splat] {
  splats.filter(splat => @of(splat) == g)
}

// How many of the splats belong before a group.
pub spec fn Digit.start(self, splats: [Splat], g: Int) -> Int {
  splats.count(splat => @of(splat) < g)
}

// Says that the first `done` splats of `whole` are in their groups' places in `to`.
pub spec fn Digit.has_distributed(
  self,
  whole: [Splat],
  done: Int,
  next: [u32],
  to: [Splat],
) -> Bool {
  opaque

  0 <= done <= whole.size
    and to.size == whole.size
    and @groups() <= next.size
    and every g in 0..@groups() {
      0 <= @start(whole, g) <= next[g] <= to.size
        and to[@start(whole, g)..next[g]] == @group(whole[..done], g)
    }
}

// Says that the splats are in the order of their groups, and that `ends` has where each one ends.
pub spec fn Digit.has_grouped(self, splats: [Splat], ends: [u32]) -> Bool {
  @groups() <= ends.size
    and (every g in 0..@groups() { ends[g] <= splats.size })
    and every g in 0..@groups(), i in 0..splats.size { (@of(splats[i]) <= g) == (i < ends[g]) }
}

proof fn one_more_in_group(digit: Digit, splats: [Splat], i: Int) {
  require 0 <= i < splats.size

  claim every g in 0..digit.groups() {
    digit.group(splats[..i + 1], g)
      == digit.group(splats[..i], g) + if digit.of(splats[i]) == g { [splats[i]] } else { [] }
  }
}

proof fn groups_are_adjacent(digit: Digit, splats: [Splat], g: Int) {
  claim digit.start(splats, g + 1) == digit.start(splats, g) + digit.group(splats, g).size
}

proof fn starts_rise(digit: Digit, splats: [Splat], g: Int, h: Int) {
  require g <= h

  claim 0 <= digit.start(splats, g) <= digit.start(splats, h) <= splats.size
}

proof fn part_of_group_fits(digit: Digit, whole: [Splat], done: Int, g: Int) {
  require 0 <= done <= whole.size

  claim digit.start(whole, g) + digit.group(whole[..done], g).size <= digit.start(whole, g + 1)
}

pub proof fn sizes_add_up(digit: Digit, whole: [Splat], sizes: [u32], g: Int) {
  require 0 <= g <= sizes.size, every h in 0..sizes.size { sizes[h] == digit.group(whole, h).size }
  decreases g

  claim sizes[..g].sum() == digit.start(whole, g)

  if g > 0 { sizes_add_up(digit, whole, sizes, g - 1) }
}

pub proof fn nothing_is_distributed(
  digit: Digit,
  whole: [Splat],
  sizes: [u32],
  next: [u32],
  to: [Splat],
) {
  require sizes.size == digit.groups(), digit.groups() <= next.size, to.size == whole.size
  require every g in 0..sizes.size { sizes[g] == digit.group(whole, g).size }
  require every g in 0..sizes.size { next[g] == sizes[..g].sum() }

  claim digit.has_distributed(whole, 0, next, to)

  prove every g in 0..sizes.size { next[g] == digit.start(whole, g) } by {
    sizes_add_up(digit, whole, sizes, g)
  }
}

proof fn one_more_is_distributed(
  digit: Digit,
  whole: [Splat],
  done: Int,
  next: [u32],
  to: [Splat],
) {
  require 0 <= done < whole.size,
    digit.groups() <= next.size,
    digit.has_distributed(whole, done, next, to)

  spec group = digit.of(whole[done])
  spec at = next[group]
  claim at < to.size
    and if at < u32.max_value() {
      digit.has_distributed(
        whole,
        done + 1,
        next.with_item_at(group, at + 1),
        to.with_item_at(at, whole[done]),
      )
    }

  part_of_group_fits(digit, whole, done + 1, group)
  prove digit.start(whole, group) <= at < digit.start(whole, group + 1)
  prove every g in 0..digit.groups() {
    g == group or at < digit.start(whole, g) or next[g] <= at
  } by {
    if g < group { starts_rise(digit, whole, g + 1, group) }
  }
}

pub proof fn distributed_is_grouped(digit: Digit, whole: [Splat], ends: [u32], to: [Splat]) {
  require digit.has_distributed(whole, whole.size, ends, to)

  claim digit.has_grouped(to, ends) and has_same_ties(to, whole)

  prove every g in 0..digit.groups() { ends[g] == digit.start(whole, g + 1) } by {
    groups_are_adjacent(digit, whole, g)
  }

  prove every g in 0..digit.groups(), i in 0..to.size {
    (digit.of(to[i]) <= g) == (i < ends[g])
  } by {
    place_is_in_own_group(digit, whole, to, digit.groups(), i)
  }

  prove every key: u32 { with_key(to, key) == with_key(whole, key) } by {
    groups_keep_ties(digit, whole, to, digit.groups(), key)
  }
}

spec fn Digit.is_in_place(self, whole: [Splat], to: [Splat], g: Int) -> Bool {
  0 <= @start(whole, g) <= @start(whole, g + 1) <= to.size
    and to[@start(whole, g)..@start(whole, g + 1)] == @group(whole, g)
}

proof fn place_is_in_own_group(digit: Digit, whole: [Splat], to: [Splat], groups: Int, i: Int) {
  require 0 <= groups, every g in 0..groups { digit.is_in_place(whole, to, g) }
  require 0 <= i < digit.start(whole, groups), i < to.size
  decreases groups

  claim digit.start(whole, digit.of(to[i])) <= i < digit.start(whole, digit.of(to[i]) + 1)

  start = digit.start(whole, groups - 1)
  if i < start { place_is_in_own_group(digit, whole, to, groups - 1, i) }
}

proof fn groups_keep_ties(digit: Digit, whole: [Splat], to: [Splat], groups: Int, key: u32) {
  require 0 <= groups,
    every g in 0..groups { digit.is_in_place(whole, to, g) },
    to.size == whole.size
  decreases groups

  claim with_key(to[..digit.start(whole, groups)], key)
    == if digit.of(Splat { key, number: 0 }) < groups { with_key(whole, key) } else { [] }

  if groups > 0 {
    groups_keep_ties(digit, whole, to, groups - 1, key)
    group_keeps_ties(digit, whole, groups - 1, key)
  }
}

proof fn group_keeps_ties(digit: Digit, whole: [Splat], g: Int, key: u32) {
  claim with_key(digit.group(whole, g), key)
    == if digit.of(Splat { key, number: 0 }) == g { with_key(whole, key) } else { [] }
}
