// What it means to count combinations, for the claims of both machines. None of this is built.
import ./combination { Combination }

// How many combinations of this many flags pass a test, found by trying every one.
pub spec fn count_where(flag_count: Int, passes: fn(Combination) -> Bool) -> Int {
  count_endings(flag_count, [], passes)
}

// The same, for just the combinations that end with `rest`.
spec fn count_endings(left: Int, rest: [Bool], passes: fn(Combination) -> Bool) -> Int {
  decreases left
  claim result >= 0

  if left <= 0 { return Int(passes(Combination { flags: rest })) }
  count_endings(left - 1, [false] + rest, passes) + count_endings(left - 1, [true] + rest, passes)
}

pub spec fn differ_only_at(c: Combination, d: Combination, place: Int) -> Bool {
  every other: Int { other == place or c.is_on(other) == d.is_on(other) }
}

// The test doesn't depend on this flag.
pub spec fn ignores(passes: fn(Combination) -> Bool, place: Int) -> Bool {
  every c: Combination {
    every d: Combination {
      if differ_only_at(c, d, place) { passes(c) == passes(d) }
    }
  }
}

// A test that all pass, or none do.
pub proof fn counts_constant(left: Int, rest: [Bool], passes: fn(Combination) -> Bool, all: Bool) {
  require left >= 0, every c: Combination { passes(c) == all }
  claim count_endings(left, rest, passes) == if all { 1 << left } else { 0 }

  if left > 0 {
    counts_constant(left - 1, [false] + rest, passes, all)
    counts_constant(left - 1, [true] + rest, passes, all)
  }
}

// Two sets that don't overlap.
pub proof fn counts_add(
  left: Int,
  rest: [Bool],
  whole: fn(Combination) -> Bool,
  one: fn(Combination) -> Bool,
  another: fn(Combination) -> Bool,
) {
  require every c: Combination { Int(whole(c)) == Int(one(c)) + Int(another(c)) }
  claim count_endings(left, rest, whole)
    == count_endings(left, rest, one) + count_endings(left, rest, another)

  if left > 0 {
    counts_add(left - 1, [false] + rest, whole, one, another)
    counts_add(left - 1, [true] + rest, whole, one, another)
  }
}

pub proof fn counts_same(
  left: Int,
  rest: [Bool],
  f: fn(Combination) -> Bool,
  g: fn(Combination) -> Bool,
) {
  require every c: Combination { f(c) == g(c) }
  claim count_endings(left, rest, f) == count_endings(left, rest, g)

  if left > 0 {
    counts_same(left - 1, [false] + rest, f, g)
    counts_same(left - 1, [true] + rest, f, g)
  }
}

// A set that asks about one flag has half of the members of each of the sets that it leads to.
pub proof fn counts_halves(
  left: Int,
  rest: [Bool],
  place: Int,
  whole: fn(Combination) -> Bool,
  off: fn(Combination) -> Bool,
  on: fn(Combination) -> Bool,
) {
  require 0 <= place < left, place < 1 << 63, ignores(off, place), ignores(on, place)
  require every c: Combination {
    whole(c) == if c.is_on(place) { on(c) } else { off(c) }
  }

  claim 2 * count_endings(left, rest, whole)
    == count_endings(left, rest, off) + count_endings(left, rest, on)

  (without, with_it) = ([false] + rest, [true] + rest)
  if place < left - 1 {
    counts_halves(left - 1, without, place, whole, off, on)
    counts_halves(left - 1, with_it, place, whole, off, on)
  } else {
    counts_alike(place, without, without, place, whole, off)
    counts_alike(place, without, with_it, place, whole, off)
    counts_alike(place, with_it, without, place, whole, on)
    counts_alike(place, with_it, with_it, place, whole, on)
  }
}

proof fn counts_alike(
  left: Int,
  ours: [Bool],
  theirs: [Bool],
  place: Int,
  f: fn(Combination) -> Bool,
  g: fn(Combination) -> Bool,
) {
  require 0 <= left <= place < left + ours.size, ours.size == theirs.size
  require every i, is_on in ours { left + i == place or is_on == theirs[i] }
  require every c: Combination {
    every d: Combination {
      if differ_only_at(c, d, place) and c.is_on(place) == ours[place - left] { f(c) == g(d) }
    }
  }

  claim count_endings(left, ours, f) == count_endings(left, theirs, g)

  if left > 0 {
    counts_alike(left - 1, [false] + ours, [false] + theirs, place, f, g)
    counts_alike(left - 1, [true] + ours, [true] + theirs, place, f, g)
  }
}
