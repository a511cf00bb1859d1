// Sets of places or columns, which the codec keeps as the bits of a u64.

pub spec fn set_where(test: fn(Int) -> Bool) -> u64 {
  claim every k in 0..64 { has_bit(result, k) == test(k) }

  set_below(64, test)
}

spec fn set_below(end: Int, test: fn(Int) -> Bool) -> u64 {
  opaque

  require end <= 64
  claim every k in 0..64 { has_bit(result, k) == (k < end and test(k)) }

  if end <= 0 { return 0 }
  set_below(end - 1, test) | if test(end - 1) { u64(1) <<% (end - 1) } else { 0 }
}

// How many of a set's members are in from..to.
pub spec fn count_in(set: u64, from: Int, to: Int) -> Int {
  decreases to - from
  claim 0 <= result <= max(to - from, 0)

  if to <= from { 0 } else { count_in(set, from, to - 1) + Int(has_bit(set, to - 1)) }
}

pub proof fn ones_are_members(set: u64) { claim set.count_ones() == count_in(set, 0, 64) }

pub proof fn counts_join(set: u64, from: Int, middle: Int, to: Int) {
  require from <= middle <= to
  claim count_in(set, from, to) == count_in(set, from, middle) + count_in(set, middle, to)
}

pub proof fn none_counted(set: u64, from: Int, to: Int) {
  claim (count_in(set, from, to) == 0) == every k in from..to { not has_bit(set, k) }
}

pub proof fn count_below(set: u64, end: Int) {
  require 0 <= end <= 64, every k in end..64 { not has_bit(set, k) }
  claim set.count_ones() == count_in(set, 0, end)

  counts_join(set, 0, end, 64)
  none_counted(set, end, 64)
}

proof fn counts_add_below(a: u64, b: u64, end: Int) {
  claim count_in(a | b, 0, end) == count_in(a, 0, end) + count_in(b & ~a, 0, end)
  claim count_in(b & ~a, 0, end) <= count_in(b, 0, end)
}

pub proof fn counts_add(a: u64, b: u64) {
  claim (a | b).count_ones() == a.count_ones() + (b & ~a).count_ones()
  claim (b & ~a).count_ones() <= b.count_ones()

  counts_add_below(a, b, 64)
  ones_are_members(a)
  ones_are_members(b)
  ones_are_members(a | b)
  ones_are_members(b & ~a)
}

pub proof fn same_members(a: u64, b: u64) {
  require every k in 0..64 { has_bit(a, k) == has_bit(b, k) }
  claim a == b
}

pub proof fn subset_is_smaller(part: u64, whole: u64) {
  require every k in 0..64 { has_bit(whole, k) or not has_bit(part, k) }
  claim part.count_ones() <= whole.count_ones()
  claim if part.count_ones() == whole.count_ones() { part == whole }

  same_members(part | whole, whole)
  counts_add(part, whole)
}

pub spec fn without(set: u64, k: Int) -> u64 {
  opaque

  require 0 <= k < 64
  claim every j in 0..64 { has_bit(result, j) == (has_bit(set, j) and j != k) }
  claim result.count_ones() == set.count_ones() - Int(has_bit(set, k))

  set & ~(u64(1) <<% k)
}

pub proof fn members_are_below(set: u64, size: Int) {
  require 0 <= size <= 64
  claim (set.bit_width() <= size) == every k in size..64 { not has_bit(set, k) }
}

proof fn mirror_counts_below(a: u64, b: u64, size: Int, n: Int) {
  require 0 <= n <= size <= 64, every x in 0..size { has_bit(a, x) == has_bit(b, size - 1 - x) }
  claim count_in(a, 0, n) == count_in(b, size - n, size)
  decreases n

  if n > 0 {
    mirror_counts_below(a, b, size, n - 1)
    counts_join(b, size - n, size - n + 1, size)
  }
}

pub proof fn mirror_has_same_count(a: u64, b: u64, size: Int) {
  require 0 <= size <= 64, every x in 0..size { has_bit(a, x) == has_bit(b, size - 1 - x) }
  require every x in size..64 { not has_bit(a, x) and not has_bit(b, x) }
  claim a.count_ones() == b.count_ones()

  mirror_counts_below(a, b, size, size)
  count_below(a, size)
  count_below(b, size)
}

pub proof fn no_members(set: u64) {
  claim (set.count_ones() == 0) == (set == 0)
  claim (set == 0) == every k in 0..64 { not has_bit(set, k) }
}

pub proof fn one_member(k: Int) {
  require 0 <= k < 64
  claim (u64(1) <<% k).count_ones() == 1
    and every j in 0..64 { has_bit(u64(1) <<% k, j) == (j == k) }
}
