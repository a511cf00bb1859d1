// Polynomials over the field, as lists of bytes with the highest coefficient first.

import ../field { exponents_add, factor_cancels, factors_swap, powers_differ, powers_repeat }
import ../field { pairs_regroup, quotient, times, times_adds, times_associates, two_to }
import ./bit_sets { without }

// A list counts as having zeros before and after it.
pub spec fn at(bytes: [u8], i: Int) -> u8 {
  if 0 <= i < bytes.size { bytes[i] } else { 0 }
}

// The value at x of the polynomial whose coefficients are the first n bytes.
pub spec fn value_at(bytes: [u8], n: Int, x: u8) -> u8 {
  opaque

  decreases n
  claim if n <= 0 { result == 0 }

  if n <= 0 { 0 } else { times(value_at(bytes, n - 1, x), x) ^ at(bytes, n - 1) }
}

pub spec fn bytes_by(size: Int, item: fn(Int) -> u8) -> [u8] {
  opaque

  claim result.size == max(size, 0)
  claim every i in 0..size { result[i] == item(i) }

  range_list(0, size).map(item)
}

pub spec fn raised(x: u8, n: Int) -> u8 {
  opaque

  decreases n
  claim if x != 0 { result != 0 }
  claim if n <= 0 { result == 1 }

  if n <= 0 { 1 } else { times(raised(x, n - 1), x) }
}

pub proof fn exponents_multiply(i: Int, n: Int) {
  require i >= 0, n >= 0
  claim raised(two_to(i), n) == two_to(i * n)
  decreases n

  if n > 0 {
    exponents_multiply(i, n - 1)
    exponents_add(i * (n - 1), i)
  }
}

pub proof fn same_values(a: [u8], b: [u8], n: Int, x: u8) {
  require every i in 0..n { at(a, i) == at(b, i) }
  claim value_at(a, n, x) == value_at(b, n, x)
  decreases n

  if n > 0 { same_values(a, b, n - 1, x) }
}

pub proof fn values_add(a: [u8], b: [u8], scale: u8, sum: [u8], n: Int, x: u8) {
  require every i in 0..n { at(sum, i) == at(a, i) ^ times(at(b, i), scale) }
  claim value_at(sum, n, x) == value_at(a, n, x) ^ times(value_at(b, n, x), scale)
  decreases n

  if n > 0 {
    values_add(a, b, scale, sum, n - 1, x)
    times_adds(value_at(a, n - 1, x), times(value_at(b, n - 1, x), scale), x)
    times_adds(times(value_at(b, n - 1, x), x), at(b, n - 1), scale)
    factors_swap(value_at(b, n - 1, x), scale, x)
    (a_so_far, b_so_far) = (times(value_at(a, n - 1, x), x), times(value_at(b, n - 1, x), x))
    pairs_regroup(a_so_far, times(b_so_far, scale), at(a, n - 1), times(at(b, n - 1), scale))
  }
}

pub proof fn zeros_at_end(bytes: [u8], from: Int, n: Int, x: u8) {
  require 0 <= from <= n, every i in from..n { at(bytes, i) == 0 }
  claim value_at(bytes, n, x) == times(value_at(bytes, from, x), raised(x, n - from))
  decreases n

  unfold raised(x, n - from)
  if n > from {
    unfold value_at(bytes, n, x)
    zeros_at_end(bytes, from, n - 1, x)
    times_associates(value_at(bytes, from, x), raised(x, n - 1 - from), x)
  }
}

pub proof fn all_zeros(bytes: [u8], n: Int, x: u8) {
  require every i in 0..n { at(bytes, i) == 0 }
  claim value_at(bytes, n, x) == 0
  decreases n

  if n > 0 { all_zeros(bytes, n - 1, x) }
}

pub proof fn values_join(bytes: [u8], from: Int, tail: [u8], n: Int, x: u8) {
  require from >= 0, n >= 0, every i in 0..n { at(tail, i) == at(bytes, from + i) }
  claim value_at(bytes, from + n, x)
    == times(value_at(bytes, from, x), raised(x, n)) ^ value_at(tail, n, x)
  decreases n

  unfold raised(x, n)
  unfold value_at(tail, n, x)
  if n > 0 {
    unfold value_at(bytes, from + n, x)
    values_join(bytes, from, tail, n - 1, x)
    times_adds(times(value_at(bytes, from, x), raised(x, n - 1)), value_at(tail, n - 1, x), x)
    times_associates(value_at(bytes, from, x), raised(x, n - 1), x)
  }
}

// What the first n bytes add to the value at 2^j, when `more` bytes follow them.
pub spec fn carried(bytes: [u8], n: Int, j: Int, more: Int) -> u8 {
  times(value_at(bytes, n, two_to(j)), raised(two_to(j), more))
}

pub proof fn one_more_carried(bytes: [u8], n: Int, j: Int, more: Int) {
  require n >= 0, more >= 0
  claim carried(bytes, n + 1, j, more)
    == carried(bytes, n, j, more + 1) ^ times(at(bytes, n), raised(two_to(j), more))

  x = two_to(j)
  times_adds(times(value_at(bytes, n, x), x), at(bytes, n), raised(x, more))
  times_associates(value_at(bytes, n, x), x, raised(x, more))
}

// A word's values at the powers of 2.
pub spec fn value(word: [u8], j: Int) -> u8 { value_at(word, word.size, two_to(j)) }

// The same in code, for the checks that the build makes of its tables.
pub fn horner(word: [u8], j: Int) -> u8 {
  require 0 <= j < 8
  claim result == value(word, j)

  var sum = u8(0)
  for i, byte in word {
    invariant sum == value_at(word, i, two_to(j))

    sum = field.multiply_by_power(sum, j) ^ byte
  }

  sum
}

// The number that stands for a place in a word. The byte there adds itself times point^j to value
// j.
pub spec fn point(size: Int, place: Int) -> u8 { two_to(size - 1 - place) }

pub proof fn points_differ(size: Int, p: Int, q: Int) {
  require size <= 64, 0 <= p < size, 0 <= q < size
  claim (point(size, p) ^ point(size, q) == 0) == (p == q)

  powers_differ(size - 1 - p, size - 1 - q)
}

pub proof fn value_of_one_byte(word: [u8], place: Int, j: Int) {
  require 0 <= place < word.size, j >= 0
  require every p in 0..word.size { p == place or word[p] == 0 }
  claim value(word, j) == times(word[place], raised(point(word.size, place), j))

  all_zeros(word, place, two_to(j))
  unfold value_at(word, place + 1, two_to(j))
  zeros_at_end(word, place + 1, word.size, two_to(j))
  exponents_multiply(j, word.size - 1 - place)
  exponents_multiply(word.size - 1 - place, j)
}

proof fn points_shift_values(word: [u8], scaled: [u8], n: Int, j: Int) {
  require scaled.size == word.size, 0 <= n <= word.size, j >= 0
  require every p in 0..word.size { scaled[p] == times(word[p], point(word.size, p)) }
  claim value_at(scaled, n, two_to(j))
    == times(value_at(word, n, two_to(j + 1)), two_to(word.size - n))
  decreases n

  if n > 0 {
    before = value_at(word, n - 1, two_to(j + 1))
    points_shift_values(word, scaled, n - 1, j)
    times_adds(times(before, two_to(j + 1)), word[n - 1], two_to(word.size - n))
    times_associates(before, two_to(j + 1), two_to(word.size - n))
    times_associates(before, two_to(word.size - n + 1), two_to(j))
    exponents_add(j + 1, word.size - n)
    exponents_add(word.size - n + 1, j)
  }
}

// Multiplying each byte by its point moves a word's values down by one.
pub proof fn values_step(a: [u8], b: [u8], scale: u8, sum: [u8], j: Int) {
  require a.size == sum.size, b.size == sum.size, j >= 0
  require every p in 0..sum.size {
    sum[p] == times(a[p], point(sum.size, p)) ^ times(b[p], scale)
  }

  claim value(sum, j) == value(a, j + 1) ^ times(value(b, j), scale)

  scaled = bytes_by(a.size, p => times(at(a, p), point(a.size, p)))
  points_shift_values(a, scaled, a.size, j)
  values_add(scaled, b, scale, sum, sum.size, two_to(j))
}

// Multiplies each byte by the gap between its point and x, which takes out the one at x.
pub spec fn eliminated(word: [u8], x: u8) -> [u8] {
  opaque

  claim result.size == word.size
  claim every p in 0..word.size { result[p] == times(word[p], point(word.size, p) ^ x) }

  bytes_by(word.size, p => times(at(word, p), point(word.size, p) ^ x))
}

pub proof fn eliminated_values(word: [u8], x: u8, j: Int) {
  require j >= 0
  claim value(eliminated(word, x), j) == value(word, j + 1) ^ times(value(word, j), x)

  prove every p in 0..word.size {
    eliminated(word, x)[p] == times(word[p], point(word.size, p)) ^ times(word[p], x)
  } by {
    times_adds(point(word.size, p), x, word[p])
  }

  values_step(word, word, x, eliminated(word, x), j)
}

pub spec fn lies_in(damage: [u8], places: u64) -> Bool {
  every p in 0..damage.size { damage[p] == 0 or has_bit(places, p) }
}

// Damage to n places can't have n zeros in a row among its values.
pub proof fn light_damage_shows(damage: [u8], places: u64, first: Int) {
  require damage.size <= 64, lies_in(damage, places), 0 <= first <= 64
  require every j in first..first + places.count_ones() { value(damage, j) == 0 }
  claim every p in 0..damage.size { damage[p] == 0 }
  decreases places.count_ones()

  if places != 0 {
    q = places.trailing_zeros()
    x = point(damage.size, q)
    if q >= damage.size {
      light_damage_shows(damage, without(places, q), first)
      return
    }

    prove every j in first..first + places.count_ones() - 1 {
      value(eliminated(damage, x), j) == 0
    } by {
      eliminated_values(damage, x, j)
    }

    light_damage_shows(eliminated(damage, x), without(places, q), first)
    prove every p in 0..damage.size { p == q or damage[p] == 0 } by {
      prove eliminated(damage, x)[p] == 0
      points_differ(damage.size, p, q)
    }

    value_of_one_byte(damage, q, first)
  }
}

pub proof fn one_byte_differs(a: [u8], b: [u8], place: Int) {
  require a.size == b.size, 0 <= place < a.size, every p in 0..a.size { p == place or a[p] == b[p] }
  claim value(a, 0) == value(b, 0) ^ a[place] ^ b[place]

  gap = bytes_by(a.size, p => at(a, p) ^ at(b, p))
  values_add(b, gap, 1, a, a.size, two_to(0))
  value_of_one_byte(gap, place, 0)
}

// The damage to some places that has as many of the given values as there are places.
pub spec fn solution(size: Int, places: u64, values: [u8]) -> [u8] {
  opaque

  decreases places.count_ones()
  claim result.size == max(size, 0)

  if places == 0 { return bytes_by(size, _ => 0) }
  q = places.trailing_zeros()
  x = point(size, q)
  rest = solution(size, without(places, q), next_values(values, x))
  others = bytes_by(size, p => if p == q { 0 } else { quotient(at(rest, p), point(size, p) ^ x) })
  bytes_by(size, p => if p == q { at(values, 0) ^ value(others, 0) } else { at(others, p) })
}

spec fn next_values(values: [u8], x: u8) -> [u8] {
  bytes_by(values.size - 1, j => at(values, j + 1) ^ times(at(values, j), x))
}

pub proof fn solution_fits(size: Int, places: u64, values: [u8]) {
  require 0 <= size <= 64, every p in size..64 { not has_bit(places, p) }
  require places.count_ones() <= values.size
  claim lies_in(solution(size, places, values), places)
  claim every j in 0..places.count_ones() { value(solution(size, places, values), j) == values[j] }
  decreases places.count_ones()

  damage = solution(size, places, values)
  if places == 0 { return }
  q = places.trailing_zeros()
  x = point(size, q)
  rest = solution(size, without(places, q), next_values(values, x))
  others = bytes_by(size, p => if p == q { 0 } else { quotient(at(rest, p), point(size, p) ^ x) })
  solution_fits(size, without(places, q), next_values(values, x))
  prove every p in 0..size {
    eliminated(damage, x)[p] == rest[p] and (damage[p] == 0 or has_bit(places, p))
  } by {
    points_differ(size, p, q)
    prove p == q or damage[p] == quotient(rest[p], point(size, p) ^ x)
  }

  one_byte_differs(damage, others, q)
  prove eliminated(damage, x) == rest
  prove others[q] == 0 and damage[q] == values[0] ^ value(others, 0)
  prove value(damage, 0) == values[0] by bits
  prove every j in 0..places.count_ones() - 1 {
    value(damage, j + 1) ^ times(value(damage, j), x) == values[j + 1] ^ times(values[j], x)
  } by {
    eliminated_values(damage, x, j)
    prove value(rest, j) == next_values(values, x)[j]
  }

  values_follow(damage, values, x, places.count_ones())
}

proof fn values_follow(damage: [u8], values: [u8], x: u8, count: Int) {
  require count <= values.size, value(damage, 0) == at(values, 0)
  require every j in 0..count - 1 {
    value(damage, j + 1) ^ times(value(damage, j), x) == values[j + 1] ^ times(values[j], x)
  }

  claim every j in 0..count { value(damage, j) == values[j] }
  decreases count

  if count > 1 {
    values_follow(damage, values, x, count - 1)
    prove value(damage, count - 2) == values[count - 2]
    prove value(damage, count - 1) == values[count - 1]
  }
}
