// A locator is a polynomial with a root at the point of each damaged place. This shows that the
// Berlekamp-Massey search finds it, and that Forney's formula then gives the damage.

part search

import ../code { explains }
import ../field { factor_cancels, factors_swap, quotient, times, times_adds, times_associates }
import ./bit_sets { set_where, without }
import ./polynomials { at, bytes_by, lies_in, point, points_differ, raised, value, value_at }

// Weighs the syndromes from `last` back by a polynomial's first n coefficients. A locator gives 0.
pub spec fn mismatch(terms: [u8], n: Int, syndromes: [u8], last: Int) -> u8 {
  opaque

  decreases n
  claim if n <= 0 { result == 0 }

  if n <= 0 { return 0 }
  mismatch(terms, n - 1, syndromes, last) ^ times(at(terms, n - 1), at(syndromes, last - (n - 1)))
}

pub proof fn same_mismatch(a: [u8], b: [u8], n: Int, s: [u8], t: [u8], last: Int) {
  require every i in 0..n { at(a, i) == at(b, i) }
  require every j in last - n + 1..last + 1 { at(s, j) == at(t, j) }
  claim mismatch(a, n, s, last) == mismatch(b, n, t, last)
  decreases n

  if n > 0 { same_mismatch(a, b, n - 1, s, t, last) }
}

pub proof fn zeros_add_no_mismatch(terms: [u8], from: Int, n: Int, s: [u8], last: Int) {
  require 0 <= from <= n, every i in from..n { at(terms, i) == 0 }
  claim mismatch(terms, n, s, last) == mismatch(terms, from, s, last)
  decreases n

  if n > from { zeros_add_no_mismatch(terms, from, n - 1, s, last) }
}

proof fn mismatches_add(a: [u8], b: [u8], scale: u8, sum: [u8], n: Int, s: [u8], last: Int) {
  require every i in 0..n { at(sum, i) == at(a, i) ^ times(at(b, i), scale) }
  claim mismatch(sum, n, s, last) == mismatch(a, n, s, last) ^ times(mismatch(b, n, s, last), scale)
  decreases n

  unfold mismatch(a, n, s, last)
  unfold mismatch(b, n, s, last)
  unfold mismatch(sum, n, s, last)
  if n > 0 {
    syndrome = at(s, last - (n - 1))
    mismatches_add(a, b, scale, sum, n - 1, s, last)
    times_adds(at(a, n - 1), times(at(b, n - 1), scale), syndrome)
    times_adds(mismatch(b, n - 1, s, last), times(at(b, n - 1), syndrome), scale)
    factors_swap(at(b, n - 1), scale, syndrome)
  }
}

// `moved` has each coefficient one further along, times `scale`.
proof fn moving_terms(terms: [u8], scale: u8, moved: [u8], n: Int, s: [u8], last: Int) {
  require n >= 0, every i in 0..n + 1 { at(moved, i) == times(at(terms, i - 1), scale) }
  claim mismatch(moved, n + 1, s, last + 1) == times(mismatch(terms, n, s, last), scale)
  decreases n

  if n > 0 {
    syndrome = at(s, last - (n - 1))
    moving_terms(terms, scale, moved, n - 1, s, last)
    times_adds(mismatch(terms, n - 1, s, last), times(at(terms, n - 1), syndrome), scale)
    factors_swap(at(terms, n - 1), scale, syndrome)
  }
}

proof fn moved_value(terms: [u8], scale: u8, moved: [u8], n: Int, x: u8) {
  require n >= 0, every i in 0..n + 1 { at(moved, i) == times(at(terms, i - 1), scale) }
  claim value_at(moved, n + 1, x) == times(value_at(terms, n, x), scale)
  decreases n

  if n > 0 {
    moved_value(terms, scale, moved, n - 1, x)
    times_adds(times(value_at(terms, n - 1, x), x), at(terms, n - 1), scale)
    factors_swap(value_at(terms, n - 1, x), scale, x)
  }
}

// Multiplies each byte of damage by a polynomial's value at its point.
spec fn weighted(damage: [u8], terms: [u8], n: Int) -> [u8] {
  opaque

  claim result.size == damage.size
  claim every p in 0..damage.size {
    result[p] == times(damage[p], value_at(terms, n, point(damage.size, p)))
  }

  bytes_by(damage.size, p => times(at(damage, p), value_at(terms, n, point(damage.size, p))))
}

// A mismatch comes only from the damage that isn't at the polynomial's roots.
proof fn mismatch_is_a_value(damage: [u8], terms: [u8], n: Int, s: [u8], j: Int) {
  require damage.size <= 64, n >= 0, 0 <= j <= 9 - n
  require every i in j..j + n { value(damage, i) == at(s, i) }
  claim mismatch(terms, n, s, j + n - 1) == value(weighted(damage, terms, n), j)
  decreases n

  if n == 0 {
    polynomials.all_zeros(weighted(damage, terms, n), damage.size, field.two_to(j))
    return
  }

  mismatch_is_a_value(damage, terms, n - 1, s, j + 1)
  prove every p in 0..damage.size {
    weighted(damage, terms, n)[p]
      == times(weighted(damage, terms, n - 1)[p], point(damage.size, p))
        ^ times(damage[p], at(terms, n - 1))
  } by {
    x = point(damage.size, p)
    unfold value_at(terms, n, x)
    times_adds(times(value_at(terms, n - 1, x), x), at(terms, n - 1), damage[p])
    times_associates(damage[p], value_at(terms, n - 1, x), x)
  }

  shorter = weighted(damage, terms, n - 1)
  polynomials.values_step(shorter, damage, at(terms, n - 1), weighted(damage, terms, n), j)
}

pub spec fn has_roots(terms: [u8], degree: Int, size: Int, places: u64) -> Bool {
  every p in 0..64 {
    if has_bit(places, p) {
      p < size and value_at(terms, degree + 1, point(size, p)) == 0
    }
  }
}

// Divides a polynomial by the factor that has a root at x.
spec fn without_root(terms: [u8], x: u8) -> [u8] {
  opaque

  claim every i in 0..10 { at(result, i) == value_at(terms, i + 1, x) }

  bytes_by(10, i => value_at(terms, i + 1, x))
}

proof fn root_divides(terms: [u8], n: Int, x: u8, y: u8) {
  require 0 <= n <= 9
  claim value_at(terms, n + 1, y) ^ value_at(terms, n + 1, x)
    == times(value_at(without_root(terms, x), n, y), y ^ x)
  decreases n

  if n > 0 {
    (lower, last) = (value_at(without_root(terms, x), n - 1, y), value_at(terms, n, x))
    root_divides(terms, n - 1, x, y)
    times_adds(value_at(terms, n, y), last, y)
    times_adds(times(lower, y), last, y ^ x)
    times_adds(y, x, last)
    factors_swap(lower, y, y ^ x)
    prove times(last, y ^ x) == times(last, y) ^ times(last, x)
    prove times(value_at(terms, n, y), y) ^ times(last, x)
      == times(times(lower, y) ^ last, y ^ x) by bits
    prove value_at(terms, n + 1, y) ^ value_at(terms, n + 1, x)
      == times(value_at(terms, n, y), y) ^ times(last, x) by bits
  }
}

proof fn other_roots_remain(terms: [u8], degree: Int, size: Int, places: u64, q: Int) {
  require 0 <= degree <= 8, size <= 64, has_roots(terms, degree, size, places), has_bit(places, q)

  spec rest = without_root(terms, point(size, q))
  claim has_roots(rest, degree - 1, size, without(places, q)) and at(rest, 0) == at(terms, 0)

  unfold value_at(terms, 1, point(size, q))
  prove every p in 0..64 {
    if has_bit(without(places, q), p) { p < size and value_at(rest, degree, point(size, p)) == 0 }
  } by {
    root_divides(terms, degree, point(size, q), point(size, p))
    points_differ(size, p, q)
  }
}

proof fn roots_are_few(terms: [u8], degree: Int, size: Int, places: u64) {
  require 0 <= degree <= 8, size <= 64, has_roots(terms, degree, size, places), at(terms, 0) == 1
  claim places.count_ones() <= degree
  decreases degree

  if places == 0 { return }
  q = places.trailing_zeros()
  other_roots_remain(terms, degree, size, places, q)
  roots_are_few(without_root(terms, point(size, q)), degree - 1, size, without(places, q))
}

pub spec fn roots_of(terms: [u8], degree: Int, size: Int) -> u64 {
  opaque

  claim every p in 0..64 {
    has_bit(result, p) == (p < size and value_at(terms, degree + 1, point(size, p)) == 0)
  }

  set_where(p => p < size and value_at(terms, degree + 1, point(size, p)) == 0)
}

// The codec evaluates a polynomial from its other end, at 1 / x.
pub spec fn inverse_value(terms: [u8], n: Int, x: u8) -> u8 {
  opaque

  decreases n
  claim if n <= 0 { result == 0 }

  if n <= 0 {
    0
  } else {
    inverse_value(terms, n - 1, x) ^ quotient(at(terms, n - 1), raised(x, n - 1))
  }
}

pub proof fn inverse_value_scales(terms: [u8], n: Int, x: u8) {
  require n >= 0, x != 0
  claim times(inverse_value(terms, n, x), raised(x, n)) == times(value_at(terms, n, x), x)
  decreases n

  if n > 0 {
    inverse_value_scales(terms, n - 1, x)
    last = quotient(at(terms, n - 1), raised(x, n - 1))
    times_adds(inverse_value(terms, n - 1, x), last, raised(x, n - 1))
    times_associates(inverse_value(terms, n, x), raised(x, n - 1), x)
  }
}

// A polynomial that has a root for each of its degrees, and fits all eight syndromes.
pub spec fn is_locator(terms: [u8], size: Int, places: u64, syndromes: [u8]) -> Bool {
  degree = places.count_ones()
  degree <= 8
    and at(terms, 0) == 1
    and has_roots(terms, degree, size, places)
    and every m in degree..8 { mismatch(terms, degree + 1, syndromes, m) == 0 }
}

proof fn first_term_counts(terms: [u8], n: Int, s: [u8], t: [u8], last: Int) {
  require n >= 1, at(terms, 0) == 1, every j in last - n + 1..last { at(s, j) == at(t, j) }
  claim mismatch(terms, n, s, last) ^ mismatch(terms, n, t, last) == at(s, last) ^ at(t, last)
  decreases n

  unfold mismatch(terms, n, s, last)
  unfold mismatch(terms, n, t, last)
  if n > 1 { first_term_counts(terms, n - 1, s, t, last) }
}

proof fn same_first_term(terms: [u8], n: Int, s: [u8], t: [u8], last: Int) {
  require n >= 1, at(terms, 0) == 1, every j in last - n + 1..last { at(s, j) == at(t, j) }
  require mismatch(terms, n, s, last) == 0, mismatch(terms, n, t, last) == 0
  claim at(s, last) == at(t, last)

  first_term_counts(terms, n, s, t, last)
}

proof fn later_values_fit(terms: [u8], places: u64, s: [u8], damage: [u8], end: Int) {
  require damage.size <= 64, is_locator(terms, damage.size, places, s), lies_in(damage, places)
  require end <= 8, every j in 0..places.count_ones() { value(damage, j) == at(s, j) }
  claim every j in 0..end { value(damage, j) == at(s, j) }
  decreases end

  degree = places.count_ones()
  if end <= degree { return }
  later_values_fit(terms, places, s, damage, end - 1)
  values = bytes_by(8, j => value(damage, j))
  mismatch_is_a_value(damage, terms, degree + 1, values, end - 1 - degree)
  polynomials.all_zeros(
    weighted(damage, terms, degree + 1),
    damage.size,
    field.two_to(end - 1 - degree),
  )

  // Both lists fit the locator here, and they agree before here.
  prove mismatch(terms, degree + 1, values, end - 1) == 0
  prove mismatch(terms, degree + 1, s, end - 1) == 0
  same_first_term(terms, degree + 1, s, values, end - 1)
  prove value(damage, end - 1) == at(s, end - 1)
}

// Some damage at a locator's roots explains the syndromes.
pub proof fn located_damage_exists(terms: [u8], size: Int, places: u64, s: [u8]) {
  require 0 <= size <= 64, s.size == 8, is_locator(terms, size, places, s)
  claim lies_in(polynomials.solution(size, places, s), places)
  claim explains(polynomials.solution(size, places, s), s)

  polynomials.solution_fits(size, places, s)
  later_values_fit(terms, places, s, polynomials.solution(size, places, s), 8)
}

pub spec fn odd_terms(terms: [u8]) -> [u8] {
  opaque

  claim every i in 0..10 {
    at(result, i) == if i % 2 == 1 { at(terms, i) } else { 0 }
  }

  bytes_by(10, i => if i % 2 == 1 { at(terms, i) } else { 0 })
}

proof fn slope_is_odd_terms(terms: [u8], n: Int, x: u8) {
  require 0 <= n <= 9
  claim value_at(without_root(terms, x), n, x)
    == value_at(odd_terms(terms), n, x) ^ if n % 2 == 1 { value_at(terms, n, x) } else { 0 }
  decreases n

  if n > 0 {
    slope_is_odd_terms(terms, n - 1, x)
    unfold value_at(without_root(terms, x), n, x)
    unfold value_at(odd_terms(terms), n, x)
    unfold value_at(terms, n, x)
    prove at(without_root(terms, x), n - 1) == value_at(terms, n, x)
    times_adds(value_at(odd_terms(terms), n - 1, x), value_at(terms, n - 1, x), x)
    if n % 2 == 1 {
      prove value_at(odd_terms(terms), n, x) == times(value_at(without_root(terms, x), n - 1, x), x)
    } else {
      prove value_at(without_root(terms, x), n, x) == value_at(odd_terms(terms), n, x) by bits
    }
  }
}

proof fn evaluator_is_a_mismatch(terms: [u8], s: [u8], evaluator: [u8], n: Int, x: u8) {
  require 0 <= n <= 8, every i in 0..n { at(evaluator, i) == mismatch(terms, i + 1, s, i) }
  claim value_at(evaluator, n, x) == mismatch(without_root(terms, x), n, s, n - 1)
  decreases n

  if n == 0 { return }
  rest = without_root(terms, x)
  moved = bytes_by(10, i => at(rest, i - 1))
  evaluator_is_a_mismatch(terms, s, evaluator, n - 1, x)

  mismatches_add(terms, moved, x, rest, n, s, n - 1)
  moving_terms(rest, 1, moved, n - 1, s, n - 2)
}

proof fn no_root_is_double(terms: [u8], size: Int, places: u64, q: Int) {
  require size <= 64, has_bit(places, q), places.count_ones() <= 8, at(terms, 0) == 1
  require has_roots(terms, places.count_ones(), size, places)
  claim value_at(without_root(terms, point(size, q)), places.count_ones(), point(size, q)) != 0

  rest = without_root(terms, point(size, q))
  other_roots_remain(terms, places.count_ones(), size, places, q)
  if value_at(rest, places.count_ones(), point(size, q)) == 0 {
    roots_are_few(rest, places.count_ones() - 1, size, places)
  }
}

pub proof fn forney(terms: [u8], places: u64, s: [u8], damage: [u8], evaluator: [u8], q: Int) {
  spec degree = places.count_ones()
  spec x = point(damage.size, q)
  spec slope = inverse_value(odd_terms(terms), degree + 1, x)

  require damage.size <= 64, is_locator(terms, damage.size, places, s), has_bit(places, q)
  require lies_in(damage, places), explains(damage, s)
  require every i in 0..degree { at(evaluator, i) == mismatch(terms, i + 1, s, i) }

  claim slope != 0 and times(at(damage, q), slope) == inverse_value(evaluator, degree, x)

  rest = without_root(terms, x)
  height = value_at(rest, degree, x)
  other_roots_remain(terms, degree, damage.size, places, q)
  no_root_is_double(terms, damage.size, places, q)

  // Only the damage at q is left when the other roots weigh it.
  evaluator_is_a_mismatch(terms, s, evaluator, degree, x)
  mismatch_is_a_value(damage, rest, degree, s, 0)

  polynomials.value_of_one_byte(weighted(damage, rest, degree), q, 0)
  prove value_at(evaluator, degree, x) == times(damage[q], height)

  slope_is_odd_terms(terms, degree + 1, x)
  prove value_at(terms, degree + 1, x) == 0 and at(rest, degree) == 0
  prove value_at(rest, degree + 1, x) == times(height, x)
  prove value_at(odd_terms(terms), degree + 1, x) == times(height, x)
  inverse_value_scales(odd_terms(terms), degree + 1, x)
  times_associates(slope, raised(x, degree), x)
  factor_cancels(times(slope, raised(x, degree)), times(height, x), x)

  inverse_value_scales(evaluator, degree, x)
  times_associates(damage[q], height, x)
  times_associates(damage[q], slope, raised(x, degree))
  factor_cancels(times(damage[q], slope), inverse_value(evaluator, degree, x), raised(x, degree))
}
