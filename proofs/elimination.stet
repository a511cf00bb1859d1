// Why Gaussian elimination finds the damage at a list of places. This is about one word, and
// batch_repair.stet does it for 64 at once.

import ../code { explains }
import ../field { times, times_associates, two_to }
import ./bit_sets { count_in }
import ./polynomials { at, bytes_by, eliminated, lies_in, point, solution, value }

// The exponents of a set's places before `end`, in rising order.
pub spec fn nth_exponent(places: u64, size: Int, end: Int, n: Int) -> u8 {
  opaque

  require end <= size <= 64
  decreases end

  if end <= 0 { return 0 }
  if not has_bit(places, end - 1) { return nth_exponent(places, size, end - 1, n) }
  if n == 0 { u8(size - end) } else { nth_exponent(places, size, end - 1, n - 1) }
}

pub proof fn skipping_places(places: u64, size: Int, from: Int, end: Int) {
  require 0 <= from <= end <= size <= 64, every p in from..end { not has_bit(places, p) }
  claim every n in 0..8 {
    nth_exponent(places, size, end, n) == nth_exponent(places, size, from, n)
  }

  claim count_in(places, 0, end) == count_in(places, 0, from)
  decreases end

  if end == from { return }
  skipping_places(places, size, from, end - 1)
}

proof fn exponents_rise(places: u64, size: Int, end: Int, a: Int, b: Int) {
  require end <= size <= 64, 0 <= a <= b < count_in(places, 0, end)
  claim size - end <= nth_exponent(places, size, end, b) < size
  claim a == b or nth_exponent(places, size, end, a) < nth_exponent(places, size, end, b)
  decreases end

  if not has_bit(places, end - 1) {
    exponents_rise(places, size, end - 1, a, b)
  } else if b > 0 {
    exponents_rise(places, size, end - 1, max(a - 1, 0), b - 1)
  }
}

pub proof fn place_is_listed(places: u64, size: Int, end: Int, p: Int) {
  require p < end <= size <= 64, has_bit(places, p)
  claim count_in(places, p + 1, end) < count_in(places, 0, end)
  claim nth_exponent(places, size, end, count_in(places, p + 1, end)) == size - 1 - p
  decreases end

  if p < end - 1 { place_is_listed(places, size, end - 1, p) }
}

pub spec fn is_rising(exponents: [u8], count: Int, size: Int) -> Bool {
  every b in 0..count {
    at(exponents, b) < size and every a in 0..b { at(exponents, a) < at(exponents, b) }
  }
}

spec fn is_listed(exponents: [u8], count: Int, exponent: Int) -> Bool {
  decreases count

  count > 0 and (at(exponents, count - 1) == exponent or is_listed(exponents, count - 1, exponent))
}

proof fn listed_means_any(exponents: [u8], count: Int, exponent: Int) {
  claim is_listed(exponents, count, exponent) == any n in 0..count { at(exponents, n) == exponent }
  decreases count

  if count > 0 { listed_means_any(exponents, count - 1, exponent) }
}

// The exponents are those of `count` places, which have all of the damage.
pub spec fn lists(exponents: [u8], count: Int, damage: [u8]) -> Bool {
  opaque

  0 <= count <= 8
    and damage.size <= 64
    and is_rising(exponents, count, damage.size)
    and every p in 0..damage.size {
      damage[p] == 0 or is_listed(exponents, count, damage.size - 1 - p)
    }
}

pub proof fn exponents_list_damage(exponents: [u8], places: u64, damage: [u8]) {
  spec size = damage.size
  spec count = count_in(places, 0, size)

  require size <= 64, count <= 8, lies_in(damage, places)
  require every n in 0..8 { at(exponents, n) == nth_exponent(places, size, size, n) }

  claim lists(exponents, count, damage) and is_rising(exponents, count, size)

  prove every b in 0..count { at(exponents, b) < size } by {
    exponents_rise(places, size, size, b, b)
  }

  prove every b in 0..count {
    every a in 0..b { at(exponents, a) < at(exponents, b) }
  } by {
    exponents_rise(places, size, size, a, b)
  }

  prove every p in 0..size { damage[p] == 0 or is_listed(exponents, count, size - 1 - p) } by {
    place_is_listed(places, size, size, p)
    listed_means_any(exponents, count, size - 1 - p)
  }
}

// Syndrome j, once the first n places have been taken out.
pub spec fn reduced(s: [u8], exponents: [u8], n: Int, j: Int) -> u8 {
  opaque

  decreases n
  claim if n <= 0 { result == at(s, j) }

  if n <= 0 { return at(s, j) }
  reduced(s, exponents, n - 1, j)
    ^ times(reduced(s, exponents, n - 1, j - 1), two_to(at(exponents, n - 1)))
}

// Taking out those places multiplies the damage at x by this.
pub spec fn gaps(exponents: [u8], n: Int, x: u8) -> u8 {
  opaque

  decreases n
  claim if n <= 0 { result == 1 }

  if n <= 0 {
    1
  } else {
    times(gaps(exponents, n - 1, x), x ^ two_to(at(exponents, n - 1)))
  }
}

proof fn listed_places_vanish(exponents: [u8], n: Int, m: Int) {
  require 0 <= m < n
  claim gaps(exponents, n, two_to(at(exponents, m))) == 0
  decreases n

  if m < n - 1 { listed_places_vanish(exponents, n - 1, m) }
}

spec fn thinned(damage: [u8], exponents: [u8], n: Int) -> [u8] {
  opaque

  claim result.size == damage.size
  claim every p in 0..damage.size {
    result[p] == times(damage[p], gaps(exponents, n, point(damage.size, p)))
  }

  bytes_by(damage.size, p => times(at(damage, p), gaps(exponents, n, point(damage.size, p))))
}

// If the earlier syndromes are the damage's, then syndrome j is just when its reduced form is.
proof fn reducing_thins(s: [u8], exponents: [u8], damage: [u8], n: Int, j: Int) {
  require damage.size <= 64, 0 <= n <= j < 8, every i in 0..j { at(s, i) == value(damage, i) }
  claim (reduced(s, exponents, n, j) == value(thinned(damage, exponents, n), j - n))
    == (at(s, j) == value(damage, j))
  decreases n

  if n == 0 {
    prove thinned(damage, exponents, 0) == damage
    return
  }

  x = two_to(at(exponents, n - 1))
  before = thinned(damage, exponents, n - 1)
  reducing_thins(s, exponents, damage, n - 1, j)
  reducing_thins(s, exponents, damage, n - 1, j - 1)
  prove every p in 0..damage.size {
    thinned(damage, exponents, n)[p] == eliminated(before, x)[p]
  } by {
    y = point(damage.size, p)
    unfold gaps(exponents, n, y)
    times_associates(damage[p], gaps(exponents, n - 1, y), y ^ x)
  }

  polynomials.eliminated_values(before, x, j - n)
  field.sum_cancels(
    reduced(s, exponents, n - 1, j),
    value(before, j - n + 1),
    times(value(before, j - n), x),
  )
}

proof fn nothing_is_left(exponents: [u8], count: Int, damage: [u8], n: Int, j: Int) {
  require lists(exponents, count, damage), count <= n <= 8, 0 <= j < 8
  claim value(thinned(damage, exponents, n), j) == 0

  prove every m in 0..count { gaps(exponents, n, two_to(at(exponents, m))) == 0 } by {
    listed_places_vanish(exponents, n, m)
  }

  prove every p in 0..damage.size { thinned(damage, exponents, n)[p] == 0 } by {
    listed_means_any(exponents, count, damage.size - 1 - p)
  }

  polynomials.all_zeros(thinned(damage, exponents, n), damage.size, two_to(j))
}

// The damage explains the syndromes just if the elimination leaves nothing of the later ones.
pub proof fn leftovers_tell(
  s: [u8],
  exponents: [u8],
  count: Int,
  damage: [u8],
  most: Int,
  end: Int,
) {
  require lists(exponents, count, damage), damage.size <= 64, 0 <= count <= most <= 8, end <= 8
  require every j in 0..count { at(s, j) == value(damage, j) }
  claim (every j in count..end { reduced(s, exponents, min(most, j), j) == 0 })
    == every j in 0..end { value(damage, j) == at(s, j) }
  decreases end

  if end <= count { return }
  (j, n) = (end - 1, min(most, end - 1))
  leftovers_tell(s, exponents, count, damage, most, j)
  nothing_is_left(exponents, count, damage, n, j - n)
  if (every i in 0..j { value(damage, i) == at(s, i) }) {
    reducing_thins(s, exponents, damage, n, j)
  }
}

// The damage at the nth of the listed places.
pub spec fn amount(exponents: [u8], count: Int, damage: [u8], n: Int) -> u8 {
  if n < count { at(damage, damage.size - 1 - at(exponents, n)) } else { 0 }
}

// What the first m places add to sum j.
pub spec fn share(exponents: [u8], count: Int, damage: [u8], m: Int, j: Int) -> u8 {
  opaque

  decreases m

  if m <= 0 { return 0 }
  share(exponents, count, damage, m - 1, j) ^ times(
    amount(exponents, count, damage, m - 1),
    gaps(exponents, j, two_to(at(exponents, m - 1))),
  )
}

pub proof fn earlier_places_have_no_share(
  exponents: [u8],
  count: Int,
  damage: [u8],
  m: Int,
  j: Int,
) {
  require m <= j
  claim share(exponents, count, damage, m, j) == 0
  decreases m

  if m > 0 {
    earlier_places_have_no_share(exponents, count, damage, m - 1, j)
    listed_places_vanish(exponents, j, m - 1)
  }
}

spec fn listed_part(word: [u8], exponents: [u8], m: Int) -> [u8] {
  opaque

  claim result.size == word.size
  claim every p in 0..word.size {
    result[p] == if is_listed(exponents, m, word.size - 1 - p) { word[p] } else { 0 }
  }

  bytes_by(word.size, p => if is_listed(exponents, m, word.size - 1 - p) { at(word, p) } else { 0 })
}

proof fn shares_add_up(exponents: [u8], count: Int, damage: [u8], m: Int, j: Int) {
  require damage.size <= 64, is_rising(exponents, count, damage.size), 0 <= m <= 8, count >= 0

  spec word = thinned(damage, exponents, j)
  claim share(exponents, count, damage, m, j)
    == value(listed_part(word, exponents, min(m, count)), 0)

  decreases m

  unfold share(exponents, count, damage, m, j)
  if m == 0 {
    polynomials.all_zeros(listed_part(word, exponents, 0), word.size, two_to(0))
    return
  }

  shares_add_up(exponents, count, damage, m - 1, j)
  if m <= count {
    place = damage.size - 1 - at(exponents, m - 1)
    listed_means_any(exponents, m - 1, at(exponents, m - 1))
    prove listed_part(word, exponents, m - 1)[place] == 0
    prove listed_part(word, exponents, m)[place] == word[place]
    polynomials.one_byte_differs(
      listed_part(word, exponents, m),
      listed_part(word, exponents, m - 1),
      place,
    )
  }
}

pub proof fn sums_are_shares(
  s: [u8],
  exponents: [u8],
  count: Int,
  damage: [u8],
  most: Int,
  j: Int,
) {
  require lists(exponents, count, damage), explains(damage, s), count <= most <= 8, 0 <= j < 8
  claim reduced(s, exponents, j, j) == share(exponents, count, damage, most, j)

  unfold lists(exponents, count, damage)
  reducing_thins(s, exponents, damage, j, j)
  shares_add_up(exponents, count, damage, most, j)
}

// No other damage to those places has the same syndromes.
pub proof fn solution_is_the_damage(damage: [u8], places: u64, s: [u8]) {
  require damage.size <= 64, s.size == 8, places.count_ones() <= 8
  require every p in damage.size..64 { not has_bit(places, p) }
  require lies_in(damage, places), explains(damage, s)
  claim solution(damage.size, places, s) == damage

  found = solution(damage.size, places, s)
  gap = code.sum_of(found, damage)
  polynomials.solution_fits(damage.size, places, s)
  prove every j in 0..places.count_ones() { value(gap, j) == 0 } by {
    polynomials.values_add(found, damage, 1, gap, damage.size, two_to(j))
    prove value(found, j) == s[j] and value(damage, j) == at(s, j)
    prove value(gap, j) == value(found, j) ^ value(damage, j)
  }

  polynomials.light_damage_shows(gap, places, 0)
  prove every p in 0..damage.size { found[p] == damage[p] } by { prove gap[p] == 0 }
}
