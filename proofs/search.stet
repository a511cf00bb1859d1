// The Berlekamp-Massey search for a locator, which both a single word and a batch follow.

part of locators

// `remedy` is what would cancel a mismatch of 1 at the next step.
pub spec data Search { terms: List<u8>, degree: Int, remedy: List<u8> }

// The search after this step, having started from a locator for `erased` erasures.
pub spec fn search(start: [u8], erased: Int, syndromes: [u8], step: Int) -> Search {
  opaque

  decreases step - erased

  if step <= erased {
    return Search { terms: start, degree: erased, remedy: moved(start, 1) }
  }

  next_search(search(start, erased, syndromes, step - 1), erased, syndromes, step - 1)
}

pub spec fn next_search(now: Search, erased: Int, syndromes: [u8], step: Int) -> Search {
  miss = mismatch(now.terms, now.degree + 1, syndromes, step)
  grows = miss != 0 and 2 * now.degree <= step + erased
  Search {
    terms: corrected(now.terms, now.remedy, miss),
    degree: if grows { step + 1 + erased - now.degree } else { now.degree },
    remedy: if grows { moved(now.terms, quotient(1, miss)) } else { moved(now.remedy, 1) },
  }
}

pub spec fn moved(terms: [u8], scale: u8) -> [u8] {
  opaque

  claim result.size == 10 and every i in 0..10 { result[i] == times(at(terms, i - 1), scale) }

  bytes_by(10, i => times(at(terms, i - 1), scale))
}

pub spec fn corrected(terms: [u8], remedy: [u8], scale: u8) -> [u8] {
  opaque

  claim result.size == 10
  claim every i in 0..10 { result[i] == at(terms, i) ^ times(at(remedy, i), scale) }

  bytes_by(10, i => at(terms, i) ^ times(at(remedy, i), scale))
}

// A polynomial of at most this degree, with a root at each erasure.
pub spec fn covers(terms: [u8], degree: Int, size: Int, erasures: u64) -> Bool {
  terms.size <= 10
    and (every i in degree + 1..10 { at(terms, i) == 0 })
    and has_roots(terms, degree, size, erasures)
}

pub spec fn is_start(terms: [u8], size: Int, erasures: u64) -> Bool {
  at(terms, 0) == 1 and covers(terms, erasures.count_ones(), size, erasures)
}

pub spec fn fits(terms: [u8], degree: Int, syndromes: [u8], end: Int) -> Bool {
  every m in degree..end { mismatch(terms, degree + 1, syndromes, m) == 0 }
}

pub spec fn is_on_course(now: Search, size: Int, erasures: u64, s: [u8], step: Int) -> Bool {
  reach = step + 1 + erasures.count_ones() - now.degree
  erasures.count_ones() <= now.degree <= step
    and at(now.terms, 0) == 1
    and covers(now.terms, now.degree, size, erasures)
    and fits(now.terms, now.degree, s, step)
    and at(now.remedy, 0) == 0
    and covers(now.remedy, reach, size, erasures)
    and fits(now.remedy, reach, s, step)
    and (reach > step or mismatch(now.remedy, reach + 1, s, step) == 1)
}

proof fn moving_covers(terms: [u8], scale: u8, degree: Int, size: Int, erasures: u64) {
  require 0 <= degree <= 8, covers(terms, degree, size, erasures)
  claim covers(moved(terms, scale), degree + 1, size, erasures)

  prove every p in 0..64 {
    if has_bit(erasures, p) {
      p < size and value_at(moved(terms, scale), degree + 2, point(size, p)) == 0
    }
  } by {
    moved_value(terms, scale, moved(terms, scale), degree + 1, point(size, p))
  }
}

proof fn moving_fits(terms: [u8], scale: u8, degree: Int, s: [u8], step: Int) {
  require 0 <= degree <= 8, 0 <= step <= 8, fits(terms, degree, s, step)
  claim fits(moved(terms, scale), degree + 1, s, step + 1)
  claim mismatch(moved(terms, scale), degree + 2, s, step + 1)
    == times(mismatch(terms, degree + 1, s, step), scale)

  moving_terms(terms, scale, moved(terms, scale), degree + 1, s, step)
  prove every m in degree + 1..step + 1 {
    mismatch(moved(terms, scale), degree + 2, s, m) == 0
  } by {
    moving_terms(terms, scale, moved(terms, scale), degree + 1, s, m - 1)
  }
}

proof fn raising_covers(terms: [u8], degree: Int, higher: Int, size: Int, erasures: u64) {
  require 0 <= degree <= higher <= 9, covers(terms, degree, size, erasures)
  claim covers(terms, higher, size, erasures)

  prove every p in 0..64 {
    if has_bit(erasures, p) {
      p < size and value_at(terms, higher + 1, point(size, p)) == 0
    }
  } by {
    polynomials.zeros_at_end(terms, degree + 1, higher + 1, point(size, p))
  }
}

proof fn correcting_covers(a: [u8], b: [u8], scale: u8, degree: Int, size: Int, erasures: u64) {
  require 0 <= degree <= 9, b.size <= 10, covers(a, degree, size, erasures)
  require scale == 0 or covers(b, degree, size, erasures)
  claim covers(corrected(a, b, scale), degree, size, erasures)

  prove every p in 0..64 {
    if has_bit(erasures, p) {
      p < size and value_at(corrected(a, b, scale), degree + 1, point(size, p)) == 0
    }
  } by {
    polynomials.values_add(a, b, scale, corrected(a, b, scale), degree + 1, point(size, p))
  }
}

// Multiplying in one more erasure.
pub proof fn start_grows(terms: [u8], grown: [u8], size: Int, erasures: u64, q: Int) {
  require erasures.count_ones() <= 8, has_bit(erasures, q), q < size, grown.size <= 10
  require is_start(terms, size, without(erasures, q))
  require every i in 0..10 {
    at(grown, i) == at(terms, i) ^ times(at(terms, i - 1), point(size, q))
  }

  claim is_start(grown, size, erasures)

  degree = erasures.count_ones()
  prove every p in 0..64 {
    if has_bit(erasures, p) {
      p < size and value_at(grown, degree + 1, point(size, p)) == 0
    }
  } by {
    x = point(size, p)
    prove p == q or has_bit(without(erasures, q), p)
    polynomials.values_add(terms, moved(terms, 1), point(size, q), grown, degree + 1, x)
    moved_value(terms, 1, moved(terms, 1), degree, x)
    prove at(terms, degree) == 0
    prove value_at(terms, degree + 1, x) == times(value_at(terms, degree, x), x)
    prove value_at(grown, degree + 1, x)
      == times(value_at(terms, degree, x), x) ^ times(value_at(terms, degree, x), point(size, q))
    prove p == q or value_at(terms, degree, x) == 0
  }
}

proof fn step_stays_on_course(now: Search, size: Int, erasures: u64, s: [u8], step: Int) {
  spec next = next_search(now, erasures.count_ones(), s, step)

  require step < 8, is_on_course(now, size, erasures, s, step)

  claim is_on_course(next, size, erasures, s, step + 1)

  reach = step + 1 + erasures.count_ones() - now.degree
  miss = mismatch(now.terms, now.degree + 1, s, step)
  raising_covers(now.terms, now.degree, next.degree, size, erasures)

  correcting_covers(now.terms, now.remedy, miss, next.degree, size, erasures)
  prove every m in next.degree..step + 1 { mismatch(next.terms, next.degree + 1, s, m) == 0 } by {
    mismatches_add(now.terms, now.remedy, miss, next.terms, next.degree + 1, s, m)
    zeros_add_no_mismatch(now.terms, now.degree + 1, next.degree + 1, s, m)
    left = mismatch(now.terms, next.degree + 1, s, m)
    prove left == if m == step { miss } else { 0 }
    if miss != 0 {
      zeros_add_no_mismatch(now.remedy, reach + 1, next.degree + 1, s, m)
    }

    prove times(mismatch(now.remedy, next.degree + 1, s, m), miss) == left
  }

  prove next.terms[0] == at(now.terms, 0) ^ times(at(now.remedy, 0), miss)
  prove at(next.terms, 0) == 1 and at(next.remedy, 0) == 0

  if next.degree > now.degree {
    moving_covers(now.terms, quotient(1, miss), now.degree, size, erasures)
    moving_fits(now.terms, quotient(1, miss), now.degree, s, step)
  } else {
    moving_fits(now.remedy, 1, reach, s, step)
  }
}

pub proof fn search_stays_on_course(start: [u8], size: Int, erasures: u64, s: [u8], step: Int) {
  spec erased = erasures.count_ones()

  require erased <= step <= 8, is_start(start, size, erasures)

  claim is_on_course(search(start, erased, s, step), size, erasures, s, step)

  decreases step

  if step == erased {
    moving_covers(start, 1, erased, size, erasures)
  } else {
    search_stays_on_course(start, size, erasures, s, step - 1)
    step_stays_on_course(search(start, erased, s, step - 1), size, erasures, s, step - 1)
  }
}

// Fitting as many syndromes as there are errors takes a root at each of them.
proof fn fit_finds_errors(
  now: Search,
  erasures: u64,
  errors: u64,
  damage: [u8],
  s: [u8],
  step: Int,
) {
  require damage.size <= 64, lies_in(damage, erasures | errors), explains(damage, s)
  require is_on_course(now, damage.size, erasures, s, step)
  require now.degree + errors.count_ones() <= step <= 8
  claim every p in 0..damage.size {
    damage[p] == 0 or value_at(now.terms, now.degree + 1, point(damage.size, p)) == 0
  }

  claim step == 8 or mismatch(now.terms, now.degree + 1, s, step) == 0

  left = weighted(damage, now.terms, now.degree + 1)
  prove every j in 0..errors.count_ones() { value(left, j) == 0 } by {
    mismatch_is_a_value(damage, now.terms, now.degree + 1, s, j)
  }

  polynomials.light_damage_shows(left, errors, 0)

  if step < 8 {
    mismatch_is_a_value(damage, now.terms, now.degree + 1, s, step - now.degree)
    polynomials.all_zeros(left, damage.size, field.two_to(step - now.degree))
  }
}

pub proof fn degree_stays_low(
  start: [u8],
  erasures: u64,
  errors: u64,
  damage: [u8],
  s: [u8],
  step: Int,
) {
  spec erased = erasures.count_ones()

  require damage.size <= 64, lies_in(damage, erasures | errors), explains(damage, s)
  require erased <= step <= 8, is_start(start, damage.size, erasures)

  claim search(start, erased, s, step).degree <= erased + errors.count_ones()

  decreases step

  if step > erased {
    now = search(start, erased, s, step - 1)
    degree_stays_low(start, erasures, errors, damage, s, step - 1)
    search_stays_on_course(start, damage.size, erasures, s, step - 1)
    if now.degree + errors.count_ones() <= step - 1 {
      fit_finds_errors(now, erasures, errors, damage, s, step - 1)
    }
  }
}

// The places outside the erasures that have damage.
pub spec fn are_the_errors(errors: u64, damage: [u8], erasures: u64) -> Bool {
  every p in 0..64 {
    has_bit(errors, p) == (at(damage, p) != 0 and not has_bit(erasures, p))
  }
}

// Within the limit, the search ends with a root for each erasure and each error, and no others.
pub proof fn search_succeeds(start: [u8], erasures: u64, errors: u64, damage: [u8], s: [u8]) {
  spec found = search(start, erasures.count_ones(), s, 8)

  require damage.size <= 64, are_the_errors(errors, damage, erasures), explains(damage, s)
  require 2 * errors.count_ones() + erasures.count_ones() <= 8
  require is_start(start, damage.size, erasures)

  claim found.degree == erasures.count_ones() + errors.count_ones()
  claim roots_of(found.terms, found.degree, damage.size) == erasures | errors
  claim (erasures | errors).count_ones() == found.degree

  roots = roots_of(found.terms, found.degree, damage.size)

  search_stays_on_course(start, damage.size, erasures, s, 8)
  degree_stays_low(start, erasures, errors, damage, s, 8)
  fit_finds_errors(found, erasures, errors, damage, s, 8)
  roots_are_few(found.terms, found.degree, damage.size, roots)
  bit_sets.same_members(errors & ~erasures, errors)
  bit_sets.subset_is_smaller(erasures | errors, roots)
}
