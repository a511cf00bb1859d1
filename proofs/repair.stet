// Ties a single word's repair to the search in proofs/search.stet, and to the answer in code.stet.

part of reed_solomon

// What `find_locator` finds.
spec fn is_found(terms: [u8], degree: Int, size: Int, erasures: u64, s: [u8]) -> Bool {
  erasures.count_ones() <= degree <= 8
    and at(terms, 0) == 1
    and locators.covers(terms, degree, size, erasures)
    and locators.fits(terms, degree, s, 8)
}

spec fn follows(terms: [u8], degree: Int, search: locators.Search) -> Bool {
  degree == search.degree and every i in 0..10 { at(terms, i) == at(search.terms, i) }
}

// The search's remedy is an earlier locator, moved along and divided by its mismatch.
spec fn is_remedy(remedy: [u8], earlier: [u8], mismatch: u8, moves: Int) -> Bool {
  every i in 0..10 { times(at(remedy, i), mismatch) == at(earlier, i - moves) }
}

proof fn remedy_scales(remedy: [u8], earlier: [u8], was: u8, moves: Int, scale: u8) {
  require is_remedy(remedy, earlier, was, moves)
  claim every i in 0..10 {
    times(at(remedy, i), times(scale, was)) == times(at(earlier, i - moves), scale)
  } by {
    field.times_associates(at(remedy, i), was, scale)
  }
}

proof fn remedy_restarts(terms: [u8], before: [u8], mismatch: u8) {
  require mismatch != 0, every i in 0..10 { at(before, i) == at(terms, i) }
  claim is_remedy(locators.moved(terms, field.quotient(1, mismatch)), before, mismatch, 1)

  prove every i in 0..10 {
    times(at(locators.moved(terms, field.quotient(1, mismatch)), i), mismatch) == at(before, i - 1)
  } by {
    field.times_associates(at(terms, i - 1), field.quotient(1, mismatch), mismatch)
  }
}

proof fn remedy_ages(remedy: [u8], earlier: [u8], mismatch: u8, moves: Int) {
  require moves >= 1, is_remedy(remedy, earlier, mismatch, moves)
  claim is_remedy(locators.moved(remedy, 1), earlier, mismatch, moves + 1)
}

// The damage that the syndromes and the erasures allow, if there is any, has just these places.
spec fn is_exact(terms: [u8], degree: Int, size: Int, erasures: u64, s: [u8]) -> Bool {
  opaque

  every damage: List<u8> {
    if damage.size == size and code.explains(damage, s) and is_light(damage, erasures) {
      degree == erasures.count_ones() + errors_in(damage, erasures).count_ones()
        and locators.roots_of(terms, degree, size).count_ones() == degree
    }
  }
}

spec fn errors_in(damage: [u8], erasures: u64) -> u64 { code.differences(damage, []) & ~erasures }

proof fn errors_are_found(damage: [u8], erasures: u64) {
  require damage.size <= 64
  claim locators.are_the_errors(errors_in(damage, erasures), damage, erasures)
}

spec fn is_light(damage: [u8], erasures: u64) -> Bool {
  2 * errors_in(damage, erasures).count_ones() + erasures.count_ones() <= 8
}

proof fn search_ends(start: [u8], terms: [u8], degree: Int, size: Int, erasures: u64, s: [u8]) {
  spec found = locators.search(start, erasures.count_ones(), s, 8)

  require 0 <= size <= 64, erasures.count_ones() <= 8, locators.is_start(start, size, erasures)
  require terms.size == 9, s.size == 8, follows(terms, degree, found)

  claim is_found(terms, degree, size, erasures, s) and is_exact(terms, degree, size, erasures, s)

  locators.search_stays_on_course(start, size, erasures, s, 8)
  prove every p in 0..64 {
    value_at(terms, degree + 1, point(size, p)) == value_at(found.terms, degree + 1, point(size, p))
  } by {
    polynomials.same_values(terms, found.terms, degree + 1, point(size, p))
  }

  prove every m in degree..8 { locators.mismatch(terms, degree + 1, s, m) == 0 } by {
    locators.same_mismatch(terms, found.terms, degree + 1, s, s, m)
  }

  roots = locators.roots_of(terms, degree, size)
  bit_sets.same_members(roots, locators.roots_of(found.terms, degree, size))
  prove every damage: List<u8> {
    if damage.size == size and code.explains(damage, s) and is_light(damage, erasures) {
      degree == erasures.count_ones() + errors_in(damage, erasures).count_ones()
        and roots.count_ones() == degree
    }
  } by {
    errors_are_found(damage, erasures)
    locators.search_succeeds(start, erasures, errors_in(damage, erasures), damage, s)
  }
}

proof fn repairable_is_found(word: [u8], erasures: u64, most: Int, terms: [u8], degree: Int) {
  require word.size <= 64, is_exact(terms, degree, word.size, erasures, code.syndromes_of(word))
  claim if code.is_repairable(word, erasures, most) {
    errors = code.error_count(word, code.repaired(word, erasures, most), erasures)
    degree == erasures.count_ones() + errors
      and errors <= most
      and 2 * errors + erasures.count_ones() <= 8
      and locators.roots_of(terms, degree, word.size).count_ones() == degree
  }

  if not code.is_repairable(word, erasures, most) { return }
  original = code.repaired(word, erasures, most)
  damage = code.sum_of(word, original)
  code.repair_is_within_limit(word, erasures, most)
  code.damage_between(word, original)
  unfold is_exact(terms, degree, word.size, erasures, code.syndromes_of(word))
  prove code.explains(damage, code.syndromes_of(word)) and is_light(damage, erasures)
}

proof fn term_divides(coefficient: u8, i: Int, exponent: Int) {
  require 0 <= i <= 8, 0 <= exponent < 64
  claim times(coefficient, two_to(255 - i * exponent % 255))
    == field.quotient(coefficient, raised(two_to(exponent), i))

  (rest, power) = (i * exponent % 255, raised(two_to(exponent), i))
  polynomials.exponents_multiply(exponent, i)
  field.powers_repeat(rest)
  field.powers_repeat(0)
  field.exponents_add(255 - rest, rest)
  field.times_associates(coefficient, two_to(255 - rest), power)
  field.factor_cancels(
    times(coefficient, two_to(255 - rest)),
    field.quotient(coefficient, power),
    power,
  )
}
