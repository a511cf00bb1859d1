// Reed-Solomon codes over GF(256) with eight parity bytes, for words of 16, 24, … or 64 bytes.
//
// A word is its data and then its parity. Read as a polynomial with the highest coefficient first,
// it has the roots 2^0 to 2^7. The parity is stored XORed with a fixed mask.
//
// An error is a wrong byte in an unknown place, and an erasure is a place that's known to be
// suspect. A word is always repaired if 2 * errors + erasures <= 8.

pub module

part proofs/parity, proofs/repair

import masks
import ./code { is_codeword }
import ./field { times, two_to }
import ./proofs/bit_sets
import ./proofs/locators { inverse_value }
import ./proofs/polynomials { at, bytes_by, carried, point, raised, value, value_at }

pub const parity_size = 8
pub const max_word_size = 64

// Without a mask, a stretch of disc that reads as zeros would pass for a sound word. Its bytes all
// differ, so that no repeated byte looks like the parity of silence either.
internal const parity_mask: u64 = 0x9e37_79b9_7f4a_7c15

pub type ErrorCount = Int where 0 <= it <= parity_size / 2

// `repaired` holds the number of errors that were found outside the erasures.
pub type Outcome = sound | repaired(ErrorCount) | beyond_repair

internal type WordSize = Int where parity_size < it <= max_word_size
type Exponent = Int where 0 <= it < max_word_size
type Degree = Int where 0 <= it <= parity_size

// The lowest coefficient comes first.
type Polynomial = [u8; parity_size + 1]

pub fn is_word_size(size: Int) -> Bool { parity_size < size <= max_word_size and size % 8 == 0 }

// Overwrites the last eight bytes of a word with the parity of the rest.
pub inline fn seal(edit word: [u8]) {
  require is_word_size(word.size)
  claim word == code.with_parity((old word)[..word.size - parity_size])

  spec before = word
  parity = parity_of(word)
  word.store_le64(word.size - parity_size, parity)
  proof parity_seals(before, word, parity)
}

pub inline fn is_sound(word: [u8]) -> Bool {
  require is_word_size(word.size)
  claim result == is_codeword(word)

  residue(word) == 0
}

// Repairs a word in place, or leaves it as it was. Bit i of `erasures` marks word[i] as suspect.
//
// Damage beyond the limit is usually refused, but can be mistaken for lighter damage to another
// word. That's likelier the more parity a repair uses up, and is certain with eight erasures. A
// lower `max_errors` leaves more parity to check the repair.
pub inline fn repair(edit word: [u8], erasures: u64 = 0, max_errors: ErrorCount = 4) -> Outcome {
  require is_word_size(word.size), erasures.bit_width() <= word.size
  claim result is :repaired(_) or word == old word
  claim if result is :repaired(errors) {
    errors <= max_errors and 2 * errors + erasures.count_ones() <= parity_size
  }

  // Every mix of errors and erasures within the limit is repaired, and nothing else is.
  claim word == code.repaired(old word, erasures, max_errors)
  claim (result is :sound) == is_codeword(old word)
  claim (result is :beyond_repair)
    == not (is_codeword(old word) or code.is_repairable(old word, erasures, max_errors))
  claim if result is :repaired(errors) { errors == code.error_count(old word, word, erasures) }

  // A sound word costs only its parity check.
  claim if is_codeword(old word) { repair_damage never called }

  damage = residue(word)
  proof if damage == 0 { code.sound_word_is_kept(word, erasures, max_errors) }
  if damage == 0 { :sound } else { repair_damage(edit word, damage, erasures, max_errors) }
}

fn repair_damage(edit word: [u8], damage: u64, erasures: u64, max_errors: ErrorCount) -> Outcome {
  require is_word_size(word.size), erasures.bit_width() <= word.size
  proved require every j in 0..8 { packed_value(damage, j) == code.syndrome(word, j) }
  claim word == code.repaired(old word, erasures, max_errors)
  claim result is not :sound
  claim (result is :repaired(_)) == code.is_repairable(old word, erasures, max_errors)
  claim if result is :repaired(errors) {
    errors == code.error_count(old word, word, erasures)
      and errors <= max_errors
      and 2 * errors + erasures.count_ones() <= parity_size
  } else {
    word == old word
  }

  erasure_count = erasures.count_ones()
  if erasure_count > parity_size { return :beyond_repair }

  syndromes = syndromes_of(damage)
  (locator, degree) = find_locator(syndromes, erasures, word.size)
  prove syndromes == code.syndromes_of(word)
  proof repairable_is_found(word, erasures, max_errors, locator, degree)
  errors = degree - erasure_count
  if errors > max_errors or 2 * errors + erasure_count > parity_size { return :beyond_repair }

  // With no errors, the locator's roots are just the erasures, so there's no need to search.
  places = if errors == 0 { erasures } else { find_places(locator, degree, word.size) }
  if places.count_ones() != degree { return :beyond_repair }

  proof {
    bit_sets.subset_is_smaller(erasures, places)
    bit_sets.same_members(erasures | places, places)
    bit_sets.counts_add(erasures, places)
    locators.located_damage_exists(locator, word.size, places, syndromes)
  }

  correct(edit word, places, locator, syndromes)
  proof {
    undone = polynomials.solution(word.size, places, syndromes)
    code.damage_is_undone(old word, undone, places, word, erasures, max_errors)
  }

  :repaired(errors)
}

// Returns the word's value at each of the generator's roots, which is also its residue's value.
internal fn syndromes_of(damage: u64) -> [u8; parity_size] {
  claim every j in 0..8 { result[j] == packed_value(damage, j) }

  var syndromes = u64(0)
  for n in 0..16 {
    proof one_more_half(syndromes, damage, n)
    syndromes ^= values_at_roots[n][Int((damage >> (4 * n)) & 15)]
  }

  syndromes.le_bytes()
}

// Returns the polynomial that has a root for each damaged place, and how many roots it should have.
// This is the Berlekamp-Massey algorithm, started from the roots of the erasures.
fn find_locator(
  syndromes: [u8; parity_size],
  erasures: u64,
  size: WordSize,
) -> (Polynomial, Degree) {
  require erasures.bit_width() <= size, erasures.count_ones() <= parity_size
  claim result.1 >= erasures.count_ones()
  claim is_found(result.0, result.1, size, erasures, syndromes)
  claim is_exact(result.0, result.1, size, erasures, syndromes)

  var locator: Polynomial = [1, 0, 0, 0, 0, 0, 0, 0, 0]
  var erasure_count = 0, rest = erasures
  while rest != 0 {
    invariant erasure_count + rest.count_ones() == erasures.count_ones()
    invariant rest.bit_width() <= size
    invariant rest & ~erasures == 0 and (erasures ^ rest).count_ones() == erasure_count
    invariant locators.is_start(locator, size, erasures ^ rest)

    spec (shorter, done, place) = (locator, erasures ^ rest, rest.trailing_zeros())
    exponent = size - 1 - rest.trailing_zeros()
    rest &= rest - 1
    erasure_count += 1
    for i in reverse 0..erasure_count {
      invariant every n in 0..9 {
        locator[n] == shorter[n] ^ if n > i { times(shorter[n - 1], two_to(exponent)) } else { 0 }
      }

      locator[i + 1] ^= field.multiply_by_power(locator[i], exponent)
    }

    proof {
      prove has_bit(erasures ^ rest, place)
        and done == (erasures ^ rest) & ~(u64(1) <<% place) by bits
      bit_sets.same_members(done, bit_sets.without(erasures ^ rest, place))
      locators.start_grows(shorter, locator, size, erasures ^ rest, place)
    }
  }

  // `earlier` is the locator from before its degree last grew, which was `age` steps ago.
  var degree = erasure_count
  var earlier = locator, earlier_degree = degree, earlier_mismatch = u8(1), age = 0
  spec start = locator
  proof unfold locators.search(start, erasure_count, syndromes, erasure_count)
  for step in erasure_count..parity_size {
    spec now = locators.search(start, erasure_count, syndromes, step)

    invariant erasure_count <= degree <= step and earlier_degree >= 0 and age >= 0
    invariant degree + earlier_degree + age == step + erasure_count and earlier_mismatch != 0
    invariant follows(locator, degree, now)
      and is_remedy(now.remedy, earlier, earlier_mismatch, age + 1)
    invariant every i in earlier_degree + 1..9 { earlier[i] == 0 }

    proof {
      unfold locators.search(start, erasure_count, syndromes, step + 1)
      locators.search_stays_on_course(start, size, erasures, syndromes, step)
      locators.same_mismatch(locator, now.terms, degree + 1, syndromes, syndromes, step)
      remedy_ages(now.remedy, earlier, earlier_mismatch, age + 1)
    }

    age += 1
    mismatch = mismatch_at(step, locator, degree + 1, syndromes)
    if mismatch == 0 { continue }

    before = locator
    scale = field.divide(mismatch, earlier_mismatch)
    proof remedy_scales(now.remedy, earlier, earlier_mismatch, age, scale)
    proof remedy_restarts(now.terms, before, mismatch)
    add_multiple(edit locator, earlier, earlier_degree, age, scale)
    if earlier_degree + age > degree {
      (degree, earlier_degree) = (earlier_degree + age, degree)
      (earlier, earlier_mismatch, age) = (before, mismatch, 0)
    }
  }

  proof search_ends(start, locator, degree, size, erasures, syndromes)
  (locator, degree)
}

// Weighs the syndromes from `last` back by the locator's first few terms.
inline fn mismatch_at(
  last: Int,
  locator: Polynomial,
  terms: Int,
  syndromes: [u8; parity_size],
) -> u8 {
  require 0 <= terms <= last + 1, last < parity_size
  claim result == locators.mismatch(locator, terms, syndromes, last)

  var sum = u8(0)
  for i in 0..terms { sum ^= field.multiply(locator[i], syndromes[last - i]) }

  sum
}

// Adds other * scale * x^shift.
inline fn add_multiple(
  edit sum: Polynomial,
  other: Polynomial,
  degree: Degree,
  shift: Degree,
  scale: u8,
) {
  require degree + shift <= parity_size
  proved require every i in degree + 1..9 { other[i] == 0 }
  claim every n in 0..10 {
    at(sum, n) == at(old sum, n) ^ times(at(other, n - shift), scale)
  }

  for i in 0..degree + 1 { sum[i + shift] ^= field.multiply(other[i], scale) }
}

// Returns a bit for each place in the word at which the locator has a root (Chien's search).
fn find_places(locator: Polynomial, degree: Degree, size: WordSize) -> u64 {
  claim result.bit_width() <= size
  claim result == locators.roots_of(locator, degree, size)

  spec roots = locators.roots_of(locator, degree, size)
  var places = u64(0)
  for place in 0..size {
    invariant every p in 0..64 { has_bit(places, p) == (p < place and has_bit(roots, p)) }

    is_root = evaluate(locator, degree + 1, size - 1 - place) == 0
    proof locators.inverse_value_scales(locator, degree + 1, point(size, place))
    places |= u64(is_root) << place
  }

  proof bit_sets.members_are_below(places, size)
  places
}

// Returns the sum of a polynomial's first few terms at 2^-exponent.
inline fn evaluate(coefficients: [u8], terms: Size, exponent: Exponent) -> u8 {
  require terms <= coefficients.size <= parity_size + 1
  claim result == inverse_value(coefficients, terms, two_to(exponent))

  var sum = u8(0)
  for i in 0..terms {
    invariant sum == inverse_value(coefficients, i, two_to(exponent))

    sum ^= term(coefficients[i], i, exponent)
  }

  sum
}

// Does the same for its odd terms, which gives x times its derivative.
inline fn slope_at(locator: Polynomial, degree: Degree, exponent: Exponent) -> u8 {
  spec odd = locators.odd_terms(locator)
  claim result == inverse_value(odd, degree + 1, two_to(exponent))

  var sum = u8(0)
  for pair in 0..(degree + 1) / 2 {
    invariant sum == inverse_value(odd, 2 * pair, two_to(exponent))

    proof unfold inverse_value(odd, 2 * pair + 2, two_to(exponent)) 2
    sum ^= term(locator[2 * pair + 1], 2 * pair + 1, exponent)
  }

  sum
}

// Works out how each damaged byte differs from what was written, and undoes that (Forney's
// formula).
fn correct(edit word: [u8], places: u64, locator: Polynomial, syndromes: [u8; parity_size]) {
  require is_word_size(word.size), places.bit_width() <= word.size
  require places.count_ones() <= parity_size
  proved require locators.is_locator(locator, word.size, places, syndromes)
  spec damage = polynomials.solution(old word.size, places, syndromes)
  claim every p in 0..word.size { word[p] == (old word)[p] ^ damage[p] }

  proof locators.located_damage_exists(locator, word.size, places, syndromes)
  degree = places.count_ones()
  var evaluator = [u8(0); parity_size]
  for i in 0..degree {
    invariant every n in 0..i {
      evaluator[n] == locators.mismatch(locator, n + 1, syndromes, n)
    }

    evaluator[i] = mismatch_at(i, locator, i + 1, syndromes)
  }

  var rest = places
  while rest != 0 {
    invariant rest & ~places == 0
    invariant every p in 0..word.size {
      word[p] == (old word)[p] ^ if has_bit(rest, p) { 0 } else { damage[p] }
    }

    place = masks.first_set_bit(rest)
    prove has_bit(places, place)
    rest = masks.clear_first_set_bit(rest)
    exponent = word.size - 1 - place
    (value, slope) = (evaluate(evaluator, degree, exponent), slope_at(locator, degree, exponent))
    proof locators.forney(locator, places, syndromes, damage, evaluator, place)
    change = field.divide(value, slope)
    proof field.factor_cancels(change, damage[place], slope)
    word[place] ^= change
  }
}

// Returns coefficient * x^i, where x is 2^-exponent.
inline fn term(coefficient: u8, i: Degree, exponent: Exponent) -> u8 {
  claim result == field.quotient(coefficient, raised(two_to(exponent), i)) by {
    term_divides(coefficient, i, exponent)
  }

  field.multiply_by_power(coefficient, field.period - i * exponent % field.period)
}

// Returns the remainder of the whole word by the generator polynomial, with the highest coefficient
// in the lowest byte. It depends only on the damage, and not on the data.
inline fn residue(word: [u8]) -> u64 {
  require is_word_size(word.size)
  claim every j in 0..8 { packed_value(result, j) == code.syndrome(word, j) }
  claim (result == 0) == is_codeword(word)

  (parity, stored) = (parity_of(word), word.load_le64(word.size - parity_size))
  proof residue_has_syndromes(word, parity, stored)
  parity ^ stored
}

// Divides eight bytes at a time, as a fast CRC does. The eight lookups don't wait for each other.
inline fn parity_of(word: [u8]) -> u64 {
  require is_word_size(word.size)
  claim is_parity(word, result)

  var remainder = u64(0)
  proof only_zero_has_no_values(0)
  for block in 0..word.size / 8 - 1 {
    invariant every j in 0..8 { packed_value(remainder, j) == carried(word, 8 * block, j, 8) }

    bytes = remainder ^ word.load_le64(8 * block)
    proof packed_values_add(remainder, word.load_le64(8 * block))
    proof eight_more_bytes(word, 8 * block, word.load_le64(8 * block))
    prove every j in 0..8 {
      packed_value(bytes, j) == value_at(word, 8 * block + 8, two_to(j))
    }

    remainder = 0
    for k in 0..8 {
      invariant every j in 0..8 {
        packed_value(remainder, j) == carried(bytes_of(bytes), k, j, 16 - k)
      }

      proof one_more_remainder(remainder, bytes, k)
      remainder ^= remainders[k][u8.wrap(bytes >> (8 * k))]
    }
  }

  proof packed_values_add(remainder, parity_mask)
  proof mask_is_as_defined()
  remainder ^ parity_mask
}

// remainders[k][byte] is the remainder of byte * x^(15 - k) by the generator polynomial.
const remainders = Remainders.of(make_remainders()) else panic("the remainders are right")

fn make_remainders() -> [[u64; 256]; 8] {
  generator = make_generator()
  var table = [[u64(0); 256]; 8]
  for byte in 0..256 {
    for i in 0..8 {
      table[7][byte] |= u64(field.multiply(u8(byte), generator[i + 1])) << (8 * i)
    }
  }

  // Each row is the next one times x.
  for k in reverse 0..7 {
    for byte in 0..256 {
      next = table[k + 1][byte]
      table[k][byte] = (next >> 8) ^ table[7][u8.wrap(next)]
    }
  }

  table
}

// Byte j of values_at_roots[n][half] is the value at 2^j of a residue whose nth half byte is
// `half`. Going by half bytes makes this table an eighth of the size.
const values_at_roots = ValuesAtRoots.of(make_values_at_roots()) else panic("the values are right")

fn make_values_at_roots() -> [[u64; 16]; 16] {
  var table = [[u64(0); 16]; 16]
  for n in 0..16 {
    for half in 0..16 {
      byte = u8(if n % 2 == 0 { half } else { 16 * half })
      for j in 0..8 {
        table[n][half] |= u64(field.multiply_by_power(byte, j * (7 - n / 2))) << (8 * j)
      }
    }
  }

  table
}

// Returns (x + 2^0)(x + 2^1)…(x + 2^7), with the highest coefficient first.
fn make_generator() -> [u8; parity_size + 1] {
  var generator = [u8(0); parity_size + 1]
  generator[0] = 1
  for root in 0..parity_size {
    for i in reverse 0..parity_size {
      generator[i + 1] ^= field.multiply_by_power(generator[i], root)
    }
  }

  generator
}
