// Reed-Solomon codes over GF(256) with eight parity bytes, for words of 16, 24, … or 64 bytes.
//
// A word is its data and then its parity. Read as a polynomial with the highest coefficient first,
// it has the roots 2^0 to 2^7. The parity is stored XORed with a fixed mask.
//
// An error is a wrong byte in an unknown place, and an erasure is a place that's known to be
// suspect. A word is always repaired if 2 * errors + erasures <= 8.

pub module

part proofs/parity

import ./code { is_codeword }
import ./field { times, two_to }
import ./proofs/polynomials { bytes_by, carried, raised, value, value_at }

pub const parity_size = 8
pub const max_word_size = 64

// Without a mask, a stretch of disc that reads as zeros would pass for a sound word. Its bytes all
// differ, so that no repeated byte looks like the parity of silence either.
internal const parity_mask: u64 = 0x9e37_79b9_7f4a_7c15

pub type ErrorCount = Int where 0 <= it <= parity_size / 2

// `repaired` holds the number of errors that were found outside the erasures.
pub type Outcome = sound | repaired(ErrorCount) | beyond_repair

type WordSize = Int where parity_size < it <= max_word_size
type Degree = Int where 0 <= it <= parity_size

// The lowest coefficient comes first.
type Polynomial = [u8; parity_size + 1]

pub fn is_word_size(size: Int) -> Bool { parity_size < size <= max_word_size and size % 8 == 0 }

// Overwrites the last eight bytes of a word with the parity of the rest.
pub inline fn seal(edit word: [u8]) {
  require is_word_size(word.size)
  claim word == code.with_parity((old word)[..word.size - parity_size])

  spec before = word
  parity = parity_of(word)
  word.store_le64(word.size - parity_size, parity)
  proof parity_seals(before, word, parity)
}

pub inline fn is_sound(word: [u8]) -> Bool {
  require is_word_size(word.size)
  claim result == is_codeword(word)

  residue(word) == 0
}

// Repairs a word in place, or leaves it as it was. Bit i of `erasures` marks word[i] as suspect.
//
// Damage beyond the limit is usually refused, but can be mistaken for lighter damage to another
// word. That's likelier the more parity a repair uses up, and is certain with eight erasures. A
// lower `max_errors` leaves more parity to check the repair.
pub inline fn repair(edit word: [u8], erasures: u64 = 0, max_errors: ErrorCount = 4) -> Outcome {
  require is_word_size(word.size), erasures.bit_width() <= word.size
  claim result is :repaired(_) or word == old word
  claim if result is :repaired(errors) {
    errors <= max_errors and 2 * errors + erasures.count_ones() <= parity_size
  }

  damage = residue(word)
  if damage == 0 { :sound } else { repair_damage(edit word, damage, erasures, max_errors) }
}

fn repair_damage(edit word: [u8], damage: u64, erasures: u64, max_errors: ErrorCount) -> Outcome {
  require is_word_size(word.size), erasures.bit_width() <= word.size

  erasure_count = erasures.count_ones()
  if erasure_count > parity_size { return :beyond_repair }

  syndromes = syndromes_of(damage)
  (locator, degree) = find_locator(syndromes, erasures, word.size)
  errors = degree - erasure_count
  if errors > max_errors or 2 * errors + erasure_count > parity_size { return :beyond_repair }

  // With no errors, the locator's roots are just the erasures, so there's no need to search.
  places = if errors == 0 { erasures } else { find_places(locator, degree, word.size) }
  if places.count_ones() != degree { return :beyond_repair }

  correct(edit word, places, locator, syndromes)
  :repaired(errors)
}

// Returns the word's value at each of the generator's roots, which is also its residue's value.
internal fn syndromes_of(damage: u64) -> [u8; parity_size] {
  claim every j in 0..8 { result[j] == packed_value(damage, j) }

  var syndromes = u64(0)
  proof only_zero_has_no_values(0)
  for n in 0..16 {
    invariant every j in 0..8 {
      u8.wrap(syndromes >> (8 * j)) == packed_value(low_halves(damage, n), j)
    }

    proof one_more_half(syndromes, damage, n)
    syndromes ^= values_at_roots[n][Int((damage >> (4 * n)) & 15)]
  }

  syndromes.le_bytes()
}

// Returns the polynomial that has a root for each damaged place, and how many roots it should have.
// This is the Berlekamp-Massey algorithm, started from the roots of the erasures.
fn find_locator(
  syndromes: [u8; parity_size],
  erasures: u64,
  size: WordSize,
) -> (Polynomial, Degree) {
  require erasures.bit_width() <= size, erasures.count_ones() <= parity_size
  claim result.1 >= erasures.count_ones()

  var locator: Polynomial = [1, 0, 0, 0, 0, 0, 0, 0, 0]
  var erasure_count = 0, rest = erasures
  while rest != 0 {
    invariant erasure_count + rest.count_ones() == erasures.count_ones()
    invariant rest.bit_width() <= size

    exponent = size - 1 - rest.trailing_zeros()
    rest &= rest - 1
    erasure_count += 1
    for i in reverse 0..erasure_count {
      locator[i + 1] ^= field.multiply_by_power(locator[i], exponent)
    }
  }

  // `earlier` is the locator from before its degree last grew, which was `age` steps ago.
  var degree = erasure_count
  var earlier = locator, earlier_degree = degree, earlier_mismatch = u8(1), age = 0
  for step in erasure_count..parity_size {
    invariant erasure_count <= degree <= step and earlier_degree >= 0 and age >= 0
    invariant degree + earlier_degree + age == step + erasure_count and earlier_mismatch != 0

    age += 1
    var mismatch = u8(0)
    for i in 0..=degree { mismatch ^= field.multiply(locator[i], syndromes[step - i]) }
    if mismatch == 0 { continue }

    before = locator
    scale = field.divide(mismatch, earlier_mismatch)
    for i in 0..=earlier_degree { locator[i + age] ^= field.multiply(earlier[i], scale) }
    if earlier_degree + age > degree {
      (degree, earlier_degree) = (earlier_degree + age, degree)
      (earlier, earlier_mismatch, age) = (before, mismatch, 0)
    }
  }

  (locator, degree)
}

// Returns a bit for each place in the word at which the locator has a root (Chien's search).
fn find_places(locator: Polynomial, degree: Degree, size: WordSize) -> u64 {
  claim result.bit_width() <= size

  var places = u64(0)
  for place in 0..size {
    var value = u8(0)
    for i in 0..=degree { value ^= term(locator[i], i, size - 1 - place) }
    places |= u64(value == 0) << place
  }

  places
}

// Works out how each damaged byte differs from what was written, and undoes that (Forney's
// formula).
fn correct(edit word: [u8], places: u64, locator: Polynomial, syndromes: [u8; parity_size]) {
  require is_word_size(word.size), places.bit_width() <= word.size
  require places.count_ones() <= parity_size

  degree = places.count_ones()
  var evaluator = [u8(0); parity_size]
  for i in 0..degree {
    for j in 0..=i { evaluator[i] ^= field.multiply(locator[j], syndromes[i - j]) }
  }

  var rest = places
  while rest != 0 {
    place = rest.trailing_zeros()
    rest &= rest - 1
    exponent = word.size - 1 - place
    var value = u8(0), slope = u8(0)
    for i in 0..degree { value ^= term(evaluator[i], i, exponent) }
    for i in 1..=degree by 2 { slope ^= term(locator[i], i, exponent) }

    if slope == 0 {
      panic("a polynomial with as many roots as its degree has no repeated root")
    }

    word[place] ^= field.divide(value, slope)
  }
}

// Returns coefficient * x^i, where x is 2^-exponent.
inline fn term(coefficient: u8, i: Degree, exponent: Size) -> u8 {
  field.multiply_by_power(coefficient, field.period - i * exponent % field.period)
}

// Returns the remainder of the whole word by the generator polynomial, with the highest coefficient
// in the lowest byte. It depends only on the damage, and not on the data.
inline fn residue(word: [u8]) -> u64 {
  require is_word_size(word.size)
  claim every j in 0..8 { packed_value(result, j) == code.syndrome(word, j) }
  claim (result == 0) == is_codeword(word)

  (parity, stored) = (parity_of(word), word.load_le64(word.size - parity_size))
  proof residue_has_syndromes(word, parity, stored)
  parity ^ stored
}

// Divides eight bytes at a time, as a fast CRC does. The eight lookups don't wait for each other.
inline fn parity_of(word: [u8]) -> u64 {
  require is_word_size(word.size)
  claim is_parity(word, result)

  var remainder = u64(0)
  proof only_zero_has_no_values(0)
  for block in 0..word.size / 8 - 1 {
    invariant every j in 0..8 { packed_value(remainder, j) == carried(word, 8 * block, j, 8) }

    bytes = remainder ^ word.load_le64(8 * block)
    proof packed_values_add(remainder, word.load_le64(8 * block))
    proof eight_more_bytes(word, 8 * block, word.load_le64(8 * block))
    prove every j in 0..8 {
      packed_value(bytes, j) == value_at(word, 8 * block + 8, two_to(j))
    }

    remainder = 0
    for k in 0..8 {
      invariant every j in 0..8 {
        packed_value(remainder, j) == carried(bytes_of(bytes), k, j, 16 - k)
      }

      proof one_more_remainder(remainder, bytes, k)
      remainder ^= remainders[k][u8.wrap(bytes >> (8 * k))]
    }
  }

  proof packed_values_add(remainder, parity_mask)
  proof mask_is_as_defined()
  remainder ^ parity_mask
}

// remainders[k][byte] is the remainder of byte * x^(15 - k) by the generator polynomial.
const remainders = Remainders.of(make_remainders()) else panic("the remainders are right")

fn make_remainders() -> [[u64; 256]; 8] {
  generator = make_generator()
  var table = [[u64(0); 256]; 8]
  for byte in 0..256 {
    for i in 0..8 {
      table[7][byte] |= u64(field.multiply(u8(byte), generator[i + 1])) << (8 * i)
    }
  }

  // Each row is the next one times x.
  for k in reverse 0..7 {
    for byte in 0..256 {
      next = table[k + 1][byte]
      table[k][byte] = (next >> 8) ^ table[7][u8.wrap(next)]
    }
  }

  table
}

// Byte j of values_at_roots[n][half] is the value at 2^j of a residue whose nth half byte is
// `half`. Going by half bytes makes this table an eighth of the size.
const values_at_roots = ValuesAtRoots.of(make_values_at_roots()) else panic("the values are right")

fn make_values_at_roots() -> [[u64; 16]; 16] {
  var table = [[u64(0); 16]; 16]
  for n in 0..16 {
    for half in 0..16 {
      byte = u8(if n % 2 == 0 { half } else { 16 * half })
      for j in 0..8 {
        table[n][half] |= u64(field.multiply_by_power(byte, j * (7 - n / 2))) << (8 * j)
      }
    }
  }

  table
}

// Returns (x + 2^0)(x + 2^1)…(x + 2^7), with the highest coefficient first.
fn make_generator() -> [u8; parity_size + 1] {
  var generator = [u8(0); parity_size + 1]
  generator[0] = 1
  for root in 0..parity_size {
    for i in reverse 0..parity_size {
      generator[i + 1] ^= field.multiply_by_power(generator[i], root)
    }
  }

  generator
}
