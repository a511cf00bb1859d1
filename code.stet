// What the Reed-Solomon codes are, and what repairing a word means, with no algorithm in sight.
// None of this is compiled. reed_solomon.stet and the batches are proved to do what it says.

part proofs/code

import ./field { times, two_to }
import ./proofs/bit_sets { counts_add, set_where, subset_is_smaller }
import ./proofs/polynomials { at, bytes_by, lies_in, value }

// A word is sound if it has the same values at 2^0 to 2^7 as the mask on its parity does.
pub spec fn is_codeword(word: [u8]) -> Bool {
  every j in 0..8 { syndrome(word, j) == 0 }
}

pub spec fn syndrome(word: [u8], j: Int) -> u8 { value(word, j) ^ value(mask, j) }

pub const mask: [u8; 8] = [0x15, 0x7c, 0x4a, 0x7f, 0xb9, 0x79, 0x37, 0x9e]

// The sound word that starts with these bytes.
pub spec fn with_parity(bytes: [u8]) -> [u8] {
  opaque

  require bytes.size <= 56
  claim result.size == bytes.size + 8
  claim is_codeword(result) and (every p in 0..bytes.size { result[p] == bytes[p] }) by {
    parity_exists(bytes)
  }

  solved_parity(bytes)
}

// The places where two words differ.
pub spec fn differences(a: [u8], b: [u8]) -> u64 {
  opaque

  claim every p in 0..64 { has_bit(result, p) == (at(a, p) != at(b, p)) }

  set_where(p => at(a, p) != at(b, p))
}

// How many bytes are wrong, outside the erasures.
pub spec fn error_count(word: [u8], original: [u8], erasures: u64) -> Int {
  (differences(word, original) & ~erasures).count_ones()
}

// The stated limit: a word is what's left of a sound one, and 2 × errors + erasures ≤ 8.
pub spec fn is_within_limit(word: [u8], original: [u8], erasures: u64, max_errors: Int) -> Bool {
  errors = error_count(word, original, erasures)
  original.size == word.size
    and is_codeword(original)
    and errors <= max_errors
    and 2 * errors + erasures.count_ones() <= 8
}

pub spec fn is_repairable(word: [u8], erasures: u64, max_errors: Int) -> Bool {
  opaque
  any original: List<u8> { is_within_limit(word, original, erasures, max_errors) }
}

// The sound word that's within the limit, or else the word as it is. `only_one_repair` shows that
// there can't be two.
pub spec fn repaired(word: [u8], erasures: u64, max_errors: Int) -> [u8] {
  opaque

  claim result.size == word.size

  if not is_repairable(word, erasures, max_errors) { return word }
  bytes_by(word.size, p => repaired_byte(word, erasures, max_errors, p, 255))
}

// Tries each byte from `last` down.
spec fn repaired_byte(word: [u8], erasures: u64, max_errors: Int, place: Int, last: u8) -> u8 {
  opaque

  decreases last

  fits = any original: List<u8> {
    is_within_limit(word, original, erasures, max_errors) and at(original, place) == last
  }

  if fits or last == 0 { last } else { repaired_byte(word, erasures, max_errors, place, last - 1) }
}
