// Reed-Solomon codes over GF(256) with eight parity bytes, for words of 16, 24, … or 64 bytes.
//
// A word is its data and then its parity. Read as a polynomial with the highest coefficient first,
// it has the roots 2^0 to 2^7. The parity is stored with every bit flipped, since otherwise a
// stretch of disc that reads as zeros would pass for a sound word.

pub module

import ./field

pub const parity_size = 8
pub const max_word_size = 64

pub fn is_word_size(size: Int) -> Bool { parity_size < size <= max_word_size and size % 8 == 0 }

// Overwrites the last eight bytes of a word with the parity of the rest.
pub inline fn seal(edit word: [u8]) {
  require is_word_size(word.size)

  word.store_le64(word.size - parity_size, parity_of(word))
}

pub inline fn is_sound(word: [u8]) -> Bool {
  require is_word_size(word.size)

  residue(word) == 0
}

// Returns the remainder of the whole word by the generator polynomial, with the highest coefficient
// in the lowest byte. It depends only on the damage, and not on the data.
inline fn residue(word: [u8]) -> u64 {
  require is_word_size(word.size)

  parity_of(word) ^ word.load_le64(word.size - parity_size)
}

// Divides eight bytes at a time, as a fast CRC does. The eight lookups don't wait for each other.
inline fn parity_of(word: [u8]) -> u64 {
  require is_word_size(word.size)

  var remainder = u64(0)
  for block in 0..word.size / 8 - 1 {
    bytes = remainder ^ word.load_le64(8 * block)
    remainder = 0
    for k in 0..8 { remainder ^= remainders[k][u8.wrap(bytes >> (8 * k))] }
  }

  ~remainder
}

// remainders[k][byte] is the remainder of byte * x^(15 - k) by the generator polynomial.
const remainders: [[u64; 256]; 8] = make_remainders()

fn make_remainders() -> [[u64; 256]; 8] {
  generator = make_generator()
  var table = [[u64(0); 256]; 8]
  for byte in 0..256 {
    for i in 0..8 {
      table[7][byte] |= u64(field.multiply(u8(byte), generator[i + 1])) << (8 * i)
    }
  }

  // Each row is the next one times x.
  for k in reverse 0..7 {
    for byte in 0..256 {
      next = table[k + 1][byte]
      table[k][byte] = (next >> 8) ^ table[7][u8.wrap(next)]
    }
  }

  table
}

// Returns (x + 2^0)(x + 2^1)…(x + 2^7), with the highest coefficient first.
fn make_generator() -> [u8; parity_size + 1] {
  var generator = [u8(0); parity_size + 1]
  generator[0] = 1
  for root in 0..parity_size {
    for i in reverse 0..parity_size {
      generator[i + 1] ^= field.multiply_by_power(generator[i], root)
    }
  }

  generator
}
