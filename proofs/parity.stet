// Why the tables of remainders and of values give a word's parity and its syndromes.

part of reed_solomon

spec fn bytes_of(packed: u64) -> [u8] {
  opaque

  claim result.size == 8
  claim every i in 0..8 { result[i] == u8.wrap(packed >> (8 * i)) }

  bytes_by(8, i => if 0 <= i < 8 { u8.wrap(packed >> (8 * i)) } else { 0 })
}

// The value at 2^j of eight bytes, of which the lowest is the highest coefficient.
internal spec fn packed_value(packed: u64, j: Int) -> u8 { value(bytes_of(packed), j) }

proof fn packed_values_add(a: u64, b: u64) {
  claim every j in 0..8 {
    packed_value(a ^ b, j) == packed_value(a, j) ^ packed_value(b, j)
  } by {
    polynomials.values_add(bytes_of(a), bytes_of(b), 1, bytes_of(a ^ b), 8, two_to(j))
  }
}

proof fn only_zero_has_no_values(packed: u64) {
  claim (packed == 0) == every j in 0..8 { packed_value(packed, j) == 0 }

  prove every j in 0..8 { packed_value(0, j) == 0 }

  if (every j in 0..8 { packed_value(packed, j) == 0 }) {
    polynomials.light_damage_shows(bytes_of(packed), 255, 0)
  }
}

internal proof fn mask_is_as_defined() {
  claim every j in 0..8 { packed_value(parity_mask, j) == value(code.mask, j) }
}

proof fn eight_more_bytes(word: [u8], from: Int, packed: u64) {
  require 0 <= from <= word.size - 8, word.size <= 64, packed == word.load_le64(from)
  claim every j in 0..8 {
    value_at(word, from + 8, two_to(j)) == carried(word, from, j, 8) ^ packed_value(packed, j)
  } by {
    polynomials.values_join(word, from, bytes_of(packed), 8, two_to(j))
  }
}

spec fn is_parity(word: [u8], parity: u64) -> Bool {
  every j in 0..8 {
    packed_value(parity, j) == carried(word, word.size - 8, j, 8) ^ value(code.mask, j)
  }
}

proof fn residue_has_syndromes(word: [u8], parity: u64, stored: u64) {
  require 8 <= word.size <= 64, is_parity(word, parity), stored == word.load_le64(word.size - 8)
  claim every j in 0..8 { packed_value(parity ^ stored, j) == code.syndrome(word, j) }
  claim (parity ^ stored == 0) == is_codeword(word)

  packed_values_add(parity, stored)
  eight_more_bytes(word, word.size - 8, stored)
  only_zero_has_no_values(parity ^ stored)
}

proof fn parity_seals(before: [u8], word: [u8], parity: u64) {
  require 8 <= word.size <= 64, before.size == word.size, is_parity(before, parity)
  require parity == word.load_le64(word.size - 8)
  require every p in 0..word.size - 8 { word[p] == before[p] }
  claim word == code.with_parity(before[..word.size - 8])

  prove every j in 0..8 {
    carried(word, word.size - 8, j, 8) == carried(before, word.size - 8, j, 8)
  } by {
    polynomials.same_values(word, before, word.size - 8, two_to(j))
  }

  residue_has_syndromes(word, parity, parity)
  code.only_one_parity(before[..word.size - 8], word)
}

// The build checks each entry of the tables against Horner's rule.
type Remainders = [[u64; 256]; 8] where remainders_are_right(it)
type ValuesAtRoots = [[u64; 16]; 16] where values_at_roots_are_right(it)

fn horner(packed: u64, j: Int) -> u8 {
  require 0 <= j < 8
  claim result == packed_value(packed, j)

  polynomials.horner(packed.le_bytes(), j)
}

fn remainders_are_right(table: [[u64; 256]; 8]) -> Bool {
  every k in 0..8 {
    every byte in 0..256 {
      every j in 0..8 {
        horner(table[k][byte], j) == field.multiply_by_power(u8(byte), j * (15 - k))
      }
    }
  }
}

fn values_at_roots_are_right(table: [[u64; 16]; 16]) -> Bool {
  every n in 0..16 {
    every half in 0..16 {
      every j in 0..8 {
        u8.wrap(table[n][half] >> (8 * j)) == horner(u64(half) <<% (4 * n), j)
      }
    }
  }
}

proof fn remainder_of_byte(k: Int, byte: u8, j: Int) {
  require 0 <= k < 8, 0 <= j < 8
  claim packed_value(remainders[k][byte], j) == times(byte, raised(two_to(j), 15 - k))

  prove remainders_are_right(remainders)
  prove horner(remainders[k][byte], j) == field.multiply_by_power(byte, j * (15 - k))

  polynomials.exponents_multiply(j, 15 - k)
}

proof fn one_more_remainder(remainder: u64, bytes: u64, k: Int) {
  require 0 <= k < 8
  require every j in 0..8 {
    packed_value(remainder, j) == carried(bytes_of(bytes), k, j, 16 - k)
  }

  claim every j in 0..8 {
    packed_value(remainder ^ remainders[k][u8.wrap(bytes >> (8 * k))], j)
      == carried(bytes_of(bytes), k + 1, j, 15 - k)
  } by {
    packed_values_add(remainder, remainders[k][u8.wrap(bytes >> (8 * k))])
    remainder_of_byte(k, u8.wrap(bytes >> (8 * k)), j)
    polynomials.one_more_carried(bytes_of(bytes), k, j, 15 - k)
  }
}

spec fn low_halves(packed: u64, n: Int) -> u64 {
  require 0 <= n <= 16

  if n == 16 { packed } else { packed & ((u64(1) <<% (4 * n)) -% 1) }
}

proof fn values_of_half(n: Int, half: Int, j: Int) {
  require 0 <= n < 16, 0 <= half < 16, 0 <= j < 8
  claim u8.wrap(values_at_roots[n][half] >> (8 * j)) == packed_value(u64(half) <<% (4 * n), j)

  prove values_at_roots_are_right(values_at_roots)
  prove u8.wrap(values_at_roots[n][half] >> (8 * j)) == horner(u64(half) <<% (4 * n), j)
}

proof fn one_more_half(syndromes: u64, damage: u64, n: Int) {
  require 0 <= n < 16
  require every j in 0..8 {
    u8.wrap(syndromes >> (8 * j)) == packed_value(low_halves(damage, n), j)
  }

  spec half = (damage >> (4 * n)) & 15
  claim every j in 0..8 {
    u8.wrap((syndromes ^ values_at_roots[n][half]) >> (8 * j))
      == packed_value(low_halves(damage, n + 1), j)
  } by {
    values_of_half(n, Int(half), j)
    prove low_halves(damage, n + 1) == low_halves(damage, n) ^ (half <<% (4 * n)) by bits
    packed_values_add(low_halves(damage, n), half <<% (4 * n))
    prove u8.wrap((syndromes ^ values_at_roots[n][half]) >> (8 * j))
      == u8.wrap(syndromes >> (8 * j)) ^ u8.wrap(values_at_roots[n][half] >> (8 * j)) by bits
  }
}
