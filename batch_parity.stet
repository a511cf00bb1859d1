// Parity and syndromes for a batch of Reed-Solomon words. reed_solomon.stet defines the code.
//
// A word's syndromes are its values at 2^0 to 2^7. Working those out directly would take seven
// products for each byte. But each of those roots is also a root of a polynomial of degree 8 whose
// coefficients are 0 and 1, and dividing by that takes only XORs. The remainder has the word's
// value at the root, and has only eight bytes to multiply.

import ./batch { Batch, Columns, Row, add, row_of, zeros }
import ./field
import ./reed_solomon { max_word_size, parity_mask, parity_size }

pub type Syndromes = [Row; parity_size]

type Root = Int where 0 <= it < parity_size
type WordSize = Int where 48 <= it <= max_word_size

// Overwrites the last eight of the first `size` rows with the parity of the rest.
pub inline fn seal(edit rows: Batch, size: WordSize) {
  require size >= 48 + parity_size

  values = values_at_roots(rows, size - parity_size)
  var parity = [zeros; parity_size - 1]
  for j in 0..parity_size {
    add_multiples(edit parity, values[j], i => parity_weights[i][j])
  }

  // A sound word's bytes add up to zero, which gives the last of them without multiplying.
  var last = values[0]
  for i in 0..parity_size - 1 {
    last = add(last, parity[i])
    rows[size - parity_size + i] = row_of(k => parity[i][k] ^ mask[i])
  }

  rows[size - 1] = row_of(k => last[k] ^ mask[parity_size - 1])
}

// Returns the syndromes of the words in the first `size` rows. A sound word's are all zero.
pub inline fn syndromes(rows: Batch, size: WordSize) -> Syndromes {
  var values = values_at_roots(rows, size)
  for j in 0..parity_size { values[j] = row_of(k => values[j][k] ^ mask_values[j]) }
  values
}

// Returns the words that aren't sound.
pub inline fn damaged(values: Syndromes) -> Columns {
  var any = zeros
  for j in 0..parity_size { any = row_of(k => any[k] | values[j][k]) }
  batch.columns_where(k => any[k] != 0)
}

// A divisor is written as the exponents of its terms. Each root's own has many, so most of the
// dividing is done by a multiple of it that has few. The first of those serves both 2^1 and 2^5.
inline fn values_at_roots(rows: Batch, size: WordSize) -> Syndromes {
  var sum = zeros
  for i in 0..size { sum = add(sum, rows[i]) }

  common = divided(rows, size, size, [19, 18, 16, 9, 0])
  at_1 = evaluated(divided(common, size, 19, [8, 4, 3, 2, 0]), size, [1, 2, 4])
  by_5 = divided(common, size, 19, [9, 4, 2, 0])
  at_5 = evaluated(divided(by_5, size, 9, [8, 7, 6, 5, 4, 1, 0]), size, [5])

  by_3 = divided(rows, size, size, [11, 5, 0])
  at_3 = evaluated(divided(by_3, size, 11, [8, 6, 5, 4, 2, 1, 0]), size, [3, 6])

  by_7 = divided(rows, size, size, [16, 1, 0])
  at_7 = evaluated(divided(by_7, size, 16, [8, 6, 5, 3, 0]), size, [7])

  [sum, at_1[0], at_1[1], at_3[0], at_1[2], at_5[0], at_3[1], at_7[0]]
}

// Long division of the polynomials in the `length` rows before `end`. The remainders are left in
// the last of those rows.
inline fn divided<n>(rows: Batch, end: WordSize, length: Size, divisor: [Size; n]) -> Batch {
  require n > 0, length <= end

  var left: Batch = [zeros; max_word_size]
  for i in end - length..end {
    var row = rows[i]
    for term in 1..n {
      source = i - (divisor[0] - divisor[term])
      if end - length <= source < end - divisor[0] { row = add(row, left[source]) }
    }

    left[i] = row
  }

  left
}

// Returns the values at these powers of 2 of the polynomials in the eight rows before `end`.
inline fn evaluated<n>(rows: Batch, end: WordSize, roots: [Root; n]) -> [Row; n] {
  var sums = [rows[end - 1]; n]
  for i in 1..8 {
    add_multiples(edit sums, rows[end - 1 - i], j => field.power(roots[j] * i))
  }

  sums
}

// Adds a constant times the row to each sum, by looking up the two halves of each byte.
inline fn add_multiples<n>(edit sums: [Row; n], row: Row, factor: fn(Int) -> u8) {
  high = row_of(k => row[k] >> 4)
  for j in 0..n {
    products = add(look_up(low_products[factor(j)], row), look_up(high_products[factor(j)], high))
    sums[j] = add(sums[j], products)
  }
}

// AVX-512 can shuffle 64 bytes, so with four copies of the table its indexes need no mask.
inline fn look_up(entries: [u8; 16], indexes: Row) -> Row {
  claim same as narrow_look_up

  if not has_avx512() { return narrow_look_up(entries, indexes) }
  copies = row_of(k => entries[k % 16])
  row_of(k => copies[indexes[k] & 63])
}

inline fn narrow_look_up(entries: [u8; 16], indexes: Row) -> Row {
  row_of(k => entries[indexes[k] & 15])
}

const low_products = make_products(1)
const high_products = make_products(16)

// Returns each factor's products with the first 16 multiples of `unit`.
fn make_products(unit: u8) -> [[u8; 16]; 256] {
  require unit <= 16

  var table = [[u8(0); 16]; 256]
  for factor in 0..256 {
    for half in 0..16 {
      table[factor][half] = field.multiply(u8(factor), unit * u8(half))
    }
  }

  table
}

const mask = parity_mask.le_bytes()
const mask_values: [u8; parity_size] = reed_solomon.syndromes_of(parity_mask)

// parity_weights[i][j] is how much the data's value at 2^j adds to parity byte i.
const parity_weights: [[u8; parity_size]; parity_size] = make_parity_weights()

// The parity has to have the same values as the data times x^8, so this is Lagrange's
// interpolation.
fn make_parity_weights() -> [[u8; parity_size]; parity_size] {
  var weights = [[u8(0); parity_size]; parity_size]
  for j in 0..parity_size {
    // The highest coefficient comes first.
    var basis = [u8(0); parity_size]
    basis[parity_size - 1] = field.power(parity_size * j)
    for other in 0..parity_size {
      gap = field.power(j) ^ field.power(other)
      if gap == 0 { continue }
      for i in 0..parity_size {
        lower = basis.get(i + 1) else 0
        basis[i] = field.divide(field.multiply_by_power(basis[i], other) ^ lower, gap)
      }
    }

    for i in 0..parity_size { weights[i][j] = basis[i] }
  }

  weights
}
