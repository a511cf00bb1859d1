// Parity and syndromes for a batch of Reed-Solomon words. reed_solomon.stet defines the code.
//
// A word's syndromes are its values at 2^0 to 2^7. Working those out directly would take seven
// products for each byte. But each of those roots is also a root of a polynomial of degree 8 whose
// coefficients are 0 and 1, and dividing by that takes only XORs. The remainder has the word's
// value at the root, and has only eight bytes to multiply.

part proofs/batch_parity

import ./batch { Batch, Columns, Row, add, row_of, word_bytes, zeros }
import ./code
import ./field { times, two_to }
import ./proofs/polynomials { at, bytes_by, value, value_at }
import ./reed_solomon { max_word_size, parity_mask, parity_size }

pub type Syndromes = [Row; parity_size]

type Root = Int where 0 <= it < parity_size

// How many of a batch's rows are read. The fewest is an outer word without its parity.
type RowCount = Int where 48 <= it <= max_word_size

// Overwrites the last eight of the first `size` rows with the parity of the rest.
pub inline fn seal(edit rows: Batch, size: RowCount) {
  require size >= 48 + parity_size
  claim every k in 0..64 {
    word_bytes(rows, k, 0, size) == code.with_parity(word_bytes(old rows, k, 0, size - parity_size))
  }

  values = values_at_roots(rows, size - parity_size)
  var parity = [zeros; parity_size - 1]
  prove every k in 0..64 {
    every i in 0..7 { weighed(values, k, 0)[i] == 0 }
  }

  for j in 0..parity_size {
    invariant every k in 0..64 {
      every i in 0..7 { parity[i][k] == weighed(values, k, j)[i] }
    }

    add_multiples(edit parity, values[j], i => parity_weights[j][i])
    prove every k in 0..64 {
      every i in 0..7 { parity[i][k] == weighed(values, k, j + 1)[i] }
    }
  }

  // A sound word's bytes add up to zero, which gives the last of them without multiplying.
  var last = values[0]
  for i in 0..parity_size - 1 {
    invariant every k in 0..64 {
      last[k] == values[0][k] ^ value_at(weighed(values, k, 8), i, 1)
    }

    invariant every p in 0..size - 8 { rows[p] == (old rows)[p] }
    invariant every k in 0..64 {
      every n in 0..i { rows[size - 8 + n][k] == parity[n][k] ^ mask[n] }
    }

    last = add(last, parity[i])
    prove every k in 0..64 {
      last[k] == values[0][k] ^ value_at(weighed(values, k, 8), i + 1, 1)
    } by {
      field.sums_regroup(values[0][k], value_at(weighed(values, k, 8), i, 1), parity[i][k])
    }

    rows[size - parity_size + i] = row_of(k => parity[i][k] ^ mask[i])
  }

  rows[size - 1] = row_of(k => last[k] ^ mask[parity_size - 1])
  prove every k in 0..64 {
    word_bytes(rows, k, 0, size) == code.with_parity(word_bytes(old rows, k, 0, size - 8))
  } by {
    last_parity_byte(values, k)
    prove every i in 0..8 {
      rows[size - 8 + i][k] == weighed(values, k, 8)[i] ^ code.mask[i]
    }

    weighed_parity_seals(
      word_bytes(old rows, k, 0, size - 8),
      word_bytes(rows, k, 0, size),
      values,
      k,
    )
  }
}

// Returns the syndromes of the words in the first `size` rows. A sound word's are all zero.
pub inline fn syndromes(rows: Batch, size: RowCount) -> Syndromes {
  claim every k in 0..64 {
    every j in 0..8 {
      result[j][k] == code.syndrome(word_bytes(rows, k, 0, size), j)
    }
  }

  var values = values_at_roots(rows, size)
  for j in 0..parity_size { values[j] = row_of(k => values[j][k] ^ mask_values[j]) }
  values
}

// Returns the words that aren't sound.
pub inline fn damaged(values: Syndromes) -> Columns {
  claim every k in 0..64 {
    has_bit(result, k) == not every j in 0..8 { values[j][k] == 0 }
  }

  var bits = zeros
  for j in 0..parity_size {
    invariant every k in 0..64 {
      (bits[k] == 0) == every n in 0..j { values[n][k] == 0 }
    }

    bits = row_of(k => bits[k] | values[j][k])
  }

  batch.columns_where(k => bits[k] != 0)
}

// A divisor is written as the exponents of its terms. Each root's own has many, so most of the
// dividing is done by a multiple of it that has few. The first of those serves both 2^1 and 2^5.
inline fn values_at_roots(rows: Batch, size: RowCount) -> Syndromes {
  claim every k in 0..64 {
    every j in 0..8 { result[j][k] == value(word_bytes(rows, k, 0, size), j) }
  }

  proof divisors_have_their_roots()
  proof field.powers_repeat(0)
  var sum = zeros
  for i in 0..size {
    invariant every k in 0..64 { sum[k] == value_at(word_bytes(rows, k, 0, size), i, 1) }

    sum = add(sum, rows[i])
  }

  common = divided(rows, size, size, [19, 18, 16, 9, 0])
  at_1 = evaluated(divided(common, size, 19, [8, 4, 3, 2, 0]), size, [1, 2, 4])
  by_5 = divided(common, size, 19, [9, 4, 2, 0])
  at_5 = evaluated(divided(by_5, size, 9, [8, 7, 6, 5, 4, 1, 0]), size, [5])

  by_3 = divided(rows, size, size, [11, 5, 0])
  at_3 = evaluated(divided(by_3, size, 11, [8, 6, 5, 4, 2, 1, 0]), size, [3, 6])

  by_7 = divided(rows, size, size, [16, 1, 0])
  at_7 = evaluated(divided(by_7, size, 16, [8, 6, 5, 3, 0]), size, [7])

  [sum, at_1[0], at_1[1], at_3[0], at_1[2], at_5[0], at_3[1], at_7[0]]
}

// Long division of the polynomials in the `length` rows before `end`. The remainders are left in
// the last of those rows.
inline fn divided<n>(rows: Batch, end: RowCount, length: Size, divisor: [Size; n]) -> Batch {
  require n > 0, length <= end
  proved require is_divisor(divisor) and divisor[0] <= length
  claim every j in 0..8 {
    if has_root(divisor, j) {
      every k in 0..64 {
        tail_value(result, k, end, divisor[0], j) == tail_value(rows, k, end, length, j)
      }
    }
  }

  spec start = end - length
  var left: Batch = [zeros; max_word_size]
  for i in end - length..end {
    invariant every k in 0..64 {
      every p in start..i {
        left[p][k] == divided_at(word_bytes(rows, k, start, end), divisor, p - start, n)
      }
    }

    var row = rows[i]

    for term in 1..n {
      invariant every k in 0..64 {
        row[k] == divided_at(word_bytes(rows, k, start, end), divisor, i - start, term)
      }

      source = i - (divisor[0] - divisor[term])
      if end - length <= source < end - divisor[0] { row = add(row, left[source]) }
    }

    left[i] = row
  }

  prove every j in 0..8 {
    if has_root(divisor, j) {
      every k in 0..64 {
        tail_value(left, k, end, divisor[0], j) == tail_value(rows, k, end, length, j)
      }
    }
  } by {
    prove every k in 0..64 {
      tail_value(left, k, end, divisor[0], j) == tail_value(rows, k, end, length, j)
    } by {
      remainder = word_bytes(left, k, end - divisor[0], end)
      remainder_keeps_value(word_bytes(rows, k, start, end), divisor, remainder, j)
    }
  }

  left
}

// Returns the values at these powers of 2 of the polynomials in the eight rows before `end`.
inline fn evaluated<n>(rows: Batch, end: RowCount, roots: [Root; n]) -> [Row; n] {
  claim every j in 0..n {
    every k in 0..64 { result[j][k] == tail_value(rows, k, end, 8, roots[j]) }
  }

  var sums = [rows[end - 1]; n]
  prove every j in 0..n {
    every k in 0..64 { sums[j][k] == tail_value(rows, k, end, 1, roots[j]) }
  }

  for i in 1..8 {
    add_multiples(edit sums, rows[end - 1 - i], j => field.power(roots[j] * i))
    prove every j in 0..n {
      every k in 0..64 { sums[j][k] == tail_value(rows, k, end, i + 1, roots[j]) }
    } by {
      tail_grows(rows, k, end, i, roots[j])
    }
  }

  sums
}

// Adds a constant times the row to each sum, by looking up the two halves of each byte.
inline fn add_multiples<n>(edit sums: [Row; n], row: Row, factor: fn(Int) -> u8) {
  claim every j in 0..n {
    every k in 0..64 { sums[j][k] == (old sums)[j][k] ^ times(row[k], factor(j)) }
  }

  high = row_of(k => row[k] >> 4)
  for j in 0..n {
    invariant every i in 0..n {
      every k in 0..64 {
        sums[i][k] == (old sums)[i][k] ^ if i < j { times(row[k], factor(i)) } else { 0 }
      }
    }

    products = add(look_up(low_products[factor(j)], row), look_up(high_products[factor(j)], high))
    prove every k in 0..64 { products[k] == times(row[k], factor(j)) } by {
      halves_multiply(row[k], factor(j))
    }

    sums[j] = add(sums[j], products)
  }
}

// AVX-512 can shuffle 64 bytes, so with four copies of the table its indexes need no mask.
inline fn look_up(entries: [u8; 16], indexes: Row) -> Row {
  claim same as narrow_look_up

  if not has_avx512() { return narrow_look_up(entries, indexes) }
  copies = row_of(k => entries[k % 16])
  row_of(k => copies[indexes[k] & 63])
}

inline fn narrow_look_up(entries: [u8; 16], indexes: Row) -> Row {
  row_of(k => entries[indexes[k] & 15])
}

const low_products = LowProducts.of(make_products(1)) else panic("the products are right")
const high_products = HighProducts.of(make_products(16)) else panic("the products are right")

// Returns each factor's products with the first 16 multiples of `unit`.
fn make_products(unit: u8) -> [[u8; 16]; 256] {
  require unit <= 16

  var table = [[u8(0); 16]; 256]
  for factor in 0..256 {
    for half in 0..16 {
      table[factor][half] = field.multiply(u8(factor), unit * u8(half))
    }
  }

  table
}

const mask = parity_mask.le_bytes()

const mask_values =
  MaskValues.of(reed_solomon.syndromes_of(parity_mask)) else panic("the values are right")

// parity_weights[j][i] is how much the data's value at 2^j adds to parity byte i.
const parity_weights = Weights.of(make_parity_weights()) else panic("the weights are right")

// The parity has to have the same values as the data times x^8, so this is Lagrange's
// interpolation.
fn make_parity_weights() -> [[u8; parity_size]; parity_size] {
  var weights = [[u8(0); parity_size]; parity_size]
  for j in 0..parity_size {
    // The highest coefficient comes first.
    var basis = [u8(0); parity_size]
    basis[parity_size - 1] = field.power(parity_size * j)
    for other in 0..parity_size {
      gap = field.power(j) ^ field.power(other)
      if gap == 0 { continue }
      for i in 0..parity_size {
        lower = basis.get(i + 1) else 0
        basis[i] = field.divide(field.multiply_by_power(basis[i], other) ^ lower, gap)
      }
    }

    weights[j] = basis
  }

  weights
}
