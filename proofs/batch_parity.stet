// Why dividing by XORs gives a word's values, and why the weights turn those into its parity.

part of batch_parity

// The value at 2^j of word k's bytes in the `length` rows before `end`.
spec fn tail_value(rows: Batch, k: Int, end: Int, length: Int, j: Int) -> u8 {
  value(word_bytes(rows, k, end - length, end), j)
}

proof fn tail_grows(rows: Batch, k: Int, end: Int, length: Int, j: Int) {
  require 0 <= k < 64, 0 <= length < end <= 64, 0 <= j < 8
  claim tail_value(rows, k, end, length + 1, j)
    == tail_value(rows, k, end, length, j) ^ times(rows[end - 1 - length][k], two_to(j * length))

  longer = word_bytes(rows, k, end - (length + 1), end)
  polynomials.values_join(longer, 1, word_bytes(rows, k, end - length, end), length, two_to(j))
  unfold value_at(longer, 1, two_to(j))
  polynomials.exponents_multiply(j, length)
}

// What long division leaves in place i, once the divisor's first few terms have been used.
spec fn divided_at(word: [u8], divisor: [Size], i: Int, terms: Int) -> u8 {
  opaque

  require terms <= divisor.size, i >= 0
  decreases (i, terms)

  if terms <= 1 { return at(word, i) }
  source = i - (divisor[0] - divisor[terms - 1])
  so_far = divided_at(word, divisor, i, terms - 1)
  if 0 <= source < min(i, word.size - divisor[0]) {
    so_far ^ divided_at(word, divisor, source, divisor.size)
  } else {
    so_far
  }
}

spec fn divided_word(word: [u8], divisor: [Size], terms: Int) -> [u8] {
  opaque

  require terms <= divisor.size
  claim result.size == word.size
  claim every i in 0..word.size { result[i] == divided_at(word, divisor, i, terms) }

  range_list(0, word.size).map(i => divided_at(word, divisor, i, terms))
}

spec fn is_divisor(divisor: [Size]) -> Bool {
  0 < divisor.size <= 8
    and divisor[0] <= 32
    and every term in 1..divisor.size { divisor[term] < divisor[0] }
}

spec fn divisor_value(divisor: [Size], terms: Int, j: Int) -> u8 {
  require terms <= divisor.size, is_divisor(divisor), 0 <= j < 8
  decreases terms

  if terms <= 0 {
    0
  } else {
    divisor_value(divisor, terms - 1, j) ^ field.power(j * divisor[terms - 1])
  }
}

spec fn has_root(divisor: [Size], j: Int) -> Bool {
  opaque

  is_divisor(divisor) and 0 <= j < 8 and divisor_value(divisor, divisor.size, j) == 0
}

proof fn terms_add_quotients(word: [u8], divisor: [Size], terms: Int, j: Int) {
  require is_divisor(divisor), divisor[0] <= word.size <= 64, 1 <= terms <= divisor.size, 0 <= j < 8

  spec left = divided_word(word, divisor, divisor.size)
  spec quotient = value_at(left, word.size - divisor[0], two_to(j))
  claim value(divided_word(word, divisor, terms), j)
    == value(word, j) ^ times(divisor_value(divisor, terms, j) ^ two_to(j * divisor[0]), quotient)

  decreases terms

  (x, size) = (two_to(j), word.size)
  now = divided_word(word, divisor, terms)
  unfold divisor_value(divisor, terms, j)
  if terms == 1 {
    prove every i in 0..size { now[i] == word[i] } by { unfold divided_at(word, divisor, i, 1) }
    polynomials.same_values(now, word, size, x)
    return
  }

  exponent = divisor[terms - 1]
  (gap, length) = (divisor[0] - exponent, size - divisor[0])
  before = divided_word(word, divisor, terms - 1)
  moved = bytes_by(size, i => if i - gap < length { at(left, i - gap) } else { 0 })
  terms_add_quotients(word, divisor, terms - 1, j)

  // One more term adds a copy of the quotient, moved along by the gap.
  prove every i in 0..size { now[i] == before[i] ^ moved[i] } by {
    unfold divided_at(word, divisor, i, terms)
  }

  polynomials.values_add(before, moved, 1, now, size, x)
  polynomials.all_zeros(moved, gap, x)
  polynomials.values_join(moved, gap, left, length, x)
  polynomials.zeros_at_end(moved, gap + length, size, x)
  polynomials.exponents_multiply(j, exponent)
  prove value_at(moved, gap + length, x) == quotient
  prove size - (gap + length) == exponent
  prove value(moved, j) == times(two_to(j * exponent), quotient)
  earlier = divisor_value(divisor, terms - 1, j) ^ two_to(j * divisor[0])
  field.times_adds(earlier, two_to(j * exponent), quotient)
  prove divisor_value(divisor, terms, j)
    == divisor_value(divisor, terms - 1, j) ^ two_to(j * exponent)
  field.sums_regroup(
    divisor_value(divisor, terms - 1, j),
    two_to(j * exponent),
    two_to(j * divisor[0]),
  )
  field.sums_regroup(value(word, j), times(earlier, quotient), value(moved, j))
}

proof fn remainder_keeps_value(word: [u8], divisor: [Size], remainder: [u8], j: Int) {
  require has_root(divisor, j), is_divisor(divisor), remainder.size == divisor[0] <= word.size <= 64
  require every i in 0..remainder.size {
    remainder[i] == divided_at(word, divisor, word.size - remainder.size + i, divisor.size)
  }

  claim value(remainder, j) == value(word, j)

  left = divided_word(word, divisor, divisor.size)
  unfold has_root(divisor, j)
  terms_add_quotients(word, divisor, divisor.size, j)
  polynomials.values_join(left, word.size - divisor[0], remainder, divisor[0], two_to(j))
  polynomials.exponents_multiply(j, divisor[0])
  carry = times(two_to(j * divisor[0]), value_at(left, word.size - divisor[0], two_to(j)))
  prove value(left, j) == value(word, j) ^ carry and value(left, j) == carry ^ value(remainder, j)
}

proof fn divisors_have_their_roots() {
  claim every j in [1, 2, 4, 5] { has_root([19, 18, 16, 9, 0], j) }
  claim every j in [1, 2, 4] { has_root([8, 4, 3, 2, 0], j) }
  claim has_root([9, 4, 2, 0], 5) and has_root([8, 7, 6, 5, 4, 1, 0], 5)
  claim every j in [3, 6] {
    has_root([11, 5, 0], j) and has_root([8, 6, 5, 4, 2, 1, 0], j)
  }

  claim has_root([16, 1, 0], 7) and has_root([8, 6, 5, 3, 0], 7)
}

// The build checks each entry of these tables.
type LowProducts = [[u8; 16]; 256] where are_products(it, 1)
type HighProducts = [[u8; 16]; 256] where are_products(it, 16)
type MaskValues = [u8; 8] where every j in 0..8 { it[j] == polynomials.horner(code.mask, j) }
type Weights = [[u8; 8]; 8] where are_weights(it)

fn are_products(table: [[u8; 16]; 256], unit: u8) -> Bool {
  every factor in 0..256 {
    every half in 0..16 {
      table[factor][half] == field.multiply(u8.wrap(unit * half), u8(factor))
    }
  }
}

fn are_weights(table: [[u8; 8]; 8]) -> Bool {
  every j in 0..8 {
    every m in 0..8 {
      polynomials.horner(table[j], m) == if m == j { field.power(8 * j) } else { 0 }
    }
  }
}

proof fn halves_multiply(byte: u8, factor: u8) {
  claim low_products[factor][byte & 15] ^ high_products[factor][(byte >> 4) & 15]
    == times(byte, factor)

  (low, high) = (Int(byte & 15), Int((byte >> 4) & 15))
  prove are_products(low_products, 1) and are_products(high_products, 16)
  prove low_products[Int(factor)][low] == field.multiply(u8.wrap(1 * low), factor)
  prove high_products[Int(factor)][high] == field.multiply(u8.wrap(16 * high), factor)
  prove u8.wrap(1 * low) ^ u8.wrap(16 * high) == byte by bits
  field.times_adds(u8.wrap(1 * low), u8.wrap(16 * high), factor)
}

// The parity that word k's first few values call for.
spec fn weighed(values: Syndromes, k: Int, count: Int) -> [u8] {
  opaque

  require 0 <= k < 64, count <= 8
  decreases count
  claim result.size == 8

  if count <= 0 { return bytes_by(8, _ => 0) }
  so_far = weighed(values, k, count - 1)
  scale = values[count - 1][k]
  weights = parity_weights[count - 1]
  bytes_by(8, i => at(so_far, i) ^ times(scale, at(weights, i)))
}

proof fn weighed_values(values: Syndromes, k: Int, count: Int, m: Int) {
  require 0 <= k < 64, 0 <= count <= 8, 0 <= m < 8
  claim value(weighed(values, k, count), m)
    == if m < count { times(values[m][k], two_to(8 * m)) } else { 0 }
  decreases count

  if count == 0 {
    polynomials.all_zeros(weighed(values, k, count), 8, two_to(m))
    return
  }

  weights = parity_weights[count - 1]
  weighed_values(values, k, count - 1, m)
  prove polynomials.horner(weights, m)
    == if m == count - 1 { field.power(8 * (count - 1)) } else { 0 }
  so_far = weighed(values, k, count - 1)
  polynomials.values_add(
    so_far,
    weights,
    values[count - 1][k],
    weighed(values, k, count),
    8,
    two_to(m),
  )
}

proof fn weighed_parity_seals(bytes: [u8], word: [u8], values: Syndromes, k: Int) {
  require 0 <= k < 64, bytes.size <= 56, word.size == bytes.size + 8
  require every j in 0..8 { values[j][k] == value(bytes, j) }
  require every p in 0..bytes.size { word[p] == bytes[p] }
  require every i in 0..8 {
    word[bytes.size + i] == weighed(values, k, 8)[i] ^ code.mask[i]
  }

  claim word == code.with_parity(bytes)

  stored = bytes_by(8, i => at(word, bytes.size + i))
  prove every j in 0..8 { code.syndrome(word, j) == 0 } by {
    weighed_values(values, k, 8, j)
    polynomials.values_add(weighed(values, k, 8), code.mask, 1, stored, 8, two_to(j))
    polynomials.values_join(word, bytes.size, stored, 8, two_to(j))
    polynomials.same_values(word, bytes, bytes.size, two_to(j))
    polynomials.exponents_multiply(j, 8)
    carry = times(values[j][k], two_to(8 * j))
    prove value(word, j) == carry ^ (carry ^ value(code.mask, j))
  }

  code.only_one_parity(bytes, word)
}

proof fn last_parity_byte(values: Syndromes, k: Int) {
  require 0 <= k < 64
  claim weighed(values, k, 8)[7] == values[0][k] ^ value_at(weighed(values, k, 8), 7, 1)

  weighed_values(values, k, 8, 0)
  field.powers_repeat(0)
  unfold value_at(weighed(values, k, 8), 8, 1)
  prove values[0][k] == value_at(weighed(values, k, 8), 7, 1) ^ weighed(values, k, 8)[7]
}
