// Multiplies as polynomials over bits, with no tables.
fn plain_product(a: u8, b: u8) -> u8 {
  var product = 0
  for bit in 0..8 {
    if (b >> bit) & 1 == 1 { product ^= Int(a) << bit }
  }

  for bit in reverse 8..15 {
    if (product >> bit) & 1 == 1 { product ^= 0b1_0001_1101 << (bit - 8) }
  }

  u8(product)
}

test "every product matches long multiplication, and division undoes it" {
  for a in 0..256 {
    for b in 0..256 {
      product = multiply(u8(a), u8(b))
      expect product == plain_product(u8(a), u8(b))
      if b != 0 { expect divide(product, u8(b)) == u8(a) }
    }
  }
}

test "each power is twice the one before" {
  expect power(0) == 1
  for exponent in 1..2 * period {
    expect power(exponent) == plain_product(power(exponent - 1), 2)
  }
}

test "multiplying by a power is the same as multiplying by its value" {
  for a in 0..256 {
    for exponent in 0..=period {
      expect multiply_by_power(u8(a), exponent) == plain_product(u8(a), power(exponent))
    }
  }
}

test "rows multiply and divide as their bytes do" {
  for a in 0..256 {
    for quarter in 0..4 {
      row = row_of(k => u8(64 * quarter + k))
      (left, right) = (logs_of([u8(a); 64]), logs_of(row))
      expect products(left, right) == row_of(k => plain_product(u8(a), row[k]))

      quotients = logs_of(row_of(k => if row[k] == 0 { 0 } else { divide(u8(a), row[k]) }))
      for k in 0..64 {
        if row[k] != 0 { expect divide_log(left[k], right[k]) == quotients[k] }
      }
    }
  }
}
