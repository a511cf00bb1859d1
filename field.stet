// Arithmetic in GF(256), the field whose elements are bytes. Addition and subtraction are both `^`.
// Every byte but 0 is a power of the generator 2, so a product is found by adding logarithms.

part proofs/field

import ./batch { Row, row_of }

// x^8 + x^4 + x^3 + x^2 + 1, as on a compact disc.
const modulus = 0x11d

// The powers of the generator repeat after this many.
pub const period = 255

// Long multiplication, which is what the tables are proved to do.
pub spec fn times(a: u8, b: u8) -> u8 {
  opaque

  decreases b

  if b == 0 {
    0
  } else {
    doubled(times(a, b >> 1)) ^ if b & 1 == 1 { a } else { 0 }
  }
}

pub spec fn doubled(a: u8) -> u8 {
  (a <<% 1) ^ if a >= 0x80 { u8(0x1d) } else { 0 }
}

pub spec fn two_to(exponent: Int) -> u8 {
  opaque

  claim result != 0

  if exponent <= 0 { 1 } else { doubled(two_to(exponent - 1)) }
}

// Zero has no logarithm. It's given one so large that any sum with it lands in the part of `powers`
// that holds zeros, which spares each product a test.
const log_of_zero = 2 * period

pub type Log = u16 where it <= log_of_zero

const powers: [u8; 2 * log_of_zero + 1] = make_powers()
const logs: [Log; 256] = make_logs()

fn make_powers() -> [u8; 2 * log_of_zero + 1] {
  var table = [u8(0); 2 * log_of_zero + 1], value = u8(1)
  for exponent in 0..log_of_zero {
    table[exponent] = value
    value = (value <<% 1) ^ if value >= 0x80 { u8.wrap(modulus) } else { 0 }
  }

  table
}

fn make_logs() -> [Log; 256] {
  var table: [Log; 256] = [log_of_zero; 256]
  for exponent in 0..period { table[powers[exponent]] = u16(exponent) }
  table
}

// Returns the generator raised to a power.
pub fn power(exponent: Int) -> u8 {
  require 0 <= exponent < 2 * period
  claim result == two_to(exponent) by { table_holds_powers(exponent) }

  powers[exponent]
}

pub fn multiply(a: u8, b: u8) -> u8 {
  claim result == times(a, b) by { tables_multiply(a, b) }

  powers[logs[a] + logs[b]]
}

// Multiplies by a power of the generator, with one lookup fewer than `multiply`.
pub fn multiply_by_power(a: u8, exponent: Int) -> u8 {
  require 0 <= exponent <= period
  claim result == times(a, two_to(exponent)) by { table_multiplies(a, exponent) }

  powers[logs[a] + exponent]
}

pub fn divide(a: u8, b: u8) -> u8 {
  require b != 0
  claim times(result, b) == a by {
    table_multiplies(a, period - logs[b])
    quotient_exists(a, b)
  }

  powers[logs[a] + (period - logs[b])]
}

// The same arithmetic for a row of bytes. There a logarithm is a byte, and zero's is `no_log`.
pub const no_log: u8 = period

pub spec fn antilog(log: u8) -> u8 {
  if log == no_log { 0 } else { two_to(log) }
}

pub inline fn logs_of(values: Row) -> Row {
  claim every k in 0..64 { antilog(result[k]) == values[k] } by { quarters_hold(values[k]) }

  row_of(k => look_up(log_rows, values[k]))
}

// Returns the products of the numbers that have these logarithms.
pub inline fn products(a: Row, b: Row) -> Row {
  claim every k in 0..64 { result[k] == times(antilog(a[k]), antilog(b[k])) }

  multiples = times_powers(a, b)
  row_of(k => if b[k] == no_log { 0 } else { multiples[k] })
}

// Returns the numbers that have these logarithms, times powers of the generator.
pub inline fn times_powers(log: Row, exponents: Row) -> Row {
  claim every k in 0..64 { result[k] == times(antilog(log[k]), two_to(exponents[k])) } by {
    quarters_hold(add_exponents(log[k], exponents[k]))
  }

  row_of(k => {
    product = look_up(power_rows, add_exponents(log[k], exponents[k]))
    if log[k] == no_log { 0 } else { product }
  })
}

// Adds modulo 255, by bringing the carry round. The sum may be 255 in place of 0.
pub inline fn add_exponents(a: u8, b: u8) -> u8 {
  claim two_to(result) == times(two_to(a), two_to(b)) by {
    exponents_add(a, b)
    powers_repeat(result)
  }

  sum = a +% b
  if sum < a { sum +% 1 } else { sum }
}

// Subtracts modulo 255, so it gives the logarithm of a quotient. That of zero is still `no_log`.
pub inline fn divide_log(log: u8, exponent: u8) -> u8 {
  claim times(antilog(result), two_to(exponent)) == antilog(log) by {
    exponents_add(result, exponent)
    powers_repeat(log)
  }

  difference = log -% exponent
  if log == no_log { no_log } else if log < exponent { difference -% 1 } else { difference }
}

// A shuffle can look up at most 64 bytes, so these tables are in quarters.
const log_rows = in_quarters(value => u8(min(logs[value], period)))
const power_rows = in_quarters(exponent => powers[exponent])

fn in_quarters(entry: fn(u8) -> u8) -> [Row; 4] {
  var quarters = [batch.zeros; 4]
  for index in 0..256 { quarters[index / 64][index % 64] = entry(u8(index)) }
  quarters
}

inline fn look_up(quarters: [Row; 4], index: u8) -> u8 {
  at = index & 63
  (a, b, c, d) = (quarters[0][at], quarters[1][at], quarters[2][at], quarters[3][at])
  (low, high) = if index & 64 == 0 { (a, c) } else { (b, d) }
  if index < 128 { low } else { high }
}
