// Arithmetic in GF(256), the field whose elements are bytes. Addition and subtraction are both `^`.
// Every byte but 0 is a power of the generator 2, so a product is found by adding logarithms.

// x^8 + x^4 + x^3 + x^2 + 1, as on a compact disc.
const modulus = 0x11d

// The powers of the generator repeat after this many.
pub const period = 255

// Zero has no logarithm. It's given one so large that any sum with it lands in the part of `powers`
// that holds zeros, which spares each product a test.
const log_of_zero = 2 * period

pub type Log = u16 where it <= log_of_zero

const powers: [u8; 2 * log_of_zero + 1] = make_powers()
const logs: [Log; 256] = make_logs()

fn make_powers() -> [u8; 2 * log_of_zero + 1] {
  var table = [u8(0); 2 * log_of_zero + 1], value = u8(1)
  for exponent in 0..log_of_zero {
    table[exponent] = value
    value = (value <<% 1) ^ if value >= 0x80 { u8.wrap(modulus) } else { 0 }
  }

  table
}

fn make_logs() -> [Log; 256] {
  var table: [Log; 256] = [log_of_zero; 256]
  for exponent in 0..period { table[powers[exponent]] = u16(exponent) }
  table
}

// Returns the generator raised to a power.
pub fn power(exponent: Int) -> u8 {
  require 0 <= exponent < 2 * period

  powers[exponent]
}

pub fn multiply(a: u8, b: u8) -> u8 { powers[logs[a] + logs[b]] }

// Multiplies by a power of the generator, with one lookup fewer than `multiply`.
pub fn multiply_by_power(a: u8, exponent: Int) -> u8 {
  require 0 <= exponent <= period

  powers[logs[a] + exponent]
}

pub fn divide(a: u8, b: u8) -> u8 {
  require b != 0

  powers[logs[a] + (period - logs[b])]
}
