// The laws of the field, and why its tables give the same answers as long multiplication.

part of field

pub proof fn sums_regroup(a: u8, b: u8, c: u8) {
  claim (a ^ b) ^ c == a ^ (b ^ c) and (a ^ b) ^ c == (a ^ c) ^ b by bits
}

pub proof fn pairs_regroup(a: u8, b: u8, c: u8, d: u8) {
  claim (a ^ b) ^ (c ^ d) == (a ^ c) ^ (b ^ d) by bits
}

pub proof fn sum_cancels(a: u8, b: u8, c: u8) {
  claim (a ^ c == b ^ c) == (a == b) and (a ^ c) ^ c == a by bits
}

proof fn doubling_adds(a: u8, b: u8) { claim doubled(a ^ b) == doubled(a) ^ doubled(b) by bits }

pub proof fn times_adds(a: u8, b: u8, c: u8) {
  claim times(a ^ b, c) == times(a, c) ^ times(b, c)
  decreases c

  unfold times(a ^ b, c)
  unfold times(a, c)
  unfold times(b, c)
  if c != 0 {
    times_adds(a, b, c >> 1)
    doubling_adds(times(a, c >> 1), times(b, c >> 1))
  }
}

proof fn times_doubled(a: u8, b: u8) {
  claim times(doubled(a), b) == doubled(times(a, b))
  decreases b

  unfold times(doubled(a), b)
  unfold times(a, b)
  if b != 0 { times_doubled(a, b >> 1) }
}

proof fn one_times(b: u8) {
  claim times(1, b) == b
  decreases b

  if b != 0 { one_times(b >> 1) }
}

pub proof fn exponents_add(i: Int, j: Int) {
  require i >= 0, j >= 0
  claim times(two_to(i), two_to(j)) == two_to(i + j)
  decreases i

  if i == 0 {
    one_times(two_to(j))
  } else {
    exponents_add(i - 1, j)
    times_doubled(two_to(i - 1), two_to(j))
  }
}

proof fn table_holds_powers(e: Int) {
  require 0 <= e < log_of_zero
  claim powers[e] == two_to(e)
  decreases e

  if e > 0 {
    table_holds_powers(e - 1)
    table_doubles(e)
  }
}

proof fn table_doubles(e: Int) {
  require 0 < e < log_of_zero
  claim powers[e] == doubled(powers[e - 1])
}

proof fn table_ends_in_zeros(e: Int) {
  require log_of_zero <= e <= 2 * log_of_zero
  claim powers[e] == 0
}

proof fn table_has_one_period(e: Int) {
  require 0 <= e < period
  claim logs[powers[e]] == e
}

proof fn log_is_exponent(a: u8) {
  claim if a == 0 { logs[a] == log_of_zero } else { logs[a] < period and two_to(logs[a]) == a }

  if a != 0 { table_holds_powers(logs[a]) }
}

pub proof fn powers_differ(i: Int, j: Int) {
  require 0 <= i < period, 0 <= j < period
  claim (two_to(i) == two_to(j)) == (i == j)

  table_holds_powers(i)
  table_has_one_period(i)
  table_has_one_period(j)
}

pub proof fn powers_repeat(e: Int) {
  require e >= 0
  claim two_to(e + period) == two_to(e) and two_to(0) == 1

  exponents_add(period, e)
}

proof fn times_zero(a: u8) { claim times(0, a) == 0 and times(a, 0) == 0 }

proof fn logs_add(a: u8, b: u8) {
  claim times(a, b) == if a == 0 or b == 0 { 0 } else { two_to(logs[a] + logs[b]) }

  times_zero(a)
  log_is_exponent(a)
  exponents_add(logs[a], logs[b])
}

proof fn times_commutes(a: u8, b: u8) {
  about times(a, b)
  claim times(a, b) == times(b, a)
  claim (times(a, b) == 0) == (a == 0 or b == 0)
  claim if a == 1 { times(a, b) == b }

  logs_add(a, b)
  one_times(b)
}

pub proof fn times_associates(a: u8, b: u8, c: u8) {
  claim times(times(a, b), c) == times(a, times(b, c))

  // Products are sums of logarithms, and those associate.
  if a != 0 and b != 0 and c != 0 {
    log_is_exponent(a)
    log_is_exponent(b)
    log_is_exponent(c)
    exponents_add(logs[a], logs[b])
    exponents_add(logs[b], logs[c])
    exponents_add(logs[a] + logs[b], logs[c])
    exponents_add(logs[a], logs[b] + logs[c])
  }
}

pub proof fn factors_swap(a: u8, b: u8, c: u8) {
  claim times(times(a, b), c) == times(times(a, c), b)

  // Each side is a times the product of b and c.
  times_associates(a, b, c)
  times_associates(a, c, b)
}

pub proof fn factor_cancels(a: u8, b: u8, c: u8) {
  claim if c != 0 and times(a, c) == times(b, c) { a == b }

  times_adds(a, b, c)
}

// The number whose product with b is a.
pub spec fn quotient(a: u8, b: u8) -> u8 {
  opaque

  claim if b != 0 { times(result, b) == a } by { quotient_exists(a, b) }

  times(a, two_to(period - logs[b]))
}

proof fn quotient_exists(a: u8, b: u8) {
  claim if b != 0 { times(times(a, two_to(period - logs[b])), b) == a }

  if b != 0 {
    log_is_exponent(b)
    times_associates(a, two_to(period - logs[b]), b)
    exponents_add(period - logs[b], logs[b])
    powers_repeat(0)
  }
}

proof fn table_multiplies(a: u8, exponent: Int) {
  require 0 <= exponent <= period
  claim powers[logs[a] + exponent] == times(a, two_to(exponent))

  log_is_exponent(a)
  if a != 0 {
    table_holds_powers(logs[a] + exponent)
    exponents_add(logs[a], exponent)
  }
}

proof fn tables_multiply(a: u8, b: u8) {
  claim powers[logs[a] + logs[b]] == times(a, b)

  log_is_exponent(b)
  if b == 0 { table_ends_in_zeros(logs[a] + logs[b]) } else { table_multiplies(a, logs[b]) }
}

proof fn quarters_match(index: u8) {
  claim look_up(log_rows, index) == min(logs[index], period)
  claim look_up(power_rows, index) == powers[index]
}

proof fn quarters_hold(index: u8) {
  claim antilog(look_up(log_rows, index)) == index and look_up(power_rows, index) == two_to(index)

  quarters_match(index)
  log_is_exponent(index)
  table_holds_powers(index)
}
