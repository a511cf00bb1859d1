// Repairs a batch of Reed-Solomon words, given their syndromes. A word's damage has to be all
// erasures or all errors. reed_solomon.stet can repair a mix, a word at a time.
//
// A place's exponent counts back from the end of the word. Damage of value v at exponent x adds
// v * 2^(j * x) to syndrome j.

import masks
import cpu/simd512
import ./batch { Columns, Place, Row, add, choose, columns_where, row_of, zeros }
import ./batch_parity { Syndromes }
import ./field { add_exponents, divide_log, logs_of, no_log, products, times_powers }
import ./reed_solomon { ErrorCount, max_word_size, parity_size }

// For each place in a word, the words in which it's suspect.
pub type Suspects = [Columns; max_word_size]

type WordSize = Int where parity_size < it <= max_word_size

// Up to eight bytes for each word, of which the first is in row 0.
type Stacks = [Row; parity_size]

// `errors` is only meaningful for the words that were repaired.
pub data Repairs { words: Columns, errors: Row }

// Repairs each word of `erased` whose damage is all in its erasures, of which it may have eight,
// and each word of `searched` that has up to `max_errors` errors. The rest are left as they were.
// All of those words have to be damaged, and none can be in both sets. `correct` is given a place,
// and what to add to that row.
pub simd fn repair(
  size: WordSize,
  syndromes: Syndromes,
  erasures: Suspects,
  erased: Columns,
  searched: Columns,
  max_errors: ErrorCount,
  correct: fn(Place, Row),
) -> Repairs {
  require max_errors > 0

  simd512.enable()
  if searched == 0 {
    return Repairs { words: fill_in(size, syndromes, erasures, erased, correct), errors: zeros }
  }

  var logs: Syndromes = [zeros; parity_size]
  for j in 0..parity_size { logs[j] = logs_of(syndromes[j]) }
  singles = repair_single_errors(size, syndromes, logs, searched, correct)
  if singles == searched | erased { return Repairs { words: singles, errors: [1; 64] } }

  var suspects: Suspects = [0; max_word_size]
  for place in 0..max_word_size { suspects[place] = erasures[place] & erased }
  locator = find_locators(syndromes, logs, max_errors)
  hopeful = searched & ~singles & columns_where(k => locator.degrees[k] <= u8(max_errors))
  chosen = erased | find_places(edit suspects, size, locator, hopeful)
  filled = if chosen == 0 { 0 } else { fill_in(size, syndromes, suspects, chosen, correct) }
  Repairs { words: singles | filled, errors: choose(searched, locator.degrees, zeros) }
}

// Repairs those of the chosen words that have just one error, and returns which they were.
inline fn repair_single_errors(
  size: WordSize,
  syndromes: Syndromes,
  logs: Syndromes,
  chosen: Columns,
  correct: fn(Place, Row),
) -> Columns {
  // Each syndrome is the one before times 2^x.
  exponents = row_of(k => divide_log(logs[1][k], logs[0][k]))
  var misfit = row_of(k => u8(logs[0][k] == no_log))
  for j in 2..parity_size {
    misfit = row_of(k => misfit[k] | (divide_log(logs[j][k], logs[j - 1][k]) ^ exponents[k]))
  }

  repaired = chosen & columns_where(k => (misfit[k] == 0) & (exponents[k] < u8(size)))
  var rest = repaired
  while rest != 0 {
    k = masks.first_set_bit(rest)
    rest = masks.clear_first_set_bit(rest)
    correct(size - 1 - exponents[k], choose(u64(1) << k, syndromes[0], zeros))
  }

  repaired
}

const most_errors = parity_size / 2

// For each word, the polynomial that has a root for each error. Its constant term is 1, and
// terms[i] is the coefficient of x^(i + 1).
type Locators { terms: [Row; most_errors], degrees: Row }

// This is the Berlekamp-Massey algorithm. A degree never falls, so terms past `max_errors` can be
// dropped: they only matter to a word whose degree is already too high.
inline fn find_locators(syndromes: Syndromes, logs: Syndromes, max_errors: ErrorCount) -> Locators {
  var terms = [zeros; most_errors], term_logs = [no_logs; most_errors], degrees = zeros

  // These are the logarithms of the terms that would cancel a mismatch of 1 at this step.
  var remedy = [no_logs; most_errors + 1]
  remedy[0] = zeros

  var step = 0
  while step < parity_size {
    var mismatch = syndromes[step]
    for i in 0..min(step, max_errors) {
      mismatch = add(mismatch, products(term_logs[i], logs[step - 1 - i]))
    }

    scale = logs_of(mismatch)
    growing = columns_where(k => (mismatch[k] != 0) & (degrees[k] <= u8(step / 2)))
    degrees = choose(growing, row_of(k => u8(step + 1) -% degrees[k]), degrees)
    for i in reverse 0..min(step + 1, max_errors) {
      remedy[i + 1] = choose(growing, row_of(k => divide_log(term_logs[i][k], scale[k])), remedy[i])
      terms[i] = add(terms[i], products(remedy[i], scale))
      term_logs[i] = logs_of(terms[i])
    }

    remedy[0] = choose(growing, row_of(k => divide_log(0, scale[k])), no_logs)
    step += 1
  }

  Locators { terms, degrees }
}

const no_logs: Row = [no_log; 64]

// Returns the chosen words whose locator has all of its roots in the word, and marks those places
// as suspect. This is Chien's search, which tries all 64 places of one word at once.
inline fn find_places(
  edit suspects: Suspects,
  size: WordSize,
  locators: Locators,
  chosen: Columns,
) -> Columns {
  var found: Columns = 0, rest = chosen
  while rest != 0 {
    word = rest.trailing_zeros()
    rest &= rest - 1
    var sum = zeros
    for i in 0..most_errors {
      start = runs.starts[i][locators.terms[i][word]]
      sum = row_of(x => sum[x] ^ runs.bytes[start + x])
    }

    var roots = columns_where(x => sum[x] == 1) & (u64.max_value() >> (64 - size))
    if roots.count_ones() != locators.degrees[word] { continue }
    found |= u64(1) << word
    while roots != 0 {
      suspects[size - 1 - roots.trailing_zeros()] |= u64(1) << word
      roots &= roots - 1
    }
  }

  found
}

// The values of the term c * x^(i + 1) at 2^0, 2^-1, … 2^-63 are the 64 bytes at starts[i][c]. Each
// is the one before times a constant, so the runs for different coefficients overlap.
type Runs { bytes: [u8; runs_size], starts: [[RunStart; 256]; most_errors] }
type RunStart = u16 where it <= runs_size - 64

// The coefficients go round in ten cycles, counting zero's, and each cycle's run is 63 bytes
// longer.
const runs_size = 256 * most_errors + 10 * 63
const runs = make_runs() else panic("the runs fit")

fn make_runs() -> Runs? {
  var made = Runs { bytes: [0; runs_size], starts: [[0; 256]; most_errors] }, end = 0
  for i in 0..most_errors {
    var is_placed = [false; 256]
    for first in 0..256 {
      if is_placed[first] { continue }
      var value = u8(first), repeats = 0
      while repeats < 63 {
        if is_placed[value] { repeats += 1 } else { made.starts[i][value] = try RunStart.of(end) }
        is_placed[value] = true
        if end == runs_size { return none }
        made.bytes[end] = value
        end += 1
        value = field.multiply_by_power(value, field.period - (i + 1))
      }
    }
  }

  made
}

// Repairs those of the chosen words whose damage is all in suspect places, and returns which they
// were. The rest are left as they were. A chosen word may have up to eight suspects.
simd fn fill_in(
  size: WordSize,
  syndromes: Syndromes,
  suspects: Suspects,
  chosen: Columns,
  correct: fn(Place, Row),
) -> Columns {
  simd512.enable()
  var places = u64(0)
  for row in 0..8 {
    var bits = u8(0)
    for k in 0..8 {
      bits |= if suspects[8 * row + k] & chosen != 0 { u8(1) << k } else { 0 }
    }

    places |= u64(bits) << (8 * row)
  }

  places &= u64.max_value() >> (64 - size)

  var exponents: Stacks = [zeros; parity_size], counts = zeros, rest = places
  while rest != 0 {
    place = rest.trailing_zeros()
    rest &= rest - 1
    words = suspects[place] & chosen
    for n in reverse 1..parity_size { exponents[n] = choose(words, exponents[n - 1], exponents[n]) }
    exponents[0] = choose(words, [u8(size - 1 - place); 64], exponents[0])
    counts = choose(words, row_of(k => counts[k] +% 1), counts)
  }

  // The solver's rows are indexed by data, so they're copies, and these can stay in registers.
  var values = copy syndromes, found: Stacks = [zeros; parity_size], left = [zeros; parity_size]
  for n in 0..parity_size { found[n] = exponents[n] }
  repaired = chosen & solve(edit values, found, counts)
  for n in 0..parity_size { left[n] = values[n] }
  rest = places
  while rest != 0 {
    decreases rest

    place = rest.bit_width() - 1
    rest &= (u64(1) << place) - 1
    words = suspects[place] & repaired
    correct(place, choose(words, left[0], zeros))
    for n in 1..parity_size { left[n - 1] = choose(words, left[n], left[n - 1]) }
  }

  repaired
}

// Replaces the syndromes with the damage at each exponent, and returns the words for which that
// explains all eight. Each word's exponents are in rising order.
inline fn solve(edit sums: Stacks, exponents: Stacks, counts: Row) -> Columns {
  var most = 0
  for n in 0..parity_size { most += Int(columns_where(k => counts[k] > u8(n)) != 0) }

  // This is Gaussian elimination. Each pass takes one place out of the later sums, which multiplies
  // what any other place adds to them by the gap between the two.
  for n in 0..most {
    for j in reverse n + 1..parity_size {
      sums[j] = add(sums[j], times_powers(logs_of(sums[j - 1]), exponents[n]))
    }
  }

  // With all of a word's places taken out, nothing should be left.
  var unexplained = zeros
  for j in 0..parity_size {
    unexplained = row_of(k => unexplained[k] | if counts[k] <= u8(j) { sums[j][k] } else { 0 })
  }

  // Sum n has only places n and up, so the last place is found first.
  var scales = [zeros; parity_size + 1]
  for n in reverse 0..most {
    for j in 0..n {
      scales[j + 1] =
        row_of(k => add_exponents(scales[j][k], log_of_gap(exponents[j][k], exponents[n][k])))
    }

    log = logs_of(sums[n])
    damage = row_of(k => divide_log(log[k], scales[n][k]))
    for j in 0..n { sums[j] = add(sums[j], times_powers(damage, scales[j])) }
    sums[n] = times_powers(damage, zeros)
  }

  columns_where(k => unexplained[k] == 0)
}

// Returns the logarithm of 2^low + 2^high. Past a word's last place, the answer makes no
// difference.
inline fn log_of_gap(low: u8, high: u8) -> u8 { add_exponents(low, zech_logs[(high -% low) & 63]) }

// The logarithms of 1 + 2^k.
const zech_logs: Row = logs_of(row_of(k => 1 ^ field.power(k)))
