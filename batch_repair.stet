// Repairs a batch of Reed-Solomon words, given their syndromes. A word's damage has to be all
// erasures or all errors. reed_solomon.stet can repair a mix, a word at a time.
//
// A place's exponent counts back from the end of the word. Damage of value v at exponent x adds
// v * 2^(j * x) to syndrome j.

import hint
import cpu/simd512
import ./batch { Batch, Columns, Row, add, choose, columns_where, row_of, zeros }
import ./batch_parity { Syndromes }
import ./field { add_exponents, divide_log, logs_of, times_powers }
import ./reed_solomon { max_word_size, parity_size }

// For each place in a word, the words in which it's suspect.
pub type Suspects = [Columns; max_word_size]

type WordSize = Int where parity_size < it <= max_word_size

// Up to eight bytes for each word, of which the first is in row 0.
type Stacks = [Row; parity_size]

// Repairs those of the chosen words whose damage is all in suspect places, and returns which they
// were. The rest are left as they were. A chosen word may have up to eight suspects.
pub simd fn fill_in(
  edit rows: Batch,
  size: WordSize,
  syndromes: Syndromes,
  suspects: Suspects,
  chosen: Columns,
) -> Columns {
  hint.no_inline()
  simd512.enable()
  places = columns_where(place => (suspects[place] & chosen != 0) & (place < size))

  var exponents: Stacks = [zeros; parity_size], counts = zeros, rest = places
  while rest != 0 {
    place = rest.trailing_zeros()
    rest &= rest - 1
    words = suspects[place] & chosen
    for n in reverse 1..parity_size { exponents[n] = choose(words, exponents[n - 1], exponents[n]) }
    exponents[0] = choose(words, [u8(size - 1 - place); 64], exponents[0])
    counts = choose(words, row_of(k => counts[k] +% 1), counts)
  }

  var values = copy syndromes
  repaired = chosen & solve(edit values, exponents, counts)

  var left = copy values
  rest = places
  while rest != 0 {
    place = rest.bit_width() - 1
    rest ^= u64(1) << place
    words = suspects[place] & repaired
    rows[place] = add(rows[place], choose(words, left[0], zeros))
    for n in 1..parity_size { left[n - 1] = choose(words, left[n], left[n - 1]) }
  }

  repaired
}

// Replaces the syndromes with the damage at each exponent, and returns the words for which that
// explains all eight. Each word's exponents are in rising order.
inline fn solve(edit sums: Stacks, exponents: Stacks, counts: Row) -> Columns {
  var most = 0
  for n in 0..parity_size { most += Int(columns_where(k => counts[k] > u8(n)) != 0) }

  // This is Gaussian elimination. Each pass takes one place out of the later sums, which multiplies
  // what any other place adds to them by the gap between the two.
  for n in 0..most {
    for j in reverse n + 1..parity_size {
      sums[j] = add(sums[j], times_powers(logs_of(sums[j - 1]), exponents[n]))
    }
  }

  // With all of a word's places taken out, nothing should be left.
  var unexplained = zeros
  for j in 0..parity_size {
    unexplained = row_of(k => unexplained[k] | if counts[k] <= u8(j) { sums[j][k] } else { 0 })
  }

  // Sum n has only places n and up, so the last place is found first.
  var scales = [zeros; parity_size + 1]
  for n in reverse 0..most {
    for j in 0..n {
      scales[j + 1] =
        row_of(k => add_exponents(scales[j][k], log_of_gap(exponents[j][k], exponents[n][k])))
    }

    log = logs_of(sums[n])
    damage = row_of(k => divide_log(log[k], scales[n][k]))
    for j in 0..n { sums[j] = add(sums[j], times_powers(damage, scales[j])) }
    sums[n] = times_powers(damage, zeros)
  }

  columns_where(k => unexplained[k] == 0)
}

// Returns the logarithm of 2^low + 2^high. Past a word's last place, the answer makes no
// difference.
inline fn log_of_gap(low: u8, high: u8) -> u8 { add_exponents(low, zech_logs[(high -% low) & 63]) }

// The logarithms of 1 + 2^k.
const zech_logs: Row = logs_of(row_of(k => 1 ^ field.power(k)))
