// Repairs a batch of Reed-Solomon words, given their syndromes. A word's damage has to be all
// erasures or all errors. reed_solomon.stet can repair a mix, a word at a time.
//
// A place's exponent counts back from the end of the word. Damage of value v at exponent x adds
// v * 2^(j * x) to syndrome j.

part batch_erasures, batch_errors, proofs/batch_erasures, proofs/batch_errors

import masks
import cpu/simd512
import ./batch {
  Batch, Columns, Row, add, choose, column, columns_where, row_of, word_bytes, zeros,
}
import ./batch_parity { Syndromes }
import ./code
import ./field { add_exponents, antilog, divide_log, logs_of, no_log, products }
import ./field { times, times_powers, two_to }
import ./interleave { Deinterleaver, End }
import ./layout { lanes }
import ./proofs/bit_sets { count_in, set_where }
import ./proofs/elimination { gaps, nth_exponent, reduced }
import ./proofs/locators { Search, inverse_value }
import ./proofs/polynomials { at, bytes_by, raised, value }
import ./reed_solomon { ErrorCount, WordSize, max_word_size, parity_size }

// For each place in a word, the words in which it's suspect.
pub type Suspects = [Columns; max_word_size]

// Up to eight bytes for each word, of which the first is in row 0.
type Stacks = [Row; parity_size]

// `errors` is only meaningful for the words that were repaired.
pub data Repairs { words: Columns, errors: Row }

// What `repair` is asked to do.
pub spec data Job {
  size: WordSize,
  rows: Batch,
  syndromes: Syndromes,
  erasures: Suspects,
  erased: Columns,
  searched: Columns,
  max_errors: ErrorCount,
}

pub spec fn Job.word(self, k: Int) -> [u8] { word_bytes(@rows, k, 0, @size) }

// An erased word is allowed no errors, and a searched one is allowed no erasures.
pub spec fn Job.is_repairable(self, k: Int) -> Bool {
  code.is_repairable(@word(k), @erasures_of(k), @errors_allowed(k))
}

pub spec fn Job.repaired(self, k: Int) -> [u8] {
  code.repaired(@word(k), @erasures_of(k), @errors_allowed(k))
}

pub spec fn Job.erasures_of(self, k: Int) -> u64 {
  if has_bit(@erased, k) { suspects_of(@erasures, k) } else { 0 }
}

pub spec fn Job.errors_allowed(self, k: Int) -> Int {
  if has_bit(@erased, k) { 0 } else { @max_errors }
}

pub spec fn suspects_of(suspects: Suspects, k: Int) -> u64 {
  opaque

  claim every p in 0..64 { has_bit(result, p) == has_bit(suspects[p], k) }

  set_where(p => 0 <= p < 64 and has_bit(suspects[p], k))
}

pub spec fn Job.is_fair(self) -> Bool {
  @size >= lanes
    and @erased & @searched == 0
    and (every p in @size..64 { @erasures[p] == 0 })
    and (every k in 0..64 {
      not has_bit(@erased, k) or suspects_of(@erasures, k).count_ones() <= 8
    })
    and (every k in 0..64 { not has_bit(@searched, k) or not code.is_codeword(@word(k)) })
    and every k in 0..64 {
      every j in 0..8 { @syndromes[j][k] == code.syndrome(@word(k), j) }
    }
}

pub spec fn Job.is_needed(self) -> Bool {
  @erased | @searched != 0 and every k in 0..64 {
    not has_bit(@erased | @searched, k) or not code.is_codeword(@word(k))
  }
}

// These words have been repaired, and the rest are as they were.
pub spec fn Job.is_done(self, lines: Deinterleaver, end: End, words: Columns) -> Bool {
  every lane in 0..lanes {
    every k in 0..64 {
      lines.byte_at(end, lane, k)
        == if has_bit(words, k) { at(@repaired(k), lane) } else { @rows[lane][k] }
    }
  }
}

pub spec fn holds_rows(lines: Deinterleaver, end: End, rows: Batch) -> Bool {
  every lane in 0..lanes {
    every k in 0..64 { lines.byte_at(end, lane, k) == rows[lane][k] }
  }
}

// Repairs each word of `erased` whose damage is all in its erasures, of which it may have eight,
// and each word of `searched` that has up to `max_errors` errors. The rest are left as they were.
// All of those words have to be damaged, and none can be in both sets. The words lie at one end of
// the delay lines.
pub simd fn repair(
  size: WordSize,
  syndromes: Syndromes,
  erasures: Suspects,
  erased: Columns,
  searched: Columns,
  max_errors: ErrorCount,
  edit lines: Deinterleaver,
  end: End,
  rows: ProofOnly<Batch>,
) -> Repairs {
  require max_errors > 0
  spec job = Job { size, rows, syndromes, erasures, erased, searched, max_errors }
  proved require job.is_fair() and holds_rows(lines, end, rows)

  // No caller spends a repair on a sound word, or on a batch that has only those.
  proved require job.is_needed()

  // A word that isn't repaired is left as it was, and so is all else in the delay lines.
  claim lines.has_same_rest(old lines, end)
  claim every k in 0..64 {
    has_bit(result.words, k) or every lane in 0..lanes {
      lines.byte_at(end, lane, k) == (old lines).byte_at(end, lane, k)
    }
  }

  // A word is repaired just if its damage is within the limit, and becomes the one sound word
  // that's that close.
  claim every k in 0..64 {
    has_bit(result.words, k) == (has_bit(erased | searched, k) and job.is_repairable(k))
  }

  claim job.is_done(lines, end, result.words)
  claim every k in 0..64 {
    if has_bit(result.words & searched, k) {
      result.errors[k] == code.error_count(job.word(k), job.repaired(k), 0)
    }
  }

  simd512.enable()
  if searched == 0 {
    spec problem = Problem { size, syndromes, suspects: erasures, chosen: erased }
    proof erasures_are_filled(job, problem)
    return Repairs {
      words: fill_in(size, syndromes, erasures, erased, edit lines, end),
      errors: zeros,
    }
  }

  var logs: Syndromes = [zeros; parity_size]
  for j in 0..parity_size { logs[j] = logs_of(syndromes[j]) }

  singles = repair_single_errors(size, syndromes, logs, searched, edit lines, end)
  proof single_errors_are_repairs(job, logs, singles)
  proof singles_are_mended(job, logs, old lines, lines, end, singles)
  spec middle = lines

  if singles == searched | erased { return Repairs { words: singles, errors: [1; 64] } }

  var suspects: Suspects = [0; max_word_size]
  for place in 0..max_word_size { suspects[place] = erasures[place] & erased }
  locator = find_locators(syndromes, logs, max_errors)
  hopeful = searched & ~singles & columns_where(k => locator.degrees[k] <= u8(max_errors))
  found = find_places(edit suspects, size, locator, hopeful)
  chosen = erased | found
  prove every k in 0..64 { not has_bit(singles, k) or not has_bit(found, k) }
  spec problem = Problem { size, syndromes, suspects, chosen }
  prove every k in 0..64 { job.is_located(locator, k) } by { errors_are_located(job, locator, k) }
  prove every k in 0..64 {
    job.is_posed(problem, k) and (has_bit(chosen | singles, k) or not job.is_owed(k))
  } by {
    suspects_are_posed(job, problem, locator, singles, found, k)
  }

  filled = if chosen == 0 { 0 } else { fill_in(size, syndromes, suspects, chosen, edit lines, end) }
  proof filled_are_mended(job, problem, middle, lines, end, singles, filled)
  Repairs { words: singles | filled, errors: choose(searched, locator.degrees, zeros) }
}
