// Repairs a batch of Reed-Solomon words, given their syndromes. A word's damage has to be all
// erasures or all errors. reed_solomon.stet can repair a mix, a word at a time.
//
// A place's exponent counts back from the end of the word. Damage of value v at exponent x adds
// v * 2^(j * x) to syndrome j.

part proofs/batch_erasures, proofs/batch_errors

import masks
import cpu/simd512
import ./batch { Batch, Columns, Row, add, choose, column, columns_where, row_of, stretch, zeros }
import ./batch_parity { Syndromes }
import ./code
import ./field { add_exponents, antilog, divide_log, logs_of, no_log, products }
import ./field { times, times_powers, two_to }
import ./interleave { Deinterleaver, End }
import ./layout { lanes }
import ./proofs/bit_sets { count_in, set_where }
import ./proofs/elimination { gaps, nth_exponent, reduced }
import ./proofs/locators { Search, inverse_value }
import ./proofs/polynomials { at, bytes_by, raised, value }
import ./reed_solomon { ErrorCount, max_word_size, parity_size }

// For each place in a word, the words in which it's suspect.
pub type Suspects = [Columns; max_word_size]

type WordSize = Int where parity_size < it <= max_word_size

// Up to eight bytes for each word, of which the first is in row 0.
type Stacks = [Row; parity_size]

// `errors` is only meaningful for the words that were repaired.
pub data Repairs { words: Columns, errors: Row }

// What `repair` is asked to do.
pub spec data Job {
  size: WordSize,
  rows: Batch,
  syndromes: Syndromes,
  erasures: Suspects,
  erased: Columns,
  searched: Columns,
  max_errors: ErrorCount,
}

pub spec fn Job.word(self, k: Int) -> [u8] { stretch(@rows, k, 0, @size) }

// An erased word is allowed no errors, and a searched one is allowed no erasures.
pub spec fn Job.is_repairable(self, k: Int) -> Bool {
  code.is_repairable(@word(k), @erasures_of(k), @errors_allowed(k))
}

pub spec fn Job.repaired(self, k: Int) -> [u8] {
  code.repaired(@word(k), @erasures_of(k), @errors_allowed(k))
}

pub spec fn Job.erasures_of(self, k: Int) -> u64 {
  if has_bit(@erased, k) { suspects_of(@erasures, k) } else { 0 }
}

pub spec fn Job.errors_allowed(self, k: Int) -> Int {
  if has_bit(@erased, k) { 0 } else { @max_errors }
}

pub spec fn suspects_of(suspects: Suspects, k: Int) -> u64 {
  opaque

  claim every p in 0..64 { has_bit(result, p) == has_bit(suspects[p], k) }

  set_where(p => 0 <= p < 64 and has_bit(suspects[p], k))
}

pub spec fn Job.is_fair(self) -> Bool {
  @size >= lanes
    and @erased & @searched == 0
    and (every p in @size..64 { @erasures[p] == 0 })
    and (every k in 0..64 {
      not has_bit(@erased, k) or suspects_of(@erasures, k).count_ones() <= 8
    })
    and (every k in 0..64 { not has_bit(@searched, k) or not code.is_codeword(@word(k)) })
    and every k in 0..64 {
      every j in 0..8 { @syndromes[j][k] == code.syndrome(@word(k), j) }
    }
}

pub spec fn Job.is_needed(self) -> Bool {
  @erased | @searched != 0 and every k in 0..64 {
    not has_bit(@erased | @searched, k) or not code.is_codeword(@word(k))
  }
}

// These words have been repaired, and the rest are as they were.
pub spec fn Job.is_done(self, lines: Deinterleaver, end: End, words: Columns) -> Bool {
  every lane in 0..lanes {
    every k in 0..64 {
      lines.byte_at(end, lane, k)
        == if has_bit(words, k) { at(@repaired(k), lane) } else { @rows[lane][k] }
    }
  }
}

pub spec fn holds_rows(lines: Deinterleaver, end: End, rows: Batch) -> Bool {
  every lane in 0..lanes {
    every k in 0..64 { lines.byte_at(end, lane, k) == rows[lane][k] }
  }
}

// Repairs each word of `erased` whose damage is all in its erasures, of which it may have eight,
// and each word of `searched` that has up to `max_errors` errors. The rest are left as they were.
// All of those words have to be damaged, and none can be in both sets. The words lie at one end of
// the delay lines.
pub simd fn repair(
  size: WordSize,
  syndromes: Syndromes,
  erasures: Suspects,
  erased: Columns,
  searched: Columns,
  max_errors: ErrorCount,
  edit lines: Deinterleaver,
  end: End,
  rows: ProofOnly<Batch>,
) -> Repairs {
  require max_errors > 0
  spec job = Job { size, rows, syndromes, erasures, erased, searched, max_errors }
  proved require job.is_fair() and holds_rows(lines, end, rows)

  // No caller spends a repair on a sound word, or on a batch that has only those.
  proved require job.is_needed()

  // A word that isn't repaired is left as it was, and so is all else in the delay lines.
  claim lines.has_same_rest(old lines, end)
  claim every k in 0..64 {
    has_bit(result.words, k) or every lane in 0..lanes {
      lines.byte_at(end, lane, k) == (old lines).byte_at(end, lane, k)
    }
  }

  // A word is repaired just if its damage is within the limit, and becomes the one sound word
  // that's that close.
  claim every k in 0..64 {
    has_bit(result.words, k) == (has_bit(erased | searched, k) and job.is_repairable(k))
  }

  claim job.is_done(lines, end, result.words)
  claim every k in 0..64 {
    if has_bit(result.words & searched, k) {
      result.errors[k] == code.error_count(job.word(k), job.repaired(k), 0)
    }
  }

  simd512.enable()
  if searched == 0 {
    spec problem = Problem { size, syndromes, suspects: erasures, chosen: erased }
    proof erasures_are_filled(job, problem)
    return Repairs {
      words: fill_in(size, syndromes, erasures, erased, edit lines, end),
      errors: zeros,
    }
  }

  var logs: Syndromes = [zeros; parity_size]
  for j in 0..parity_size {
    invariant every i in 0..j { are_logs(logs[i], syndromes[i]) }

    logs[j] = logs_of(syndromes[j])
  }

  singles = repair_single_errors(size, syndromes, logs, searched, edit lines, end)
  proof single_errors_are_repairs(job, logs, singles)
  proof singles_are_mended(job, logs, old lines, lines, end, singles)
  spec middle = lines
  prove every k in 0..64 { not has_bit(singles, k) or not has_bit(erased, k) } by {
    sets_are_apart(job, k)
  }

  if singles == searched | erased { return Repairs { words: singles, errors: [1; 64] } }

  var suspects: Suspects = [0; max_word_size]
  for place in 0..max_word_size { suspects[place] = erasures[place] & erased }
  locator = find_locators(syndromes, logs, max_errors)
  hopeful = searched & ~singles & columns_where(k => locator.degrees[k] <= u8(max_errors))
  found = find_places(edit suspects, size, locator, hopeful)
  chosen = erased | found
  prove every k in 0..64 { not has_bit(singles, k) or not has_bit(found, k) }
  spec problem = Problem { size, syndromes, suspects, chosen }
  prove every k in 0..64 { job.is_located(locator, k) } by { errors_are_located(job, locator, k) }
  prove every k in 0..64 {
    job.is_posed(problem, k) and (has_bit(chosen | singles, k) or not job.is_owed(k))
  } by {
    suspects_are_posed(job, problem, locator, singles, found, k)
  }

  filled = if chosen == 0 { 0 } else { fill_in(size, syndromes, suspects, chosen, edit lines, end) }
  proof filled_are_mended(job, problem, middle, lines, end, singles, filled)
  Repairs { words: singles | filled, errors: choose(searched, locator.degrees, zeros) }
}

// Repairs those of the chosen words that have just one error, and returns which they were.
inline fn repair_single_errors(
  size: WordSize,
  syndromes: Syndromes,
  logs: Syndromes,
  chosen: Columns,
  edit lines: Deinterleaver,
  end: End,
) -> Columns {
  claim every k in 0..64 {
    if has_bit(result, k) { has_bit(chosen, k) and is_single(size, logs, k) }
  }

  claim lines.has_same_rest(old lines, end)
    and has_singles(lines, old lines, end, size, syndromes, logs, result)

  // Each syndrome is the one before times 2^x.
  exponents = row_of(k => divide_log(logs[1][k], logs[0][k]))
  var misfit = row_of(k => u8(logs[0][k] == no_log))
  for j in 2..parity_size {
    invariant every k in 0..64 {
      if misfit[k] == 0 {
        logs[0][k] != no_log and every i in 1..j { ratio(logs, k, i) == exponents[k] }
      }
    }

    spec before = misfit
    misfit = row_of(k => misfit[k] | (divide_log(logs[j][k], logs[j - 1][k]) ^ exponents[k]))
    prove every k in 0..64 {
      misfit[k] != 0 or before[k] == 0 and ratio(logs, k, j) == exponents[k]
    } by {
      prove misfit[k] == before[k] | (ratio(logs, k, j) ^ exponents[k])
      field.sum_cancels(ratio(logs, k, j), exponents[k], exponents[k])
    }
  }

  repaired = chosen & columns_where(k => (misfit[k] == 0) & (exponents[k] < u8(size)))
  prove every k in 0..64 {
    if has_bit(repaired, k) { exponents[k] < size and is_single(size, logs, k) }
  }

  var rest = repaired
  while rest != 0 {
    invariant every k in 0..64 { has_bit(repaired, k) or not has_bit(rest, k) }
    invariant lines.has_same_rest(old lines, end)
    invariant has_singles(lines, old lines, end, size, syndromes, logs, repaired & ~rest)

    spec done = repaired & ~rest
    k = masks.first_set_bit(rest)
    rest = masks.clear_first_set_bit(rest)
    change = choose(u64(1) << k, syndromes[0], zeros)
    proof bit_sets.one_member(k)
    prove every n in 0..64 {
      change[n] == if n == k { syndromes[0][k] } else { 0 }
    }

    prove exponents[k] == ratio(logs, k, 1)
    spec middle = lines
    lines.correct(end, size - 1 - exponents[k], change)
    prove every lane in 0..lanes {
      lines.byte_at(end, lane, k)
        == without_single(size, syndromes, logs, k, lane, middle.byte_at(end, lane, k))
    }

    proof one_more_single(
      old lines,
      middle,
      lines,
      end,
      size,
      syndromes,
      logs,
      done,
      repaired & ~rest,
      k,
    )
  }

  repaired
}

const most_errors = parity_size / 2

// For each word, the polynomial that has a root for each error. Its constant term is 1, and
// terms[i] is the coefficient of x^(i + 1).
type Locators { terms: [Row; most_errors], degrees: Row }

// This is the Berlekamp-Massey algorithm. A degree never falls, so terms past `max_errors` can be
// dropped: they only matter to a word whose degree is already too high.
inline fn find_locators(syndromes: Syndromes, logs: Syndromes, max_errors: ErrorCount) -> Locators {
  proved require every j in 0..8 { are_logs(logs[j], syndromes[j]) }
  claim every k in 0..64 { result.follows(k, search_of(syndromes, k, 8), max_errors) }

  var terms = [zeros; most_errors], term_logs = [no_logs; most_errors], degrees = zeros

  // These are the logarithms of the terms that would cancel a mismatch of 1 at this step.
  var remedy = [no_logs; most_errors + 1]
  remedy[0] = zeros

  prove every k in 0..64 {
    is_searching(Locators { terms, degrees }, remedy, syndromes, max_errors, k, 0)
  } by {
    search_starts(Locators { terms, degrees }, remedy, syndromes, max_errors, k)
  }

  var step = 0
  while step < parity_size {
    invariant 0 <= step <= 8 and every i in 0..4 { are_logs(term_logs[i], terms[i]) }
    invariant every k in 0..64 {
      is_searching(Locators { terms, degrees }, remedy, syndromes, max_errors, k, step)
    }

    spec (before, old_remedy) = (Locators { terms, degrees }, remedy)
    mismatch =
      mismatches(syndromes, logs, term_logs, step, min(step, max_errors), proof_only(terms))
    scale = logs_of(mismatch)
    growing = columns_where(k => (mismatch[k] != 0) & (degrees[k] <= u8(step / 2)))
    degrees = choose(growing, row_of(k => u8(step + 1) -% degrees[k]), degrees)
    cancel(edit terms, edit term_logs, edit remedy, min(step + 1, max_errors), scale, growing)
    prove every k in 0..64 {
      is_searching(Locators { terms, degrees }, remedy, syndromes, max_errors, k, step + 1)
    } by {
      after = Locators { terms, degrees }
      search_steps(
        before,
        old_remedy,
        after,
        remedy,
        syndromes,
        max_errors,
        k,
        step,
        mismatch[k],
        has_bit(growing, k),
      )
    }

    step += 1
  }

  prove every k in 0..64 {
    Locators { terms, degrees }.follows(k, search_of(syndromes, k, 8), max_errors)
  } by {
    unfold is_searching(Locators { terms, degrees }, remedy, syndromes, max_errors, k, 8)
  }

  Locators { terms, degrees }
}

type Terms = [Row; most_errors]
type Remedy = [Row; most_errors + 1]

// Weighs the syndromes from this step's back by each locator's first few terms.
inline fn mismatches(
  syndromes: Syndromes,
  logs: Syndromes,
  term_logs: Terms,
  step: Size,
  count: Size,
  terms: ProofOnly<Terms>,
) -> Row {
  require count <= step < parity_size, count <= most_errors
  proved require every j in 0..8 { are_logs(logs[j], syndromes[j]) }
  proved require every i in 0..4 { are_logs(term_logs[i], terms[i]) }
  claim every k in 0..64 { result[k] == mismatch_of(terms, count, syndromes, k, step) }

  var sum = syndromes[step]
  prove every k in 0..64 { sum[k] == mismatch_of(terms, 0, syndromes, k, step) } by {
    unfold locators.mismatch(polynomial(terms, k), 1, column(syndromes, k), step)
  }

  for i in 0..count {
    invariant every k in 0..64 { sum[k] == mismatch_of(terms, i, syndromes, k, step) }

    sum = add(sum, products(term_logs[i], logs[step - 1 - i]))
    prove every k in 0..64 { sum[k] == mismatch_of(terms, i + 1, syndromes, k, step) } by {
      unfold locators.mismatch(polynomial(terms, k), i + 2, column(syndromes, k), step)
    }
  }

  sum
}

// Cancels the mismatches whose logarithms are `scale`, in the first few terms. A locator whose
// degree is growing becomes the next remedy.
inline fn cancel(
  edit terms: Terms,
  edit term_logs: Terms,
  edit remedy: Remedy,
  count: Size,
  scale: Row,
  growing: Columns,
) {
  require count <= most_errors
  proved require every i in 0..4 { are_logs(term_logs[i], terms[i]) }
  proved require every k in 0..64 { scale[k] != no_log or not has_bit(growing, k) }
  claim every i in 0..4 { are_logs(term_logs[i], terms[i]) }
  claim every k in 0..64 {
    miss = antilog(scale[k])
    (every i in 0..4 {
      is_cancelled(terms, remedy, old terms, old remedy, i < count, i, k, miss, has_bit(growing, k))
    })
      and if has_bit(growing, k) {
        times(antilog(remedy[0][k]), miss) == 1
      } else {
        remedy[0][k] == no_log
      }
  }

  for i in reverse 0..count {
    invariant remedy[0] == (old remedy)[0] and every n in 0..4 { are_logs(term_logs[n], terms[n]) }
    invariant every k in 0..64 {
      every n in 0..4 {
        is_cancelled(
          terms,
          remedy,
          old terms,
          old remedy,
          i <= n < count,
          n,
          k,
          antilog(scale[k]),
          has_bit(growing, k),
        )
      }
    }

    remedy[i + 1] = choose(growing, row_of(k => divide_log(term_logs[i][k], scale[k])), remedy[i])
    terms[i] = add(terms[i], products(remedy[i], scale))
    term_logs[i] = logs_of(terms[i])
  }

  proof field.powers_repeat(0)
  remedy[0] = choose(growing, row_of(k => divide_log(0, scale[k])), no_logs)
}

const no_logs: Row = [no_log; 64]

// Returns the chosen words whose locator has all of its roots in the word, and marks those places
// as suspect.
inline fn find_places(
  edit suspects: Suspects,
  size: WordSize,
  locator: Locators,
  chosen: Columns,
) -> Columns {
  claim every k in 0..64 {
    has_bit(result, k) == (has_bit(chosen, k) and locator.has_all_roots(k, size))
  }

  claim locator.has_marked(suspects, old suspects, size, result)

  var found: Columns = 0, rest = chosen
  while rest != 0 {
    invariant every k in 0..64 { has_bit(chosen, k) or not has_bit(rest, k) }
    invariant every k in 0..64 {
      has_bit(found, k)
        == (has_bit(chosen, k) and not has_bit(rest, k) and locator.has_all_roots(k, size))
    }

    invariant locator.has_marked(suspects, old suspects, size, found)

    word = masks.first_set_bit(rest)
    rest = masks.clear_first_set_bit(rest)
    roots = root_exponents(locator, word, size)
    proof bit_sets.mirror_has_same_count(roots, locator.roots(word, size), size)
    if roots.count_ones() != locator.degrees[word] { continue }
    found |= u64(1) << word
    mark(edit suspects, size, word, roots)
  }

  found
}

// This is Chien's search, which tries all 64 places of one word at once.
inline fn root_exponents(locator: Locators, word: batch.Column, size: WordSize) -> u64 {
  claim every x in 0..64 {
    has_bit(result, x) == (x < size and has_bit(locator.roots(word, size), size - 1 - x))
  }

  spec terms = polynomial(locator.terms, word)
  var sum = zeros
  prove every x in 0..64 { inverse_value(terms, 1, two_to(x)) == 1 } by {
    unfold inverse_value(terms, 1, two_to(x))
  }

  for i in 0..most_errors {
    invariant every x in 0..64 { sum[x] ^ 1 == inverse_value(terms, i + 1, two_to(x)) }

    spec before = sum
    start = runs.starts[i][locator.terms[i][word]]
    sum = row_of(x => sum[x] ^ runs.bytes[start + x])
    prove every x in 0..64 { sum[x] ^ 1 == inverse_value(terms, i + 2, two_to(x)) } by {
      unfold inverse_value(terms, i + 2, two_to(x))
      run_divides(i, locator.terms[i][word], x)
      field.sums_regroup(before[x], runs.bytes[start + x], 1)
    }
  }

  prove every x in 0..size {
    (sum[x] == 1) == has_bit(locator.roots(word, size), size - 1 - x)
  } by {
    locators.inverse_value_scales(terms, 5, two_to(x))
    field.sum_cancels(sum[x], 1, 1)
  }

  columns_where(x => sum[x] == 1) & (u64.max_value() >> (64 - size))
}

// Marks the places that have these exponents as suspect in one word.
inline fn mark(edit suspects: Suspects, size: WordSize, word: batch.Column, exponents: u64) {
  proved require every x in size..64 { not has_bit(exponents, x) }
  claim every p in 0..64 {
    every k in 0..64 {
      has_bit(suspects[p], k)
        == (has_bit((old suspects)[p], k) or k == word and has_bit(exponents, size - 1 - p))
    }
  }

  var rest = exponents
  while rest != 0 {
    invariant every x in 0..64 { has_bit(exponents, x) or not has_bit(rest, x) }
    invariant every p in 0..64 {
      every k in 0..64 {
        has_bit(suspects[p], k)
          == (has_bit((old suspects)[p], k)
            or k == word and has_bit(exponents, size - 1 - p) and not has_bit(rest, size - 1 - p))
      }
    }

    exponent = masks.first_set_bit(rest)
    prove has_bit(exponents, exponent)
    rest = masks.clear_first_set_bit(rest)
    suspects[size - 1 - exponent] |= u64(1) << word
  }
}

// The values of the term c * x^(i + 1) at 2^0, 2^-1, … 2^-63 are the 64 bytes at starts[i][c]. Each
// is the one before times a constant, so the runs for different coefficients overlap.
type Runs { bytes: [u8; runs_size], starts: [[RunStart; 256]; most_errors] }
type RunStart = u16 where it <= runs_size - 64

// The coefficients go round in ten cycles, counting zero's, and each cycle's run is 63 bytes
// longer.
const runs_size = 256 * most_errors + 10 * 63
const runs = CheckedRuns.of(make_runs() else panic("the runs fit")) else panic("the runs are right")

fn make_runs() -> Runs? {
  var made = Runs { bytes: [0; runs_size], starts: [[0; 256]; most_errors] }, end = 0
  for i in 0..most_errors {
    var is_placed = [false; 256]
    for first in 0..256 {
      if is_placed[first] { continue }
      var value = u8(first), repeats = 0
      while repeats < 63 {
        if is_placed[value] { repeats += 1 } else { made.starts[i][value] = try RunStart.of(end) }
        is_placed[value] = true
        if end == runs_size { return none }
        made.bytes[end] = value
        end += 1
        value = field.multiply_by_power(value, field.period - (i + 1))
      }
    }
  }

  made
}

// Repairs those of the chosen words whose damage is all in suspect places, and returns which they
// were. The rest are left as they were. A chosen word may have up to eight suspects.
simd fn fill_in(
  size: WordSize,
  syndromes: Syndromes,
  suspects: Suspects,
  chosen: Columns,
  edit lines: Deinterleaver,
  end: End,
) -> Columns {
  spec problem = Problem { size, syndromes, suspects, chosen }
  proved require problem.is_small()
  claim every k in 0..64 {
    has_bit(result, k) == (has_bit(chosen, k) and problem.is_solved(k))
  }

  claim lines.has_same_rest(old lines, end)
  claim is_corrected(lines, old lines, end, problem, result, 0)

  simd512.enable()
  places = suspect_places(size, suspects, chosen)
  var exponents: Stacks = [zeros; parity_size], counts = zeros, rest = places
  spec var done = 0
  prove every k in 0..64 {
    every n in 0..8 { nth_exponent(problem.places(k), size, 0, n) == 0 }
  } by {
    unfold nth_exponent(problem.places(k), size, 0, n)
  }

  while rest != 0 {
    invariant 0 <= done <= size and problem.is_stacked(exponents, counts, done)
    invariant every p in 0..64 { has_bit(rest, p) == (p >= done and has_bit(places, p)) }

    place = masks.first_set_bit(rest)
    rest = masks.clear_first_set_bit(rest)
    proof stacks_skip(problem, exponents, counts, done, place)
    push(edit exponents, edit counts, suspects[place] & chosen, u8(size - 1 - place))
    prove every k in 0..64 {
      every n in 0..8 {
        exponents[n][k] == nth_exponent(problem.places(k), size, place + 1, n)
      }
    } by {
      unfold nth_exponent(problem.places(k), size, place + 1, n)
    }

    spec done = place + 1
  }

  proof stacks_skip(problem, exponents, counts, done, size)

  // The solver's rows are indexed by data, so they're copies, and these can stay in registers.
  var values = copy syndromes, found: Stacks = [zeros; parity_size], left = [zeros; parity_size]
  for n in 0..parity_size { found[n] = exponents[n] }
  prove found == exponents
  repaired = chosen & solve(edit values, found, counts, proof_only(problem))
  for n in 0..parity_size { left[n] = values[n] }
  rest = places
  spec var from: Int = size
  prove every k in 0..64 { polynomials.lies_in(problem.damage(k), problem.places(k)) } by {
    polynomials.solution_fits(size, problem.places(k), column(syndromes, k))
  }

  proof nothing_is_corrected(lines, end, problem, repaired)
  while rest != 0 {
    decreases rest
    invariant 0 <= from <= size and lines.has_same_rest(old lines, end)
    invariant every p in 0..64 { has_bit(rest, p) == (p < from and has_bit(places, p)) }
    invariant is_popped(left, values, problem, repaired, from)
    invariant is_corrected(lines, old lines, end, problem, repaired, from)

    place = rest.bit_width() - 1
    proof highest_member(rest)
    rest &= (u64(1) << place) - 1
    proof skipping_back(left, values, lines, old lines, end, problem, repaired, place + 1, from)
    words = suspects[place] & repaired
    prove every k in 0..64 {
      if has_bit(repaired, k) {
        at(problem.damage(k), place) == if has_bit(words, k) { left[0][k] } else { 0 }
      }
    } by {
      top_is_damage(problem, exponents, counts, values, left, repaired, place, k)
    }

    lines.correct(end, place, choose(words, left[0], zeros))
    spec stacked = left
    pop(edit left, words)
    proof popping(left, stacked, values, problem, repaired, place)
    spec from = place
  }

  proof skipping_back(left, values, lines, old lines, end, problem, repaired, 0, from)
  repaired
}

// Returns the places at which any chosen word is suspect.
inline fn suspect_places(size: WordSize, suspects: Suspects, chosen: Columns) -> u64 {
  claim every p in 0..64 {
    has_bit(result, p) == (p < size and suspects[p] & chosen != 0)
  }

  var places = u64(0)
  for row in 0..8 {
    invariant every p in 0..64 {
      has_bit(places, p) == (p < 8 * row and suspects[p] & chosen != 0)
    }

    var bits = u8(0)
    for k in 0..8 {
      invariant every n in 0..8 {
        has_bit(bits, n) == (n < k and suspects[8 * row + n] & chosen != 0)
      }

      bits |= if suspects[8 * row + k] & chosen != 0 { u8(1) << k } else { 0 }
    }

    proof byte_joins(places, bits, row)
    places |= u64(bits) << (8 * row)
  }

  places & (u64.max_value() >> (64 - size))
}

// Pushes a byte onto the stacks of these words.
inline fn push(edit stacks: Stacks, edit counts: Row, words: Columns, byte: u8) {
  claim every k in 0..64 {
    counts[k] == if has_bit(words, k) { (old counts)[k] +% 1 } else { (old counts)[k] }
  }

  claim every n in 0..8 {
    every k in 0..64 {
      stacks[n][k]
        == if not has_bit(words, k) {
          (old stacks)[n][k]
        } else if n == 0 {
          byte
        } else {
          (old stacks)[n - 1][k]
        }
    }
  }

  for n in reverse 1..parity_size {
    invariant every m in 0..8 {
      every k in 0..64 {
        stacks[m][k] == (old stacks)[if m >= n and has_bit(words, k) { m - 1 } else { m }][k]
      }
    }

    stacks[n] = choose(words, stacks[n - 1], stacks[n])
  }

  stacks[0] = choose(words, [byte; 64], stacks[0])
  counts = choose(words, row_of(k => counts[k] +% 1), counts)
}

inline fn pop(edit stacks: Stacks, words: Columns) {
  claim every n in 0..8 {
    every k in 0..64 {
      stacks[n][k] == (old stacks)[if n < 7 and has_bit(words, k) { n + 1 } else { n }][k]
    }
  }

  for n in 1..parity_size {
    invariant every m in 0..8 {
      every k in 0..64 {
        stacks[m][k] == (old stacks)[if m < n - 1 and has_bit(words, k) { m + 1 } else { m }][k]
      }
    }

    stacks[n - 1] = choose(words, stacks[n], stacks[n - 1])
  }
}

// Replaces the syndromes with the damage at each exponent, and returns the words for which that
// explains all eight. Each word's exponents are in rising order.
inline fn solve(
  edit sums: Stacks,
  exponents: Stacks,
  counts: Row,
  problem: ProofOnly<Problem>,
) -> Columns {
  proved require sums == problem.syndromes and problem.is_small()
  proved require problem.is_stacked(exponents, counts, problem.size)
  claim every k in 0..64 { has_bit(result, k) == problem.is_solved(k) }
  claim problem.has_amounts(sums, exponents, counts)

  prove every k in 0..64 {
    counts[k] <= 8 and elimination.is_rising(column(exponents, k), counts[k], problem.size)
  } by {
    stacks_list_damage(problem, exponents, counts, k)
  }

  most = tallest(counts)
  eliminate(edit sums, exponents, most)
  explained = all_zero_from(counts, sums)
  prove every k in 0..64 { has_bit(explained, k) == problem.is_solved(k) } by {
    nothing_unexplained(problem, exponents, counts, most, k)
  }

  prove every k in 0..64 {
    every j in 0..most {
      if problem.is_solved(k) { sums[j][k] == problem.share(exponents, counts, k, most, j) }
    }
  } by {
    sum_is_shared(problem, exponents, counts, most, k, j)
  }

  // Sum n has only places n and up, so the last place is found first.
  var scales = [zeros; parity_size + 1]
  for n in reverse 0..most {
    invariant scales[0] == zeros
    invariant every k in 0..64 {
      every j in 0..most {
        if problem.is_solved(k) {
          sums[j][k]
            == if j < n {
              problem.share(exponents, counts, k, n, j)
            } else {
              problem.amount(exponents, counts, k, j)
            }
        }
      }
    }

    multiply_gaps(edit scales, exponents, n, proof_only(counts))
    log = logs_of(sums[n])
    damage = row_of(k => divide_log(log[k], scales[n][k]))
    prove every k in 0..64 {
      if problem.is_solved(k) {
        antilog(damage[k]) == problem.amount(exponents, counts, k, n)
      }
    } by {
      place_is_shared(problem, exponents, counts, k, n, n)
      prove times(antilog(damage[k]), two_to(scales[n][k])) == sums[n][k]
      field.factor_cancels(
        antilog(damage[k]),
        problem.amount(exponents, counts, k, n),
        two_to(scales[n][k]),
      )
    }

    spec shared = sums
    substitute(edit sums, n, damage, scales)
    prove every k in 0..64 {
      every j in 0..n {
        if problem.is_solved(k) { sums[j][k] == problem.share(exponents, counts, k, n, j) }
      }
    } by {
      place_is_shared(problem, exponents, counts, k, n, j)
      prove shared[j][k] == problem.share(exponents, counts, k, n + 1, j)
      cases n < counts[k]
    }
  }

  explained
}

// Returns the greatest count, up to eight.
inline fn tallest(counts: Row) -> Size {
  claim result <= parity_size and every k in 0..64 { min(counts[k], 8) <= result }

  var most: Size = 0
  for n in 0..parity_size {
    invariant most <= n and every k in 0..64 { min(counts[k], n) <= most }

    taller = columns_where(k => counts[k] > u8(n))
    prove every k in 0..64 { has_bit(taller, k) == (counts[k] > n) }
    most += Int(taller != 0)
  }

  most
}

// This is Gaussian elimination. Each pass takes one place out of the later sums, which multiplies
// what any other place adds to them by the gap between the two.
inline fn eliminate(edit sums: Stacks, exponents: Stacks, passes: Size) {
  require passes <= parity_size
  claim every j in 0..8 { is_reduced(sums[j], old sums, exponents, min(passes, j), j) }

  for n in 0..passes {
    invariant every j in 0..8 { is_reduced(sums[j], old sums, exponents, min(n, j), j) }

    for j in reverse n + 1..parity_size {
      invariant every i in 0..8 {
        is_reduced(sums[i], old sums, exponents, if i >= j { n + 1 } else { min(n, i) }, i)
      }

      sums[j] = add(sums[j], times_powers(logs_of(sums[j - 1]), exponents[n]))
      prove every k in 0..64 {
        sums[j][k] == reduced(column(old sums, k), column(exponents, k), n + 1, j)
      } by {
        unfold reduced(column(old sums, k), column(exponents, k), n + 1, j)
      }
    }
  }
}

// With all of a word's places taken out, nothing should be left.
inline fn all_zero_from(counts: Row, sums: Stacks) -> Columns {
  claim every k in 0..64 {
    has_bit(result, k) == every j in counts[k]..8 { sums[j][k] == 0 }
  }

  var unexplained = zeros
  for j in 0..parity_size {
    invariant every k in 0..64 {
      (unexplained[k] == 0) == every i in counts[k]..j { sums[i][k] == 0 }
    }

    unexplained = row_of(k => unexplained[k] | if counts[k] <= u8(j) { sums[j][k] } else { 0 })
  }

  columns_where(k => unexplained[k] == 0)
}

// Sets scales[j] to the logarithm of what the elimination multiplied place n by in sum j.
inline fn multiply_gaps(
  edit scales: [Row; parity_size + 1],
  exponents: Stacks,
  n: Size,
  counts: ProofOnly<Row>,
) {
  require n < parity_size
  proved require scales[0] == zeros
  proved require every k in 0..64 { elimination.is_rising(column(exponents, k), counts[k], 64) }
  claim scales[0] == zeros and every j in 0..n + 1 { are_gaps(scales[j], exponents, counts, n, j) }

  proof field.powers_repeat(0)
  for j in 0..n {
    invariant scales[0] == zeros
      and every i in 0..j + 1 { are_gaps(scales[i], exponents, counts, n, i) }

    scales[j + 1] =
      row_of(k => add_exponents(scales[j][k], log_of_gap(exponents[j][k], exponents[n][k])))
    prove every k in 0..64 {
      n >= counts[k]
        or two_to(scales[j + 1][k]) == gaps(column(exponents, k), j + 1, two_to(exponents[n][k]))
    } by {
      prove at(column(exponents, k), j) < at(column(exponents, k), n) < 64
      unfold gaps(column(exponents, k), j + 1, two_to(exponents[n][k]))
    }
  }
}

// Takes place n's damage, given as a logarithm, out of the earlier sums, and leaves it in sum n.
inline fn substitute(edit sums: Stacks, n: Size, damage: Row, scales: [Row; parity_size + 1]) {
  require n < parity_size
  claim every j in 0..8 {
    every k in 0..64 {
      sums[j][k]
        == if j < n {
          (old sums)[j][k] ^ times(antilog(damage[k]), two_to(scales[j][k]))
        } else if j == n {
          antilog(damage[k])
        } else {
          (old sums)[j][k]
        }
    }
  }

  for j in 0..n {
    invariant every i in 0..8 {
      every k in 0..64 {
        sums[i][k]
          == (old sums)[i][k]
            ^ if i < j { times(antilog(damage[k]), two_to(scales[i][k])) } else { 0 }
      }
    }

    sums[j] = add(sums[j], times_powers(damage, scales[j]))
  }

  proof field.powers_repeat(0)
  sums[n] = times_powers(damage, zeros)
}

// Returns the logarithm of 2^low + 2^high. Past a word's last place, the answer makes no
// difference.
inline fn log_of_gap(low: u8, high: u8) -> u8 {
  claim if low < high < 64 { two_to(result) == two_to(high) ^ two_to(low) } by {
    gap_factors(low, high)
  }

  add_exponents(low, zech_logs[(high -% low) & 63])
}

// The logarithms of 1 + 2^k.
const zech_logs =
  ZechLogs.of(logs_of(row_of(k => 1 ^ field.power(k)))) else panic("the logarithms are right")
