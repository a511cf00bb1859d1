// Finds where the errors are in each word of a batch.

part of batch_repair

// Repairs those of the chosen words that have just one error, and returns which they were.
inline fn repair_single_errors(
  size: WordSize,
  syndromes: Syndromes,
  logs: Syndromes,
  chosen: Columns,
  edit lines: Deinterleaver,
  end: End,
) -> Columns {
  claim every k in 0..64 {
    if has_bit(result, k) { has_bit(chosen, k) and is_single(size, logs, k) }
  }

  claim lines.has_same_rest(old lines, end)
    and has_singles(lines, old lines, end, size, syndromes, logs, result)

  // Each syndrome is the one before times 2^x.
  exponents = row_of(k => divide_log(logs[1][k], logs[0][k]))
  var misfit = row_of(k => u8(logs[0][k] == no_log))
  for j in 2..parity_size {
    invariant every k in 0..64 {
      if misfit[k] == 0 {
        logs[0][k] != no_log and every i in 1..j { ratio(logs, k, i) == exponents[k] }
      }
    }

    spec before = misfit
    misfit = row_of(k => misfit[k] | (divide_log(logs[j][k], logs[j - 1][k]) ^ exponents[k]))
    prove every k in 0..64 {
      misfit[k] != 0 or before[k] == 0 and ratio(logs, k, j) == exponents[k]
    } by {
      prove misfit[k] == before[k] | (ratio(logs, k, j) ^ exponents[k])
    }
  }

  repaired = chosen & columns_where(k => (misfit[k] == 0) & (exponents[k] < u8(size)))

  var rest = repaired
  while rest != 0 {
    invariant every k in 0..64 { has_bit(repaired, k) or not has_bit(rest, k) }
    invariant has_singles(lines, old lines, end, size, syndromes, logs, repaired & ~rest)

    spec done = repaired & ~rest
    k = masks.first_set_bit(rest)
    rest = masks.clear_first_set_bit(rest)
    change = choose(u64(1) << k, syndromes[0], zeros)
    proof bit_sets.one_member(k)
    prove every n in 0..64 {
      change[n] == if n == k { syndromes[0][k] } else { 0 }
    }

    prove exponents[k] == ratio(logs, k, 1)
    spec middle = lines
    lines.correct(end, size - 1 - exponents[k], change)
    prove every lane in 0..lanes {
      lines.byte_at(end, lane, k)
        == without_single(size, syndromes, logs, k, lane, middle.byte_at(end, lane, k))
    }

    proof one_more_single(
      old lines,
      middle,
      lines,
      end,
      size,
      syndromes,
      logs,
      done,
      repaired & ~rest,
      k,
    )
  }

  repaired
}

const most_errors = parity_size / 2

// For each word, the polynomial that has a root for each error. Its constant term is 1, and
// terms[i] is the coefficient of x^(i + 1).
type Locators { terms: [Row; most_errors], degrees: Row }

// This is the Berlekamp-Massey algorithm. A degree never falls, so terms past `max_errors` can be
// dropped: they only matter to a word whose degree is already too high.
inline fn find_locators(syndromes: Syndromes, logs: Syndromes, max_errors: ErrorCount) -> Locators {
  proved require every j in 0..8 { are_logs(logs[j], syndromes[j]) }
  claim every k in 0..64 { result.follows(k, search_of(syndromes, k, 8), max_errors) }

  var terms = [zeros; most_errors], term_logs = [no_logs; most_errors], degrees = zeros

  // These are the logarithms of the terms that would cancel a mismatch of 1 at this step.
  var remedy = [no_logs; most_errors + 1]
  remedy[0] = zeros

  prove every k in 0..64 {
    is_searching(Locators { terms, degrees }, remedy, syndromes, max_errors, k, 0)
  } by {
    search_starts(Locators { terms, degrees }, remedy, syndromes, max_errors, k)
  }

  var step = 0
  while step < parity_size {
    invariant every k in 0..64 {
      is_searching(Locators { terms, degrees }, remedy, syndromes, max_errors, k, step)
    }

    spec (before, old_remedy) = (Locators { terms, degrees }, remedy)
    mismatch =
      mismatches(syndromes, logs, term_logs, step, min(step, max_errors), proof_only(terms))
    scale = logs_of(mismatch)
    growing = columns_where(k => (mismatch[k] != 0) & (degrees[k] <= u8(step / 2)))
    degrees = choose(growing, row_of(k => u8(step + 1) -% degrees[k]), degrees)
    cancel(edit terms, edit term_logs, edit remedy, min(step + 1, max_errors), scale, growing)
    prove every k in 0..64 {
      is_searching(Locators { terms, degrees }, remedy, syndromes, max_errors, k, step + 1)
    } by {
      after = Locators { terms, degrees }
      search_steps(
        before,
        old_remedy,
        after,
        remedy,
        syndromes,
        max_errors,
        k,
        step,
        mismatch[k],
        has_bit(growing, k),
      )
    }

    step += 1
  }

  Locators { terms, degrees }
}

type Terms = [Row; most_errors]
type Remedy = [Row; most_errors + 1]

// Weighs the syndromes from this step's back by each locator's first few terms.
inline fn mismatches(
  syndromes: Syndromes,
  logs: Syndromes,
  term_logs: Terms,
  step: Size,
  count: Size,
  terms: ProofOnly<Terms>,
) -> Row {
  require count <= step < parity_size, count <= most_errors
  proved require every j in 0..8 { are_logs(logs[j], syndromes[j]) }
  proved require every i in 0..4 { are_logs(term_logs[i], terms[i]) }
  claim every k in 0..64 { result[k] == mismatch_of(terms, count, syndromes, k, step) }

  var sum = syndromes[step]
  prove every k in 0..64 { sum[k] == mismatch_of(terms, 0, syndromes, k, step) }

  for i in 0..count {
    sum = add(sum, products(term_logs[i], logs[step - 1 - i]))
    prove every k in 0..64 { sum[k] == mismatch_of(terms, i + 1, syndromes, k, step) } by {
      unfold locators.mismatch(polynomial(terms, k), i + 2, column(syndromes, k), step)
    }
  }

  sum
}

// Cancels the mismatches whose logarithms are `scale`, in the first few terms. A locator whose
// degree is growing becomes the next remedy.
inline fn cancel(
  edit terms: Terms,
  edit term_logs: Terms,
  edit remedy: Remedy,
  count: Size,
  scale: Row,
  growing: Columns,
) {
  require count <= most_errors
  proved require every i in 0..4 { are_logs(term_logs[i], terms[i]) }
  proved require every k in 0..64 { scale[k] != no_log or not has_bit(growing, k) }
  claim every i in 0..4 { are_logs(term_logs[i], terms[i]) }
  claim every k in 0..64 {
    miss = antilog(scale[k])
    (every i in 0..4 {
      is_cancelled(terms, remedy, old terms, old remedy, i < count, i, k, miss, has_bit(growing, k))
    })
      and if has_bit(growing, k) {
        times(antilog(remedy[0][k]), miss) == 1
      } else {
        remedy[0][k] == no_log
      }
  }

  for i in reverse 0..count {
    invariant remedy[0] == (old remedy)[0] and every n in 0..4 { are_logs(term_logs[n], terms[n]) }
    invariant every k in 0..64 {
      every n in 0..4 {
        is_cancelled(
          terms,
          remedy,
          old terms,
          old remedy,
          i <= n < count,
          n,
          k,
          antilog(scale[k]),
          has_bit(growing, k),
        )
      }
    }

    remedy[i + 1] = choose(growing, row_of(k => divide_log(term_logs[i][k], scale[k])), remedy[i])
    terms[i] = add(terms[i], products(remedy[i], scale))
    term_logs[i] = logs_of(terms[i])
  }

  proof field.powers_repeat(0)
  remedy[0] = choose(growing, row_of(k => divide_log(0, scale[k])), no_logs)
}

const no_logs: Row = [no_log; 64]

// Returns the chosen words whose locator has all of its roots in the word, and marks those places
// as suspect.
inline fn find_places(
  edit suspects: Suspects,
  size: WordSize,
  locator: Locators,
  chosen: Columns,
) -> Columns {
  claim every k in 0..64 {
    has_bit(result, k) == (has_bit(chosen, k) and locator.has_all_roots(k, size))
  }

  claim locator.has_marked(suspects, old suspects, size, result)

  var found: Columns = 0, rest = chosen
  while rest != 0 {
    invariant every k in 0..64 { has_bit(chosen, k) or not has_bit(rest, k) }
    invariant every k in 0..64 {
      has_bit(found, k)
        == (has_bit(chosen, k) and not has_bit(rest, k) and locator.has_all_roots(k, size))
    }

    invariant locator.has_marked(suspects, old suspects, size, found)

    word = masks.first_set_bit(rest)
    rest = masks.clear_first_set_bit(rest)
    roots = root_exponents(locator, word, size)
    proof bit_sets.mirror_has_same_count(roots, locator.roots(word, size), size)
    if roots.count_ones() != locator.degrees[word] { continue }
    found |= u64(1) << word
    mark(edit suspects, size, word, roots)
  }

  found
}

// This is Chien's search, which tries all 64 places of one word at once.
inline fn root_exponents(locator: Locators, word: batch.Column, size: WordSize) -> u64 {
  claim every x in 0..64 {
    has_bit(result, x) == (x < size and has_bit(locator.roots(word, size), size - 1 - x))
  }

  spec terms = polynomial(locator.terms, word)
  var sum = zeros

  for i in 0..most_errors {
    invariant every x in 0..64 { sum[x] ^ 1 == inverse_value(terms, i + 1, two_to(x)) }

    spec before = sum
    start = runs.starts[i][locator.terms[i][word]]
    sum = row_of(x => sum[x] ^ runs.bytes[start + x])
    prove every x in 0..64 { sum[x] ^ 1 == inverse_value(terms, i + 2, two_to(x)) } by {
      run_divides(i, locator.terms[i][word], x)
      field.sums_regroup(before[x], runs.bytes[start + x], 1)
    }
  }

  prove every x in 0..size {
    (sum[x] == 1) == has_bit(locator.roots(word, size), size - 1 - x)
  } by {
    locators.inverse_value_scales(terms, 5, two_to(x))
    field.sum_cancels(sum[x], 1, 1)
  }

  columns_where(x => sum[x] == 1) & (u64.max_value() >> (64 - size))
}

// Marks the places that have these exponents as suspect in one word.
inline fn mark(edit suspects: Suspects, size: WordSize, word: batch.Column, exponents: u64) {
  proved require every x in size..64 { not has_bit(exponents, x) }
  claim every p in 0..64 {
    every k in 0..64 {
      has_bit(suspects[p], k)
        == (has_bit((old suspects)[p], k) or k == word and has_bit(exponents, size - 1 - p))
    }
  }

  var rest = exponents
  while rest != 0 {
    invariant every x in 0..64 { has_bit(exponents, x) or not has_bit(rest, x) }
    invariant every p in 0..64 {
      every k in 0..64 {
        has_bit(suspects[p], k)
          == (has_bit((old suspects)[p], k)
            or k == word and has_bit(exponents, size - 1 - p) and not has_bit(rest, size - 1 - p))
      }
    }

    exponent = masks.first_set_bit(rest)
    rest = masks.clear_first_set_bit(rest)
    suspects[size - 1 - exponent] |= u64(1) << word
  }
}

// The values of the term c * x^(i + 1) at 2^0, 2^-1, … 2^-63 are the 64 bytes at starts[i][c]. Each
// is the one before times a constant, so the runs for different coefficients overlap.
type Runs { bytes: [u8; runs_size], starts: [[RunStart; 256]; most_errors] }
type RunStart = u16 where it <= runs_size - 64

// The coefficients go round in ten cycles, counting zero's, and each cycle's run is 63 bytes
// longer.
const runs_size = 256 * most_errors + 10 * 63
const runs = CheckedRuns.of(make_runs() else panic("the runs fit")) else panic("the runs are right")

fn make_runs() -> Runs? {
  var made = Runs { bytes: [0; runs_size], starts: [[0; 256]; most_errors] }, end = 0
  for i in 0..most_errors {
    var is_placed = [false; 256]
    for first in 0..256 {
      if is_placed[first] { continue }
      var value = u8(first), repeats = 0
      while repeats < 63 {
        if is_placed[value] { repeats += 1 } else { made.starts[i][value] = try RunStart.of(end) }
        is_placed[value] = true
        if end == runs_size { return none }
        made.bytes[end] = value
        end += 1
        value = field.multiply_by_power(value, field.period - (i + 1))
      }
    }
  }

  made
}
