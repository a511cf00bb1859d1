// Fills in the damage at known places in each word of a batch.

part of batch_repair

// Repairs those of the chosen words whose damage is all in suspect places, and returns which they
// were. The rest are left as they were. A chosen word may have up to eight suspects.
simd fn fill_in(
  size: WordSize,
  syndromes: Syndromes,
  suspects: Suspects,
  chosen: Columns,
  edit lines: Deinterleaver,
  end: End,
) -> Columns {
  spec problem = Problem { size, syndromes, suspects, chosen }
  proved require problem.is_small()
  claim every k in 0..64 {
    has_bit(result, k) == (has_bit(chosen, k) and problem.is_solved(k))
  }

  claim lines.has_same_rest(old lines, end)
  claim is_corrected(lines, old lines, end, problem, result, 0)

  simd512.enable()
  places = suspect_places(size, suspects, chosen)
  var exponents: Stacks = [zeros; parity_size], counts = zeros, rest = places
  spec var done = 0
  prove every k in 0..64 {
    every n in 0..8 { nth_exponent(problem.places(k), size, 0, n) == 0 }
  } by {
    unfold nth_exponent(problem.places(k), size, 0, n)
  }

  while rest != 0 {
    invariant 0 <= done <= size and problem.is_stacked(exponents, counts, done)
    invariant every p in 0..64 { has_bit(rest, p) == (p >= done and has_bit(places, p)) }

    place = masks.first_set_bit(rest)
    rest = masks.clear_first_set_bit(rest)
    proof stacks_skip(problem, exponents, counts, done, place)
    push(edit exponents, edit counts, suspects[place] & chosen, u8(size - 1 - place))
    prove every k in 0..64 {
      every n in 0..8 {
        exponents[n][k] == nth_exponent(problem.places(k), size, place + 1, n)
      }
    } by {
      unfold nth_exponent(problem.places(k), size, place + 1, n)
    }

    spec done = place + 1
  }

  proof stacks_skip(problem, exponents, counts, done, size)

  // The solver's rows are indexed by data, so they're copies, and these can stay in registers.
  var values = copy syndromes, found: Stacks = [zeros; parity_size], left = [zeros; parity_size]
  for n in 0..parity_size { found[n] = exponents[n] }
  prove found == exponents
  repaired = chosen & solve(edit values, found, counts, proof_only(problem))
  for n in 0..parity_size { left[n] = values[n] }
  rest = places
  spec var from: Int = size
  prove every k in 0..64 { polynomials.lies_in(problem.damage(k), problem.places(k)) } by {
    polynomials.solution_fits(size, problem.places(k), column(syndromes, k))
  }

  proof nothing_is_corrected(lines, end, problem, repaired)
  while rest != 0 {
    decreases rest
    invariant 0 <= from <= size and lines.has_same_rest(old lines, end)
    invariant every p in 0..64 { has_bit(rest, p) == (p < from and has_bit(places, p)) }
    invariant is_popped(left, values, problem, repaired, from)
    invariant is_corrected(lines, old lines, end, problem, repaired, from)

    place = rest.bit_width() - 1
    proof highest_member(rest)
    rest &= (u64(1) << place) - 1
    proof skipping_back(left, values, lines, old lines, end, problem, repaired, place + 1, from)
    words = suspects[place] & repaired
    prove every k in 0..64 {
      if has_bit(repaired, k) {
        at(problem.damage(k), place) == if has_bit(words, k) { left[0][k] } else { 0 }
      }
    } by {
      top_is_damage(problem, exponents, counts, values, left, repaired, place, k)
    }

    lines.correct(end, place, choose(words, left[0], zeros))
    spec stacked = left
    pop(edit left, words)
    proof popping(left, stacked, values, problem, repaired, place)
    spec from = place
  }

  proof skipping_back(left, values, lines, old lines, end, problem, repaired, 0, from)
  repaired
}

// Returns the places at which any chosen word is suspect.
inline fn suspect_places(size: WordSize, suspects: Suspects, chosen: Columns) -> u64 {
  claim every p in 0..64 {
    has_bit(result, p) == (p < size and suspects[p] & chosen != 0)
  }

  var places = u64(0)
  for row in 0..8 {
    invariant every p in 0..64 {
      has_bit(places, p) == (p < 8 * row and suspects[p] & chosen != 0)
    }

    var bits = u8(0)
    for k in 0..8 {
      invariant every n in 0..8 {
        has_bit(bits, n) == (n < k and suspects[8 * row + n] & chosen != 0)
      }

      bits |= if suspects[8 * row + k] & chosen != 0 { u8(1) << k } else { 0 }
    }

    places |= u64(bits) << (8 * row)
  }

  places & (u64.max_value() >> (64 - size))
}

// Pushes a byte onto the stacks of these words.
inline fn push(edit stacks: Stacks, edit counts: Row, words: Columns, byte: u8) {
  claim every k in 0..64 {
    counts[k] == if has_bit(words, k) { (old counts)[k] +% 1 } else { (old counts)[k] }
  }

  claim every n in 0..8 {
    every k in 0..64 {
      stacks[n][k]
        == if not has_bit(words, k) {
          (old stacks)[n][k]
        } else if n == 0 {
          byte
        } else {
          (old stacks)[n - 1][k]
        }
    }
  }

  for n in reverse 1..parity_size { stacks[n] = choose(words, stacks[n - 1], stacks[n]) }

  stacks[0] = choose(words, [byte; 64], stacks[0])
  counts = choose(words, row_of(k => counts[k] +% 1), counts)
}

inline fn pop(edit stacks: Stacks, words: Columns) {
  claim every n in 0..8 {
    every k in 0..64 {
      stacks[n][k] == (old stacks)[if n < 7 and has_bit(words, k) { n + 1 } else { n }][k]
    }
  }

  for n in 1..parity_size { stacks[n - 1] = choose(words, stacks[n], stacks[n - 1]) }
}

// Replaces the syndromes with the damage at each exponent, and returns the words for which that
// explains all eight. Each word's exponents are in rising order.
inline fn solve(
  edit sums: Stacks,
  exponents: Stacks,
  counts: Row,
  problem: ProofOnly<Problem>,
) -> Columns {
  proved require sums == problem.syndromes and problem.is_small()
  proved require problem.is_stacked(exponents, counts, problem.size)
  claim every k in 0..64 { has_bit(result, k) == problem.is_solved(k) }
  claim problem.has_amounts(sums, exponents, counts)

  prove every k in 0..64 {
    counts[k] <= 8 and elimination.is_rising(column(exponents, k), counts[k], problem.size)
  } by {
    stacks_list_damage(problem, exponents, counts, k)
  }

  most = tallest(counts)
  eliminate(edit sums, exponents, most)
  explained = all_zero_from(counts, sums)
  prove every k in 0..64 { has_bit(explained, k) == problem.is_solved(k) } by {
    nothing_unexplained(problem, exponents, counts, most, k)
  }

  prove every k in 0..64 {
    every j in 0..most {
      if problem.is_solved(k) { sums[j][k] == problem.share(exponents, counts, k, most, j) }
    }
  } by {
    sum_is_shared(problem, exponents, counts, most, k, j)
  }

  // Sum n has only places n and up, so the last place is found first.
  var scales = [zeros; parity_size + 1]
  for n in reverse 0..most {
    invariant every k in 0..64 {
      every j in 0..most {
        if problem.is_solved(k) {
          sums[j][k]
            == if j < n {
              problem.share(exponents, counts, k, n, j)
            } else {
              problem.amount(exponents, counts, k, j)
            }
        }
      }
    }

    multiply_gaps(edit scales, exponents, n, proof_only(counts))
    log = logs_of(sums[n])
    damage = row_of(k => divide_log(log[k], scales[n][k]))
    prove every k in 0..64 {
      if problem.is_solved(k) {
        antilog(damage[k]) == problem.amount(exponents, counts, k, n)
      }
    } by {
      place_is_shared(problem, exponents, counts, k, n, n)
      prove times(antilog(damage[k]), two_to(scales[n][k])) == sums[n][k]
      field.factor_cancels(
        antilog(damage[k]),
        problem.amount(exponents, counts, k, n),
        two_to(scales[n][k]),
      )
    }

    spec shared = sums
    substitute(edit sums, n, damage, scales)
    prove every k in 0..64 {
      every j in 0..n {
        if problem.is_solved(k) { sums[j][k] == problem.share(exponents, counts, k, n, j) }
      }
    } by {
      place_is_shared(problem, exponents, counts, k, n, j)
      prove shared[j][k] == problem.share(exponents, counts, k, n + 1, j)
    }
  }

  explained
}

// Returns the greatest count, up to eight.
inline fn tallest(counts: Row) -> Size {
  claim result <= parity_size and every k in 0..64 { min(counts[k], 8) <= result }

  var most: Size = 0
  for n in 0..parity_size {
    invariant most <= n and every k in 0..64 { min(counts[k], n) <= most }

    taller = columns_where(k => counts[k] > u8(n))
    most += Int(taller != 0)
  }

  most
}

// This is Gaussian elimination. Each pass takes one place out of the later sums, which multiplies
// what any other place adds to them by the gap between the two.
inline fn eliminate(edit sums: Stacks, exponents: Stacks, passes: Size) {
  require passes <= parity_size
  claim every j in 0..8 { is_reduced(sums[j], old sums, exponents, min(passes, j), j) }

  for n in 0..passes {
    for j in reverse n + 1..parity_size {
      invariant every i in 0..8 {
        is_reduced(sums[i], old sums, exponents, if i >= j { n + 1 } else { min(n, i) }, i)
      }

      sums[j] = add(sums[j], times_powers(logs_of(sums[j - 1]), exponents[n]))
      prove every k in 0..64 {
        sums[j][k] == reduced(column(old sums, k), column(exponents, k), n + 1, j)
      } by {
        unfold reduced(column(old sums, k), column(exponents, k), n + 1, j)
      }
    }
  }
}

// With all of a word's places taken out, nothing should be left.
inline fn all_zero_from(counts: Row, sums: Stacks) -> Columns {
  claim every k in 0..64 {
    has_bit(result, k) == every j in counts[k]..8 { sums[j][k] == 0 }
  }

  var unexplained = zeros
  for j in 0..parity_size {
    invariant every k in 0..64 {
      (unexplained[k] == 0) == every i in counts[k]..j { sums[i][k] == 0 }
    }

    unexplained = row_of(k => unexplained[k] | if counts[k] <= u8(j) { sums[j][k] } else { 0 })
  }

  columns_where(k => unexplained[k] == 0)
}

// Sets scales[j] to the logarithm of what the elimination multiplied place n by in sum j.
inline fn multiply_gaps(
  edit scales: [Row; parity_size + 1],
  exponents: Stacks,
  n: Size,
  counts: ProofOnly<Row>,
) {
  require n < parity_size
  proved require scales[0] == zeros
  proved require every k in 0..64 { elimination.is_rising(column(exponents, k), counts[k], 64) }
  claim scales[0] == zeros and every j in 0..n + 1 { are_gaps(scales[j], exponents, counts, n, j) }

  for j in 0..n {
    invariant scales[0] == zeros
      and every i in 0..j + 1 { are_gaps(scales[i], exponents, counts, n, i) }

    scales[j + 1] =
      row_of(k => add_exponents(scales[j][k], log_of_gap(exponents[j][k], exponents[n][k])))
    prove every k in 0..64 {
      n >= counts[k]
        or two_to(scales[j + 1][k]) == gaps(column(exponents, k), j + 1, two_to(exponents[n][k]))
    } by {
      prove at(column(exponents, k), j) < at(column(exponents, k), n) < 64
    }
  }
}

// Takes place n's damage, given as a logarithm, out of the earlier sums, and leaves it in sum n.
inline fn substitute(edit sums: Stacks, n: Size, damage: Row, scales: [Row; parity_size + 1]) {
  require n < parity_size
  claim every j in 0..8 {
    every k in 0..64 {
      sums[j][k]
        == if j < n {
          (old sums)[j][k] ^ times(antilog(damage[k]), two_to(scales[j][k]))
        } else if j == n {
          antilog(damage[k])
        } else {
          (old sums)[j][k]
        }
    }
  }

  for j in 0..n { sums[j] = add(sums[j], times_powers(damage, scales[j])) }

  sums[n] = times_powers(damage, zeros)
}

// Returns the logarithm of 2^low + 2^high. Past a word's last place, the answer makes no
// difference.
inline fn log_of_gap(low: u8, high: u8) -> u8 {
  claim if low < high < 64 { two_to(result) == two_to(high) ^ two_to(low) } by {
    gap_factors(low, high)
  }

  add_exponents(low, zech_logs[(high -% low) & 63])
}

// The logarithms of 1 + 2^k.
const zech_logs =
  ZechLogs.of(logs_of(row_of(k => 1 ^ field.power(k)))) else panic("the logarithms are right")
