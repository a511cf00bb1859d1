// Ties each column of `fill_in` to the elimination in proofs/elimination.stet.

part of batch_repair

// The syndromes of a batch, and the places where each word may be damaged.
spec data Problem { size: WordSize, syndromes: Syndromes, suspects: Suspects, chosen: Columns }

spec fn Problem.places(self, k: Int) -> u64 {
  opaque

  claim every p in 0..64 {
    has_bit(result, p) == (p < @size and has_bit(@chosen, k) and has_bit(@suspects[p], k))
  }

  set_where(p => 0 <= p < @size and has_bit(@chosen, k) and has_bit(@suspects[p], k))
}

spec fn Problem.damage(self, k: Int) -> [u8] {
  polynomials.solution(@size, @places(k), column(@syndromes, k))
}

spec fn Problem.is_solved(self, k: Int) -> Bool {
  opaque

  code.explains(@damage(k), column(@syndromes, k))
}

spec fn Problem.is_small(self) -> Bool {
  every k in 0..64 { @places(k).count_ones() <= 8 }
}

// The stacks hold each word's places before `end`.
spec fn Problem.is_stacked(self, exponents: Stacks, counts: Row, end: Int) -> Bool {
  require end <= @size

  every k in 0..64 {
    counts[k] == count_in(@places(k), 0, end)
      and every n in 0..8 { exponents[n][k] == nth_exponent(@places(k), @size, end, n) }
  }
}

proof fn stacks_skip(problem: Problem, exponents: Stacks, counts: Row, from: Int, end: Int) {
  require 0 <= from <= end <= problem.size, problem.is_stacked(exponents, counts, from)
  require every p in from..end { problem.suspects[p] & problem.chosen == 0 }
  claim problem.is_stacked(exponents, counts, end)
}

proof fn stacks_list_damage(problem: Problem, exponents: Stacks, counts: Row, k: Int) {
  require 0 <= k < 64, problem.is_small(), problem.is_stacked(exponents, counts, problem.size)
  claim counts[k] <= 8 and elimination.lists(column(exponents, k), counts[k], problem.damage(k))
  claim elimination.is_rising(column(exponents, k), counts[k], problem.size)
  claim every j in 0..counts[k] { problem.syndromes[j][k] == value(problem.damage(k), j) }

  bit_sets.count_below(problem.places(k), problem.size)
  polynomials.solution_fits(problem.size, problem.places(k), column(problem.syndromes, k))
  elimination.exponents_list_damage(column(exponents, k), problem.places(k), problem.damage(k))
}

spec fn Problem.reduced(self, exponents: Stacks, k: Int, n: Int, j: Int) -> u8 {
  elimination.reduced(column(@syndromes, k), column(exponents, k), n, j)
}

spec fn Problem.amount(self, exponents: Stacks, counts: Row, k: Int, n: Int) -> u8 {
  elimination.amount(column(exponents, k), at(counts, k), @damage(k), n)
}

spec fn Problem.share(self, exponents: Stacks, counts: Row, k: Int, m: Int, j: Int) -> u8 {
  elimination.share(column(exponents, k), at(counts, k), @damage(k), m, j)
}

proof fn nothing_unexplained(problem: Problem, exponents: Stacks, counts: Row, most: Int, k: Int) {
  require 0 <= k < 64, problem.is_small(), problem.is_stacked(exponents, counts, problem.size)
  require counts[k] <= most <= 8
  claim problem.is_solved(k)
    == every j in counts[k]..8 { problem.reduced(exponents, k, min(most, j), j) == 0 }

  stacks_list_damage(problem, exponents, counts, k)
  s = column(problem.syndromes, k)
  elimination.leftovers_tell(s, column(exponents, k), counts[k], problem.damage(k), most, 8)
}

proof fn sum_is_shared(
  problem: Problem,
  exponents: Stacks,
  counts: Row,
  most: Int,
  k: Int,
  j: Int,
) {
  require 0 <= k < 64, problem.is_small(), problem.is_stacked(exponents, counts, problem.size)
  require counts[k] <= most <= 8, 0 <= j < 8, problem.is_solved(k)
  claim problem.reduced(exponents, k, j, j) == problem.share(exponents, counts, k, most, j)

  stacks_list_damage(problem, exponents, counts, k)
  s = column(problem.syndromes, k)
  elimination.sums_are_shares(s, column(exponents, k), counts[k], problem.damage(k), most, j)
}

// What place n adds to sum j is its damage times the gaps, which is all that sum n has left.
proof fn place_is_shared(problem: Problem, exponents: Stacks, counts: Row, k: Int, n: Int, j: Int) {
  require 0 <= k < 64, 0 <= j <= n < 8

  spec added = times(
    problem.amount(exponents, counts, k, n),
    gaps(column(exponents, k), j, two_to(exponents[n][k])),
  )

  claim problem.share(exponents, counts, k, n + 1, j) ^ added
    == problem.share(exponents, counts, k, n, j)
  claim j < n or problem.share(exponents, counts, k, n + 1, j) == added

  elimination.earlier_places_have_no_share(column(exponents, k), counts[k], problem.damage(k), n, n)
  field.sum_cancels(problem.share(exponents, counts, k, n, j), 0, added)
}

type ZechLogs = Row where every d in 1..64 { field.power(it[d]) == 1 ^ field.power(d) }

proof fn gap_factors(low: u8, high: u8) {
  require low < high < 64
  claim times(two_to(low), two_to(zech_logs[(high -% low) & 63])) == two_to(high) ^ two_to(low)

  d = Int(high) - low
  prove field.power(zech_logs[d]) == 1 ^ field.power(d)
  field.times_adds(1, two_to(d), two_to(low))
  field.exponents_add(d, low)
}

spec fn is_reduced(sum: Row, syndromes: Syndromes, exponents: Stacks, n: Int, j: Int) -> Bool {
  every k in 0..64 {
    sum[k] == reduced(column(syndromes, k), column(exponents, k), n, j)
  }
}

spec fn are_gaps(logs: Row, exponents: Stacks, counts: Row, n: Int, j: Int) -> Bool {
  require 0 <= n < 8

  every k in 0..64 {
    n >= counts[k] or two_to(logs[k]) == gaps(column(exponents, k), j, two_to(exponents[n][k]))
  }
}

proof fn highest_member(set: u64) {
  spec top = set.bit_width() - 1

  require set != 0

  claim has_bit(set, top) and every p in top + 1..64 { not has_bit(set, p) }
  claim every p in 0..64 {
    has_bit(set & ((u64(1) <<% top) -% 1), p) == (p < top and has_bit(set, p))
  }
}

// The values for each word's places from `from` on have been popped.
spec fn is_popped(
  left: Stacks,
  values: Stacks,
  problem: Problem,
  words: Columns,
  from: Int,
) -> Bool {
  every k in 0..64 {
    popped = count_in(problem.places(k), from, problem.size)
    not has_bit(words, k) or every n in 0..8 - popped { left[n][k] == values[n + popped][k] }
  }
}

spec fn changed(byte: u8, change: u8) -> u8 {
  if change == 0 { byte } else { byte ^ change }
}

// And the damage at those places has been undone.
spec fn is_corrected(
  lines: Deinterleaver,
  before: Deinterleaver,
  end: End,
  problem: Problem,
  words: Columns,
  from: Int,
) -> Bool {
  every lane in 0..lanes {
    every k in 0..64 {
      was = before.byte_at(end, lane, k)
      lines.byte_at(end, lane, k)
        == if lane >= from and has_bit(words, k) {
          changed(was, at(problem.damage(k), lane))
        } else {
          was
        }
    }
  }
}

proof fn nothing_is_corrected(lines: Deinterleaver, end: End, problem: Problem, words: Columns) {
  claim is_corrected(lines, lines, end, problem, words, problem.size)
}

proof fn popping(
  left: Stacks,
  was: Stacks,
  values: Stacks,
  problem: Problem,
  words: Columns,
  place: Int,
) {
  require 0 <= place < problem.size, words & ~problem.chosen == 0
  require is_popped(was, values, problem, words, place + 1)
  require every n in 0..8 {
    every k in 0..64 {
      left[n][k]
        == was[if n < 7 and has_bit(problem.suspects[place] & words, k) { n + 1 } else { n }][k]
    }
  }

  claim is_popped(left, values, problem, words, place)

  prove every k in 0..64 {
    count_in(problem.places(k), place, problem.size)
      == count_in(problem.places(k), place + 1, problem.size)
        + Int(has_bit(problem.places(k), place))
  } by {
    bit_sets.counts_join(problem.places(k), place, place + 1, problem.size)
  }
}

proof fn skipping_back(
  left: Stacks,
  values: Stacks,
  lines: Deinterleaver,
  before: Deinterleaver,
  end: End,
  problem: Problem,
  words: Columns,
  to: Int,
  from: Int,
) {
  require 0 <= to <= from <= problem.size
  require every p in to..from { problem.suspects[p] & problem.chosen == 0 }
  require every k in 0..64 { polynomials.lies_in(problem.damage(k), problem.places(k)) }
  require is_popped(left, values, problem, words, from)
  require is_corrected(lines, before, end, problem, words, from)
  claim is_popped(left, values, problem, words, to)
  claim is_corrected(lines, before, end, problem, words, to)

  prove every k in 0..64 {
    every p in to..from { not has_bit(problem.places(k), p) }
  }

  prove every k in 0..64 {
    count_in(problem.places(k), to, problem.size) == count_in(problem.places(k), from, problem.size)
  }
}

spec fn Problem.has_amounts(self, values: Stacks, exponents: Stacks, counts: Row) -> Bool {
  every k in 0..64 {
    if @is_solved(k) {
      every n in 0..8 {
        n >= counts[k] or values[n][k] == @amount(exponents, counts, k, n)
      }
    }
  }
}

proof fn top_is_damage(
  problem: Problem,
  exponents: Stacks,
  counts: Row,
  values: Stacks,
  left: Stacks,
  words: Columns,
  place: Int,
  k: Int,
) {
  require 0 <= place < problem.size,
    has_bit(words, k),
    has_bit(problem.chosen, k),
    problem.is_solved(k)
  require problem.is_small(), problem.is_stacked(exponents, counts, problem.size)
  require problem.has_amounts(values, exponents, counts),
    is_popped(left, values, problem, words, place + 1)
  claim at(problem.damage(k), place)
    == if has_bit(problem.suspects[place], k) { left[0][k] } else { 0 }

  polynomials.solution_fits(problem.size, problem.places(k), column(problem.syndromes, k))
  if has_bit(problem.suspects[place], k) {
    rank = count_in(problem.places(k), place + 1, problem.size)
    elimination.place_is_listed(problem.places(k), problem.size, problem.size, place)
    bit_sets.count_below(problem.places(k), problem.size)
    prove rank < counts[k] <= 8
    prove left[0][k] == values[rank][k] and exponents[rank][k] == problem.size - 1 - place
    prove values[rank][k] == problem.amount(exponents, counts, k, rank)
  }
}
