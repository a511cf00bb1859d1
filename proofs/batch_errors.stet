// Ties each column of the search for errors to proofs/search.stet, and each column of a batch's
// repair to the answer in code.stet.

part of batch_repair

spec fn are_logs(logs: Row, values: Row) -> Bool {
  every k in 0..64 { antilog(logs[k]) == values[k] }
}

// The logarithm of one syndrome over the one before.
spec fn ratio(logs: Syndromes, k: Int, j: Int) -> u8 {
  require 0 <= k < 64, 1 <= j < 8

  divide_log(logs[j][k], logs[j - 1][k])
}

spec fn is_single(size: Int, logs: Syndromes, k: Int) -> Bool {
  require 0 <= k < 64

  logs[0][k] != no_log
    and ratio(logs, k, 1) < size
    and every j in 1..8 { ratio(logs, k, j) == ratio(logs, k, 1) }
}

spec fn without_single(
  size: Int,
  syndromes: Syndromes,
  logs: Syndromes,
  k: Int,
  place: Int,
  byte: u8,
) -> u8 {
  require 0 <= k < 64

  if place == size - 1 - ratio(logs, k, 1) { changed(byte, syndromes[0][k]) } else { byte }
}

spec fn has_singles(
  lines: Deinterleaver,
  before: Deinterleaver,
  end: End,
  size: Int,
  syndromes: Syndromes,
  logs: Syndromes,
  words: Columns,
) -> Bool {
  every lane in 0..lanes {
    every k in 0..64 {
      was = before.byte_at(end, lane, k)
      lines.byte_at(end, lane, k)
        == if has_bit(words, k) { without_single(size, syndromes, logs, k, lane, was) } else { was }
    }
  }
}

proof fn one_more_single(
  before: Deinterleaver,
  middle: Deinterleaver,
  lines: Deinterleaver,
  end: End,
  size: WordSize,
  syndromes: Syndromes,
  logs: Syndromes,
  done: Columns,
  more: Columns,
  word: Int,
) {
  require 0 <= word < 64,
    not has_bit(done, word),
    every k in 0..64 { has_bit(more, k) == (has_bit(done, k) or k == word) }
  require has_singles(middle, before, end, size, syndromes, logs, done)
  require every lane in 0..lanes {
    every k in 0..64 {
      was = middle.byte_at(end, lane, k)
      lines.byte_at(end, lane, k)
        == if k == word { without_single(size, syndromes, logs, k, lane, was) } else { was }
    }
  }

  claim has_singles(lines, before, end, size, syndromes, logs, more)
}

proof fn syndromes_rise(size: WordSize, syndromes: Syndromes, logs: Syndromes, k: Int, j: Int) {
  require 0 <= k < 64,
    0 <= j < 8,
    is_single(size, logs, k),
    every i in 0..8 { are_logs(logs[i], syndromes[i]) }
  claim syndromes[j][k] == times(syndromes[0][k], raised(two_to(ratio(logs, k, 1)), j))
  claim logs[j][k] != no_log
  decreases j

  if j == 0 { return }
  x = two_to(ratio(logs, k, 1))
  syndromes_rise(size, syndromes, logs, k, j - 1)
  prove ratio(logs, k, j) == ratio(logs, k, 1)
  prove syndromes[j][k] == times(x, syndromes[j - 1][k])
  field.times_associates(syndromes[0][k], raised(x, j - 1), x)
}

proof fn syndromes_are_the_words(job: Job, k: Int) {
  require 0 <= k < 64, job.is_fair()
  claim column(job.syndromes, k) == code.syndromes_of(job.word(k))
}

proof fn one_error_is_undone(word: [u8], place: Int, amount: u8, damage: [u8], max_errors: Int) {
  require 0 <= place < word.size <= 64, amount != 0, max_errors > 0, damage.size == word.size
  require every p in 0..word.size {
    damage[p] == if p == place { amount } else { 0 }
  }

  require every j in 0..8 { value(damage, j) == code.syndrome(word, j) }

  spec after = code.repaired(word, 0, max_errors)
  claim code.is_repairable(word, 0, max_errors) and code.error_count(word, after, 0) == 1
  claim every p in 0..word.size {
    after[p] == if p == place { word[p] ^ amount } else { word[p] }
  }

  bit_sets.one_member(place)
  code.damage_is_undone(word, damage, u64(1) <<% place, code.sum_of(word, damage), 0, max_errors)

  // So the two words differ at that place, and nowhere else.
  field.sum_cancels(amount, 0, word[place])
  prove after[place] == word[place] ^ amount
  prove at(after, place) != at(word, place)
  prove every p in 0..64 { p == place or at(after, p) == at(word, p) }
  prove every p in 0..64 { has_bit(code.differences(word, after), p) == (p == place) }
  bit_sets.same_members(code.differences(word, after), u64(1) <<% place)
}

proof fn single_error_is_a_repair(job: Job, logs: Syndromes, k: Int) {
  require job.is_fair(), has_bit(job.searched, k), is_single(job.size, logs, k), job.max_errors > 0
  require every j in 0..8 { are_logs(logs[j], job.syndromes[j]) }
  claim job.is_repairable(k) and code.error_count(job.word(k), job.repaired(k), 0) == 1
  claim every p in 0..job.size {
    job.repaired(k)[p] == without_single(job.size, job.syndromes, logs, k, p, job.rows[p][k])
  }

  place = job.size - 1 - ratio(logs, k, 1)
  amount = job.syndromes[0][k]
  damage = bytes_by(job.size, p => if p == place { amount } else { 0 })
  prove every j in 0..8 { value(damage, j) == job.syndromes[j][k] } by {
    polynomials.value_of_one_byte(damage, place, j)
    syndromes_rise(job.size, job.syndromes, logs, k, j)
  }

  // The amount isn't zero, since it has a logarithm.
  prove antilog(logs[0][k]) == amount and amount != 0
  prove not has_bit(job.erased, k)
  prove job.erasures_of(k) == 0 and job.errors_allowed(k) == job.max_errors
  one_error_is_undone(job.word(k), place, amount, damage, job.max_errors)
}

proof fn single_errors_are_repairs(job: Job, logs: Syndromes, singles: Columns) {
  require job.is_fair(), job.max_errors > 0, every j in 0..8 { are_logs(logs[j], job.syndromes[j]) }
  require every k in 0..64 {
    if has_bit(singles, k) { has_bit(job.searched, k) and is_single(job.size, logs, k) }
  }

  claim every k in 0..64 {
    if has_bit(singles, k) {
      job.is_repairable(k)
        and code.error_count(job.word(k), job.repaired(k), 0) == 1
        and every p in 0..lanes {
          at(job.repaired(k), p)
            == without_single(job.size, job.syndromes, logs, k, p, job.rows[p][k])
        }
    }
  } by {
    single_error_is_a_repair(job, logs, k)
  }
}

// Word k's locator, with its constant term.
spec fn polynomial(terms: Terms, k: Int) -> [u8] {
  opaque

  require 0 <= k < 64
  claim result.size == 5 and result[0] == 1 and every i in 1..5 { result[i] == terms[i - 1][k] }

  [1, terms[0][k], terms[1][k], terms[2][k], terms[3][k]]
}

spec fn mismatch_of(terms: Terms, count: Int, syndromes: Syndromes, k: Int, step: Int) -> u8 {
  require 0 <= k < 64

  locators.mismatch(polynomial(terms, k), count + 1, column(syndromes, k), step)
}

spec fn search_of(syndromes: Syndromes, k: Int, step: Int) -> Search {
  locators.search([1], 0, column(syndromes, k), step)
}

// A word's terms are the search's, unless its degree has passed the limit.
spec fn Locators.follows(self, k: Int, search: Search, most: Int) -> Bool {
  require 0 <= k < 64

  search.degree > most
    or @degrees[k] == search.degree and every i in 0..4 { @terms[i][k] == at(search.terms, i + 1) }
}

spec fn is_searching(
  now: Locators,
  remedy: Remedy,
  syndromes: Syndromes,
  most: ErrorCount,
  k: Int,
  step: Int,
) -> Bool {
  opaque

  require 0 <= k < 64

  search = search_of(syndromes, k, step)
  now.follows(k, search, most)
    and (search.degree > most
      or every i in 0..most { antilog(remedy[i][k]) == at(search.remedy, i + 1) })
}

proof fn search_starts(
  now: Locators,
  remedy: Remedy,
  syndromes: Syndromes,
  most: ErrorCount,
  k: Int,
) {
  require 0 <= k < 64, now.degrees[k] == 0, every i in 0..4 { now.terms[i][k] == 0 }
  require remedy[0][k] == 0, every i in 1..4 { remedy[i][k] == no_log }
  claim is_searching(now, remedy, syndromes, most, k, 0)
}

// What `cancel` does to one term of one word, or leaves alone.
spec fn is_cancelled(
  terms: Terms,
  remedy: Remedy,
  old_terms: Terms,
  old_remedy: Remedy,
  is_changed: Bool,
  i: Int,
  k: Int,
  miss: u8,
  grows: Bool,
) -> Bool {
  require 0 <= i < 4, 0 <= k < 64

  if not is_changed {
    return terms[i][k] == old_terms[i][k] and remedy[i + 1][k] == old_remedy[i + 1][k]
  }

  terms[i][k] == old_terms[i][k] ^ times(antilog(old_remedy[i][k]), miss)
    and if grows {
      times(antilog(remedy[i + 1][k]), miss) == old_terms[i][k]
    } else {
      remedy[i + 1][k] == old_remedy[i][k]
    }
}

proof fn search_is_on_course(syndromes: Syndromes, k: Int, step: Int) {
  require 0 <= step <= 8
  claim locators.is_on_course(search_of(syndromes, k, step), 64, 0, column(syndromes, k), step)

  locators.search_stays_on_course([1], 64, 0, column(syndromes, k), step)
}

proof fn division_is_exact(part: u8, whole: u8, divisor: u8) {
  require divisor != 0, times(part, divisor) == whole
  claim part == times(whole, field.quotient(1, divisor))

  field.times_associates(part, divisor, field.quotient(1, divisor))
}

proof fn search_steps(
  before: Locators,
  old_remedy: Remedy,
  now: Locators,
  remedy: Remedy,
  syndromes: Syndromes,
  most: ErrorCount,
  k: Int,
  step: Int,
  miss: u8,
  grows: Bool,
) {
  require 0 <= k < 64, 0 <= step < 8, is_searching(before, old_remedy, syndromes, most, k, step)
  require miss == mismatch_of(before.terms, min(step, most), syndromes, k, step)
  require grows == (miss != 0 and before.degrees[k] <= step / 2)
  require now.degrees[k] == if grows { step + 1 - before.degrees[k] } else { before.degrees[k] }
  require every i in 0..4 {
    is_cancelled(
      now.terms,
      remedy,
      before.terms,
      old_remedy,
      i < min(step + 1, most),
      i,
      k,
      miss,
      grows,
    )
  }

  require if grows { times(antilog(remedy[0][k]), miss) == 1 } else { remedy[0][k] == no_log }
  claim is_searching(now, remedy, syndromes, most, k, step + 1)

  s = column(syndromes, k)
  was = search_of(syndromes, k, step)
  next = search_of(syndromes, k, step + 1)
  unfold locators.search([1], 0, s, step + 1)
  if next.degree > most { return }
  search_is_on_course(syndromes, k, step)
  search_is_on_course(syndromes, k, step + 1)
  locators.same_mismatch(polynomial(before.terms, k), was.terms, min(step, most) + 1, s, s, step)
  locators.zeros_add_no_mismatch(was.terms, was.degree + 1, min(step, most) + 1, s, step)
  prove miss == locators.mismatch(was.terms, was.degree + 1, s, step)
  prove now.degrees[k] == next.degree
    and next.terms == locators.corrected(was.terms, was.remedy, miss)
  prove every i in 0..4 { now.terms[i][k] == at(next.terms, i + 1) }

  prove every i in 0..most { antilog(remedy[i][k]) == at(next.remedy, i + 1) } by {
    if i <= step + 1 and grows {
      division_is_exact(antilog(remedy[i][k]), at(was.terms, i), miss)
    }
  }
}

type CheckedRuns = Runs where are_runs(it)

fn are_runs(made: Runs) -> Bool {
  every i in 0..4 {
    every c in 0..256 {
      every x in 0..64 {
        field.multiply_by_power(made.bytes[made.starts[i][c] + x], x * (i + 1)) == c
      }
    }
  }
}

proof fn run_divides(i: Int, c: u8, x: Int) {
  require 0 <= i < 4, 0 <= x < 64
  claim runs.bytes[runs.starts[i][c] + x] == field.quotient(c, raised(two_to(x), i + 1))

  prove are_runs(runs)

  byte = runs.bytes[runs.starts[i][Int(c)] + x]
  prove field.multiply_by_power(byte, x * (i + 1)) == Int(c)
  polynomials.exponents_multiply(x, i + 1)
  field.factor_cancels(byte, field.quotient(c, raised(two_to(x), i + 1)), raised(two_to(x), i + 1))
}

spec fn Locators.roots(self, k: Int, size: Int) -> u64 {
  require 0 <= k < 64

  locators.roots_of(polynomial(@terms, k), 4, size)
}

spec fn Locators.has_all_roots(self, k: Int, size: Int) -> Bool {
  require 0 <= k < 64

  @roots(k, size).count_ones() == @degrees[k]
}

spec fn Locators.has_marked(
  self,
  suspects: Suspects,
  before: Suspects,
  size: Int,
  words: Columns,
) -> Bool {
  every p in 0..64 {
    every k in 0..64 {
      has_bit(suspects[p], k)
        == (has_bit(before[p], k) or has_bit(words, k) and has_bit(@roots(k, size), p))
    }
  }
}

// The word is one that has to be repaired.
spec fn Job.is_owed(self, k: Int) -> Bool { has_bit(@erased | @searched, k) and @is_repairable(k) }

// If a searched word is within the limit, its locator has a root for each error, and no others.
spec fn Job.is_located(self, found: Locators, k: Int) -> Bool {
  require 0 <= k < 64

  if has_bit(@searched, k) and @is_repairable(k) {
    found.degrees[k] == code.error_count(@word(k), @repaired(k), 0)
      and found.degrees[k] <= @max_errors
      and found.roots(k, @size) == code.differences(@word(k), @repaired(k))
  }
}

proof fn errors_are_located(job: Job, found: Locators, k: Int) {
  require 0 <= k < 64,
    job.is_fair(),
    found.follows(k, search_of(job.syndromes, k, 8), job.max_errors)
  claim job.is_located(found, k)

  if not (has_bit(job.searched, k) and job.is_repairable(k)) { return }
  prove not has_bit(job.erased, k)
  damage = code.sum_of(job.word(k), job.repaired(k))
  errors = code.differences(job.word(k), job.repaired(k))
  search = search_of(job.syndromes, k, 8)
  syndromes_are_the_words(job, k)
  code.repair_is_within_limit(job.word(k), 0, job.max_errors)
  code.damage_between(job.word(k), job.repaired(k))
  prove every p in 0..64 {
    has_bit(code.differences(damage, []), p) == (at(damage, p) != 0)
  }

  locators.search_succeeds([1], 0, errors, damage, column(job.syndromes, k))
  search_is_on_course(job.syndromes, k, 8)
  prove every p in 0..64 {
    has_bit(found.roots(k, job.size), p)
      == has_bit(locators.roots_of(search.terms, search.degree, job.size), p)
  } by {
    x = polynomials.point(job.size, p)
    polynomials.same_values(polynomial(found.terms, k), search.terms, 5, x)
    polynomials.zeros_at_end(search.terms, search.degree + 1, 5, x)
  }

  bit_sets.same_members(
    found.roots(k, job.size),
    locators.roots_of(search.terms, search.degree, job.size),
  )
}

// Filling in a chosen word's suspects is its repair, if it has one.
spec fn Job.is_posed(self, problem: Problem, k: Int) -> Bool {
  require 0 <= k < 64

  problem.places(k).count_ones() <= 8
    and if has_bit(problem.chosen, k) {
      problem.is_solved(k) == @is_repairable(k)
        and if @is_repairable(k) {
          every p in 0..lanes {
            at(@repaired(k), p) == changed(@rows[p][k], at(problem.damage(k), p))
          }
        }
    }
}

proof fn filling_in_repairs(job: Job, problem: Problem, k: Int) {
  spec errors = (problem.places(k) & ~job.erasures_of(k)).count_ones()

  require job.is_fair(),
    problem.size == job.size,
    problem.syndromes == job.syndromes,
    has_bit(problem.chosen, k)
  require problem.places(k).count_ones() <= 8
  require errors <= job.errors_allowed(k), 2 * errors + job.erasures_of(k).count_ones() <= 8
  require if job.is_repairable(k) {
    every p in 0..64 {
      has_bit(problem.places(k), p)
        or not has_bit(code.differences(job.word(k), job.repaired(k)), p)
    }
  }

  claim job.is_posed(problem, k)

  word = job.word(k)
  syndromes_are_the_words(job, k)
  polynomials.solution_fits(job.size, problem.places(k), column(job.syndromes, k))
  if job.is_repairable(k) {
    code.repair_is_within_limit(word, job.erasures_of(k), job.errors_allowed(k))
    code.damage_between(word, job.repaired(k))
    elimination.solution_is_the_damage(
      code.sum_of(word, job.repaired(k)),
      problem.places(k),
      column(job.syndromes, k),
    )
  }

  if problem.is_solved(k) {
    after = code.sum_of(word, problem.damage(k))
    code.damage_is_undone(
      word,
      problem.damage(k),
      problem.places(k),
      after,
      job.erasures_of(k),
      job.errors_allowed(k),
    )
  }
}

proof fn erased_word_is_posed(job: Job, problem: Problem, k: Int) {
  require 0 <= k < 64, job.is_fair(), problem.size == job.size, problem.syndromes == job.syndromes
  require has_bit(problem.chosen, k) == has_bit(job.erased, k)
  require every p in 0..64 {
    not has_bit(job.erased, k) or has_bit(problem.suspects[p], k) == has_bit(job.erasures[p], k)
  }

  claim job.is_posed(problem, k)

  bit_sets.same_members(problem.places(k), job.erasures_of(k))
  if not has_bit(job.erased, k) { return }
  code.repair_is_within_limit(job.word(k), job.erasures_of(k), 0)
  bit_sets.no_members(code.differences(job.word(k), job.repaired(k)) & ~job.erasures_of(k))
  bit_sets.no_members(problem.places(k) & ~job.erasures_of(k))
  filling_in_repairs(job, problem, k)
}

proof fn erasures_are_filled(job: Job, problem: Problem) {
  require job.is_fair(), problem.size == job.size, problem.syndromes == job.syndromes
  require problem.suspects == job.erasures, problem.chosen == job.erased
  claim every k in 0..64 { job.is_posed(problem, k) } by { erased_word_is_posed(job, problem, k) }
}

proof fn suspects_are_posed(
  job: Job,
  problem: Problem,
  locator: Locators,
  singles: Columns,
  found: Columns,
  k: Int,
) {
  require 0 <= k < 64, job.is_fair(), problem.size == job.size, problem.syndromes == job.syndromes
  require problem.chosen == job.erased | found, job.is_located(locator, k)
  require has_bit(found, k)
    == (has_bit(job.searched, k)
      and not has_bit(singles, k)
      and locator.degrees[k] <= job.max_errors
      and locator.has_all_roots(k, job.size))
  require every p in 0..64 {
    has_bit(problem.suspects[p], k)
      == (has_bit(job.erasures[p], k) and has_bit(job.erased, k)
        or has_bit(found, k) and has_bit(locator.roots(k, job.size), p))
  }

  claim job.is_posed(problem, k) and (has_bit(problem.chosen | singles, k) or not job.is_owed(k))

  if has_bit(found, k) {
    prove not has_bit(job.erased, k)
    bit_sets.same_members(problem.places(k), locator.roots(k, job.size))
    filling_in_repairs(job, problem, k)
  } else {
    erased_word_is_posed(job, problem, k)
  }
}

proof fn singles_are_mended(
  job: Job,
  logs: Syndromes,
  before: Deinterleaver,
  lines: Deinterleaver,
  end: End,
  singles: Columns,
) {
  require holds_rows(before, end, job.rows),
    has_singles(lines, before, end, job.size, job.syndromes, logs, singles)
  require every k in 0..64 {
    if has_bit(singles, k) {
      every p in 0..lanes {
        at(job.repaired(k), p)
          == without_single(job.size, job.syndromes, logs, k, p, job.rows[p][k])
      }
    }
  }

  claim job.is_done(lines, end, singles)
}

proof fn filled_are_mended(
  job: Job,
  problem: Problem,
  before: Deinterleaver,
  lines: Deinterleaver,
  end: End,
  singles: Columns,
  filled: Columns,
) {
  require job.is_done(before, end, singles), is_corrected(lines, before, end, problem, filled, 0)
  require every k in 0..64 { job.is_posed(problem, k) }
  require every k in 0..64 {
    if has_bit(filled, k) {
      has_bit(problem.chosen, k) and problem.is_solved(k) and not has_bit(singles, k)
    }
  }

  claim job.is_done(lines, end, singles | filled)

  prove every lane in 0..lanes {
    every k in 0..64 {
      lines.byte_at(end, lane, k)
        == if has_bit(singles | filled, k) { at(job.repaired(k), lane) } else { job.rows[lane][k] }
    }
  }
}
