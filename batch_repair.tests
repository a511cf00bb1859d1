import random
import ./batch { Batch }
import ./batch_parity

fn word_at(rows: Batch, k: Int) -> List<u8> { rows.map(row => row[k]) }

// Repairs the rows in the delay lines. Those have no room for a frame's parity.
fn in_lines(edit rows: Batch, work: fn(edit Deinterleaver)) {
  var lines = Deinterleaver.new()
  for lane in 0..56 { lines.correct(:oldest, lane, rows[lane]) }
  work(edit lines)
  for lane in 0..56 { rows[lane] = lines.get(lane) }
}

fn sealed_batch(size: Size, edit rng: random.Rng) -> Batch {
  var rows = batch.load_frames(rng.bytes(4096))
  batch_parity.seal(edit rows, size)
  rows
}

test "up to eight erasures are filled in, unless there's other damage" (seed: u32) {
  var rng = random.new(seed)
  size = 56 + 8 * rng.below(2)
  original = sealed_batch(size, edit rng)
  var rows = copy original, suspects: Suspects = [0; 64], hopeless = u64(0)
  most = rng.below(9)
  for k in 0..64 {
    erased = rng.below(most + 1)
    errors = if rng.chance(0.2) { rng.below(9 - erased) } else { 0 }
    hopeless |= u64(errors > 0) << k
    for i, place in rng.sample(List.filled_by(size, i => i), erased + errors) {
      suspects[place] |= u64(i < erased) << k
      if i >= erased or rng.chance(0.75) { rows[place][k] ^= u8(1 + rng.below(255)) }
    }
  }

  (damaged, chosen) = (copy rows, rng.next() | rng.next())
  var repaired: Columns = 0
  in_lines(edit rows, (edit lines) => {
    repaired =
      fill_in(size, batch_parity.syndromes(damaged, size), suspects, chosen, edit lines, :oldest)
  })

  expect repaired == chosen & ~hopeless
  for k in 0..64 {
    expected = word_at(if batch.has(repaired, k) { original } else { damaged }, k)
    expect word_at(rows, k)[..56] == expected[..56]
  }
}

// Repairs a batch, and expects each word to end as it does when it's repaired by itself.
fn expect_same_repairs(damaged: Batch, size: Size, max_errors: ErrorCount, chosen: Columns) {
  var rows = copy damaged
  syndromes = batch_parity.syndromes(rows, size)
  searched = chosen & columns_where(k => syndromes.any(row => row[k] != 0))
  var repairs = Repairs { words: 0, errors: zeros }
  words: ProofOnly<Batch> = proof_only(damaged)
  in_lines(edit rows, (edit lines) => {
    repairs = repair(size, syndromes, [0; 64], 0, searched, max_errors, edit lines, :oldest, words)
  })

  for k in 0..64 {
    var word = word_at(damaged, k)
    outcome: reed_solomon.Outcome = if batch.has(chosen, k) {
      reed_solomon.repair(edit word[..size], 0, max_errors)
    } else {
      :sound
    }

    expect word_at(rows, k)[..56] == word[..56]
    expect batch.has(repairs.words, k) == (outcome is :repaired(_))
    if outcome is :repaired(errors) { expect repairs.errors[k] == errors }
  }
}

test "errors are found as they are in a word by itself" (seed: u32) {
  var rng = random.new(seed)
  size = 56 + 8 * rng.below(2)
  var rows = sealed_batch(size, edit rng)

  // Errors of few values often cancel, which gives zeros among the syndromes and the terms.
  (most, values) = (1 + rng.below(7), rng.choice([1, 3, 255]) else never)
  for k in 0..64 {
    for _ in 0..rng.below(most + 1) { rows[rng.below(size)][k] ^= u8(1 + rng.below(values)) }
  }

  expect_same_repairs(rows, size, 1 + rng.below(4), rng.next() | rng.next())
}

// The parity can be changed to give the syndromes of errors in places that an outer word lacks.
test "errors that would lie before the start of a word aren't repaired" (seed: u32) {
  var rng = random.new(seed)
  var rows = sealed_batch(56, edit rng)
  for k in 0..64 {
    var longer = [u8(0); 64], blank = [u8(0); 64]
    longer[k % 8] = u8(1 + rng.below(255))
    reed_solomon.seal(edit longer)
    reed_solomon.seal(edit blank)
    for i in 0..8 { rows[48 + i][k] ^= longer[56 + i] ^ blank[56 + i] }
    for _ in 0..rng.below(3) { rows[rng.below(56)][k] ^= u8(1 + rng.below(255)) }
  }

  expect_same_repairs(rows, 56, 4, u64.max_value())
}
