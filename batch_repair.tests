import random
import ./batch_parity

fn word_at(rows: Batch, k: Int) -> List<u8> { rows.map(row => row[k]) }

fn sealed_batch(size: Size, edit rng: random.Rng) -> Batch {
  var rows: Batch = [zeros; 64]
  batch.load_frames(edit rows, rng.bytes(4096))
  batch_parity.seal(edit rows, size)
  rows
}

test "up to eight erasures are filled in, unless there's other damage" (seed: u32) {
  var rng = random.new(seed)
  size = 56 + 8 * rng.below(2)
  original = sealed_batch(size, edit rng)
  var rows = copy original, suspects: Suspects = [0; 64], hopeless = u64(0)
  most = rng.below(9)
  for k in 0..64 {
    erased = rng.below(most + 1)
    errors = if rng.chance(0.2) { rng.below(9 - erased) } else { 0 }
    hopeless |= u64(errors > 0) << k
    for i, place in rng.sample(List.filled_by(size, i => i), erased + errors) {
      suspects[place] |= u64(i < erased) << k
      if i >= erased or rng.chance(0.75) { rows[place][k] ^= u8(1 + rng.below(255)) }
    }
  }

  (damaged, chosen) = (copy rows, rng.next() | rng.next())
  repaired = fill_in(edit rows, size, batch_parity.syndromes(damaged, size), suspects, chosen)
  expect repaired == chosen & ~hopeless
  for k in 0..64 {
    expect word_at(rows, k) == word_at(if batch.has(repaired, k) { original } else { damaged }, k)
  }
}
