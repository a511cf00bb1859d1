import random

fn random_batch(edit rng: random.Rng) -> Batch { batch.load_frames(rng.bytes(4096)) }

test "a batch is sealed as each of its words would be" (seed: u32) {
  var rng = random.new(seed)
  for size in [56, 64] {
    original = random_batch(edit rng)
    var rows = copy original
    seal(edit rows, size)
    for k in 0..64 {
      var word = original.map(row => row[k])
      reed_solomon.seal(edit word[..size])
      expect rows.map(row => row[k]) == word
    }

    expect syndromes(rows, size) == [zeros; 8]
  }
}

test "the syndromes are the values of the damage at the roots" (seed: u32) {
  var rng = random.new(seed)
  for size in [56, 64] {
    var rows = random_batch(edit rng)
    seal(edit rows, size)
    damage = random_batch(edit rng)
    for place in 0..64 { rows[place] = add(rows[place], damage[place]) }
    for root, row in syndromes(rows, size) {
      for k in 0..64 {
        var value = u8(0)
        for place in 0..size {
          value = field.multiply_by_power(value, root) ^ damage[place][k]
        }

        expect row[k] == value
      }
    }
  }
}
