import random

fn random_word(size: Size, edit rng: random.Rng) -> List<u8> {
  var word = rng.bytes(size)
  seal(edit word)
  word
}

// The definition of the code, with none of its tables.
fn has_every_root(word: [u8]) -> Bool {
  for root in 0..8 {
    var value = u8(0)
    for i, byte in word {
      value = field.multiply(value, field.power(root))
        ^ if i < word.size - 8 { byte } else { ~byte }
    }

    if value != 0 { return false }
  }

  true
}

test "sealing keeps the data, and gives the word all eight roots" (seed: u32) {
  var rng = random.new(seed)
  for size in 16..=64 by 8 {
    original = rng.bytes(size)
    var word = copy original
    seal(edit word)
    expect word[..size - 8] == original[..size - 8]
    expect has_every_root(word) and is_sound(word)
  }
}

test "a change to any one byte is noticed" {
  var rng = random.new(1)
  var word = random_word(64, edit rng)
  for place in 0..64 {
    for change in 1..256 {
      word[place] ^= u8(change)
      expect not is_sound(word)
      word[place] ^= u8(change)
    }
  }
}

test "no word of one repeated byte is sound" {
  for size in [56, 64] {
    for byte in 0..256 { expect not is_sound(List.filled(size, u8(byte))) }
  }
}
