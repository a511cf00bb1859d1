import random
import ./helpers { spoil, spoil_and_erase }

fn random_word(size: Size, edit rng: random.Rng) -> List<u8> {
  var word = rng.bytes(size)
  seal(edit word)
  word
}

// The definition of the code, with none of its tables.
fn has_every_root(word: [u8]) -> Bool {
  mask =
    concat([List.filled(word.size - 8, u8(0)), [0x15, 0x7c, 0x4a, 0x7f, 0xb9, 0x79, 0x37, 0x9e]])
  for root in 0..8 {
    var value = u8(0)
    for i, byte in word {
      value = field.multiply(value, field.power(root)) ^ byte ^ mask[i]
    }

    if value != 0 { return false }
  }

  true
}

test "sealing keeps the data, and gives the word all eight roots" (seed: u32) {
  var rng = random.new(seed)
  for size in 16..=64 by 8 {
    original = rng.bytes(size)
    var word = copy original
    seal(edit word)
    expect word[..size - 8] == original[..size - 8]
    expect has_every_root(word) and is_sound(word)
  }
}

test "a change to any one byte is noticed" {
  var rng = random.new(1)
  var word = random_word(64, edit rng)
  for place in 0..64 {
    for change in 1..256 {
      word[place] ^= u8(change)
      expect not is_sound(word)
      word[place] ^= u8(change)
    }
  }
}

test "no word of one repeated byte is sound" {
  for size in [56, 64] {
    for byte in 0..256 { expect not is_sound(List.filled(size, u8(byte))) }
  }
}

test "every mix of errors and erasures within the limit is repaired" (seed: u32) {
  var rng = random.new(seed)
  for size in 16..=64 by 8 {
    for errors in 0..=4 {
      for erased in 0..=8 - 2 * errors {
        original = random_word(size, edit rng)
        var word = copy original
        erasures = spoil_and_erase(edit word, errors, erased, edit rng)
        expected: Outcome = if word == original { :sound } else { :repaired(errors) }
        expect repair(edit word, erasures) == expected
        expect word == original
      }
    }
  }
}

test "every single error, and an error at every pair of places, is repaired" {
  var rng = random.new(2)
  original = random_word(each(56, 64), edit rng)
  var word = copy original
  for place in 0..word.size {
    for change in 1..256 {
      word[place] ^= u8(change)
      expect repair(edit word) == :repaired(1) and word == original
    }

    // Equal changes cancel in the first syndrome, so the search begins with a step that fits.
    for other in 0..place {
      word[place] ^= 0x5a
      word[other] ^= 0x5a
      expect repair(edit word) == :repaired(2) and word == original
    }
  }
}

test "heavier damage is left alone, or is changed to a sound word within the limit" (seed: u32) {
  var rng = random.new(seed)
  for erased in 0..=10 {
    for errors in max(0, (10 - erased) / 2)..=6 {
      var word = random_word(rng.choice([16, 56, 64]) else never, edit rng)
      erasures = spoil_and_erase(edit word, errors, erased, edit rng)
      damaged = copy word
      outcome = repair(edit word, erasures)
      if outcome is :repaired(found) {
        changed = List.filled_by(word.size, i => word[i] != damaged[i] and (erasures >> i) & 1 == 0)
        expect has_every_root(word)
        expect changed.count(it => it) == found and 2 * found + erased <= 8
      } else {
        expect word == damaged and (outcome == :sound) == has_every_root(word)
      }
    }
  }
}

// Two sound words differ in at least nine places, so none of these can be mistaken for another.
test "a lower limit refuses the errors that it leaves parity to detect" (seed: u32) {
  var rng = random.new(seed)
  for max_errors in 0..=3 {
    for errors in 1..=8 - max_errors {
      var word = random_word(64, edit rng)
      spoil(edit word, errors, edit rng)
      expected: Outcome = if errors <= max_errors { :repaired(errors) } else { :beyond_repair }
      expect repair(edit word, max_errors: max_errors) == expected
    }
  }
}

// About 1 in 7,000 lies within four errors of a sound word.
test "noise seldom fools the decoder" {
  var rng = random.new(3), fooled = 0
  for _ in 0..20_000 {
    var word = rng.bytes(64)
    if repair(edit word) != :beyond_repair {
      fooled += 1
      expect has_every_root(word)
    }
  }

  expect fooled <= 10
}
