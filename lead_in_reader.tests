import random
import ./helpers { add_three_errors, noise, spoil }
import ./jukebox

fn lead_in_for(table: [u8]) -> List<u8> {
  var bytes = List<u8>()
  lead_in.write(table, edit bytes)
  bytes
}

fn some_table(seed: Int) -> List<u8> {
  var rng = random.new(seed)
  rng.bytes(table_size)
}

// Differs from a table in just one byte.
fn near_twin(table: [u8]) -> List<u8> {
  var twin = table.list()
  twin[0] ^= 1
  twin
}

test "a table is read back from 65,536 bytes, whatever follows them" {
  bytes = lead_in_for(some_table(1))
  expect bytes.size == 65_536 and read(bytes) == some_table(1)
  expect read(bytes + lead_in_for(some_table(2))) == some_table(1)
  expect read(bytes[..each(0, 64, 65_535)]) is none
}

test "it survives 20,000 bytes of anything, with three wrong bytes in each other frame" {
  var rng = random.new(1)
  table = some_table(1)
  clean = lead_in_for(table)

  // A scratch at 63 or at 21,823 touches 314 frames.
  start = each(0, 63, 21_823, 22_222, 45_536)
  cover = each(
    List.filled(lead_in.size, u8(0)),
    rng.bytes(lead_in.size),
    lead_in_for(near_twin(table)),
    clean[64..].list() + clean[..64].list(),
  )

  var bytes = copy clean
  bytes[start..start + 20_000].copy_from(cover[start..start + 20_000])
  add_three_errors(edit bytes, start, start + 20_000, edit rng)
  expect read(bytes) == table
}

test "it survives 13 wrong bytes in each of 104 pieces, however the copies share them" (seed: u32) {
  var rng = random.new(seed)
  table = rng.bytes(table_size)
  var bytes = lead_in_for(table), order = List.filled_by(341, piece => piece)
  rng.shuffle(edit order)
  for piece in order[..104] {
    var counts = [0; 3]
    for _ in 0..13 { counts[rng.below(3)] += 1 }
    for n, count in counts {
      spoil(edit bytes.chunk(piece + 341 * n, 64), count, edit rng)
    }
  }

  expect read(bytes) == table
}

test "it survives 13 wrong bytes that lead two copies toward the same wrong word" {
  var bytes = lead_in_for(some_table(1))

  // The wrong word differs in its first byte, and in the eight of its parity.
  var wrong = word_in(bytes, 7)
  wrong[0] ^= 1
  reed_solomon.seal(edit wrong)
  spared = each(0..3)
  for (step, count) in [(1, 6), (2, 7)] {
    edit frame = bytes.chunk(7 + 341 * ((spared + step) % 3), 64)
    frame[0] = wrong[0]
    frame[56..][..count - 1].copy_from(inverted(wrong)[56..][..count - 1])
  }

  expect read(bytes) == some_table(1)
}

test "one copy of a piece is enough" {
  var bytes = lead_in_for(some_table(1))
  spared = each(0..3)
  for n in 0..3 {
    if n != spared { bytes.chunk(7 + 341 * n, 64).fill(0) }
  }

  expect read(bytes) == some_table(1)
}

// No copy can be repaired and their blend is wrong, so only the vote finds this.
test "a piece is read from its second copy, if just the rest of that frame is ruined" {
  var bytes = lead_in_for(some_table(1))
  for n in [0, 2] { bytes.chunk(7 + 341 * n, 64).fill(0) }
  bytes.chunk(7 + 341, 64)[24..].fill(0)
  expect read(bytes) == some_table(1)
}

test "a longer patch of another lead-in gives nothing, until it's a scratch short of the whole" {
  table = some_table(1)
  var bytes = lead_in_for(table)
  patch = each(315, 512, 683, 709, 710)
  bytes[..64 * patch].copy_from(lead_in_for(near_twin(table))[..64 * patch])
  expect read(bytes) == if patch < 710 { none } else { some(near_twin(table)) }
}

test "four wrong bytes in 314 frames are repaired, but in 315 they give nothing" {
  var rng = random.new(1), bytes = lead_in_for(some_table(1))
  lost = each(314, 315)
  for n in 0..lost {
    spoil(edit bytes.chunk(n / 3 + 341 * (n % 3), 64), 4, edit rng)
  }

  expect read(bytes) == if lost == 314 { some(some_table(1)) } else { none }
}

test "two sound copies of a wrong piece give nothing" {
  var bytes = lead_in_for(some_table(1))
  for n in [0, 341] { bytes.copy_items(64 * (n + 1), 64 * n, 64) }
  expect read(bytes) is none
}

test "no frame of a plain disc is taken for one of a lead-in" {
  var rng = random.new(1)
  disc = jukebox.record(noise(24_000, edit rng))
  expect List.filled_by(frames, n => word_in(disc, n)).all(word => not reed_solomon.is_sound(word))
  expect disc.size > lead_in.size and read(disc) is none
}
