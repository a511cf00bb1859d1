import random
import ./helpers { noise }

test "frames become columns, and come back" (seed: u32) {
  var rng = random.new(seed), back = [u8(0); 4096]
  bytes = rng.bytes(4096)
  rows = load_frames(bytes)
  for i, byte in bytes { expect rows[i % 64][i / 64] == byte }
  store_frames(rows, edit back)
  expect back.list() == bytes
}

test "blocks become columns, low byte first, and come back" (seed: u32) {
  var rng = random.new(seed), back = [i16(0); 1536]
  samples = noise(1536, edit rng)
  rows = load_blocks(samples)
  for i, sample in samples {
    expect [rows[i % 24 * 2][i / 24], rows[i % 24 * 2 + 1][i / 24]] == u16.wrap(sample).le_bytes()
  }

  store_blocks(edit back, lane => rows[lane])
  expect back.list() == samples
}
