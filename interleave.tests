import random

// There are enough to pass through the longest delay line more than twice over.
fn random_frames(edit rng: random.Rng) -> List<Frame> {
  List.filled_by(600, _ => {
    var frame: Frame = [0; 64]
    frame.copy_from(rng.bytes(64))
    frame
  })
}

test "each lane is delayed by four frames for each of its steps" (seed: u32) {
  var rng = random.new(seed), interleaver = Interleaver.new()
  words = random_frames(edit rng)
  for time, word in words {
    var frame = copy word
    interleaver.shift(edit frame)
    for lane in 0..56 {
      entered = time - 4 * steps_of(lane)
      expect frame[lane] == if entered >= 0 { words[entered][lane] } else { 0 }
    }
  }
}

test "a word comes back 220 frames later, with the marks of the frames that held it" (seed: u32) {
  var rng = random.new(seed), interleaver = Interleaver.new(), deinterleaver = Deinterleaver.new()
  words = random_frames(edit rng)
  distrusted = words.map(_ => rng.chance(0.1))
  for time, word in words {
    var frame = copy word
    interleaver.shift(edit frame)
    erasures = deinterleaver.shift(edit frame, distrusted[time])
    if time < 220 { continue }

    var expected = u64(0)
    for lane in 0..56 {
      expected |= u64(distrusted[time - 220 + 4 * steps_of(lane)]) << lane
    }

    expect frame[..56] == words[time - 220][..56] and erasures == expected
  }
}

test "a batch of any size is delayed as its words would be one at a time" (seed: u32) {
  var rng = random.new(seed), single = Interleaver.new(), batched = Interleaver.new()

  // There are enough for the window to be copied back.
  for _ in 0..40 {
    count = rng.choice([1, 3, 47, 64, 1 + rng.below(64)]) else never
    var bytes = rng.bytes(4096)
    var rows = batch.load_frames(bytes)
    batched.put(rows, 0, lanes)
    for lane in 0..56 { rows[lane] = batched.get(lane) }
    batched.advance(count)
    for k in 0..count {
      var frame: Frame = [0; 64]
      frame.copy_from(bytes.chunk(k, 64))
      single.shift(edit frame)
      expect rows.map(row => row[k]) == frame.list()
    }
  }
}
