import random

// There are enough for the clock to wrap twice.
fn random_frames(edit rng: random.Rng) -> List<Frame> {
  List.filled_by(600, _ => {
    var frame: Frame = [0; 64]
    frame.copy_from(rng.bytes(64))
    frame
  })
}

test "each lane is delayed by four frames for each of its steps" (seed: u32) {
  var rng = random.new(seed), interleaver = Interleaver.new()
  words = random_frames(edit rng)
  for time, word in words {
    var frame = copy word
    interleaver.shift(edit frame)
    for lane in 0..56 {
      entered = time - 4 * steps_of(lane)
      expect frame[lane] == if entered >= 0 { words[entered][lane] } else { 0 }
    }
  }
}

test "a word comes back 220 frames later, with the marks of the frames that held it" (seed: u32) {
  var rng = random.new(seed), interleaver = Interleaver.new(), deinterleaver = Deinterleaver.new()
  words = random_frames(edit rng)
  distrusted = words.map(_ => rng.chance(0.1))
  for time, word in words {
    var frame = copy word
    interleaver.shift(edit frame)
    erasures = deinterleaver.shift(edit frame, distrusted[time])
    if time < 220 { continue }

    var expected = u64(0)
    for lane in 0..56 {
      expected |= u64(distrusted[time - 220 + 4 * steps_of(lane)]) << lane
    }

    expect frame[..56] == words[time - 220][..56] and erasures == expected
  }
}
