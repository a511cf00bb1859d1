test "each lane has a delay of its own" {
  expect List.filled_by(56, lane => Int(steps_of(lane))).sorted() == List.filled_by(56, i => i)
}

test "an end mark reads back, and silence isn't one" (samples: Size) {
  expect read_end_mark(end_mark(samples)) == samples
  expect read_end_mark([i16(0); 24]) is none
}
