test "each lane has a delay of its own" {
  expect List.filled_by(56, lane => Int(steps_of(lane))).sorted() == List.filled_by(56, i => i)
}
