// Ties the recorder's delay lines and batches to the disc that recording.stet describes.

part of recorder

// The delay lines hold what they should before the frame at this time.
spec fn is_at(interleaver: Interleaver, stream: [i16], time: Int) -> Bool {
  every lane in 0..lanes {
    every i in 0..delay(lane) {
      interleaver.held(lane, i) == outer_byte(stream, time - delay(lane) + i, lane)
    }
  }
}

// They also hold the outer words of the next few blocks.
spec fn is_loaded(interleaver: Interleaver, stream: [i16], time: Int, count: Int) -> Bool {
  every lane in 0..lanes {
    every i in 0..delay(lane) + count {
      interleaver.held(lane, i) == outer_byte(stream, time - delay(lane) + i, lane)
    }
  }
}

// The first `count` of these samples are the stream's, from this block on.
spec fn continues(samples: [i16], count: Int, stream: [i16], block: Int) -> Bool {
  count <= samples.size and every i in 0..count { samples[i] == sample_at(stream, 24 * block + i) }
}

proof fn lines_stay_right(interleaver: Interleaver, stream: [i16], longer: [i16]) {
  require stream.size <= longer.size, every i in 0..stream.size { longer[i] == stream[i] }
  require is_at(interleaver, stream, stream.size / 24)
  claim is_at(interleaver, longer, stream.size / 24)

  recording.later_samples_change_nothing(stream, longer)
}
