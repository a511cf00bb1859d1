// What a recording is, byte by byte, with no batches or delay lines. None of this is compiled.
// A Recorder is proved to write exactly this.

import ./code { with_parity }
import ./layout { byte_of, delay, spread }
import ./proofs/polynomials { at, bytes_by }

// The whole disc for these samples.
pub spec fn disc_of(samples: [i16]) -> [u8] {
  require samples.size <= max_samples

  frames(with_ending(samples), 0, frame_count(samples))
}

// It has a frame for each block of audio, one for the end mark, and the run-out.
pub spec fn frame_count(samples: [i16]) -> Int { samples.size.ceil_div(24) + 1 + spread }

pub const max_samples = 1 << 56

// The frames that these samples complete, when more may follow.
pub spec fn disc_so_far(samples: [i16]) -> [u8] { frames(samples, 0, samples.size / 24) }

// And the rest, when no more do.
pub spec fn last_frames(samples: [i16]) -> [u8] {
  require samples.size <= max_samples

  frames(with_ending(samples), samples.size / 24, frame_count(samples))
}

// Pads the last block, and adds the end mark.
pub spec fn with_ending(samples: [i16]) -> [i16] {
  opaque

  require samples.size <= max_samples

  spec end = 24 * samples.size.ceil_div(24)
  claim result.size == end + 24
  claim every i in 0..end + 24 {
    result[i]
      == if i < end { sample_at(samples, i) } else { layout.end_mark(samples.size)[i - end] }
  }

  range_list(0, 24 * samples.size.ceil_div(24)).map(i => sample_at(samples, i))
    + layout.end_mark(samples.size)
}

// The run-out is silence.
pub spec fn sample_at(stream: [i16], i: Int) -> i16 {
  if 0 <= i < stream.size { stream[i] } else { 0 }
}

pub spec fn block_bytes(stream: [i16], block: Int) -> [u8] {
  opaque

  claim result.size == 48
  claim every p in 0..48 {
    result[p] == byte_of(sample_at(stream, 24 * block + p / 2), p % 2)
  }

  bytes_by(48, p => byte_of(sample_at(stream, 24 * block + p / 2), p % 2))
}

// A byte of a block's outer word. The delay lines start out full of zeros.
pub spec fn outer_byte(stream: [i16], block: Int, lane: Int) -> u8 {
  if block < 0 { 0 } else { at(with_parity(block_bytes(stream, block)), lane) }
}

// The bytes that leave the delay lines together.
pub spec fn lane_bytes(stream: [i16], time: Int) -> [u8] {
  opaque

  claim result.size == 56
  claim every lane in 0..56 { result[lane] == outer_byte(stream, time - delay(lane), lane) }

  bytes_by(56, lane => outer_byte(stream, time - delay(lane), lane))
}

pub spec fn frame(stream: [i16], time: Int) -> [u8] { with_parity(lane_bytes(stream, time)) }

pub spec fn frames(stream: [i16], from: Int, to: Int) -> [u8] {
  opaque

  claim result.size == 64 * max(to - from, 0)
  claim every i in 0..result.size { result[i] == frame(stream, from + i / 64)[i % 64] }

  range_list(0, 64 * (to - from)).map(i => frame(stream, from + i / 64)[i % 64])
}

pub proof fn frames_join(stream: [i16], from: Int, middle: Int, to: Int) {
  require from <= middle <= to
  claim frames(stream, from, middle) + frames(stream, middle, to) == frames(stream, from, to)
}

// What has been written doesn't depend on the samples that come later.
pub proof fn later_samples_change_nothing(stream: [i16], longer: [i16]) {
  require stream.size <= longer.size, every i in 0..stream.size { longer[i] == stream[i] }
  claim every block in 0..stream.size / 24 {
    block_bytes(longer, block) == block_bytes(stream, block)
  }

  claim frames(longer, 0, stream.size / 24) == disc_so_far(stream)

  prove every time in 0..stream.size / 24 { lane_bytes(longer, time) == lane_bytes(stream, time) }
}
