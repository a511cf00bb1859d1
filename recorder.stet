// Turns a stream of samples into the bytes of a disc.

import cpu/simd512
import ./batch { Batch, Count }
import ./batch_parity
import ./interleave { Interleaver }
import ./layout { block_samples, frame_size, lanes }
import ./reed_solomon

pub unique type Recorder {
  interleaver: Interleaver,
  sample_count: Size = 0,

  // Between calls, this starts with the samples of a block that isn't full yet.
  pending: [i16; batch.sample_count] = [0; batch.sample_count],
}

pub fn Recorder.new() -> Recorder { Recorder { interleaver: Interleaver.new() } }

// Takes any number of samples, alternately left and right, and appends the frames that are ready.
pub fn Recorder.record(edit self, samples: [i16], edit disc: List<u8>) {
  // A frame is written for each block that's completed.
  claim disc.size - old disc.size
    == frame_size * (@sample_count / block_samples - old @sample_count / block_samples)
  claim @sample_count == old @sample_count + samples.size

  held = @sample_count % block_samples
  @sample_count =
    Size.of(@sample_count + samples.size) else panic("no recording lasts 25,000 years")

  blocks = (held + samples.size) / block_samples
  if blocks == 0 {
    return @pending[held..held + samples.size].copy_from(samples)
  }

  // The first batch has the held samples, and is as short as it takes for the others to be full.
  count = (blocks - 1) % batch.width + 1
  added = count * block_samples - held
  @pending[held..held + added].copy_from(samples[..added])
  disc.reserve(frame_size * blocks)
  write_blocks(edit @interleaver, @pending, count, edit disc)

  rest = samples[added..]
  for n in 0..rest.size / batch.sample_count {
    write_blocks(edit @interleaver, rest.chunk(n, batch.sample_count), batch.width, edit disc)
  }

  left_over = rest.size % batch.sample_count
  @pending[..left_over].copy_from(rest[rest.size - left_over..])
}

// Appends the rest of the disc. Without this, the last samples never leave the delay lines.
pub fn Recorder.finish(take self, edit disc: List<u8>) {
  held = @sample_count % block_samples
  audio_blocks = Int(held > 0)
  @pending[held..].fill(0)
  @pending.chunk(audio_blocks, block_samples).copy_from(layout.end_mark(@sample_count))

  // The run-out is silence, and fills the first batch and three more.
  count = audio_blocks + 1 + layout.spread % batch.width
  write_blocks(edit @interleaver, @pending, count, edit disc)
  @pending.fill(0)
  for _ in 0..layout.spread / batch.width {
    write_blocks(edit @interleaver, @pending, batch.width, edit disc)
  }
}

// Appends a frame for each of the first `count` blocks.
fn write_blocks(edit interleaver: Interleaver, samples: [i16], count: Count, edit disc: List<u8>) {
  require samples.size == batch.sample_count
  claim disc.size == old disc.size + frame_size * count

  if count < batch.fewest {
    for block in 0..count {
      var frame = layout.to_word(samples.chunk(block, block_samples))
      reed_solomon.seal(edit frame[..lanes])
      interleaver.shift(edit frame)
      reed_solomon.seal(edit frame)
      disc.extend(frame)
    }
  } else {
    start = disc.size
    disc.grow_by(batch.size, 0)
    encode_outer(samples, edit interleaver)
    encode_inner(interleaver, edit disc[start..])
    interleaver.advance(count)
    disc.truncate(start + frame_size * count)
  }
}

// The two codes have a function each. In one, they'd share their tables by way of the stack.
simd fn encode_outer(samples: [i16], edit interleaver: Interleaver) {
  require samples.size == batch.sample_count

  simd512.enable()
  var rows = batch.load_blocks(samples)
  batch_parity.seal(edit rows, lanes)
  interleaver.put(rows)
}

simd fn encode_inner(interleaver: Interleaver, edit frames: [u8]) {
  require frames.size == batch.size

  simd512.enable()
  var rows: Batch = [batch.zeros; frame_size]
  for lane in 0..lanes { rows[lane] = interleaver.get(lane) }
  batch_parity.seal(edit rows, frame_size)
  batch.store_frames(rows, edit frames)
}
