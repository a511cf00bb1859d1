// Turns a stream of samples into the bytes of a disc.

import cpu/simd512
import ./batch { Batch }
import ./batch_parity
import ./interleave { Interleaver }
import ./layout { Block, block_samples, frame_size, lanes }
import ./reed_solomon

pub unique type Recorder {
  interleaver: Interleaver,
  sample_count: Size = 0,

  // The samples of a block that isn't full yet.
  partial: Block = [0; block_samples],
}

pub fn Recorder.new() -> Recorder { Recorder { interleaver: Interleaver.new() } }

// Takes any number of samples, alternately left and right, and appends the frames that are ready.
pub fn Recorder.record(edit self, samples: [i16], edit disc: List<u8>) {
  // A frame is written for each block that's completed.
  claim disc.size - old disc.size
    == frame_size * (@sample_count / block_samples - old @sample_count / block_samples)
  claim @sample_count == old @sample_count + samples.size

  held = @sample_count % block_samples
  @sample_count =
    Size.of(@sample_count + samples.size) else panic("no recording lasts 25,000 years")

  var rest = samples
  if held > 0 {
    added = min(block_samples - held, samples.size)
    @partial[held..held + added].copy_from(samples[..added])
    if held + added < block_samples { return }
    write_blocks(edit @interleaver, @partial, edit disc)
    rest = samples[added..]
  }

  left_over = rest.size % block_samples
  write_blocks(edit @interleaver, rest[..rest.size - left_over], edit disc)
  @partial[..left_over].copy_from(rest[rest.size - left_over..])
}

// Appends the rest of the disc. Without this, the last samples never leave the delay lines.
pub fn Recorder.finish(take self, edit disc: List<u8>) {
  held = @sample_count % block_samples
  if held > 0 {
    @partial[held..].fill(0)
    write_blocks(edit @interleaver, @partial, edit disc)
  }

  write_blocks(edit @interleaver, layout.end_mark(@sample_count), edit disc)
  write_blocks(edit @interleaver, run_out, edit disc)
}

const run_out = [i16(0); layout.spread * block_samples]

fn write_blocks(edit interleaver: Interleaver, samples: [i16], edit disc: List<u8>) {
  require samples.size % block_samples == 0
  tested claim disc.size == old disc.size + frame_size * (samples.size / block_samples)

  blocks = samples.size / block_samples
  if blocks >= batch.fewest { return write_batches(edit interleaver, samples, edit disc) }
  for block in 0..blocks {
    var frame = layout.to_word(samples.chunk(block, block_samples))
    reed_solomon.seal(edit frame[..lanes])
    interleaver.shift(edit frame)
    reed_solomon.seal(edit frame)
    disc.extend(frame)
  }
}

simd fn write_batches(edit interleaver: Interleaver, samples: [i16], edit disc: List<u8>) {
  require samples.size % block_samples == 0

  simd512.enable()
  blocks = samples.size / block_samples
  disc.reserve(frame_size * blocks)
  var rows: Batch = [batch.zeros; frame_size]
  var padded = [i16(0); batch.width * block_samples], frames = [u8(0); batch.width * frame_size]
  for first in 0..blocks by batch.width {
    count = min(blocks - first, batch.width)
    given = samples[block_samples * first..block_samples * (first + count)]
    if count < batch.width { padded[..given.size].copy_from(given) }
    batch.load_blocks(edit rows, if count < batch.width { padded[..] } else { given })
    batch_parity.seal(edit rows, lanes)
    interleaver.shift_batch(edit rows, count)
    batch_parity.seal(edit rows, frame_size)
    batch.store_frames(rows, edit frames)
    disc.extend(frames[..frame_size * count])
  }
}
