// Turns a stream of samples into the bytes of a disc.

import ./interleave { Interleaver }
import ./layout { Block, block_samples, lanes }
import ./reed_solomon

pub unique type Recorder {
  interleaver: Interleaver,
  sample_count: Size = 0,

  // The samples of a block that isn't full yet.
  partial: Block = [0; block_samples],
}

pub fn Recorder.new() -> Recorder { Recorder { interleaver: Interleaver.new() } }

// Takes any number of samples, alternately left and right, and appends the frames that are ready.
pub fn Recorder.record(edit self, samples: [i16], edit disc: List<u8>) {
  // A frame is written for each block that's completed.
  claim disc.size - old disc.size
    == layout.frame_size * (@sample_count / block_samples - old @sample_count / block_samples)
  claim @sample_count == old @sample_count + samples.size

  held = @sample_count % block_samples
  @sample_count =
    Size.of(@sample_count + samples.size) else panic("no recording lasts 25,000 years")

  var rest = samples
  if held > 0 {
    added = min(block_samples - held, samples.size)
    @partial[held..held + added].copy_from(samples[..added])
    if held + added < block_samples { return }
    write_blocks(edit @interleaver, @partial, edit disc)
    rest = samples[added..]
  }

  left_over = rest.size % block_samples
  write_blocks(edit @interleaver, rest[..rest.size - left_over], edit disc)
  @partial[..left_over].copy_from(rest[rest.size - left_over..])
}

// Appends the rest of the disc. Without this, the last samples never leave the delay lines.
pub fn Recorder.finish(take self, edit disc: List<u8>) {
  held = @sample_count % block_samples
  if held > 0 {
    @partial[held..].fill(0)
    write_blocks(edit @interleaver, @partial, edit disc)
  }

  write_blocks(edit @interleaver, layout.end_mark(@sample_count), edit disc)
  write_blocks(edit @interleaver, run_out, edit disc)
}

const run_out = [i16(0); layout.spread * block_samples]

simd fn write_blocks(edit interleaver: Interleaver, samples: [i16], edit disc: List<u8>) {
  require samples.size % block_samples == 0
  claim disc.size == old disc.size + layout.frame_size * (samples.size / block_samples)

  for block in 0..samples.size / block_samples {
    var frame = layout.to_word(samples.chunk(block, block_samples))
    reed_solomon.seal(edit frame[..lanes])
    interleaver.shift(edit frame)
    reed_solomon.seal(edit frame)
    disc.extend(frame)
  }
}
