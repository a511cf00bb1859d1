// Turns a stream of samples into the bytes of a disc.

part proofs/recorder

import cpu/simd512
import ./batch { Batch, Count, word_bytes }
import ./batch_parity
import ./interleave { Interleaver }
import ./layout { block_samples, delay, frame_size, lanes }
import ./recording { block_bytes, disc_of, disc_so_far, frames, lane_bytes, outer_byte, sample_at }
import ./reed_solomon

pub unique type Recorder {
  interleaver: Interleaver,
  sample_count: Size = 0,

  // Between calls, this starts with the samples of a block that isn't full yet.
  pending: [i16; batch.sample_count] = [0; batch.sample_count],

  // All of the samples so far. Only proofs have this, so it takes no memory.
  pub readonly given: ProofOnly<List<i16>> = proof_only([]),
}
  claim @given.size == @sample_count
  claim is_at(@interleaver, @given, @sample_count / 24)
  claim continues(@pending, @sample_count % 24, @given, @sample_count / 24)

pub fn Recorder.new() -> Recorder {
  claim result.given.size == 0

  Recorder { interleaver: Interleaver.new() }
}

// Takes any number of samples, alternately left and right, and appends the frames that are ready.
pub fn Recorder.record(edit self, samples: [i16], edit disc: List<u8>) {
  // A frame is written for each block that's completed.
  claim disc.size - old disc.size
    == frame_size * (@sample_count / block_samples - old @sample_count / block_samples)
  claim @sample_count == old @sample_count + samples.size

  // What has been written depends only on the samples so far, and not on how they were divided.
  spec written =
    frames(old @given + samples, old @given.size / 24, (old @given.size + samples.size) / 24)
  claim @given == old @given + samples
  claim disc == old disc + written
  claim disc_so_far(old @given) + written == disc_so_far(@given)
  claim terminates

  spec time = @sample_count / 24
  @given = proof_only(@given + samples)
  proof {
    lines_stay_right(@interleaver, old @given, @given)
    recording.later_samples_change_nothing(old @given, @given)
  }

  held = @sample_count % block_samples
  @sample_count =
    Size.of(@sample_count + samples.size) else panic("no recording lasts 25,000 years")

  blocks = (held + samples.size) / block_samples
  if blocks == 0 {
    return @pending[held..held + samples.size].copy_from(samples)
  }

  // The first batch has the held samples, and is as short as it takes for the others to be full.
  count = (blocks - 1) % batch.width + 1
  added = count * block_samples - held
  @pending[held..held + added].copy_from(samples[..added])
  disc.reserve(frame_size * blocks)
  write_blocks(edit @interleaver, @pending, count, edit disc, @given, proof_only(time))

  rest = samples[added..]
  for n in 0..rest.size / batch.sample_count {
    spec now = time + count + 64 * n

    invariant is_at(@interleaver, @given, now) and disc == old disc + frames(@given, time, now)

    whole = rest.chunk(n, batch.sample_count)
    write_blocks(edit @interleaver, whole, batch.width, edit disc, @given, proof_only(now))
    proof recording.frames_join(@given, time, now, now + 64)
  }

  left_over = rest.size % batch.sample_count
  @pending[..left_over].copy_from(rest[rest.size - left_over..])
}

// Appends the rest of the disc. Without this, the last samples never leave the delay lines.
pub fn Recorder.finish(take self, edit disc: List<u8>) {
  claim disc == old disc + recording.last_frames(@given)
  claim disc_so_far(@given) + recording.last_frames(@given) == disc_of(@given)
  claim terminates

  spec stream = recording.with_ending(@given)
  spec time = @sample_count / 24
  proof {
    lines_stay_right(@interleaver, @given, stream)
    recording.later_samples_change_nothing(@given, stream)
    recording.frames_join(stream, 0, time, recording.frame_count(@given))
  }

  held = @sample_count % block_samples
  audio_blocks = Int(held > 0)
  @pending[held..].fill(0)
  @pending.chunk(audio_blocks, block_samples).copy_from(layout.end_mark(@sample_count))

  // The run-out is silence, and fills the first batch and three more.
  count = audio_blocks + 1 + layout.spread % batch.width
  write_blocks(edit @interleaver, @pending, count, edit disc, proof_only(stream), proof_only(time))
  @pending.fill(0)
  for n in 0..layout.spread / batch.width {
    spec now = time + count + 64 * n

    invariant is_at(@interleaver, stream, now) and disc == old disc + frames(stream, time, now)

    write_blocks(
      edit @interleaver,
      @pending,
      batch.width,
      edit disc,
      proof_only(stream),
      proof_only(now),
    )
    proof recording.frames_join(stream, time, now, now + 64)
  }
}

// Appends a frame for each of the first `count` blocks, which are the stream's from `time` on.
fn write_blocks(
  edit interleaver: Interleaver,
  samples: [i16],
  count: Count,
  edit disc: List<u8>,
  stream: ProofOnly<List<i16>>,
  time: ProofOnly<Size>,
) {
  require samples.size == batch.sample_count
  proved require is_at(interleaver, stream, time) and continues(samples, 24 * count, stream, time)
  claim disc.size == old disc.size + frame_size * count

  // Single frames and batches write the same bytes.
  claim disc == old disc + frames(stream, time, time + count)
  claim is_at(interleaver, stream, time + count)

  if count < batch.fewest {
    for block in 0..count {
      // A frame at a time, this keeps the same two facts that a batch does.
      invariant is_at(interleaver, stream, time + block)
      invariant disc == old disc + frames(stream, time, time + block)

      frame = encode(
        samples.chunk(block, block_samples),
        edit interleaver,
        stream,
        proof_only(time + block),
      )
      disc.extend(frame)
      proof recording.frames_join(stream, time, time + block, time + block + 1)
    }
  } else {
    start = disc.size
    disc.grow_by(batch.size, 0)
    encode_outer(samples, edit interleaver, stream, time, proof_only(count))
    encode_inner(interleaver, edit disc[start..], stream, time, proof_only(count))
    interleaver.advance(count)
    disc.truncate(start + frame_size * count)
  }
}

inline fn encode(
  block: [i16],
  edit interleaver: Interleaver,
  stream: ProofOnly<List<i16>>,
  time: ProofOnly<Int>,
) -> layout.Frame {
  require block.size == block_samples
  proved require time >= 0
    and is_at(interleaver, stream, time)
    and continues(block, 24, stream, time)
  claim result == frames(stream, time, time + 1) and is_at(interleaver, stream, time + 1)

  var frame = layout.to_word(block)
  prove frame[..lanes][..48] == block_bytes(stream, time)
  reed_solomon.seal(edit frame[..lanes])
  prove every lane in 0..lanes { frame[lane] == outer_byte(stream, time, lane) }
  interleaver.shift(edit frame)
  prove frame[..56] == lane_bytes(stream, time)
  reed_solomon.seal(edit frame)
  frame
}

// The two codes have a function each. In one, they'd share their tables by way of the stack.
simd fn encode_outer(
  samples: [i16],
  edit interleaver: Interleaver,
  stream: ProofOnly<List<i16>>,
  time: ProofOnly<Size>,
  count: ProofOnly<Count>,
) {
  require samples.size == batch.sample_count
  proved require is_at(interleaver, stream, time) and continues(samples, 24 * count, stream, time)
  claim is_loaded(interleaver, stream, time, count)

  simd512.enable()
  var rows = batch.load_blocks(samples)
  prove every k in 0..count { word_bytes(rows, k, 0, 48) == block_bytes(stream, time + k) }

  // Storing the samples' rows before their parity is worked out saves 3% of a recording's time.
  interleaver.put(rows, 0, layout.block_size)
  batch_parity.seal(edit rows, lanes)

  prove every k in 0..count {
    every lane in 0..lanes { rows[lane][k] == outer_byte(stream, time + k, lane) }
  }

  interleaver.put(rows, layout.block_size, lanes)
}

simd fn encode_inner(
  interleaver: Interleaver,
  edit bytes: [u8],
  stream: ProofOnly<List<i16>>,
  time: ProofOnly<Size>,
  count: ProofOnly<Count>,
) {
  require bytes.size == batch.size
  proved require is_loaded(interleaver, stream, time, count)
  claim every i in 0..64 * count { bytes[i] == frames(stream, time, time + count)[i] }

  simd512.enable()
  var rows: Batch = [batch.zeros; frame_size]
  for lane in 0..lanes {
    invariant every n in 0..lane {
      every k in 0..64 { rows[n][k] == interleaver.held(n, k) }
    }

    rows[lane] = interleaver.get(lane)
  }

  prove every k in 0..count { word_bytes(rows, k, 0, 56) == lane_bytes(stream, time + k) }
  batch_parity.seal(edit rows, frame_size)
  batch.store_frames(rows, edit bytes)
  prove every i in 0..64 * count { bytes[i] == frames(stream, time, time + count)[i] } by {
    prove word_bytes(rows, i / 64, 0, 64)[i % 64] == bytes[i]
  }
}
