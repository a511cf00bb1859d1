// Cuts a player's bytes into batches for the decoder, and holds part of a frame between calls.
//
// A player decodes for as long as its bytes complete a frame, and then has the rest held.

import ./batch { Count }
import ./conceal { Marks }
import ./decoder { Counts, Decoder, Disc, is_block }
import ./decoding
import ./layout { frame_size, spread }
import ./proofs/polynomials { at }

pub type Intake {
  pub readonly decoder: Decoder,

  // Between calls, this starts with the bytes of a frame that isn't whole yet.
  pending: [u8; batch.size] = [0; batch.size],
  pub readonly held: Size = 0,
} where held < frame_size

// It's negative while the delay lines are filling.
pub type BlockCount = Int where -spread <= it <= Size.largest()

// How many of a caller's bytes went into a batch. There's always one, so a player's loop ends.
pub type ByteCount = Int where 0 < it <= batch.size

pub data Taken { frames: Count, bytes: ByteCount }

// It has taken all of the disc but the last few bytes, which are `rest`.
pub spec fn Intake.is_reading(self, disc: [u8], rest: [u8]) -> Bool {
  @decoder.is_reading(disc)
    and @size() + rest.size == disc.size
    and (every i in 0..@held { @pending[i] == at(disc, @size() - @held + i) })
    and every i in 0..rest.size { rest[i] == at(disc, @size() + i) }
}

pub fn Intake.new() -> Intake {
  claim result.size() == 0 and result.is_reading([], [])

  Intake { decoder: Decoder.new() }
}

pub inline fn Intake.counts(self) -> Counts { @decoder.counts }

// How many bytes it has taken.
pub inline fn Intake.size(self) -> Int { frame_size * @decoder.counts.frames + @held }

// How many blocks have been decoded.
pub inline fn Intake.blocks(self) -> BlockCount { @decoder.counts.frames - spread }

// How many more frames these bytes would complete.
pub inline fn Intake.frames_in(self, bytes: [u8]) -> Size { (@held + bytes.size) / frame_size }

// They'd complete one full batch or more, and no other frames.
pub spec fn Intake.has_full_batches(self, bytes: [u8]) -> Bool {
  @frames_in(bytes) > 0 and @frames_in(bytes) % 64 == 0
}

// Decodes one batch from the start of the bytes, and gives the block that each frame completes.
pub inline fn Intake.decode(
  edit self,
  bytes: [u8],
  edit samples: [i16],
  edit marks: [Marks],
  disc: Disc,
) -> Taken {
  require @frames_in(bytes) > 0, samples.size == batch.sample_count, marks.size == batch.width
  proved require @is_reading(disc, bytes)
  claim @has_taken(old self, result, bytes, disc)
  claim every k in 0..result.frames {
    is_block(samples, 24 * k, marks[k], disc, (old self).blocks() + k)
  }

  // The first batch has the held bytes, and is as short as it takes for the others to be full.
  count = (@frames_in(bytes) - 1) % batch.width + 1
  size = count * frame_size - @held
  if size == batch.size {
    @decoder.decode_batch(bytes[..size], count, edit samples, edit marks, disc)
  } else {
    @pending[@held..@held + size].copy_from(bytes[..size])
    @decoder.decode_batch(@pending, count, edit samples, edit marks, disc)
  }

  @held = 0
  Taken { frames: count, bytes: size }
}

// It has decoded a batch from the start of the bytes, and any that are still to come are full.
pub spec fn Intake.has_taken(self, before: Intake, taken: Taken, bytes: [u8], disc: [u8]) -> Bool {
  taken.bytes <= bytes.size
    and @is_reading(disc, bytes[taken.bytes..])
    and @blocks() == before.blocks() + taken.frames
    and taken.frames == (before.frames_in(bytes) - 1) % 64 + 1
    and @frames_in(bytes[taken.bytes..]) == before.frames_in(bytes) - taken.frames
}

// Keeps the last of a call's bytes, which don't complete a frame.
pub inline fn Intake.hold(edit self, bytes: [u8], disc: Disc) {
  require @frames_in(bytes) == 0
  proved require @is_reading(disc, bytes)
  claim @is_reading(disc, []) and @counts() == (old self).counts()

  @pending[@held..@held + bytes.size].copy_from(bytes)
  @held += bytes.size
}

pub proof fn reading_goes_on(intake: Intake, disc: [u8], bytes: [u8]) {
  require intake.is_reading(disc, [])
  claim intake.is_reading(disc + bytes, bytes)

  decoder.reading_goes_on(intake.decoder, disc, disc + bytes)
}
