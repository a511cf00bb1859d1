// The two decoders, and the rules for what each of them trusts.

import ./conceal { Marks, all_bad, all_good }
import ./interleave { Deinterleaver }
import ./layout { Block, Frame, block_samples, lanes }
import ./reed_solomon { parity_size }

// Noise passes for a word with up to three errors about once in 27 million times, but for one with
// four about once in 7,000.
const trusted_errors = 3

// What the decoders have seen. Frames and blocks that weren't damaged count only in `frames`.
pub data Counts {
  frames: Size = 0,
  frames_repaired: Size = 0,    // The inner decoder repaired these, and trusts them.
  frames_distrusted: Size = 0,  // It marked these as erasures.
  blocks_repaired: Size = 0,    // The outer decoder repaired these.
  blocks_failed: Size = 0,      // It couldn't repair these.
}

pub data Decoded { samples: Block, is_bad: Marks }

pub type Decoder { deinterleaver: Deinterleaver, pub readonly counts: Counts = Counts {} }

pub fn Decoder.new() -> Decoder { Decoder { deinterleaver: Deinterleaver.new() } }

// Takes the disc's next frame, and returns the block that it completes. Returns none while the
// delay lines are still filling.
pub inline fn Decoder.decode(edit self, bytes: [u8]) -> Decoded? {
  require bytes.size == layout.frame_size
  claim never allocates
  claim terminates

  var frame: Frame = [0; layout.frame_size]
  frame.copy_from(bytes)
  is_trusted = repair_frame(edit frame, edit @counts)
  erasures = @deinterleaver.shift(edit frame, not is_trusted)
  @counts.frames += 1
  if @counts.frames <= layout.spread { return none }

  is_bad = repair_block(edit frame, erasures, edit @counts)
  Decoded { samples: layout.to_block(frame), is_bad }
}

// The inner decoder. Returns whether the frame can be trusted. A repair of four errors is kept but
// isn't trusted, since it's nearly always right and the outer decoder can check it.
inline fn repair_frame(edit frame: Frame, edit counts: Counts) -> Bool {
  match reed_solomon.repair(edit frame) {
    :sound => true
    :repaired(errors) if errors <= trusted_errors => {
      counts.frames_repaired += 1
      true
    }
    :repaired(_) | :beyond_repair => {
      counts.frames_distrusted += 1
      false
    }
  }
}

// The outer decoder. Returns which of the block's samples are still bad.
inline fn repair_block(edit word: Frame, erasures: u64, edit counts: Counts) -> Marks {
  // There may be too many erasures to fill in. But most bytes of a dusty frame are right, so it's
  // still worth looking for a few errors.
  has_too_many = erasures.count_ones() > parity_size
  outcome = if has_too_many {
    reed_solomon.repair(edit word[..lanes], max_errors: trusted_errors)
  } else {
    reed_solomon.repair(edit word[..lanes], erasures)
  }

  match outcome {
    :sound => all_good
    :repaired(_) => {
      counts.blocks_repaired += 1
      all_good
    }
    :beyond_repair => {
      counts.blocks_failed += 1

      // If the erasures alone could have been filled in, then a trusted frame was wrong, and
      // nothing says which.
      if has_too_many { erased_samples(erasures) } else { all_bad }
    }
  }
}

fn erased_samples(erasures: u64) -> Marks {
  var is_bad: Marks = all_good
  for i in 0..block_samples { is_bad |= u32((erasures >> (2 * i)) & 0b11 != 0) << i }
  is_bad
}
