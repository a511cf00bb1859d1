// What the two decoders make of any disc, one word at a time, with no batches or delay lines. None
// of this is compiled. A Decoder is proved to give exactly this.

part proofs/decoding

import ./code { is_codeword, is_repairable }
import ./layout { delay, sample_of, spread }
import ./proofs/bit_sets { count_in, set_where }
import ./proofs/polynomials { at, bytes_by }

// A frame that has failed is distrusted, and a block that has failed has bad samples.
pub type Fate = sound | repaired | failed

// How many blocks these bytes complete. A block's last byte lies `spread` frames after its first,
// so this is negative while the delay lines are filling.
pub spec fn blocks_in(disc: [u8]) -> Int { disc.size / 64 - spread }

pub spec fn frame_at(disc: [u8], time: Int) -> [u8] {
  opaque

  claim result.size == 64 and every p in 0..64 { result[p] == at(disc, 64 * time + p) }

  bytes_by(64, p => at(disc, 64 * time + p))
}

// The inner decoder repairs four errors, but only trusts three.
pub spec fn mended_frame(frame: [u8]) -> [u8] { code.repaired(frame, 0, 4) }

pub spec fn frame_fate(frame: [u8]) -> Fate {
  if is_codeword(frame) { return :sound }
  errors = code.error_count(frame, mended_frame(frame), 0)
  if is_repairable(frame, 0, 4) and errors <= 3 { :repaired } else { :failed }
}

// A block's outer word, as the inner decoder left it.
pub spec fn gathered(disc: [u8], block: Int) -> [u8] {
  opaque

  claim result.size == 56
  claim every lane in 0..56 {
    result[lane] == at(mended_frame(frame_at(disc, block + delay(lane))), lane)
  }

  bytes_by(56, lane => at(mended_frame(frame_at(disc, block + delay(lane))), lane))
}

// The lanes of that word that came from distrusted frames.
pub spec fn erasures_of(disc: [u8], block: Int) -> u64 {
  opaque

  claim every lane in 0..64 {
    has_bit(result, lane)
      == (lane < 56 and frame_fate(frame_at(disc, block + delay(lane))) is :failed)
  }

  set_where(lane => lane < 56 and frame_fate(frame_at(disc, block + delay(lane))) is :failed)
}

// With too many erasures to fill in, the outer decoder looks for three errors instead.
pub spec fn mended_block(word: [u8], erasures: u64) -> [u8] {
  if erasures.count_ones() > 8 {
    code.repaired(word, 0, 3)
  } else {
    code.repaired(word, erasures, 4)
  }
}

pub spec fn block_fate(word: [u8], erasures: u64) -> Fate {
  if is_codeword(word) { return :sound }
  can_repair = if erasures.count_ones() > 8 {
    is_repairable(word, 0, 3)
  } else {
    is_repairable(word, erasures, 4)
  }

  if can_repair { :repaired } else { :failed }
}

// If a block fails with too many erasures, the samples that have an erased byte are suspect. If it
// fails with fewer, then a trusted frame was wrong, and they all are.
pub spec fn is_suspect(word: [u8], erasures: u64, i: Int) -> Bool {
  block_fate(word, erasures) is :failed
    and (erasures.count_ones() <= 8 or has_bit(erasures, 2 * i) or has_bit(erasures, 2 * i + 1))
}

// Sample i of a block, or none if it's suspect.
pub spec fn block_sample(word: [u8], erasures: u64, i: Int) -> i16? {
  mended = mended_block(word, erasures)
  if is_suspect(word, erasures, i) {
    none
  } else {
    sample_of(at(mended, 2 * i), at(mended, 2 * i + 1))
  }
}

pub spec fn decoded_sample(disc: [u8], block: Int, i: Int) -> i16? {
  opaque

  if block < 0 {
    none
  } else {
    block_sample(gathered(disc, block), erasures_of(disc, block), i)
  }
}

pub type Stage = inner | outer

// The fate of the nth frame, or of the block that it completes.
pub spec fn fate_at(disc: [u8], stage: Stage, time: Int) -> Fate {
  if stage is :inner { return frame_fate(frame_at(disc, time)) }
  if time < spread {
    :sound
  } else {
    block_fate(gathered(disc, time - spread), erasures_of(disc, time - spread))
  }
}

// How often a decoder met this fate in the disc's first few frames.
pub spec fn fate_count(disc: [u8], stage: Stage, fate: Fate, frames: Int) -> Int {
  opaque

  decreases frames
  claim 0 <= result <= max(frames, 0)

  if frames <= 0 { return 0 }
  fate_count(disc, stage, fate, frames - 1) + Int(fate_at(disc, stage, frames - 1) == fate)
}
