// The two decoders, and the rules for what each of them trusts.

import cpu/simd512
import ./batch { Batch, Columns, Count, choose, columns_where, row_of, stretch, zeros }
import ./batch_parity { Syndromes }
import ./batch_repair { Suspects, holds_rows, suspects_of }
import ./code
import ./conceal { Marks, all_bad, all_good }
import ./interleave { Deinterleaver, wait }
import ./layout { Block, Frame, block_samples, lanes }
import ./proofs/bit_sets { count_in }
import ./reed_solomon { parity_size }

// Noise passes for a word with up to three errors about once in 27 million times, but for one with
// four about once in 7,000.
const trusted_errors = 3

// What the decoders have seen. Frames and blocks that weren't damaged count only in `frames`.
pub data Counts {
  frames: Size = 0,
  frames_repaired: Size = 0,    // The inner decoder repaired these, and trusts them.
  frames_distrusted: Size = 0,  // It marked these as erasures.
  blocks_repaired: Size = 0,    // The outer decoder repaired these.
  blocks_failed: Size = 0,      // It couldn't repair these.
}

pub inline fn tally(edit count: Size, more: Size) {
  count = Size.of(count + more) else panic("no disc lasts 25,000 years")
}

data Decoded { samples: Block, is_bad: Marks }

const nothing = Decoded { samples: [0; block_samples], is_bad: all_bad }

pub type Decoder { deinterleaver: Deinterleaver, pub readonly counts: Counts = Counts {} }

pub fn Decoder.new() -> Decoder { Decoder { deinterleaver: Deinterleaver.new() } }

// Takes the disc's next frame, and returns the block that it completes. Returns none while the
// delay lines are still filling.
inline fn Decoder.decode(edit self, bytes: [u8]) -> Decoded? {
  require bytes.size == layout.frame_size
  claim never allocates
  claim terminates

  var frame: Frame = [0; layout.frame_size]
  frame.copy_from(bytes)
  is_trusted = repair_frame(edit frame, edit @counts)
  erasures = @deinterleaver.shift(edit frame, not is_trusted)
  @counts.frames += 1
  if @counts.frames <= layout.spread { return none }

  is_bad = repair_block(edit frame, erasures, edit @counts)
  Decoded { samples: layout.to_block(frame), is_bad }
}

// Takes the first `count` frames of a batch, and gives the block that each completes. While the
// delay lines are still filling, that's a block of bad samples.
pub fn Decoder.decode_batch(
  edit self,
  bytes: [u8],
  count: Count,
  edit samples: [i16],
  edit marks: [Marks],
) {
  require bytes.size == batch.size, samples.size == batch.sample_count, marks.size == batch.width
  claim never allocates
  claim terminates

  if count < batch.fewest {
    for k in 0..count {
      block = @decode(bytes.chunk(k, layout.frame_size)) else nothing
      samples.chunk(k, block_samples).copy_from(block.samples)
      marks[k] = block.is_bad
    }

    return
  }

  filling = (layout.spread - @counts.frames).clamp(0, count)
  distrusted = @decode_inner(bytes, batch.columns_between(0, count))
  if filling < count {
    @decode_outer(batch.columns_between(filling, count), distrusted, edit samples, edit marks)
  }

  marks[..filling].fill(all_bad)
  @deinterleaver.advance(count, distrusted)
  tally(edit @counts.frames, count)
}

// Puts the frames in the delay lines, and returns those that can't be trusted.
simd fn Decoder.decode_inner(edit self, bytes: [u8], frames: Columns) -> Columns {
  require bytes.size == batch.size

  simd512.enable()
  rows = batch.load_frames(bytes)
  @deinterleaver.put(rows)
  syndromes = batch_parity.syndromes(rows, layout.frame_size)
  damaged = batch_parity.damaged(syndromes) & frames
  if damaged == 0 { 0 } else { @repair_frames(syndromes, damaged, proof_only(rows)) }
}

simd fn Decoder.decode_outer(
  edit self,
  blocks: Columns,
  distrusted: Columns,
  edit samples: [i16],
  edit marks: [Marks],
) {
  require samples.size == batch.sample_count, marks.size == batch.width

  simd512.enable()
  var rows: Batch = [zeros; layout.frame_size]
  for lane in 0..lanes {
    invariant every n in 0..lane {
      every k in 0..64 { rows[n][k] == @deinterleaver.held(n, k) }
    }

    rows[lane] = @deinterleaver.get(lane)
  }

  syndromes = batch_parity.syndromes(rows, lanes)
  damaged = batch_parity.damaged(syndromes) & blocks
  marks.fill(all_good)
  if damaged != 0 {
    @repair_blocks(syndromes, damaged, distrusted, edit marks, proof_only(rows))
  }

  batch.store_blocks(edit samples, lane => @deinterleaver.get(lane))
}

// The inner decoder. Returns whether the frame can be trusted. A repair of four errors is kept but
// isn't trusted, since it's nearly always right and the outer decoder can check it.
inline fn repair_frame(edit frame: Frame, edit counts: Counts) -> Bool {
  match reed_solomon.repair(edit frame) {
    :sound => true
    :repaired(errors) if errors <= trusted_errors => {
      counts.frames_repaired += 1
      true
    }
    :repaired(_) | :beyond_repair => {
      counts.frames_distrusted += 1
      false
    }
  }
}

// Does the same for a batch's damaged frames, and returns those that can't be trusted.
inline fn Decoder.repair_frames(
  edit self,
  syndromes: Syndromes,
  damaged: Columns,
  rows: ProofOnly<Batch>,
) -> Columns {
  proved require are_damaged(rows, 64, syndromes, damaged)
    and holds_rows(@deinterleaver, :newest, rows)

  repairs = batch_repair.repair(
    layout.frame_size,
    syndromes,
    no_erasures,
    0,
    damaged,
    4,
    edit @deinterleaver,
    :newest,
    rows,
  )

  trusted = repairs.words & columns_where(k => repairs.errors[k] <= trusted_errors)
  distrusted = damaged & ~trusted
  tally(edit @counts.frames_repaired, trusted.count_ones())
  tally(edit @counts.frames_distrusted, distrusted.count_ones())
  distrusted
}

const no_erasures: Suspects = [0; layout.frame_size]

// The outer decoder. Returns which of the block's samples are still bad.
inline fn repair_block(edit word: Frame, erasures: u64, edit counts: Counts) -> Marks {
  // There may be too many erasures to fill in. But most bytes of a dusty frame are right, so it's
  // still worth looking for a few errors.
  has_too_many = erasures.count_ones() > parity_size
  outcome = if has_too_many {
    reed_solomon.repair(edit word[..lanes], max_errors: trusted_errors)
  } else {
    reed_solomon.repair(edit word[..lanes], erasures)
  }

  match outcome {
    :sound => all_good
    :repaired(_) => {
      counts.blocks_repaired += 1
      all_good
    }
    :beyond_repair => {
      counts.blocks_failed += 1

      // If the erasures alone could have been filled in, then a trusted frame was wrong, and
      // nothing says which.
      if has_too_many { erased_samples(erasures) } else { all_bad }
    }
  }
}

fn erased_samples(erasures: u64) -> Marks {
  var is_bad: Marks = all_good
  for i in 0..block_samples { is_bad |= u32((erasures >> (2 * i)) & 0b11 != 0) << i }
  is_bad
}

// Does as `repair_block` does for a batch's damaged blocks, and marks the samples that are still
// bad.
simd fn Decoder.repair_blocks(
  edit self,
  syndromes: Syndromes,
  damaged: Columns,
  distrusted: Columns,
  edit marks: [Marks],
  rows: ProofOnly<Batch>,
) {
  require marks.size == batch.width
  proved require are_damaged(rows, lanes, syndromes, damaged)
    and holds_rows(@deinterleaver, :oldest, rows)

  simd512.enable()
  var erasures = copy no_erasures
  too_many = damaged & find_erasures(@deinterleaver.history(distrusted), edit erasures)
  few = damaged & ~too_many
  prove every k in 0..64 {
    suspects_of(erasures, k).count_ones() == count_in(suspects_of(erasures, k), 0, lanes)
  } by {
    bit_sets.count_below(suspects_of(erasures, k), lanes)
  }

  repairs = batch_repair.repair(
    lanes,
    syndromes,
    erasures,
    few,
    too_many,
    trusted_errors,
    edit @deinterleaver,
    :oldest,
    rows,
  )

  failed = too_many & ~repairs.words
  tally(edit @counts.blocks_repaired, repairs.words.count_ones())
  tally(edit @counts.blocks_failed, failed.count_ones())
  if failed != 0 { mark_erased_samples(edit marks, erasures, failed) }

  // These have errors outside their erasures, so the inner decoder was fooled. That's rare.
  var rest = few & ~repairs.words
  while rest != 0 {
    k = rest.trailing_zeros()
    rest &= rest - 1
    marks[k] = @repair_column(k, erasures)
  }
}

// Fills in which blocks each lane is erased in, and returns those with too many erasures.
inline fn find_erasures(history: interleave.History, edit erasures: Suspects) -> Columns {
  claim every lane in 0..64 {
    erasures[lane] == if lane < lanes { history.erased(lane) } else { (old erasures)[lane] }
  }

  claim every k in 0..64 {
    has_bit(result, k) == (count_in(suspects_of(erasures, k), 0, lanes) > 8)
  }

  var counts = zeros
  for lane in 0..lanes {
    invariant every n in 0..64 {
      erasures[n] == if n < lane { history.erased(n) } else { (old erasures)[n] }
    }

    invariant every k in 0..64 { counts[k] == count_in(erased_lanes(history, k), 0, lane) }

    erasures[lane] = history.erased(lane)
    counts = choose(erasures[lane], row_of(k => counts[k] +% 1), counts)
  }

  prove every k in 0..64 { counts[k] == count_in(suspects_of(erasures, k), 0, lanes) } by {
    bit_sets.same_counts(suspects_of(erasures, k), erased_lanes(history, k), 0, lanes)
  }

  columns_where(k => counts[k] > parity_size)
}

spec fn erased_lanes(history: interleave.History, k: Int) -> u64 {
  opaque

  claim every lane in 0..64 {
    has_bit(result, lane) == (lane < lanes and history.has(256 - wait(lane) + k))
  }

  bit_sets.set_where(lane => lane < lanes and history.has(256 - wait(lane) + k))
}

spec fn are_damaged(rows: Batch, size: Int, syndromes: Syndromes, words: Columns) -> Bool {
  every k in 0..64 {
    (every j in 0..8 {
      syndromes[j][k] == code.syndrome(stretch(rows, k, 0, size), j)
    }) and not (has_bit(words, k) and code.is_codeword(stretch(rows, k, 0, size)))
  }
}

inline fn mark_erased_samples(edit marks: [Marks], erasures: Suspects, blocks: Columns) {
  require marks.size == batch.width

  var bytes = [zeros; block_samples / 8]
  for i in 0..block_samples {
    erased = (erasures[2 * i] | erasures[2 * i + 1]) & blocks
    bytes[i / 8] = choose(erased, row_of(k => bytes[i / 8][k] | (u8(1) << (i % 8))), bytes[i / 8])
  }

  for k in 0..batch.width {
    marks[k] = u32(bytes[0][k]) | (u32(bytes[1][k]) << 8) | (u32(bytes[2][k]) << 16)
  }
}

fn Decoder.repair_column(edit self, k: batch.Column, suspects: Suspects) -> Marks {
  var word: Frame = [0; layout.frame_size], erasures = u64(0)
  for lane in 0..lanes {
    word[lane] = @deinterleaver.byte(lane, k)
    erasures |= ((suspects[lane] >> k) & 1) << lane
  }

  is_bad = repair_block(edit word, erasures, edit @counts)
  for lane in 0..lanes { @deinterleaver.byte(lane, k) = word[lane] }
  is_bad
}
