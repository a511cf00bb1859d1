// The two decoders, and the rules for what each of them trusts.

part proofs/decoder

import masks
import cpu/simd512
import ./batch { Batch, Columns, Count, choose, columns_where, row_of, word_bytes, zeros }
import ./batch_parity { Syndromes }
import ./batch_repair { Job, Suspects, holds_rows, suspects_of }
import ./code
import ./conceal { Marks, all_bad, all_good, is_marked }
import ./decoding { Fate, block_fate, fate_count, frame_at, frame_fate, mended_block, mended_frame }
import ./interleave { Deinterleaver, History, wait }
import ./layout { Block, Frame, block_samples, lanes, spread }
import ./proofs/bit_sets { count_in, set_where }
import ./proofs/polynomials { at }
import ./reed_solomon { parity_size }

// The inner decoder repairs as many errors as its code can.
const most_errors = parity_size / 2

// Noise passes for a word with up to three errors about once in 27 million times, but for one with
// four about once in 7,000.
const trusted_errors = 3

// What the decoders have seen. Frames and blocks that weren't damaged count only in `frames`.
pub data Counts {
  frames: Size = 0,
  frames_repaired: Size = 0,    // The inner decoder repaired these, and trusts them.
  frames_distrusted: Size = 0,  // It marked these as erasures.
  blocks_repaired: Size = 0,    // The outer decoder repaired these.
  blocks_failed: Size = 0,      // It couldn't repair these.
}

pub inline fn tally(edit count: Size, more: Size) {
  count = Size.of(count + more) else panic("no disc lasts 25,000 years")
}

data Decoded { samples: Block, is_bad: Marks }

const nothing = Decoded { samples: [0; block_samples], is_bad: all_bad }

pub type Decoder { deinterleaver: Deinterleaver, pub readonly counts: Counts = Counts {} }

// The 24 samples at `start` are this block of the disc, and just its suspect ones are marked.
pub spec fn is_block(samples: [i16], start: Int, is_bad: Marks, disc: [u8], block: Int) -> Bool {
  0 <= start <= samples.size - 24 and every i in 0..24 {
    decoding.decoded_sample(disc, block, i)
      == if is_marked(is_bad, i) { none } else { some(samples[start + i]) }
  }
}

// The whole disc that's being played, which only proofs have.
pub type Disc = ProofOnly<List<u8>>

// The decoder has taken the disc's first `counts.frames` frames, and has counted each one's fate.
pub spec fn Decoder.is_reading(self, disc: [u8]) -> Bool {
  opaque

  holds_frames(@deinterleaver, disc, @counts.frames) and @counts.are_for(disc)
}

pub spec fn Counts.are_for(self, disc: [u8]) -> Bool {
  @frames_repaired == fate_count(disc, :inner, :repaired, @frames)
    and @frames_distrusted == fate_count(disc, :inner, :failed, @frames)
    and @blocks_repaired == fate_count(disc, :outer, :repaired, @frames)
    and @blocks_failed == fate_count(disc, :outer, :failed, @frames)
}

pub fn Decoder.new() -> Decoder {
  claim result.counts.frames == 0 and result.is_reading([])

  Decoder { deinterleaver: Deinterleaver.new() }
}

// Takes the disc's next frame, and returns the block that it completes. Returns none while the
// delay lines are still filling.
inline fn Decoder.decode(edit self, bytes: [u8], disc: Disc) -> Decoded? {
  require bytes.size == layout.frame_size
  spec time = old @counts.frames
  proved require @is_reading(disc) and bytes == frame_at(disc, time)
  claim @is_reading(disc) and @counts.frames == time + 1
  claim if result is some(block) {
    is_block(block.samples, 0, block.is_bad, disc, time - spread)
  } else {
    time < spread
  }

  claim never allocates
  claim terminates

  proof unfold @is_reading(disc)
  var frame: Frame = [0; layout.frame_size]
  frame.copy_from(bytes)
  prove frame == frame_at(disc, time)
  is_trusted = repair_frame(edit frame, edit @counts)
  erasures = @deinterleaver.shift(edit frame, not is_trusted)
  prove holds_frames(@deinterleaver, disc, time + 1)
  proof one_more_fate(disc, time)
  @counts.frames += 1
  if @counts.frames <= spread { return none }

  proof bit_sets.same_members(erasures, decoding.erasures_of(disc, time - spread))
  prove frame[..lanes] == decoding.gathered(disc, time - spread)
  spec word = frame[..lanes]
  is_bad = repair_block(edit frame, erasures, edit @counts)
  samples = layout.to_block(frame)
  proof block_is_decoded(samples, 0, is_bad, word, erasures, disc, time - spread)
  Decoded { samples, is_bad }
}

// Takes the first `count` frames of a batch, and gives the block that each completes. While the
// delay lines are still filling, that's a block of bad samples.
pub fn Decoder.decode_batch(
  edit self,
  bytes: [u8],
  count: Count,
  edit samples: [i16],
  edit marks: [Marks],
  disc: Disc,
) {
  require bytes.size == batch.size, samples.size == batch.sample_count, marks.size == batch.width
  spec time = old @counts.frames
  proved require @is_reading(disc)
    and every i in 0..64 * count { bytes[i] == at(disc, 64 * time + i) }

  // Single frames and batches give the same blocks, marks and counts.
  claim @is_reading(disc) and @counts.frames == time + count
  claim every k in 0..count { is_block(samples, 24 * k, marks[k], disc, time + k - spread) }

  // Only a few frames ever take the slow way, one at a time.
  claim if count >= 9 { Decoder.decode never called }
  claim never allocates
  claim terminates

  if count < batch.fewest {
    for k in 0..count {
      invariant @is_reading(disc) and @counts.frames == time + k

      block = @decode(bytes.chunk(k, layout.frame_size), disc) else nothing
      proof early_blocks_are_bad(disc)
      samples.chunk(k, block_samples).copy_from(block.samples)
      marks[k] = block.is_bad
    }

    return
  }

  filling = (spread - @counts.frames).clamp(0, count)
  frames = batch.columns_between(0, count)
  distrusted = @decode_inner(bytes, frames)
  proof frames_are_decoded(old self, self, bytes, count, frames, distrusted, disc)
  spec loaded = self
  if filling < count {
    blocks = batch.columns_between(filling, count)
    @decode_outer(blocks, distrusted, edit samples, edit marks)
    proof blocks_are_decoded(loaded, self, count, blocks, distrusted, samples, marks, disc)
  } else {
    proof no_blocks_yet(disc, time, count)
  }

  proof early_blocks_are_bad(disc)
  marks[..filling].fill(all_bad)
  @deinterleaver.advance(count, distrusted)
  prove holds_frames(@deinterleaver, disc, time + count)
  tally(edit @counts.frames, count)
}

// Puts the frames in the delay lines, and returns those that can't be trusted.
simd fn Decoder.decode_inner(edit self, bytes: [u8], frames: Columns) -> Columns {
  require bytes.size == batch.size
  claim @has_taken_frames(old self, bytes, frames, result)

  simd512.enable()
  rows = batch.load_frames(bytes)
  prove every k in 0..64 { word_bytes(rows, k, 0, 64) == frame_at(bytes, k) }
  @deinterleaver.put(rows)
  syndromes = batch_parity.syndromes(rows, layout.frame_size)
  damaged = batch_parity.damaged(syndromes) & frames

  proof sound_frames_stand(bytes, frames, damaged)
  if damaged == 0 {
    0
  } else {
    @repair_frames(syndromes, damaged, proof_only(rows), proof_only(bytes))
  }
}

simd fn Decoder.decode_outer(
  edit self,
  blocks: Columns,
  distrusted: Columns,
  edit samples: [i16],
  edit marks: [Marks],
) {
  require samples.size == batch.sample_count, marks.size == batch.width
  claim @has_given_blocks(old self, blocks, distrusted, samples, marks)

  simd512.enable()
  var rows: Batch = [zeros; layout.frame_size]
  for lane in 0..lanes {
    invariant every n in 0..lane {
      every k in 0..64 { rows[n][k] == @deinterleaver.held(n, k) }
    }

    rows[lane] = @deinterleaver.get(lane)
  }

  spec words = @words(distrusted)
  prove every k in 0..64 { word_bytes(rows, k, 0, lanes) == words.word(k) }
  syndromes = batch_parity.syndromes(rows, lanes)
  damaged = batch_parity.damaged(syndromes) & blocks
  prove every k in 0..64 {
    has_bit(damaged, k) == (has_bit(blocks, k) and not code.is_codeword(words.word(k)))
  }

  marks.fill(all_good)
  if damaged != 0 {
    @repair_blocks(syndromes, damaged, distrusted, edit marks, proof_only(rows))
  } else {
    proof nothing_is_mended(self, words, marks)
  }

  batch.store_blocks(edit samples, lane => @deinterleaver.get(lane))

  proof blocks_are_given(old self, self, blocks, damaged, distrusted, samples, marks)
}

// The inner decoder. Returns whether the frame can be trusted. A repair of four errors is kept but
// isn't trusted, since it's nearly always right and the outer decoder can check it.
inline fn repair_frame(edit frame: Frame, edit counts: Counts) -> Bool {
  spec fate = frame_fate(old frame)
  claim frame == mended_frame(old frame) and result == (fate != :failed)
  claim counts.adds_frames(old counts, Int(fate == :repaired), Int(fate == :failed))

  match reed_solomon.repair(edit frame, max_errors: most_errors) {
    :sound => true
    :repaired(errors) if errors <= trusted_errors => {
      counts.frames_repaired += 1
      true
    }
    :repaired(_) | :beyond_repair => {
      counts.frames_distrusted += 1
      false
    }
  }
}

// Does the same for a batch's damaged frames, and returns those that can't be trusted.
inline fn Decoder.repair_frames(
  edit self,
  syndromes: Syndromes,
  damaged: Columns,
  rows: ProofOnly<Batch>,
  bytes: Disc,
) -> Columns {
  proved require damaged != 0
    and are_damaged(rows, 64, syndromes, damaged)
    and holds_rows(@deinterleaver, :newest, rows)
  proved require every k in 0..64 { word_bytes(rows, k, 0, 64) == frame_at(bytes, k) }
  claim @deinterleaver.has_same_rest(old @deinterleaver, :newest)
  claim every lane in 0..lanes {
    every k in 0..64 {
      @deinterleaver.byte_at(:newest, lane, k)
        == if has_bit(damaged, k) {
          at(mended_frame(frame_at(bytes, k)), lane)
        } else {
          rows[lane][k]
        }
    }
  }

  claim result == frames_with(bytes, damaged, :failed)
  claim @counts.adds_frames(
    old @counts,
    frames_with(bytes, damaged, :repaired).count_ones(),
    result.count_ones(),
  )

  repairs = batch_repair.repair(
    layout.frame_size,
    syndromes,
    no_erasures,
    0,
    damaged,
    most_errors,
    edit @deinterleaver,
    :newest,
    rows,
  )

  trusted = repairs.words & columns_where(k => repairs.errors[k] <= trusted_errors)
  distrusted = damaged & ~trusted

  prove every k in 0..64 {
    has_bit(trusted, k) == (has_bit(damaged, k) and frame_fate(frame_at(bytes, k)) == :repaired)
  }

  proof bit_sets.same_members(trusted, frames_with(bytes, damaged, :repaired))
  proof bit_sets.same_members(distrusted, frames_with(bytes, damaged, :failed))
  tally(edit @counts.frames_repaired, trusted.count_ones())
  tally(edit @counts.frames_distrusted, distrusted.count_ones())
  distrusted
}

const no_erasures: Suspects = [0; layout.frame_size]

// The outer decoder. Returns which of the block's samples are still bad.
inline fn repair_block(edit word: Frame, erasures: u64, edit counts: Counts) -> Marks {
  require erasures.bit_width() <= lanes
  spec before = (old word)[..lanes]
  claim word[..lanes] == mended_block(before, erasures) and marks_suspects(result, before, erasures)
  claim counts.adds_blocks(
    old counts,
    Int(block_fate(before, erasures) == :repaired),
    Int(block_fate(before, erasures) == :failed),
  )

  // There may be too many erasures to fill in. But most bytes of a dusty frame are right, so it's
  // still worth looking for a few errors.
  has_too_many = erasures.count_ones() > parity_size
  outcome = if has_too_many {
    reed_solomon.repair(edit word[..lanes], max_errors: trusted_errors)
  } else {
    reed_solomon.repair(edit word[..lanes], erasures)
  }

  match outcome {
    :sound => all_good
    :repaired(_) => {
      counts.blocks_repaired += 1
      all_good
    }
    :beyond_repair => {
      counts.blocks_failed += 1

      // If the erasures alone could have been filled in, then a trusted frame was wrong, and
      // nothing says which.
      if has_too_many { erased_samples(erasures) } else { all_bad }
    }
  }
}

fn erased_samples(erasures: u64) -> Marks {
  claim every i in 0..24 {
    is_marked(result, i) == (has_bit(erasures, 2 * i) or has_bit(erasures, 2 * i + 1))
  }

  var is_bad: Marks = all_good
  for i in 0..block_samples {
    invariant every n in 0..24 {
      is_marked(is_bad, n) == (n < i and (has_bit(erasures, 2 * n) or has_bit(erasures, 2 * n + 1)))
    }

    is_bad |= u32((erasures >> (2 * i)) & 0b11 != 0) << i
  }

  is_bad
}

// Does as `repair_block` does for a batch's damaged blocks, and marks the samples that are still
// bad.
simd fn Decoder.repair_blocks(
  edit self,
  syndromes: Syndromes,
  damaged: Columns,
  distrusted: Columns,
  edit marks: [Marks],
  rows: ProofOnly<Batch>,
) {
  require marks.size == batch.width
  spec words = (old self).words(distrusted)
  proved require damaged != 0
    and are_damaged(rows, lanes, syndromes, damaged)
    and holds_rows(@deinterleaver, :oldest, rows)
  proved require every k in 0..64 {
    marks[k] == all_good and word_bytes(rows, k, 0, lanes) == words.word(k)
  }

  claim @has_mended(words, damaged, marks)

  simd512.enable()
  var erasures = copy no_erasures
  too_many = damaged & find_erasures(@deinterleaver.history(distrusted), edit erasures)
  few = damaged & ~too_many
  repairs = batch_repair.repair(
    lanes,
    syndromes,
    erasures,
    few,
    too_many,
    trusted_errors,
    edit @deinterleaver,
    :oldest,
    rows,
  )

  failed = too_many & ~repairs.words
  tally(edit @counts.blocks_repaired, repairs.words.count_ones())
  tally(edit @counts.blocks_failed, failed.count_ones())
  if failed != 0 { mark_erased_samples(edit marks, erasures, failed) }
  proof {
    job = Job {
      size: lanes,
      rows,
      syndromes,
      erasures,
      erased: few,
      searched: too_many,
      max_errors: 3,
    }

    batch_is_mended(self, words, job, repairs.words, failed, marks)
  }

  // These have errors outside their erasures, so the inner decoder was fooled. That's rare.
  var rest = few & ~repairs.words
  spec var done = repairs.words | failed
  while rest != 0 {
    invariant @has_mended(words, done, marks)
    invariant every n in 0..64 {
      has_bit(done, n) == (has_bit(damaged, n) and not has_bit(rest, n))
    }

    invariant every n in 0..64 { has_bit(damaged, n) or not has_bit(rest, n) }

    k = masks.first_set_bit(rest)
    rest = masks.clear_first_set_bit(rest)
    @repair_column(k, erasures, edit marks, proof_only(words), proof_only(done))
    proof bit_sets.one_member(k)
    spec done |= u64(1) <<% k
  }

  proof bit_sets.same_members(done, damaged)
}

// Fills in which blocks each lane is erased in, and returns those with too many erasures.
inline fn find_erasures(history: History, edit erasures: Suspects) -> Columns {
  proved require erasures == no_erasures
  claim every lane in lanes..64 { erasures[lane] == 0 }
  claim every k in 0..64 { suspects_of(erasures, k) == erased_lanes(history, k) }
  claim every k in 0..64 {
    has_bit(result, k) == (erased_lanes(history, k).count_ones() > 8)
  }

  var counts = zeros
  for lane in 0..lanes {
    invariant every n in 0..64 {
      erasures[n] == if n < lane { history.erased(n) } else { 0 }
    }

    invariant every k in 0..64 { counts[k] == count_in(erased_lanes(history, k), 0, lane) }

    erasures[lane] = history.erased(lane)
    counts = choose(erasures[lane], row_of(k => counts[k] +% 1), counts)
  }

  prove every k in 0..64 {
    suspects_of(erasures, k) == erased_lanes(history, k)
      and counts[k] == erased_lanes(history, k).count_ones()
  } by {
    bit_sets.same_members(suspects_of(erasures, k), erased_lanes(history, k))
    bit_sets.count_below(erased_lanes(history, k), lanes)
  }

  columns_where(k => counts[k] > parity_size)
}

inline fn mark_erased_samples(edit marks: [Marks], erasures: Suspects, blocks: Columns) {
  require marks.size == batch.width
  claim every k in 0..64 {
    every i in 0..24 { is_marked(marks[k], i) == is_erased(erasures, blocks, k, i) }
  }

  var bytes = [zeros; block_samples / 8]
  for i in 0..block_samples {
    invariant every k in 0..64 {
      every n in 0..24 {
        has_bit(bytes[n / 8][k], n % 8) == (n < i and is_erased(erasures, blocks, k, n))
      }
    }

    erased = (erasures[2 * i] | erasures[2 * i + 1]) & blocks
    bytes[i / 8] = choose(erased, row_of(k => bytes[i / 8][k] | (u8(1) << (i % 8))), bytes[i / 8])
  }

  for k in 0..batch.width { marks[k] = joined(bytes[0][k], bytes[1][k], bytes[2][k]) }
}

inline fn joined(low: u8, middle: u8, high: u8) -> Marks {
  claim every i in 0..24 {
    is_marked(result, i) == has_bit(if i < 8 { low } else if i < 16 { middle } else { high }, i % 8)
  } by bits

  u32(low) | (u32(middle) << 8) | (u32(high) << 16)
}

// Repairs one more of a batch's blocks, by itself.
fn Decoder.repair_column(
  edit self,
  k: batch.Column,
  suspects: Suspects,
  edit marks: [Marks],
  words: ProofOnly<Words>,
  done: ProofOnly<Columns>,
) {
  require marks.size == batch.width
  proved require @has_mended(words, done, marks) and not has_bit(done, k)
  proved require suspects_of(suspects, k) == words.erasures(k)
  claim @has_mended(words, done | (u64(1) <<% k), marks)

  proof unfold @has_mended(words, done, marks)
  var word = @deinterleaver.word(k), erasures = u64(0)
  for lane in 0..lanes {
    invariant every n in 0..64 {
      has_bit(erasures, n) == (n < lane and has_bit(suspects[n], k))
    }

    invariant erasures.bit_width() <= lane

    erasures |= ((suspects[lane] >> k) & 1) << lane
  }

  proof bit_sets.same_members(erasures, words.erasures(k))
  prove word[..lanes] == words.word(k)
  marks[k] = repair_block(edit word, erasures, edit @counts)
  @deinterleaver.replace_word(k, word)
  proof {
    one_more_block(words, done, k, :repaired)
    one_more_block(words, done, k, :failed)
    bit_sets.one_member(k)
    unfold @has_mended(words, done | (u64(1) <<% k), marks)
  }
}
