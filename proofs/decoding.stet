// Counting fates a batch at a time, and why later bytes don't change what has been decoded.

part of decoding

proof fn some_fates_add(disc: [u8], stage: Stage, fate: Fate, time: Int, count: Int, set: u64) {
  require time >= 0, 0 <= count <= 64
  require every k in 0..count { has_bit(set, k) == (fate_at(disc, stage, time + k) == fate) }
  claim fate_count(disc, stage, fate, time + count)
    == fate_count(disc, stage, fate, time) + count_in(set, 0, count)
  decreases count

  if count > 0 { some_fates_add(disc, stage, fate, time, count - 1, set) }
}

pub proof fn fates_add(disc: [u8], stage: Stage, fate: Fate, time: Int, count: Int, set: u64) {
  require time >= 0, 0 <= count <= 64
  require every k in 0..64 {
    has_bit(set, k) == (k < count and fate_at(disc, stage, time + k) == fate)
  }

  claim fate_count(disc, stage, fate, time + count)
    == fate_count(disc, stage, fate, time) + set.count_ones()

  some_fates_add(disc, stage, fate, time, count, set)
  bit_sets.count_below(set, count)
}

pub spec fn starts(disc: [u8], longer: [u8]) -> Bool {
  disc.size <= longer.size and every i in 0..disc.size { longer[i] == disc[i] }
}

pub proof fn frames_stand(disc: [u8], longer: [u8]) {
  require starts(disc, longer)
  claim every time in 0..disc.size / 64 { frame_at(longer, time) == frame_at(disc, time) }
}

proof fn word_stands(disc: [u8], longer: [u8], block: Int) {
  require starts(disc, longer), 0 <= block < blocks_in(disc)
  claim gathered(longer, block) == gathered(disc, block)
  claim erasures_of(longer, block) == erasures_of(disc, block)

  frames_stand(disc, longer)
}

pub proof fn sample_stands(disc: [u8], longer: [u8], block: Int, i: Int) {
  require starts(disc, longer), block < max(blocks_in(disc), 0)
  claim decoded_sample(longer, block, i) == decoded_sample(disc, block, i)

  if block >= 0 { word_stands(disc, longer, block) }
}

pub proof fn count_stands(disc: [u8], longer: [u8], stage: Stage, fate: Fate, frames: Int) {
  require starts(disc, longer), frames <= disc.size / 64
  claim fate_count(longer, stage, fate, frames) == fate_count(disc, stage, fate, frames)
  decreases frames

  if frames <= 0 { return }
  count_stands(disc, longer, stage, fate, frames - 1)
  frames_stand(disc, longer)
  if frames > spread { word_stands(disc, longer, frames - 1 - spread) }
}

// The piece is the disc's bytes, from the start of this frame on.
pub spec fn lies_at(piece: [u8], disc: [u8], first: Int) -> Bool {
  0 <= first
    and 64 * first + piece.size <= disc.size
    and every i in 0..piece.size { disc[64 * first + i] == piece[i] }
}

// A block depends only on its own frames, so a decoder can start at any frame.
pub proof fn sample_shifts(piece: [u8], disc: [u8], first: Int, block: Int, i: Int) {
  require lies_at(piece, disc, first), 0 <= block < blocks_in(piece)
  claim decoded_sample(disc, first + block, i) == decoded_sample(piece, block, i)

  prove every time in 0..piece.size / 64 { frame_at(disc, first + time) == frame_at(piece, time) }
  prove gathered(disc, first + block) == gathered(piece, block)

  bit_sets.same_members(erasures_of(disc, first + block), erasures_of(piece, block))
}
