// What a disc sounds like, with no window of blocks. None of this is compiled. A Player is proved
// to give exactly this.
//
// A signal is a list of decoded samples, with none in place of each that's known to be bad.

part proofs/playback

import ./decoding { blocks_in, decoded_sample }
import ./layout

// Every block that these bytes complete, in order.
pub spec fn decoded(disc: [u8]) -> [i16?] {
  opaque

  claim result.size == 24 * max(blocks_in(disc), 0)
  claim every i in 0..result.size { result[i] == decoded_sample(disc, i / 24, i % 24) }

  range_list(0, 24 * blocks_in(disc)).map(i => decoded_sample(disc, i / 24, i % 24))
}

// All that's played of a whole disc. It stops at the length in the end mark. If none is found, the
// last block is taken for a ruined one, and any silence at the end of the block before is suspect.
pub spec fn whole(disc: [u8]) -> [i16?] { ended(decoded(disc)) }

pub spec fn ended(signal: [i16?]) -> [i16?] {
  opaque
  spec end = signal.size - 24
  claim result.size == (recorded_length(signal) else max(end, 0))
  claim every i in 0..result.size {
    result[i]
      == if recorded_length(signal) is none and could_be_padding(signal, i) {
        none
      } else {
        known_at(signal, i)
      }
  }

  if recorded_length(signal) is some(length) {
    return range_list(0, length).map(i => known_at(signal, i))
  }

  range_list(0, signal.size - 24)
    .map(i => if could_be_padding(signal, i) { none } else { known_at(signal, i) })
}

// An album's disc stops at the length in its contents, or where its bytes do, whatever its end mark
// says.
pub spec fn up_to(disc: [u8], length: Int) -> [i16?] {
  opaque

  claim result.size == min(decoded(disc).size, max(length, 0))
  claim every i in 0..result.size { result[i] == decoded(disc)[i] }

  decoded(disc)[..min(decoded(disc).size, max(length, 0))]
}

// The number of samples, if one of the last 64 blocks is a good end mark.
pub spec fn recorded_length(signal: [i16?]) -> Int? {
  end_mark_at(signal, end_of(signal, signal.size / 24))
}

// Where a signal ends if it stops after this many blocks: at the last good end mark among the last
// 64, or else at the last block.
pub spec fn end_of(signal: [i16?], blocks: Int) -> Int {
  opaque

  claim blocks - 64 <= result < blocks and has_no_end_mark(signal, result + 1, blocks)
  claim end_mark_at(signal, result) is not none
    or result == blocks - 1 and has_no_end_mark(signal, blocks - 64, blocks)

  last_end_mark(signal, blocks - 64, blocks) else (blocks - 1)
}

spec fn last_end_mark(signal: [i16?], from: Int, to: Int) -> Int? {
  opaque

  decreases to - from
  claim if result is some(block) {
    from <= block < to
      and end_mark_at(signal, block) is not none
      and has_no_end_mark(signal, block + 1, to)
  } else {
    has_no_end_mark(signal, from, to)
  }

  if to <= from { return none }
  if end_mark_at(signal, to - 1) is none {
    last_end_mark(signal, from, to - 1)
  } else {
    some(to - 1)
  }
}

pub spec fn has_no_end_mark(signal: [i16?], from: Int, to: Int) -> Bool {
  every block in from..to { end_mark_at(signal, block) is none }
}

// The count in a block that's a good end mark: none of its samples is bad, and its count fits the
// blocks before it.
pub spec fn end_mark_at(signal: [i16?], block: Int) -> Int? {
  opaque

  claim if result is some(length) {
    0 <= length and 24 * block - 24 < length <= 24 * block <= signal.size - 24
  }

  if any i in 0..24 { known_at(signal, 24 * block + i) is none } { return none }
  length = layout.read_end_mark(block_at(signal, block)) else return none
  if 24 * block - 24 < length <= 24 * block { some(length) } else { none }
}

pub spec fn block_at(signal: [i16?], block: Int) -> [i16] {
  opaque

  claim result.size == 24
    and every i in 0..24 { result[i] == (known_at(signal, 24 * block + i) else 0) }

  range_list(0, 24).map(i => known_at(signal, 24 * block + i) else 0)
}

// A last block starts with audio, so it has at most 23 samples of padding.
pub spec fn could_be_padding(signal: [i16?], i: Int) -> Bool {
  i > signal.size - 48 and every n in i..signal.size - 24 { (known_at(signal, n) else 0) == 0 }
}

// How many samples are played before `finish`. The block where the disc would end has to wait, with
// the two before it and any after it.
pub spec fn ready(disc: [u8]) -> Int {
  // So three blocks always wait, and up to 63 more may.
  claim 24 * max(blocks_in(disc) - 3 - 63, 0) <= result <= 24 * max(blocks_in(disc) - 3, 0)

  24 * max(end_of(decoded(disc), blocks_in(disc)) - 2, 0)
}

// The samples that are played for a stretch of a signal.
pub spec fn sound(signal: [i16?], from: Int, to: Int) -> [i16] {
  opaque

  claim result.size == max(to - from, 0)
  claim every i in 0..result.size { result[i] == smoothed(signal, from + i) }

  range_list(from, to).map(i => smoothed(signal, i))
}

// And their marks.
pub spec fn guesses(signal: [i16?], from: Int, to: Int) -> [Bool] {
  opaque

  claim result.size == max(to - from, 0)
  claim every i in 0..result.size { result[i] == (known_at(signal, from + i) is none) }

  range_list(from, to).map(i => known_at(signal, i) is none)
}

pub spec fn guess_count(signal: [i16?], from: Int, to: Int) -> Int {
  opaque

  claim 0 <= result <= max(to - from, 0)

  guesses(signal, from, to).count(it => it)
}

// What lies before and after a signal counts as bad.
pub spec fn known_at(signal: [i16?], i: Int) -> i16? {
  if 0 <= i < signal.size { signal[i] } else { none }
}

// How many steps it is to a good sample, trying from `distance` on, and giving up at 12.
pub spec fn gap(signal: [i16?], i: Int, step: Int, distance: Int) -> Int {
  opaque

  decreases 12 - distance
  claim min(distance, 12) <= result <= 12

  if distance >= 12 { return 12 }
  if known_at(signal, i + step * distance) is none {
    gap(signal, i, step, distance + 1)
  } else {
    distance
  }
}

pub spec data Nearest { value: i16, distance: Int }

// The nearest good sample in the same channel, before this one if `step` is -2, and after it if 2.
pub spec fn nearest(signal: [i16?], i: Int, step: Int) -> Nearest {
  distance = gap(signal, i, step, 1)
  Nearest {
    value: if distance < 12 { known_at(signal, i + step * distance) else 0 } else { 0 },
    distance,
  }
}

// A straight line across a gap of up to 11 samples. At a longer one, each side fades over 12.
pub spec fn blend(before: Nearest, after: Nearest) -> i16 {
  opaque

  (back, on) = (before.distance, after.distance)
  if 0 < back + on <= 12 {
    i16.wrap((before.value * on + after.value * back) / (back + on))
  } else {
    i16.wrap((before.value * (12 - back) + after.value * (12 - on)) / 12)
  }
}

pub spec fn smoothed(signal: [i16?], i: Int) -> i16 {
  opaque

  claim if known_at(signal, i) is some(sample) { result == sample }

  known_at(signal, i) else blend(nearest(signal, i, -2), nearest(signal, i, 2))
}
