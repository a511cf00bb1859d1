// A guess depends only on the samples near it, so a signal can be played a stretch at a time.

part of playback

pub proof fn lone_guess_is_the_mean(signal: [i16?], i: Int, before: i16, after: i16) {
  require known_at(signal, i - 2) == before,
    known_at(signal, i) is none,
    known_at(signal, i + 2) == after
  claim smoothed(signal, i) == (before + after) / 2
}

pub proof fn long_gap_is_silent(signal: [i16?], i: Int) {
  require every n in i - 22..i + 23 { known_at(signal, n) is none }
  claim smoothed(signal, i) == 0
}

// Each sample of `a` in from..to is the same as the one of `b` that's `shift` further on.
pub spec fn agree(a: [i16?], b: [i16?], shift: Int, from: Int, to: Int) -> Bool {
  every i in from..to { known_at(a, i) == known_at(b, i + shift) }
}

proof fn same_gap(a: [i16?], b: [i16?], shift: Int, i: Int, step: Int, distance: Int) {
  require step == 2 or step == -2, distance >= 1, agree(a, b, shift, i - 24, i + 25)
  claim gap(a, i, step, distance) == gap(b, i + shift, step, distance)
  decreases 12 - distance

  if distance < 12 { same_gap(a, b, shift, i, step, distance + 1) }
}

pub proof fn smoothing_is_local(a: [i16?], b: [i16?], shift: Int, i: Int) {
  require agree(a, b, shift, i - 24, i + 25)
  claim smoothed(a, i) == smoothed(b, i + shift)

  same_gap(a, b, shift, i, -2, 1)
  same_gap(a, b, shift, i, 2, 1)
}

// A guess is no louder than the good samples of its own channel that are within 11 of it.
pub proof fn guess_is_quiet(signal: [i16?], i: Int, peak: u16) {
  require every d in -11..12 { -peak <= (known_at(signal, i + 2 * d) else 0) <= peak }
  claim -peak <= smoothed(signal, i) <= peak

  unfold smoothed(signal, i)

  // A guess is a blend of two neighbours, and each is within the peak.
  (before, after) = (nearest(signal, i, -2), nearest(signal, i, 2))
  prove -peak <= (known_at(signal, i + 2 * 0) else 0) <= peak
  prove before.distance == 12
    or -peak <= (known_at(signal, i + 2 * -before.distance) else 0) <= peak
  prove after.distance == 12 or -peak <= (known_at(signal, i + 2 * after.distance) else 0) <= peak
  blend_is_quiet(before, after, peak)
}

proof fn blend_is_quiet(before: Nearest, after: Nearest, peak: u16) {
  require 1 <= before.distance <= 12, 1 <= after.distance <= 12
  require -peak <= before.value <= peak, -peak <= after.value <= peak
  claim -peak <= blend(before, after) <= peak
}

pub proof fn stretches_join(signal: [i16?], from: Int, middle: Int, to: Int) {
  require from <= middle <= to
  claim sound(signal, from, middle) + sound(signal, middle, to) == sound(signal, from, to)
  claim guesses(signal, from, middle) + guesses(signal, middle, to) == guesses(signal, from, to)
  claim guess_count(signal, from, middle) + guess_count(signal, middle, to)
    == guess_count(signal, from, to)
}

// Two signals that start alike are played alike, up to a block before they part.
pub proof fn stretch_stands(a: [i16?], b: [i16?], from: Int, to: Int) {
  require 0 <= from, to <= from or agree(a, b, 0, -24, to + 24)
  claim sound(a, from, to) == sound(b, from, to) and guesses(a, from, to) == guesses(b, from, to)
  claim guess_count(a, from, to) == guess_count(b, from, to)

  prove every i in from..to { smoothed(a, i) == smoothed(b, i) } by {
    smoothing_is_local(a, b, 0, i)
  }
}

pub proof fn decoded_stands(disc: [u8], longer: [u8]) {
  require decoding.starts(disc, longer)
  claim every i in 0..decoded(disc).size { decoded(longer)[i] == decoded(disc)[i] } by {
    decoding.sample_stands(disc, longer, i / 24, i % 24)
  }
}

pub proof fn same_end_mark(a: [i16?], b: [i16?], block: Int) {
  require agree(a, b, 0, 24 * block, 24 * block + 24)
  claim end_mark_at(a, block) == end_mark_at(b, block)

  prove block_at(a, block) == block_at(b, block)

  unfold end_mark_at(a, block)
  unfold end_mark_at(b, block)
}

pub proof fn end_marks_stand(disc: [u8], longer: [u8]) {
  require decoding.starts(disc, longer)
  claim every block: Int {
    block >= blocks_in(disc)
      or end_mark_at(decoded(longer), block) == end_mark_at(decoded(disc), block)
  } by {
    decoded_stands(disc, longer)
    if block < blocks_in(disc) { same_end_mark(decoded(disc), decoded(longer), block) }
  }
}

// More bytes don't change where the disc would have ended, and can only move its end on.
pub proof fn end_stands(disc: [u8], longer: [u8]) {
  spec blocks = blocks_in(disc)

  require decoding.starts(disc, longer)

  claim end_of(decoded(longer), blocks) == end_of(decoded(disc), blocks)
  claim end_of(decoded(disc), blocks) <= end_of(decoded(longer), blocks_in(longer))

  end_marks_stand(disc, longer)
}

// What has been played doesn't depend on the bytes that come later, or on where the disc ends.
pub proof fn later_bytes_change_nothing(disc: [u8], longer: [u8], from: Int) {
  require decoding.starts(disc, longer), from >= 0
  claim ready(disc) <= whole(longer).size
  claim sound(decoded(disc), from, ready(disc)) == sound(whole(longer), from, ready(disc))
  claim guesses(decoded(disc), from, ready(disc)) == guesses(whole(longer), from, ready(disc))

  decoded_stands(disc, longer)
  end_stands(disc, longer)
  stretch_stands(decoded(disc), whole(longer), from, ready(disc))
}

// A stretch is played alike in two signals that are alike from a block before it to a block after.
pub proof fn stretch_shifts(a: [i16?], b: [i16?], shift: Int, from: Int, to: Int) {
  require to <= from or agree(a, b, shift, from - 24, to + 24)
  claim sound(a, from, to) == sound(b, from + shift, to + shift)
  claim guesses(a, from, to) == guesses(b, from + shift, to + shift)
  claim guess_count(a, from, to) == guess_count(b, from + shift, to + shift)

  prove every i in from..to { smoothed(a, i) == smoothed(b, i + shift) } by {
    smoothing_is_local(a, b, shift, i)
  }
}

pub proof fn decoded_shifts(piece: [u8], disc: [u8], first: Int) {
  require decoding.lies_at(piece, disc, first)
  claim every i in 0..decoded(piece).size {
    decoded(disc)[24 * first + i] == decoded(piece)[i]
  } by {
    decoding.sample_shifts(piece, disc, first, i / 24, i % 24)
  }
}
