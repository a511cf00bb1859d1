// A guess depends only on the samples near it.

part of playback

pub proof fn lone_guess_is_the_mean(track: [i16?], i: Int, before: i16, after: i16) {
  require known_at(track, i - 2) == before,
    known_at(track, i) is none,
    known_at(track, i + 2) == after
  claim smoothed(track, i) == (before + after) / 2

  unfold smoothed(track, i)
  unfold gap(track, i, -2, 1)
  unfold gap(track, i, 2, 1)
  unfold blend(nearest(track, i, -2), nearest(track, i, 2))
}

pub proof fn long_gap_is_silent(track: [i16?], i: Int) {
  require every n in i - 22..i + 23 { known_at(track, n) is none }
  claim smoothed(track, i) == 0

  unfold smoothed(track, i)
  unfold blend(nearest(track, i, -2), nearest(track, i, 2))
}

// Each sample of `a` in from..to is the same as the one of `b` that's `shift` further on.
pub spec fn agree(a: [i16?], b: [i16?], shift: Int, from: Int, to: Int) -> Bool {
  every i in from..to { known_at(a, i) == known_at(b, i + shift) }
}

proof fn same_gap(a: [i16?], b: [i16?], shift: Int, i: Int, step: Int, distance: Int) {
  require step == 2 or step == -2, distance >= 1, agree(a, b, shift, i - 24, i + 25)
  claim gap(a, i, step, distance) == gap(b, i + shift, step, distance)
  decreases 12 - distance

  unfold gap(a, i, step, distance)
  unfold gap(b, i + shift, step, distance)
  if distance < 12 {
    prove known_at(a, i + step * distance) == known_at(b, i + shift + step * distance)
    same_gap(a, b, shift, i, step, distance + 1)
  }
}

pub proof fn smoothing_is_local(a: [i16?], b: [i16?], shift: Int, i: Int) {
  require agree(a, b, shift, i - 24, i + 25)
  claim smoothed(a, i) == smoothed(b, i + shift)

  unfold smoothed(a, i)
  unfold smoothed(b, i + shift)
  same_gap(a, b, shift, i, -2, 1)
  same_gap(a, b, shift, i, 2, 1)
  prove nearest(a, i, -2) == nearest(b, i + shift, -2)
  prove nearest(a, i, 2) == nearest(b, i + shift, 2)
}

// A guess is no louder than the good samples of its own channel that are within 11 of it.
pub proof fn guess_is_quiet(track: [i16?], i: Int, peak: u16) {
  require every d in -11..12 { -peak <= (known_at(track, i + 2 * d) else 0) <= peak }
  claim -peak <= smoothed(track, i) <= peak

  unfold smoothed(track, i)
  (before, after) = (nearest(track, i, -2), nearest(track, i, 2))
  prove -peak <= (known_at(track, i + 2 * 0) else 0) <= peak
  prove before.distance == 12 or -peak <= (known_at(track, i + 2 * -before.distance) else 0) <= peak
  prove after.distance == 12 or -peak <= (known_at(track, i + 2 * after.distance) else 0) <= peak
  blend_is_quiet(before, after, peak)
}

proof fn blend_is_quiet(before: Nearest, after: Nearest, peak: u16) {
  require 1 <= before.distance <= 12, 1 <= after.distance <= 12
  require -peak <= before.value <= peak, -peak <= after.value <= peak
  claim -peak <= blend(before, after) <= peak

  unfold blend(before, after)
  cases before.distance
  cases after.distance
}
