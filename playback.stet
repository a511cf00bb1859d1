// What a disc sounds like, with no window of blocks. None of this is compiled. A Player is proved
// to give exactly this.
//
// A track is a list of samples, with none in place of each that's known to be bad.

part proofs/playback

// What lies before and after a track counts as bad.
pub spec fn known_at(track: [i16?], i: Int) -> i16? {
  if 0 <= i < track.size { track[i] } else { none }
}

// How many steps it is to a good sample, trying from `distance` on, and giving up at 12.
pub spec fn gap(track: [i16?], i: Int, step: Int, distance: Int) -> Int {
  opaque

  decreases 12 - distance
  claim min(distance, 12) <= result <= 12

  if distance >= 12 { return 12 }
  if known_at(track, i + step * distance) is none {
    gap(track, i, step, distance + 1)
  } else {
    distance
  }
}

pub spec data Nearest { value: i16, distance: Int }

// The nearest good sample in the same channel, before this one if `step` is -2, and after it if 2.
pub spec fn nearest(track: [i16?], i: Int, step: Int) -> Nearest {
  distance = gap(track, i, step, 1)
  Nearest {
    value: if distance < 12 { known_at(track, i + step * distance) else 0 } else { 0 },
    distance,
  }
}

// A straight line across a gap of up to 11 samples. At a longer one, each side fades over 12.
pub spec fn blend(before: Nearest, after: Nearest) -> i16 {
  opaque

  (back, on) = (before.distance, after.distance)
  if 0 < back + on <= 12 {
    i16.wrap((before.value * on + after.value * back) / (back + on))
  } else {
    i16.wrap((before.value * (12 - back) + after.value * (12 - on)) / 12)
  }
}

pub spec fn smoothed(track: [i16?], i: Int) -> i16 {
  opaque

  claim if known_at(track, i) is some(sample) { result == sample }

  known_at(track, i) else blend(nearest(track, i, -2), nearest(track, i, 2))
}
