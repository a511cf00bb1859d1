// Smooths over samples that are known to be bad, from the good ones nearby in the same channel.

import ./layout { block_samples, channels }
import ./playback { Nearest, blend, known_at, nearest }

// Bit i is set if sample i of a block is bad.
pub type Marks = u32 where it <= all_bad

pub const all_good = 0
pub const all_bad = (1 << block_samples) - 1

pub inline fn is_marked(marks: Marks, place: Place) -> Bool { (marks >> place) & 1 == 1 }

// A good sample has no effect on a guess this far away, so one block on each side is enough.
const reach = block_samples / channels

type Place = Int where 0 <= it < block_samples
type Distance = Int where 1 <= it <= reach
type Neighbour { value: i16, distance: Distance }

spec fn Neighbour.exact(self) -> Nearest { Nearest { value: @value, distance: @distance } }

const no_neighbour = Neighbour { value: 0, distance: reach }

// Three blocks in a row, as playback.stet has them.
pub spec fn signal_of(samples: [i16], marks: [Marks]) -> [i16?] {
  opaque

  require samples.size == 3 * block_samples, marks.size == 3
  claim result.size == 72
  claim every i in 0..72 {
    result[i] == if is_marked(marks[i / 24], i % 24) { none } else { some(samples[i]) }
  }

  range_list(0, 72).map(i => if is_marked(marks[i / 24], i % 24) { none } else { some(samples[i]) })
}

// Takes three blocks in a row, and gives the middle one with a guess in place of each bad sample.
pub inline fn smooth(samples: [i16], marks: [Marks], edit block: [i16]) {
  require samples.size == 3 * block_samples, marks.size == 3, block.size == block_samples
  claim every i in 0..block_samples {
    is_marked(marks[1], i) or block[i] == samples[block_samples + i]
  }

  // So a guess never makes a bang, as `playback.guess_is_quiet` shows.
  claim every i in 0..block_samples {
    block[i] == playback.smoothed(signal_of(samples, marks), block_samples + i)
  }

  claim never allocates

  // Most bad samples have a good one on each side, and are just their mean.
  var row = [i16(0); 32]
  bad = marks[1]
  for i in 0..32 {
    at = block_samples + i
    between = mean(samples[at - channels], samples[at + channels])
    row[i] = if (bad >> i) & 1 == 1 { between } else { samples[at] }
  }

  for i in 0..block_samples { block[i] = row[i] }
  bad_before = (bad << channels) | (marks[0] >> (block_samples - channels))
  bad_after = (bad >> channels) | (marks[2] <<% (block_samples - channels))
  in_gaps = bad & (bad_before | bad_after)
  prove every i in 0..block_samples {
    is_marked(in_gaps, i)
      or block[i] == playback.smoothed(signal_of(samples, marks), block_samples + i)
  } by {
    signal = signal_of(samples, marks)
    if is_marked(bad, i) {
      prove known_at(signal, 22 + i) == samples[22 + i]
        and known_at(signal, 26 + i) == samples[26 + i]

      playback.lone_guess_is_the_mean(signal, 24 + i, samples[22 + i], samples[26 + i])
    }
  }

  if in_gaps != 0 { fill_gaps(edit block, in_gaps, samples, marks) }
}

// Returns (a + b) / 2 without leaving 16 bits.
inline fn mean(a: i16, b: i16) -> i16 {
  claim min(a, b) <= result <= max(a, b)
  claim result == (a + b) / 2

  floor = (a >> 1) + (b >> 1) + (a & b & 1)
  floor + if floor < 0 { (a ^ b) & 1 } else { 0 }
}

fn fill_gaps(edit block: [i16], places: Marks, samples: [i16], marks: [Marks]) {
  require samples.size == 3 * block_samples, marks.size == 3, block.size == block_samples
  proved require every i in 0..block_samples { is_marked(marks[1], i) or not is_marked(places, i) }
  spec signal = signal_of(samples, marks)
  claim every i in 0..block_samples { is_marked(places, i) or block[i] == old block[i] }
  claim every i in 0..block_samples {
    not is_marked(places, i) or block[i] == playback.smoothed(signal, block_samples + i)
  }

  if places & marks[0] & marks[1] & marks[2] == all_bad {
    prove every i in 0..block_samples { playback.smoothed(signal, block_samples + i) == 0 } by {
      playback.long_gap_is_silent(signal, block_samples + i)
    }

    return block.fill(0)
  }

  for place in 0..block_samples {
    if is_marked(places, place) {
      block[place] = guess(good_before(samples, marks, place), good_after(samples, marks, place))
    }
  }
}

// A short gap is bridged by a straight line. In a long one, the sound fades out and in again.
fn guess(before: Neighbour, after: Neighbour) -> i16 {
  claim min(0, min(before.value, after.value)) <= result <= max(0, max(before.value, after.value))
  claim result == blend(before.exact(), after.exact())

  span = min(before.distance + after.distance, reach)
  from_before = Int(before.value) * (span - before.distance)
  from_after = Int(after.value) * (span - after.distance)
  i16((from_before + from_after) / span)
}

fn good_before(samples: [i16], marks: [Marks], place: Place) -> Neighbour {
  require samples.size == 3 * block_samples, marks.size == 3
  spec signal = signal_of(samples, marks)
  claim result.exact() == nearest(signal, block_samples + place, -2)

  for distance in 1..reach {
    invariant playback.gap(signal, 24 + place, -2, 1)
      == playback.gap(signal, 24 + place, -2, distance)

    at = place - channels * distance
    (block, i) = if at >= 0 { (1, at) } else { (0, at + block_samples) }
    if not is_marked(marks[block], i) {
      return Neighbour { value: samples[block_samples + at], distance }
    }
  }

  no_neighbour
}

fn good_after(samples: [i16], marks: [Marks], place: Place) -> Neighbour {
  require samples.size == 3 * block_samples, marks.size == 3
  spec signal = signal_of(samples, marks)
  claim result.exact() == nearest(signal, block_samples + place, 2)

  for distance in 1..reach {
    invariant playback.gap(signal, 24 + place, 2, 1)
      == playback.gap(signal, 24 + place, 2, distance)

    at = place + channels * distance
    (block, i) = if at < block_samples { (1, at) } else { (2, at - block_samples) }
    if not is_marked(marks[block], i) {
      return Neighbour { value: samples[block_samples + at], distance }
    }
  }

  no_neighbour
}
