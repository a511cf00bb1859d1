// Smooths over samples that are known to be bad, from the good ones nearby in the same channel.

import ./layout { Block, block_samples, channels }

// A block as the decoders left it.
pub data Decoded { samples: Block, is_bad: Marks }

pub type Marks = [Bool; block_samples]

pub const all_good: Marks = [false; block_samples]
pub const all_bad: Marks = [true; block_samples]

// Stands for what lies before a recording or after it.
pub const nothing = Decoded { samples: [0; block_samples], is_bad: all_bad }

// A good sample has no effect on a guess this far away, so one block on each side is enough.
const reach = block_samples / channels

type Place = Int where 0 <= it < block_samples
type Distance = Int where 1 <= it <= reach
type Neighbour { value: i16, distance: Distance }

const no_neighbour = Neighbour { value: 0, distance: reach }

// Returns a block's samples, with a guess in place of each bad one.
pub fn smooth(before: Decoded, block: Decoded, after: Decoded) -> Block {
  claim every i in 0..block_samples { block.is_bad[i] or result[i] == block.samples[i] }

  // A guess never makes a bang, whatever the bad samples held.
  claim every peak: u16 {
    if is_within(before, peak) and is_within(block, peak) and is_within(after, peak) {
      every sample in result { -Int(peak) <= sample <= peak }
    }
  }

  claim never allocates

  var samples = copy block.samples
  for place in 0..block_samples {
    if block.is_bad[place] {
      samples[place] = guess(good_before(before, block, place), good_after(block, after, place))
    }
  }

  samples
}

spec fn is_within(block: Decoded, peak: Int) -> Bool {
  every i in 0..block_samples { block.is_bad[i] or -peak <= block.samples[i] <= peak }
}

// A short gap is bridged by a straight line. In a long one, the sound fades out and in again.
fn guess(before: Neighbour, after: Neighbour) -> i16 {
  claim min(0, min(before.value, after.value)) <= result <= max(0, max(before.value, after.value))

  span = min(before.distance + after.distance, reach)
  from_before = Int(before.value) * (span - before.distance)
  from_after = Int(after.value) * (span - after.distance)
  i16((from_before + from_after) / span)
}

fn good_before(before: Decoded, block: Decoded, place: Place) -> Neighbour {
  for distance in 1..reach {
    at = place - channels * distance
    (source, i) = if at >= 0 { (block, at) } else { (before, at + block_samples) }
    if not source.is_bad[i] { return Neighbour { value: source.samples[i], distance } }
  }

  no_neighbour
}

fn good_after(block: Decoded, after: Decoded, place: Place) -> Neighbour {
  for distance in 1..reach {
    at = place + channels * distance
    (source, i) = if at < block_samples { (block, at) } else { (after, at - block_samples) }
    if not source.is_bad[i] { return Neighbour { value: source.samples[i], distance } }
  }

  no_neighbour
}
