// The staggered delay lines that spread each outer word over 56 frames, and gather it again.

import ./layout { Frame, Lane, frame_size, frames_per_step, lanes, steps_of }

// Delays each lane by its number of steps.
pub type Interleaver { lines: DelayLines }

pub fn Interleaver.new() -> Interleaver { Interleaver { lines: DelayLines {} } }

// Takes an outer word, and replaces it with the bytes for the next frame.
pub inline fn Interleaver.shift(edit self, edit frame: Frame) {
  @lines.shift(edit frame, spreading)
}

// Delays each lane by the rest of the longest delay, so that all of a word's bytes leave together.
pub type Deinterleaver {
  lines: DelayLines,

  // An outer word only has bytes from every fourth frame, so there's a history for each phase.
  // Bit n says whether the frame of n steps ago was distrusted.
  distrust: [u64; frames_per_step] = [0; frames_per_step],
}

pub fn Deinterleaver.new() -> Deinterleaver { Deinterleaver { lines: DelayLines {} } }

// Takes a frame, and replaces it with the outer word that it completes. Returns a bit for each lane
// of that word whose byte came from a distrusted frame.
pub inline fn Deinterleaver.shift(edit self, edit frame: Frame, is_distrusted: Bool) -> u64 {
  phase = @lines.time % frames_per_step
  var history = ((@distrust[phase] <<% 1) | u64(is_distrusted)) & ((u64(1) << lanes) - 1)
  @distrust[phase] = history
  @lines.shift(edit frame, gathering)

  var erasures = u64(0)
  while history != 0 {
    erasures |= u64(1) << lane_gathered_after[history.trailing_zeros()]
    history &= history - 1
  }

  erasures
}

// Moving 56 bytes one at a time would be most of the codec's work. So whole frames pass through six
// stages, of 1, 2, 4, 8, 16 and 32 steps, and a lane waits in those that add up to its delay. Each
// stage is a ring of frames, and costs a few vector instructions.
const stages = 6
const ring_frames = frames_per_step * ((1 << stages) - 1)

// For each stage, 0xff in the lanes that wait there, and 0 in the rest.
type Waits = [Frame; stages]

const spreading: Waits = make_waits(lane => steps_of(lane))
const gathering: Waits = make_waits(lane => gathering_steps(lane))
const lane_gathered_after: [Lane; lanes] = make_lane_gathered_after()

type DelayLines {
  rings: [Frame; ring_frames] = [[0; frame_size]; ring_frames],
  time: u8 = 0,  // This may wrap, since each ring's length divides 256.
}

inline fn DelayLines.shift(edit self, edit frame: Frame, waits: Waits) {
  time = Int(@time)
  var passing = frame
  for stage in 0..stages {
    length = frames_per_step << stage
    slot = length - frames_per_step + (time & (length - 1))
    waited = @rings[slot]
    @rings[slot] = passing
    for k in 0..frame_size { passing[k] ^= (passing[k] ^ waited[k]) & waits[stage][k] }
  }

  frame = passing
  @time +%= 1
}

fn gathering_steps(lane: Lane) -> Lane { lanes - 1 - steps_of(lane) }

fn make_waits(steps: fn(Lane) -> Lane) -> Waits {
  var waits: Waits = [[0; frame_size]; stages]
  for lane in 0..lanes {
    for stage in 0..stages {
      if (steps(lane) >> stage) & 1 == 1 { waits[stage][lane] = 0xff }
    }
  }

  waits
}

fn make_lane_gathered_after() -> [Lane; lanes] {
  var table: [Lane; lanes] = [0; lanes]
  for lane in 0..lanes { table[gathering_steps(lane)] = lane }
  table
}
