// The staggered delay lines that spread each outer word over 56 frames, and gather it again.

import ./batch { Batch, Count }
import ./layout { Frame, Lane, frames_per_step, lanes, steps_of }

// Delays each lane by its number of steps.
pub type Interleaver { lines: DelayLines }

pub fn Interleaver.new() -> Interleaver { Interleaver { lines: DelayLines {} } }

// Takes an outer word, and replaces it with the bytes for the next frame.
pub inline fn Interleaver.shift(edit self, edit frame: Frame) {
  @lines.shift(edit frame, spreading)
}

// Does the same for the first `count` words of a batch.
pub inline fn Interleaver.shift_batch(edit self, edit rows: Batch, count: Count) {
  @lines.shift_batch(edit rows, count, spreading)
}

// Delays each lane by the rest of the longest delay, so that all of a word's bytes leave together.
pub type Deinterleaver {
  lines: DelayLines,

  // An outer word only has bytes from every fourth frame, so there's a history for each phase.
  // Bit n says whether the frame of n steps ago was distrusted.
  distrust: [u64; frames_per_step] = [0; frames_per_step],
  time: u8 = 0,
}

pub fn Deinterleaver.new() -> Deinterleaver { Deinterleaver { lines: DelayLines {} } }

// Takes a frame, and replaces it with the outer word that it completes. Returns a bit for each lane
// of that word whose byte came from a distrusted frame.
pub inline fn Deinterleaver.shift(edit self, edit frame: Frame, is_distrusted: Bool) -> u64 {
  phase = @time % frames_per_step
  @time +%= 1
  var history = ((@distrust[phase] <<% 1) | u64(is_distrusted)) & ((u64(1) << lanes) - 1)
  @distrust[phase] = history
  @lines.shift(edit frame, gathering)

  var erasures = u64(0)
  while history != 0 {
    erasures |= u64(1) << lane_gathered_after[history.trailing_zeros()]
    history &= history - 1
  }

  erasures
}

// Each lane's bytes lie in the order that they came, so a row goes in with one store and comes out
// with one load. The lanes follow each other in one window, with room for a row between them. The
// window moves up a byte for each frame, and is copied back when it has used up its slack.
const window_size = lanes * (batch.width + layout.spread / 2)
const slack = 1024

// Where a lane's oldest byte is in the window, and where its next one goes.
type Line { oldest: Offset, next: Offset }
type Offset = Int where 0 <= it <= window_size - batch.width

const spreading: [Line; lanes] = make_lines(lane => steps_of(lane))
const gathering: [Line; lanes] = make_lines(lane => gathering_steps(lane))
const lane_gathered_after: [Lane; lanes] = make_lane_gathered_after()

type DelayLines { bytes: [u8; window_size + slack] = [0; window_size + slack], start: Size = 0 }
  where start <= slack

inline fn DelayLines.shift(edit self, edit frame: Frame, lines: [Line; lanes]) {
  edit window = @advance(1)
  for lane in 0..lanes {
    window[lines[lane].next] = frame[lane]
    frame[lane] = window[lines[lane].oldest]
  }
}

// Only the first `count` columns mean anything. What's stored from the rest is overwritten later.
inline fn DelayLines.shift_batch(edit self, edit rows: Batch, count: Count, lines: [Line; lanes]) {
  edit window = @advance(count)
  for lane in 0..lanes {
    for k in 0..batch.width { window[lines[lane].next + k] = rows[lane][k] }
  }

  for lane in 0..lanes {
    rows[lane] = batch.row_of(k => window[lines[lane].oldest + k])
  }
}

// Returns the window for the next `count` frames.
inline fn DelayLines.advance(edit self, count: Count) -> edit [u8] {
  if @start + count > slack {
    @bytes.copy_items(@start, 0, window_size)
    @start = 0
  }

  start = @start
  @start += count
  @bytes[start..start + window_size]
}

fn gathering_steps(lane: Lane) -> Lane { lanes - 1 - steps_of(lane) }

fn make_lines(steps: fn(Lane) -> Lane) -> [Line; lanes] {
  var lines = [Line { oldest: 0, next: 0 }; lanes], oldest = 0
  for lane in 0..lanes {
    next = oldest + frames_per_step * steps(lane)
    lines[lane] = Line { oldest, next }
    oldest = next + batch.width
  }

  lines
}

fn make_lane_gathered_after() -> [Lane; lanes] {
  var table: [Lane; lanes] = [0; lanes]
  for lane in 0..lanes { table[gathering_steps(lane)] = lane }
  table
}
