// The staggered delay lines that spread each outer word over 56 frames, and gather it again.

import ./batch { Columns, Count, Row }
import ./layout { Frame, Lane, frames_per_step, lanes, steps_of }

// Delays each lane by its number of steps.
pub type Interleaver { lines: DelayLines }

pub fn Interleaver.new() -> Interleaver { Interleaver { lines: DelayLines {} } }

// Takes an outer word, and replaces it with the bytes for the next frame.
pub inline fn Interleaver.shift(edit self, edit frame: Frame) {
  @lines.exchange(edit frame, spreading)
  @advance(1)
}

// To do the same for a batch, put each lane's row, get each lane's row, and then advance.
pub inline fn Interleaver.put(edit self, lane: Lane, row: Row) { @lines.put(spreading[lane], row) }
pub inline fn Interleaver.get(self, lane: Lane) -> Row { @lines.get(spreading[lane]) }
pub inline fn Interleaver.advance(edit self, count: Count) { @lines.advance(count) }

// Delays each lane by the rest of the longest delay, so that all of a word's bytes leave together.
pub type Deinterleaver {
  lines: DelayLines,

  // A bit for each of the last 256 frames, oldest first, which is set if it was distrusted.
  distrust: [u64; 4] = [0; 4],
}

pub fn Deinterleaver.new() -> Deinterleaver { Deinterleaver { lines: DelayLines {} } }

// Takes a frame, and replaces it with the outer word that it completes. Returns a bit for each lane
// of that word whose byte came from a distrusted frame.
pub inline fn Deinterleaver.shift(edit self, edit frame: Frame, is_distrusted: Bool) -> u64 {
  @lines.exchange(edit frame, gathering)
  history = @history(u64(is_distrusted))
  @advance(1, u64(is_distrusted))
  var erasures = u64(0)
  if history.has_any() {
    for lane in 0..lanes { erasures |= (history.erased(lane) & 1) << lane }
  }

  erasures
}

// A batch goes through as it does in an Interleaver.
pub inline fn Deinterleaver.put(edit self, lane: Lane, row: Row) {
  @lines.put(gathering[lane], row)
}

pub inline fn Deinterleaver.get(self, lane: Lane) -> Row { @lines.get(gathering[lane]) }

// One byte of the row that `get` returns.
pub inline fn Deinterleaver.byte(self, lane: Lane, k: batch.Column) -> edit u8 {
  @lines.bytes[@lines.start + gathering[lane].oldest + k]
}

// These add a correction to the row that's been put, or to the one that's to be got.
pub inline fn Deinterleaver.correct_newest(edit self, lane: Lane, change: Row) {
  @lines.add(gathering[lane].next, change)
}

pub inline fn Deinterleaver.correct_oldest(edit self, lane: Lane, change: Row) {
  @lines.add(gathering[lane].oldest, change)
}

pub inline fn Deinterleaver.advance(edit self, count: Count, distrusted: Columns) {
  @lines.advance(count)
  history = @history(distrusted)
  for word in 0..4 { @distrust[word] = history.bits_from(64 * word + count) }
}

// Takes the batch's distrusted frames, and returns what's needed to find its erasures.
pub inline fn Deinterleaver.history(self, distrusted: Columns) -> History {
  History { bits: [@distrust[0], @distrust[1], @distrust[2], @distrust[3], distrusted] }
}

// The distrusted frames among the 256 before a batch, and then in the batch.
pub type History { bits: [u64; 5] }

pub inline fn History.has_any(self) -> Bool {
  (@bits[0] >> (256 - layout.spread)) | @bits[1] | @bits[2] | @bits[3] | @bits[4] != 0
}

// Returns the batch's outer words whose byte in this lane came from a distrusted frame.
pub inline fn History.erased(self, lane: Lane) -> Columns {
  @bits_from(256 - frames_per_step * gathering_steps(lane))
}

inline fn History.bits_from(self, first: Int) -> u64 {
  require 1 <= first <= 256

  (word, shift) = ((first - 1) / 64, (first - 1) % 64)
  (@bits[word] >> 1 >> shift) | (@bits[word + 1] <<% (63 - shift))
}

// Each lane's bytes lie in the order that they came, so a row goes in with one store and comes out
// with one load. The lanes follow each other in one window, with room for a row between them. The
// window moves up a byte for each frame, and is copied back when it has used up its slack.
const window_size = lanes * (batch.width + layout.spread / 2)
const slack = 1024

// Where a lane's oldest byte is in the window, and where its next one goes.
type Line { oldest: Offset, next: Offset }
type Offset = Int where 0 <= it <= window_size - batch.width

const spreading: [Line; lanes] = make_lines(lane => steps_of(lane))
const gathering: [Line; lanes] = make_lines(lane => gathering_steps(lane))

type DelayLines { bytes: [u8; window_size + slack] = [0; window_size + slack], start: Size = 0 }
  where start <= slack

inline fn DelayLines.exchange(edit self, edit frame: Frame, lines: [Line; lanes]) {
  start = @start
  for lane in 0..lanes {
    @bytes[start + lines[lane].next] = frame[lane]
    frame[lane] = @bytes[start + lines[lane].oldest]
  }
}

// What's stored from columns that aren't in use is overwritten by the next frames.
inline fn DelayLines.put(edit self, line: Line, row: Row) {
  at = @start + line.next
  for k in 0..batch.width { @bytes[at + k] = row[k] }
}

inline fn DelayLines.get(self, line: Line) -> Row {
  at = @start + line.oldest
  batch.row_of(k => @bytes[at + k])
}

inline fn DelayLines.add(edit self, offset: Offset, change: Row) {
  at = @start + offset
  for k in 0..batch.width { @bytes[at + k] ^= change[k] }
}

inline fn DelayLines.advance(edit self, count: Count) {
  if @start + count <= slack {
    @start += count
  } else {
    @bytes.copy_items(@start + count, 0, window_size - batch.width)
    @start = 0
  }
}

inline fn gathering_steps(lane: Lane) -> Lane { lanes - 1 - steps_of(lane) }

fn make_lines(steps: fn(Lane) -> Lane) -> [Line; lanes] {
  var lines = [Line { oldest: 0, next: 0 }; lanes], oldest = 0
  for lane in 0..lanes {
    next = oldest + frames_per_step * steps(lane)
    lines[lane] = Line { oldest, next }
    oldest = next + batch.width
  }

  lines
}
