// The staggered delay lines that spread each outer word over 56 frames, and gather it again.

import ./batch { Batch, Columns, Count, Row }
import ./layout { Frame, Lane, delay, frames_per_step, lanes, spread, steps_of }
import ./proofs/polynomials { at }

// Delays each lane by its number of steps.
pub type Interleaver { lines: DelayLines }

// A lane's bytes, oldest first. After those that are waiting comes the row that was last put.
pub spec fn Interleaver.held(self, lane: Lane, i: Int) -> u8 { @lines.held(spreading[lane], i) }

pub fn Interleaver.new() -> Interleaver {
  claim every lane in 0..lanes {
    every i in 0..delay(lane) { result.held(lane, i) == 0 }
  }

  Interleaver { lines: DelayLines {} }
}

// Takes an outer word, and replaces it with the bytes for the next frame.
pub inline fn Interleaver.shift(edit self, edit frame: Frame) {
  claim every lane in 0..lanes {
    frame[lane] == if delay(lane) == 0 { (old frame)[lane] } else { (old self).held(lane, 0) }
  }

  claim every lane in 0..lanes {
    every i in 0..delay(lane) {
      @held(lane, i)
        == if i + 1 == delay(lane) { (old frame)[lane] } else { (old self).held(lane, i + 1) }
    }
  }

  proof lines_have_their_delays()
  @lines.exchange(edit frame, spreading)
  @advance(1)
}

// To do the same for a batch, put its rows, get each lane's row, and then advance.
pub inline fn Interleaver.put(edit self, rows: Batch, from: Size, to: Size) {
  require from <= to <= lanes
  claim every lane in 0..lanes {
    every i in 0..delay(lane) + 64 {
      @held(lane, i)
        == if from <= lane < to and i >= delay(lane) {
          rows[lane][i - delay(lane)]
        } else {
          (old self).held(lane, i)
        }
    }
  }

  proof lines_have_their_delays()
  @lines.put(spreading, rows, from, to)
}

pub inline fn Interleaver.get(self, lane: Lane) -> Row {
  claim every k in 0..64 { result[k] == @held(lane, k) }

  @lines.get(spreading[lane])
}

pub inline fn Interleaver.advance(edit self, count: Count) {
  claim every lane in 0..lanes {
    every i in 0..delay(lane) { @held(lane, i) == (old self).held(lane, i + count) }
  }

  @lines.advance(count)
}

// Delays each lane by the rest of the longest delay, so that all of a word's bytes leave together.
pub type Deinterleaver {
  lines: DelayLines,

  // A bit for each of the last 256 frames, oldest first, which is set if it was distrusted.
  pub readonly distrust: [u64; 4] = [0; 4],
}

pub spec fn wait(lane: Int) -> Int { spread - delay(lane) }

pub spec fn Deinterleaver.held(self, lane: Lane, i: Int) -> u8 { @lines.held(gathering[lane], i) }

pub spec fn Deinterleaver.was_distrusted(self, n: Int) -> Bool {
  0 <= n < 256 and has_bit(@distrust[n / 64], n % 64)
}

pub fn Deinterleaver.new() -> Deinterleaver { Deinterleaver { lines: DelayLines {} } }

// Takes a frame, and replaces it with the outer word that it completes. Returns a bit for each lane
// of that word whose byte came from a distrusted frame.
pub inline fn Deinterleaver.shift(edit self, edit frame: Frame, is_distrusted: Bool) -> u64 {
  claim every lane in 0..lanes {
    frame[lane] == if wait(lane) == 0 { (old frame)[lane] } else { (old self).held(lane, 0) }
  }

  claim every lane in 0..lanes {
    every i in 0..wait(lane) {
      @held(lane, i)
        == if i + 1 == wait(lane) { (old frame)[lane] } else { (old self).held(lane, i + 1) }
    }
  }

  claim every lane in 0..64 {
    has_bit(result, lane)
      == (lane < lanes
        and if wait(lane) == 0 {
          is_distrusted
        } else {
          (old self).was_distrusted(256 - wait(lane))
        })
  }

  claim every n in 0..256 {
    @was_distrusted(n) == if n == 255 { is_distrusted } else { (old self).was_distrusted(n + 1) }
  }

  proof lines_have_their_delays()
  @lines.exchange(edit frame, gathering)
  history = @history(u64(is_distrusted))
  @advance(1, u64(is_distrusted))
  history.first_erasures()
}

// A batch goes through as it does in an Interleaver.
pub inline fn Deinterleaver.put(edit self, rows: Batch) {
  claim @distrust == old @distrust
  claim every lane in 0..lanes {
    every i in 0..wait(lane) + 64 {
      @held(lane, i)
        == if i < wait(lane) { (old self).held(lane, i) } else { rows[lane][i - wait(lane)] }
    }
  }

  proof lines_have_their_delays()
  @lines.put(gathering, rows, 0, lanes)
}

pub inline fn Deinterleaver.get(self, lane: Lane) -> Row {
  claim every k in 0..64 { result[k] == @held(lane, k) }

  @lines.get(gathering[lane])
}

// One word of the rows that `get` returns.
pub inline fn Deinterleaver.word(self, k: batch.Column) -> Frame {
  claim every lane in 0..lanes { result[lane] == @held(lane, k) }

  var word: Frame = [0; layout.frame_size]
  for lane in 0..lanes {
    word[lane] = @lines.bytes[@lines.start + gathering[lane].oldest + k]
  }

  word
}

pub inline fn Deinterleaver.replace_word(edit self, k: batch.Column, word: Frame) {
  claim @distrust == old @distrust and @has_word(old self, k, word, lanes)

  for lane in 0..lanes {
    invariant @has_word(old self, k, word, lane)

    @lines.bytes[@lines.start + gathering[lane].oldest + k] = word[lane]
  }
}

pub spec fn Deinterleaver.has_word(
  self,
  before: Deinterleaver,
  k: Int,
  word: Frame,
  count: Int,
) -> Bool {
  every lane in 0..lanes {
    every i in 0..wait(lane) + 64 {
      @held(lane, i) == if i == k and lane < count { word[lane] } else { before.held(lane, i) }
    }
  }
}

// A batch is repaired where it lies: in the rows that have been put, or those that are to be got.
pub type End = newest | oldest

pub spec fn End.start(self, lane: Int) -> Int {
  if self is :newest { wait(lane) } else { 0 }
}

pub spec fn Deinterleaver.byte_at(self, end: End, lane: Lane, k: Int) -> u8 {
  @held(lane, end.start(lane) + k)
}

// Nothing has changed but the batch at this end.
pub spec fn Deinterleaver.has_same_rest(self, before: Deinterleaver, end: End) -> Bool {
  @distrust == before.distrust and every lane in 0..lanes {
    every i in 0..wait(lane) + 64 {
      end.start(lane) <= i < end.start(lane) + 64 or @held(lane, i) == before.held(lane, i)
    }
  }
}

// Adds a correction to a row. A frame's own parity has no lane, so corrections to that are dropped.
pub inline fn Deinterleaver.correct(edit self, end: End, place: batch.Place, change: Row) {
  claim @has_same_rest(old self, end)
  claim every lane in 0..lanes {
    every k in 0..64 {
      was = (old self).byte_at(end, lane, k)
      @byte_at(end, lane, k) == if lane == place and change[k] != 0 { was ^ change[k] } else { was }
    }
  }

  proof lines_have_their_delays()
  if place >= lanes { return }
  @lines.add(if end is :newest { gathering[place].next } else { gathering[place].oldest }, change)
}

pub inline fn Deinterleaver.advance(edit self, count: Count, distrusted: Columns) {
  claim every lane in 0..lanes {
    every i in 0..wait(lane) { @held(lane, i) == (old self).held(lane, i + count) }
  }

  claim every n in 0..256 {
    @was_distrusted(n) == (old self).history(distrusted).has(n + count)
  }

  @lines.advance(count)
  history = @history(distrusted)
  @distrust = [
    history.bits_from(count),
    history.bits_from(64 + count),
    history.bits_from(128 + count),
    history.bits_from(192 + count),
  ]
}

// Takes the batch's distrusted frames, and returns what's needed to find its erasures.
pub inline fn Deinterleaver.history(self, distrusted: Columns) -> History {
  claim every n in 0..320 {
    result.has(n) == if n < 256 { @was_distrusted(n) } else { has_bit(distrusted, n - 256) }
  }

  History { bits: [@distrust[0], @distrust[1], @distrust[2], @distrust[3], distrusted] }
}

// The distrusted frames among the 256 before a batch, and then in the batch.
pub type History { bits: [u64; 5] }

pub spec fn History.has(self, n: Int) -> Bool { 0 <= n < 320 and has_bit(@bits[n / 64], n % 64) }

// Returns the erased lanes of the batch's first outer word.
inline fn History.first_erasures(self) -> u64 {
  claim every lane in 0..64 {
    has_bit(result, lane) == (lane < lanes and @has(256 - wait(lane)))
  }

  var erasures = u64(0)
  if @has_any() {
    for lane in 0..lanes {
      invariant every n in 0..64 { has_bit(erasures, n) == (n < lane and @has(256 - wait(n))) }

      erasures |= (@erased(lane) & 1) << lane
    }
  }

  erasures
}

inline fn History.has_any(self) -> Bool {
  claim result or every n in 256 - spread..320 { not @has(n) }

  (@bits[0] >> (256 - spread)) | @bits[1] | @bits[2] | @bits[3] | @bits[4] != 0
}

// Returns the batch's outer words whose byte in this lane came from a distrusted frame.
pub inline fn History.erased(self, lane: Lane) -> Columns {
  claim every k in 0..64 { has_bit(result, k) == @has(256 - wait(lane) + k) }

  proof unfold delay(lane)
  @bits_from(256 - frames_per_step * gathering_steps(lane))
}

inline fn History.bits_from(self, first: Int) -> u64 {
  require 1 <= first <= 256
  claim every k in 0..64 { has_bit(result, k) == @has(first + k) }

  (word, shift) = ((first - 1) / 64, (first - 1) % 64)
  (@bits[word] >> 1 >> shift) | (@bits[word + 1] <<% (63 - shift))
}

// Each lane's bytes lie in the order that they came, so a row goes in with one store and comes out
// with one load. The lanes follow each other in one window, with room for a row between them. The
// window moves up a byte for each frame, and is copied back when it has used up its slack.
const window_size = lanes * (batch.width + spread / 2)
const slack = 1024

// Where a lane's oldest byte is in the window, and where its next one goes.
type Line { oldest: Offset, next: Offset }
type Offset = Int where 0 <= it <= window_size - batch.width

// No lane's bytes or row overlap another's.
type Lines = [Line; lanes] where are_apart(it)

fn are_apart(lines: [Line; lanes]) -> Bool {
  every b in 0..lanes {
    lines[b].oldest <= lines[b].next and every a in 0..b { lines[a].next + 64 <= lines[b].oldest }
  }
}

const spreading = Lines.of(make_lines(lane => steps_of(lane))) else panic("the lines are apart")

const gathering =
  Lines.of(make_lines(lane => gathering_steps(lane))) else panic("the lines are apart")

proof fn lines_have_their_delays() {
  claim are_apart(spreading) and are_apart(gathering)
  claim every lane in 0..lanes {
    spreading[lane].next == spreading[lane].oldest + delay(lane)
      and gathering[lane].next == gathering[lane].oldest + wait(lane)
  }
}

type DelayLines { bytes: [u8; window_size + slack] = [0; window_size + slack], start: Size = 0 }
  where start <= slack

spec fn DelayLines.held(self, line: Line, i: Int) -> u8 { at(@bytes, @start + line.oldest + i) }

spec fn Line.length(self) -> Int { @next - @oldest }

inline fn DelayLines.exchange(edit self, edit frame: Frame, lines: [Line; lanes]) {
  proved require are_apart(lines)
  claim every lane in 0..lanes { frame[lane] == @held(lines[lane], 0) }
  claim every lane in 0..lanes {
    every i in 0..lines[lane].length() + 1 {
      @held(lines[lane], i)
        == if i == lines[lane].length() {
          (old frame)[lane]
        } else {
          (old self).held(lines[lane], i)
        }
    }
  }

  start = @start
  for lane in 0..lanes {
    invariant every n in 0..lanes {
      every i in 0..lines[n].length() + 1 {
        @held(lines[n], i)
          == if n < lane and i == lines[n].length() {
            (old frame)[n]
          } else {
            (old self).held(lines[n], i)
          }
      }
    }

    @bytes[start + lines[lane].next] = frame[lane]
    frame[lane] = @bytes[start + lines[lane].oldest]
  }
}

// What's stored from columns that aren't in use is overwritten by the next frames.
inline fn DelayLines.put(edit self, lines: [Line; lanes], rows: Batch, from: Size, to: Size) {
  require from <= to <= lanes
  proved require are_apart(lines)
  claim @has_rows(old self, lines, rows, from, to)

  for lane in from..to { @store(lines[lane].next, rows[lane]) }
}

spec fn DelayLines.has_rows(
  self,
  before: DelayLines,
  lines: [Line; lanes],
  rows: Batch,
  from: Int,
  to: Int,
) -> Bool {
  every n in 0..lanes {
    length = lines[n].length()
    every i in 0..length + 64 {
      @held(lines[n], i)
        == if from <= n < to and i >= length {
          rows[n][i - length]
        } else {
          before.held(lines[n], i)
        }
    }
  }
}

inline fn DelayLines.store(edit self, offset: Offset, row: Row) {
  spec first = old @start + offset
  claim @start == old @start
  claim every i in 0..@bytes.size {
    @bytes[i] == if first <= i < first + 64 { row[i - first] } else { (old @bytes)[i] }
  }

  start = @start + offset
  for k in 0..batch.width { @bytes[start + k] = row[k] }
}

inline fn DelayLines.get(self, line: Line) -> Row {
  start = @start + line.oldest
  batch.row_of(k => @bytes[start + k])
}

inline fn DelayLines.add(edit self, offset: Offset, change: Row) {
  spec first = old @start + offset
  claim @start == old @start
  claim every i in 0..@bytes.size {
    @bytes[i]
      == if first <= i < first + 64 { (old @bytes)[i] ^ change[i - first] } else { (old @bytes)[i] }
  }

  start = @start + offset
  for k in 0..batch.width { @bytes[start + k] ^= change[k] }
}

inline fn DelayLines.advance(edit self, count: Count) {
  claim every i in 0..window_size - batch.width {
    @bytes[@start + i] == (old @bytes)[old @start + count + i]
  }

  if @start + count <= slack {
    @start += count
  } else {
    @bytes.copy_items(@start + count, 0, window_size - batch.width)
    @start = 0
  }
}

inline fn gathering_steps(lane: Lane) -> Lane { lanes - 1 - steps_of(lane) }

fn make_lines(steps: fn(Lane) -> Lane) -> [Line; lanes] {
  var lines = [Line { oldest: 0, next: 0 }; lanes], oldest = 0
  for lane in 0..lanes {
    next = oldest + frames_per_step * steps(lane)
    lines[lane] = Line { oldest, next }
    oldest = next + batch.width
  }

  lines
}
