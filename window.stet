// A run of the latest blocks, as the decoders left them, which is smoothed as it's played.
//
// Which blocks wait here between batches is up to disc_window.stet and stretch_window.stet.

part proofs/window

import masks
import ./audio { Audio }
import ./batch { Count }
import ./conceal { Marks, all_bad, all_good, is_marked }
import ./decoder { Disc }
import ./decoding
import ./intake { Intake, Taken }
import ./layout { block_samples }
import ./playback { decoded, guess_count, guesses, known_at }
import ./proofs/bit_sets
import ./spots { GuessLog }

// There's room for this many blocks to wait, and for a batch of new ones after them.
const most_waiting = 67
pub const capacity = most_waiting + batch.width

// What lies before the recording counts as bad.
pub type Window {
  pub readonly samples: [i16; capacity * block_samples] = [0; capacity * block_samples],
  pub readonly marks: [Marks; capacity] = [all_bad; capacity],
}

// All that the window moves along, which only proofs have.
pub type Signal = ProofOnly<List<i16?>>

pub fn Window.new() -> Window {
  claim every block in 0..capacity { result.marks[block] == all_bad }

  Window {}
}

// Decodes one batch from the start of the bytes, and puts its blocks after the first few.
pub inline fn Window.fill(
  edit self,
  start: Size,
  edit intake: Intake,
  bytes: [u8],
  disc: Disc,
) -> Taken {
  require start <= most_waiting, intake.frames_in(bytes) > 0
  proved require intake.is_reading(disc, bytes)
  claim intake.has_taken(old intake, result, bytes, disc)
  claim @is_filled(old self, start, result.frames, disc, (old intake).blocks())

  taken = intake.decode(
    bytes,
    edit @samples[start * block_samples..][..batch.sample_count],
    edit @marks[start..][..batch.width],
    disc,
  )

  proof new_blocks_are_shown(self, start, taken.frames, disc, (old intake).blocks())
  taken
}

// Marks the samples from `end` on as bad, in the window's first few blocks. Padding and the end
// mark aren't audio, so they mustn't be neighbours in a guess.
pub inline fn Window.mark_from(edit self, end: Int, blocks: Size) {
  require blocks <= capacity
  claim @samples == old @samples and @is_marked_from(old self, end, blocks)

  from = max(end, 0)
  for block in from / block_samples..blocks {
    first = max(from - block_samples * block, 0)
    @marks[block] |= all_bad >> first << first
  }
}

// Drops the first `count` blocks, and moves the next `left` to the front.
pub inline fn Window.move_on(
  edit self,
  count: Count,
  left: Size,
  signal: Signal,
  oldest: ProofOnly<Int>,
) {
  require count + left <= capacity
  proved require @holds(signal, oldest, count + left)
  claim @holds(signal, oldest + count, left)

  @marks.copy_items(count, 0, left)
  @samples.copy_items(count * block_samples, 0, left * block_samples)
}

// Appends the window's samples in from..to, and logs their guesses. There has to be a block on each
// side of those that they lie in. All output passes through here.
pub inline fn Window.play(
  self,
  from: Size,
  to: Size,
  edit audio: Audio,
  edit log: GuessLog,
  signal: Signal,
  oldest: ProofOnly<Int>,
) {
  require block_samples <= from < to <= block_samples * (batch.width + 1)
  proved require @holds(signal, oldest, to.ceil_div(24) + 1)
  claim audio.adds(old audio, signal, 24 * oldest + from, 24 * oldest + to)
  claim log.given == old log.given + guesses(signal, 24 * oldest + from, 24 * oldest + to)
  claim log.start == old log.start

  start = audio.samples.size
  guessed = @play_samples(from, to, edit audio, signal, oldest)
  log.add(audio.is_guessed[start..], guessed)
}

// Appends whole blocks, and trims them to from..to. Returns how many of those samples it guessed.
inline fn Window.play_samples(
  self,
  from: Size,
  to: Size,
  edit audio: Audio,
  signal: Signal,
  oldest: ProofOnly<Int>,
) -> Size {
  require block_samples <= from < to <= block_samples * (batch.width + 1)
  proved require @holds(signal, oldest, to.ceil_div(24) + 1)
  claim audio.adds(old audio, signal, 24 * oldest + from, 24 * oldest + to)
  claim result == guess_count(signal, 24 * oldest + from, 24 * oldest + to)

  (first, end) = (from / block_samples, to.ceil_div(block_samples))
  (before, after) = (from - first * block_samples, end * block_samples - to)
  start = audio.samples.size
  guessed = @play_blocks(first, end, edit audio, signal, oldest)
  if before == 0 and after == 0 { return guessed }

  audio.remove_last(after)
  audio.remove(start, before)
  audio.is_guessed[start..].count(it => it)
}

// Appends some of the window's blocks, and returns how many samples it guessed.
inline fn Window.play_blocks(
  self,
  from: Size,
  to: Size,
  edit audio: Audio,
  signal: Signal,
  oldest: ProofOnly<Int>,
) -> Size {
  require 0 < from < to <= batch.width + 1
  proved require @holds(signal, oldest, to + 1)
  claim audio.adds(old audio, signal, 24 * (oldest + from), 24 * (oldest + to))
  claim result == guess_count(signal, 24 * (oldest + from), 24 * (oldest + to))

  // The blocks go out as if they were all good, and then the flawed ones are gone over.
  start = audio.samples.size
  audio.add(@samples[from * block_samples..to * block_samples])
  var flawed =
    batch.columns_where(k => @marks[k + 1] != all_good) & batch.columns_between(from - 1, to - 1)
  var guessed: Size = 0
  spec var next: Int = from
  prove every n in from..to {
    @marks[n] != all_good
      or is_played(
        audio.samples,
        audio.is_guessed,
        start + 24 * (n - from),
        signal,
        24 * (oldest + n),
      )
  } by {
    unfold @holds(signal, oldest, to + 1)
  }

  while flawed != 0 {
    invariant from <= next <= to and guessed <= 32 * next
    invariant guessed + @mark_count(next, to) == @mark_count(from, to)

    invariant every n in 1..65 {
      has_bit(flawed, n - 1) == (next <= n < to and @marks[n] != all_good)
    }

    invariant every n in from..to {
      has_bit(flawed, n - 1)
        or is_played(
          audio.samples,
          audio.is_guessed,
          start + 24 * (n - from),
          signal,
          24 * (oldest + n),
        )
    }

    block = masks.first_set_bit(flawed) + 1
    flawed = masks.clear_first_set_bit(flawed)
    @replay(block, edit audio, start + (block - from) * block_samples, signal, oldest)
    guessed += @marks[block].count_ones()
    proof good_blocks_add_none(self, next, block, to)
    spec next = block + 1
  }

  proof good_blocks_add_none(self, next, to, to)
  proof guesses_are_marks(self, signal, oldest, from, to)
  proof blocks_make_a_stretch(old audio, audio, signal, oldest, from, to)
  guessed
}

// Writes a block over its place in the audio, with its bad samples smoothed and marked.
inline fn Window.replay(
  self,
  block: Size,
  edit audio: Audio,
  start: Size,
  signal: Signal,
  oldest: ProofOnly<Int>,
) {
  require 0 < block < capacity - 1, start + block_samples <= audio.samples.size
  spec place = 24 * (oldest + block)
  proved require @shows(block - 1, signal, place - 24)
    and @shows(block, signal, place)
    and @shows(block + 1, signal, place + 24)

  // A block with no bad samples is never gone over.
  proved require @marks[block] != all_good
  claim audio.samples.size == old audio.samples.size
  claim is_played(audio.samples, audio.is_guessed, start, signal, place)
  claim every i in 0..audio.samples.size {
    start <= i < start + block_samples
      or audio.samples[i] == old audio.samples[i] and audio.is_guessed[i] == old audio.is_guessed[i]
  }

  proof three_blocks_are_enough(self, block, signal, place)
  around = @samples[(block - 1) * block_samples..(block + 2) * block_samples]
  audio.overwrite(start, around, @marks[block - 1..block + 2])
}
