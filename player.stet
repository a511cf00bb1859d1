// Turns the bytes of a disc back into a stream of samples.

part stretch_player, proofs/player, proofs/stretch_player

import masks
import cpu/simd512
import ./audio { Audio }
import ./batch { Count }
import ./conceal { Marks, all_bad, all_good, is_marked }
import ./decoder { Counts, Decoder, Disc, is_block }
import ./decoding { blocks_in }
import ./intake { BlockCount, Intake }
import ./layout { block_samples, frame_size, spread }
import ./playback { decoded, end_mark_at, end_of, guess_count, guesses, known_at, ready, sound }
import ./playback { up_to }
import ./proofs/bit_sets
import ./proofs/polynomials { at }
import ./reports { Report, StretchReport }
import ./spots { GuessLog, Spot }
import ./stretch { ByteRange, Span, Stretch }

pub unique type Player {
  intake: Intake,
  window: Window = Window { log: GuessLog.new(0) },

  // All of the disc's bytes so far. Only proofs have this, so it takes no memory.
  pub readonly given: Disc = proof_only([]),
}
  claim @intake.is_reading(@given, [])
  claim @window.is_at(decoded(@given), @intake.blocks())
  claim @window.has_end(decoded(@given), @intake.blocks())
  claim @window.log.start == 0

pub fn Player.new() -> Player {
  claim result.given.size == 0

  Player { intake: Intake.new() }
}

// What the decoders have seen so far.
pub fn Player.counts(self) -> Counts {
  claim result.frames == @given.size / frame_size and result.are_for(@given)

  @intake.counts()
}

// Takes any number of the disc's bytes, and appends the samples that are ready.
pub fn Player.play(edit self, bytes: [u8], edit audio: Audio) {
  claim @given == old @given + bytes

  // Each call plays on from where the last one stopped, so each block comes once, and in order.
  claim audio.adds(old audio, decoded(@given), ready(old @given), ready(@given))
  claim terminates

  @given = proof_only(@given + bytes)
  proof intake.reading_goes_on(@intake, old @given, bytes)
  proof window_stays_right(@window, old @given, @given)
  var rest = bytes
  while @intake.frames_in(rest) > 0 {
    invariant @intake.is_reading(@given, rest) and @window.is_at(decoded(@given), @intake.blocks())
    invariant @window.has_end(decoded(@given), @intake.blocks()) or @intake.has_full_batches(rest)
    invariant ready(old @given) <= played(@intake.blocks() - @window.extra)
    invariant audio.adds(
      old audio,
      decoded(@given),
      ready(old @given),
      played(@intake.blocks() - @window.extra),
    )
    decreases rest.size

    audio.reserve(@intake.frames_in(rest) * block_samples)
    taken = @window.play(edit @intake, rest, edit audio, @given)
    rest = rest[taken..]
  }

  @intake.hold(rest, @given)
}

// Appends the last samples, and says how the whole disc went.
pub fn Player.finish(take self, edit audio: Audio) -> Report {
  spec signal = playback.whole(old @given)
  claim audio.adds(old audio, signal, ready(@given), signal.size)
  claim result.is_for(@given)
  claim terminates

  counts = @counts()
  blocks = @intake.blocks() - @window.extra
  is_end_found = @window.finish(blocks, edit audio, proof_only(decoded(@given)))
  Report { counts, samples_guessed: @window.log.total, is_end_found, spots: @window.log.spots }
}

// Up to 4,095 bytes may follow a disc, and they decode to this many blocks after its end mark.
const most_extra = 63

// A block is smoothed from those on each side of it. And the one after it might end in padding,
// unless the disc goes on for two more. So it waits for three.
const kept = 4
const window = kept + most_extra + batch.width

// The latest blocks as the decoders left them, and then room for a batch of new ones. The disc
// would end at the fourth if it stopped now. What lies before the recording counts as bad.
type Window {
  samples: [i16; window * block_samples] = [0; window * block_samples],
  marks: [Marks; window] = [all_bad; window],

  // How many blocks follow the fourth. There are none unless that's a good end mark, and then they
  // wait until there's a later one, or there are too many for it to be the real one.
  extra: Size = 0,
  log: GuessLog,
} where extra <= most_extra

// All that the window moves along, which only proofs have.
type Signal = ProofOnly<List<i16?>>

// Decodes one batch, appends the samples that are then ready, and returns how many bytes it took.
// Unless it's a call's last batch, a full one follows it, so the disc can't end in it.
inline fn Window.play(
  edit self,
  edit intake: Intake,
  bytes: [u8],
  edit audio: Audio,
  disc: Disc,
) -> Size {
  require intake.frames_in(bytes) > 0
  spec before = (old intake).blocks()
  proved require intake.is_reading(disc, bytes) and @is_at(decoded(disc), before)
  proved require @has_end(decoded(disc), before) or intake.has_full_batches(bytes)
  claim 0 < result <= bytes.size and intake.is_reading(disc, bytes[result..])
  claim @is_at(decoded(disc), intake.blocks()) and before - old @extra <= intake.blocks() - @extra
  claim @has_end(decoded(disc), intake.blocks()) or intake.has_full_batches(bytes[result..])
  claim audio.adds(
    old audio,
    decoded(disc),
    played(before - old @extra),
    played(intake.blocks() - @extra),
  )

  start = kept + @extra
  taken = intake.decode(
    bytes,
    edit @samples[start * block_samples..][..batch.sample_count],
    edit @marks[start..][..batch.width],
    disc,
  )
  count = taken.frames
  proof window_is_filled(old self, self, disc, before + spread, count)

  // The end usually moves on by one batch, but it makes up for any time that it stood still.
  signal: Signal = proof_only(decoded(disc))
  blocks = intake.blocks()
  is_last = intake.frames_in(bytes[taken.bytes..]) == 0
  var later = @extra + count
  @extra = if is_last { @count_extra(count, blocks, signal) } else { 0 }
  spec extra = @extra
  while later > @extra {
    invariant @extra == extra <= later and kept + later <= window
    invariant @holds(signal, blocks - later - kept, kept + later)
    invariant @log.given == guesses(signal, 0, played(blocks - later))
    invariant later <= old @extra + count
    invariant audio.adds(old audio, signal, played(before - old @extra), played(blocks - later))
    decreases later

    step = min(later - @extra, batch.width)
    later -= step
    @advance(step, later, blocks - later, edit audio, signal)
  }

  taken.bytes
}

// Returns how many blocks follow the last good end mark, now that there are `count` new ones. If
// that would be too many, or there's no such mark, none do.
inline fn Window.count_extra(self, count: Count, blocks: BlockCount, signal: Signal) -> Size {
  spec filled = kept + @extra + count
  proved require @holds(signal, blocks - filled, filled)
  proved require count == batch.width or @has_end(signal, blocks - count)
  claim result == blocks - 1 - end_of(signal, blocks) and result <= @extra + count

  start = kept + @extra
  if may_have_end_mark(@samples[start * block_samples..][..batch.sample_count], count) {
    for extra in 0..count {
      invariant playback.has_no_end_mark(signal, blocks - extra, blocks)

      block = start + count - 1 - extra
      if @end_mark_in(block, blocks - 1 - extra, signal) is not none { return extra }
    }
  } else {
    proof no_block_is_an_end_mark(self, signal, blocks, count)
  }

  prove playback.has_no_end_mark(signal, blocks - count, blocks)
  extra = @extra + count
  is_waiting =
    extra <= most_extra and @end_mark_in(kept - 1, blocks - 1 - extra, signal) is not none
  if is_waiting { extra } else { 0 }
}

// Every block passes through here, so it looks at just one sample of each.
fn may_have_end_mark(samples: [i16], count: Count) -> Bool {
  require samples.size == batch.sample_count
  claim result or every k in 0..count { samples[24 * k] != layout.end_mark_start }

  for k in 0..count {
    if samples[k * block_samples] == layout.end_mark_start { return true }
  }

  false
}

// Moves the end on by `count` blocks, and plays those that have now waited for three. Then there
// are `blocks` up to the end, and `later` more after it.
simd fn Window.advance(
  edit self,
  count: Count,
  later: Size,
  blocks: BlockCount,
  edit audio: Audio,
  signal: Signal,
) {
  require count + kept + later <= window
  spec oldest = blocks - count - kept
  proved require @holds(signal, oldest, count + kept + later)
  proved require @log.given == guesses(signal, 0, played(blocks - count))
  claim @holds(signal, blocks - kept, kept + later) and @extra == old @extra
  claim @log.given == guesses(signal, 0, played(blocks))
  claim audio.adds(old audio, signal, played(blocks - count), played(blocks))

  simd512.enable()
  first = max(kept - 3, kept + count - blocks)
  if first < kept - 3 + count {
    start = audio.samples.size
    guessed = @emit(first, kept - 3 + count, edit audio, signal, proof_only(oldest))
    @log.add(audio.is_guessed[start..], guessed)
  }

  @marks.copy_items(count, 0, kept + later)
  @samples.copy_items(count * block_samples, 0, (kept + later) * block_samples)
  proof window_moves(old self, self, signal, oldest, count, kept + later)
  proof playback.stretches_join(signal, 0, played(blocks - count), played(blocks))
}

// Appends the blocks that are waiting before the end, and returns whether the end mark was found.
// `blocks` leaves out the extra ones.
fn Window.finish(edit self, blocks: BlockCount, edit audio: Audio, signal: Signal) -> Bool {
  proved require signal.size == 24 * max(blocks + @extra, 0) and @is_at(signal, blocks + @extra)
  proved require @has_end(signal, blocks + @extra)
  spec whole = playback.ended(signal)
  claim audio.adds(old audio, whole, played(blocks), whole.size)
  claim @log.given == guesses(whole, 0, whole.size)
  claim result == (playback.recorded_length(signal) is not none)

  length = @end_mark_in(kept - 1, blocks - 1, signal)
  if blocks >= 2 {
    // Padding isn't audio, so it mustn't be a neighbour in a guess, or be played as good.
    last = kept - 2
    padding = if length is some(samples) { (blocks - 1) * block_samples - samples } else { 0 }
    suspect_from = if length is none { @padding_start(last) } else { block_samples - padding }
    @marks[last] |= all_bad >> suspect_from << suspect_from
    @marks[last + 1] = all_bad
    proof window_is_ended(old self, self, signal, blocks, suspect_from)

    start = audio.samples.size
    _ = @emit(
      if blocks > 2 { last - 1 } else { last },
      last + 1,
      edit audio,
      proof_only(whole),
      proof_only(blocks - kept),
    )
    audio.remove_last(padding)
    proof {
      playback.stretches_join(whole, 0, played(blocks), whole.size)
      playback.stretch_stands(signal, whole, 0, played(blocks))
    }

    is_guessed = audio.is_guessed[start..]
    @log.add(is_guessed, is_guessed.count(it => it))
  }

  length is not none
}

// Appends some of the window's blocks, and returns how many samples it guessed. All output passes
// through here.
inline fn Window.emit(
  self,
  from: Size,
  to: Size,
  edit audio: Audio,
  signal: Signal,
  oldest: ProofOnly<Int>,
) -> Size {
  require 0 < from < to <= batch.width + 1
  proved require @holds(signal, oldest, to + 1)
  claim audio.adds(old audio, signal, 24 * (oldest + from), 24 * (oldest + to))
  claim result == guess_count(signal, 24 * (oldest + from), 24 * (oldest + to))

  // The blocks go out as if they were all good, and then the flawed ones are gone over.
  start = audio.samples.size
  audio.add(@samples[from * block_samples..to * block_samples])
  var flawed =
    batch.columns_where(k => @marks[k + 1] != all_good) & batch.columns_between(from - 1, to - 1)
  var guessed: Size = 0
  spec var next: Int = from
  prove every n in from..to {
    @marks[n] != all_good
      or is_played(
        audio.samples,
        audio.is_guessed,
        start + 24 * (n - from),
        signal,
        24 * (oldest + n),
      )
  } by {
    unfold @holds(signal, oldest, to + 1)
  }

  while flawed != 0 {
    invariant from <= next <= to and guessed <= 32 * next
    invariant guessed + @mark_count(next, to) == @mark_count(from, to)

    invariant every n in 1..65 {
      has_bit(flawed, n - 1) == (next <= n < to and @marks[n] != all_good)
    }

    invariant every n in from..to {
      has_bit(flawed, n - 1)
        or is_played(
          audio.samples,
          audio.is_guessed,
          start + 24 * (n - from),
          signal,
          24 * (oldest + n),
        )
    }

    block = masks.first_set_bit(flawed) + 1
    flawed = masks.clear_first_set_bit(flawed)
    @replay(block, edit audio, start + (block - from) * block_samples, signal, oldest)
    guessed += @marks[block].count_ones()
    proof good_blocks_add_none(self, next, block, to)
    spec next = block + 1
  }

  proof good_blocks_add_none(self, next, to, to)
  proof guesses_are_marks(self, signal, oldest, from, to)
  proof blocks_make_a_stretch(old audio, audio, signal, oldest, from, to)
  guessed
}

// Writes a block over its place in the audio, with its bad samples smoothed and marked.
inline fn Window.replay(
  self,
  block: Size,
  edit audio: Audio,
  start: Size,
  signal: Signal,
  oldest: ProofOnly<Int>,
) {
  require 0 < block < window - 1, start + block_samples <= audio.samples.size
  spec place = 24 * (oldest + block)
  proved require @shows(block - 1, signal, place - 24)
    and @shows(block, signal, place)
    and @shows(block + 1, signal, place + 24)

  // A block with no bad samples is never gone over.
  proved require @marks[block] != all_good
  claim audio.samples.size == old audio.samples.size
  claim is_played(audio.samples, audio.is_guessed, start, signal, place)
  claim every i in 0..audio.samples.size {
    start <= i < start + block_samples
      or audio.samples[i] == old audio.samples[i] and audio.is_guessed[i] == old audio.is_guessed[i]
  }

  proof three_blocks_are_enough(self, block, signal, place)
  around = @samples[(block - 1) * block_samples..(block + 2) * block_samples]
  audio.overwrite(start, around, @marks[block - 1..block + 2])
}

// Returns the number of samples, if this block is a good end mark: none of its samples is bad, and
// its count fits the blocks that came before it on the disc.
fn Window.end_mark_in(self, block: Size, blocks_before: Int, signal: Signal) -> Size? {
  require block < window
  proved require @shows(block, signal, 24 * blocks_before)
  claim (result else -1) == (end_mark_at(signal, blocks_before) else -1)

  proof end_mark_is_shown(self, block, signal, blocks_before)
  if @marks[block] != all_good { return none }
  samples = try layout.read_end_mark(@samples.chunk(block, block_samples))
  if samples.ceil_div(block_samples) == blocks_before { samples } else { none }
}

// Returns the earliest place where a block's padding could start. Padding is all zeros, and
// comes after at least one sample.
fn Window.padding_start(self, block: Size) -> Size {
  require block < window
  claim @is_padding_start(block, result)

  for i in reverse 1..block_samples {
    if not is_marked(@marks[block], i) and @samples[block * block_samples + i] != 0 { return i + 1 }
  }

  1
}
