// The window of a plain disc, whose blocks wait for as long as it might end in them.

part proofs/disc_window

import cpu/simd512
import ./audio { Audio }
import ./batch { Count }
import ./conceal { all_good, is_marked }
import ./decoder { Disc }
import ./decoding { blocks_in }
import ./intake { BlockCount, ByteCount, Intake }
import ./layout { block_samples }
import ./playback { decoded, end_mark_at, end_of, guesses, known_at }
import ./spots { GuessLog }
import ./window { Signal, Window, capacity }

// Up to 4,095 bytes may follow a disc, and they decode to this many blocks after its end mark.
const most_extra = 63

// A block is smoothed from those on each side of it. And the one after it might end in padding,
// unless the disc goes on for two more. So it waits for three.
const kept = 4

pub type DiscWindow {
  // The disc would end at the fourth of these blocks if it stopped now.
  latest: Window,

  // How many blocks follow the fourth. There are none unless that's a good end mark, and then they
  // wait until there's a later one, or there are too many for it to be the real one.
  pub readonly extra: Size = 0,
  pub readonly log: GuessLog,
} where extra <= most_extra

pub fn DiscWindow.new() -> DiscWindow {
  claim result.is_at(decoded([]), blocks_in([])) and result.has_end(decoded([]), blocks_in([]))
  claim result.log.start == 0

  DiscWindow { latest: Window.new(), log: GuessLog.new(0) }
}

// Decodes one batch, appends the samples that are then ready, and returns how many bytes it took.
// Unless it's a call's last batch, a full one follows it, so the disc can't end in it.
pub inline fn DiscWindow.play(
  edit self,
  edit intake: Intake,
  bytes: [u8],
  edit audio: Audio,
  disc: Disc,
) -> ByteCount {
  require intake.frames_in(bytes) > 0
  spec before = (old intake).blocks()
  proved require intake.is_reading(disc, bytes) and @is_at(decoded(disc), before)
  proved require @has_end(decoded(disc), before) or intake.has_full_batches(bytes)
  claim result <= bytes.size and intake.is_reading(disc, bytes[result..])
  claim @log.start == old @log.start
  claim @is_at(decoded(disc), intake.blocks()) and before - old @extra <= intake.blocks() - @extra
  claim @has_end(decoded(disc), intake.blocks()) or intake.has_full_batches(bytes[result..])
  claim audio.adds(
    old audio,
    decoded(disc),
    played(before - old @extra),
    played(intake.blocks() - @extra),
  )

  taken = @latest.fill(kept + @extra, edit intake, bytes, disc)
  count = taken.frames

  // The end usually moves on by one batch, but it makes up for any time that it stood still.
  signal: Signal = proof_only(decoded(disc))
  blocks = intake.blocks()
  is_last = intake.frames_in(bytes[taken.bytes..]) == 0
  var later = @extra + count
  @extra = if is_last { @count_extra(count, blocks, signal) } else { 0 }
  while later > @extra {
    // The end is `later` blocks back, and all that's ready before it has been played and logged.
    invariant @latest.holds(signal, blocks - later - kept, kept + later)
    invariant @log.given == guesses(signal, 0, played(blocks - later))
    invariant audio.adds(old audio, signal, played(before - old @extra), played(blocks - later))
    decreases later

    step = min(later - @extra, batch.width)
    later -= step
    @advance(step, later, blocks - later, edit audio, signal)
  }

  taken.bytes
}

// Returns how many blocks follow the last good end mark, now that there are `count` new ones. If
// that would be too many, or there's no such mark, none do.
inline fn DiscWindow.count_extra(self, count: Count, blocks: BlockCount, signal: Signal) -> Size {
  spec filled = kept + @extra + count
  proved require @latest.holds(signal, blocks - filled, filled)
  proved require count == batch.width or @has_end(signal, blocks - count)
  claim result == blocks - 1 - end_of(signal, blocks) and result <= @extra + count

  start = kept + @extra
  if may_have_end_mark(@latest.samples[start * block_samples..][..batch.sample_count], count) {
    for extra in 0..count {
      block = start + count - 1 - extra
      if @end_mark_in(block, blocks - 1 - extra, signal) is not none { return extra }
    }
  } else {
    proof no_block_is_an_end_mark(@latest, start, signal, blocks, count)
  }

  extra = @extra + count
  is_waiting =
    extra <= most_extra and @end_mark_in(kept - 1, blocks - 1 - extra, signal) is not none
  if is_waiting { extra } else { 0 }
}

// Every block passes through here, so it looks at just one sample of each.
fn may_have_end_mark(samples: [i16], count: Count) -> Bool {
  require samples.size == batch.sample_count
  claim result or every k in 0..count { samples[24 * k] != layout.end_mark_start }

  for k in 0..count {
    if samples[k * block_samples] == layout.end_mark_start { return true }
  }

  false
}

// Moves the end on by `count` blocks, and plays those that have now waited for three. Then there
// are `blocks` up to the end, and `later` more after it.
simd fn DiscWindow.advance(
  edit self,
  count: Count,
  later: Size,
  blocks: BlockCount,
  edit audio: Audio,
  signal: Signal,
) {
  require count + kept + later <= capacity
  spec oldest = blocks - count - kept
  proved require @latest.holds(signal, oldest, count + kept + later)
  proved require @log.given == guesses(signal, 0, played(blocks - count))
  claim @latest.holds(signal, blocks - kept, kept + later) and @extra == old @extra
  claim @log.given == guesses(signal, 0, played(blocks))
  claim audio.adds(old audio, signal, played(blocks - count), played(blocks))

  simd512.enable()
  first = max(kept - 3, kept + count - blocks)
  end = kept - 3 + count
  if first < end {
    @latest.play(
      first * block_samples,
      end * block_samples,
      edit audio,
      edit @log,
      signal,
      proof_only(oldest),
    )
  }

  @latest.move_on(count, kept + later, signal, proof_only(oldest))

  // These guesses join those that came before.
  proof playback.stretches_join(signal, 0, played(blocks - count), played(blocks))
}

// Appends the blocks that are waiting before the end, and returns whether the end mark was found.
// `blocks` leaves out the extra ones.
pub fn DiscWindow.finish(edit self, blocks: BlockCount, edit audio: Audio, signal: Signal) -> Bool {
  proved require signal.size == 24 * max(blocks + @extra, 0) and @is_at(signal, blocks + @extra)
  proved require @has_end(signal, blocks + @extra)
  spec whole = playback.ended(signal)
  claim audio.adds(old audio, whole, played(blocks), whole.size)
  claim @log.given == guesses(whole, 0, whole.size)
  claim result == (playback.recorded_length(signal) is not none)

  length = @end_mark_in(kept - 1, blocks - 1, signal)
  if blocks >= 2 {
    // Padding isn't audio, so it mustn't be a neighbour in a guess, or be played as good.
    last = kept - 2
    padding = if length is some(samples) { (blocks - 1) * block_samples - samples } else { 0 }
    suspect_from = if length is none { @padding_start(last) } else { block_samples - padding }
    @latest.mark_from(last * block_samples + suspect_from, kept)
    proof window_is_ended(old self, @latest, signal, blocks, suspect_from)

    from = block_samples * if blocks > 2 { last - 1 } else { last }
    to = block_samples * (last + 1) - padding
    @latest.play(from, to, edit audio, edit @log, proof_only(whole), proof_only(blocks - kept))

    // What was played before the end was known still stands, and this goes on from there.
    proof {
      playback.stretches_join(whole, 0, played(blocks), whole.size)
      playback.stretch_stands(signal, whole, 0, played(blocks))
    }
  }

  length is not none
}

// Returns the number of samples, if this block is a good end mark: none of its samples is bad, and
// its count fits the blocks that came before it on the disc.
fn DiscWindow.end_mark_in(self, block: Size, blocks_before: Int, signal: Signal) -> Size? {
  require block < capacity
  proved require @latest.shows(block, signal, 24 * blocks_before)
  claim (result else -1) == (end_mark_at(signal, blocks_before) else -1)

  if @latest.marks[block] != all_good { return none }
  samples = try layout.read_end_mark(@latest.samples.chunk(block, block_samples))
  if samples.ceil_div(block_samples) == blocks_before { samples } else { none }
}

// Returns the earliest place where a block's padding could start. Padding is all zeros, and
// comes after at least one sample.
fn DiscWindow.padding_start(self, block: Size) -> Size {
  require block < capacity
  claim @is_padding_start(block, result)

  for i in reverse 1..block_samples {
    if not is_marked(@latest.marks[block], i) and @latest.samples[block * block_samples + i] != 0 {
      return i + 1
    }
  }

  1
}
