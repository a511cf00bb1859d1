// Turns one range of an album's bytes back into a stretch of its samples. It has a Player's
// decoder and window, but never looks for an end mark, since the contents give the length.

part of player

import ./reports

pub unique type StretchPlayer {
  // The stretch that was chosen.
  pub readonly wanted: Stretch,

  // The album's bytes that it needs.
  pub readonly range: ByteRange,

  // The range is decoded as if it were a disc of its own, so this counts from its first block.
  internal readonly span: Span,
  intake: Intake,
  window: Window,

  // All of the range's bytes so far. Only proofs have this, so it takes no memory.
  pub readonly given: Disc = proof_only([]),
}
  claim @intake.is_reading(@given, []) and @given.size <= @range.end - @range.start
  claim @window.is_playing(@span, up_to(@given, @span.album_length), @intake.blocks())

// The recording as far as it has been decoded, from the range's first block on.
internal spec fn StretchPlayer.signal(self) -> [i16?] { up_to(@given, @span.album_length) }

// The public name for that, which an importer's claims may use. It has nothing to do with a Track.
pub spec fn StretchPlayer.track(self) -> [i16?] { @signal() }

// Where the stretch starts, counting through the whole album.
pub spec fn StretchPlayer.start(self) -> Int { @window.log.start }

// How far it has played. The newest block waits for the next.
pub spec fn StretchPlayer.place(self) -> Int { @span.place_after(blocks_in(@given) - 1) }

pub fn StretchPlayer.new(chosen: Stretch) -> StretchPlayer {
  claim result.wanted == chosen
  claim result.range == chosen.range() and result.span == chosen.within_range()
  claim result.given.size == 0 and result.start() == chosen.from

  StretchPlayer {
    wanted: chosen,
    range: chosen.range(),
    span: chosen.within_range(),
    intake: Intake.new(),
    window: Window { log: GuessLog.new(chosen.from) },
  }
}

// What the decoders have seen so far.
pub fn StretchPlayer.counts(self) -> Counts {
  claim result.frames == @given.size / frame_size and result.are_for(@given)

  @intake.counts()
}

// Takes any number of the album's bytes, from the start of the range on, and appends the samples
// that are ready. It ignores those beyond the range.
pub fn StretchPlayer.play(edit self, bytes: [u8], edit audio: Audio) {
  claim @wanted == old @wanted
  claim @range == old @range and @span == old @span and @start() == (old self).start()
  claim @given == old @given + bytes[..min(bytes.size, @range.end - @range.start - old @given.size)]
  claim audio.adds(old audio, @signal(), (old self).place(), @place())
  claim terminates

  needed = bytes[..min(bytes.size, @range.size() - @intake.size())]
  @given = proof_only(@given + needed)
  proof intake.reading_goes_on(@intake, old @given, needed)
  proof playing_goes_on(@window, @span, old @given, @given)
  spec signal = up_to(@given, @span.album_length)
  spec from = (old self).place()
  var rest = needed
  while @intake.frames_in(rest) > 0 {
    invariant @intake.is_reading(@given, rest)
      and @window.is_playing(@span, signal, @intake.blocks())
    invariant from <= @span.place_after(@intake.blocks() - 1)
    invariant audio.adds(old audio, signal, from, @span.place_after(@intake.blocks() - 1))
    decreases rest.size

    audio.reserve(@intake.frames_in(rest) * block_samples)
    taken = @window.play_part(edit @intake, rest, @span, edit audio, @given)
    rest = rest[taken..]
  }

  @intake.hold(rest, @given)
}

// Says how the stretch went. If the bytes stopped early, this first appends the last whole block.
pub fn StretchPlayer.finish(take self, edit audio: Audio) -> StretchReport {
  spec end = (old @span).place_after(blocks_in(old @given))
  claim audio.adds(old audio, @signal(), @place(), end)
  claim result.samples_guessed == guess_count(@signal(), @span.from, end)
  claim spots.are_for(result.spots, guesses(@signal(), @span.from, end), (old self).start())
  claim result.samples_missing == @span.to - end
  claim result.counts.frames == @given.size / frame_size and result.counts.are_for(@given)
  claim terminates

  counts = @counts()
  blocks = @intake.blocks()
  signal: Signal = proof_only(up_to(@given, @span.album_length))
  @window.marks[waiting] = all_bad
  @window.advance_part(1, blocks - waiting, @span, edit audio, signal)
  StretchReport {
    counts,
    samples_guessed: @window.log.total,
    samples_missing: @span.to - @span.reached(blocks),
    spots: @window.log.spots,
  }
}

// Between batches, a stretch's window has the newest block, which waits to be smoothed from the
// next, and the one before it.
const waiting = 2

// Decodes one batch, appends the wanted samples that are then ready, and returns how many bytes it
// took.
fn Window.play_part(
  edit self,
  edit intake: Intake,
  bytes: [u8],
  span: Span,
  edit audio: Audio,
  disc: Disc,
) -> Size {
  require intake.frames_in(bytes) > 0
  spec before = (old intake).blocks()
  spec recorded = up_to(disc, span.album_length)
  proved require intake.is_reading(disc, bytes) and @is_playing(span, recorded, before)
  claim 0 < result <= bytes.size and intake.is_reading(disc, bytes[result..])
  claim @is_playing(span, recorded, intake.blocks()) and before < intake.blocks()
  claim audio.adds(
    old audio,
    recorded,
    span.place_after(before - 1),
    span.place_after(intake.blocks() - 1),
  )

  oldest = intake.blocks() - waiting
  taken = intake.decode(
    bytes,
    edit @samples[waiting * block_samples..][..batch.sample_count],
    edit @marks[waiting..][..batch.width],
    disc,
  )

  count = taken.frames
  spec unmarked = self
  @mark_from(span.album_length - block_samples * oldest, waiting + count)
  proof part_is_filled(old self, unmarked, self, disc, span.album_length, before + spread, count)
  signal: Signal = proof_only(up_to(disc, span.album_length))
  @advance_part(count, oldest, span, edit audio, signal)
  taken.bytes
}

// Marks the samples from `end` on as bad, in the window's first few blocks. Padding and the end
// mark aren't audio, so they mustn't be neighbours in a guess.
inline fn Window.mark_from(edit self, end: Int, blocks: Size) {
  require blocks <= window
  claim @samples == old @samples and identical(@log, old @log)
  claim @is_marked_from(old self, end, blocks)

  for block in max(end / block_samples, 0)..blocks {
    first = max(end - block_samples * block, 0)
    @marks[block] |= all_bad >> first << first
  }
}

// Plays what's wanted of the `count` blocks after the oldest, and moves on by that many.
simd fn Window.advance_part(
  edit self,
  count: Count,
  oldest: Int,
  span: Span,
  edit audio: Audio,
  signal: Signal,
) {
  require -Size.largest() <= oldest < Size.largest() - count
  proved require @holds(signal, oldest, waiting + count)
  proved require @log.given == guesses(signal, span.from, span.place_after(oldest + 1))
  claim @is_playing(span, signal, oldest + waiting + count)
  claim audio.adds(
    old audio,
    signal,
    span.place_after(oldest + 1),
    span.place_after(oldest + 1 + count),
  )

  simd512.enable()
  from = span.reached(oldest + 1) - block_samples * oldest
  to = span.reached(oldest + 1 + count) - block_samples * oldest
  if from < to {
    start = audio.samples.size
    guessed = @emit_part(from, to, edit audio, signal, proof_only(oldest))
    @log.add(audio.is_guessed[start..], guessed)
  }

  @marks.copy_items(count, 0, waiting)
  @samples.copy_items(count * block_samples, 0, waiting * block_samples)

  // The window now starts `count` blocks later, and its guesses join those that came before.
  proof window_moves(old self, self, signal, oldest, count, waiting)
  proof playback.stretches_join(signal, span.from, 24 * oldest + from, 24 * oldest + to)
}

// Does as `emit` does for the window's samples in from..to, which needn't be whole blocks.
inline fn Window.emit_part(
  self,
  from: Size,
  to: Size,
  edit audio: Audio,
  signal: Signal,
  oldest: ProofOnly<Int>,
) -> Size {
  require block_samples <= from < to <= block_samples * (batch.width + 1)
  proved require @holds(signal, oldest, to.ceil_div(24) + 1)
  claim audio.adds(old audio, signal, 24 * oldest + from, 24 * oldest + to)
  claim result == guess_count(signal, 24 * oldest + from, 24 * oldest + to)

  (first, end) = (from / block_samples, to.ceil_div(block_samples))
  (before, after) = (from - first * block_samples, end * block_samples - to)
  start = audio.samples.size
  guessed = @emit(first, end, edit audio, signal, oldest)
  if before == 0 and after == 0 { return guessed }

  audio.remove_last(after)
  audio.remove(start, before)
  audio.is_guessed[start..].count(it => it)
}
