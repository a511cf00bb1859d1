// Turns one range of an album's bytes back into a stretch of its samples. It has a Player's
// decoder and window, but never looks for an end mark, since the contents give the length.

part of player

// The counts cover all that was read, which includes a block on each side of the stretch.
pub data StretchReport { counts: Counts, samples_guessed: Size, samples_missing: Size }

// Whether the whole stretch was played with no guesses, as far as the decoders can tell.
pub fn StretchReport.is_intact(self) -> Bool { @samples_guessed == 0 and @samples_missing == 0 }

pub unique type StretchPlayer {
  // The album's bytes that it needs.
  pub readonly range: ByteRange,

  // The range is decoded as if it were a disc of its own, so this counts from its first block.
  wanted: Stretch,
  decoder: Decoder,

  // Between calls, this starts with the bytes of a frame that isn't whole yet.
  pending: [u8; batch.size] = [0; batch.size],
  held: Size = 0,
  window: Window = Window {},

  // All of the range's bytes so far. Only proofs have this, so it takes no memory.
  pub readonly given: Disc = proof_only([]),
} where held < frame_size

pub fn StretchPlayer.new(chosen: Stretch) -> StretchPlayer {
  StretchPlayer { range: chosen.range(), wanted: chosen.within_range(), decoder: Decoder.new() }
}

// What the decoders have seen so far.
pub fn StretchPlayer.counts(self) -> Counts { @decoder.counts }

// Takes any number of the album's bytes, from the start of the range on, and appends the samples
// that are ready. It ignores those beyond the range.
pub fn StretchPlayer.play(edit self, bytes: [u8], edit audio: Audio) {
  room = @range.size() - frame_size * @decoder.counts.frames - @held
  needed = bytes[..min(bytes.size, room)]
  @given = proof_only(@given + needed)
  frames = (@held + needed.size) / frame_size
  if frames == 0 {
    @pending[@held..@held + needed.size].copy_from(needed)
    @held += needed.size
    return
  }

  // The first batch has the held bytes, and is as short as it takes for the others to be full.
  count = (frames - 1) % batch.width + 1
  added = count * frame_size - @held
  @pending[@held..@held + added].copy_from(needed[..added])
  audio.reserve(frames * block_samples)
  @window.play_part(edit @decoder, @pending, count, @wanted, edit audio, @given)

  rest = needed[added..]
  for n in 0..rest.size / batch.size {
    whole = rest.chunk(n, batch.size)
    @window.play_part(edit @decoder, whole, batch.width, @wanted, edit audio, @given)
  }

  @held = rest.size % batch.size
  @pending[..@held].copy_from(rest[rest.size - @held..])
}

// Says how the stretch went. If the bytes stopped early, this first appends the last whole block.
pub fn StretchPlayer.finish(take self, edit audio: Audio) -> StretchReport {
  blocks = block_count(@decoder)
  track: Track = proof_only(playback.up_to(@given, @wanted.album_length))
  @window.marks[waiting] = all_bad
  @window.advance_part(1, blocks - waiting, @wanted, edit audio, track)
  StretchReport {
    counts: @decoder.counts,
    samples_guessed: @window.samples_guessed,
    samples_missing: @wanted.to - @wanted.reached(blocks),
  }
}

// Between batches, a stretch's window has the newest block, which waits to be smoothed from the
// next, and the one before it.
const waiting = 2

// Decodes the first `count` frames of a batch, and appends the wanted samples that are then ready.
fn Window.play_part(
  edit self,
  edit decoder: Decoder,
  bytes: [u8],
  count: Count,
  wanted: Stretch,
  edit audio: Audio,
  disc: Disc,
) {
  require bytes.size == batch.size

  oldest = block_count(decoder) - waiting
  decoder.decode_batch(
    bytes,
    count,
    edit @samples[waiting * block_samples..][..batch.sample_count],
    edit @marks[waiting..][..batch.width],
    disc,
  )

  @mark_from(wanted.album_length - block_samples * oldest, waiting + count)
  track: Track = proof_only(playback.up_to(disc, wanted.album_length))
  @advance_part(count, oldest, wanted, edit audio, track)
}

// Marks the samples from `end` on as bad, in the window's first few blocks. Padding and the end
// mark aren't audio, so they mustn't be neighbours in a guess.
inline fn Window.mark_from(edit self, end: Int, blocks: Size) {
  require blocks <= window

  for block in max(end / block_samples, 0)..blocks {
    first = max(end - block_samples * block, 0)
    @marks[block] |= all_bad >> first << first
  }
}

// Plays what's wanted of the `count` blocks after the oldest, and moves on by that many.
simd fn Window.advance_part(
  edit self,
  count: Count,
  oldest: Int,
  wanted: Stretch,
  edit audio: Audio,
  track: Track,
) {
  simd512.enable()
  from = wanted.reached(oldest + 1) - block_samples * oldest
  to = wanted.reached(oldest + 1 + count) - block_samples * oldest
  if from < to {
    tally(edit @samples_guessed, @emit_part(from, to, edit audio, track, proof_only(oldest)))
  }

  @marks.copy_items(count, 0, waiting)
  @samples.copy_items(count * block_samples, 0, waiting * block_samples)
}

// Does as `emit` does for the window's samples in from..to, which needn't be whole blocks.
inline fn Window.emit_part(
  self,
  from: Size,
  to: Size,
  edit audio: Audio,
  track: Track,
  oldest: ProofOnly<Int>,
) -> Size {
  require block_samples <= from < to <= block_samples * (batch.width + 1)

  (first, end) = (from / block_samples, to.ceil_div(block_samples))
  (before, after) = (from - first * block_samples, end * block_samples - to)
  start = audio.samples.size
  guessed = @emit(first, end, edit audio, track, oldest)
  if before == 0 and after == 0 { return guessed }

  audio.remove_last(after)
  audio.remove(start, before)
  audio.is_guessed[start..].count(it => it)
}
