// The window of a stretch. It never looks for an end mark, since the contents give the length.

part proofs/stretch_window

import cpu/simd512
import ./audio { Audio }
import ./batch { Count }
import ./decoder { Disc }
import ./decoding { blocks_in }
import ./intake { BlockCount, ByteCount, Intake }
import ./layout { block_samples }
import ./playback { decoded, guesses, up_to }
import ./spots { GuessLog }
import ./stretch { Span }
import ./window { Signal, Window }

// Between batches, it has the newest block, which waits to be smoothed from the next, and the one
// before it.
const waiting = 2

pub type StretchWindow { latest: Window, pub readonly log: GuessLog }

// `start` is the place of the stretch's first sample, counting through the whole album.
pub fn StretchWindow.new(start: Size) -> StretchWindow {
  claim result.log.start == start
  claim every span: Span {
    result.is_playing(span, up_to([], span.album_length), blocks_in([]))
  }

  StretchWindow { latest: Window.new(), log: GuessLog.new(start) }
}

// Decodes one batch, appends the wanted samples that are then ready, and returns how many bytes it
// took.
pub fn StretchWindow.play(
  edit self,
  edit intake: Intake,
  bytes: [u8],
  span: Span,
  edit audio: Audio,
  disc: Disc,
) -> ByteCount {
  require intake.frames_in(bytes) > 0
  spec before = (old intake).blocks()
  spec recorded = up_to(disc, span.album_length)
  proved require intake.is_reading(disc, bytes) and @is_playing(span, recorded, before)
  claim result <= bytes.size and intake.is_reading(disc, bytes[result..])
  claim @is_playing(span, recorded, intake.blocks()) and before < intake.blocks()
  claim @log.start == old @log.start
  claim audio.adds(
    old audio,
    recorded,
    span.place_after(before - 1),
    span.place_after(intake.blocks() - 1),
  )

  oldest = intake.blocks() - waiting
  taken = @latest.fill(waiting, edit intake, bytes, disc)
  spec unmarked = @latest
  @latest.mark_from(span.album_length - block_samples * oldest, waiting + taken.frames)
  proof window_is_filled(
    old @latest,
    unmarked,
    @latest,
    taken.frames,
    disc,
    span.album_length,
    before,
  )
  @advance(taken.frames, oldest, span, edit audio, proof_only(recorded))
  taken.bytes
}

// Appends what's wanted of the last of this many blocks, as the end of the recording.
pub fn StretchWindow.finish(
  edit self,
  blocks: BlockCount,
  span: Span,
  edit audio: Audio,
  signal: Signal,
) {
  proved require @is_playing(span, signal, blocks) and signal.size <= 24 * max(blocks, 0)
  claim audio.adds(old audio, signal, span.place_after(blocks - 1), span.place_after(blocks))
  claim @log.given == guesses(signal, span.from, span.place_after(blocks))
  claim @log.start == old @log.start

  @latest.mark_from(waiting * block_samples, waiting + 1)
  @advance(1, blocks - waiting, span, edit audio, signal)
}

// Plays what's wanted of the `count` blocks after the oldest, and moves on by that many.
simd fn StretchWindow.advance(
  edit self,
  count: Count,
  oldest: Int,
  span: Span,
  edit audio: Audio,
  signal: Signal,
) {
  require -Size.largest() <= oldest < Size.largest() - count
  proved require @latest.holds(signal, oldest, waiting + count)
  proved require @log.given == guesses(signal, span.from, span.place_after(oldest + 1))
  claim @is_playing(span, signal, oldest + waiting + count) and @log.start == old @log.start
  claim audio.adds(
    old audio,
    signal,
    span.place_after(oldest + 1),
    span.place_after(oldest + 1 + count),
  )

  simd512.enable()
  from = span.reached(oldest + 1) - block_samples * oldest
  to = span.reached(oldest + 1 + count) - block_samples * oldest
  if from < to {
    @latest.play(from, to, edit audio, edit @log, signal, proof_only(oldest))
  }

  @latest.move_on(count, waiting, signal, proof_only(oldest))

  // These guesses join those that came before.
  proof playback.stretches_join(signal, span.from, 24 * oldest + from, 24 * oldest + to)
}
