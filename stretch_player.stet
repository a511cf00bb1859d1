// Turns one range of an album's bytes back into a stretch of its samples.

import ./audio { Audio }
import ./decoder { Counts, Disc }
import ./decoding { blocks_in }
import ./intake { Intake }
import ./layout { block_samples, frame_size }
import ./playback { guess_count, guesses, up_to }
import ./reports { StretchReport }
import ./spots
import ./stretch { ByteRange, Span, Stretch }
import ./stretch_window { StretchWindow }

pub unique type StretchPlayer {
  // The stretch that was chosen.
  pub readonly wanted: Stretch,

  // The album's bytes that it needs.
  pub readonly range: ByteRange,

  // The range is decoded as if it were a disc of its own, so this counts from its first block.
  internal readonly span: Span,
  intake: Intake,
  window: StretchWindow,

  // All of the range's bytes so far. Only proofs have this, so it takes no memory.
  pub readonly given: Disc = proof_only([]),
}
  claim @intake.is_reading(@given, []) and @given.size <= @range.end - @range.start
  claim @window.is_playing(@span, up_to(@given, @span.album_length), @intake.blocks())

// The recording as far as it has been decoded, from the range's first block on.
internal spec fn StretchPlayer.signal(self) -> [i16?] { up_to(@given, @span.album_length) }

// The public name for that, which an importer's claims may use. It has nothing to do with a Track.
pub spec fn StretchPlayer.track(self) -> [i16?] { @signal() }

// Where the stretch starts, counting through the whole album.
pub spec fn StretchPlayer.start(self) -> Int { @window.log.start }

// How far it has played. The newest block waits for the next.
pub spec fn StretchPlayer.place(self) -> Int { @span.place_after(blocks_in(@given) - 1) }

pub fn StretchPlayer.new(chosen: Stretch) -> StretchPlayer {
  claim result.wanted == chosen
  claim result.range == chosen.range() and result.span == chosen.within_range()
  claim result.given.size == 0 and result.start() == chosen.from

  StretchPlayer {
    wanted: chosen,
    range: chosen.range(),
    span: chosen.within_range(),
    intake: Intake.new(),
    window: StretchWindow.new(chosen.from),
  }
}

// What the decoders have seen so far.
pub fn StretchPlayer.counts(self) -> Counts {
  claim result.frames == @given.size / frame_size and result.are_for(@given)

  @intake.counts()
}

// Takes any number of the album's bytes, from the start of the range on, and appends the samples
// that are ready. It ignores those beyond the range.
pub fn StretchPlayer.play(edit self, bytes: [u8], edit audio: Audio) {
  claim @wanted == old @wanted
  claim @range == old @range and @span == old @span and @start() == (old self).start()
  claim @given == old @given + bytes[..min(bytes.size, @range.end - @range.start - old @given.size)]
  claim audio.adds(old audio, @signal(), (old self).place(), @place())
  claim terminates

  needed = bytes[..min(bytes.size, @range.size() - @intake.size())]
  @given = proof_only(@given + needed)
  proof intake.reading_goes_on(@intake, old @given, needed)
  proof stretch_window.playing_goes_on(@window, @span, old @given, @given)
  spec signal = up_to(@given, @span.album_length)
  spec from = (old self).place()
  audio.reserve(@intake.frames_in(needed) * block_samples)
  var rest = needed
  while @intake.frames_in(rest) > 0 {
    // The window keeps up with the intake, and has played all but the newest block.
    invariant @intake.is_reading(@given, rest)
      and @window.is_playing(@span, signal, @intake.blocks())
    invariant audio.adds(old audio, signal, from, @span.place_after(@intake.blocks() - 1))
    decreases rest.size

    taken = @window.play(edit @intake, rest, @span, edit audio, @given)
    rest = rest[taken..]
  }

  @intake.hold(rest, @given)
}

// Says how the stretch went. If the bytes stopped early, this first appends the last whole block.
pub fn StretchPlayer.finish(take self, edit audio: Audio) -> StretchReport {
  spec end = (old @span).place_after(blocks_in(old @given))
  claim audio.adds(old audio, @signal(), @place(), end)
  claim result.samples_guessed == guess_count(@signal(), @span.from, end)
  claim spots.are_for(result.spots, guesses(@signal(), @span.from, end), (old self).start())
  claim result.samples_missing == @span.to - end
  claim result.counts.frames == @given.size / frame_size and result.counts.are_for(@given)
  claim terminates

  counts = @counts()
  blocks = @intake.blocks()
  @window.finish(blocks, @span, edit audio, proof_only(@signal()))
  StretchReport {
    counts,
    samples_guessed: @window.log.total,
    samples_missing: @span.to - @span.reached(blocks),
    spots: @window.log.spots,
  }
}
