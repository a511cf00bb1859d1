// Turns the bytes of a disc back into a stream of samples.

import ./audio { Audio }
import ./decoder { Counts, Disc }
import ./disc_window { DiscWindow, played }
import ./intake { Intake }
import ./layout { block_samples, frame_size }
import ./playback { decoded, ready }
import ./reports { Report }

pub unique type Player {
  intake: Intake,
  window: DiscWindow,

  // All of the disc's bytes so far. Only proofs have this, so it takes no memory.
  pub readonly given: Disc = proof_only([]),
}
  claim @intake.is_reading(@given, [])
  claim @window.is_at(decoded(@given), @intake.blocks())
  claim @window.has_end(decoded(@given), @intake.blocks())
  claim @window.log.start == 0

pub fn Player.new() -> Player {
  claim result.given.size == 0

  Player { intake: Intake.new(), window: DiscWindow.new() }
}

// What the decoders have seen so far.
pub fn Player.counts(self) -> Counts {
  claim result.frames == @given.size / frame_size and result.are_for(@given)

  @intake.counts()
}

// Takes any number of the disc's bytes, and appends the samples that are ready.
pub fn Player.play(edit self, bytes: [u8], edit audio: Audio) {
  claim @given == old @given + bytes

  // Each call plays on from where the last one stopped, so each block comes once, and in order.
  claim audio.adds(old audio, decoded(@given), ready(old @given), ready(@given))
  claim terminates

  @given = proof_only(@given + bytes)
  proof intake.reading_goes_on(@intake, old @given, bytes)
  proof disc_window.window_stays_right(@window, old @given, @given)
  audio.reserve(@intake.frames_in(bytes) * block_samples)
  var rest = bytes
  while @intake.frames_in(rest) > 0 {
    // The window keeps up with the intake, but only finds the end in a call's last batch.
    invariant @intake.is_reading(@given, rest) and @window.is_at(decoded(@given), @intake.blocks())
    invariant @window.has_end(decoded(@given), @intake.blocks()) or @intake.has_full_batches(rest)
    invariant ready(old @given) <= played(@intake.blocks() - @window.extra)
    invariant audio.adds(
      old audio,
      decoded(@given),
      ready(old @given),
      played(@intake.blocks() - @window.extra),
    )
    decreases rest.size

    taken = @window.play(edit @intake, rest, edit audio, @given)
    rest = rest[taken..]
  }

  @intake.hold(rest, @given)
}

// Appends the last samples, and says how the whole disc went.
pub fn Player.finish(take self, edit audio: Audio) -> Report {
  spec signal = playback.whole(old @given)
  claim audio.adds(old audio, signal, ready(@given), signal.size)
  claim result.is_for(@given)
  claim terminates

  counts = @counts()
  blocks = @intake.blocks() - @window.extra
  is_end_found = @window.finish(blocks, edit audio, proof_only(decoded(@given)))
  Report { counts, samples_guessed: @window.log.total, is_end_found, spots: @window.log.spots }
}
