// Plays a disc or a stretch a piece at a time, for the tests.

import ./jukebox { Audio, Counts }
import ./player { Player }
import ./reports { Report, StretchReport }
import ./stretch_player { StretchPlayer }

pub trait AnyPlayer {
  type Report: Equal
  play(edit self, bytes: [u8], edit audio: Audio)
  counts(self) -> Counts
  finish(take self, edit audio: Audio) -> Self.Report
}

pub Player is AnyPlayer {
  fn play(edit self, bytes: [u8], edit audio: Audio) { Player.play(edit self, bytes, edit audio) }
  fn counts(self) -> Counts { Player.counts(self) }
  fn finish(take self, edit audio: Audio) -> Report { Player.finish(self, edit audio) }
}

pub StretchPlayer is AnyPlayer {
  fn play(edit self, bytes: [u8], edit audio: Audio) {
    StretchPlayer.play(edit self, bytes, edit audio)
  }

  fn counts(self) -> Counts { StretchPlayer.counts(self) }
  fn finish(take self, edit audio: Audio) -> StretchReport {
    StretchPlayer.finish(self, edit audio)
  }
}

// How much a player has been given, has counted and has played, in all.
pub data Progress { bytes: Int, frames: Int, samples: Int }

// `progress` has an entry for each piece, and `counts` is from just before `finish`.
pub data Piecemeal<R> { audio: Audio, report: R, progress: List<Progress>, counts: Counts }

// Plays the bytes in pieces, of which the nth has `size_of(n)` bytes, and then finishes.
//
// A caller may let its buffer grow, or empty it after each piece. This does both, with a player
// for each, and expects them to give the same.
pub fn play_in_pieces<P: AnyPlayer>(
  new_player: fn() -> P,
  bytes: [u8],
  size_of: fn(Int) -> Int,
) -> Piecemeal<P.Report> {
  var player = new_player(), audio = Audio.new()
  var twin = new_player(), emptied = Audio.new()
  var progress = List<Progress>(), at = 0
  while at < bytes.size {
    (start, end) = (audio.samples.size, min(at + size_of(progress.size), bytes.size))
    player.play(bytes[at..end], edit audio)
    twin.play(bytes[at..end], edit emptied)
    expect_ending(audio, start, emptied)
    emptied.clear()
    at = end
    progress.push(Progress {
      bytes: at,
      frames: player.counts().frames,
      samples: audio.samples.size,
    })
  }

  (start, counts) = (audio.samples.size, player.counts())
  report = player.finish(edit audio)
  expect twin.finish(edit emptied) == report
  expect_ending(audio, start, emptied)
  Piecemeal { audio, report, progress, counts }
}

fn expect_ending(audio: Audio, start: Int, ending: Audio) {
  expect audio.samples[start..] == ending.samples and audio.is_guessed[start..] == ending.is_guessed
}
