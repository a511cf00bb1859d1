// What each player has given out after pieces that stop just before, on and just after a frame's
// end.

import jukebox { Audio, Contents, Player, Stretch, StretchPlayer, record }
import ../helpers { ramp, three_track_album, three_tracks }

const sizes = [14_335, 0, 1, 575, 577, 4097]
const frames = [223, 223, 224, 232, 242, 306]

test "a player keeps 223 frames behind, and finishes with all but the last block" {
  disc = record(ramp(441_000))
  played = [0, 0, 24, 216, 456, 1992]
  var player = Player.new(), audio = Audio.new(), at = 0
  for i, size in sizes {
    player.play(disc[at..at + size], edit audio)
    at += size
    expect player.counts().frames == frames[i] and audio.samples.size == played[i]
  }

  report = player.finish(edit audio)
  expect audio.samples == ramp(2040) and not audio.is_guessed.has(true)
  expect report.samples_guessed == 0 and not report.is_end_found
}

test "a stretch's player keeps one block back, and finishes with it" {
  album = three_track_album()
  played = [16, 16, 40, 232, 472, 2008]
  var player = StretchPlayer.new(Stretch.of(Contents.of(three_tracks()), 2)), audio = Audio.new()
  var at = player.range.start
  expect at == 598_784
  for i, size in sizes {
    player.play(album[at..at + size], edit audio)
    at += size
    expect player.counts().frames == frames[i] and audio.samples.size == played[i]
  }

  report = player.finish(edit audio)
  expect audio.samples == ramp(202_032)[200_000..] and not audio.is_guessed.has(true)
  expect report.samples_guessed == 0 and report.samples_missing == 238_968
}
