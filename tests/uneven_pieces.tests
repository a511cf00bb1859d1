// What each player has given after pieces that stop just before, on and just after a frame's end.

import jukebox { Contents, Player, Stretch, StretchPlayer, record }
import ../helpers { ramp, three_track_album, three_tracks }
import ../piecemeal { Piecemeal, play_in_pieces }

const sizes = [14_335, 0, 1, 575, 577, 4097]
const frames = [223, 223, 224, 232, 242, 306]

test "a player keeps 223 frames behind, and finishes with all but the last block" {
  bytes = record(ramp(441_000))[..sizes.sum()].list()
  Piecemeal { audio, report, progress, .. } =
    play_in_pieces(() => Player.new(), bytes, n => sizes[n])
  expect progress.map(so_far => so_far.frames) == frames.list()
  expect progress.map(so_far => so_far.samples) == [0, 0, 24, 216, 456, 1992]
  expect audio.samples == ramp(2040) and not audio.is_guessed.has(true)
  expect report.samples_guessed == 0 and not report.is_end_found
}

test "a stretch's player keeps one block back, and finishes with it" {
  chosen = Stretch.of(Contents.of(three_tracks()), 2)
  expect StretchPlayer.new(chosen).range.start == 598_784

  bytes = three_track_album()[598_784..][..sizes.sum()].list()
  Piecemeal { audio, report, progress, .. } =
    play_in_pieces(() => StretchPlayer.new(chosen), bytes, n => sizes[n])
  expect progress.map(so_far => so_far.frames) == frames.list()
  expect progress.map(so_far => so_far.samples) == [16, 16, 40, 232, 472, 2008]
  expect audio.samples == ramp(202_032)[200_000..] and not audio.is_guessed.has(true)
  expect report.samples_guessed == 0 and report.samples_missing == 238_968
}
