// Plays stretches of albums, through the package's public interface.

import jukebox { Audio, Contents, Counts, Stretch, StretchPlayer, StretchReport }
import jukebox { play_stretch, read_contents, record_album }
import ../helpers { expect_intact, four_track_album, imitation, ramp, three_track_album, untitled }
import ../piecemeal { play_in_pieces }

fn contents_of(album: [u8]) -> Contents { read_contents(album) else panic("it has contents") }

// Also checks that it's the same when it's given a byte at a time.
fn play_track(album: [u8], track: Int, skip: Int = 0, last: Int? = none) -> (Audio, StretchReport) {
  chosen = Stretch.of(contents_of(album), track, skip, last)
  bytes = album[min(StretchPlayer.new(chosen).range.start, album.size)..]
  by_byte = play_in_pieces(() => StretchPlayer.new(chosen), bytes, _ => 1)
  (audio, report) = play_stretch(album, chosen)
  expect by_byte.counts == report.counts and by_byte.report == report
  expect by_byte.audio.samples == audio.samples and by_byte.audio.is_guessed == audio.is_guessed
  expect report.samples_guessed == audio.is_guessed.count(it => it)
  (audio, report)
}

test "each track plays exactly, and so do all four as one stretch" {
  (album, samples) = (four_track_album(), ramp(88_190))
  expect_intact(play_track(album, 0), samples[..30_010])
  expect_intact(play_track(album, 1), [])
  expect_intact(play_track(album, 2), samples[30_010..35_000])
  expect_intact(play_track(album, 3), samples[35_000..])
  expect_intact(play_track(album, 0, last: 3), samples)
  expect_intact(play_track(album, 2, skip: 4990), [])
}

test "a stretch that starts inside a track plays from just its range, before it's finished" {
  album = four_track_album()
  var player = StretchPlayer.new(Stretch.of(contents_of(album), 2, skip: 1000)), audio = Audio.new()
  range = player.range
  player.play(album[range.start..range.end], edit audio)
  expect range.size() <= 30_640
    and audio.samples.size == 3990
    and audio.samples[..2] == [1010, 1011]

  report = player.finish(edit audio)
  expect_intact((audio, report), ramp(35_000)[31_010..])
  expect report.counts == Counts { frames: range.size() / 64 }
}

test "a player shows the stretch that was chosen, which can be played again" {
  album = three_track_album()
  player = StretchPlayer.new(Stretch.of(contents_of(album), 2))
  expect (player.wanted.from, player.wanted.to) == (200_000, 441_000)
  expect_intact(play_stretch(album, player.wanted), ramp(441_000)[200_000..])
}

test "a scratch over a join is smoothed as one recording" {
  var album = four_track_album()
  album[155_536..160_536].fill(0)
  expect play_track(album, 0, last: 3).1.samples_guessed == 1832
  expect play_track(album, 0).1.samples_guessed == 210
  expect_intact(play_track(album, 3), ramp(88_190)[35_000..])

  (audio, report) = play_track(album, 2)
  expect report.samples_guessed == 1622 and not report.is_intact()
  expect audio.samples[..4] == [10, 11, 12, 13]
  expect audio.is_guessed[..4] == [false, true, false, false]

  (later, later_report) = play_track(album, 2, skip: 2008)
  expect later_report.samples_guessed == 925 and later.samples[..4] == [18, 19, 20, 21]
  expect later.is_guessed[..4] == [true, false, false, false]
}

test "a ruined end mark doesn't change the last track's length, and nor do bytes after it" {
  var album = four_track_album()
  album[306_880..311_880].fill(0)
  album.grow_by(each(0, 10_000), 0)
  (audio, report) = play_track(album, 3)
  expect audio.samples.size == 53_190 and report.samples_guessed == 745
  expect report.samples_missing == 0 and audio.samples.last_items(4) == [186, 187, 188, 189]
  expect audio.is_guessed.last_items(4) == [true, false, false, false]
}

test "if the bytes stop early, the rest of a stretch is missing" {
  (album, samples) = (four_track_album()[..200_000].list(), ramp(88_190))
  expect_intact(play_track(album, 0), samples[..30_010])
  expect_intact(play_track(album, 2), samples[30_010..35_000])

  (audio, report) = play_track(album, 3)
  expect audio.samples == samples[35_000..][..10_144] and not report.is_intact()
  expect report.samples_guessed == 0 and report.samples_missing == 43_046
  expect play_track(album, 3, skip: 50_000).1.samples_missing == 3190
}

test "without the album's last byte, every track is intact" {
  expect play_track(four_track_album()[..314_879], each(0..4)).1.is_intact()
}

test "audio that imitates an end mark is all played, even if the real one is cut off" {
  samples = List.filled(24, i16(1000)) + imitation(24) + List.filled(240, i16(0))
  album = record_album(untitled([288]), samples)
  expect_intact(play_track(album[..album.size - each(0, 64)], 0), samples)
}

test "an album with no samples plays nothing" {
  expect_intact(play_track(record_album(untitled([0, 0]), []), 0, last: 1), [])
}

test "contents that claim far more than the album has only make samples missing" {
  forged = Contents.of(untitled([Size.largest() - 2, 2]))
  (audio, report) = play_stretch(four_track_album(), Stretch.of(forged, 0, last_track: 1))
  expect audio.samples.size == 88_224 and report.samples_missing == Size.largest() - 88_224
  expect play_stretch(four_track_album(), Stretch.of(forged, 1)).1.samples_missing == 2
}
