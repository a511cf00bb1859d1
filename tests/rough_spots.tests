// Finds the rough spots of damaged discs and albums, through the package's public interface.

import jukebox { Audio, Contents, Player, Spot, Stretch, StretchPlayer, StretchReport }
import jukebox { play, record }
import ../helpers { ramp, three_track_album, untitled }
import ../piecemeal { play_in_pieces }

fn the_disc() -> List<u8> { record(ramp(441_000)) }

fn scratch(edit disc: [u8], offsets: [Int]) {
  for offset in offsets { disc[offset..][..5000].fill(0) }
}

fn nick(edit disc: [u8], frame: Size) {
  for step in [0, 4, 8, 12, 16, 20, 24, 28, 220] { disc.chunk(frame + step, 64).fill(0) }
}

fn spot(first: Size, last: Size, guessed: Size) -> Spot { Spot { first, last, guessed } }

test "an undamaged disc has no spots, and nor has one that's fully repaired" {
  var disc = the_disc()
  expect disc.size == 1_190_144 and play(disc).1.spots.is_empty()
  disc[100_000..][..1900].fill(0)
  expect play(disc).1.spots.is_empty()
}

test "one scratch makes one spot" {
  var disc = the_disc()
  scratch(edit disc, [100_000])
  expect play(disc).1.spots == [spot(32_983, 38_608, 1832)]
}

test "scratches within a second share a spot, even if the disc is given a byte at a time" {
  var disc = the_disc()
  scratch(edit disc, [100_000, 160_000, 700_000])
  (_, report) = play(disc)
  expect report.samples_guessed == 5496
  expect report.spots == [spot(32_983, 61_120, 3664), spot(257_983, 263_608, 1832)]
  expect play_in_pieces(() => Player.new(), disc, _ => 1).report == report
}

test "nicks with a second of good sound between them are two spots, and closer ones are one" {
  var apart = the_disc(), closer = the_disc()
  for frame in [1020, 4696] { nick(edit apart, frame) }
  for frame in [1020, 4695] { nick(edit closer, frame) }
  expect play(apart).1.spots == [spot(24_480, 24_503, 5), spot(112_704, 112_727, 5)]
  expect play(closer).1.spots == [spot(24_480, 112_703, 10)]
}

test "a scratch that takes the end mark makes a spot at the end" {
  var disc = the_disc()
  scratch(edit disc, [1_182_000])
  (_, report) = play(disc)
  expect not report.is_end_found and report.spots == [spot(438_727, 440_998, 772)]
}

test "silence that might be padding makes a spot, though no block fails" {
  disc = record(List.filled(100, i16(0)))
  (audio, report) = play(disc[..disc.size - 1])
  expect audio.samples.size == 96 and not report.is_end_found and report.counts.blocks_failed == 0
  expect report.spots == [spot(73, 95, 23)] and report.samples_guessed == 23
}

test "what's already in the caller's buffer is in no spot, and moves none" {
  var disc = the_disc(), player = Player.new()
  scratch(edit disc, [100_000])
  var audio = play(disc).0
  player.play(disc, edit audio)
  expect player.finish(edit audio).spots == [spot(32_983, 38_608, 1832)]
}

fn scratched_album() -> List<u8> {
  var album = three_track_album()
  scratch(edit album[jukebox.lead_in_size..], [100_000, 160_000, 700_000])
  album
}

fn report_on(album: [u8], track: Int, skip: Int = 0, last: Int? = none) -> StretchReport {
  contents = jukebox.read_contents(album) else panic("it has contents")
  jukebox.play_stretch(album, Stretch.of(contents, track, skip, last)).1
}

test "a spot may run across a join, and a track has its part of it at the same place" {
  album = scratched_album()
  expect report_on(album, 0, last: 2).spots
    == [spot(32_983, 61_120, 3664), spot(257_983, 263_608, 1832)]
  expect report_on(album, 0).spots == [spot(32_983, 38_608, 1832)]
  expect report_on(album, 1).spots == [spot(55_495, 61_120, 1832)]
  expect report_on(album, 2).spots == [spot(257_983, 263_608, 1832)]
}

test "a stretch that starts inside a track has no spots from before its start" {
  album = scratched_album()
  expect report_on(album, 2, skip: 60_000).spots == [spot(260_002, 263_608, 1130)]
  expect report_on(album, 1, skip: 100_000).spots.is_empty()
}

test "missing samples are in no spot" {
  report = report_on(scratched_album()[..775_536], 2)
  expect report.samples_missing == 180_048 and report.spots == [spot(257_983, 260_949, 958)]
}

test "a spot may lie at the very end of the longest album that contents can claim" {
  end = Size.largest()
  forged = Contents.of(untitled([end - 100, 100]))
  var player = StretchPlayer.new(Stretch.of(forged, 1)), audio = Audio.new()
  player.play(List.filled(player.range.size(), u8(0)), edit audio)
  expect player.finish(edit audio).spots == [spot(end - 100, end - 1, 100)]
}
