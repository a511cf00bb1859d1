// Records albums and lists their tracks, through the package's public interface.

import jukebox { AlbumRecorder, Track, play, read_contents, record, record_album }
import random
import ../helpers { add_three_errors, four_track_album, four_tracks, pieces, ramp, untitled }
import ../plain

fn full_list() -> List<Track> {
  List.filled_by(99, i => Track { title: "Track {i} ".pad_end(64, '~'), length: 2 * i })
}

test "an album is a lead-in, and then the plain disc of its samples" {
  album = four_track_album()
  expect album.size == 314_880 and album.last_items(249_344) == record(ramp(88_190))
  expect read_contents(album)?.tracks == four_tracks()
  expect read_contents(album[..jukebox.lead_in_size])?.tracks == four_tracks()
}

test "an album matches the plain version" {
  expect record_album(full_list(), ramp(99 * 98)) == plain.record_album(full_list(), ramp(99 * 98))
}

test "an album is the same however its samples are divided" (sizes: List<u8>) {
  (tracks, samples) = (untitled([100, 0, 26, 874]), ramp(1000))
  var album = List<u8>()
  var writer = AlbumRecorder.new(tracks, edit album)
  for (start, end) in pieces(samples.size, sizes) { writer.record(samples[start..end], edit album) }
  writer.finish(edit album)
  expect album == record_album(tracks, samples)
}

test "99 long titles survive a scratch of 20,000 bytes, and three wrong bytes in each other frame" {
  var rng = random.new(1)
  var album = record_album(full_list(), ramp(99 * 98))
  start = each(0, 22_222, 45_536)
  album[start..start + 20_000].copy_from(each(List.filled(20_000, u8(0)), rng.bytes(20_000)))
  add_three_errors(edit album[..65_536], start, start + 20_000, edit rng)
  expect read_contents(album)?.tracks == full_list()
}

test "without its lead-in an album has no contents, but still plays as a plain disc" {
  var album = record_album(full_list(), ramp(99 * 98))
  expect read_contents(album[..65_535]) is none
  album[..65_536].fill(0)
  expect read_contents(album) is none
  (audio, report) = play(album[65_536..])
  expect audio.samples == ramp(99 * 98) and report.is_intact()
}

test "a plain disc has no contents, even if its audio is a lead-in" {
  samples = each(ramp(88_190), four_track_album().load_le16s(n => i16.wrap(n)))
  expect read_contents(record(samples)) is none
}

test "a bad list, or the wrong number of samples, is an error" {
  expect record_album([], []) fails :no_tracks
  expect record_album(untitled(List.filled(100, 0)), []) fails :too_many_tracks
  expect record_album([Track { title: "a".repeat(65), length: 0 }], []) fails :title_too_long(0)
  expect record_album(untitled([3]), ramp(3)) fails :bad_length(0)
  expect record_album(four_tracks(), ramp(88_188)) fails :too_few_samples
  expect record_album(four_tracks(), ramp(88_192)) fails :too_many_samples
}

test "an error says which track is at fault" {
  var printed = ""
  _ = record_album(untitled([2, 3]), ramp(5)) catch e { printed = "{e}" }
  expect printed == "track 1 has an odd or negative number of samples"
}

test "what's refused writes nothing, and the recorder can go on" {
  var album = List<u8>()
  expect AlbumRecorder.new(untitled([3]), edit album) fails :bad_length(0)
  var writer = AlbumRecorder.new(untitled([100]), edit album)
  writer.record(ramp(60), edit album)
  expect writer.record(ramp(41), edit album) fails :too_many_samples
  writer.record(ramp(100)[60..], edit album)
  writer.finish(edit album)
  expect album == record_album(untitled([100]), ramp(100))
}
