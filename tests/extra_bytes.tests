// Plays discs that are followed by other bytes, as they are when they're stored in sectors.

import jukebox { Audio, Player, Report, play, record }

fn ramp(count: Size = 88_200) -> List<i16> { List.filled_by(count, i => i16(i % 2000)) }

fn zeros(count: Size) -> List<u8> { List.filled(count, u8(0)) }

fn play_by(disc: [u8], piece_size: Size) -> (Audio, Report) {
  var player = Player.new(), audio = Audio.new()
  for piece in disc.chunks(piece_size) { player.play(piece, edit audio) }
  report = player.finish(edit audio)
  (audio, report)
}

fn expect_intact(played: (Audio, Report), samples: [i16]) {
  (audio, report) = played
  expect audio.samples.size == samples.size and report.is_intact()
  expect audio.samples == samples and not audio.is_guessed.has(true)
}

fn expect_no_end(disc: [u8], size: Size, guessed: Size) {
  (audio, report) = play(disc)
  expect audio.samples.size == size and report.samples_guessed == guessed
  expect not report.is_end_found
}

// Audio that looks like the end mark of a recording of this many samples.
fn imitation(count: Size) -> List<i16> {
  var bytes = concat(["Scratchproof Jukebox: end of recording. "])
  bytes.put_le64(u64(count))
  bytes.load_le16s(n => i16.wrap(n))
}

test "a disc that's padded to a whole sector plays exactly, and its padding is counted" {
  played = play(record(ramp()) + zeros(512))
  expect_intact(played, ramp())
  expect played.1.counts.frames == 3904 and played.1.counts.frames_distrusted == 8
}

test "4,095 extra bytes aren't played, however they're divided" {
  disc = record(ramp())
  longer = disc + each(List.filled(4095, u8(255)), disc[..4095].list())
  played = play_by(longer, each(1, 2048, longer.size))
  expect_intact(played, ramp())
  expect played.1 == play(longer).1
}

test "4,096 extra bytes are too many, and the end isn't found" {
  expect_no_end(record(ramp()) + zeros(4096), 89_736, 23)
}

test "an empty recording stays empty when it's padded" {
  var disc = record([])
  disc.grow_to(14_336, 0)
  expect_intact(play(disc), [])
}

test "a scratched disc plays the same with padding as without" {
  var disc = record(ramp(88_191))
  disc[90_000..95_000].fill(0)
  (alone, _) = play(disc)
  (audio, report) = play(disc + zeros(each(0, 2000)))
  expect audio.samples.size == 88_191 and report.samples_guessed == 1832 and report.is_end_found
  expect audio.samples == alone.samples and audio.is_guessed == alone.is_guessed
}

test "audio that imitates an end mark is all played, with padding or without" {
  samples = List.filled(24, i16(1000)) + imitation(24) + List.filled(240, i16(0))
  expect_intact(play(record(samples) + zeros(each(0, 512))), samples)
}

test "if the end mark is ruined, padding can't be told from audio" {
  var disc = record(ramp())
  disc[241_344..246_344].fill(0)
  expect_no_end(disc, 88_200, 748)
  expect_no_end(disc + zeros(512), 88_392, 821)
}

test "a disc without its last byte loses its last block" {
  disc = record(ramp())
  short = disc[..disc.size - 1]
  expect_no_end(short, 88_176, 0)
  expect play(short).0.samples == ramp(88_176)
}
