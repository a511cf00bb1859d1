// Plays discs that are followed by other bytes, as they are when they're stored in sectors.

import jukebox { Audio, Player, Report, play, record }
import random
import ../helpers { expect_intact, imitation, noise, ramp }
import ../piecemeal { play_in_pieces }

fn one_second() -> List<i16> { ramp(88_200) }

fn zeros(count: Size) -> List<u8> { List.filled(count, u8(0)) }

fn expect_no_end(disc: [u8], size: Size, guessed: Size) {
  (audio, report) = play(disc)
  expect audio.samples.size == size and report.samples_guessed == guessed
  expect not report.is_end_found
}

test "a disc that's padded to a whole sector plays exactly, and its padding is counted" {
  played = play(record(one_second()) + zeros(512))
  expect_intact(played, one_second())
  expect played.1.counts.frames == 3904 and played.1.counts.frames_distrusted == 8
}

test "4,095 extra bytes aren't played, however they're divided" {
  disc = record(one_second())
  longer = disc + each(List.filled(4095, u8(255)), disc[..4095].list())
  size = each(1, 2048, longer.size)
  played = play_in_pieces(() => Player.new(), longer, _ => size)
  expect_intact((played.audio, played.report), one_second())
  expect played.report == play(longer).1
}

test "4,096 extra bytes are too many, and the end isn't found" {
  expect_no_end(record(one_second()) + zeros(4096), 89_736, 23)
}

test "an empty recording stays empty when it's padded" {
  var disc = record([])
  disc.grow_to(14_336, 0)
  expect_intact(play(disc), [])
}

test "a scratched disc plays the same with padding as without" {
  var disc = record(ramp(88_191))
  disc[90_000..95_000].fill(0)
  (alone, _) = play(disc)
  (audio, report) = play(disc + zeros(each(0, 2000)))
  expect audio.samples.size == 88_191 and report.samples_guessed == 1832 and report.is_end_found
  expect audio.samples == alone.samples and audio.is_guessed == alone.is_guessed
}

test "audio that imitates an end mark is all played, with padding or without" {
  samples = List.filled(24, i16(1000)) + imitation(24) + List.filled(240, i16(0))
  expect_intact(play(record(samples) + zeros(each(0, 512))), samples)
}

test "if the end mark is ruined, padding can't be told from audio" {
  var disc = record(one_second())
  disc[241_344..246_344].fill(0)
  expect_no_end(disc, 88_200, 748)
  expect_no_end(disc + zeros(512), 88_392, 821)
}

test "a disc without its last byte loses its last block" {
  disc = record(one_second())
  short = disc[..disc.size - 1]
  expect_no_end(short, 88_176, 0)
  expect play(short).0.samples == ramp(88_176)
}

test "any number of extra frames is dropped, even with guesses beside the padding" {
  var rng = random.new(1)
  var disc = record(noise(each(1, 25, 1560, 1607), edit rng))
  start = disc.size - 221 * 64 - 2000
  disc[max(start, 0)..start + 4000].fill(0)
  (alone, report) = play(disc)
  expect report.is_end_found
    and (alone.samples.size < 100 or alone.is_guessed.last_items(72).has(true))
  for frames in 0..64 {
    (audio, stored) = play(disc + rng.bytes(64 * frames + rng.below(64)))
    expect audio.samples == alone.samples and audio.is_guessed == alone.is_guessed
    expect stored == Report { ..report, counts: stored.counts }
  }
}

// The first of the two cases that the bytes can't settle.
test "if the real end mark is lost, an imitation among the last 64 blocks ends the recording" {
  blocks_after = each(0, 62, 63)
  samples = ramp(48) + imitation(40) + ramp(24 * blocks_after)
  var disc = record(samples)
  for step in 0..9 { disc.chunk(3 + blocks_after + 4 * step, 64).fill(0) }
  (audio, report) = play(disc)
  expect report.is_end_found == (blocks_after < 63)
  expect audio.samples.size == if blocks_after < 63 { 40 } else { samples.size }
}

// And the second. A longer recording's disc starts with a damaged disc of a shorter one.
test "extra bytes that decode to a later good end mark end the recording there" {
  samples = ramp(24) + imitation(24) + ramp(240)
  longer = record(samples)
  expect_intact(play(longer[..record(ramp(24)).size]), ramp(24))
  expect_intact(play(longer), samples)
}

test "audio after an imitation is held back for 63 frames, and no longer" {
  samples = ramp(240) + imitation(240) + ramp(4800)
  disc = record(samples)
  var player = Player.new(), audio = Audio.new()
  player.play(disc[..64 * (231 + 63)], edit audio)
  expect audio.samples == samples[..24 * 8]

  // With a whole batch, that lets 127 blocks go at once.
  frames = each(1, 64, 65)
  player.play(disc[64 * (231 + 63)..][..64 * frames], edit audio)
  expect audio.samples == samples[..24 * (8 + 63 + frames)]
}
