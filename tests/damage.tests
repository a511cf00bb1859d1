// Plays damaged discs, through the package's public interface.

import jukebox { Audio, Report, Spot, play, record }
import random
import jukebox/blemishes { Blemish, Kind }
import ../helpers { expect_intact, noise }
import ../plain

fn play_damaged(samples: [i16], damage: [Blemish]) -> (Audio, Report) {
  var disc = record(samples)
  for blemish in damage { blemish.apply(edit disc) }
  play(disc)
}

fn expect_repaired(samples: [i16], damage: [Blemish]) {
  played = play_damaged(samples, damage)
  expect_intact(played, samples)
  expect played.1.counts.blocks_failed == 0
}

// Every sample is either right or marked, and the marked ones are smoothed and counted.
fn expect_honest(samples: [i16], audio: Audio, report: Report) {
  if report.is_end_found {
    expect audio.samples.size == samples.size
  } else {
    expect audio.samples.size == samples.size.round_up(24)
  }

  for i, sample in audio.samples { expect audio.is_guessed[i] or samples.get(i) == sample }
  expect audio.samples == plain.smooth(audio.samples, audio.is_guessed)
  expect report.samples_guessed == audio.is_guessed.count(it => it)
  expect report.is_intact() == (report.counts.blocks_failed == 0)
}

test "a scratch of 1,985 bytes is repaired anywhere, from the first byte to the last" {
  var rng = random.new(1)
  samples = noise(999, edit rng)
  last = record(samples).size - 1985
  for start in 0..last + 127 by 127 {
    expect_repaired(samples, [Blemish { kind: :scratch, start: min(start, last), size: 1985 }])
  }
}

test "a scratch of 32 frames is repaired, and one of 33 is reported" {
  var rng = random.new(2)
  samples = noise(10_000, edit rng)
  scratch = Blemish {
    kind: each(:scratch, :dropout(0), :dropout(255)),
    start: 64 * 300,
    size: 2048,
  }

  expect_repaired(samples, [scratch])

  (audio, report) = play_damaged(samples, [Blemish { ..scratch, size: 64 * 33 }])
  expect_honest(samples, audio, report)
  expect report.counts.frames_distrusted == 33 and report.samples_guessed > 0
}

test "the outer decoder repairs 16 frames that fool the inner one, and reports more" {
  var rng = random.new(3)
  samples = noise(10_000, edit rng)
  frames = each(16, 20)
  var disc = record(samples)
  disc.copy_items(64 * 250, 64 * 300, 64 * frames)  // These are sound, but in the wrong place.
  (audio, report) = play(disc)
  expect_honest(samples, audio, report)
  expect report.counts.frames_distrusted == 0 and report.is_intact() == (frames == 16)
}

test "a scratch of 7,361 bytes never takes two samples in a row from a channel" {
  var rng = random.new(4)
  samples = noise(12_000, edit rng)
  scratch = Blemish { kind: :scratch, start: 64 * 250 + each(0, 1, 63), size: 7361 }
  (audio, report) = play_damaged(samples, [scratch])
  expect_honest(samples, audio, report)
  expect report.samples_guessed > 1000
  for i in 2..samples.size { expect not (audio.is_guessed[i - 2] and audio.is_guessed[i]) }
}

test "at either end of a disc, such a scratch may take the end mark, but not two samples in a row" {
  var rng = random.new(8), ends_lost = 0
  samples = noise(999, edit rng)
  last = record(samples).size - 7361
  for start in 0..last + 127 by 127 {
    scratch = Blemish { kind: :scratch, start: min(start, last), size: 7361 }
    (audio, report) = play_damaged(samples, [scratch])
    expect_honest(samples, audio, report)
    for i in 2..samples.size { expect not (audio.is_guessed[i - 2] and audio.is_guessed[i]) }
    ends_lost += Int(not report.is_end_found)
  }

  expect ends_lost > 0
}

test "a tone is smoothed to within a hundredth of its height" {
  tone = List.filled_by(12_000, i => i16((20_000.0 * (F64(i / 2) * 0.0627).sin()).to_int() else 0))
  (audio, report) = play_damaged(tone, [Blemish { kind: :scratch, start: 16_000, size: 7000 }])
  expect report.samples_guessed > 1000
  for i, sample in audio.samples { expect (Int(sample) - tone[i]).abs() < 200 }
}

test "dust on one byte in a hundred, or a light thumbprint, is repaired" {
  var rng = random.new(5)
  kind = each<Kind>(:dust(100), :thumbprint(12))
  expect_repaired(noise(50_000, edit rng), [Blemish { kind, start: 0, size: 1 << 20 }])
}

test "a ruined disc plays as marked silence" {
  var rng = random.new(6)
  samples = noise(1000, edit rng)
  kind = each<Kind>(:scratch, :dropout(0), :dropout(255))
  (audio, report) = play_damaged(samples, [Blemish { kind, start: 0, size: 1 << 20 }])
  expect audio.samples == List.filled(1008, i16(0)) and not audio.is_guessed.has(false)
  expect not report.is_end_found and report.counts.blocks_failed == 43
}

// That's the end mark of 25 to 48 samples. The other blocks have no bytes in these frames.
fn over_third_block() -> List<Blemish> {
  List.filled_by(9, i => Blemish { kind: :scratch, start: 64 * (2 + 4 * i), size: 64 })
}

test "if only the end mark is lost, the audio is kept and the padding is marked" {
  var rng = random.new(7)
  samples = noise(30, edit rng)
  (audio, report) = play_damaged(samples, over_third_block())
  expect_honest(samples, audio, report)
  expect not report.is_end_found and audio.is_guessed == List.filled_by(48, i => i >= 30)
}

test "if only the end mark is lost, the last block's first sample isn't taken for padding" {
  samples = List.filled_by(each(25, 48), i => if i < 24 { i16(12_000) } else { 0 })
  (audio, report) = play_damaged(samples, over_third_block())
  expect not report.is_end_found and audio.samples[..25] == samples[..25]
  expect audio.is_guessed == List.filled_by(48, i => i >= 25)
}

test "under any mix of blemishes, a sample is right or is marked" {
  for seed in 0..60 {
    var rng = random.new(seed)
    samples = noise(rng.below(6000), edit rng)
    damage = List.filled_by(1 + rng.below(4), _ => Blemish {
      kind: match rng.below(4) {
        0 => :scratch
        1 => :dropout(u8.wrap(rng.next()))
        2 => :dust(1 + rng.below(40))
        else => :thumbprint(1 + rng.below(10))
      },
      start: rng.below(25_000),
      size: rng.below(12_000),
      seed: rng.next(),
    })

    (audio, report) = play_damaged(samples, damage)
    expect_honest(samples, audio, report)
  }
}

test "a dropout doesn't silence a click without marking it" {
  var samples = List.filled(24 * 300, i16(0))
  samples[24 * 200 + 2] = 12_345

  // This covers the block's parity and the click, and leaves the rest of the block silent.
  dropout = Blemish { kind: :dropout(each(0, 255)), start: 64 * (200 + 4 * 24), size: 64 * 40 }
  (audio, report) = play_damaged(samples, [dropout])
  expect_honest(samples, audio, report)
}

// This is a limit of the codec, which README.md gives. The search for three errors is fooled.
test "on near silence, two dropouts that are close together can leave wrong samples unmarked" {
  samples = List.filled_by(48_000, i => i16(-((0x443a71 >> (i % 24)) & 1)))
  dropouts = [64_000, 72_192].map(start => Blemish { kind: :dropout(0), start, size: 6144 })
  (audio, report) = play_damaged(samples, dropouts)
  expect report.is_end_found and report.samples_guessed == 4332
  expect report.spots == [Spot { first: 19_971, last: 28_600, guessed: 4332 }]

  is_unnoticed =
    List.filled_by(48_000, i => audio.samples[i] != samples[i] and not audio.is_guessed[i])
  expect is_unnoticed.count(it => it) == 96
}
