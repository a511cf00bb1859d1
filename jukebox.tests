import random
import ./helpers { expect_intact, noise, pieces }
import ./piecemeal { play_in_pieces }
import ./plain

test "the disc matches the plain version" {
  count = each(0, 1, 23, 24, 25, 7001)
  var rng = random.new(count)
  samples = noise(count, edit rng)
  disc = record(samples)
  expect disc == plain.record(samples)
  expect disc.size == layout.disc_size(count)
}

test "the disc is the same however the samples are divided" (samples: List<i16>, sizes: List<u8>) {
  long = samples.repeat(7)
  var disc = List<u8>(), writer = Recorder.new()
  for (start, end) in pieces(long.size, sizes) { writer.record(long[start..end], edit disc) }
  writer.finish(edit disc)
  expect disc == record(long)
}

test "batches and single frames make the same disc, in any mix" {
  var rng = random.new(each(0..8)), disc = List<u8>(), writer = Recorder.new(), at = 0
  samples = noise(30_000, edit rng)
  while at < samples.size {
    end = min(at + rng.below(1 << (5 + rng.below(8))), samples.size)
    writer.record(samples[at..end], edit disc)
    at = end
  }

  writer.finish(edit disc)
  expect disc == plain.record(samples)
}

fn expect_round_trip(samples: [i16]) {
  disc = record(samples)
  played = play(disc)
  expect_intact(played, samples)
  expect played.1.counts == Counts { frames: disc.size / 64 }
}

test "an undamaged disc gives back what was recorded" (samples: List<i16>) {
  expect_round_trip(samples)
}

test "every short length comes back, even if it's silent or at full scale" {
  var rng = random.new(1)
  for count in 0..=130 {
    expect_round_trip(noise(count, edit rng))
    expect_round_trip(List.filled(count, i16(0)))
    expect_round_trip(List.filled_by(count, i => if i % 3 == 0 { -32768 } else { 32767 }))
  }
}

test "audio that looks like an end mark is just audio" {
  expect_round_trip(layout.end_mark(0))
  expect_round_trip(layout.end_mark(0).list() + layout.end_mark(24).list())
}

test "playback is the same however the disc is divided" (seed: u32, sizes: List<u8>) {
  var rng = random.new(seed)
  var disc = record(noise(rng.below(3000), edit rng))
  scratch = rng.below(12_000)
  at = rng.below(disc.size - scratch)
  disc[at..at + scratch].copy_from(rng.bytes(scratch))

  repeated = sizes.map(size => Int(size)).repeat(200)
  played = play_in_pieces(() => Player.new(), disc, n => repeated.get(n) else disc.size)
  (whole, report) = play(disc)
  expect played.report == report
  expect played.audio.samples == whole.samples and played.audio.is_guessed == whole.is_guessed
}

test "a disc can be recorded a sample at a time, and played a byte at a time" {
  var rng = random.new(1), disc = List<u8>(), writer = Recorder.new()
  samples = noise(1001, edit rng)
  for sample in samples { writer.record([sample], edit disc) }
  writer.finish(edit disc)
  played = play_in_pieces(() => Player.new(), disc, _ => 1)
  expect_intact((played.audio, played.report), samples)
}

test "a disc that's cut short says so, and doesn't pass off padding as audio" {
  var rng = random.new(1)
  samples = noise(100, edit rng)
  disc = record(samples)
  for size in [0, 1, 64, 220 * 64, 221 * 64, 222 * 64, 223 * 64 + 7, disc.size - 1] {
    (audio, report) = play(disc[..size])
    expect not report.is_end_found and not report.is_intact()
    expect audio.samples == samples[..24 * max(size / 64 - 221, 0)]
  }
}

test "bytes after a disc are ignored, but more than 4,095 are reported" {
  samples: List<i16> = [1, 2, 3]
  disc = record(samples)
  for size in [63, 64, 4095] {
    expect_intact(play(disc + List.filled(size, u8(0))), samples)
  }

  // The second disc's end mark is sound, but doesn't fit the number of blocks before it.
  for extra in [List.filled(4096, u8(0)), disc] {
    (audio, report) = play(disc + extra)
    expect not report.is_end_found and audio.samples.starts_with(samples)
  }
}
