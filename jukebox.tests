import random
import ./helpers { noise, pieces }
import ./plain

test "the disc matches the plain version" {
  count = each(0, 1, 23, 24, 25, 7001)
  var rng = random.new(count)
  samples = noise(count, edit rng)
  disc = record(samples)
  expect disc == plain.record(samples)
  expect disc.size == layout.disc_size(count)
}

test "the disc is the same however the samples are divided" (samples: List<i16>, sizes: List<u8>) {
  long = samples.repeat(7)
  var disc = List<u8>(), writer = Recorder.new()
  for (start, end) in pieces(long.size, sizes) { writer.record(long[start..end], edit disc) }
  writer.finish(edit disc)
  expect disc == record(long)
}
