import random
import ./helpers { noise }

// A claim says nothing about a call that panics, so this shows that they return.
test "the promises are kept when they're run" {
  var rng = random.new(1)
  samples = noise(3001, edit rng)
  sizes: List<Size> = [0, 1, 23, 100, 700, 5000, 63]
  played = round_trip(samples, sizes, sizes)
  expect played.samples == samples and played.report.is_intact()

  var disc = record_in_pieces(samples, sizes)
  disc[4000..10_000].copy_from(rng.bytes(6000))
  expect division_makes_no_difference(disc, sizes)
  expect play_in_pieces(disc, sizes).is_guessed.has(true)
}
