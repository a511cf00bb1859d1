import random
import ./helpers { noise, untitled }

// A claim says nothing about a call that panics, so this shows that they return.
test "the promises are kept when they're run" {
  var rng = random.new(1)
  samples = noise(3001, edit rng)
  sizes: List<Size> = [0, 1, 23, 100, 700, 5000, 63]
  played = round_trip(samples, sizes, sizes)
  expect played.samples == samples and played.report.is_intact()

  var disc = record_in_pieces(samples, sizes)
  disc[4000..10_000].copy_from(rng.bytes(6000))
  expect division_makes_no_difference(disc, sizes)
  expect play_in_pieces(disc, sizes).is_guessed.has(true)
}

test "the promises about albums are kept when they're run" {
  var rng = random.new(1)
  (tracks, samples) = (untitled([1000, 0, 20_002, 2000]), noise(23_002, edit rng))
  sizes: List<Size> = [0, 1, 23, 100, 700, 5000, 63]
  (listed, played) = album_round_trip(tracks, samples, 0, 500, 2, sizes, sizes)
  expect listed.tracks == tracks and played.samples == samples[500..21_002]
  expect plain_disc_is_no_album(samples, 70_000) and plain_disc_is_no_album(samples, Size.largest())

  var album = record_album_in_pieces(tracks, samples, sizes)
  expect contents_make_an_album(album)
  album[74_000..80_000].copy_from(rng.bytes(6000))
  (chosen, all) = (Stretch.of(listed, 2), Stretch.of(listed, 0, last_track: 3))
  expect stretch_is_part_of_the_whole(album, chosen, all, sizes)
  expect play_stretch_in_pieces(album, chosen, sizes).is_guessed.has(true)
}
